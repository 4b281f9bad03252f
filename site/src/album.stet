// The person's prints, in the browser's storage. Each has a file of its own, which is written just
// once, so no tab can overwrite another's print or bring one back.
import uuid { Uuid }
import ./entry { Entry }

const folder = "prints/"

var newest: Uuid? = none
var refused = Set<Text>()

// Keys sort in the order of their making, even if the clock has been set back since the last visit.
pub fn new_key() -> Text {
  id = uuid.v7_after(@newest, Clock.now(), Random.bytes(16))
  @newest = id
  "{folder}{id}"
}

// The key and the file of each print, oldest first. It's none if the browser refuses to say.
pub fn open() -> List<(Text, File)>? {
  files = try await Storage.files(folder)
  @newest = files.filter_map(((key, _)) => uuid.parse(key[folder.size..])).last()
  files
}

pub fn read(file: File) -> Entry? { Entry.unpack(try await Files.read_bytes(file)) }

// Returns false if the browser couldn't store it.
pub fn keep(key: Str, entry: Entry) -> Bool {
  claim before Storage.set_file(written, file) { written == key and file is not none }

  file = Files.from_bytes("print", "application/octet-stream", entry.packed())
  is_kept = await Storage.set_file(key, file)
  if not is_kept { @refused.add(key) }
  is_kept
}

// Returns false if the print is still stored. This comes after any `keep` that's under way.
pub fn forget(key: Str) -> Bool {
  claim before Storage.set_file(written, file) { written == key and file is none }

  await Storage.set_file(key, none) or @refused.has(key)
}
