// A print as it's stored.
import bytes { Bytes }
import crc { crc32 }
import ./readings { Readings }

// The first prints were stored without readings.
pub data Entry { caption: Text, png: List<u8>, readings: Readings? = none }
Entry is Bytes { is_saved = true }

// A checksum goes first, since a browser will draw what it can of a damaged picture.
pub fn Entry.packed(self) -> List<u8> {
  claim Entry.unpack(result) == self

  body = bytes.encode(self)
  var packed = List<u8>()
  packed.put_be32(crc32(0, body))
  packed.extend(body)
  packed
}

// This is none if the entry has been damaged.
pub fn Entry.unpack(packed: [u8]) -> Entry? {
  checksum = try packed.be32(0)
  if checksum != crc32(0, packed[4..]) { return none }
  bytes.try_decode<Entry>(packed[4..])
}

test "an entry reads back, unless it's cut short or a byte is changed" (
  entry: Entry,
  place: u16,
  flips: u8,
) {
  var packed = entry.packed()
  expect Entry.unpack(packed) == entry
  at = place % packed.size
  expect Entry.unpack(packed[..at]) is none
  packed[at] ^= max(flips, 1)
  expect Entry.unpack(packed) is none
}
