// The finished prints, which hang beside the tray so that they can be compared.
import browser
import gpu
import router
import widgets/dialog
import widgets/toasts
import ./album
import ./cell { Cell }
import ./device
import ./entry { Entry }
import ./light_table
import ./line { Line, Maker }
import ./picture { print_height, print_width }
import ./readings { Readings }

// The picture is kept off the GPU, so it outlasts the loss of one. It's a PNG, since the person's
// prints pile up, and each one's pixels would take 4 MB. `key` is its place in the album, which the
// tutor's prints don't have.
pub data Picture { png: File, readings: Frozen<Readings>?, key: Text? }
pub type Print = line.Print<Picture>

pub var drying = Line<Picture>()
var has_read_album = false

// How many of the person's prints are finished, and still on their way into the album.
var in_transit = 0

fn picture_of(entry: Entry, key: Text?) -> Picture {
  Picture {
    png: Files.from_bytes("print.png", "image/png", entry.png),
    readings: entry.readings.map(it => Frozen.of(it)),
    key,
  }
}

task hang_stored_prints {
  if await album.open() is some(files) {
    var unreadable = 0
    for (key, file) in files {
      match await album.read(file) {
        some(entry) => @drying.hang(:person, entry.caption, picture_of(entry, key))
        none => unreadable += 1
      }
    }

    if unreadable > 0 {
      warn("{unreadable.with_noun("stored print", "stored prints")} couldn't be read.")
    }
  } else {
    warn("The browser refused its storage, so any prints that are there couldn't be read.")
  }

  @has_read_album = true
}

task guard_transit {
  run while @in_transit > 0

  await router.ask_before_leaving("Your print hasn't been stored yet. Leave anyway?")
}

// A sheet as it was when it finished, which is still on the GPU. `exposure` is the ledger's figure.
pub data Finished {
  pixels: gpu.Buffer<u32>,
  paper: gpu.Buffer<Cell>,
  exposure: Int,
  treatment: Text,
}

pub action collect(sheet: Finished, maker: Maker) {
  overlap if running

  if maker is :person { @in_transit += 1 }
  await hang(sheet, maker)
  if maker is :person { @in_transit -= 1 }
}

fn hang(sheet: Finished, maker: Maker) {
  // The person's print hangs and is stored, or else the page says so. The tutor's is never stored.
  claim if succeeds and maker is :person {
    (Line.hang called and Storage.set_file returned true) or toasts.show called
  }

  claim if maker is :tutor { Storage.set_file never called }

  entry = await entry_of(sheet) else {
    if maker is :person {
      warn("The browser lost your print just as it finished, so it couldn't be kept.")
    }

    return
  }

  // The stored prints are older, so they hang first.
  await until @has_read_album
  if maker is :tutor {
    @drying.hang(:tutor, "Tutor: {entry.caption}", picture_of(entry, none))
    return
  }

  key = album.new_key()
  @drying.hang(:person, entry.caption, picture_of(entry, key))
  if not await album.keep(key, entry) {
    warn("The browser couldn't store “{entry.caption}”, so it won't be kept. Open it and save it.")
  }
}

// This is none if either the picture or the cells are lost, so a new print always has both.
fn entry_of(sheet: Finished) -> Entry? {
  paper = try await device.read_back(sheet.paper)
  colors = try await device.read_back(sheet.pixels)
  png = try await png_of(colors)
  Entry { caption: sheet.treatment, png, readings: Readings.of_paper(paper, sheet.exposure) }
}

fn png_of(colors: [u32]) -> List<u8>? {
  var bytes = List<u8>()
  for pixel in colors { bytes.put_le32(pixel) }
  picture = OffscreenCanvas(print_width, print_height)

  // This keeps the canvas off the GPU, where a crash would wipe it without a word.
  pen = try picture.get_context("2d", will_read_frequently: true)
  pen.put_image_data(ImageData(Uint8ClampedArray(bytes), print_width), 0, 0)
  blob = await picture.convert_to_blob(type: "image/png") catch _ { return none }
  await Files.read_bytes(File([blob], "print.png"))
}

fn warn(text: Str) { toasts.show(text, kind: :warning, duration: 0s) }

pub action take_down(print: Print) {
  skip if running

  if not await agrees_to_take_down(print) { return }

  // It stays on the line if a reload would bring it back.
  if print.picture.key is some(key) and not await album.forget(key) {
    warn("The browser couldn't remove “{print.caption}” from its storage, so it still hangs.")
    return
  }

  @drying.take_down(print.number)
  light_table.remove(print)
}

fn agrees_to_take_down(print: Print) -> Bool {
  await dialog.confirm(
    "Take down this print?",
    detail: "“{print.caption}” will be gone for good, unless you've saved it.",
    accept: "Take it down",
    decline: "Keep it",
    is_destructive: true,
  )
}

pub fn save(print: Print) {
  Files.download(File([print.picture.png], "photogram-{print.number}.png", type: "image/png"))
}

// A crash of the browser's graphics wipes its canvases, and it says when each can be used again.
pub fn keep_painted(canvas: HTMLCanvasElement, print: Print) {
  canvas.on_contextrestored(_ => paint(canvas, print))
  paint(canvas, print)
}

action paint(canvas: HTMLCanvasElement, print: Print) {
  overlap if running

  pen = canvas.get_context("2d") else return
  bitmap = await window.create_image_bitmap(print.picture.png)
  pen.image_smoothing_quality = :high
  pen.draw_image(bitmap, 0, 0, canvas.width, canvas.height)
  bitmap.close()
}

pub fn exposure_of(print: Print) -> Text {
  print.picture.readings.map(it => "Exposure {it.exposure}%") else "Not measured"
}

pub view DryingLine() {
  <section class="prints" aria-label="Finished prints">
    if @drying.prints.is_empty() { <p>"Finished prints hang here to dry, side by side."</p> }
    for print in @drying.prints {
      <button
        class="plain print"
        aria-label="Print {print.number}: {print.caption}"
        aria-describedby="exposure-{print.number}"
        on.click={light_table.open(print)}
      >
        <canvas
          width={print_width / 3}
          height={print_height / 3}
          on.mount={keep_painted(element, print)}
        ></canvas>
        <small class="caption">{print.caption}</small>
        <small class="exposure" id="exposure-{print.number}">{exposure_of(print)}</small>
      </button>
    }
  </section>
}
