// The finished prints, which hang beside the tray so that they can be compared.
import browser
import gpu
import icons { Icon }
import extra/zoomable { Zoomable }
import widgets/dialog { Dialog }
import widgets/toasts
import ./device
import ./line { Line, Maker }
import ./picture { print_height, print_width }

// The picture is kept off the GPU, so it outlasts the loss of one. It's a PNG, since the person's
// prints pile up, and each one's pixels would take 4 MB.
type Print = line.Print<File>

var drying = Line<File>()
var enlarged: Print? = none

pub action collect(pixels: gpu.Buffer<u32>, maker: Maker, treatment: Text) {
  queue if running

  await hang(pixels, maker, treatment)
}

fn hang(pixels: gpu.Buffer<u32>, maker: Maker, treatment: Str) {
  // The person's print hangs, or the page says why not.
  claim if succeeds and maker is :person { Line.hang called or toasts.show called }

  colors = await device.read_back(pixels) else {
    if maker is :person {
      warn("The graphics were reset as your print finished, so it couldn't be kept.")
    }

    return
  }

  png = await png_of(colors)
  @drying.hang(maker, if maker is :tutor { "Tutor: {treatment}" } else { treatment }, png)
}

fn png_of(colors: [u32]) -> File {
  var bytes = List<u8>()
  for pixel in colors { bytes.put_le32(pixel) }
  picture = OffscreenCanvas(print_width, print_height)
  pen = picture.get_context("2d") else panic("a new canvas has a 2D context")
  pen.put_image_data(ImageData(Uint8ClampedArray(bytes), print_width), 0, 0)
  File([await picture.convert_to_blob(type: "image/png")], "print.png", type: "image/png")
}

fn warn(text: Str) { toasts.show(text, kind: :warning, duration: 0s) }

fn save(print: Print) {
  Files.download(File([print.picture], "photogram-{print.number}.png", type: "image/png"))
}

action paint(canvas: HTMLCanvasElement, print: Print) {
  overlap if running

  pen = canvas.get_context("2d") else return
  bitmap = await window.create_image_bitmap(print.picture)
  pen.image_smoothing_quality = :high
  pen.draw_image(bitmap, 0, 0, canvas.width, canvas.height)
  bitmap.close()
}

pub view DryingLine() {
  <section class="prints" aria-label="Finished prints">
    if @drying.prints.is_empty() { <p>"Finished prints hang here to dry, side by side."</p> }
    for print in @drying.prints {
      <button
        class="plain print"
        aria-label="Print {print.number}: {print.caption}"
        on.click={@enlarged = print}
      >
        <canvas
          width={print_width / 3}
          height={print_height / 3}
          on.mount={paint(element, print)}
        ></canvas>
        <small>{print.caption}</small>
      </button>
    }
  </section>
  if @enlarged is some(print) { <Enlargement print={print}/> }
}

view Enlargement(print: Print) {
  <Dialog class="enlargement" aria-label="Print {print.number}" on.close={@enlarged = none}>
    <Zoomable label="The print">
      <canvas width={print_width} height={print_height} on.mount={paint(element, print)}></canvas>
    </Zoomable>
    <footer>
      <p>{print.caption}</p>
      <button on.click={save(print)}><Icon name={icons.download}/>"Save"</button>
      <button autofocus on.click={@enlarged = none}>"Close"</button>
    </footer>
  </Dialog>
}
