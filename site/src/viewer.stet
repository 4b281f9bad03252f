// A print on the light table, to zoom and pan. It's made of extra/zoomable's rules and buttons.
import browser
import extra/gestures { Motion }
import extra/zoomable/buttons { Buttons }
import extra/zoomable/zoom { Extent, Zoom, drawn_at }
import ./layout { paper_columns, paper_rows }
import ./picture { print_height, print_width }
import ./prints { Print }

const most_zoom = 8.0

// A frame has the paper's shape, so whatever its size, it's measured in cells as they are unzoomed.
const frame_width = F64(paper_columns)
const frame_height = F64(paper_rows)
const across: Extent = Extent(frame_width, frame_width)
const down: Extent = Extent(frame_height, frame_height)

fn follow(edit zoom: Zoom, motion: Motion) { zoom.follow(motion, across, down, most_zoom) }

fn in_cells(motion: Motion, event: PointerEvent) -> Motion {
  cells_per_pixel = frame_width / max(event.width, 1.0)
  Motion {
    ..motion,
    x: motion.x * cells_per_pixel,
    y: motion.y * cells_per_pixel,
    dx: motion.dx * cells_per_pixel,
    dy: motion.dy * cells_per_pixel,
  }
}

// Where a point of the paper is drawn, as percentages of the frame.
fn in_frame(x: F64, y: F64, zoom: Zoom) -> (F64, F64) {
  (
    drawn_at(x / frame_width, zoom.x, zoom.scale, across) / frame_width * 100.0,
    drawn_at(y / frame_height, zoom.y, zoom.scale, down) / frame_height * 100.0,
  )
}

pub view Viewer(print: Print, edit zoom: Zoom, ...div) {
  var pointers = gestures.Pointers.new()
  var taps = gestures.Taps.new()

  fn move(motion: Motion, event: PointerEvent) { follow(edit @zoom, in_cells(motion, event)) }

  fn tap(event: PointerEvent) {
    if @taps.is_double(event) {
      move(
        Motion { x: event.x, y: event.y, scale: if @zoom.scale < most_zoom { 2.0 } else { 0.0 } },
        event,
      )
    }
  }

  // Until the print is zoomed, a plain wheel is left to scroll the table.
  fn turn_wheel(event: PointerEvent) {
    if not (event.ctrl or event.meta or @zoom.scale > 1.0) { return }
    event.prevent_default()
    move(gestures.wheel(event), event)
  }

  fn press_key(event: KeyEvent) {
    follow(edit @zoom, gestures.key(event, frame_width, frame_height) else return)
    event.prevent_default()
  }

  (left, top) = in_frame(0.0, 0.0, @zoom)

  <div
    class="viewer"
    class.zoomed={@zoom.scale > 1.0}
    tabindex="0"
    role="application"
    on.pointerdown={if event.button == 0 { @pointers.press(event) }}
    on.pointermove={if @pointers.move(event) is some(motion) { move(motion, event) }}
    on.pointerup={if @pointers.lift(event) { tap(event) }}
    on.pointercancel={@pointers.cancel(event)}
    on.wheel={turn_wheel(event)}
    on.keydown={press_key(event)}
    ...
  >
    <div class="window">
      <canvas
        width={print_width}
        height={print_height}
        style.left="{left}%"
        style.top="{top}%"
        style.width="{@zoom.scale * 100.0}%"
        on.mount={prints.paint(element, print)}
      ></canvas>
    </div>
  </div>
}

pub view ZoomButtons(edit zoom: Zoom) {
  <Buttons
    can_zoom_in={@zoom.scale < most_zoom}
    can_zoom_out={@zoom.scale > 1.0}
    on.zoom={follow(edit @zoom, Motion {
      x: frame_width / 2.0,
      y: frame_height / 2.0,
      scale: value,
    })}
  />
}
