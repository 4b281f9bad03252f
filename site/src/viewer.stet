// A print on the light table, to zoom, pan and put the spot on. It's made of extra/zoomable's rules
// and buttons, since that package's own frame has other uses for a tap and the arrows.
import browser
import extra/gestures { Motion }
import extra/zoomable/buttons { Buttons }
import extra/zoomable/zoom { Extent, Zoom, drawn_at, point_at }
import ./layout { paper_columns, paper_rows }
import ./picture { print_height, print_width }
import ./prints { Print }
import ./readings { Spot, Track }

const most_zoom = 8.0

// A frame has the paper's shape, so whatever its size, it's measured in cells as they are unzoomed.
const frame_width = F64(paper_columns)
const frame_height = F64(paper_rows)
const across: Extent = Extent(frame_width, frame_width)
const down: Extent = Extent(frame_height, frame_height)

fn follow(edit zoom: Zoom, motion: Motion) { zoom.follow(motion, across, down, most_zoom) }

fn in_cells(motion: Motion, event: PointerEvent) -> Motion {
  cells_per_pixel = frame_width / max(event.width, 1.0)
  Motion {
    ..motion,
    x: motion.x * cells_per_pixel,
    y: motion.y * cells_per_pixel,
    dx: motion.dx * cells_per_pixel,
    dy: motion.dy * cells_per_pixel,
  }
}

// Where a point of the paper is drawn, as percentages of the frame.
fn in_frame(x: F64, y: F64, zoom: Zoom) -> (F64, F64) {
  (
    drawn_at(x / frame_width, zoom.x, zoom.scale, across) / frame_width * 100.0,
    drawn_at(y / frame_height, zoom.y, zoom.scale, down) / frame_height * 100.0,
  )
}

fn mark_of(spot: Spot, zoom: Zoom) -> (F64, F64) {
  in_frame(F64(spot.x) + 0.5, F64(spot.y) + 0.5, zoom)
}

fn is_in_frame(percent: F64) -> Bool { 0.0 <= percent <= 100.0 }

fn spot_under(at: Motion, zoom: Zoom) -> Spot {
  x = point_at(at.x, zoom.x, zoom.scale, across) * frame_width
  y = point_at(at.y, zoom.y, zoom.scale, down) * frame_height
  Spot {
    x: x.floor().to_int_clamped(0, paper_columns - 1),
    y: y.floor().to_int_clamped(0, paper_rows - 1),
  }
}

// Pans just enough to have the spot well inside the frame, or as far as the paper goes.
fn bring_into_view(edit zoom: Zoom, spot: Spot) {
  (left, top) = mark_of(spot, zoom)
  follow(edit zoom, Motion {
    x: frame_width / 2.0,
    y: frame_height / 2.0,
    dx: (left.clamp(10.0, 90.0) - left) / 100.0 * frame_width,
    dy: (top.clamp(10.0, 90.0) - top) / 100.0 * frame_height,
  })
}

// A key or a button has no place of its own to zoom about, so it takes the spot's if that shows.
fn zoom_by(edit zoom: Zoom, scale: F64, spot: Spot) {
  mark = mark_of(spot, zoom)
  (left, top) = if is_in_frame(mark.0) and is_in_frame(mark.1) { mark } else { (50.0, 50.0) }
  follow(edit zoom, Motion { x: left / 100.0 * frame_width, y: top / 100.0 * frame_height, scale })
}

table direction_of(key: Str) -> (Int, Int)? {
  "ArrowLeft"  => (-1, 0)
  "ArrowRight" => (1, 0)
  "ArrowUp"    => (0, -1)
  "ArrowDown"  => (0, 1)
  else         => none
}

pub view Viewer(print: Print, edit zoom: Zoom, edit spot: Spot, track: Track, ...div) {
  var pointers = gestures.Pointers.new()
  var taps = gestures.Taps.new()

  fn move(motion: Motion, event: PointerEvent) { follow(edit @zoom, in_cells(motion, event)) }

  fn tap(event: PointerEvent) {
    at = Motion { x: event.x, y: event.y }
    @spot = spot_under(in_cells(at, event), @zoom)
    if @taps.is_double(event) {
      move(Motion { ..at, scale: if @zoom.scale < most_zoom { 2.0 } else { 0.0 } }, event)
    }
  }

  // Until the print is zoomed, a plain wheel is left to scroll the table.
  fn turn_wheel(event: PointerEvent) {
    if not (event.ctrl or event.meta or @zoom.scale > 1.0) { return }
    event.prevent_default()
    move(gestures.wheel(event), event)
  }

  fn press_key(event: KeyEvent) {
    if event.ctrl or event.meta { return }
    match direction_of(event.key) {
      some(_) if event.alt => {
        plain = KeyEvent { ..event, alt: false }
        follow(edit @zoom, gestures.key(plain, frame_width, frame_height) else return)
      }
      some((dx, dy)) => {
        stride = if event.shift { 10 } else { 1 }
        @spot = Spot.nearest(@spot.x + dx * stride, @spot.y + dy * stride)
        bring_into_view(edit @zoom, @spot)
      }
      none => {
        motion = gestures.key(event, frame_width, frame_height) else return
        zoom_by(edit @zoom, motion.scale, @spot)
      }
    }

    event.prevent_default()
  }

  (left, top) = in_frame(0.0, 0.0, @zoom)

  <div
    class="viewer"
    class.zoomed={@zoom.scale > 1.0}
    tabindex="0"
    role="application"
    on.pointerdown={if event.button == 0 { @pointers.press(event) }}
    on.pointermove={if @pointers.move(event) is some(motion) { move(motion, event) }}
    on.pointerup={if @pointers.lift(event) { tap(event) }}
    on.pointercancel={@pointers.cancel(event)}
    on.wheel={turn_wheel(event)}
    on.keydown={press_key(event)}
    ...
  >
    <div class="window">
      <canvas
        width={print_width}
        height={print_height}
        style.left="{left}%"
        style.top="{top}%"
        style.width="{@zoom.scale * 100.0}%"
        on.mount={prints.keep_painted(element, print)}
      ></canvas>
    </div>
    <Marks spot={@spot} track={track} zoom={@zoom}/>
  </div>
}

// These lie over the picture, and not in it, so they keep their size and are never saved.
view Marks(spot: Spot, track: Track, zoom: Zoom) {
  (left, top) = mark_of(spot, zoom)

  if track is :row and is_in_frame(top) { <span class="track across" style.top="{top}%"></span> }
  if track is :column and is_in_frame(left) {
    <span class="track down" style.left="{left}%"></span>
  }
  if is_in_frame(left) and is_in_frame(top) {
    <span class="spot" style.left="{left}%" style.top="{top}%"></span>
  }
}

pub view ZoomButtons(edit zoom: Zoom, spot: Spot) {
  <Buttons
    can_zoom_in={@zoom.scale < most_zoom}
    can_zoom_out={@zoom.scale > 1.0}
    on.zoom={zoom_by(edit @zoom, value, spot)}
  />
}
