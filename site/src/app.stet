// The page: a canvas that fills the window, with the controls laid over it.
import browser
import widgets/dialog
import widgets/toasts
import widgets/tooltips
import ./album
import ./controls { Steps, Toolbar }
import ./darkroom { place_of }
import ./device
import ./film { Dye }
import ./keyboard { Stage }
import ./ledger { Ledger }
import ./light_table { LightTable }
import ./line { Line }
import ./prints { DryingLine }

// The demonstration never clears away the person's work unless they've agreed.
claim before darkroom.start_demonstration() {
  dialog.confirm returned true or darkroom.holds_own_work returned false
}

// Nor does any other command get leave to throw it away, unless the work is the tutor's.
claim before darkroom.insist_on(_) {
  dialog.confirm returned true
    or darkroom.holds_own_work returned false
    or darkroom.takes_over returned true
}

// A print only leaves the line or the album after a yes, and none is stored over another.
claim before Line.take_down(_, _) { dialog.confirm returned true }
claim before album.forget(_) { dialog.confirm returned true }
claim before album.keep(key, _) { album.new_key returned key }
claim never uses Storage.set except [album.keep, album.forget]

// No new print is stored without its readings.
claim before album.keep(_, entry) { entry.readings is not none }

view Page() {
  // A dialog keeps its keys from the page, but not those that come while nothing has the focus.
  <main class="dark" on.keydown={if not light_table.is_open { controls.press_key(event) }}>
    <canvas
      id="bench"
      role="img"
      aria-label="A sheet of photographic paper in a developing tray, under an amber safelight."
      on.mount={darkroom.draw_on(element)}
      on.pointerdown={if event.button == 0 { darkroom.press(:pointer(event.id), place_of(event)) }}
      on.pointermove={darkroom.move(:pointer(event.id), place_of(event))}
      on.pointerup={darkroom.release(:pointer(event.id))}
      on.pointercancel={darkroom.release(:pointer(event.id))}
    ></canvas>
    <header>
      if device.has_gpu == false {
        <p role="alert">"This page needs a browser that has WebGPU."</p>
      } else {
        <p role="status">{darkroom.status.advice()}</p>
      }
    </header>
    <aside>
      <h1>"Rocking the Developing Tray"</h1>
      <Steps/>
      <Demonstration/>
      <Ledger/>
      <DryingLine/>
    </aside>
    <Stage/>

    // Dye stays on for the next sheet, but has no liquid to color, or switch, until that's wet.
    if darkroom.status.shows_dye and darkroom.status.stage is not :dry { <DyeKey/> }
    <Toolbar/>
    if light_table.is_open { <LightTable/> }
    <tooltips.Tooltips/>
    <dialog.ConfirmDialog/>
    <toasts.ToastList/>
  </main>
}

view Demonstration() {
  <label class="demonstration">
    <input
      type="checkbox"
      role="switch"
      checked={darkroom.is_demonstrating}
      on.change={darkroom.switch_demonstration()}
    />
    <span>"Demonstration"</span>
    if darkroom.is_demonstrating { <small>"Touch anything to take over."</small> }
  </label>
}

view DyeKey() {
  <ul class="dye-key" aria-label="The dye's colors">
    for dye in Dye.all {
      color = dye.color.to_srgb() * 255
      <li>
        <span style.background-color="rgb({color.r.round()} {color.g.round()} {color.b.round()})"></span>
        {dye.label}
      </li>
    }
  </ul>
}
