// The light table, where a print or two are laid to be compared and measured.
import icons { Icon }
import extra/zoomable/zoom { Zoom }
import widgets/dialog { Dialog }
import widgets/menus
import ./album
import ./darkroom
import ./graph { Graph }
import ./pair { Pair, Place }
import ./prints { Picture, Print }
import ./readings { Readings, Spot, Track, percent_or_dash }
import ./viewer { Viewer, ZoomButtons }

var laid = Pair<Picture>()
pub live is_open = not @laid.prints.is_empty()

pub fn open(print: Print) { @laid = Pair.of(print) }
pub fn remove(print: Print) { @laid.remove(print.number) }
fn close() { @laid = Pair() }

pub view LightTable() {
  // Nothing that's done here reaches the tray, ends the demonstration or writes a print.
  claim never uses darkroom.send
  claim never uses darkroom.insist_on
  claim never uses darkroom.takes_over
  claim never uses darkroom.switch_demonstration
  claim never uses album.keep

  var zoom = Zoom.new()
  var spot = Spot { x: 120, y: 88 }
  var track = Track.row

  <Dialog
    class="light-table"
    class.alone={@laid.prints.size == 1}
    aria-label="Light table"
    on.close={close()}
  >
    <header>
      <h2>"Light table"</h2>
      <ZoomButtons zoom={edit @zoom} spot={@spot}/>
      <Compare/>
      <button on.click={close()}>"Close"</button>
    </header>
    <div class="glass">
      for k, print in @laid.prints {
        place = Place.all[k]
        <div class="laid {place.name}">
          <Letter place={place}/>
          <Viewer
            print={print}
            zoom={edit @zoom}
            spot={edit @spot}
            track={@track}
            aria-label="Print {place.letter}: {print.caption}"
            aria-describedby="viewer-keys"
            autofocus={place is :first}
          />
        </div>
      }
    </div>
    <Readout spot={@spot}/>
    <div class="labels">
      for k, print in @laid.prints { <Label print={print} place={Place.all[k]}/> }
    </div>
    <Graph laid={@laid.prints} spot={@spot} track={edit @track}/>
    <div class="notes">
      <p>
        <b>"Exposure"</b>
        " is the light that the enlarger gave. "
        <b>"Developed"</b>
        " is the share of all the exposed silver that darkened. "
        <b>"Open paper"</b>
        " is the least and most silver where the most light fell. "
        <b>"Light"</b>
        " and "
        <b>"silver"</b>
        " are percentages of a full exposure."
      </p>
      <p id="viewer-keys">
        "Click or tap a print to move the spot, or use the arrows, with Shift for ten cells. + and − zoom, and Alt with an arrow pans."
      </p>
    </div>
  </Dialog>
}

view Letter(place: Place) {
  <span class="letter {place.name}">{place.letter}</span>
}

view Compare() {
  live others = prints.drying.prints.filter(print => @laid.can_compare(print.number))

  <menus.Menu
    id="compare"
    class="primary"
    popup_class="choices"
    popup_label="Prints to compare with"
  >
    view label() { <Icon name={icons.columns_2}/>"Compare" }
    if @others.is_empty() {
      <menus.MenuItem on.click={menus.close_menu()}>
        "There's no other print on the line."
      </menus.MenuItem>
    }

    for print in @others {
      <menus.RadioItem
        checked={@laid.prints.any(each => each.number == print.number)}
        on.click={@laid.compare(print)}
      >
        <img file={print.picture.png} alt="" loading="lazy"/>
        <span>{print.caption}<small>{prints.exposure_of(print)}</small></span>
      </menus.RadioItem>
    }
  </menus.Menu>
}

view Readout(spot: Spot) {
  <div class="readout" role="status">
    <p class="place">"Spot " <b>"({spot.x}, {spot.y})"</b> " " <small>"light / silver"</small></p>
    for k, print in @laid.prints {
      place = Place.all[k]
      <p class="reading {place.name}">
        <Letter place={place}/>
        <small>{print.caption}</small>
        match print.picture.readings.map(it => it.at(spot)) {
          some(reading) => <b>"{reading.light} / {reading.silver}"</b>
          none => <i>"Not measured"</i>
        }
      </p>
    }
  </div>
}

view Label(print: Print, place: Place) {
  <section class="label {place.name}" role="group" aria-label="About print {place.letter}">
    <h3><Letter place={place}/><span class="caption">{print.caption}</span></h3>
    if print.picture.readings is some(readings) {
      <Figures readings={readings}/>
    } else {
      <p>"Not measured"</p>
    }
    <div class="actions">
      <button on.click={prints.save(print)}><Icon name={icons.download}/>"Save"</button>
      <button on.click={prints.take_down(print)}><Icon name={icons.trash_2}/>"Take down"</button>
      if place is :second {
        <button
          on.click={
            remove(print)
            Window.focus("compare")
          }
        >
          <Icon name={icons.x}/>"Put away"
        </button>
      }
    </div>
  </section>
}

view Figures(readings: Frozen<Readings>) {
  open_paper = readings.open_paper().map(((least, most)) => "{least} to {most}") else "–"

  <dl>
    <div><dt>"Exposure"</dt><dd>"{readings.exposure}%"</dd></div>
    <div><dt>"Developed"</dt><dd>{percent_or_dash(readings.developed)}</dd></div>
    <div><dt>"Open paper"</dt><dd>{open_paper}</dd></div>
  </dl>
}
