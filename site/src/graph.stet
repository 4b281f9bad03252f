// The graph of each print's silver and light, along the spot's row or column.
import ./pair { Place }
import ./prints { Print }
import ./readings { Reading, Spot, Track }

type Curve = light | silver

// The graph has a unit for each cell across, and for each percent down from the top.
fn Curve.depth(self, reading: Reading) -> Int {
  100 - if self is :light { reading.light } else { reading.silver }
}

fn Curve.points(self, along: [Reading]) -> Text {
  List.filled_by(along.size, at => "{at},{@depth(along[at])}").join(" ")
}

pub view Graph(laid: [Print], spot: Spot, edit track: Track) {
  (marked, last) = (@track.place_of(spot), @track.length - 1)
  title = if @track is :row { "Row {spot.y}" } else { "Column {spot.x}" }

  <section class="graph" aria-label="Graph">
    <header>
      <div class="group" role="group" aria-label="The line that the graph follows">
        for each in Track.all {
          <button class="control" aria-pressed={@track == each} on.click={@track = each}>
            {each.label}
          </button>
        }
      </div>
      <ul class="legend" aria-label="The curves">
        for k, print in laid {
          if print.picture.readings is not none { <Legend place={Place.all[k]}/> }
        }
      </ul>
    </header>
    <div class="scale" aria-hidden="true"><span>"100"</span><span>"50"</span><span>"0"</span></div>
    <svg
      class="plot"
      viewBox="-0.5 0 {@track.length} 100"
      preserveAspectRatio="none"
      role="img"
      aria-label="{title}: silver and light, from 0 to 100"
    >
      for depth in [0, 25, 50, 75, 100] {
        <line class="rule" x1="0" x2={last} y1={depth} y2={depth}/>
      }
      for k, print in laid {
        readings = print.picture.readings else continue
        <Curves place={Place.all[k]} along={readings.along(@track, spot)} marked={marked}/>
      }
      <line class="mark" x1={marked} x2={marked} y1="-7" y2="105"/>
    </svg>
    <div class="ends"><span>"0"</span><span>{title}</span><span>"{last}"</span></div>
  </section>
}

view Curves(place: Place, along: List<Reading>, marked: Int) {
  depth = Curve.silver.depth(along[marked])

  <g class={place.name}>
    for curve in Curve.all {
      <polyline class="curve {curve.name}" points={curve.points(along)}/>
    }
    // A line with no length draws just its cap, which the graph's stretching doesn't distort.
    <line class="dot" x1={marked} x2={marked} y1={depth} y2={depth}/>
  </g>
}

view Legend(place: Place) {
  for curve in [Curve.silver, :light] {
    <li class={place.name}>
      <svg viewBox="0 0 28 6" aria-hidden="true">
        <line class="curve {curve.name}" x1="0" x2="28" y1="3" y2="3"/>
      </svg>
      "{place.letter} {curve.name}"
    </li>
  }
}
