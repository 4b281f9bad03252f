// Made-up prints, for the tests that needn't develop one.
import codec
import test_tabs { BrowserTab }
import ./cell { Cell, Parcel, Silver, whole }
import ./entry { Entry }
import ./readings { Readings, cell_count }

// A cell that had this much light, and just enough developer to darken this much of it.
pub fn cell_with(light: Silver, silver: Silver) -> Cell {
  var made = Cell()
  made.expose(light)
  made.receive(Parcel { film_fresh: silver })
  while made.silver < silver { made.develop(whole, 0) }
  made
}

// `reading` gives the light and the silver at each place, as percentages.
pub fn measured(exposure: Int, reading: fn(Int, Int) -> (Int, Int)) -> Readings {
  var cells = Map<(Int, Int), Cell>(), paper = List<Cell>()
  for at in 0..cell_count {
    wanted = reading(at % 240, at / 240)
    if not cells.has(wanted) {
      cells[wanted] = cell_with(i32(wanted.0 * 500), i32(wanted.1 * 500))
    }

    paper.push(cells.get(wanted) else panic("it was just made"))
  }

  Readings.of_paper(paper, exposure)
}

// One red pixel.
pub fn red_png() -> List<u8> {
  codec.from_base64(
    "iVBORw0KGgoAAAANSUhEUgAAAAEAAAABCAIAAACQd1PeAAAADElEQVR4nGP4z8AAAAMBAQDJ/pLvAAAAAElFTkSuQmCC"
  ) else panic("it's base64")
}

// The file that was stored for "Still 8 s" and that pixel, before prints had readings.
pub fn old_file() -> List<u8> {
  codec.from_base64(
    "SDPii4KpqnbzWEWJUE5HDQoaCgAAAA1JSERSAAAAAQAAAAEIAgAAAJB3U94AAAAMSURBVHicY/jPwAAAAwEBAMn+ku8AAAAASUVORK5CYIJJU3RpbGwgOCBz"
  ) else panic("it's base64")
}

// These keys are from the year 2100, as if the clock had been set back since.
pub fn key_of(number: Int) -> Text { "prints/03bb2cc3-d800-7000-8000-{number.zero_pad(12)}" }

pub fn store(tab: BrowserTab, number: Int, caption: Str, readings: Readings? = none) {
  tab.store_file(key_of(number), Entry { caption, png: red_png(), readings }.packed())
}
