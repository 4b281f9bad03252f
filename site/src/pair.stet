// Which prints lie on the light table. They're copies, so one that drops off the line stays here.
import ./line { Print }

// The prints are told apart by letters, since their captions may be the same.
pub table Place | letter: Str {
  first         | "A"
  second        | "B"
}

// It's empty while the table is closed.
pub type Pair<Picture> { pub readonly prints: List<Print<Picture>> }
  claim @prints.size <= 2
  // No print is compared with itself.
  claim if @prints.size == 2 { @prints[0].number != @prints[1].number }

pub fn Pair.new<Picture>() -> Pair<Picture> { Pair { prints: [] } }

pub fn Pair.of<Picture>(take first: Print<Picture>) -> Pair<Picture> { Pair { prints: [first] } }

pub fn Pair.can_compare<Picture>(self, number: Int) -> Bool {
  @prints.first() is some(first) and first.number != number
}

// Lays a print beside the first, in place of any that was there.
pub fn Pair.compare<Picture>(edit self, take second: Print<Picture>) {
  claim if old (@prints.size > 0 and @prints[0].number != second.number) {
    @prints.size == 2 and identical(@prints[0], old @prints[0]) and identical(@prints[1], second)
  } else {
    identical(self, old self)
  }

  if not @can_compare(second.number) { return }
  @prints.truncate(1)
  @prints.push(second)
}

pub fn Pair.remove<Picture>(edit self, number: Int) {
  // The other print stays.
  claim identical(@prints, (old @prints).filter(print => print.number != number))

  @prints.retain(print => print.number != number)
}
