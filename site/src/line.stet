// Which prints stay on the drying line.

// The demonstration never ends, and each picture takes a megabyte or two.
const most_from_tutor = 12

pub type Maker = person | tutor
pub data Print<Picture> { key number: Int, maker: Maker, caption: Text, picture: Picture }

// The newest comes first. A print that has dropped off may still lie on the light table, so no new
// one gets a number as low as `last_dropped`.
pub type Line<Picture> { pub readonly prints: List<Print<Picture>>, last_dropped: Int = 0 }
  // No two prints have the same number.
  claim every later in 0..@prints.size {
    every earlier in 0..later { @prints[earlier].number > @prints[later].number }
  }
  // Nothing else takes down a print that the person made.
  claim every method except [take_down] {
    every print in old @prints {
      print.maker is :tutor or @prints.any(kept => identical(kept, print))
    }
  }

pub fn Line.new<Picture>() -> Line<Picture> { Line { prints: [] } }

pub fn Line.hang<Picture>(edit self, maker: Maker, caption: Str, take picture: Picture) {
  claim @prints.first() is some(newest)
    and newest.maker == maker
    and identical(newest.picture, picture)

  number = max(@prints.first()?.number else 0, @last_dropped) + 1
  @prints.insert(0, Print { number, maker, caption, picture })
  if @prints.count(print => print.maker is :tutor) > most_from_tutor {
    oldest = @prints.find_last_where(print => print.maker is :tutor) else panic("some were counted")
    @last_dropped = @prints.remove(oldest).number
  }
}

pub fn Line.take_down<Picture>(edit self, number: Int) {
  // That print goes, and the others stay in their order.
  claim identical(@prints, (old @prints).filter(print => print.number != number))

  if @prints.find_where(print => print.number == number) is some(at) { _ = @prints.remove(at) }
}
