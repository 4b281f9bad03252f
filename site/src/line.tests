import ./pair { Pair }

// Each print's picture is just its place in the order.
fn hung(makers: [Maker]) -> Line<Int> {
  var line = Line<Int>()
  for k, maker in makers { line.hang(maker, "", k) }
  line
}

test "prints are numbered in turn, and the newest comes first" {
  line = hung([:tutor, :person, :person])
  expect line.prints.map(print => (print.number, print.picture)) == [(3, 2), (2, 1), (1, 0)]
}

test "a demonstration that's left running keeps only its last twelve prints" {
  line = hung(List.filled(100, Maker.tutor))
  expect line.prints.map(print => print.number) == List.filled_by(12, k => 100 - k)
}

test "the person's print outlasts a demonstration that's left running" {
  line = hung([Maker.person][..] + List.filled(12, Maker.tutor))
  expect line.prints.any(print => print.maker is :person)
}

test "the person's thirteenth print doesn't push their first off the line" {
  expect hung(List.filled(13, Maker.person)).prints.size == 13
}

test "a print that's taken down goes alone, and the next doesn't share a number" {
  var line = hung([:person, :person, :tutor, :person])
  for number in [2, 2, 9] { line.take_down(number) }
  line.hang(:person, "", 4)
  expect line.prints.map(print => (print.number, print.picture)) == [(5, 4), (4, 3), (3, 2), (1, 0)]
}

test "a print that drops off the line stays on the table, and no new one is taken for it" {
  var line = hung(List.filled(12, Maker.tutor))
  var laid = Pair.of(line.prints[11])
  line.hang(:tutor, "", 12)
  for number in 2..=13 { line.take_down(number) }
  line.hang(:tutor, "", 13)
  laid.compare(line.prints[0])
  expect laid.prints.map(print => print.picture) == [0, 13]
}
