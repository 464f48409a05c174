import ./testing/samples { range_of, span }

expect parse("cut 7") == :cut(span(7, 7))
expect parse(" MOVE  10-12 To 51 ") == :move(span(10, 12), 51)
expect parse("connect pg7,26-28 to 51-53") == :connect(range_of("PG7", 26, 28), 51)
expect parse("Clear 10-12") == :clear(span(10, 12))
expect parse(each("clear", "clear 1 2", "repair")) fails Mistake.not_a_change
expect parse("clear 7,3") fails labels.Mistake.bad_number
expect parse("move 10-12 to 51-51") fails Mistake.uneven
expect parse("cut 3-2") fails labels.Mistake.backward

test "a repair's item is a feeder's if it has a comma" {
  expect parse(" Repair 10-12  40 07,3-4 pg1,9") == :repair([
    :pairs(span(10, 12)),
    :pairs(span(40, 40)),
    :lines(range_of("7", 3, 4)),
    :lines(range_of("PG1", 9, 9)),
  ])
  expect parse("repair 1 {each("DEAD,3", "bad,3", "BAD,3-4")}") fails Mistake.not_a_change
  expect parse(
    "repair {each("0", "7, 3", "1,2,3", "1 - 2", "1 to 5")}"
  ) fails labels.Mistake.bad_number
}

test "anything else isn't a change" {
  text =
    each("", "cut", "cut 1 2", "move 1 2", "connect 7 to 1", "connect DEAD,2 to 1", "swap 1 to 2")
  expect parse(text) fails Mistake.not_a_change
}

expect parse("connect DEAD,51-53 to 10") fails Mistake.not_a_change

test "DEAD and BAD can't be connected, whatever follows" (first: u64, last: u64?) {
  numbers = if last is some(number) { "{first}-{number}" } else { "{first}" }
  word = each("DEAD", "dead", "BAD", "bad")
  expect parse("connect {word},{numbers} to 1") fails Mistake.not_a_change
}

test "a recount's new range is as long as its old one, and may give just its first pair" {
  expect parse(" Recount 012,101-150  AS pg4,{each("1", "1-50")}") == :recount(Recount {
    from: FeederRange { feeder: "12", numbers: span(101, 150) },
    to: FeederRange { feeder: "PG4", numbers: span(1, 50) },
  })

  expect parse("recount {each("7,1-2 as 8,1-1", "7,1 as 8,1-2")}") fails Mistake.uneven
}

test "both sides of a recount have to be a feeder's pairs" {
  sides = each("7,1", "7,1 to 8,1", "1 as 8,1", "7,1 as 2", "dead,1 as 8,1", "7,1 as BAD,1")
  expect parse("recount {sides}") fails Mistake.not_a_change
}
