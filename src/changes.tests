import ./testing/samples { range_of, span }

fn spliced(changes: [Change]) -> Text {
  labels.format(plan(Cable(10, labels.parse("7,1-4;8,1-2;DEAD,4")), changes).after.label)
}

fn refusal_of(change: Change) -> Refusal? {
  _ = spliced([change]) catch RefusedChange(refused) { return refused.refusal }
  none
}

expect spliced([:cut(span(4, 6))]) == "7,1-3;DEAD,7"
expect spliced([:connect(range_of("8", 3, 4), 7)]) == "7,1-4;8,1-4;DEAD,2"
expect spliced([:move(span(4, 5), 9)]) == "7,1-3;DEAD,2;8,2-2;DEAD,2;7,4-4;8,1-1"

test "lines can move up or down into their own span" {
  expect spliced([:move(span(1, 6), 3)]) == "DEAD,2;7,1-4;8,1-2;DEAD,2"
  expect spliced([:move(span(1, 6), 3), :move(span(3, 8), 1)]) == "7,1-4;8,1-2;DEAD,4"
}

test "two lines can be swapped by way of a spare, but only in the right order" {
  (park, cross, finish) =
    (Change.move(span(1, 1), 10), Change.move(span(6, 6), 1), Change.move(span(10, 10), 6))
  expect spliced([park, cross, finish]) == "8,2-2;7,2-4;8,1-1;7,1-1;DEAD,4"
  expect spliced([park, finish, cross]) fails RefusedChange { index: 1, refusal: :in_use(6, _) }
}

test "a step stays in the work list when a later change undoes it" {
  job = plan(Cable(2, labels.parse("7,1;DEAD,1")), [:move(span(1, 1), 2), :move(span(2, 2), 1)])
  line = FeederPair { feeder: "7", number: 1 }
  expect job.after == job.before
  expect job.steps == [:move(line, 1, 2), :move(line, 2, 1)]
}

expect spliced([]) == "7,1-4;8,1-2;DEAD,4"

test "a change has to fit in the cable" {
  largest = Int.max_value()
  change = each(
    Change.cut(span(1, 11)),
    Change.cut(span(largest, largest)),
    Change.move(span(1, 2), 10),
    Change.move(span(1, 2), largest),
    Change.move(span(11, 11), 7),
    Change.connect(range_of("9", 1, 5), 7),
    Change.connect(range_of("9", 1, largest), largest),
    Change.clear(span(10, 11)),
    Change.clear(span(1, largest)),
  )

  expect refusal_of(change) == :past_the_end(10)
}

test "a splice at the far end of the largest cable doesn't overflow" {
  largest = Int.max_value()
  cable = Cable(largest, labels.parse("7,{largest};DEAD,{largest - 1}"))
  job = plan(cable, [
    :move(span(1, 1), largest),
    :connect(range_of("7", largest - 1, largest - 1), largest - 1),
  ])
  expect labels.format(job.after.label) == "DEAD,{largest - 2};7,{largest - 1}-{largest}"
}

test "a refusal says which change it's for" {
  expect spliced([:cut(span(1, 2)), :move(span(2, 3), 7)]) fails RefusedChange {
    index: 1,
    refusal: :already_dead(2),
  }
}

expect parse("cut 7") == :cut(span(7, 7))
expect parse(" MOVE  10-12 To 51 ") == :move(span(10, 12), 51)
expect parse("connect pg7,26-28 to 51-53") == :connect(range_of("PG7", 26, 28), 51)
expect parse("Clear 10-12") == :clear(span(10, 12))
expect parse(each("clear", "clear 1 2", "repair")) fails Mistake.not_a_change
expect parse("clear 7,3") fails labels.Mistake.bad_number
expect parse("move 10-12 to 51-51") fails Mistake.uneven
expect parse("cut 3-2") fails labels.Mistake.backward

test "a repair's item is a feeder's if it has a comma" {
  expect parse(" Repair 10-12  40 07,3-4 pg1,9") == :repair([
    :pairs(span(10, 12)),
    :pairs(span(40, 40)),
    :lines(range_of("7", 3, 4)),
    :lines(range_of("PG1", 9, 9)),
  ])
  expect parse("repair 1 {each("DEAD,3", "bad,3", "BAD,3-4")}") fails Mistake.not_a_change
  expect parse(
    "repair {each("0", "7, 3", "1,2,3", "1 - 2", "1 to 5")}"
  ) fails labels.Mistake.bad_number
}

test "anything else isn't a change" {
  text =
    each("", "cut", "cut 1 2", "move 1 2", "connect 7 to 1", "connect DEAD,2 to 1", "swap 1 to 2")
  expect parse(text) fails Mistake.not_a_change
}

expect parse("connect DEAD,51-53 to 10") fails Mistake.not_a_change

test "DEAD and BAD can't be connected, whatever follows" (first: u64, last: u64?) {
  numbers = if last is some(number) { "{first}-{number}" } else { "{first}" }
  word = each("DEAD", "dead", "BAD", "bad")
  expect parse("connect {word},{numbers} to 1") fails Mistake.not_a_change
}

test "a recount's new range is as long as its old one, and may give just its first pair" {
  expect parse(" Recount 012,101-150  AS pg4,{each("1", "1-50")}") == :recount(Recount {
    from: FeederRange { feeder: "12", numbers: span(101, 150) },
    to: FeederRange { feeder: "PG4", numbers: span(1, 50) },
  })

  expect parse("recount {each("7,1-2 as 8,1-1", "7,1 as 8,1-2")}") fails Mistake.uneven
}

test "both sides of a recount have to be a feeder's pairs" {
  sides = each("7,1", "7,1 to 8,1", "1 as 8,1", "7,1 as 2", "dead,1 as 8,1", "7,1 as BAD,1")
  expect parse("recount {sides}") fails Mistake.not_a_change
}

test "a recount's new range can end at the largest number, and no higher" {
  largest = Int.max_value()
  expect spliced([parse("recount 8,1-2 as 8,{largest - 1}")])
    == "7,1-4;8,{largest - 1}-{largest};DEAD,4"
  expect spliced([parse("recount 7,1-{largest - 1} as 7,2"), parse("recount 7,2-{largest} as 7,1")])
    == spliced([])
  expect parse("recount 8,1-3 as 8,{largest - 1}") fails Mistake.ends_too_high
}

test "two ranges can swap names by way of a third" {
  (park, cross, finish) =
    (parse("recount 7,1-2 as X,1"), parse("recount 8,1-2 as 7,1"), parse("recount X,1-2 as 8,1"))
  expect spliced([park, cross, finish]) == "8,1-2;7,3-4;7,1-2;DEAD,4"
  expect spliced([cross]) fails RefusedChange { index: 0, refusal: :already_carried(1, _) }
}
