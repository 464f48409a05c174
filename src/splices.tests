import ./labels
import ./runs { FeederPair }
import ./testing/samples { range_of, span }
import ./wording

fn spliced(changes: [Change]) -> Text {
  labels.format(plan(Cable(10, labels.parse("7,1-4;8,1-2;DEAD,4")), changes).after.label)
}

fn refusal_of(change: Change) -> Refusal? {
  _ = spliced([change]) catch RefusedChange(refused) { return refused.refusal }
  none
}

expect spliced([:cut(span(4, 6))]) == "7,1-3;DEAD,7"
expect spliced([:connect(range_of("8", 3, 4), 7)]) == "7,1-4;8,1-4;DEAD,2"
expect spliced([:move(span(4, 5), 9)]) == "7,1-3;DEAD,2;8,2-2;DEAD,2;7,4-4;8,1-1"

test "lines can move up or down into their own span" {
  expect spliced([:move(span(1, 6), 3)]) == "DEAD,2;7,1-4;8,1-2;DEAD,2"
  expect spliced([:move(span(1, 6), 3), :move(span(3, 8), 1)]) == "7,1-4;8,1-2;DEAD,4"
}

test "two lines can be swapped by way of a spare, but only in the right order" {
  (park, cross, finish) =
    (Change.move(span(1, 1), 10), Change.move(span(6, 6), 1), Change.move(span(10, 10), 6))
  expect spliced([park, cross, finish]) == "8,2-2;7,2-4;8,1-1;7,1-1;DEAD,4"
  expect spliced([park, finish, cross]) fails RefusedChange { index: 1, refusal: :in_use(6, _) }
}

test "a step stays in the work list when a later change undoes it" {
  job = plan(Cable(2, labels.parse("7,1;DEAD,1")), [:move(span(1, 1), 2), :move(span(2, 2), 1)])
  line = FeederPair { feeder: "7", number: 1 }
  expect job.after == job.before
  expect job.steps == [:move(line, 1, 2), :move(line, 2, 1)]
}

expect spliced([]) == "7,1-4;8,1-2;DEAD,4"

test "a change has to fit in the cable" {
  largest = Int.max_value()
  change = each(
    Change.cut(span(1, 11)),
    Change.cut(span(largest, largest)),
    Change.move(span(1, 2), 10),
    Change.move(span(1, 2), largest),
    Change.move(span(11, 11), 7),
    Change.connect(range_of("9", 1, 5), 7),
    Change.connect(range_of("9", 1, largest), largest),
    Change.clear(span(10, 11)),
    Change.clear(span(1, largest)),
  )

  expect refusal_of(change) == :past_the_end(10)
}

test "a splice at the far end of the largest cable doesn't overflow" {
  largest = Int.max_value()
  cable = Cable(largest, labels.parse("7,{largest};DEAD,{largest - 1}"))
  job = plan(cable, [
    :move(span(1, 1), largest),
    :connect(range_of("7", largest - 1, largest - 1), largest - 1),
  ])
  expect labels.format(job.after.label) == "DEAD,{largest - 2};7,{largest - 1}-{largest}"
}

test "a refusal says which change it's for" {
  expect spliced([:cut(span(1, 2)), :move(span(2, 3), 7)]) fails RefusedChange {
    index: 1,
    refusal: :already_dead(2),
  }
}

test "a recount's new range can end at the largest number, and no higher" {
  largest = Int.max_value()
  expect spliced([wording.parse("recount 8,1-2 as 8,{largest - 1}")])
    == "7,1-4;8,{largest - 1}-{largest};DEAD,4"
  expect spliced([
    wording.parse("recount 7,1-{largest - 1} as 7,2"),
    wording.parse("recount 7,2-{largest} as 7,1"),
  ]) == spliced([])
  expect wording.parse("recount 8,1-3 as 8,{largest - 1}") fails wording.Mistake.ends_too_high
}

test "two ranges can swap names by way of a third" {
  (park, cross, finish) = (
    wording.parse("recount 7,1-2 as X,1"),
    wording.parse("recount 8,1-2 as 7,1"),
    wording.parse("recount X,1-2 as 8,1"),
  )
  expect spliced([park, cross, finish]) == "8,1-2;7,3-4;7,1-2;DEAD,4"
  expect spliced([cross]) fails RefusedChange { index: 0, refusal: :already_carried(1, _) }
}
