import ./labels
import ./testing/samples { line_of, range_of, span }

const largest = Int.max_value()

fn cable_of(size: Positive, label: Str) -> Cable { Cable(size, labels.parse(label)) }

test "decodes the spec's label in both directions" {
  cable = cable_of(100, "12,101-150;DEAD,25;7,1-25")
  (pair, line) = each(
    (1, line_of("12", 101)),
    (50, line_of("12", 150)),
    (76, line_of("7", 1)),
    (100, line_of("7", 25)),
  )

  expect cable.content_of(pair) == :live(line)
  expect cable.find(line) == pair
}

test "dead pairs carry nothing, and other feeder pairs aren't found" {
  cable = cable_of(100, "12,101-150;DEAD,25;7,1-25")
  expect cable.content_of(each(51, 75)) is :dead
  expect cable.find(each(line_of("12", 100), line_of("12", 151), line_of("7", 101))) is none
}

test "the runs have to add up to the size" {
  size = each(99, 101)
  expect cable_of(size, "12,101-150;DEAD,25;7,1-25") fails Mismatch.wrong_total(100, size)
}

test "a total that would wrap around to the size is refused" {
  expect cable_of(1, "DEAD,{largest};DEAD,{largest};DEAD,3") fails Mismatch.wrong_total(_, 1)
}

test "a feeder pair can't be listed twice, however it's spelled" {
  label = each("7,1-5;DEAD,1;7,5-8", "7,5-8;DEAD,1;07,1-5", "7,5;7,1-9")
  expect cable_of(10, label) fails Mismatch.repeated(line_of("7", 5))
}

test "dead runs merge, and so do runs that continue a feeder's numbering" {
  cable = cable_of(20, "DEAD,2;DEAD,3;7,1-5;7,6-10;7,11-15")
  expect labels.format(cable.label) == "DEAD,5;7,1-15"
}

test "bad runs merge with each other, and never with dead ones" {
  cable = cable_of(10, "DEAD,2;BAD,1;BAD,3;DEAD,3;BAD,1")
  expect labels.format(cable.label) == "DEAD,2;BAD,4;DEAD,3;BAD,1"
  expect cable.content_of(each(3, 6, 10)) is :bad
}

test "other neighbors stay apart" {
  label = each("7,1-5;8,6-10", "7,1-5;7,7-11", "7,6-10;7,1-5", "7,1-4;DEAD,1;7,5-9")
  expect labels.format(cable_of(10, label).label) == label
}

test "the largest numbers don't overflow" {
  cable = cable_of(largest, "7,{largest};7,1-{largest - 1}")
  expect cable.find(line_of("7", largest - 1)) == largest
  expect cable.content_of(1) == :live(line_of("7", largest))
  expect cable.content_of(largest) == :live(line_of("7", largest - 1))
}

test "cutting a pair dead splits its run, and restoring it merges the run again" {
  var cable = cable_of(10, "DEAD,2;7,1-5;DEAD,3")
  (pair, number, label) = each(
    (3, 1, "DEAD,3;7,2-5;DEAD,3"),
    (5, 3, "DEAD,2;7,1-2;DEAD,1;7,4-5;DEAD,3"),
    (7, 5, "DEAD,2;7,1-4;DEAD,4"),
  )

  cable.set(pair, :dead)
  expect labels.format(cable.label) == label
  cable.set(pair, :live(line_of("7", number)))
  expect labels.format(cable.label) == "DEAD,2;7,1-5;DEAD,3"
}

test "marking pairs bad can split a run, or swallow several" {
  var cable = cable_of(10, "DEAD,2;7,1-5;BAD,1;8,1-2")
  (pairs, label) = each(
    (span(4, 5), "DEAD,2;7,1-1;BAD,2;7,4-5;BAD,1;8,1-2"),
    (span(2, 7), "DEAD,1;BAD,7;8,1-2"),
    (span(1, 10), "BAD,10"),
  )

  cable.mark_bad(pairs)
  expect labels.format(cable.label) == label
}

test "the nearest room is measured to its first pair, and the lower wins a tie" {
  cable = cable_of(12, "DEAD,3;7,1-4;BAD,1;DEAD,4")
  expect cable.nearest_room(target: 6, count: 1) == 3
  expect cable.nearest_room(target: 7, count: 1) == 9
  expect cable.nearest_room(target: 5, count: 2) == 2
  expect cable.nearest_room(target: 6, count: 2) == 9
  expect cable.nearest_room(target: 4, count: 4) == 9
  expect cable.nearest_room(target: 4, count: 5) is none
}

test "comparing two cables splits their pairs at the ends of either's runs" {
  before = cable_of(10, "DEAD,3;7,1-3;8,1-3;DEAD,1")
  after = cable_of(10, "DEAD,1;BAD,1;DEAD,1;7,1;BAD,4;8,3;DEAD,1")
  expect compare(before, after, was: [:live], now: :bad) == [span(5, 6), span(7, 8)]
  expect compare(before, after, was: [:live, :dead], now: :bad)
    == [span(2, 2), span(5, 6), span(7, 8)]
  expect compare(before, after, was: [:dead], now: :dead) == [span(1, 1), span(3, 3), span(10, 10)]
  expect compare(before, after, was: [:bad], now: :bad).is_empty()
}

test "a recount can split a run, reach over several and let them merge" {
  var cable = cable_of(12, "7,1-5;8,1-2;DEAD,1;BAD,1;7,7-9")
  (from, to, label) = each(
    (range_of("7", 2, 3), range_of("9", 1, 2), "7,1-1;9,1-2;7,4-5;8,1-2;DEAD,1;BAD,1;7,7-9"),
    (range_of("7", 5, 7), range_of("9", 1, 3), "7,1-4;9,1-1;8,1-2;DEAD,1;BAD,1;9,3-3;7,8-9"),
    (range_of("8", 1, 2), range_of("7", 10, 11), "7,1-5;7,10-11;DEAD,1;BAD,1;7,7-9"),
    (range_of("7", 1, 9), range_of("7", 2, 10), "7,2-6;8,1-2;DEAD,1;BAD,1;7,8-10"),
    (range_of("8", 1, 1), range_of("7", 6, 6), "7,1-6;8,2-2;DEAD,1;BAD,1;7,7-9"),
  )

  expect cable.find_clash(Recount { from, to }) is none
  cable.recount(Recount { from, to })
  expect labels.format(cable.label) == label
}

test "a new name clashes only if one line keeps it and another is given it" {
  cable = cable_of(8, "7,1-3;7,5-6;8,4-5;DEAD,1")
  expect cable.find_clash(Recount { from: range_of("8", 4, 5), to: range_of("7", 4, 5) })
    == (4, line_of("7", 5))
  expect cable.find_clash(Recount { from: range_of("7", 1, 3), to: range_of("7", 3, 5) })
    == (4, line_of("7", 5))
  expect cable.find_clash(Recount { from: range_of("7", 3, 6), to: range_of("7", 2, 5) })
    == (2, line_of("7", 2))

  // The cable has 7,1-3 and 7,6, but not the pairs of feeder 8 that would get those names.
  expect cable.find_clash(Recount { from: range_of("8", 2, 4), to: range_of("7", 2, 4) }) is none
  expect cable.find_clash(Recount { from: range_of("8", 5, 7), to: range_of("7", 4, 6) }) is none
}

test "a cable has some of a range if it has even one of its pairs" {
  cable = cable_of(4, "7,3-4;DEAD,1;BAD,1")
  expect cable.has_any_of(each(range_of("7", 1, 3), range_of("7", 4, largest)))
  expect not cable.has_any_of(each(range_of("7", 1, 2), range_of("7", 5, 9), range_of("8", 3, 4)))
}
