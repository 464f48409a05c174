import ../labels
import ../splices { RefusedChange }
import ../wording

const largest = Int.max_value()

fn repaired(size: Positive, label: Str, items: Str) -> Text {
  cable = Cable(size, labels.parse(label))
  wanted = wording.parse("repair {items}")
  job = splices.plan(cable, [wanted]) catch RefusedChange(refused) { fail refused.refusal }
  labels.format(job.after.label)
}

test "a group stays together, though single spares are nearer" {
  expect repaired(8, "DEAD,1;7,1-2;DEAD,1;8,1-2;DEAD,2", each("2-3", "3 2", "2-3 3 2-3"))
    == "DEAD,1;BAD,2;DEAD,1;8,1-2;7,1-2"
}

test "neighbors that don't continue a feeder's numbering are separate groups" {
  second = each("8,3-3", "7,4-4", "7,1-1")
  expect repaired(7, "DEAD,1;7,2;{second};DEAD,1;9,1;DEAD,2", "2-3")
    == "7,2-2;BAD,2;{second};9,1-1;DEAD,2"
}

test "a group that fits nowhere is placed singly, before the next group" {
  expect repaired(12, "DEAD,1;7,1-3;8,1-2;DEAD,2;BAD,1;DEAD,1;BAD,1;DEAD,1", "2-6")
    == "7,1-1;BAD,5;7,2-3;BAD,1;8,1-1;BAD,1;8,2-2"
}

test "a line that's placed singly measures from its own pair" {
  expect repaired(6, "DEAD,1;BAD,1;DEAD,1;7,1-2;DEAD,1", "4-5") == "DEAD,1;BAD,1;7,1-1;BAD,2;7,2-2"
  expect repaired(8, "DEAD,1;BAD,1;DEAD,1;7,1-2;BAD,2;DEAD,1", "4-5")
    == "DEAD,1;BAD,1;7,1-1;BAD,4;7,2-2"
}

test "a dead pair that the repair names isn't a spare" {
  expect repaired(3, "7,1;DEAD,2", "1 2") == "BAD,2;7,1-1"
  expect repaired(3, "7,1;DEAD,2", "1-3") fails Refusal.too_few_spares(1, 0)
}

test "a feeder's range may be scattered over the cable, and overlap other items" {
  expect repaired(9, "7,3-5;8,2;7,1-2;DEAD,3", each("7,2-4", "1 7,2-4 7,4", "7,4 7,2 1"))
    == "BAD,2;7,5-5;8,2-2;7,1-1;BAD,1;7,3-4;7,2-2"
}

test "a comma names a feeder pair, and a space names two of the cable's pairs" {
  label = "12,101-150;DEAD,25;7,1-25"
  expect repaired(100, label, "7,12") == "12,101-150;DEAD,24;7,12-12;7,1-11;BAD,1;7,13-25"
  expect repaired(100, label, "7 12")
    == "12,101-106;BAD,1;12,108-111;BAD,1;12,113-150;12,107-107;12,112-112;DEAD,23;7,1-25"
}

test "the cable has to carry every pair of a feeder's range" {
  (items, number) = each(("7,1-5", 3), ("7,4-{largest}", 6), ("7,{largest}", largest))
  expect repaired(6, "7,1-2;8,3;7,4-5;DEAD,1", items) fails Refusal.not_carried(FeederPair {
    feeder: "7",
    number,
  })
}

test "a repair has to fit in the cable" {
  expect repaired(3, "7,1;DEAD,2", each("4", "1 3-4", "1-{largest}")) fails Refusal.past_the_end(3)
}

test "the largest cable takes no longer, and doesn't overflow" {
  expect repaired(largest, "DEAD,{largest - 2};7,1-2", "{largest - 1}-{largest}")
    == "DEAD,{largest - 4};7,1-2;BAD,2"
  expect repaired(largest, "7,1;BAD,{largest - 2};DEAD,1", "1-{largest - 1}")
    == "BAD,{largest - 1};7,1-1"
  expect repaired(
    largest,
    "7,1-{largest}",
    each("1-{largest}", "7,1-{largest}"),
  ) fails Refusal.too_few_spares(largest, 0)
}

test "a taken spare is found at once in a huge range" {
  cable = Cable(largest, labels.parse("7,1;DEAD,{largest - 1}"))
  wanted = [wording.parse("repair 1"), wording.parse("repair 1-{largest - 1}")]
  expect splices.plan(cable, wanted) fails RefusedChange { index: 1, refusal: :taken_spare(2) }
}

test "a pair that's been tagged and cleared can then be taken as a spare" {
  wanted = ["repair 1", "clear 1", "repair 2"].map(text => wording.parse(text))
  job = splices.plan(Cable(4, labels.parse("7,1-2;DEAD,2")), wanted)
  expect labels.format(job.after.label) == "7,2-2;BAD,1;7,1-1;DEAD,1"
}
