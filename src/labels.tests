test "reads the spec's label" {
  expect parse("12,101-150;DEAD,25;7,1-25") == [
    :live(FeederRange { feeder: "12", numbers: Span { first: 101, last: 150 } }),
    :dead(25),
    :live(FeederRange { feeder: "7", numbers: Span { first: 1, last: 25 } }),
  ]
}

test "spaces, case and leading zeros make no difference" {
  expect format(parse(" 012 , 01 - 5 ; dead,02;pg07,9;000,1")) == "12,1-5;DEAD,2;PG07,9-9;0,1-1"
}

test "BAD is read like DEAD, and a name that only has it inside is a feeder's" {
  expect format(parse(" bad , 03 ;Bad,1;BAD1,2;0BAD,4")) == "BAD,3;BAD,1;BAD1,2-2;0BAD,4-4"
}

test "a mistake is named, with the run that has it" {
  (written, mistake) = each(
    ("", Mistake.not_a_run),
    ("12", Mistake.not_a_run),
    (",1-5", Mistake.bad_feeder),
    ("1 2,1-5", Mistake.bad_feeder),
    ("é,1-5", Mistake.bad_feeder),
    ("DEAD,0", Mistake.uncounted_dead),
    ("DEAD,51-75", Mistake.uncounted_dead),
    ("BAD,0", Mistake.uncounted_bad),
    ("bad,3-3", Mistake.uncounted_bad),
    ("12,0-5", Mistake.bad_number),
    ("12,1-", Mistake.bad_number),
    ("12,-5", Mistake.bad_number),
    ("12,+5", Mistake.bad_number),
    ("12,1-2-3", Mistake.bad_number),
    ("12,1-5,7", Mistake.bad_number),
    ("12,1-9223372036854775808", Mistake.too_large),
    ("DEAD,9223372036854775808", Mistake.too_large),
    ("BAD,9223372036854775808", Mistake.too_large),
    ("12,5-4", Mistake.backward),
  )

  expect parse("DEAD,1;{written}") fails BadRun { position: 2, written, mistake }
}

test "what's written reads back the same" (count: Positive, number: u16, spans: List<Span>) {
  var label: List<Run> = [:dead(count), :bad(count)]
  for at, span in spans {
    feeder = if at % 2 == 0 { "{number}" } else { "PG{number}" }
    label.push(:live(FeederRange { feeder, numbers: span }))
  }

  expect parse(format(label)) == label
}

test "a damaged label is refused, or has a spelling that reads back" (at: u8, inserted: Text) {
  var text = "12,101-150;DEAD,25;7,1-25"
  text.insert(Int(at) % text.size, inserted)
  label = parse(text) catch _ { return }
  expect parse(format(label)) == label
}
