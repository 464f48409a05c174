// Reads and writes count labels, such as 12,101-150;DEAD,25;7,1-25. This is only their spelling.
// Whether a label suits a cable is decided in cables.stet.
import ./runs { FeederPair, FeederRange, Run }
import ./spans { Positive, Span }

pub const dead_word = "DEAD"
pub const bad_word = "BAD"

pub table Mistake | advice: Str {
  not_a_run       | "expected FEEDER,FIRST-LAST or DEAD,COUNT or BAD,COUNT"
  bad_feeder      | "a feeder's name is made of letters and digits"
  uncounted_dead  | "DEAD takes a count of at least 1, as in DEAD,25"
  uncounted_bad   | "BAD takes a count of at least 1, as in BAD,3"
  bad_number      | "a pair's number is a whole number from 1 up"
  too_large       | "a number is too large"
  backward        | "a range goes from its lower number to its higher one"
}

// `position` counts the label's runs from 1.
pub data BadRun { position: Int, written: Text, mistake: Mistake }

pub BadRun is Shown {
  fn text(self) -> Text {
    "run {@position} of the label, \"{@written}\": {@mistake.advice}"
  }
}

pub fn parse_number(text: Str) -> Positive {
  digits = text.trim()
  if digits.is_empty() or not digits.bytes.all(byte => byte.is_digit()) { fail Mistake.bad_number }
  number = digits.parse_digits(10) else fail Mistake.too_large
  Positive.of(number) else fail Mistake.bad_number
}

// Reads "101-150", or "101" for a span of one.
pub fn parse_span(text: Str) -> Span {
  (before, after) = text.cut('-')
  first = parse_number(before)
  last = if after is some(digits) { parse_number(digits) } else { first }
  if last < first { fail Mistake.backward }
  Span { first, last }
}

// Gives each feeder one spelling, so that a pair can't be listed twice as 7 and 07, or pg1 and PG1.
pub fn parse_feeder(text: Str) -> Text {
  name = text.trim()
  if name.is_empty() or not name.bytes.all(byte => byte.is_letter() or byte.is_digit()) {
    fail Mistake.bad_feeder
  }

  if not name.bytes.all(byte => byte.is_digit()) { return name.upper_ascii() }
  name[min(name.skip(0, "0"), name.size - 1)..]
}

// Whether a name that parse_feeder gave is one that no feeder can have.
pub fn is_reserved(name: Str) -> Bool { name == dead_word or name == bad_word }

fn parse_run(text: Str) -> Run {
  (name, some(numbers)) = text.cut(',') else fail Mistake.not_a_run
  feeder = parse_feeder(name)
  if feeder == dead_word {
    :dead(parse_number(numbers) catch :bad_number { fail Mistake.uncounted_dead })
  } else if feeder == bad_word {
    :bad(parse_number(numbers) catch :bad_number { fail Mistake.uncounted_bad })
  } else {
    :live(FeederRange { feeder, numbers: parse_span(numbers) })
  }
}

// Reads one feeder pair, such as "12,117".
pub fn parse_feeder_pair(text: Str) -> FeederPair? {
  run = parse_run(text) catch _ { return none }
  :live(FeederRange { feeder, numbers }) = run else return none
  if numbers.size() == 1 { FeederPair { feeder, number: numbers.first } } else { none }
}

pub fn parse(label: Str) -> List<Run> {
  var parsed = List<Run>()
  for written in label.split(';') {
    run = parse_run(written) catch mistake {
      fail BadRun { position: parsed.size + 1, written, mistake }
    }

    parsed.push(run)
  }

  parsed
}

fn format_run(run: Run) -> Text {
  match run {
    :dead(count) => "{dead_word},{count}"
    :bad(count) => "{bad_word},{count}"
    :live(lines) => lines.text()
  }
}

pub fn format(label: [Run]) -> Text { label.map(run => format_run(run)).join(";") }
