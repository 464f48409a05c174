// Reads a change's words, such as "move 10-12 to 51". Whether it suits a cable is decided later.
import ./changes { Change }
import ./damage { Item }
import ./labels
import ./recounts { Recount }
import ./runs { FeederRange }
import ./spans { Positive, Span }

pub table Mistake | advice: Str {
  not_a_change    | "expected 'repair 9 7,3', 'clear 9', 'recount 12,1-50 as 14,1', 'move 10-12 to 51', 'cut 10-12' or 'connect 7,26-28 to 51'"
  uneven          | "the two ranges aren't the same length"
  ends_too_high   | "the new range would end at a number that's too large"
}

// Reads where `count` lines go, as in "51" or "51-53", and returns the first number.
fn parse_target(text: Str, count: Positive) -> Positive {
  target = labels.parse_span(text)
  if text.has('-') and target.size() != count { fail Mistake.uneven }
  target.first
}

// Reads the feeder's name in "7,26-28", and returns it with the text of its numbers.
fn split_feeder(text: Str) -> (Text, Str) {
  (name, some(numbers)) = text.cut(',') else fail Mistake.not_a_change
  feeder = labels.parse_feeder(name)
  if labels.is_reserved(feeder) { fail Mistake.not_a_change }
  (feeder, numbers)
}

fn parse_lines(text: Str) -> FeederRange {
  (feeder, numbers) = split_feeder(text)
  FeederRange { feeder, numbers: labels.parse_span(numbers) }
}

fn parse_item(text: Str) -> Item {
  if text.has(',') { :lines(parse_lines(text)) } else { :pairs(labels.parse_span(text)) }
}

// Reads a recount's two sides, as in "12,101-150" and "14,1" or "14,1-50".
fn parse_recount(old_text: Str, new_text: Str) -> Recount {
  from = parse_lines(old_text)
  (feeder, target) = split_feeder(new_text)
  first = parse_target(target, from.size())
  last = first.checked_add(from.size() - 1) else fail Mistake.ends_too_high
  Recount { from, to: FeederRange { feeder, numbers: Span { first, last } } }
}

pub fn parse(text: Str) -> Change {
  lower = text.lower_ascii()
  words = lower.words().list()
  match words {
    ["cut", pairs] => :cut(labels.parse_span(pairs))
    ["connect", range, "to", target] => {
      lines = parse_lines(range)
      :connect(lines, parse_target(target, lines.size()))
    }
    ["move", pairs, "to", target] => {
      from = labels.parse_span(pairs)
      :move(from, parse_target(target, from.size()))
    }
    ["repair", _, ..] => :repair(words[1..].map(word => parse_item(word)))
    ["clear", pairs] => :clear(labels.parse_span(pairs))
    ["recount", old_text, "as", new_text] => :recount(parse_recount(old_text, new_text))
    else => fail Mistake.not_a_change
  }
}
