// Spans of pair numbers, and lists of them.

// A count of pairs, or the number of one. Cables and feeders both number their pairs from 1.
pub type Positive = Int where it >= 1

// The numbers from `first` to `last`, including both.
pub data Span { first: Positive, last: Positive } where first <= last

pub fn Span.size(self) -> Positive { @last - @first + 1 }

pub spec fn Span.has(self, number: Int) -> Bool { @first <= number <= @last }

// Returns the numbers that both spans have, if there are any.
pub fn Span.overlap(self, other: Span) -> Span? {
  claim every number: Int {
    (result is some(both) and both.has(number)) == (@has(number) and other.has(number))
  }

  first = max(@first, other.first)
  last = min(@last, other.last)
  if first > last { return none }
  Span { first, last }
}

pub spec fn covers(spans: [Span], number: Int) -> Bool { spans.any(span => span.has(number)) }

pub spec fn total_size(spans: [Span]) -> Int { spans.sum(span => span.last - span.first + 1) }

pub spec fn are_in_order(spans: [Span]) -> Bool {
  every j in 0..spans.size {
    every i in 0..j { spans[i].last < spans[j].first }
  }
}

// Adds a span to a list in no order. It joins one that it touches, which keeps the list short.
// That one moves to the end, where the search begins, since the next is likely to touch it too.
pub fn add_span(edit spans: List<Span>, span: Span) {
  claim every number: Int {
    covers(spans, number) == (covers(old spans, number) or span.has(number))
  }

  at = spans.find_last_where(
    other => max(span.first, other.first) - 1 <= min(span.last, other.last)
  ) else return spans.push(span)
  touched = spans.remove(at)
  spans.push(Span { first: min(span.first, touched.first), last: max(span.last, touched.last) })
}

// Returns the lowest number that both lists of spans cover. They needn't be in order.
pub fn lowest_shared(ours: [Span], theirs: [Span]) -> Positive? {
  claim if result is some(lowest) { covers(ours, lowest) and covers(theirs, lowest) }
  claim every number: Int {
    if covers(ours, number) and covers(theirs, number) {
      result is some(lowest) and lowest <= number
    }
  }

  var found: Positive? = none
  for span in ours {
    for other in theirs {
      if span.overlap(other) is some(both) { found = min(both.first, found else both.first) }
    }
  }

  found
}

pub fn count_pairs(spans: [Span]) -> Int {
  proved require total_size(spans) <= Int.max_value()
  claim never panics
  claim result == total_size(spans)

  spans.sum(span => span.size())
}

pub fn push_pairs(edit pairs: List<Positive>, span: Span) {
  spec start = (old pairs).size
  claim pairs.size == start + span.size() and pairs[..start] == old pairs
  claim every at in start..pairs.size { pairs[at] == span.first + at - start }
  claim every pair: Positive { pairs.has(pair) == ((old pairs).has(pair) or span.has(pair)) }

  for done in 0..span.size() { pairs.push(span.first + done) }
}

pub spec fn is_rising(pairs: [Positive]) -> Bool {
  every j in 0..pairs.size {
    every i in 0..j { pairs[i] < pairs[j] }
  }
}

pub fn pairs_in(spans: [Span]) -> List<Positive> {
  proved require are_in_order(spans)
  claim result.size == total_size(spans) and is_rising(result)
  claim every pair: Positive { result.has(pair) == covers(spans, pair) }

  var pairs = List<Positive>()
  for at, span in spans {
    invariant every pair: Positive { pairs.has(pair) == covers(spans[..at], pair) }

    push_pairs(edit pairs, span)
  }

  pairs
}
