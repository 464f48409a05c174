// A recount's two ranges, and how old names map to new ones. When a splice may make one is decided
// in changes/recount.stet.
import ./runs { Content, FeederPair, FeederRange }
import ./spans { Span }

pub data Recount { from: FeederRange, to: FeederRange } where from.size() == to.size()

// What a recount means: what a pair carries after it, if it carried `content` before.
pub spec fn Recount.renamed(self, content: Content) -> Content {
  :live(line) = content else return content
  if not @from.has(line) { return content }
  number = @to.numbers.first + (line.number - @from.numbers.first)
  :live(FeederPair { feeder: @to.feeder, number })
}

pub fn Recount.reversed(self) -> Recount { Recount { from: @to, to: @from } }

// Returns the new names for a span of the old range's numbers.
pub fn Recount.new_names(self, numbers: Span) -> FeederRange {
  proved require @from.numbers.has(numbers.first) and @from.numbers.has(numbers.last)

  shift = @to.numbers.first - @from.numbers.first
  FeederRange {
    feeder: @to.feeder,
    numbers: Span { first: numbers.first + shift, last: numbers.last + shift },
  }
}

// Returns the part of the new range that's outside the old one. They're the same length, so it's
// all in one piece.
pub fn Recount.gained(self) -> FeederRange {
  proved require @from != @to
  claim every line: FeederPair { result.has(line) == (@to.has(line) and not @from.has(line)) }

  if @to.feeder != @from.feeder { return @to }
  (from, to) = (@from.numbers, @to.numbers)
  numbers = if to.first > from.first {
    Span { first: max(to.first, from.last + 1), last: to.last }
  } else {
    Span { first: to.first, last: min(to.last, from.first - 1) }
  }

  FeederRange { ..@to, numbers }
}
