// The pieces that a label is made of: feeder pairs, and runs of them.

// A count of pairs, or the number of one. Cables and feeders both number their pairs from 1.
pub type Positive = Int where it >= 1

// One pair of an upstream cable, such as pair 117 of feeder 12.
pub data FeederPair { feeder: Text, number: Positive }

// The numbers from `first` to `last`, including both.
pub data Span { first: Positive, last: Positive } where first <= last

// Some neighboring pairs of a cable, which carry nothing, or a span of one feeder's pairs in order.
pub type Run = dead(count: Positive) | live(feeder: Text, numbers: Span)

pub fn Span.size(self) -> Positive { @last - @first + 1 }

pub fn Run.size(self) -> Positive {
  match self {
    :dead(count) => count
    :live(_, numbers) => numbers.size()
  }
}

pub FeederPair is Shown {
  fn text(self) -> Text { "{@feeder},{@number}" }
}
