// Short ways to write the program's own values in a test.
import ../runs { FeederPair, FeederRange }
import ../spans { Positive, Span }

pub fn span(first: Positive, last: Positive) -> Span { Span { first, last } }
pub fn line_of(feeder: Str, number: Positive) -> FeederPair { FeederPair { feeder, number } }

pub fn range_of(feeder: Str, first: Positive, last: Positive) -> FeederRange {
  FeederRange { feeder, numbers: span(first, last) }
}
