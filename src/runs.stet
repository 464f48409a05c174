// The pieces that a label is made of: feeder pairs, and runs of them.
import ./spans { Positive, Span }

// One pair of an upstream cable, such as pair 117 of feeder 12.
pub data FeederPair { feeder: Text, number: Positive }

// What one of a cable's pairs carries. A bad pair has no line either, but it's damaged, so only a
// dead one can be given a line.
pub type Content = dead | bad | live(line: FeederPair)

// Some neighboring pairs of a cable, which carry nothing, or a span of one feeder's pairs in order.
pub type Run = dead(count: Positive) | bad(count: Positive) | live(feeder: Text, numbers: Span)

pub type Kind = dead | bad | live

pub spec fn Content.kind(self) -> Kind {
  match self {
    :dead => :dead
    :bad => :bad
    :live(_) => :live
  }
}

// Whether this is the feeder pair that comes `count` after `line`.
pub spec fn Content.comes_after(self, line: FeederPair, count: Int) -> Bool {
  self is :live(later) and later.feeder == line.feeder and later.number == line.number + count
}

pub fn Run.kind(self) -> Kind {
  match self {
    :dead(_) => :dead
    :bad(_) => :bad
    :live(..) => :live
  }
}

// The run of a single pair.
pub fn Run.of_one(content: Content) -> Run {
  match content {
    :dead => :dead(1)
    :bad => :bad(1)
    :live(FeederPair { feeder, number }) => :live(feeder, Span { first: number, last: number })
  }
}

pub fn Run.size(self) -> Positive {
  // The claims about labels count by this too, so it's tied here to what a run says.
  claim match self {
    :dead(count) | :bad(count) => result == count
    :live(..) => every place: Int { (@carried(place) is :live(_)) == (1 <= place <= result) }
  }

  match self {
    :live(_, numbers) => numbers.size()
    :dead(count) | :bad(count) => count
  }
}

// What the run's pair at `place` carries, counting from 1. A place outside the run counts as dead.
pub spec fn Run.carried(self, place: Int) -> Content {
  if self is :bad(count) and 1 <= place <= count { return :bad }
  :live(feeder, numbers) = self else return :dead
  number = numbers.first + place - 1
  if numbers.first <= number <= numbers.last { :live(FeederPair { feeder, number }) } else { :dead }
}

pub spec fn Run.has(self, line: FeederPair) -> Bool {
  self is :live(feeder, numbers)
    and feeder == line.feeder
    and numbers.first <= line.number <= numbers.last
}

// Where a feeder pair is in a run that has it, counting from 1.
pub fn Run.place_of(self, line: FeederPair) -> Positive {
  proved require @has(line)
  claim @carried(result) == :live(line)

  :live(_, numbers) = self else panic("a dead run has no feeder pairs")
  line.number - numbers.first + 1
}

// The `count` pairs of this run that follow its first `skipped`.
pub fn Run.part(self, skipped: Int, count: Positive) -> Run {
  require 0 <= skipped <= @size() - count
  claim result.size() == count
  claim every place: Int {
    result.carried(place) == if 1 <= place <= count { @carried(skipped + place) } else { :dead }
  }

  if self is :bad(_) { return :bad(count) }
  :live(feeder, numbers) = self else return :dead(count)
  first = numbers.first + skipped
  :live(feeder, Span { first, last: first + (count - 1) })
}

// Returns a feeder pair that both runs carry, if there is one.
pub fn Run.shared_with(self, other: Run) -> FeederPair? {
  claim if result is some(line) { @has(line) and other.has(line) }
  claim if result is none {
    every line: FeederPair { not (@has(line) and other.has(line)) }
  }

  (:live(feeder, ours), :live(other_feeder, theirs)) = (self, other) else return none
  number = max(ours.first, theirs.first)
  if number > min(ours.last, theirs.last) or feeder != other_feeder { return none }
  FeederPair { feeder, number }
}

// Neighbors merge only if both are dead, both are bad or they continue one feeder's numbering.
pub spec fn may_merge(earlier: Run, later: Run) -> Bool {
  match (earlier, later) {
    (:dead(_), :dead(_)) | (:bad(_), :bad(_)) => true
    (:live(a, a_numbers), :live(b, b_numbers)) => a == b and b_numbers.first == a_numbers.last + 1
    else => false
  }
}

// Returns one run in place of this one and the next, if they may merge.
pub fn Run.merged_with(self, next: Run) -> Run? {
  claim (result is not none) == may_merge(self, next)

  // A merge never changes what a pair carries.
  claim if result is some(merged) {
    merged.size() == @size() + next.size() and every place: Int {
      merged.carried(place)
        == if place <= @size() { @carried(place) } else { next.carried(place - @size()) }
    }
  }

  match (self, next) {
    (:dead(ours), :dead(theirs)) => Run.dead(ours + theirs)
    (:bad(ours), :bad(theirs)) => Run.bad(ours + theirs)
    (:live(feeder, ours), :live(next_feeder, theirs)) => {
      if theirs.first - 1 != ours.last or feeder != next_feeder { return none }
      Run.live(feeder, Span { first: ours.first, last: theirs.last })
    }
    else => none
  }
}

pub FeederPair is Shown {
  fn text(self) -> Text { "{@feeder},{@number}" }
}
