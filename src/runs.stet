// The pieces that a label is made of: feeder pairs, ranges of them, and runs.
import ./spans { Positive, Span }

// One pair of an upstream cable, such as pair 117 of feeder 12.
pub data FeederPair { feeder: Text, number: Positive }

// Some of one feeder's pairs, such as 12,101-150, wherever they are in a cable.
pub data FeederRange { feeder: Text, numbers: Span }

// What one of a cable's pairs carries. A bad pair has no line either, but it's damaged, so only a
// dead one can be given a line.
pub type Content = dead | bad | live(line: FeederPair)

// Some neighboring pairs of a cable, which carry nothing, or a range of feeder pairs in order.
pub type Run = dead(count: Positive) | bad(count: Positive) | live(lines: FeederRange)

pub type Kind = dead | bad | live

pub fn FeederRange.of_one(line: FeederPair) -> FeederRange {
  FeederRange { feeder: line.feeder, numbers: Span { first: line.number, last: line.number } }
}

pub fn FeederRange.size(self) -> Positive { @numbers.size() }

pub spec fn FeederRange.has(self, line: FeederPair) -> Bool {
  line.feeder == @feeder and @numbers.has(line.number)
}

// The feeder pair at an offset into the range, counting from 0.
pub fn FeederRange.line_at(self, offset: Int) -> FeederPair {
  FeederPair { feeder: @feeder, number: @numbers.first + offset }
}

// Returns the part of this range that a run carries, if there is any.
pub fn FeederRange.part_in(self, run: Run) -> FeederRange? {
  claim every line: FeederPair {
    (result is some(part) and part.has(line)) == (@has(line) and run.has(line))
  }

  :live(lines) = run else return none
  numbers = try @numbers.overlap(lines.numbers)
  if lines.feeder != @feeder { return none }
  FeederRange { ..self, numbers }
}

pub spec fn Content.kind(self) -> Kind {
  match self {
    :dead => :dead
    :bad => :bad
    :live(_) => :live
  }
}

// Whether this is the feeder pair that comes `count` after `line`.
pub spec fn Content.comes_after(self, line: FeederPair, count: Int) -> Bool {
  self is :live(later) and later.feeder == line.feeder and later.number == line.number + count
}

pub fn Run.kind(self) -> Kind {
  match self {
    :dead(_) => :dead
    :bad(_) => :bad
    :live(_) => :live
  }
}

// The run of a single pair.
pub fn Run.of_one(content: Content) -> Run {
  match content {
    :dead => :dead(1)
    :bad => :bad(1)
    :live(line) => :live(FeederRange.of_one(line))
  }
}

pub fn Run.size(self) -> Positive {
  // The claims about labels count by this too, so it's tied here to what a run says.
  claim match self {
    :dead(count) | :bad(count) => result == count
    :live(_) => every place: Int { (@carried(place) is :live(_)) == (1 <= place <= result) }
  }

  match self {
    :live(lines) => lines.size()
    :dead(count) | :bad(count) => count
  }
}

// What the run's pair at `place` carries, counting from 1. A place outside the run counts as dead.
pub spec fn Run.carried(self, place: Int) -> Content {
  if self is :bad(count) and 1 <= place <= count { return :bad }
  :live(FeederRange { feeder, numbers }) = self else return :dead
  number = numbers.first + place - 1
  if numbers.first <= number <= numbers.last { :live(FeederPair { feeder, number }) } else { :dead }
}

pub spec fn Run.has(self, line: FeederPair) -> Bool { self is :live(lines) and lines.has(line) }

// Where a feeder pair is in a run that has it, counting from 1.
pub fn Run.place_of(self, line: FeederPair) -> Positive {
  proved require @has(line)
  claim @carried(result) == :live(line)

  :live(lines) = self else panic("a dead run has no feeder pairs")
  line.number - lines.numbers.first + 1
}

// The `count` pairs of this run that follow its first `skipped`.
pub fn Run.part(self, skipped: Int, count: Positive) -> Run {
  require 0 <= skipped <= @size() - count
  claim result.size() == count
  claim every place: Int {
    result.carried(place) == if 1 <= place <= count { @carried(skipped + place) } else { :dead }
  }

  if self is :bad(_) { return :bad(count) }
  :live(FeederRange { feeder, numbers }) = self else return :dead(count)
  first = numbers.first + skipped
  :live(FeederRange { feeder, numbers: Span { first, last: first + (count - 1) } })
}

// Neighbors merge only if both are dead, both are bad or they continue one feeder's numbering.
pub spec fn may_merge(earlier: Run, later: Run) -> Bool {
  match (earlier, later) {
    (:dead(_), :dead(_)) | (:bad(_), :bad(_)) => true
    (:live(a), :live(b)) => a.feeder == b.feeder and b.numbers.first == a.numbers.last + 1
    else => false
  }
}

// Returns one run in place of this one and the next, if they may merge.
pub fn Run.merged_with(self, next: Run) -> Run? {
  claim (result is not none) == may_merge(self, next)

  // A merge never changes what a pair carries.
  claim if result is some(merged) {
    merged.size() == @size() + next.size() and every place: Int {
      merged.carried(place)
        == if place <= @size() { @carried(place) } else { next.carried(place - @size()) }
    }
  }

  match (self, next) {
    (:dead(ours), :dead(theirs)) => Run.dead(ours + theirs)
    (:bad(ours), :bad(theirs)) => Run.bad(ours + theirs)
    (:live(ours), :live(theirs)) => {
      if theirs.numbers.first - 1 != ours.numbers.last or ours.feeder != theirs.feeder {
        return none
      }

      numbers = Span { first: ours.numbers.first, last: theirs.numbers.last }
      Run.live(FeederRange { ..ours, numbers })
    }
    else => none
  }
}

pub FeederPair is Shown {
  fn text(self) -> Text { "{@feeder},{@number}" }
}

pub FeederRange is Shown {
  fn text(self) -> Text { "{@feeder},{@numbers.first}-{@numbers.last}" }
}
