// A cable, and what each of its pairs carries. Only this module can make or change one, so its
// claims hold for every label that the program prints.
import ./recounts { Recount }
import ./runs { Content, FeederPair, FeederRange, Kind, Run, may_merge }
import ./spans { Positive, Span, are_in_order, covers, total_size }

pub spec fn total(label: [Run]) -> Int {
  claim result >= 0

  label.sum(run => run.size())
}

// What a label means: what it puts on the cable's pair with this number.
pub spec fn carried_by(label: [Run], pair: Int) -> Content {
  claim if result is not :dead { 1 <= pair <= total(label) }

  last = label.last() else return :dead
  earlier = label[..label.size - 1]
  if pair <= total(earlier) {
    carried_by(earlier, pair)
  } else {
    last.carried(pair - total(earlier))
  }
}

pub spec fn has_no_repeat(label: [Run]) -> Bool {
  every a: Int, b: Int {
    if carried_by(label, a) is :live(_) and carried_by(label, a) == carried_by(label, b) { a == b }
  }
}

spec fn is_merged(label: [Run]) -> Bool {
  every i in 1..label.size { not may_merge(label[i - 1], label[i]) }
}

pub type Cable { pub readonly size: Positive, pub readonly label: List<Run> }
  claim total(@label) == @size
  claim has_no_repeat(@label)
  claim is_merged(@label)

pub type Mismatch = wrong_total(listed: i128, size: Int) | repeated(line: FeederPair)

pub Mismatch is Shown {
  fn text(self) -> Text {
    match self {
      :wrong_total(listed, size) =>
        "the label's runs add up to {listed}, but the cable's size is {size}"
      :repeated(line) => "the label has feeder pair {line} twice"
    }
  }
}

// Adds a run to the end of a label, merging it with the last one if it may.
fn append(edit label: List<Run>, take run: Run) {
  proved require total(label) + run.size() <= Int.max_value()
  claim never panics
  claim total(label) == total(old label) + run.size()
  claim if is_merged(old label) { is_merged(label) }
  claim every pair: Int {
    carried_by(label, pair)
      == if pair <= total(old label) {
        carried_by(old label, pair)
      } else {
        run.carried(pair - total(old label))
      }
  }

  if label.last()?.merged_with(run) is some(merged) {
    label[label.size - 1] = merged
  } else {
    label.push(run)
  }
}

// A feeder pair that a cable carries, and the number of the cable's pair that carries it. Its
// run goes on to the pair `run_end`.
data Sighting { line: FeederPair, pair: Positive, run_end: Positive }

// Looks in a label for any of the feeder pairs in `wanted`.
fn search(label: [Run], wanted: FeederRange) -> Sighting? {
  claim if result is some(found) {
    wanted.has(found.line) and carried_by(label, found.pair) == :live(found.line)
  }

  claim if result is some(found) {
    found.pair <= found.run_end <= total(label) and every pair in found.pair..=found.run_end {
      carried_by(label, pair).comes_after(found.line, pair - found.pair)
    }
  }

  claim if result is none {
    every pair: Int {
      if carried_by(label, pair) is :live(line) { not wanted.has(line) }
    }
  }

  var passed = 0
  for at, run in label {
    invariant passed == total(label[..at])

    if wanted.part_in(run) is some(part) {
      line = part.line_at(0)
      proof later_runs_change_nothing(label, at + 1)
      return Sighting { line, pair: passed + run.place_of(line), run_end: passed + run.size() }
    }

    passed += run.size()
  }

  none
}

proof fn later_runs_change_nothing(label: [Run], kept: Int) {
  require 0 <= kept <= label.size
  claim total(label[..kept]) <= total(label)
  claim every pair: Int {
    if pair <= total(label[..kept]) { carried_by(label, pair) == carried_by(label[..kept], pair) }
  }

  if kept < label.size { later_runs_change_nothing(label[..label.size - 1], kept) }
}

proof fn run_is_carried(label: [Run], at: Int) {
  require 0 <= at < label.size

  spec passed = total(label[..at])
  claim passed + label[at].size() == total(label[..at + 1]) <= total(label)
  claim every pair in passed + 1..=passed + label[at].size() {
    carried_by(label, pair).kind() == label[at].kind()
  }
}

pub fn Cable.new(size: Positive, written: [Run]) -> Cable {
  claim succeeds == (total(written) == size and has_no_repeat(written))
  claim if succeeds {
    result.size == size and every pair: Int { result.carried(pair) == carried_by(written, pair) }
  }

  listed = written.sum(run => i128(run.size()))
  if listed != size { fail Mismatch.wrong_total(listed, size) }

  var label = List<Run>()
  for at, run in written {
    invariant total(label) == total(written[..at]) and is_merged(label) and has_no_repeat(label)
    invariant every pair: Int { carried_by(label, pair) == carried_by(written[..at], pair) }

    if run is :live(lines) and search(label, lines) is some(found) {
      // The repeat is real: the written label has this feeder pair here too.
      spec again = total(label) + run.place_of(found.line)
      proof later_runs_change_nothing(written, at)
      proof later_runs_change_nothing(written, at + 1)
      prove carried_by(written, found.pair) == :live(found.line)
      prove carried_by(written, again) == :live(found.line) and found.pair < again <= size
      fail Mismatch.repeated(found.line)
    }

    append(edit label, run)
  }

  Cable { size, label }
}

pub spec fn Cable.carried(self, pair: Int) -> Content { carried_by(@label, pair) }

pub spec fn Cable.has(self, line: FeederPair) -> Bool {
  any pair: Int { @carried(pair) == :live(line) }
}

// Returns the number of the cable's pair that carries a feeder pair.
pub fn Cable.find(self, line: FeederPair) -> Positive? {
  claim if result is some(pair) { pair <= @size and @carried(pair) == :live(line) }
  claim if result is none {
    every pair: Int { @carried(pair) != :live(line) }
  }

  search(@label, FeederRange.of_one(line))?.pair
}

// Returns the cable's pairs from the one that carries a feeder pair to the end of its run.
pub fn Cable.run_from(self, line: FeederPair) -> Span? {
  claim (result is not none) == @has(line)
  claim if result is some(run) {
    run.last <= @size
      and every pair in run.first..=run.last { @carried(pair).comes_after(line, pair - run.first) }
  }

  found = try search(@label, FeederRange.of_one(line))
  Span { first: found.pair, last: found.run_end }
}

pub fn Cable.content_of(self, pair: Positive) -> Content {
  require pair <= @size
  claim result == @carried(pair)

  var passed = 0
  for at, run in @label {
    invariant passed == total(@label[..at]) and passed < pair

    if pair - passed <= run.size() {
      proof later_runs_change_nothing(@label, at + 1)
      if run is :bad(_) { return :bad }
      :live(lines) = run else return :dead
      return :live(lines.line_at(pair - passed - 1))
    }

    passed += run.size()
  }

  panic("a cable's runs add up to its size")
}

// Returns the label with `patch` in place of the pairs from `first` on, which may split a run or
// let its neighbors merge.
fn relabeled(take label: List<Run>, first: Positive, patch: Run) -> List<Run> {
  proved require first - 1 + patch.size() <= total(label) <= Int.max_value()
  claim never panics
  claim total(result) == total(old label) and is_merged(result)
  claim every pair: Int {
    carried_by(result, pair)
      == if 0 <= pair - first < patch.size() {
        patch.carried(pair - first + 1)
      } else {
        carried_by(old label, pair)
      }
  }

  last = first - 1 + patch.size()
  var rewritten = List<Run>(), passed = 0
  rewritten.reserve(label.size)
  for at, run in take label {
    invariant passed == total((old label)[..at])
      and passed == total(rewritten)
      and is_merged(rewritten)
    invariant every pair: Int {
      carried_by(rewritten, pair)
        == if first <= pair <= min(last, passed) {
          patch.carried(pair - first + 1)
        } else {
          carried_by((old label)[..at], pair)
        }
    }

    size = run.size()  // Reading this first lets the run be moved, and not copied.
    if passed < last and first - passed <= size {
      // The patch covers this run's pairs after its first `kept`, as far as the one at `end`.
      kept = max(first - 1 - passed, 0)
      end = min(last - passed, size)
      if kept > 0 { append(edit rewritten, run.part(0, kept)) }
      append(edit rewritten, patch.part(passed + kept - (first - 1), end - kept))
      if end < size { append(edit rewritten, run.part(end, size - end)) }
    } else {
      append(edit rewritten, run)
    }

    passed += size
  }

  rewritten
}

pub fn Cable.set(edit self, pair: Positive, content: Content) {
  proved require pair <= @size
  proved require content is not :live(_) or every other: Int { @carried(other) != content }
  claim @size == old @size
  claim every other: Int {
    @carried(other) == if other == pair { content } else { (old self).carried(other) }
  }

  @label = relabeled(@label, pair, Run.of_one(content))
}

pub fn Cable.mark_bad(edit self, pairs: Span) {
  proved require pairs.last <= @size
  claim @size == old @size
  claim every pair: Int {
    @carried(pair) == if pairs.has(pair) { :bad } else { (old self).carried(pair) }
  }

  @label = relabeled(@label, pairs.first, :bad(pairs.size()))
}

pub fn Cable.has_any_of(self, lines: FeederRange) -> Bool {
  claim result == any pair: Int { @carried(pair) is :live(line) and lines.has(line) }

  search(@label, lines) is not none
}

// Whether a recount would put the line on this pair, which keeps its name, on another pair too.
pub spec fn Cable.clashes_at(self, pair: Int, recount: Recount) -> Bool {
  @carried(pair) is :live(line) and not recount.from.has(line) and any other in 1..=@size {
    other != pair and recount.renamed(@carried(other)) == :live(line)
  }
}

// Returns a pair and its line, if the line keeps its name and a recount gives that to another too.
pub fn Cable.find_clash(self, recount: Recount) -> (Positive, FeederPair)? {
  proved require recount.from != recount.to
  claim never panics
  claim if result is some((pair, line)) {
    @carried(pair) == :live(line) and @clashes_at(pair, recount)
  }

  claim if result is none {
    every pair: Int { not @clashes_at(pair, recount) }
  }

  gained = recount.gained()
  for at, run in @label {
    invariant every pair: Int {
      if pair <= total(@label[..at]) { not @clashes_at(pair, recount) }
    }

    proof later_runs_change_nothing(@label, at + 1)
    spec passed = total(@label[..at])
    prove every pair in passed + 1..=passed + run.size() {
      @carried(pair) == run.carried(pair - passed)
    }

    kept = gained.part_in(run) else continue
    rivals = recount.reversed().new_names(kept.numbers)
    if search(@label, rivals) is some(rival) {
      number = kept.numbers.first + (rival.line.number - rivals.numbers.first)
      line = FeederPair { feeder: kept.feeder, number }
      prove @carried(passed + run.place_of(line)) == :live(line)
      return (@find(line) else panic("this run carries it"), line)
    }
  }

  none
}

// Adds a run to the end of a label, with new names for the lines that a recount covers.
fn append_recounted(edit label: List<Run>, take run: Run, recount: Recount) {
  proved require total(label) + run.size() <= Int.max_value()
  claim never panics
  claim total(label) == total(old label) + run.size()
  claim if is_merged(old label) { is_merged(label) }
  claim every pair: Int {
    carried_by(label, pair)
      == if pair <= total(old label) {
        carried_by(old label, pair)
      } else {
        recount.renamed(run.carried(pair - total(old label)))
      }
  }

  FeederRange { feeder, numbers } = recount.from.part_in(run) else return append(edit label, run)

  // The recount covers this run's pairs after its first `kept`, as far as the one at `end`.
  kept = run.place_of(FeederPair { feeder, number: numbers.first }) - 1
  end = kept + numbers.size()
  if kept > 0 { append(edit label, run.part(0, kept)) }
  append(edit label, :live(recount.new_names(numbers)))
  if end < run.size() { append(edit label, run.part(end, run.size() - end)) }
}

// Renames the lines all at once and a run at a time, so the ranges may overlap, or be huge.
pub fn Cable.recount(edit self, recount: Recount) {
  proved require every pair: Int { not @clashes_at(pair, recount) }
  claim @size == old @size
  claim every pair: Int { @carried(pair) == recount.renamed((old self).carried(pair)) }

  var rewritten = List<Run>()
  for at, run in @label {
    invariant total(rewritten) == total(@label[..at]) and is_merged(rewritten)
    invariant every pair: Int {
      carried_by(rewritten, pair) == recount.renamed(carried_by(@label[..at], pair))
    }

    append_recounted(edit rewritten, run, recount)
  }

  @label = rewritten
}

pub spec fn Cable.has_room(self, first: Int, count: Int) -> Bool {
  1 <= first <= @size - count + 1 and every pair in first..first + count { @carried(pair) is :dead }
}

// Whether `a` is nearer to `target` than `b` is, or as near and lower.
pub spec fn is_nearer(a: Int, b: Int, target: Int) -> Bool {
  (max(a - target, target - a), a) < (max(b - target, target - b), b)
}

// Returns the first of `count` dead pairs in a row, as near to `target` as it can be.
pub fn Cable.nearest_room(self, target: Positive, count: Positive) -> Positive? {
  claim if result is some(chosen) { @has_room(chosen, count) }
  claim every first: Int {
    if @has_room(first, count) {
      result is some(chosen) and not is_nearer(first, chosen, target)
    }
  }

  var best: Positive? = none, passed = 0
  for at, run in @label {
    invariant passed == total(@label[..at])
    invariant if best is some(chosen) { chosen <= passed and @has_room(chosen, count) }
    invariant every other: Int {
      if other <= passed and @has_room(other, count) {
        best is some(chosen) and not is_nearer(other, chosen, target)
      }
    }

    proof run_is_carried(@label, at)

    // The label is merged, so no room goes on past the end of a dead run.
    spec next = passed + run.size() + 1
    prove if run is :dead(_) and next <= @size { @carried(next) is not :dead } by {
      run_is_carried(@label, at + 1)
    }

    if run is :dead(size) and size >= count {
      first: Positive = target.clamp(passed + 1, passed + (size - count) + 1)
      is_beaten = best is some(lower) and (lower - target).abs() <= (first - target).abs()
      if not is_beaten { best = first }
    }

    passed += run.size()
  }

  best
}

// A place in a label that's being read in order. The last run that it has taken is of this `kind`,
// and finishes at the pair `end`.
type Bookmark { taken: Int = 0, end: Int = 0, kind: Kind = :dead }

spec fn Bookmark.is_past(self, passed: Int, cable: Cable) -> Bool {
  0 <= @taken <= cable.label.size
    and @end == total(cable.label[..@taken])
    and passed <= @end <= cable.size
    and every pair in passed + 1..=@end { cable.carried(pair).kind() == @kind }
}

fn Bookmark.take_run(edit self, cable: Cable) {
  proved require @is_past(@end, cable) and @end < cable.size
  claim @is_past(old @end, cable) and @end > old @end

  proof run_is_carried(cable.label, @taken)
  run = cable.label[@taken]
  self = Bookmark { taken: @taken + 1, end: @end + run.size(), kind: run.kind() }
}

pub spec fn has_kinds(before: Cable, after: Cable, was: [Kind], now: Kind, pair: Int) -> Bool {
  was.has(before.carried(pair).kind()) and after.carried(pair).kind() == now
}

// Returns the pairs whose kind is among `was` in one cable and is `now` in the other, lowest first.
// A span ends where a run of either label does.
pub fn compare(before: Cable, after: Cable, was: [Kind], now: Kind) -> List<Span> {
  require before.size == after.size
  claim never panics
  claim are_in_order(result)
  claim every pair: Int {
    covers(result, pair) == (1 <= pair <= before.size and has_kinds(before, after, was, now, pair))
  }

  claim total_size(result)
    == range_list(1, before.size + 1).count(pair => has_kinds(before, after, was, now, pair))

  var found = List<Span>(), passed = 0, in_before = Bookmark {}, in_after = Bookmark {}
  while passed < before.size {
    decreases before.size - passed
    invariant passed >= 0 and in_before.is_past(passed, before) and in_after.is_past(passed, after)
    invariant are_in_order(found) and every earlier in found { earlier.last <= passed }
    invariant total_size(found)
      == range_list(1, passed + 1).count(pair => has_kinds(before, after, was, now, pair))

    if in_before.end == passed { in_before.take_run(before) }
    if in_after.end == passed { in_after.take_run(after) }
    span = Span { first: passed + 1, last: min(in_before.end, in_after.end) }
    is_wanted = in_after.kind == now and was.has(in_before.kind)
    prove range_list(passed + 1, span.last + 1)
        .count(pair => has_kinds(before, after, was, now, pair))
      == if is_wanted { span.last - passed } else { 0 }
    if is_wanted { found.push(span) }
    passed = span.last
  }

  found
}
