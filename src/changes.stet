// The splice changes that a crew asks for, and how each becomes steps in a work list.
import ./cables { Cable }
import ./changes/recount
import ./changes/repair { Item }
import ./jobs { Job, Refusal, Step }
import ./recounts { Recount }
import ./runs { Content, FeederPair, FeederRange, Run }
import ./spans { Positive, Span }

// `to` is the first of the cable's pairs that the lines go to, and the rest follow in order.
pub type Change =
  | cut(from: Span)
  | connect(lines: FeederRange, to: Positive)
  | move(from: Span, to: Positive)
  | repair(items: List<Item>)
  | clear(pairs: Span)
  | recount(Recount)

fn check_fits(job: Job, first: Positive, count: Positive) {
  if count - 1 > job.after.size - first { fail Refusal.past_the_end(job.after.size) }
}

spec fn are_live(cable: Cable, pairs: Span) -> Bool {
  every pair in pairs.first..=pairs.last { cable.carried(pair) is :live(_) }
}

fn cut(edit job: Job, from: Span) {
  claim job.before == old job.before
  claim if fails Refusal(reason) { Change.cut(from).is_stopped_by(reason, old job) }
  claim if succeeds { Change.cut(from).adds_steps(old job, job) }

  // It's accepted exactly when all of the named pairs are in the cable, and live.
  claim succeeds == (from.last <= (old job.after).size and are_live(old job.after, from))

  // The named pairs go dead, and no others change.
  claim if succeeds {
    every pair: Int {
      job.after.carried(pair)
        == if from.first <= pair <= from.last { :dead } else { (old job.after).carried(pair) }
    }
  }

  check_fits(job, from.first, from.size())
  for done in 0..from.size() { job.cut(from.first + done) }
}

fn connect(edit job: Job, lines: FeederRange, to: Positive) {
  claim job.before == old job.before
  claim if fails Refusal(reason) { Change.connect(lines, to).is_stopped_by(reason, old job) }

  claim if succeeds { Change.connect(lines, to).adds_steps(old job, job) }

  // It's accepted exactly when it fits on dead pairs, and the cable has none of its lines yet.
  spec last = to + lines.numbers.last - lines.numbers.first
  claim succeeds
    == (last <= (old job.after).size and every pair: Int {
      match (old job.after).carried(pair) {
        :dead => true
        :bad => not (to <= pair <= last)
        :live(line) => not (to <= pair <= last) and not lines.has(line)
      }
    })

  // The feeder's pairs go in order onto pairs that were dead, and no others change.
  claim if succeeds {
    every pair: Int {
      if 0 <= pair - to < lines.size() {
        (old job.after).carried(pair) is :dead
          and job.after.carried(pair) == Run.live(lines).carried(pair - to + 1)
      } else {
        job.after.carried(pair) == (old job.after).carried(pair)
      }
    }
  }

  check_fits(job, to, lines.size())
  for done in 0..lines.size() {
    // There's a step for each line so far. The prover is slow to find this by itself.
    invariant job.steps.size == (old job.steps).size + done
      and every at in (old job.steps).size..job.steps.size {
        Change.connect(lines, to).asks_for(job.steps[at], old job.after)
      }

    invariant every pair: Int {
      if (old job.after).carried(pair) is :live(line) and line.feeder == lines.feeder {
        not (lines.numbers.first <= line.number < lines.numbers.first + done)
      }
    }

    job.connect(lines.line_at(done), to + done)
  }
}

// Whether the lines on pairs `low` to `high` have moved along by `shift`, onto pairs that were dead
// or that they had left, and nothing else has changed.
spec fn is_shifted(before: Cable, after: Cable, low: Int, high: Int, shift: Int) -> Bool {
  every pair: Int {
    was = before.carried(pair)
    is_source = low <= pair <= high
    if low <= pair - shift <= high {
      (was is :dead or is_source) and after.carried(pair) == before.carried(pair - shift)
    } else {
      after.carried(pair) == if is_source { :dead } else { was }
    }
  }
}

fn move(edit job: Job, from: Span, to: Positive) {
  claim job.before == old job.before
  claim if fails Refusal(reason) { Change.move(from, to).is_stopped_by(reason, old job) }

  claim if succeeds { Change.move(from, to).adds_steps(old job, job) }

  // It's accepted exactly when live lines go somewhere else in the cable, onto pairs that are dead
  // or that they leave.
  spec last = to + from.last - from.first
  claim succeeds
    == (to != from.first
      and max(from.last, last) <= (old job.after).size
      and are_live(old job.after, from)
      and every pair in to..=last {
        (old job.after).carried(pair) is :dead or from.first <= pair <= from.last
      })

  claim if succeeds {
    is_shifted(old job.after, job.after, from.first, from.last, to - from.first)
  }

  check_fits(job, from.first, from.size())
  check_fits(job, to, from.size())

  // If the lines move up into their own span, the highest has to go first, to make room.
  is_highest_first = from.first < to <= from.last
  shift = to - from.first
  for done in 0..from.size() {
    invariant if is_highest_first {
      is_shifted(old job.after, job.after, from.last - done + 1, from.last, shift)
    } else {
      is_shifted(old job.after, job.after, from.first, from.first + done - 1, shift)
    }

    invariant every pair in from.first..=from.last {
      is_done = if is_highest_first { pair > from.last - done } else { pair < from.first + done }
      if is_done { (old job.after).carried(pair) is :live(_) }
    }

    pair = if is_highest_first { from.last - done } else { from.first + done }
    job.move(pair, pair + shift)
  }
}

fn clear(edit job: Job, pairs: Span) {
  claim job.before == old job.before
  claim succeeds == Change.clear(pairs).is_allowed(old job)
  claim if fails Refusal(reason) { Change.clear(pairs).is_stopped_by(reason, old job) }
  claim if succeeds { Change.clear(pairs).is_made(old job.after, job.after) }
  claim if succeeds { Change.clear(pairs).adds_steps(old job, job) }

  check_fits(job, pairs.first, pairs.size())
  for done in 0..pairs.size() {
    invariant job.extends(old job, done) and every at in (old job.steps).size..job.steps.size {
      Change.clear(pairs).asks_for(job.steps[at], old job.after)
    }

    invariant every pair: Int {
      had = (old job.after).carried(pair)
      if 0 <= pair - pairs.first < done {
        had is :bad and job.after.carried(pair) is :dead
      } else {
        job.after.carried(pair) == had
      }
    }

    job.untag(pairs.first + done)
  }
}

pub spec fn Change.lifts(self, pair: Int) -> Bool {
  self is :cut(from) | :move(from, _) and from.first <= pair <= from.last
}

pub spec fn Change.lays_on(self, pair: Int) -> Bool {
  self is :connect(FeederRange { numbers: span, .. }, to) | :move(span, to)
    and 0 <= pair - to <= span.last - span.first
}

pub spec fn Change.clears(self, pair: Int) -> Bool {
  self is :clear(pairs) and pairs.first <= pair <= pairs.last
}

pub spec fn Change.reports_damage(self, pair: Int, content: Content) -> Bool {
  self is :repair(items) and repair.names(items, pair, content)
}

spec fn Change.brings_in(self, line: FeederPair) -> Bool {
  self is :connect(lines, _) and lines.has(line)
}

pub spec fn Change.renamed(self, content: Content) -> Content {
  if self is :recount(ranges) { ranges.renamed(content) } else { content }
}

spec fn Change.highest_pair(self) -> Int {
  match self {
    :cut(pairs) | :clear(pairs) => pairs.last
    :connect(lines, to) => to + lines.numbers.last - lines.numbers.first
    :move(from, to) => max(from.last, to + from.last - from.first)
    :repair(_) => 0  // A repair's items have their own rules.
    :recount(_) => 0
  }
}

// The change is made whole here, where the code makes it a pair at a time.
pub spec fn Change.is_made(self, before: Cable, after: Cable) -> Bool {
  if self is :repair(items) { return repair.is_made(before, after, items) }

  every pair: Int {
    after.carried(pair) == match self {
      :connect(lines, to) if @lays_on(pair) => Run.live(lines).carried(pair - to + 1)
      :move(from, to) if @lays_on(pair) => before.carried(from.first + pair - to)
      :recount(ranges) => ranges.renamed(before.carried(pair))
      else => if @lifts(pair) or @clears(pair) { :dead } else { before.carried(pair) }
    }
  }
}

// Whether a change has to be accepted as the job's next.
pub spec fn Change.is_allowed(self, job: Job) -> Bool {
  cable = job.after
  if self is :repair(items) { return repair.is_allowed(job, items) }
  if self is :recount(ranges) { return recount.is_allowed(cable, ranges) }
  if self is :move(from, to) and to == from.first { return false }

  @highest_pair() <= cable.size and every pair: Int {
    match cable.carried(pair) {
      :dead => not @lifts(pair) and not @clears(pair)
      :bad => not @lifts(pair) and not @lays_on(pair)
      :live(line) =>
        (@lifts(pair) or not @lays_on(pair)) and not @brings_in(line) and not @clears(pair)
    }
  }
}

// Whether the reason is true of the job, and is about a pair or a line that this change names.
pub spec fn Change.is_stopped_by(self, reason: Refusal, job: Job) -> Bool {
  cable = job.after
  if self is :repair(items) { return repair.is_stopped_by(reason, job, items) }
  if self is :recount(ranges) { return recount.is_stopped_by(reason, cable, ranges) }

  match reason {
    :past_the_end(size) => size == cable.size and @highest_pair() > size
    :already_dead(pair) => @lifts(pair) and pair <= cable.size and cable.carried(pair) is :dead
    :damaged(pair) => (@lifts(pair) or @lays_on(pair)) and cable.carried(pair) is :bad
    :not_bad(pair) => @clears(pair) and pair <= cable.size and cable.carried(pair) is not :bad
    :in_use(pair, line) => @lays_on(pair) and cable.carried(pair) == :live(line)
    :already_carried(pair, line) => @brings_in(line) and cable.carried(pair) == :live(line)
    :not_carried(_) | :too_few_spares(..) | :taken_spare(_) | :none_carried(_) | :same_range =>
      false
  }
}

spec fn Change.asks_for(self, step: Step, cable: Cable) -> Bool {
  match (self, step) {
    (:cut(_), :cut(_, source)) => @lifts(source)
    (:connect(lines, to), :connect(line, target)) =>
      Run.live(lines).carried(target - to + 1) == :live(line)
    (:move(from, to), :move(_, source, target)) =>
      @lifts(source) and target - to == source - from.first
    (:repair(items), _) => repair.asks_for(step, cable, items)
    (:clear(_), :untag(at)) => @clears(at)
    (:recount(asked), :recount(listed)) => listed.value == asked
    else => false
  }
}

spec fn Change.step_count(self, cable: Cable) -> Int {
  match self {
    :cut(span) | :connect(FeederRange { numbers: span, .. }, _) | :move(span, _) | :clear(span) =>
      span.last - span.first + 1
    :repair(items) => repair.step_count(cable, items)
    :recount(_) => 1
  }
}

// Whether the job has the `earlier` one's steps, and then all of this change's.
pub spec fn Change.adds_steps(self, earlier: Job, job: Job) -> Bool {
  job.extends(earlier, @step_count(earlier.after))
    and every at in earlier.steps.size..job.steps.size { @asks_for(job.steps[at], earlier.after) }
}

// Only a repair takes spares, and no change gives one back.
pub spec fn Change.adds_spares(self, earlier: Job, job: Job) -> Bool {
  if self is :repair(_) { return repair.adds_spares(earlier, job) }
  job.taken_spares == earlier.taken_spares
}

pub fn make(edit job: Job, change: Change) {
  claim job.before == old job.before
  claim succeeds == change.is_allowed(old job)
  claim if fails Refusal(reason) { change.is_stopped_by(reason, old job) }
  claim if succeeds { change.is_made(old job.after, job.after) }
  claim if succeeds { change.adds_steps(old job, job) }
  claim if succeeds { change.adds_spares(old job, job) }

  match change {
    :cut(from) => cut(edit job, from)
    :connect(lines, to) => connect(edit job, lines, to)
    :move(from, to) => move(edit job, from, to)
    :repair(items) => repair.make(edit job, items)
    :clear(pairs) => clear(edit job, pairs)
    :recount(ranges) => recount.make(edit job, ranges)
  }
}
