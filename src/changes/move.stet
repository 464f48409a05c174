// The move change, which puts the lines of some pairs on others, in order from the pair `to`.
import ../cables { Cable }
import ../jobs { Job, Refusal }
import ../spans { Positive, Span }

spec fn last_target(from: Span, to: Int) -> Int { to + from.last - from.first }

pub spec fn lays_on(pair: Int, from: Span, to: Int) -> Bool { to <= pair <= last_target(from, to) }

// Live lines have to go somewhere else in the cable, onto pairs that are dead or that they leave.
pub spec fn is_allowed(cable: Cable, from: Span, to: Int) -> Bool {
  to != from.first
    and max(from.last, last_target(from, to)) <= cable.size
    and (every pair in from.first..=from.last { cable.carried(pair) is :live(_) })
    and every pair in to..=last_target(from, to) { cable.carried(pair) is :dead or from.has(pair) }
}

pub spec fn is_stopped_by(reason: Refusal, cable: Cable, from: Span, to: Int) -> Bool {
  match reason {
    :past_the_end(size) => size == cable.size and max(from.last, last_target(from, to)) > size
    :already_dead(pair) => from.has(pair) and pair <= cable.size and cable.carried(pair) is :dead
    :damaged(pair) => (from.has(pair) or lays_on(pair, from, to)) and cable.carried(pair) is :bad
    :in_use(pair, line) => lays_on(pair, from, to) and cable.carried(pair) == :live(line)
    else => false
  }
}

// Whether the lines on pairs `low` to `high` have moved along by `shift`, onto pairs that were dead
// or that they had left, and nothing else has changed.
spec fn is_shifted(before: Cable, after: Cable, low: Int, high: Int, shift: Int) -> Bool {
  every pair: Int {
    was = before.carried(pair)
    is_source = low <= pair <= high
    if low <= pair - shift <= high {
      (was is :dead or is_source) and after.carried(pair) == before.carried(pair - shift)
    } else {
      after.carried(pair) == if is_source { :dead } else { was }
    }
  }
}

pub spec fn is_made(before: Cable, after: Cable, from: Span, to: Int) -> Bool {
  is_shifted(before, after, from.first, from.last, to - from.first)
}

pub spec fn adds_steps(earlier: Job, job: Job, from: Span, to: Int) -> Bool {
  job.extends(earlier, from.last - from.first + 1)
    and every at in earlier.steps.size..job.steps.size {
      job.steps[at] is :move(_, source, target)
        and from.has(source)
        and target - to == source - from.first
    }
}

pub fn make(edit job: Job, from: Span, to: Positive) {
  claim job.before == old job.before
  claim succeeds == is_allowed(old job.after, from, to)
  claim if fails Refusal(reason) { is_stopped_by(reason, old job.after, from, to) }
  claim if succeeds { is_made(old job.after, job.after, from, to) }
  claim if succeeds { adds_steps(old job, job, from, to) }

  job.check_fits(from.first, from.size())
  job.check_fits(to, from.size())

  // If the lines move up into their own span, the highest has to go first, to make room.
  is_highest_first = from.first < to <= from.last
  shift = to - from.first
  for done in 0..from.size() {
    invariant job.extends(old job, done) and every at in (old job.steps).size..job.steps.size {
      job.steps[at] is :move(_, source, target) and from.has(source) and target == source + shift
    }

    invariant if is_highest_first {
      is_shifted(old job.after, job.after, from.last - done + 1, from.last, shift)
    } else {
      is_shifted(old job.after, job.after, from.first, from.first + done - 1, shift)
    }

    invariant every pair in from.first..=from.last {
      is_done = if is_highest_first { pair > from.last - done } else { pair < from.first + done }
      if is_done { (old job.after).carried(pair) is :live(_) }
    }

    pair = if is_highest_first { from.last - done } else { from.first + done }
    job.move(pair, pair + shift)
  }
}
