// The connect change, which brings feeder pairs into the cable, in order from the pair `to`.
import ../cables { Cable }
import ../jobs { Job, Refusal, Step }
import ../runs { Content, FeederRange, Run }
import ../spans { Positive }

spec fn last_target(lines: FeederRange, to: Int) -> Int {
  to + lines.numbers.last - lines.numbers.first
}

pub spec fn lays_on(pair: Int, lines: FeederRange, to: Int) -> Bool {
  to <= pair <= last_target(lines, to)
}

// What the change puts on one of the pairs that it lays on.
spec fn content_for(pair: Int, lines: FeederRange, to: Int) -> Content {
  Run.live(lines).carried(pair - to + 1)
}

// It has to fit on dead pairs, and the cable can't have any of its lines yet.
pub spec fn is_allowed(cable: Cable, lines: FeederRange, to: Int) -> Bool {
  last_target(lines, to) <= cable.size and every pair: Int {
    match cable.carried(pair) {
      :dead => true
      :bad => not lays_on(pair, lines, to)
      :live(line) => not lays_on(pair, lines, to) and not lines.has(line)
    }
  }
}

pub spec fn is_stopped_by(reason: Refusal, cable: Cable, lines: FeederRange, to: Int) -> Bool {
  match reason {
    :past_the_end(size) => size == cable.size and last_target(lines, to) > size
    :damaged(pair) => lays_on(pair, lines, to) and cable.carried(pair) is :bad
    :in_use(pair, line) => lays_on(pair, lines, to) and cable.carried(pair) == :live(line)
    :already_carried(pair, line) => lines.has(line) and cable.carried(pair) == :live(line)
    else => false
  }
}

pub spec fn is_made(before: Cable, after: Cable, lines: FeederRange, to: Int) -> Bool {
  every pair: Int {
    if lays_on(pair, lines, to) {
      before.carried(pair) is :dead and after.carried(pair) == content_for(pair, lines, to)
    } else {
      after.carried(pair) == before.carried(pair)
    }
  }
}

spec fn asks_for(step: Step, lines: FeederRange, to: Int) -> Bool {
  step is :connect(line, target) and content_for(target, lines, to) == :live(line)
}

pub spec fn adds_steps(earlier: Job, job: Job, lines: FeederRange, to: Int) -> Bool {
  job.extends(earlier, lines.numbers.last - lines.numbers.first + 1)
    and every at in earlier.steps.size..job.steps.size { asks_for(job.steps[at], lines, to) }
}

pub fn make(edit job: Job, lines: FeederRange, to: Positive) {
  claim job.before == old job.before
  claim succeeds == is_allowed(old job.after, lines, to)
  claim if fails Refusal(reason) { is_stopped_by(reason, old job.after, lines, to) }
  claim if succeeds { is_made(old job.after, job.after, lines, to) }
  claim if succeeds { adds_steps(old job, job, lines, to) }

  job.check_fits(to, lines.size())
  for done in 0..lines.size() {
    invariant job.extends(old job, done)
      and every at in (old job.steps).size..job.steps.size { asks_for(job.steps[at], lines, to) }

    invariant every pair: Int {
      had = (old job.after).carried(pair)
      if 0 <= pair - to < done {
        had is :dead and job.after.carried(pair) == content_for(pair, lines, to)
      } else {
        job.after.carried(pair) == had
      }
    }

    invariant every pair: Int {
      if (old job.after).carried(pair) is :live(line) and line.feeder == lines.feeder {
        not (lines.numbers.first <= line.number < lines.numbers.first + done)
      }
    }

    job.connect(lines.line_at(done), to + done)
  }
}
