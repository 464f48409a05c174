// The cut change, which takes the lines off some pairs and leaves them dead.
import ../cables { Cable }
import ../jobs { Job, Refusal }
import ../spans { Span }

pub spec fn is_allowed(cable: Cable, from: Span) -> Bool {
  from.last <= cable.size
    and every pair in from.first..=from.last { cable.carried(pair) is :live(_) }
}

pub spec fn is_stopped_by(reason: Refusal, cable: Cable, from: Span) -> Bool {
  match reason {
    :past_the_end(size) => size == cable.size and from.last > size
    :already_dead(pair) => from.has(pair) and pair <= cable.size and cable.carried(pair) is :dead
    :damaged(pair) => from.has(pair) and cable.carried(pair) is :bad
    else => false
  }
}

pub spec fn is_made(before: Cable, after: Cable, from: Span) -> Bool {
  every pair: Int {
    after.carried(pair) == if from.has(pair) { :dead } else { before.carried(pair) }
  }
}

pub spec fn adds_steps(earlier: Job, job: Job, from: Span) -> Bool {
  job.extends(earlier, from.last - from.first + 1)
    and every at in earlier.steps.size..job.steps.size {
      job.steps[at] is :cut(_, source) and from.has(source)
    }
}

pub fn make(edit job: Job, from: Span) {
  claim job.before == old job.before
  claim succeeds == is_allowed(old job.after, from)
  claim if fails Refusal(reason) { is_stopped_by(reason, old job.after, from) }
  claim if succeeds { is_made(old job.after, job.after, from) }
  claim if succeeds { adds_steps(old job, job, from) }

  job.check_fits(from.first, from.size())
  for done in 0..from.size() {
    invariant job.extends(old job, done) and every at in (old job.steps).size..job.steps.size {
      job.steps[at] is :cut(_, source) and from.has(source)
    }

    invariant every pair: Int {
      had = (old job.after).carried(pair)
      if 0 <= pair - from.first < done {
        had is :live(_) and job.after.carried(pair) is :dead
      } else {
        job.after.carried(pair) == had
      }
    }

    job.cut(from.first + done)
  }
}
