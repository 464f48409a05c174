// The clear change, which makes damaged pairs dead again once they've been fixed.
import ../cables { Cable }
import ../jobs { Job, Refusal }
import ../spans { Span }

pub spec fn is_allowed(cable: Cable, pairs: Span) -> Bool {
  pairs.last <= cable.size
    and every pair in pairs.first..=pairs.last { cable.carried(pair) is :bad }
}

pub spec fn is_stopped_by(reason: Refusal, cable: Cable, pairs: Span) -> Bool {
  match reason {
    :past_the_end(size) => size == cable.size and pairs.last > size
    :not_bad(pair) => pairs.has(pair) and pair <= cable.size and cable.carried(pair) is not :bad
    else => false
  }
}

pub spec fn is_made(before: Cable, after: Cable, pairs: Span) -> Bool {
  every pair: Int {
    after.carried(pair) == if pairs.has(pair) { :dead } else { before.carried(pair) }
  }
}

pub spec fn adds_steps(earlier: Job, job: Job, pairs: Span) -> Bool {
  job.extends(earlier, pairs.last - pairs.first + 1)
    and every at in earlier.steps.size..job.steps.size {
      job.steps[at] is :untag(pair) and pairs.has(pair)
    }
}

pub fn make(edit job: Job, pairs: Span) {
  claim job.before == old job.before
  claim succeeds == is_allowed(old job.after, pairs)
  claim if fails Refusal(reason) { is_stopped_by(reason, old job.after, pairs) }
  claim if succeeds { is_made(old job.after, job.after, pairs) }
  claim if succeeds { adds_steps(old job, job, pairs) }

  job.check_fits(pairs.first, pairs.size())
  for done in 0..pairs.size() {
    invariant job.extends(old job, done) and every at in (old job.steps).size..job.steps.size {
      job.steps[at] is :untag(pair) and pairs.has(pair)
    }

    invariant every pair: Int {
      had = (old job.after).carried(pair)
      if 0 <= pair - pairs.first < done {
        had is :bad and job.after.carried(pair) is :dead
      } else {
        job.after.carried(pair) == had
      }
    }

    job.untag(pairs.first + done)
  }
}
