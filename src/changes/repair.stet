// The repair change, which moves the lines on damaged pairs to spares of its own choosing.
import ../cables { Cable }
import ../damage {
  Item, is_spare, move_count, names, needs_move, needs_tag, spare_count, tag_count,
}
import ../jobs { Job, Refusal }
import ../runs { FeederPair }
import ../spans { Positive, is_rising }
import ../spares

// It's enough to have a spare for each line, however they're scattered.
spec fn has_enough_spares(cable: Cable, items: [Item]) -> Bool {
  move_count(cable, items) <= spare_count(cable, items)
}

spec fn names_taken_spare(job: Job, items: [Item], pair: Int) -> Bool {
  job.has_taken(pair) and names(items, pair, job.after.carried(pair))
}

// Unlike the other changes, a repair depends on the job so far, and not just on its cable.
pub spec fn is_allowed(job: Job, items: [Item]) -> Bool {
  damage.is_in(job.after, items)
    and has_enough_spares(job.after, items)
    and every pair: Int { not names_taken_spare(job, items, pair) }
}

pub spec fn is_stopped_by(reason: Refusal, job: Job, items: [Item]) -> Bool {
  cable = job.after
  match reason {
    :past_the_end(_) | :not_carried(_) => damage.is_missing(reason, cable, items)
    :too_few_spares(needed, available) => needed > available
      and needed == move_count(cable, items)
      and available == spare_count(cable, items)
    // This is only the reason if there's no other, and then it gives the lowest such pair.
    :taken_spare(lowest) => damage.is_in(cable, items)
      and has_enough_spares(cable, items)
      and names_taken_spare(job, items, lowest)
      and every pair in 1..lowest { not names_taken_spare(job, items, pair) }
    else => false
  }
}

// Every named pair is bad, and of the others only spares have changed. No line is lost or gained.
pub spec fn is_made(before: Cable, after: Cable, items: [Item]) -> Bool {
  (every line: FeederPair { after.has(line) == before.has(line) }) and every pair: Int {
    if names(items, pair, before.carried(pair)) {
      after.carried(pair) is :bad
    } else if is_spare(before, items, pair) {
      after.carried(pair) is not :bad
    } else {
      after.carried(pair) == before.carried(pair)
    }
  }
}

// The job has taken the `earlier` one's spares, and each dead pair that a repair then gave a line.
pub spec fn adds_spares(earlier: Job, job: Job) -> Bool {
  every pair: Int {
    is_filled = earlier.after.carried(pair) is :dead and job.after.carried(pair) is :live(_)
    job.has_taken(pair) == (earlier.has_taken(pair) or is_filled)
  }
}

pub spec fn adds_steps(earlier: Job, job: Job, items: [Item]) -> Bool {
  cable = earlier.after
  job.extends(earlier, move_count(cable, items) + tag_count(cable, items))
    and every at in earlier.steps.size..job.steps.size {
      match job.steps[at] {
        :move(_, from, to) => needs_move(cable, items, from) and is_spare(cable, items, to)
        :tag(pair) => needs_tag(cable, items, pair)
        else => false
      }
    }
}

pub fn make(edit job: Job, items: [Item]) {
  claim never panics
  claim job.before == old job.before
  claim succeeds == is_allowed(old job, items)
  claim if fails Refusal(reason) { is_stopped_by(reason, old job, items) }
  claim if succeeds { is_made(old job.after, job.after, items) }
  claim if succeeds { adds_steps(old job, job, items) }
  claim if succeeds { adds_spares(old job, job) }

  survey = damage.survey(job.after, items)
  if survey.spares_needed > survey.spares_available {
    fail Refusal.too_few_spares(survey.spares_needed, survey.spares_available)
  }

  // An earlier repair's spare is never bad, so any that's named is among the pairs to tag.
  if spans.lowest_shared(survey.to_tag, job.taken_spares) is some(pair) {
    fail Refusal.taken_spare(pair)
  }

  // The moves come first, since only a dead pair can be tagged.
  move_to_spares(
    edit job,
    spans.pairs_in(survey.groups),
    spares.choose(survey.marked, survey.groups),
  )
  tag_pairs(edit job, spans.pairs_in(survey.to_tag))
}

// Whether the job has gone on from `start` by moving the lines on the first `count` sources.
spec fn has_moved_to_spares(
  start: Job,
  job: Job,
  sources: [Positive],
  targets: [Positive],
  count: Int,
) -> Bool {
  0 <= count <= sources.size
    and sources.size == targets.size
    and job.extends(start, count)
    and (every at in start.steps.size..job.steps.size {
      job.steps[at] is :move(_, from, to) and sources.has(from) and targets.has(to)
    })
    and (every pair: Positive {
      job.has_taken(pair) == (start.has_taken(pair) or targets[..count].has(pair))
    })
    and (every line: FeederPair { job.after.has(line) == start.after.has(line) })
    and every pair: Positive {
      if sources[..count].has(pair) {
        job.after.carried(pair) is :dead
      } else if targets[..count].has(pair) {
        job.after.carried(pair) is :live(_)
      } else {
        job.after.carried(pair) == start.after.carried(pair)
      }
    }
}

fn move_to_spares(edit job: Job, sources: [Positive], targets: [Positive]) {
  proved require sources.size == targets.size and is_rising(sources)
  proved require every pair in sources { job.after.carried(pair) is :live(_) }
  proved require every at, pair in targets {
    pair <= job.after.size
      and job.after.carried(pair) is :dead
      and every earlier in 0..at { targets[earlier] != pair }
  }

  claim never panics
  claim succeeds and has_moved_to_spares(old job, job, sources, targets, sources.size)

  for at, from in sources {
    invariant has_moved_to_spares(old job, job, sources, targets, at)

    job.move(from, targets[at])
    job.record_spare(targets[at])
  }
}

// Whether the job has gone on from `start` by tagging the first `count` pairs.
spec fn has_tagged(start: Job, job: Job, pairs: [Positive], count: Int) -> Bool {
  0 <= count <= pairs.size
    and job.extends(start, count)
    and (every at in start.steps.size..job.steps.size {
      job.steps[at] is :tag(pair) and pairs.has(pair)
    })
    and every pair: Positive {
      job.after.carried(pair)
        == if pairs[..count].has(pair) { :bad } else { start.after.carried(pair) }
    }
}

fn tag_pairs(edit job: Job, pairs: [Positive]) {
  proved require is_rising(pairs)
  proved require every pair in pairs { pair <= job.after.size and job.after.carried(pair) is :dead }
  proved require every pair in pairs { not job.has_taken(pair) }
  claim never panics
  claim has_tagged(old job, job, pairs, pairs.size)

  for at, pair in pairs {
    invariant has_tagged(old job, job, pairs, at)

    job.tag(pair)
  }
}
