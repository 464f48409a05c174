// Plans a whole splice, and claims what a crew can rely on, whatever its changes are.
import ./cables { Cable }
import ./changes { Change }
import ./jobs { Job, Refusal }
import ./runs { Content }

// Whether the job comes of making these changes in order, and nothing else. Each was allowed in the
// job that the last one left, and has its steps in the work list even if a later one undoes it.
spec fn leads_to(cable: Cable, wanted: [Change], job: Job) -> Bool {
  change = wanted.last()
    else return job.after == cable and job.steps.is_empty() and job.taken_spares.is_empty()
  any earlier: Job {
    leads_to(cable, wanted[..wanted.size - 1], earlier)
      and change.is_allowed(earlier)
      and change.is_made(earlier.after, job.after)
      and change.adds_steps(earlier, job)
      and change.adds_spares(earlier, job)
  }
}

// What a line is called once these changes' recounts have been made.
spec fn name_after(wanted: [Change], content: Content) -> Content {
  claim result.kind() == content.kind()

  change = wanted.last() else return content
  change.renamed(name_after(wanted[..wanted.size - 1], content))
}

// Whether a change says to cut, move or repair a pair that began with this line. A repair knows the
// line by the name that it has by then.
spec fn disturbs(wanted: [Change], pair: Int, content: Content) -> Bool {
  change = wanted.last() else return false
  earlier = wanted[..wanted.size - 1]
  disturbs(earlier, pair, content)
    or change.lifts(pair)
    or change.reports_damage(pair, name_after(earlier, content))
}

// `index` is the change's place in the list, from 0.
pub data RefusedChange { index: Size, refusal: Refusal }

// Makes the changes in order, so each one sees the cable as the last one left it.
pub fn plan(cable: Cable, wanted: [Change]) -> Job {
  claim never panics
  claim terminates
  claim if succeeds { result.before == cable and leads_to(cable, wanted, result) }

  // A splice is refused only if one of its changes has to be. It's the first of those that's named,
  // and the crew is never given a false reason.
  claim if fails RefusedChange { index, refusal } {
    index < wanted.size and any earlier: Job {
      leads_to(cable, wanted[..index], earlier)
        and not wanted[index].is_allowed(earlier)
        and wanted[index].is_stopped_by(refusal, earlier)
    }
  }

  // Only a repair sends the crew to a pair that no change names, even to borrow it and put it back.
  claim if succeeds and not wanted.any(change => change is :repair(_)) {
    every step in result.steps {
      every pair: Int {
        if step.touches(pair) {
          wanted.any(change => change.lifts(pair) or change.lays_on(pair) or change.clears(pair))
        }
      }
    }
  }

  // Only a repair may use a dead pair without being told to put a line on it.
  claim if succeeds and not wanted.any(change => change is :repair(_)) {
    every pair: Int {
      if cable.carried(pair) is :dead and not wanted.any(change => change.lays_on(pair)) {
        result.after.carried(pair) is :dead
      }
    }
  }

  // A damaged pair stays BAD, and no step touches it, unless a change says to clear it.
  claim if succeeds {
    every pair: Int {
      if cable.carried(pair) is :bad and not wanted.any(change => change.clears(pair)) {
        result.after.carried(pair) is :bad and every step in result.steps { not step.touches(pair) }
      }
    }
  }

  // A working line stays on its pair, and no step touches it, unless a change says to cut, move or
  // repair that pair. Only a recount changes its name.
  claim if succeeds {
    every pair: Int {
      had = cable.carried(pair)
      if had is :live(_) and not disturbs(wanted, pair, had) {
        result.after.carried(pair) == name_after(wanted, had)
          and every step in result.steps { not step.touches(pair) }
      }
    }
  }

  var job = Job(cable)
  for index, change in wanted {
    // So this job is the `earlier` one that the claims speak of.
    invariant leads_to(cable, wanted[..index], job)
    invariant every pair: Int {
      had = cable.carried(pair)
      if had is :live(_) and not disturbs(wanted[..index], pair, had) {
        job.after.carried(pair) == name_after(wanted[..index], had)
          and every step in job.steps { not step.touches(pair) }
      }
    }

    changes.make(edit job, change) catch refusal { fail RefusedChange { index, refusal } }
  }

  job
}
