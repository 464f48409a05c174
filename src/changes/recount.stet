// The recount change, which gives lines new names and moves no wires.
import ../cables { Cable }
import ../jobs { Job, Refusal }
import ../recounts { Recount }

// A recount has to rename some line, and mustn't leave two with one name.
pub spec fn is_allowed(cable: Cable, recount: Recount) -> Bool {
  (any pair: Int { recount.renamed(cable.carried(pair)) != cable.carried(pair) })
    and every a: Int, b: Int {
      now = recount.renamed(cable.carried(a))
      if now is :live(_) and now == recount.renamed(cable.carried(b)) { a == b }
    }
}

pub spec fn is_stopped_by(reason: Refusal, cable: Cable, recount: Recount) -> Bool {
  match reason {
    :none_carried(lines) => lines == recount.from and every pair: Int {
      if cable.carried(pair) is :live(line) { not lines.has(line) }
    }
    :same_range => recount.from == recount.to
    :already_carried(pair, line) =>
      cable.carried(pair) == :live(line) and cable.clashes_at(pair, recount)
    else => false
  }
}

pub spec fn is_made(before: Cable, after: Cable, recount: Recount) -> Bool {
  every pair: Int { after.carried(pair) == recount.renamed(before.carried(pair)) }
}

pub spec fn adds_steps(earlier: Job, job: Job, recount: Recount) -> Bool {
  job.extends(earlier, 1)
    and job.steps[earlier.steps.size] is :recount(listed)
    and listed.value == recount
}

pub fn make(edit job: Job, recount: Recount) {
  claim job.before == old job.before
  claim succeeds == is_allowed(old job.after, recount)
  claim if fails Refusal(reason) { is_stopped_by(reason, old job.after, recount) }
  claim if succeeds { is_made(old job.after, job.after, recount) }
  claim if succeeds { adds_steps(old job, job, recount) }

  // This doesn't rely on `renamed`. No pair gains or loses a line or damage, and only a line in the
  // old range gets another name, which is in the new range.
  claim every pair: Int {
    (had, now) = ((old job.after).carried(pair), job.after.carried(pair))
    if succeeds and had is :live(line) and recount.from.has(line) {
      now is :live(renamed) and recount.to.has(renamed) and renamed != line
    } else {
      now == had
    }
  }

  if not job.after.has_any_of(recount.from) { fail Refusal.none_carried(recount.from) }
  if recount.from == recount.to { fail Refusal.same_range }
  if job.after.find_clash(recount) is some((pair, line)) {
    fail Refusal.already_carried(pair, line)
  }

  job.recount(recount)
}
