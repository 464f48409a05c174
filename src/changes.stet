// The six changes that a crew can ask for. Each has a module in changes/, which states its rules as
// `is_allowed`, `is_stopped_by`, `is_made` and `adds_steps`, and has a `make` that claims all four.
import ./cables { Cable }
import ./changes/clear
import ./changes/connect
import ./changes/cut
import ./changes/move
import ./changes/recount
import ./changes/repair
import ./damage { Item }
import ./jobs { Job, Refusal }
import ./recounts { Recount }
import ./runs { Content, FeederRange }
import ./spans { Positive, Span }

// `to` is the first of the cable's pairs that the lines go to, and the rest follow in order.
pub type Change =
  | cut(from: Span)
  | connect(lines: FeederRange, to: Positive)
  | move(from: Span, to: Positive)
  | repair(items: List<Item>)
  | clear(pairs: Span)
  | recount(Recount)

// Whether a change has to be accepted as the job's next.
pub spec fn Change.is_allowed(self, job: Job) -> Bool {
  match self {
    :cut(from) => cut.is_allowed(job.after, from)
    :connect(lines, to) => connect.is_allowed(job.after, lines, to)
    :move(from, to) => move.is_allowed(job.after, from, to)
    :repair(items) => repair.is_allowed(job, items)
    :clear(pairs) => clear.is_allowed(job.after, pairs)
    :recount(ranges) => recount.is_allowed(job.after, ranges)
  }
}

// Whether the reason is true of the job, and is about a pair or a line that this change names.
pub spec fn Change.is_stopped_by(self, reason: Refusal, job: Job) -> Bool {
  match self {
    :cut(from) => cut.is_stopped_by(reason, job.after, from)
    :connect(lines, to) => connect.is_stopped_by(reason, job.after, lines, to)
    :move(from, to) => move.is_stopped_by(reason, job.after, from, to)
    :repair(items) => repair.is_stopped_by(reason, job, items)
    :clear(pairs) => clear.is_stopped_by(reason, job.after, pairs)
    :recount(ranges) => recount.is_stopped_by(reason, job.after, ranges)
  }
}

// Whether the cable has had the whole change made to it, and nothing else.
pub spec fn Change.is_made(self, before: Cable, after: Cable) -> Bool {
  match self {
    :cut(from) => cut.is_made(before, after, from)
    :connect(lines, to) => connect.is_made(before, after, lines, to)
    :move(from, to) => move.is_made(before, after, from, to)
    :repair(items) => repair.is_made(before, after, items)
    :clear(pairs) => clear.is_made(before, after, pairs)
    :recount(ranges) => recount.is_made(before, after, ranges)
  }
}

// Whether the job has the `earlier` one's steps, and then all of this change's.
pub spec fn Change.adds_steps(self, earlier: Job, job: Job) -> Bool {
  match self {
    :cut(from) => cut.adds_steps(earlier, job, from)
    :connect(lines, to) => connect.adds_steps(earlier, job, lines, to)
    :move(from, to) => move.adds_steps(earlier, job, from, to)
    :repair(items) => repair.adds_steps(earlier, job, items)
    :clear(pairs) => clear.adds_steps(earlier, job, pairs)
    :recount(ranges) => recount.adds_steps(earlier, job, ranges)
  }
}

// Only a repair takes spares, and no change gives one back.
pub spec fn Change.adds_spares(self, earlier: Job, job: Job) -> Bool {
  if self is :repair(_) { return repair.adds_spares(earlier, job) }
  job.taken_spares == earlier.taken_spares
}

pub fn make(edit job: Job, change: Change) {
  claim job.before == old job.before
  claim succeeds == change.is_allowed(old job)
  claim if fails Refusal(reason) { change.is_stopped_by(reason, old job) }
  claim if succeeds { change.is_made(old job.after, job.after) }
  claim if succeeds { change.adds_steps(old job, job) }
  claim if succeeds { change.adds_spares(old job, job) }

  match change {
    :cut(from) => cut.make(edit job, from)
    :connect(lines, to) => connect.make(edit job, lines, to)
    :move(from, to) => move.make(edit job, from, to)
    :repair(items) => repair.make(edit job, items)
    :clear(pairs) => clear.make(edit job, pairs)
    :recount(ranges) => recount.make(edit job, ranges)
  }
}

// The rest say which pairs and lines a change names, for the claims about a whole splice.

pub spec fn Change.lifts(self, pair: Int) -> Bool {
  self is :cut(from) | :move(from, _) and from.has(pair)
}

pub spec fn Change.lays_on(self, pair: Int) -> Bool {
  match self {
    :connect(lines, to) => connect.lays_on(pair, lines, to)
    :move(from, to) => move.lays_on(pair, from, to)
    else => false
  }
}

pub spec fn Change.clears(self, pair: Int) -> Bool { self is :clear(pairs) and pairs.has(pair) }

pub spec fn Change.reports_damage(self, pair: Int, content: Content) -> Bool {
  self is :repair(items) and damage.names(items, pair, content)
}

pub spec fn Change.renamed(self, content: Content) -> Content {
  if self is :recount(ranges) { ranges.renamed(content) } else { content }
}
