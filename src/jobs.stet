// A splicing job: its work list, and the cable that the list leaves. The cable only changes along
// with a step in the list, so the two can't disagree.
import ./cables { Cable }
import ./recounts { Recount }
import ./runs { Content, FeederPair, FeederRange }
import ./spans { Positive, Span, covers }

pub type Step =
  | cut(line: FeederPair, from: Positive)
  | connect(line: FeederPair, to: Positive)
  | move(line: FeederPair, from: Positive, to: Positive)
  | tag(at: Positive)
  | untag(at: Positive)
  | recount(Frozen<Recount>)  // Held in place, it would make every step of a long list larger.

pub spec fn Step.touches(self, pair: Int) -> Bool {
  match self {
    :cut(_, only) | :connect(_, only) | :tag(only) | :untag(only) => pair == only
    :move(_, from, to) => pair == from or pair == to
    :recount(_) => false  // Only the label changes.
  }
}

// What a pair carries once a crew has followed the steps.
pub spec fn carried_after(cable: Cable, steps: [Step], pair: Int) -> Content {
  step = steps.last() else return cable.carried(pair)
  had = carried_after(cable, steps[..steps.size - 1], pair)
  match step {
    :cut(_, at) | :untag(at) => if pair == at { :dead } else { had }
    :tag(at) => if pair == at { :bad } else { had }
    :connect(line, to) => if pair == to { :live(line) } else { had }
    :move(line, from, to) => if pair == to {
      :live(line)
    } else if pair == from {
      :dead
    } else {
      had
    }
    :recount(recount) => recount.renamed(had)
  }
}

// At each step, the crew finds the line where the step says it is, and connects to a dead pair,
// never a bad one. No step brings in a line that the cable already has, tags a live pair, or
// gives two lines one name.
pub spec fn is_safe(cable: Cable, steps: [Step]) -> Bool {
  step = steps.last() else return true
  done = steps[..steps.size - 1]
  is_safe(cable, done) and match step {
    :cut(line, from) => carried_after(cable, done, from) == :live(line)
    :connect(line, to) => to <= cable.size
      and carried_after(cable, done, to) is :dead
      and every pair: Int { carried_after(cable, done, pair) != :live(line) }
    :move(line, from, to) => carried_after(cable, done, from) == :live(line)
      and to <= cable.size
      and carried_after(cable, done, to) is :dead
    :tag(at) => at <= cable.size and carried_after(cable, done, at) is :dead
    :untag(at) => carried_after(cable, done, at) is :bad
    :recount(_) => every a: Int, b: Int {
      now = carried_after(cable, steps, a)
      if now is :live(_) and now == carried_after(cable, steps, b) { a == b }
    }
  }
}

pub type Job {
  pub readonly before: Cable,
  pub readonly steps: List<Step>,
  pub readonly after: Cable,
  pub readonly taken_spares: List<Span>,  // Its repairs' spares, whatever they carry now.
}
  claim @after.size == @before.size
  claim every pair: Int { @after.carried(pair) == carried_after(@before, @steps, pair) }
  claim is_safe(@before, @steps)
  // This holds after each step, so none can tag a pair once a repair has taken it.
  claim every pair: Int {
    if @has_taken(pair) { @after.carried(pair) is not :bad }
  }

pub spec fn Job.has_taken(self, pair: Int) -> Bool { covers(@taken_spares, pair) }

// Whether this is the job `start`, with `count` more steps.
pub spec fn Job.extends(self, start: Job, count: Int) -> Bool {
  @before == start.before
    and @steps.size == start.steps.size + count
    and start.steps.is_prefix_of(@steps)
}

pub type Refusal =
  | past_the_end(size: Positive)
  | already_dead(pair: Positive)
  | damaged(pair: Positive)
  | not_bad(pair: Positive)
  | in_use(pair: Positive, line: FeederPair)
  | already_carried(pair: Positive, line: FeederPair)
  | not_carried(line: FeederPair)
  | too_few_spares(needed: Int, available: Int)
  | taken_spare(pair: Positive)
  | none_carried(lines: FeederRange)
  | same_range

pub Refusal is Shown {
  fn text(self) -> Text {
    match self {
      :past_the_end(size) => "the cable ends at pair {size}"
      :already_dead(pair) => "pair {pair} is dead"
      :damaged(pair) => "pair {pair} is damaged"
      :not_bad(pair) => "pair {pair} isn't BAD"
      :in_use(pair, line) => "pair {pair} is in use by {line}"
      :already_carried(pair, line) => "{line} is already on pair {pair}"
      :not_carried(line) => "this cable doesn't carry feeder pair {line}"
      :too_few_spares(needed, available) => {
        noun = if needed == 1 { "spare" } else { "spares" }
        "the repair needs {needed} {noun}, but has {available}"
      }
      :taken_spare(pair) =>
        "an earlier repair took pair {pair} as a spare, so name all of the damage in one repair"
      :none_carried(lines) => "this cable doesn't carry any of {lines}"
      :same_range => "the old and new ranges are the same"
    }
  }
}

pub fn Job.new(cable: Cable) -> Job {
  claim result.before == cable and result.after == cable and result.steps.is_empty()
  claim result.taken_spares.is_empty()

  Job { before: cable, steps: [], after: cable, taken_spares: [] }
}

pub fn Job.check_fits(self, first: Positive, count: Positive) {
  if count - 1 > @after.size - first { fail Refusal.past_the_end(@after.size) }
}

fn Job.line_to_lift(self, pair: Positive) -> FeederPair {
  match @after.content_of(pair) {
    :dead => fail Refusal.already_dead(pair)
    :bad => fail Refusal.damaged(pair)
    :live(line) => line
  }
}

fn Job.check_is_free(self, pair: Positive) {
  match @after.content_of(pair) {
    :dead => {}
    :bad => fail Refusal.damaged(pair)
    :live(line) => fail Refusal.in_use(pair, line)
  }
}

pub fn Job.cut(edit self, from: Positive) {
  require from <= @after.size
  claim @before == old @before
  claim succeeds == ((old @after).carried(from) is :live(_))
  claim if succeeds {
    every pair: Int {
      @after.carried(pair) == if pair == from { :dead } else { (old @after).carried(pair) }
    }
  }

  line = @line_to_lift(from)
  @after.set(from, :dead)
  @steps.push(:cut(line, from))
}

pub fn Job.connect(edit self, line: FeederPair, to: Positive) {
  require to <= @after.size
  claim @before == old @before
  claim succeeds
    == ((old @after).carried(to) is :dead
      and every pair: Int { (old @after).carried(pair) != :live(line) })
  claim if succeeds {
    every pair: Int {
      @after.carried(pair) == if pair == to { :live(line) } else { (old @after).carried(pair) }
    }
  }

  @check_is_free(to)
  if @after.find(line) is some(pair) { fail Refusal.already_carried(pair, line) }
  @after.set(to, :live(line))
  @steps.push(:connect(line, to))
}

pub fn Job.move(edit self, from: Positive, to: Positive) {
  require from <= @after.size and to <= @after.size
  claim @before == old @before
  claim succeeds == ((old @after).carried(from) is :live(_) and (old @after).carried(to) is :dead)
  claim if succeeds {
    every pair: Int {
      @after.carried(pair)
        == if pair == to {
          (old @after).carried(from)
        } else if pair == from {
          :dead
        } else {
          (old @after).carried(pair)
        }
    }
  }

  claim every line: FeederPair { @after.has(line) == (old @after).has(line) }

  line = @line_to_lift(from)
  @check_is_free(to)
  @after.set(from, :dead)
  @after.set(to, :live(line))
  @steps.push(:move(line, from, to))
}

pub fn Job.record_spare(edit self, spare: Positive) {
  proved require @after.carried(spare) is :live(_)
  claim every pair: Int {
    @has_taken(pair) == ((old self).has_taken(pair) or pair == spare)
  }

  spans.add_span(edit @taken_spares, Span { first: spare, last: spare })
}

pub fn Job.tag(edit self, at: Positive) {
  proved require at <= @after.size and @after.carried(at) is :dead and not @has_taken(at)
  claim @before == old @before
  claim every pair: Int {
    @after.carried(pair) == if pair == at { :bad } else { (old @after).carried(pair) }
  }

  @after.set(at, :bad)
  @steps.push(:tag(at))
}

pub fn Job.untag(edit self, at: Positive) {
  require at <= @after.size
  claim @before == old @before
  claim succeeds == ((old @after).carried(at) is :bad)
  claim if succeeds {
    every pair: Int {
      @after.carried(pair) == if pair == at { :dead } else { (old @after).carried(pair) }
    }
  }

  if @after.content_of(at) is not :bad { fail Refusal.not_bad(at) }
  @after.set(at, :dead)
  @steps.push(:untag(at))
}

pub fn Job.recount(edit self, recount: Recount) {
  proved require every pair: Int { not @after.clashes_at(pair, recount) }
  claim @before == old @before
  claim every pair: Int {
    @after.carried(pair) == recount.renamed((old @after).carried(pair))
  }

  @after.recount(recount)
  @steps.push(:recount(Frozen.of(recount)))
}
