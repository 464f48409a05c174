// The repair change, which moves the lines on damaged pairs to spares of its own choosing. It works
// on whole runs until it's sure to succeed, so naming a huge range costs nothing.
import ./cables { Cable }
import ./jobs { Job, Refusal }
import ./runs { FeederPair, Positive, Span }

// Some of the cable's pairs, by their own numbers or by the feeder pairs that they carry.
pub type Item = pairs(Span) | lines(feeder: Text, numbers: Span)

// Marks the pairs that carry these lines in `cable`, where they may be scattered over many runs.
fn mark_lines(edit marked: Cable, cable: Cable, feeder: Text, numbers: Span) {
  var done = 0
  while done < numbers.size() {
    line = FeederPair { feeder, number: numbers.first + done }
    run = cable.run_from(line) else fail Refusal.not_carried(line)
    count = min(run.size(), numbers.size() - done)
    marked.mark_bad(Span { first: run.first, last: run.first + (count - 1) })
    done += count
  }
}

// Returns the cable with every named pair bad, so its dead pairs are the repair's spares.
fn with_damage(cable: Cable, items: [Item]) -> Cable {
  var marked = cable
  for item in items {
    match item {
      :pairs(pairs) => {
        if pairs.last > cable.size { fail Refusal.past_the_end(cable.size) }
        marked.mark_bad(pairs)
      }
      :lines(feeder, numbers) => mark_lines(edit marked, cable, feeder, numbers)
    }
  }

  marked
}

fn count_pairs(spans: [Span]) -> Int { spans.sum(span => span.size()) }

fn list_pairs(spans: [Span]) -> List<Positive> {
  var pairs = List<Positive>()
  for span in spans {
    for done in 0..span.size() { pairs.push(span.first + done) }
  }

  pairs
}

// The spares that have been `chosen`, in order. Those that remain are the dead pairs of `rest`.
type Spares { chosen: List<Positive>, rest: Cable }

fn Spares.choose(edit self, first: Positive, count: Positive) {
  for done in 0..count { @chosen.push(first + done) }
  @rest.mark_bad(Span { first, last: first + (count - 1) })
}

// A group stays together if it can. Otherwise each of its lines takes the spare nearest to it.
fn Spares.choose_for(edit self, group: Span) {
  if @rest.nearest_room(group.first, group.size()) is some(first) {
    @choose(first, group.size())
    return
  }

  for done in 0..group.size() {
    spare = @rest.nearest_room(group.first + done, 1) else panic("the spares were counted")
    @choose(spare, 1)
  }
}

// Returns a spare for each line of each group, in order.
fn choose_spares(marked: Cable, groups: [Span]) -> List<Positive> {
  var spares = Spares { chosen: [], rest: marked }
  for group in groups { spares.choose_for(group) }
  spares.chosen
}

pub fn repair(edit job: Job, items: [Item]) {
  marked = with_damage(job.after, items)

  // Both labels are merged, so each of these is a whole group.
  groups = cables.compare(job.after, marked, was: :live, now: :bad)
  needed = count_pairs(groups)
  available = count_pairs(cables.compare(job.after, marked, was: :dead, now: :dead))
  if needed > available { fail Refusal.too_few_spares(needed, available) }

  spares = choose_spares(marked, groups)
  for at, from in list_pairs(groups) { job.move(from, spares[at]) }
  for pair in list_pairs(cables.compare(job.after, marked, was: :dead, now: :bad)) { job.tag(pair) }
}
