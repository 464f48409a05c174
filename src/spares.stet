// Chooses the spares for a repair's lines, among the dead pairs of a cable whose damage is marked.
import ./cables { Cable }
import ./spans { Positive, Span, total_size }

// The spares that have been `chosen`, in order. Those that remain are the dead pairs of `rest`,
// which began as `marked`. It's never printed, so a chosen pair is just marked bad there too.
type Spares { chosen: List<Positive>, rest: Cable, marked: ProofOnly<Cable> }
  claim @are_from(@marked)

pub spec fn dead_count(cable: Cable) -> Int {
  range_list(1, cable.size + 1).count(pair => cable.carried(pair) is :dead)
}

// Whether these are the dead pairs of `marked`, and none has been chosen twice.
spec fn Spares.are_from(self, marked: Cable) -> Bool {
  @rest.size == marked.size
    and @chosen.size + dead_count(@rest) == dead_count(marked)
    and (every pair: Int {
      if @rest.carried(pair) is :dead { marked.carried(pair) is :dead }
    })
    and every at, pair in @chosen {
      pair <= marked.size
        and marked.carried(pair) is :dead
        and @rest.carried(pair) is not :dead
        and every earlier in 0..at { @chosen[earlier] != pair }
    }
}

proof fn marking_uses_up(before: Cable, after: Cable, used: Span, end: Int) {
  require end >= 1
  require every pair: Int {
    if used.has(pair) {
      before.carried(pair) is :dead and after.carried(pair) is :bad
    } else {
      after.carried(pair) == before.carried(pair)
    }
  }

  claim range_list(1, end).count(pair => before.carried(pair) is :dead)
    == range_list(1, end).count(pair => after.carried(pair) is :dead)
      + max(min(end, used.last + 1) - used.first, 0)

  if end > 1 { marking_uses_up(before, after, used, end - 1) }
}

fn Spares.take_room(edit self, first: Positive, count: Positive) {
  proved require @rest.has_room(first, count)
  claim @chosen.size == (old @chosen).size + count and @marked == old @marked

  used = Span { first, last: first + (count - 1) }
  spans.push_pairs(edit @chosen, used)
  @rest.mark_bad(used)
  proof marking_uses_up(old @rest, @rest, used, @rest.size + 1)
}

// A group stays together if it can. Otherwise each of its lines takes the spare nearest to it.
fn Spares.choose_for(edit self, group: Span) {
  proved require @chosen.size + group.size() <= dead_count(@marked)
  claim never panics
  claim @chosen.size == (old @chosen).size + group.size() and @marked == old @marked

  if @rest.nearest_room(group.first, group.size()) is some(first) {
    @take_room(first, group.size())
    return
  }

  for done in 0..group.size() {
    invariant @chosen.size == (old @chosen).size + done and @marked == old @marked

    prove dead_count(@rest) > 0
    prove any pair in range_list(1, @rest.size + 1) { @rest.has_room(pair, 1) }
    spare = @rest.nearest_room(group.first + done, 1) else panic("the spares were counted")
    @take_room(spare, 1)
  }
}

// Returns a spare for each line of each group, in order.
pub fn choose(marked: Cable, groups: [Span]) -> List<Positive> {
  proved require total_size(groups) <= dead_count(marked)
  claim never panics
  claim result.size == total_size(groups)
  claim every at, pair in result {
    pair <= marked.size
      and marked.carried(pair) is :dead
      and every earlier in 0..at { result[earlier] != pair }
  }

  var spares = Spares { chosen: [], rest: marked, marked: proof_only(marked) }
  for at, group in groups {
    invariant spares.chosen.size == total_size(groups[..at]) and spares.marked == marked

    spares.choose_for(group)
  }

  spares.chosen
}
