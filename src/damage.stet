// Finds the damage that a repair names in a cable. This works on whole runs, so naming a huge range
// costs nothing.
import ./cables { Cable }
import ./jobs { Refusal }
import ./runs { Content, FeederPair, FeederRange }
import ./spans { Span, are_in_order, covers, total_size }
import ./spares

// Some of the cable's pairs, by their own numbers or by the feeder pairs that they carry.
pub type Item = pairs(Span) | lines(FeederRange)

spec fn Item.names(self, pair: Int, content: Content) -> Bool {
  match self {
    :pairs(pairs) => pairs.has(pair)
    :lines(lines) => content is :live(line) and lines.has(line)
  }
}

// Whether the items name a pair that carries this when the repair begins.
pub spec fn names(items: [Item], pair: Int, content: Content) -> Bool {
  items.any(item => item.names(pair, content))
}

spec fn Item.is_in(self, cable: Cable) -> Bool {
  match self {
    :pairs(pairs) => pairs.last <= cable.size
    :lines(lines) => every number in lines.numbers.first..=lines.numbers.last {
      cable.has(FeederPair { feeder: lines.feeder, number })
    }
  }
}

pub spec fn is_in(cable: Cable, items: [Item]) -> Bool { items.all(item => item.is_in(cable)) }

// Whether the reason is that the cable lacks a pair or a line that the items name.
pub spec fn is_missing(reason: Refusal, cable: Cable, items: [Item]) -> Bool {
  match reason {
    :past_the_end(size) =>
      size == cable.size and items.any(item => item is :pairs(pairs) and pairs.last > size)
    :not_carried(line) =>
      not cable.has(line) and items.any(item => item is :lines(lines) and lines.has(line))
    else => false
  }
}

pub spec fn needs_move(cable: Cable, items: [Item], pair: Int) -> Bool {
  names(items, pair, cable.carried(pair)) and cable.carried(pair) is :live(_)
}

pub spec fn needs_tag(cable: Cable, items: [Item], pair: Int) -> Bool {
  names(items, pair, cable.carried(pair)) and cable.carried(pair) is not :bad
}

pub spec fn is_spare(cable: Cable, items: [Item], pair: Int) -> Bool {
  not names(items, pair, cable.carried(pair)) and cable.carried(pair) is :dead
}

pub spec fn move_count(cable: Cable, items: [Item]) -> Int {
  range_list(1, cable.size + 1).count(pair => needs_move(cable, items, pair))
}

pub spec fn spare_count(cable: Cable, items: [Item]) -> Int {
  range_list(1, cable.size + 1).count(pair => is_spare(cable, items, pair))
}

pub spec fn tag_count(cable: Cable, items: [Item]) -> Int {
  range_list(1, cable.size + 1).count(pair => needs_tag(cable, items, pair))
}

// Marks the pairs that carry these lines in `cable`, where they may be scattered over many runs.
fn mark_lines(edit marked: Cable, cable: Cable, lines: FeederRange) {
  proved require marked.size == cable.size
  spec item = Item.lines(lines)
  claim marked.size == cable.size
  claim succeeds == item.is_in(cable)
  claim if fails Refusal(reason) {
    reason is :not_carried(line) and lines.has(line) and not cable.has(line)
  }

  claim if succeeds {
    every pair: Int {
      marked.carried(pair)
        == if item.names(pair, cable.carried(pair)) { :bad } else { (old marked).carried(pair) }
    }
  }

  var done = 0
  while done < lines.size() {
    invariant every pair: Int {
      is_done = cable.carried(pair) is :live(found)
        and found.feeder == lines.feeder
        and 0 <= found.number - lines.numbers.first < done
      marked.carried(pair) == if is_done { :bad } else { (old marked).carried(pair) }
    }

    line = lines.line_at(done)
    run = cable.run_from(line) else fail Refusal.not_carried(line)
    count = min(run.size(), lines.size() - done)
    prove every number in line.number..line.number + count {
      cable.has(FeederPair { feeder: lines.feeder, number })
    } by {
      prove cable.carried(run.first + number - line.number)
        == :live(FeederPair { feeder: lines.feeder, number })
    }

    prove every pair: Int {
      if cable.carried(pair) is :live(found)
          and found.feeder == lines.feeder
          and 0 <= found.number - line.number < count {
        cable.carried(run.first + found.number - line.number) == cable.carried(pair)
      }
    }

    marked.mark_bad(Span { first: run.first, last: run.first + (count - 1) })
    done += count
  }
}

spec fn is_marked(marked: Cable, cable: Cable, items: [Item]) -> Bool {
  marked.size == cable.size and every pair: Int {
    had = cable.carried(pair)
    marked.carried(pair) == if names(items, pair, had) { :bad } else { had }
  }
}

// Returns the cable with every named pair bad.
fn with_damage(cable: Cable, items: [Item]) -> Cable {
  claim succeeds == is_in(cable, items)
  claim if fails Refusal(reason) { is_missing(reason, cable, items) }
  claim if succeeds { is_marked(result, cable, items) }

  var marked = cable
  for item in items {
    match item {
      :pairs(pairs) => {
        if pairs.last > cable.size { fail Refusal.past_the_end(cable.size) }
        marked.mark_bad(pairs)
      }
      :lines(lines) => mark_lines(edit marked, cable, lines)
    }
  }

  marked
}

// What a repair has to do, and what it has to do it with.
pub data Survey {
  marked: Cable,       // The cable with every named pair bad, so its dead pairs are the spares.
  groups: List<Span>,  // The named pairs that carry lines, with a span for each group.
  to_tag: List<Span>,  // The named pairs that aren't bad yet.
  spares_needed: Int,
  spares_available: Int,
}

pub fn survey(cable: Cable, items: [Item]) -> Survey {
  claim never panics
  claim succeeds == is_in(cable, items)
  claim if fails Refusal(reason) { is_missing(reason, cable, items) }
  claim if succeeds { is_marked(result.marked, cable, items) }
  claim if succeeds {
    are_in_order(result.groups)
      and result.spares_needed == total_size(result.groups) == move_count(cable, items)
      and every pair: Int {
        covers(result.groups, pair) == needs_move(cable, items, pair)
      }
  }

  claim if succeeds {
    are_in_order(result.to_tag)
      and total_size(result.to_tag) == tag_count(cable, items)
      and every pair: Int { covers(result.to_tag, pair) == needs_tag(cable, items, pair) }
  }

  claim if succeeds {
    result.spares_available == spare_count(cable, items) == spares.dead_count(result.marked)
  }

  marked = with_damage(cable, items)

  // Both labels are merged, so each of these spans is a whole group.
  groups = cables.compare(cable, marked, was: [:live], now: :bad)
  to_tag = cables.compare(cable, marked, was: [:live, :dead], now: :bad)
  spare_pairs = cables.compare(cable, marked, was: [:dead], now: :dead)
  Survey {
    spares_needed: spans.count_pairs(groups),
    spares_available: spans.count_pairs(spare_pairs),
    marked,
    groups,
    to_tag,
  }
}
