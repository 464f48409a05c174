// A model of labels and splices, which calls none of the program's code. A cable is a plain list of
// what each pair carries, and a change lifts all of its lines before it lays any down.

pub data Line { feeder: Int, number: Int }
pub type Pair = dead | bad | live(Line)
pub type Pairs = List<Pair>

pub type Request =
  | cut(first: Int, count: Int)
  | connect(feeder: Int, first: Int, count: Int, to: Int)
  | move(first: Int, count: Int, to: Int)
  | repair(reported: List<Report>)
  | clear(first: Int, count: Int)
  | recount(first: Line, count: Int, to: Line)

// Damage to a feeder's pairs, or to the cable's own if it has no feeder.
pub data Report { feeder: Int?, first: Int, count: Int }

fn Report.written(self) -> Text {
  numbers = "{@first}-{@first + @count - 1}"
  if @feeder is some(feeder) { "{feeder},{numbers}" } else { numbers }
}

pub fn Request.written(self) -> Text {
  match self {
    :cut(first, count) => "'cut {first}-{first + count - 1}'"
    :connect(feeder, first, count, to) => "'connect {feeder},{first}-{first + count - 1} to {to}'"
    :move(first, count, to) => "'move {first}-{first + count - 1} to {to}'"
    :repair(reported) => "'repair {reported.map(damage => damage.written()).join(" ")}'"
    :clear(first, count) => "'clear {first}-{first + count - 1}'"
    :recount(Line { feeder, number }, count, to) =>
      "'recount {feeder},{number}-{number + count - 1} as {to.feeder},{to.number}'"
  }
}

fn lift(edit pairs: Pairs, first: Int, count: Int) -> List<Line>? {
  var lines = List<Line>()
  for pair in first..first + count {
    if pair > pairs.size { return none }
    :live(line) = replace(edit pairs[pair - 1], :dead) else return none
    lines.push(line)
  }

  lines
}

fn lay(take pairs: Pairs, lines: [Line], to: Int) -> Pairs? {
  for at, line in lines {
    if to + at > pairs.size or pairs[to + at - 1] is not :dead { return none }
    if pairs.has(:live(line)) { return none }
    pairs[to + at - 1] = :live(line)
  }

  pairs
}

// Returns the indexes of the damaged pairs, lowest first.
fn damage(pairs: Pairs, reported: [Report]) -> List<Int>? {
  var named = Set<Int>()
  for damage in reported {
    for number in damage.first..damage.first + damage.count {
      at = match damage.feeder {
        some(feeder) => try pairs.find(:live(Line { feeder, number }))
        none => number - 1
      }

      if at >= pairs.size { return none }
      _ = named.add(at)
    }
  }

  named.keys().sorted()
}

// Tries every place where a group could go.
fn place(pairs: Pairs, group: [Int]) -> Int? {
  List
    .filled_by(pairs.size - group.size + 1, at => at)
    .filter(at => pairs[at..at + group.size].all(pair => pair is :dead))
    .min_by(at => ((at - group[0]).abs(), at))
}

// `visited` has the index of the pair in each location of the work list, in order.
pub data Repaired { pairs: Pairs, visited: List<Int> }

pub fn repair(start: Pairs, reported: [Report]) -> Repaired? {
  named = try damage(start, reported)
  var pairs = start, waiting = List<List<Int>>(), visited = List<Int>()
  for at in named {
    pairs[at] = :bad
    if start[at] is not :live(_) { continue }
    if not named.has(at - 1) or start[at - 1].continuation() != start[at] { waiting.push([]) }
    waiting[waiting.size - 1].push(at)
  }

  while not waiting.is_empty() {
    group = waiting.remove(0)
    to = place(pairs, group) else {
      if group.size == 1 { return none }
      waiting = group.map(at => List.filled(1, at)) + waiting
      continue
    }

    for offset, from in group {
      pairs[to + offset] = start[from]
      visited += [from, to + offset]
    }
  }

  Repaired { pairs, visited: visited + named.filter(at => start[at] is not :bad) }
}

// Looks up each old name in turn, and then checks the whole cable for a repeat.
pub fn recount(start: Pairs, first: Line, count: Int, to: Line) -> Pairs? {
  var pairs = start
  for offset in 0..count {
    at = start.find(:live(Line { ..first, number: first.number + offset })) else continue
    pairs[at] = :live(Line { ..to, number: to.number + offset })
  }

  lines = pairs.filter(pair => pair is :live(_))
  if pairs == start or Set.of(lines).size < lines.size { return none }
  pairs
}

// Returns the lowest of the `taken` indexes that a repair names, if nothing else stops the repair.
pub fn named_spare(pairs: Pairs, taken: Set<Int>, reported: [Report]) -> Int? {
  _ = try repair(pairs, reported)
  named = try damage(pairs, reported)
  named.first_where(at => taken.has(at))
}

// Returns none if the request has to be refused. `taken` has the indexes of the splice's spares.
pub fn splice(take pairs: Pairs, edit taken: Set<Int>, request: Request) -> Pairs? {
  match request {
    :cut(first, count) => {
      _ = try lift(edit pairs, first, count)
      pairs
    }
    :connect(feeder, first, count, to) => {
      lay(pairs, List.filled_by(count, at => Line { feeder, number: first + at }), to)
    }
    :move(first, count, to) => {
      if to == first { return none }
      lines = try lift(edit pairs, first, count)
      lay(pairs, lines, to)
    }
    :repair(reported) => {
      if named_spare(pairs, taken, reported) is not none { return none }
      repaired = try repair(pairs, reported)
      for at, pair in repaired.pairs {
        if pairs[at] is :dead and pair is :live(_) { _ = taken.add(at) }
      }

      repaired.pairs
    }
    :clear(first, count) => {
      for pair in first..first + count {
        if pairs.get(pair - 1) != :bad { return none }
        pairs[pair - 1] = :dead
      }

      pairs
    }
    :recount(first, count, to) => recount(pairs, first, count, to)
  }
}

// What the next pair would have to carry, to be in the same run.
fn Pair.continuation(self) -> Pair {
  if self is :live(line) { :live(Line { ..line, number: line.number + 1 }) } else { self }
}

pub fn label(pairs: Pairs) -> Text {
  var written = List<Text>(), count = 0
  for at, pair in pairs {
    count += 1
    if at + 1 < pairs.size and pairs[at + 1] == pair.continuation() { continue }

    written.push(match pair {
      :live(line) => "{line.feeder},{line.number - count + 1}-{line.number}"
      :dead => "DEAD,{count}"
      :bad => "BAD,{count}"
    })

    count = 0
  }

  written.join(";")
}
