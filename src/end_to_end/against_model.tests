// Compares the tool's answers with the model's, on generated cables, changes and colors.
import random
import server/scenarios { run_command }
import ../testing/crew
import ../testing/generators {
  RequestKind, draw_cable, draw_crowded_cable, draw_kind, draw_requests,
}
import ../testing/model { Line, Pairs, Report, Request }
import ../testing/schemes { Scheme }
import ../testing/tool { spare_refusal, too_few_colors, with_tool }

// Adds the requests to a splice one at a time, and leaves out those that are refused. A repair
// also has to list its steps in the model's order.
fn check_splices(scheme: Scheme, start: Pairs, requests: [Request]) {
  opened = crew.open_cable(scheme, start.size)
  options = scheme.set_up(start.size)
  var pairs = start, command = "splice {options} '{model.label(start)}'"
  var taken = Set<Int>(), made = 0, earlier_locations = 0
  for request in requests {
    outcome = run_command("{command} {request.written()}")
    expected = model.splice(pairs, edit taken, request) else {
      expect (outcome.exit_code, outcome.stdout) == (1, "")
      if request is :repair(reported) and model.named_spare(pairs, taken, reported) is some(at) {
        expect outcome == spare_refusal(made + 1, request.written().trim_chars("'"), at + 1)
      }

      continue
    }

    expect outcome.exit_code == 0
    lines = outcome.stdout.lines()
    expect lines[1] == "New label: {model.label(expected)}"
    expect crew.follow(start, opened, lines[4..]) == expected

    locations = lines.filter_map(line => line.cut_text(" pair ").1)
    if request is :repair(reported) {
      visited = locations[earlier_locations..].map(location => crew.pick_out(opened, location) - 1)
      expect visited == model.repair(pairs, reported)?.visited
    }

    pairs = expected
    earlier_locations = locations.size
    command += " {request.written()}"
    made += 1
  }
}

type Small = Int where 1 <= it <= 8
type Feeder = Int where 1 <= it <= 2

test "splices match a plain model, and so does a crew that follows the work list" (
  drawn: List<(RequestKind, Feeder, Small, Small, Small)>,
) with scenarios {
  start: Pairs = List.filled_by(10, at => {
    if 2 <= at < 6 { :live(Line { feeder: 1, number: at }) } else { :dead }
  })

  requests = drawn.map(((kind, feeder, first, count, to)) => kind.request(feeder, first, count, to))
  with_tool(() => check_splices(:standard, start, requests.first_items(20)))
}

type CableSize = Int where 1 <= it <= 4200  // That's about the largest cable that's made.

test "splices across the edges of bundles match the model, in any cable and colors" (
  drawn: Scheme,
  size: CableSize,
  seed: u32,
) with scenarios {
  scheme = drawn.enough_for(size)
  var rng = random.new(seed)
  start = draw_cable(edit rng, size)
  requests = draw_requests(edit rng, scheme, start)
  with_tool(() => check_splices(scheme, start, requests))
}

test "a repair picks the model's spares, and lists its steps in the model's order" (
  drawn: Scheme,
  seed: u32,
) with scenarios {
  var rng = random.new(seed)
  start = draw_crowded_cable(edit rng)
  scheme = drawn.enough_for(start.size)
  with_tool(() => {
    for _ in 0..10 {
      reported = List.filled_by(rng.between(1, 4), _ => if rng.chance(0.3) {
        Report { feeder: rng.between(1, 2), first: rng.between(1, 4), count: rng.between(1, 5) }
      } else {
        Report { feeder: none, first: rng.between(1, start.size), count: rng.between(1, 5) }
      })

      check_splices(scheme, start, [:repair(reported)])
    }
  })
}

test "repairs in one splice match the model, whatever happens to their spares" (seed: u32)
    with scenarios {
  var rng = random.new(seed)
  start = draw_crowded_cable(edit rng)
  requests: List<Request> = List.filled_by(30, _ => if rng.chance(0.5) {
    :repair(List.filled_by(rng.between(1, 2), _ => {
      feeder: Int? = if rng.chance(0.3) { rng.between(1, 2) } else { none }
      first = rng.between(1, if feeder is none { start.size } else { 6 })
      Report { feeder, first, count: rng.between(1, 3) }
    }))
  } else {
    kind = draw_kind(edit rng)
    kind.request(rng.between(1, 2), rng.between(1, start.size), 1, rng.between(1, start.size))
  })

  with_tool(() => check_splices(:standard, start, requests))
}

test "recounts of scattered lines match the model, among changes of every other kind" (seed: u32)
    with scenarios {
  var rng = random.new(seed)
  start = draw_crowded_cable(edit rng)
  requests: List<Request> = List.filled_by(30, _ => {
    line = Line { feeder: rng.between(1, 3), number: rng.between(1, 12) }
    match rng.below(6) {
      0..=2 => {
        to = Line { feeder: rng.between(1, 3), number: rng.between(1, 12) }
        :recount(line, rng.between(1, 20), to)
      }
      3 => :repair([Report { feeder: line.feeder, first: line.number, count: 1 }])
      else => {
        kind = draw_kind(edit rng)
        kind.request(line.feeder, line.number, rng.between(1, 2), rng.between(1, start.size))
      }
    }
  })

  with_tool(() => check_splices(:standard, start, requests))
}

test "a crew that goes by colors can move every line of a cable along by one" with scenarios {
  (scheme, size) = each(
    (Scheme.standard, 600),
    (Scheme.standard, 601),
    (Scheme.standard, 3601),
    (Scheme.own(1, 1), 51),
    (Scheme.own(4, 3), 100),
    (Scheme.own(3, 2), 240),
  )

  start: Pairs = List.filled_by(size, at => {
    if at > 0 { :live(Line { feeder: 1, number: at }) } else { :dead }
  })

  with_tool(() => {
    command = "splice {scheme.set_up(size)} '{model.label(start)}' 'move 2-{size} to 1'"
    outcome = run_command(command)
    expect crew.follow(start, crew.open_cable(scheme, size), outcome.stdout.lines()[4..])
      == start[1..] + start[..1]
  })
}

test "find and show send a crew to the pairs that the model has" (
  drawn: Scheme,
  size: CableSize,
  seed: u32,
) with scenarios {
  scheme = drawn.enough_for(size)
  var rng = random.new(seed)
  pairs = draw_cable(edit rng, size)
  wanted = rng.sample(pairs.filter_map(pair => if pair is :live(line) { line } else { none }), 3)
  opened = crew.open_cable(scheme, size)
  with_tool(() => {
    cable = "{scheme.set_up(size)} '{model.label(pairs)}'"
    for line in wanted {
      name = "{line.feeder},{line.number}"
      location = run_command("find {cable} {name}").stdout.trim().trim_prefix("{name} is on ")
      expect pairs[crew.pick_out(opened, location) - 1] == :live(line)
    }

    var listed = Pairs(), heading = ""
    outcome = run_command("show {cable}")
    for row in outcome.stdout.lines()[1..] {
      if not row.starts_with(" ") {
        heading = row
        continue
      }

      (number, some(rest)) = row.trim().cut(' ') else panic("{row}")
      (wires, some(carried)) = rest.cut_last(' ') else panic("{row}")
      listed.push(match carried {
        "DEAD" => :dead
        "BAD" => :bad
        else => :live(crew.read_line(carried))
      })

      expect crew.pick_out(opened, "pair {number}: {heading}, wires {wires.trim()}") == listed.size
    }

    expect listed == pairs
  })
}

test "every command refuses just the tables that run out of colors, whichever pair it's about"
    with scenarios {
  scheme = Scheme.own(each(1, 2), each(0, 1))
  (size, bundles) = each((25, 1), (26, 2), (50, 2), (51, 3))
  cable = "1,1-{size}"
  commands: List<(Text, u8)> = [
    ("find {cable} 1,1", 0),
    ("find {cable} 1,{size}", 0),
    ("find {cable} 2,1", 1),
    ("show {cable}", 0),
    ("splice {cable} 'cut 1'", 0),
    ("splice {cable} 'recount 1,1 as 2,1'", 0),
    ("splice {cable} 'clear 1'", 1),
  ]

  with_tool(() => {
    options = scheme.set_up(size)
    for (command, exit_code) in commands {
      outcome = run_command("{command} {options}")
      if scheme.runs_out(size) {
        expect outcome == too_few_colors(bundles, scheme.palette().bundles.size)
      } else {
        expect outcome.exit_code == exit_code
      }
    }
  })
}
