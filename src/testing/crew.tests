// A model crew, which reads what the tool prints and finds each pair by its colors. It calls none
// of the program's code.
import ./model { Line, Pair, Pairs }
import ./schemes { Scheme }

// What a crew sees of a pair. They count to a super-bundle only if the table has no color for it.
pub data Look { outer: OuterWrap, bundle: Text, wires: Text }
pub type OuterWrap = unwrapped | colored(Text) | counted(Int)
pub data Position { super_bundle: Int, bundle: Int, pair: Int }
pub type OpenCable = Map<Look, Position>

// Winds a cable a pair at a time, with none of the program's division.
pub fn open_cable(scheme: Scheme, size: Int) -> OpenCable {
  palette = scheme.palette()
  var opened = Map<Look, Position>(), position = Position { super_bundle: 0, bundle: 0, pair: 0 }
  loop {
    position.super_bundle += 1
    outer: OuterWrap = if size <= palette.bundles.size * 25 {
      :unwrapped
    } else if palette.super_bundles.get(position.super_bundle - 1) is some(color) {
      :colored(color)
    } else {
      :counted(position.super_bundle)
    }

    for bundle in palette.bundles {
      position.bundle += 1
      for wires in palette.wires {
        position.pair += 1
        opened[Look { outer, bundle, wires }] = position
        if position.pair == size { return opened }
      }
    }
  }
}

fn number_in(text: Str) -> Int { text.to_int() else panic("not a number: {text}") }

pub fn read_line(text: Str) -> Line {
  numbers = text.split(',').map(part => number_in(part))
  Line { feeder: numbers[0], number: numbers[1] }
}

// Reads "12,101-150" as its first line and how many there are.
fn read_range(text: Str) -> (Line, Int) {
  (start, some(last)) = text.cut('-') else panic("not a range: {text}")
  first = read_line(start)
  (first, number_in(last) - first.number + 1)
}

// Reads the number and the color in "bundle 3 (White/Green)".
fn read_wrap(text: Str, kind: Str) -> (Int, Text) {
  (number, some(color)) = text.trim_prefix("{kind} ").cut_text(" (") else panic("no color: {text}")
  (number_in(number), color.trim_suffix(")"))
}

// Picks out a pair by a printed location's colors, and expects its numbers to be that pair's too.
pub fn pick_out(opened: OpenCable, location: Str) -> Int {
  (pair, some(colors)) = location.trim_prefix("pair ").cut_text(": ") else panic("{location}")
  var parts = colors.split(',').map(part => "{part.trim()}")
  wires = parts.pop() else panic("no wires: {location}")
  (bundle, bundle_color) = read_wrap(parts.pop() else panic("no bundle: {location}"), "bundle")

  var outer = OuterWrap.unwrapped, super_bundle = 1
  if parts.pop() is some(wrap) {
    (number, color) = read_wrap(wrap, "super-bundle")
    outer = if color == "color not in the table" { :counted(number) } else { :colored(color) }
    super_bundle = number
  }

  found = opened.get(Look { outer, bundle: bundle_color, wires: wires.trim_prefix("wires ") })
    else panic("no pair looks like this: {location}")
  expect found == Position { super_bundle, bundle, pair: number_in(pair) }
  found.pair
}

// Does what a printed work list says, as a crew would, and expects each step to be safe.
pub fn follow(take pairs: Pairs, opened: OpenCable, work: [Str]) -> Pairs {
  // What the crew should find at the pair that a step ends on, and what they leave there.
  var found = Pair.dead, in_hand = Pair.dead
  for text in work {
    match text.words().list() {
      [way, "pair", ..] => {
        at = pick_out(opened, text.trim().trim_prefix(way).trim()) - 1
        expect pairs[at] == if way == "from" { in_hand } else { found }
        pairs[at] = if way == "from" { :dead } else { in_hand }
      }
      [_, "Tag", "as", "damaged"] => (found, in_hand) = (:dead, :bad)
      [_, "Remove", "the", "damage", "tag"] => (found, in_hand) = (:bad, :dead)
      [_, "Recount", old_range, "as", new_range] => {
        (first, count) = read_range(old_range)
        (to, new_count) = read_range(new_range)
        expect new_count == count
        pairs = model.recount(pairs, first, count, to) else panic("can't be followed: {text}")
      }
      words => (found, in_hand) = (:dead, :live(read_line(words[2])))
    }
  }

  pairs
}
