fn described(pair: Positive, size: Positive) -> Text { "{standard().place_of(pair, size)}" }

fn pair_lines(count: Int) -> Text { List.filled_by(count, i => "color {i + 1}\n").join("") }

expect described(1, 6) == "bundle 1 (White/Blue), wires White/Blue"
expect described(25, 100) == "bundle 1 (White/Blue), wires Violet/Slate"
expect described(26, 100) == "bundle 2 (White/Orange), wires White/Blue"
expect described(142, 200) == "bundle 6 (Red/Blue), wires Yellow/Orange"
expect described(600, 600) == "bundle 24 (Violet/Brown), wires Violet/Slate"

test "past 600 pairs, the bundles' colors start again in a new super-bundle" {
  expect described(600, 601)
    == "super-bundle 1 (White), bundle 24 (Violet/Brown), wires Violet/Slate"
  expect described(601, 601) == "super-bundle 2 (Red), bundle 25 (White/Blue), wires White/Blue"
  expect described(3000, 3600)
    == "super-bundle 5 (Violet), bundle 120 (Violet/Brown), wires Violet/Slate"
  expect described(3001, 3600)
    == "super-bundle 6 (color not in the table), bundle 121 (White/Blue), wires White/Blue"
}

test "the built-in table is the 25-pair color code" {
  tips = ["White", "Red", "Black", "Yellow", "Violet"]
  rings = ["Blue", "Orange", "Green", "Brown", "Slate"]
  code = List.filled_by(25, i => "{tips[i / 5]}/{rings[i % 5]}")
  colors = standard()
  expect colors.pairs == code
  expect colors.bundles == code[..24]
  expect colors.super_bundles.join(" ") == tips.join(" ")
}

test "reads a table that was saved on Windows, with its sections in another order" {
  text = "\u{feff}[Bundles]\n  Grün \n# a comment\n\nRot\n[pairs]\n{pair_lines(25)}"
  colors = parse(text.replace("\n", "\r\n"))
  expect "{colors.place_of(2, 50)}" == "bundle 1 (Grün), wires color 2"
  expect "{colors.place_of(50, 50)}" == "bundle 2 (Rot), wires color 25"
  expect colors.check_is_enough_for(100) fails BadTable.too_few_bundles(4, 2)
}

test "the largest cable's bundles are counted without overflow" {
  colors = parse("[pairs]\n{pair_lines(25)}[bundles]\nBlue")
  largest = Int.max_value()
  expect colors.check_is_enough_for(largest) fails BadTable.too_few_bundles(largest / 25 + 1, 1)
}

test "a table needs exactly 25 pairs, and a bundle" {
  count = each(0, 24, 26)
  expect parse("[pairs]\n{pair_lines(count)}[bundles]\nBlue") fails BadTable.wrong_pair_count(count)
  expect parse("[pairs]\n{pair_lines(25)}[bundles]\n") fails BadTable.no_bundles
}

expect parse("\nBlue") fails BadTable.no_heading(2)
expect parse("[pairs]\n[binders]") fails BadTable.no_heading(2)
expect parse("[pairs]\nBlue\u{1b}[2J") fails BadTable.unprintable(2)
expect parse("[pairs]\nRed/Blue\nred / blue") fails BadTable.repeated(3, "red / blue")

test "a no-break or zero-width space doesn't make a second color" {
  again = each("Sky\u{a0}Blue", "Sky Blue\u{200b}")
  text = "[pairs]\n{pair_lines(25)}[bundles]\nSky Blue\n{again}"
  expect parse(text) fails BadTable.repeated(29, again)
}

test "a comment that ends in a bare carriage return doesn't swallow the next color" {
  text = "[pairs]\n{pair_lines(25)}[bundles]\nBlue\n# a comment\rOrange\nGreen"
  expect parse(text) fails BadTable.odd_line_ending(29)
}

fn chars_with(property: Str) -> List<Char> {
  ranges = unicode.property_ranges(property) else panic("no such property: {property}")
  var found = List<Char>()
  for range in ranges.chunks(2) {
    for code in range[0]..=range[1] { found.push(Char.of(u32(code)) else panic("{code}")) }
  }

  found
}

// Every character that Unicode calls a space, or invisible.
const unseen_chars = chars_with("White_Space") + chars_with("Default_Ignorable_Code_Point")

test "nothing that can't be seen turns a blank line, a comment or a heading into a color" {
  plain = parse("[pairs]\n{pair_lines(25)}[bundles]\nBlue\nRed\n[super-bundles]\nGold")
  for unseen in unseen_chars {
    text = """
      [pairs]
      {pair_lines(25)}
      [bundles]
      Blue
      {unseen}
      {unseen} # a comment
      Red
      {unseen}[super-bundles]{unseen}
      {unseen} {unseen}
      Gold
      """
    expect (unseen, parse(text)) == (unseen, plain)
  }
}

test "nothing that can't be seen makes one color into two" {
  heading = each(Section.all).heading
  (before, after) = each(("hell", "grün"), ("HELLGRU", "\u{308}N"))
  for unseen in unseen_chars.filter(char => char != '\n') {
    again = "{before}{unseen}{after}"
    text = "{heading}\nHellgrün\n{again}"
    if unseen.is_unsafe_to_print() {
      expect parse(text) fails BadTable.unprintable(3)
    } else {
      expect parse(text) fails BadTable.repeated(3, again)
    }
  }
}

test "a color is printed as it was spelled, even with a joiner or an emoji's selector" {
  color = each("قهوه\u{200c}ای", "Red ❤\u{fe0f}")
  expect parse("[pairs]\n{pair_lines(25)}[bundles]\n{color}").place_of(1, 25).bundle.color == color
}

test "however one of its lines ends, a table is read whole or refused" {
  ending = each("\r", "\u{b}", "\u{c}", "\u{85}", "\u{2028}", "\u{2029}")
  lines = standard_text.lines()
  at = each(1..lines.size)
  text = "{lines[..at].join("\n")}{ending}{lines[at..].join("\n")}"
  if lines[at - 1].is_empty() or lines[at].is_empty() {
    expect parse(text) == standard()
  } else {
    expect parse(text) fails _
  }
}

fn is_refused_at(text: Str, line: Int) -> Bool {
  _ = parse(text) catch mistake { return "{mistake}".starts_with("line {line}: ") }
  false
}

fn seen_chars_with(properties: [Str]) -> List<Char> {
  unseen = Set.of(unseen_chars)
  properties.flat_map(property => chars_with(property)).filter(char => not unseen.has(char))
}

test "a remark or a ruled line is refused wherever it is in a table" {
  stray = each("; binder colors", "// wraps", "---------", " \u{feff} * Blue")
  lines = standard_text.lines()
  for at in 1..=lines.size {
    text = "{lines[..at].join("\n")}\n{stray}\n{lines[at..].join("\n")}"
    expect is_refused_at(text, at + 1)
  }
}

test "no line that begins with punctuation, a symbol or a loose accent is a color" {
  heading = each(Section.all).heading
  for first in seen_chars_with(["P", "S", "M"]).filter(char => char != '#') {
    expect is_refused_at("{heading}\n{first} Blue", 2)
  }
}

test "a color can begin with any letter or digit of any script" {
  for firsts in seen_chars_with(["L", "Nd"]).chunks(100) {
    names: List<Text> = firsts.map(first => "{first} {Int(first)}")
    expect parse("[pairs]\n{pair_lines(25)}[bundles]\n{names.join("\n")}").bundles == names
  }
}

test "a section's name is never a color, in any case, whatever can't be seen around it" {
  heading = each(Section.all).heading
  name = each("pairs", "PAIRS", "bundles", "bUndLes", "super-bundles", "Super-Bundles")
  expect is_refused_at("{heading}\n{name}", 2)
  for unseen in unseen_chars.filter(char => char != '\n') {
    expect is_refused_at("{heading}\n{unseen} {name} {unseen}", 2)
  }
}

test "a color may have a section's name in it" {
  color = each("pair", "pairs 1-25", "Blue bundles", "super bundles")
  expect parse("[pairs]\n{pair_lines(25)}[bundles]\n{color}").place_of(1, 25).bundle.color == color
}

test "what a color begins with is the first thing that can be seen of it" {
  start = "[pairs]\n{pair_lines(25)}[bundles]\n"
  for unseen in unseen_chars.filter(char => not char.is_unsafe_to_print()) {
    expect is_refused_at("{start}{unseen} ; Blue", 28)
    expect parse("{start}{unseen} Blue").bundles.size == 1
  }
}
