// Color tables, and where a crew finds each of a cable's pairs.
import unicode
import ./spans { Positive }

pub const pairs_per_bundle = 25

const standard_text: Str = embed "standard-colors.txt"

type Colors = List<Text>
  where every i in 0..it.size {
    every j in 0..i { it[i] != it[j] }
  }

pub type ColorTable { pairs: Colors, bundles: Colors, super_bundles: Colors }
  where pairs.size == pairs_per_bundle and bundles.size > 0

table Section   | heading: Str {
  pairs         | "[pairs]"
  bundles       | "[bundles]"
  super_bundles | "[super-bundles]"
}

pub type BadTable =
  | no_heading(line: Int)
  | odd_line_ending(line: Int)
  | unprintable(line: Int)
  | stray_line(line: Int)
  | bare_heading(line: Int)
  | repeated(line: Int, color: Text)
  | wrong_pair_count(Int)
  | no_bundles
  | too_few_bundles(needed: Int, listed: Int)

pub BadTable is Shown {
  fn text(self) -> Text {
    match self {
      :no_heading(line) => "line {line}: expected [pairs], [bundles] or [super-bundles]"
      :odd_line_ending(line) => "line {line}: a comment has to end with LF or CR LF"
      :unprintable(line) => "line {line}: a color can't have a tab or another control character"
      :stray_line(line) => "line {line}: a color has to begin with a letter or a digit"
      :bare_heading(line) =>
        "line {line}: a section's name needs its brackets, and can't be a color"
      :repeated(line, color) => "line {line}: {color} is in this section twice"
      :wrong_pair_count(count) => "[pairs] needs {pairs_per_bundle} lines, but has {count}"
      :no_bundles => "[bundles] needs at least one line"
      :too_few_bundles(needed, listed) => {
        counts = "the cable has {needed} bundles, but the table has colors for only {listed}"
        "{counts}, so it needs more [bundles] or some [super-bundles]"
      }
    }
  }
}

// A line as its writer sees it, without byte-order marks, zero-width spaces and the like.
fn visible_part(line: Str) -> Text {
  shown = Text.from_chars(line.chars.filter(char => not unicode.is_default_ignorable(char)))
  unicode.trim(shown)
}

// An editor may start a new line after one of these, though `lines` doesn't.
fn looks_like_line_ending(char: Char) -> Bool {
  char is '\r' | '\u{b}' | '\u{c}' | '\u{85}' | '\u{2028}' | '\u{2029}'
}

fn begins_like_a_color(visible: Str) -> Bool {
  visible.chars.first() is some(first) and (unicode.is_letter(first) or unicode.is_digit(first))
}

fn is_section_name(visible: Str) -> Bool {
  Section.all.any(section => unicode.equals_no_case("[{visible}]", section.heading))
}

pub fn parse(text: Str) -> ColorTable {
  var listed = Map<Section, List<Text>>(), seen = Set<(Section, Text)>()
  var current: Section? = none

  for index, written in text.lines() {
    line = index + 1
    visible = visible_part(written)
    if visible.is_empty() { continue }

    if visible.starts_with("#") {
      if visible.chars.any(looks_like_line_ending) { fail BadTable.odd_line_ending(line) }
      continue
    }

    if visible.starts_with("[") {
      named = Section.all.first_where(section => visible.equals_no_case_ascii(section.heading))
      current = named else fail BadTable.no_heading(line)
      continue
    }

    section = current else fail BadTable.no_heading(line)

    // A color keeps its invisible characters, which some scripts need for their spelling.
    entry = unicode.trim(written)
    if entry.chars.any(char => char.is_unsafe_to_print()) { fail BadTable.unprintable(line) }
    if not begins_like_a_color(visible) { fail BadTable.stray_line(line) }
    if is_section_name(visible) { fail BadTable.bare_heading(line) }
    key = unicode.name_key(unicode.words(visible).join(""))
    if not seen.add((section, key)) { fail BadTable.repeated(line, entry) }
    listed.get_or_insert(section, []).push(entry)
  }

  pairs = listed.swap_remove(:pairs) else []
  if pairs.size != pairs_per_bundle { fail BadTable.wrong_pair_count(pairs.size) }
  bundles = listed.swap_remove(:bundles) else fail BadTable.no_bundles
  ColorTable { pairs, bundles, super_bundles: listed.swap_remove(:super_bundles) else [] }
}

pub fn standard() -> ColorTable {
  parse(standard_text) catch mistake { panic("the built-in color table is wrong: {mistake}") }
}

// Only a super-bundle color shows that the bundles' colors are meant to start again. Without one,
// a table that runs out of them may have been cut short.
pub spec fn ColorTable.is_enough_for(self, cable_size: Int) -> Bool {
  cable_size <= @bundles.size * 25 or @super_bundles.size > 0
}

pub fn ColorTable.check_is_enough_for(self, cable_size: Positive) {
  claim succeeds == @is_enough_for(cable_size)

  needed = cable_size.ceil_div(pairs_per_bundle)
  if needed > @bundles.size and @super_bundles.is_empty() {
    fail BadTable.too_few_bundles(needed, @bundles.size)
  }
}

// How many columns of a terminal the longest name for a pair's wires takes.
pub fn ColorTable.widest_wires(self) -> Int {
  @pairs.map(wires => unicode.display_width(wires)).max() else panic("a table has 25 pairs")
}

// A super-bundle that's past the end of the table's list has only its number. Starting that list
// again would give two pairs the same colors all the way through.
pub data SuperBundle { number: Positive, color: Text? }

// Bundles are numbered through the whole cable. `super_bundle` is none in a cable that's too small
// for the bundles' colors to repeat.
pub data Bundle { super_bundle: SuperBundle?, number: Positive, color: Text }

pub data Place { bundle: Bundle, wires: Text }

pub fn ColorTable.place_of(self, pair: Positive, cable_size: Positive) -> Place {
  proved require @is_enough_for(cable_size)
  claim (result.bundle.number - 1) * 25 < pair <= result.bundle.number * 25
  claim result.wires == @pairs[pair - (result.bundle.number - 1) * 25 - 1]
  claim result.bundle.color == @bundles[(result.bundle.number - 1) % @bundles.size]

  // A table with no super-bundles never gives a bundle the color that it lists for another.
  claim if @super_bundles.is_empty() and pair <= cable_size {
    @bundles.get(result.bundle.number - 1) == result.bundle.color
  }

  // A super-bundle is named exactly when the cable's bundles outnumber their colors. Each holds one
  // bundle of every color.
  claim (result.bundle.super_bundle is not none) == (cable_size.ceil_div(25) > @bundles.size)
  claim if result.bundle.super_bundle is some(outer) {
    (outer.number - 1) * @bundles.size < result.bundle.number <= outer.number * @bundles.size
  }

  claim if result.bundle.super_bundle is some(outer) {
    if outer.number <= @super_bundles.size {
      outer.color == @super_bundles[outer.number - 1]
    } else {
      outer.color is none
    }
  }

  bundles_before = (pair - 1) / pairs_per_bundle
  super_bundles_before = bundles_before / @bundles.size
  super_bundle: SuperBundle? = if cable_size > @bundles.size * pairs_per_bundle {
    SuperBundle {
      number: super_bundles_before + 1,
      color: @super_bundles.get(super_bundles_before),
    }
  } else {
    none
  }

  color = @bundles[bundles_before % @bundles.size]
  Place {
    bundle: Bundle { super_bundle, number: bundles_before + 1, color },
    wires: @pairs[(pair - 1) % pairs_per_bundle],
  }
}

// Whether a crew could confuse two places. They go by colors, and only count where there's none.
pub spec fn look_alike(a: Place, b: Place) -> Bool {
  a.wires == b.wires
    and a.bundle.color == b.bundle.color
    and match (a.bundle.super_bundle, b.bundle.super_bundle) {
      (some(x), some(y)) => x.color == y.color and (x.color is not none or x.number == y.number)
      else => true
    }
}

pub proof fn no_two_pairs_look_alike(colors: ColorTable, size: Positive, a: Positive, b: Positive) {
  require a < b <= size and colors.is_enough_for(size)
  claim not look_alike(colors.place_of(a, size), colors.place_of(b, size))
}

pub Bundle is Shown {
  fn text(self) -> Text {
    own = "bundle {@number} ({@color})"
    outer = @super_bundle else return own
    "super-bundle {outer.number} ({outer.color else "color not in the table"}), {own}"
  }
}

pub Place is Shown {
  fn text(self) -> Text { "{@bundle}, wires {@wires}" }
}
