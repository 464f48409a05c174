// Writes the color tables that tests pass to --colors.
import server/scenarios { write_file }

pub const shades: List<Text> = List.filled_by(25, at => "shade {at + 1}")

// The standard code is spelled out here, so that the tests don't take it from the program.
const tips: List<Text> = ["White", "Red", "Black", "Yellow", "Violet"]
const rings: List<Text> = ["Blue", "Orange", "Green", "Brown", "Slate"]
pub const standard_wires: List<Text> = tips.flat_map(tip => rings.map(ring => "{tip}/{ring}"))
pub const standard_bundles: List<Text> = standard_wires[..24]
pub const standard_super_bundles: List<Text> = tips

pub fn section(name: Str, lines: [Text]) -> Text {
  "[{name}]\n" + lines.map(line => "{line}\n").join("")
}

// Saves the parts of a table, one after another.
pub fn write_table(parts: [Text], file: Str = "mine") { write_file(file, parts.join("")) }
