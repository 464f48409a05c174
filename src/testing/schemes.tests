// The ways that the model's cables are colored.
import ./tables {
  section, shades, standard_bundles, standard_super_bundles, standard_wires, write_table,
}

// How a cable is colored: by the standard code, or by a table with this many colors for its wraps.
pub type Scheme =
  | standard
  | own(bundle_colors: BundleColors, super_bundle_colors: SuperBundleColors)

pub type BundleColors = Int where 1 <= it <= 4
pub type SuperBundleColors = Int where 0 <= it <= 3
pub data Palette { wires: List<Text>, bundles: List<Text>, super_bundles: List<Text> }

pub fn Scheme.palette(self) -> Palette {
  if self is :own(bundle_colors, super_bundle_colors) {
    return Palette {
      wires: shades,
      bundles: "Blue Orange Green Brown".words().map(word => "{word}")[..bundle_colors],
      super_bundles: "Gold Silver Blue".words().map(word => "{word}")[..super_bundle_colors],
    }
  }

  Palette {
    wires: standard_wires,
    bundles: standard_bundles,
    super_bundles: standard_super_bundles,
  }
}

pub fn Scheme.runs_out(self, size: Int) -> Bool {
  self is :own(bundle_colors, 0) and size > bundle_colors * 25
}

// Adds a super-bundle color to a table that would be refused, so that the case still tests an
// answer.
pub fn Scheme.enough_for(self, size: Int) -> Scheme {
  if self is :own(bundle_colors, _) and @runs_out(size) { :own(bundle_colors, 1) } else { self }
}

// Returns the options for a cable of this size, and saves any table that they name.
pub fn Scheme.set_up(self, size: Int) -> Text {
  if self is :standard { return "--size {size}" }

  Palette { wires, bundles, super_bundles } = @palette()
  write_table([
    section("pairs", wires),
    section("bundles", bundles),
    section("super-bundles", super_bundles),
  ])
  "--size {size} --colors mine"
}
