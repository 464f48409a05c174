// Worked cases for --colors.
import server/scenarios { run_command }
import ../testing/tables { section, shades, standard_bundles, standard_wires, write_table }
import ../testing/tool { failed, printed, spec_cable, too_few_colors, with_tool }

test "--colors names another color table" with scenarios {
  with_tool(() => {
    write_table([
      section("pairs", shades),
      section("bundles", ["Blue", "Orange", "Green", "Brown"]),
    ])
    expect run_command("find --colors mine {spec_cable} 7,2")
      == printed("7,2 is on pair 77: bundle 4 (Brown), wires shade 2")

    write_table([section("pairs", ["Blue"])], file: "short")
    expect run_command("show --colors short {spec_cable}")
      == failed(2, "short: [pairs] needs 25 lines, but has 1")
    expect run_command("show --colors absent {spec_cable}")
      == failed(2, "absent: no such file or folder")
  })
}

// Two bundles fill a super-bundle here, and only the first two super-bundles have colors. The first
// pair's name is the widest, and has more bytes than columns.
const own_table: List<Text> = [
  section("pairs", ["Grün/Weiß"] + shades[1..]),
  section("bundles", ["Rot", "Blau"]),
  section("super-bundles", ["Gold", "Silber"]),
]

test "show uses the user's own colors, and lines them up" with scenarios {
  with_tool(() => {
    write_table(own_table)
    outcome = run_command("show --colors mine --size 101 '7,1-50;DEAD,50;8,1'")
    expect (outcome.exit_code, outcome.stderr) == (0, "")

    lines = outcome.stdout.lines()
    expect lines.size == 112
    expect lines[..5].join("\n") == """
      Label: 7,1-50;DEAD,50;8,1-1

      super-bundle 1 (Gold), bundle 1 (Rot)
          1  Grün/Weiß  7,1
          2  shade 2    7,2
      """
    expect lines[54..58].join("\n") == """
         50  shade 25   7,50

      super-bundle 2 (Silber), bundle 3 (Rot)
         51  Grün/Weiß  DEAD
      """
    expect lines[108..].join("\n") == """
        100  shade 25   DEAD

      super-bundle 3 (color not in the table), bundle 5 (Rot)
        101  Grün/Weiß  8,1
      """
  })
}

test "splice uses the user's own colors in every kind of step" with scenarios {
  with_tool(() => {
    write_table(own_table)
    wanted = "'move 25-26 to 100' 'cut 1' 'connect 8,1 to 52'"
    expect run_command("splice --colors mine --size 101 '7,1-50;DEAD,51' {wanted}") == printed("""
      Old label: 7,1-50;DEAD,51
      New label: DEAD,1;7,2-24;DEAD,2;7,27-50;DEAD,1;8,1-1;DEAD,47;7,25-26

      Work list, in order:
      1. Move 7,25
           from pair 25: super-bundle 1 (Gold), bundle 1 (Rot), wires shade 25
           to   pair 100: super-bundle 2 (Silber), bundle 4 (Blau), wires shade 25
      2. Move 7,26
           from pair 26: super-bundle 1 (Gold), bundle 2 (Blau), wires Grün/Weiß
           to   pair 101: super-bundle 3 (color not in the table), bundle 5 (Rot), wires Grün/Weiß
      3. Cut 7,1 dead
           from pair 1: super-bundle 1 (Gold), bundle 1 (Rot), wires Grün/Weiß
      4. Connect 8,1
           to   pair 52: super-bundle 2 (Silber), bundle 3 (Rot), wires shade 2
      """)
  })
}

test "no command falls back on the built-in colors when a table has a mistake" with scenarios {
  command = each("find {spec_cable} 7,1", "show {spec_cable}", "splice {spec_cable} 'cut 1'")
  (text, mistake) = each(
    (section("pairs", shades), "[bundles] needs at least one line"),
    ("Blue\n", "line 1: expected [pairs], [bundles] or [super-bundles]"),
    ("# Ours\r[pairs]\r", "line 1: a comment has to end with LF or CR LF"),
    ("[pairs]\nRed\tBlue\n", "line 2: a color can't have a tab or another control character"),
    ("[bundles]\nRed\n[pairs]\nRed\n[bundles]\nRED\n", "line 6: RED is in this section twice"),
    ("[super-bundles]\nSky Blue\nskyblue\n", "line 3: skyblue is in this section twice"),
  )

  with_tool(() => {
    write_table([text])
    expect run_command("{command} --colors mine") == failed(2, "mine: {mistake}")
  })
}

test "a table can be joined from files that each begin with a byte-order mark" with scenarios {
  opening = each("", "\n", "# The outer wraps\n")
  files = [
    section("pairs", shades) + section("bundles", ["Blue", "Orange"]),
    opening + section("super-bundles", ["White", "Red"]),
  ]

  with_tool(() => {
    write_table(files.map(file => "\u{feff}{file}"))
    expect run_command("find --colors mine {spec_cable} 7,1")
      == printed("7,1 is on pair 76: super-bundle 2 (Red), bundle 4 (Orange), wires shade 1")
  })
}

const standard_pairs = section("pairs", standard_wires)  // This takes 26 lines.

test "a stray line in a table doesn't shift the bundles' colors" with scenarios {
  with_tool(() => {
    write_table([standard_pairs, section("bundles", ["; binder colors"] + standard_bundles[..4])])
    expect run_command("find {spec_cable} 12,130 --colors mine")
      == failed(2, "mine: line 28: a color has to begin with a letter or a digit")
  })
}

test "a heading that has lost its brackets isn't a color" with scenarios {
  with_tool(() => {
    write_table([
      standard_pairs,
      section("bundles", standard_bundles[..4]),
      " Super-Bundles\nWhite\n",
    ])
    expect run_command("show {spec_cable} --colors mine")
      == failed(2, "mine: line 32: a section's name needs its brackets, and can't be a color")
  })
}

test "a color may be in any script, or begin with a digit" with scenarios {
  with_tool(() => {
    write_table([standard_pairs, section("bundles", ["\u{200b}White", "白", "3 stripes", "Écru"])])
    expect run_command("find {spec_cable} 7,25 --colors mine")
      == printed("7,25 is on pair 100: bundle 4 (Écru), wires Violet/Slate")
  })
}

test "a table that's cut short doesn't start its bundles' colors again" with scenarios {
  (size, pair, bundles) = each((600, 300, 24), (251, 1, 11))
  with_tool(() => {
    write_table([standard_pairs, section("bundles", standard_bundles[..10])])
    expect run_command("find --size {size} 1,1-{size} 1,{pair} --colors mine")
      == too_few_colors(bundles, 10)
  })
}

test "a size that doesn't match the label isn't blamed on the table" with scenarios {
  with_tool(() => {
    write_table([standard_pairs, section("bundles", standard_bundles[..4])])
    expect run_command("show --size 1000 1,1-100 --colors mine")
      == failed(2, "the label's runs add up to 100, but the cable's size is 1000")
  })
}

test "a table with one super-bundle color will do for a cable that has more" with scenarios {
  with_tool(() => {
    write_table([
      standard_pairs,
      section("bundles", ["Blue", "Orange"]),
      section("super-bundles", ["White"]),
    ])
    wraps = "super-bundle 2 (color not in the table), bundle 4 (Orange)"
    expect run_command("find {spec_cable} 7,1 --colors mine")
      == printed("7,1 is on pair 76: {wraps}, wires White/Blue")
  })
}
