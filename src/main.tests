// Worked cases for the three commands. Those for repairs, recounts and color tables are in
// end_to_end/, along with the comparisons with the model.
import server/scenarios { run_command, start_command }
import ./testing/tool { failed, printed, spec_cable, with_tool }

test "find says which bundle and colors carry a feeder pair" with scenarios {
  with_tool(() => {
    expect run_command("find {spec_cable} 12,117")
      == printed("12,117 is on pair 17: bundle 1 (White/Blue), wires Yellow/Orange")
    expect run_command("find {spec_cable} 07,25")
      == printed("7,25 is on pair 100: bundle 4 (White/Brown), wires Violet/Slate")
    expect run_command("find {spec_cable} 7,26")
      == failed(1, "this cable doesn't carry feeder pair 7,26")
  })
}

test "find names the super-bundle in a cable of more than 600 pairs" with scenarios {
  (size, pair, wraps) = each(
    (600, 1, "bundle 1"),
    (601, 1, "super-bundle 1 (White), bundle 1"),
    (601, 601, "super-bundle 2 (Red), bundle 25"),
    (4200, 1201, "super-bundle 3 (Black), bundle 49"),
    (4200, 1801, "super-bundle 4 (Yellow), bundle 73"),
    (4200, 2401, "super-bundle 5 (Violet), bundle 97"),
    (4200, 3001, "super-bundle 6 (color not in the table), bundle 121"),
    (4200, 3601, "super-bundle 7 (color not in the table), bundle 145"),
  )

  with_tool(() => {
    expect run_command("find --size {size} 7,1-{size} 7,{pair}")
      == printed("7,{pair} is on pair {pair}: {wraps} (White/Blue), wires White/Blue")
  })
}

test "find counts past dead pairs, and knows a feeder's name in any case" with scenarios {
  with_tool(() => {
    wraps = "super-bundle 6 (color not in the table), bundle 121 (White/Blue)"
    expect run_command("find --size 3600 '5,1-1200;DEAD,1799;PG9,1-601' pg9,2")
      == printed("PG9,2 is on pair 3001: {wraps}, wires White/Blue")
  })
}

test "find takes just one live pair" with scenarios {
  wanted = each("12", "12,0", "12,101-102", "DEAD,1", "BAD,1")
  with_tool(() => {
    expect run_command("find {spec_cable} {wanted}")
      == failed(2, "expected one feeder pair, such as 12,117, but got \"{wanted}\"")
  })
}

test "show lists every pair under its bundle" with scenarios {
  with_tool(() => {
    lines = run_command("show --size 27 '3,1-20;3,21-24;DEAD,2;pg1,9'").stdout
      .lines()
      .map(line => "{line}")
    expect lines.size == 32
    expect lines[..4].join("\n") == """
      Label: 3,1-24;DEAD,2;PG1,9-9

      bundle 1 (White/Blue)
         1  White/Blue     3,1
      """
    expect lines[26..].join("\n") == """
        24  Violet/Brown   3,24
        25  Violet/Slate   DEAD

      bundle 2 (White/Orange)
        26  White/Blue     DEAD
        27  White/Orange   PG1,9
      """
  })
}

test "show tells damaged pairs from dead ones" with scenarios {
  with_tool(() => {
    expect run_command("show --size 6 '7,1;bad,1;BAD,2;DEAD,1;DEAD,1'") == printed("""
      Label: 7,1-1;BAD,3;DEAD,2

      bundle 1 (White/Blue)
        1  White/Blue     7,1
        2  White/Orange   BAD
        3  White/Green    BAD
        4  White/Brown    BAD
        5  White/Slate    DEAD
        6  Red/Blue       DEAD
      """)
  })
}

test "splice writes the new label and a pair-by-pair work list" with scenarios {
  with_tool(() => {
    expect run_command("splice {spec_cable} 'move 25-26 to 51' 'cut 100' 'connect 8,1 to 75'")
      == printed("""
        Old label: 12,101-150;DEAD,25;7,1-25
        New label: 12,101-124;DEAD,2;12,127-150;12,125-126;DEAD,22;8,1-1;7,1-24;DEAD,1

        Work list, in order:
        1. Move 12,125
             from pair 25: bundle 1 (White/Blue), wires Violet/Slate
             to   pair 51: bundle 3 (White/Green), wires White/Blue
        2. Move 12,126
             from pair 26: bundle 2 (White/Orange), wires White/Blue
             to   pair 52: bundle 3 (White/Green), wires White/Orange
        3. Cut 7,25 dead
             from pair 100: bundle 4 (White/Brown), wires Violet/Slate
        4. Connect 8,1
             to   pair 75: bundle 3 (White/Green), wires Violet/Slate
        """)
  })
}

test "lines that move up into their own span go highest first, and free a pair" with scenarios {
  with_tool(() => {
    wanted = "'move 1-3 to 2-4' 'connect 07,1 to 1'"
    expect run_command("splice --size 5 '7,2-4;DEAD,2' {wanted}") == printed("""
      Old label: 7,2-4;DEAD,2
      New label: 7,1-4;DEAD,1

      Work list, in order:
      1. Move 7,4
           from pair 3: bundle 1 (White/Blue), wires White/Green
           to   pair 4: bundle 1 (White/Blue), wires White/Brown
      2. Move 7,3
           from pair 2: bundle 1 (White/Blue), wires White/Orange
           to   pair 3: bundle 1 (White/Blue), wires White/Green
      3. Move 7,2
           from pair 1: bundle 1 (White/Blue), wires White/Blue
           to   pair 2: bundle 1 (White/Blue), wires White/Orange
      4. Connect 7,1
           to   pair 1: bundle 1 (White/Blue), wires White/Blue
      """)
  })
}

test "every kind of step names its super-bundles" with scenarios {
  with_tool(() => {
    wanted = "'move 600-601 to 3000' 'cut 1' 'connect 8,1 to 1201'"
    expect run_command("splice --size 3600 '7,1-1200;DEAD,2400' {wanted}") == printed("""
      Old label: 7,1-1200;DEAD,2400
      New label: DEAD,1;7,2-599;DEAD,2;7,602-1200;8,1-1;DEAD,1798;7,600-601;DEAD,599

      Work list, in order:
      1. Move 7,600
           from pair 600: super-bundle 1 (White), bundle 24 (Violet/Brown), wires Violet/Slate
           to   pair 3000: super-bundle 5 (Violet), bundle 120 (Violet/Brown), wires Violet/Slate
      2. Move 7,601
           from pair 601: super-bundle 2 (Red), bundle 25 (White/Blue), wires White/Blue
           to   pair 3001: super-bundle 6 (color not in the table), bundle 121 (White/Blue), wires White/Blue
      3. Cut 7,1 dead
           from pair 1: super-bundle 1 (White), bundle 1 (White/Blue), wires White/Blue
      4. Connect 8,1
           to   pair 1201: super-bundle 3 (Black), bundle 49 (White/Blue), wires White/Blue
      """)
  })
}

test "if any change is refused, no label or work is printed" with scenarios {
  (change, reason) = each(
    ("move 10-12 to 74", "pair 76 is in use by 7,1"),
    ("move 50-51 to 60", "pair 51 is dead"),
    ("connect 7,25-26 to 51", "7,25 is already on pair 100"),
    ("cut 100-101", "the cable ends at pair 100"),
    ("clear 50-51", "pair 50 isn't BAD"),
    ("repair 10 101", "the cable ends at pair 100"),
    ("repair 12,101", "this cable doesn't carry feeder pair 12,101"),
  )

  with_tool(() => {
    expect run_command("splice {spec_cable} 'cut 1' '{change}'")
      == failed(1, "change 2, \"{change}\": {reason}")
  })
}

test "a damaged pair can't be given a line, cut or moved" with scenarios {
  change = each(
    "move 1-2 to 3",
    "move 6 to 4",
    "connect 9,1-2 to 3",
    "cut 4",
    "move 4 to 3",
    "move 4 to 4",
  )
  with_tool(() => {
    expect run_command("splice --size 6 '7,1-2;DEAD,1;BAD,2;8,1' '{change}'")
      == failed(1, "change 1, \"{change}\": pair 4 is damaged")
  })
}

test "a pair that's been cleared can be used" with scenarios {
  with_tool(() => {
    expect run_command("splice --size 4 '7,1;BAD,3' 'clear 2-3' 'move 1 to 3'") == printed("""
      Old label: 7,1-1;BAD,3
      New label: DEAD,2;7,1-1;BAD,1

      Work list, in order:
      1. Remove the damage tag
           at   pair 2: bundle 1 (White/Blue), wires White/Orange
      2. Remove the damage tag
           at   pair 3: bundle 1 (White/Blue), wires White/Green
      3. Move 7,1
           from pair 1: bundle 1 (White/Blue), wires White/Blue
           to   pair 3: bundle 1 (White/Blue), wires White/Green
      """)
  })
}

test "splice needs changes that it can read" with scenarios {
  with_tool(() => {
    expect run_command("splice {spec_cable} 'move 1-2 to 51-53'") == failed(
      2,
      "can't read the change \"move 1-2 to 51-53\": the two ranges aren't the same length",
    )
    expect run_command("splice {spec_cable} 'cut 0'")
      == failed(2, "can't read the change \"cut 0\": a pair's number is a whole number from 1 up")
    expect run_command("splice {spec_cable}").exit_code == 2
  })
}

test "a label that breaks a rule is refused" with scenarios {
  with_tool(() => {
    expect run_command("show --size 100 12,101-150")
      == failed(2, "the label's runs add up to 50, but the cable's size is 100")
    expect run_command("show --size 101 '12,101-150;DEAD,25;7,1-25'")
      == failed(2, "the label's runs add up to 100, but the cable's size is 101")
    expect run_command("find --size 10 '7,1-5;7,5-9' 7,1")
      == failed(2, "the label has feeder pair 7,5 twice")
    expect run_command("find --size 10 '7,1-5;DEAD,1;07,5-8' 7,1")
      == failed(2, "the label has feeder pair 7,5 twice")
    expect run_command("show --size 10 '7,1-5;DEAD'") == failed(
      2,
      "run 2 of the label, \"DEAD\": expected FEEDER,FIRST-LAST or DEAD,COUNT or BAD,COUNT",
    )
    expect run_command("show 7,1-5").exit_code == 2
    expect run_command("show --size 0 7,1-5").exit_code == 2
  })
}

test "help lists the options and the commands" with scenarios {
  asking = each("--help", "-h", "help")
  with_tool(() => {
    expect run_command(asking) == printed("""
      usage: paircount [options] COMMAND
      Decodes and rewrites a telephone cable's count label, such as '12,101-150;DEAD,25;7,1-25'.
        -s, --size PAIRS        how many pairs the cable has (at least 1) (required)
        -c, --colors FILE       a color table to use in place of the standard 25-pair code
        find LABEL FEEDER-PAIR  say where a feeder pair, such as 12,117, is
        show LABEL              list every pair's colors and what it carries
        splice LABEL CHANGE...  write the new label and work list for 'move 10-12 to 51', 'cut 9', 'connect 7,26-28 to 60',
                                'repair 10-12 40 7,3-4', 'clear 10-12' or 'recount 12,101-150 as 14,1-50'
        -h, --help
      """)
  })
}

test "a reader that goes away ends the tool with 141" with scenarios {
  with_tool(() => {
    process = start_command("show {spec_cable}")
    process.close_output()
    expect process.wait_for_exit(1m) == 141
  })
}
