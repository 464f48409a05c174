// These tests run the real main on a simulated machine.
import server/scenarios { CommandResult, run_command, start_command }
import ./testing/tool { failed, printed, spare_refusal, spec_cable, too_few_colors, with_tool }

test "find says which bundle and colors carry a feeder pair" with scenarios {
  with_tool(() => {
    expect run_command("find {spec_cable} 12,117")
      == printed("12,117 is on pair 17: bundle 1 (White/Blue), wires Yellow/Orange")
    expect run_command("find {spec_cable} 07,25")
      == printed("7,25 is on pair 100: bundle 4 (White/Brown), wires Violet/Slate")
    expect run_command("find {spec_cable} 7,26")
      == failed(1, "this cable doesn't carry feeder pair 7,26")
  })
}

test "find names the super-bundle in a cable of more than 600 pairs" with scenarios {
  (size, pair, wraps) = each(
    (600, 1, "bundle 1"),
    (601, 1, "super-bundle 1 (White), bundle 1"),
    (601, 601, "super-bundle 2 (Red), bundle 25"),
    (4200, 1201, "super-bundle 3 (Black), bundle 49"),
    (4200, 1801, "super-bundle 4 (Yellow), bundle 73"),
    (4200, 2401, "super-bundle 5 (Violet), bundle 97"),
    (4200, 3001, "super-bundle 6 (color not in the table), bundle 121"),
    (4200, 3601, "super-bundle 7 (color not in the table), bundle 145"),
  )

  with_tool(() => {
    expect run_command("find --size {size} 7,1-{size} 7,{pair}")
      == printed("7,{pair} is on pair {pair}: {wraps} (White/Blue), wires White/Blue")
  })
}

test "find counts past dead pairs, and knows a feeder's name in any case" with scenarios {
  with_tool(() => {
    wraps = "super-bundle 6 (color not in the table), bundle 121 (White/Blue)"
    expect run_command("find --size 3600 '5,1-1200;DEAD,1799;PG9,1-601' pg9,2")
      == printed("PG9,2 is on pair 3001: {wraps}, wires White/Blue")
  })
}

test "find takes just one live pair" with scenarios {
  wanted = each("12", "12,0", "12,101-102", "DEAD,1", "BAD,1")
  with_tool(() => {
    expect run_command("find {spec_cable} {wanted}")
      == failed(2, "expected one feeder pair, such as 12,117, but got \"{wanted}\"")
  })
}

test "show lists every pair under its bundle" with scenarios {
  with_tool(() => {
    lines = run_command("show --size 27 '3,1-20;3,21-24;DEAD,2;pg1,9'").stdout
      .lines()
      .map(line => "{line}")
    expect lines.size == 32
    expect lines[..4].join("\n") == """
      Label: 3,1-24;DEAD,2;PG1,9-9

      bundle 1 (White/Blue)
         1  White/Blue     3,1
      """
    expect lines[26..].join("\n") == """
        24  Violet/Brown   3,24
        25  Violet/Slate   DEAD

      bundle 2 (White/Orange)
        26  White/Blue     DEAD
        27  White/Orange   PG1,9
      """
  })
}

test "show tells damaged pairs from dead ones" with scenarios {
  with_tool(() => {
    expect run_command("show --size 6 '7,1;bad,1;BAD,2;DEAD,1;DEAD,1'") == printed("""
      Label: 7,1-1;BAD,3;DEAD,2

      bundle 1 (White/Blue)
        1  White/Blue     7,1
        2  White/Orange   BAD
        3  White/Green    BAD
        4  White/Brown    BAD
        5  White/Slate    DEAD
        6  Red/Blue       DEAD
      """)
  })
}

test "splice writes the new label and a pair-by-pair work list" with scenarios {
  with_tool(() => {
    expect run_command("splice {spec_cable} 'move 25-26 to 51' 'cut 100' 'connect 8,1 to 75'")
      == printed("""
        Old label: 12,101-150;DEAD,25;7,1-25
        New label: 12,101-124;DEAD,2;12,127-150;12,125-126;DEAD,22;8,1-1;7,1-24;DEAD,1

        Work list, in order:
        1. Move 12,125
             from pair 25: bundle 1 (White/Blue), wires Violet/Slate
             to   pair 51: bundle 3 (White/Green), wires White/Blue
        2. Move 12,126
             from pair 26: bundle 2 (White/Orange), wires White/Blue
             to   pair 52: bundle 3 (White/Green), wires White/Orange
        3. Cut 7,25 dead
             from pair 100: bundle 4 (White/Brown), wires Violet/Slate
        4. Connect 8,1
             to   pair 75: bundle 3 (White/Green), wires Violet/Slate
        """)
  })
}

test "lines that move up into their own span go highest first, and free a pair" with scenarios {
  with_tool(() => {
    wanted = "'move 1-3 to 2-4' 'connect 07,1 to 1'"
    expect run_command("splice --size 5 '7,2-4;DEAD,2' {wanted}") == printed("""
      Old label: 7,2-4;DEAD,2
      New label: 7,1-4;DEAD,1

      Work list, in order:
      1. Move 7,4
           from pair 3: bundle 1 (White/Blue), wires White/Green
           to   pair 4: bundle 1 (White/Blue), wires White/Brown
      2. Move 7,3
           from pair 2: bundle 1 (White/Blue), wires White/Orange
           to   pair 3: bundle 1 (White/Blue), wires White/Green
      3. Move 7,2
           from pair 1: bundle 1 (White/Blue), wires White/Blue
           to   pair 2: bundle 1 (White/Blue), wires White/Orange
      4. Connect 7,1
           to   pair 1: bundle 1 (White/Blue), wires White/Blue
      """)
  })
}

test "every kind of step names its super-bundles" with scenarios {
  with_tool(() => {
    wanted = "'move 600-601 to 3000' 'cut 1' 'connect 8,1 to 1201'"
    expect run_command("splice --size 3600 '7,1-1200;DEAD,2400' {wanted}") == printed("""
      Old label: 7,1-1200;DEAD,2400
      New label: DEAD,1;7,2-599;DEAD,2;7,602-1200;8,1-1;DEAD,1798;7,600-601;DEAD,599

      Work list, in order:
      1. Move 7,600
           from pair 600: super-bundle 1 (White), bundle 24 (Violet/Brown), wires Violet/Slate
           to   pair 3000: super-bundle 5 (Violet), bundle 120 (Violet/Brown), wires Violet/Slate
      2. Move 7,601
           from pair 601: super-bundle 2 (Red), bundle 25 (White/Blue), wires White/Blue
           to   pair 3001: super-bundle 6 (color not in the table), bundle 121 (White/Blue), wires White/Blue
      3. Cut 7,1 dead
           from pair 1: super-bundle 1 (White), bundle 1 (White/Blue), wires White/Blue
      4. Connect 8,1
           to   pair 1201: super-bundle 3 (Black), bundle 49 (White/Blue), wires White/Blue
      """)
  })
}

test "if any change is refused, no label or work is printed" with scenarios {
  (change, reason) = each(
    ("move 10-12 to 74", "pair 76 is in use by 7,1"),
    ("move 50-51 to 60", "pair 51 is dead"),
    ("connect 7,25-26 to 51", "7,25 is already on pair 100"),
    ("cut 100-101", "the cable ends at pair 100"),
    ("clear 50-51", "pair 50 isn't BAD"),
    ("repair 10 101", "the cable ends at pair 100"),
    ("repair 12,101", "this cable doesn't carry feeder pair 12,101"),
  )

  with_tool(() => {
    expect run_command("splice {spec_cable} 'cut 1' '{change}'")
      == failed(1, "change 2, \"{change}\": {reason}")
  })
}

test "a damaged pair can't be given a line, cut or moved" with scenarios {
  change = each(
    "move 1-2 to 3",
    "move 6 to 4",
    "connect 9,1-2 to 3",
    "cut 4",
    "move 4 to 3",
    "move 4 to 4",
  )
  with_tool(() => {
    expect run_command("splice --size 6 '7,1-2;DEAD,1;BAD,2;8,1' '{change}'")
      == failed(1, "change 1, \"{change}\": pair 4 is damaged")
  })
}

test "a pair that's been cleared can be used" with scenarios {
  with_tool(() => {
    expect run_command("splice --size 4 '7,1;BAD,3' 'clear 2-3' 'move 1 to 3'") == printed("""
      Old label: 7,1-1;BAD,3
      New label: DEAD,2;7,1-1;BAD,1

      Work list, in order:
      1. Remove the damage tag
           at   pair 2: bundle 1 (White/Blue), wires White/Orange
      2. Remove the damage tag
           at   pair 3: bundle 1 (White/Blue), wires White/Green
      3. Move 7,1
           from pair 1: bundle 1 (White/Blue), wires White/Blue
           to   pair 3: bundle 1 (White/Blue), wires White/Green
      """)
  })
}

test "repair moves lines to spares, and tags the pairs that they leave" with scenarios {
  with_tool(() => {
    cable = "--size 100 '12,101-150;DEAD,25;7,1-25'"
    expect run_command("splice {cable} 'repair 10-12'") == printed("""
      Old label: 12,101-150;DEAD,25;7,1-25
      New label: 12,101-109;BAD,3;12,113-150;12,110-112;DEAD,22;7,1-25

      Work list, in order:
      1. Move 12,110
           from pair 10: bundle 1 (White/Blue), wires Red/Slate
           to   pair 51: bundle 3 (White/Green), wires White/Blue
      2. Move 12,111
           from pair 11: bundle 1 (White/Blue), wires Black/Blue
           to   pair 52: bundle 3 (White/Green), wires White/Orange
      3. Move 12,112
           from pair 12: bundle 1 (White/Blue), wires Black/Orange
           to   pair 53: bundle 3 (White/Green), wires White/Green
      4. Tag as damaged
           at   pair 10: bundle 1 (White/Blue), wires Red/Slate
      5. Tag as damaged
           at   pair 11: bundle 1 (White/Blue), wires Black/Blue
      6. Tag as damaged
           at   pair 12: bundle 1 (White/Blue), wires Black/Orange
      """)
  })
}

test "a group takes the lower of two places that are as near" with scenarios {
  with_tool(() => {
    cable = "--size 11 'DEAD,2;5,1-1;DEAD,1;7,1-4;DEAD,3'"
    expect run_command("splice {cable} 'repair 6 5'") == printed("""
      Old label: DEAD,2;5,1-1;DEAD,1;7,1-4;DEAD,3
      New label: 7,1-2;5,1-1;DEAD,1;BAD,2;7,3-4;DEAD,3

      Work list, in order:
      1. Move 7,1
           from pair 5: bundle 1 (White/Blue), wires White/Slate
           to   pair 1: bundle 1 (White/Blue), wires White/Blue
      2. Move 7,2
           from pair 6: bundle 1 (White/Blue), wires Red/Blue
           to   pair 2: bundle 1 (White/Blue), wires White/Orange
      3. Tag as damaged
           at   pair 5: bundle 1 (White/Blue), wires White/Slate
      4. Tag as damaged
           at   pair 6: bundle 1 (White/Blue), wires Red/Blue
      """)
  })
}

test "groups are placed one at a time, singly if need be" with scenarios {
  with_tool(() => {
    cable = "--size 12 'DEAD,1;7,1-4;12,1-2;DEAD,2;5,1-1;DEAD,2'"
    expect run_command("splice {cable} 'repair 3-6'") == printed("""
      Old label: DEAD,1;7,1-4;12,1-2;DEAD,2;5,1-1;DEAD,2
      New label: 7,2-2;7,1-1;BAD,4;12,2-2;7,3-4;5,1-1;12,1-1;DEAD,1

      Work list, in order:
      1. Move 7,2
           from pair 3: bundle 1 (White/Blue), wires White/Green
           to   pair 1: bundle 1 (White/Blue), wires White/Blue
      2. Move 7,3
           from pair 4: bundle 1 (White/Blue), wires White/Brown
           to   pair 8: bundle 1 (White/Blue), wires Red/Green
      3. Move 7,4
           from pair 5: bundle 1 (White/Blue), wires White/Slate
           to   pair 9: bundle 1 (White/Blue), wires Red/Brown
      4. Move 12,1
           from pair 6: bundle 1 (White/Blue), wires Red/Blue
           to   pair 11: bundle 1 (White/Blue), wires Black/Blue
      5. Tag as damaged
           at   pair 3: bundle 1 (White/Blue), wires White/Green
      6. Tag as damaged
           at   pair 4: bundle 1 (White/Blue), wires White/Brown
      7. Tag as damaged
           at   pair 5: bundle 1 (White/Blue), wires White/Slate
      8. Tag as damaged
           at   pair 6: bundle 1 (White/Blue), wires Red/Blue
      """)
  })
}

test "a repair's items may overlap, and name lines and DEAD or BAD pairs" with scenarios {
  with_tool(() => {
    cable = "--size 100 '12,101-109;BAD,3;12,113-150;12,110-112;DEAD,22;7,1-25'"
    expect run_command("splice {cable} 'repair 7,1 12,111 54 10 52'") == printed("""
      Old label: 12,101-109;BAD,3;12,113-150;12,110-112;DEAD,22;7,1-25
      New label: 12,101-109;BAD,3;12,113-150;12,110-110;BAD,1;12,112-112;BAD,1;12,111-111;DEAD,19;7,1-1;BAD,1;7,2-25

      Work list, in order:
      1. Move 12,111
           from pair 52: bundle 3 (White/Green), wires White/Orange
           to   pair 55: bundle 3 (White/Green), wires White/Slate
      2. Move 7,1
           from pair 76: bundle 4 (White/Brown), wires White/Blue
           to   pair 75: bundle 3 (White/Green), wires Violet/Slate
      3. Tag as damaged
           at   pair 52: bundle 3 (White/Green), wires White/Orange
      4. Tag as damaged
           at   pair 54: bundle 3 (White/Green), wires White/Brown
      5. Tag as damaged
           at   pair 76: bundle 4 (White/Brown), wires White/Blue
      """)
  })
}

test "a repair finds a line where the earlier changes left it" with scenarios {
  with_tool(() => {
    cable = "--size 7 '7,1-1;BAD,2;7,4-5;7,2-3'"
    expect run_command("splice {cable} 'clear 2-3' 'move 6-7 to 2' 'repair 7,5'") == printed("""
      Old label: 7,1-1;BAD,2;7,4-5;7,2-3
      New label: 7,1-4;BAD,1;7,5-5;DEAD,1

      Work list, in order:
      1. Remove the damage tag
           at   pair 2: bundle 1 (White/Blue), wires White/Orange
      2. Remove the damage tag
           at   pair 3: bundle 1 (White/Blue), wires White/Green
      3. Move 7,2
           from pair 6: bundle 1 (White/Blue), wires Red/Blue
           to   pair 2: bundle 1 (White/Blue), wires White/Orange
      4. Move 7,3
           from pair 7: bundle 1 (White/Blue), wires Red/Orange
           to   pair 3: bundle 1 (White/Blue), wires White/Green
      5. Move 7,5
           from pair 5: bundle 1 (White/Blue), wires White/Slate
           to   pair 6: bundle 1 (White/Blue), wires Red/Blue
      6. Tag as damaged
           at   pair 5: bundle 1 (White/Blue), wires White/Slate
      """)
  })
}

test "a repair may take a pair that was just cut as a spare" with scenarios {
  with_tool(() => {
    expect run_command("splice {spec_cable} 'cut 10' 'repair 11'") == printed("""
      Old label: 12,101-150;DEAD,25;7,1-25
      New label: 12,101-109;12,111-111;BAD,1;12,112-150;DEAD,25;7,1-25

      Work list, in order:
      1. Cut 12,110 dead
           from pair 10: bundle 1 (White/Blue), wires Red/Slate
      2. Move 12,111
           from pair 11: bundle 1 (White/Blue), wires Black/Blue
           to   pair 10: bundle 1 (White/Blue), wires Red/Slate
      3. Tag as damaged
           at   pair 11: bundle 1 (White/Blue), wires Black/Blue
      """)
  })
}

test "a repair may take a pair that was tagged and then cleared as a spare" with scenarios {
  with_tool(() => {
    wanted = "'repair 1' 'clear 1' 'repair 2'"
    expect run_command("splice --size 4 '7,1-2;DEAD,2' {wanted}") == printed("""
      Old label: 7,1-2;DEAD,2
      New label: 7,2-2;BAD,1;7,1-1;DEAD,1

      Work list, in order:
      1. Move 7,1
           from pair 1: bundle 1 (White/Blue), wires White/Blue
           to   pair 3: bundle 1 (White/Blue), wires White/Green
      2. Tag as damaged
           at   pair 1: bundle 1 (White/Blue), wires White/Blue
      3. Remove the damage tag
           at   pair 1: bundle 1 (White/Blue), wires White/Blue
      4. Move 7,2
           from pair 2: bundle 1 (White/Blue), wires White/Orange
           to   pair 1: bundle 1 (White/Blue), wires White/Blue
      5. Tag as damaged
           at   pair 2: bundle 1 (White/Blue), wires White/Orange
      """)
  })
}

test "a repair of pairs that are BAD already has no steps" with scenarios {
  with_tool(() => {
    expect run_command("splice --size 3 '7,1;BAD,2' 'repair 2-3'")
      == printed("Old label: 7,1-1;BAD,2\nNew label: 7,1-1;BAD,2\n\nWork list, in order:")
  })
}

test "a repair with too few spares says how many it needs and has" with scenarios {
  with_tool(() => {
    expect run_command("splice --size 9 '7,1-3;DEAD,2;BAD,4' 'repair 2-4'")
      == failed(1, "change 1, \"repair 2-4\": the repair needs 2 spares, but has 1")
    expect run_command("splice --size 9 '7,1-3;DEAD,2;BAD,4' 'repair 3-5'")
      == failed(1, "change 1, \"repair 3-5\": the repair needs 1 spare, but has 0")
  })
}

test "a later change can't use a pair that a repair has tagged" with scenarios {
  with_tool(() => {
    expect run_command("splice {spec_cable} 'repair 10' 'move 20 to 10'")
      == failed(1, "change 2, \"move 20 to 10\": pair 10 is damaged")
  })
}

test "a repair can't name a pair that an earlier one took as a spare" with scenarios {
  (earlier, number, later) = each(
    ("'repair 12,110'", 2, "repair 12,109-111"),
    ("'repair 10'", 2, "repair 51"),
    ("'repair 10' 'move 51 to 60'", 3, "repair 50-52"),
    ("'repair 10' 'cut 51' 'connect 8,1 to 51'", 4, "repair 8,1"),
    ("'repair 10' 'recount 12,101-150 as 14,1'", 3, "repair 14,10"),
    ("'repair 76' 'repair 10-11'", 3, "repair 75 52 51"),
  )

  with_tool(() => {
    expect run_command("splice {spec_cable} {earlier} '{later}'")
      == spare_refusal(number, later, 51)
  })
}

test "a repair's other refusals come before one for a taken spare" with scenarios {
  (change, reason) = each(
    ("repair 51 101", "the cable ends at pair 100"),
    ("repair 51 8,1", "this cable doesn't carry feeder pair 8,1"),
    ("repair 51-75", "the repair needs 1 spare, but has 0"),
  )

  with_tool(() => {
    expect run_command("splice {spec_cable} 'repair 10' '{change}'")
      == failed(1, "change 2, \"{change}\": {reason}")
  })
}

test "a repair may name a pair that's been tagged, or that a move filled" with scenarios {
  with_tool(() => {
    wanted = "'repair 10' 'repair 10' 'move 20 to 60' 'repair 12,120'"
    expect run_command("splice {spec_cable} {wanted}") == printed("""
      Old label: 12,101-150;DEAD,25;7,1-25
      New label: 12,101-109;BAD,1;12,111-119;DEAD,1;12,121-150;12,110-110;DEAD,7;12,120-120;BAD,1;DEAD,15;7,1-25

      Work list, in order:
      1. Move 12,110
           from pair 10: bundle 1 (White/Blue), wires Red/Slate
           to   pair 51: bundle 3 (White/Green), wires White/Blue
      2. Tag as damaged
           at   pair 10: bundle 1 (White/Blue), wires Red/Slate
      3. Move 12,120
           from pair 20: bundle 1 (White/Blue), wires Yellow/Slate
           to   pair 60: bundle 3 (White/Green), wires Red/Slate
      4. Move 12,120
           from pair 60: bundle 3 (White/Green), wires Red/Slate
           to   pair 59: bundle 3 (White/Green), wires Red/Brown
      5. Tag as damaged
           at   pair 60: bundle 3 (White/Green), wires Red/Slate
      """)
  })
}

test "recount renames a range of lines in one step" with scenarios {
  with_tool(() => {
    expect run_command("splice {spec_cable} 'recount 12,101-150 as 14,1-50'") == printed("""
      Old label: 12,101-150;DEAD,25;7,1-25
      New label: 14,1-50;DEAD,25;7,1-25

      Work list, in order:
      1. Recount 12,101-150 as 14,1-50
      """)
  })
}

test "a recount finds lines that repairs have scattered" with scenarios {
  with_tool(() => {
    cable = "--size 100 '12,101-109;BAD,3;12,113-150;12,110-112;DEAD,22;7,1-25'"
    expect run_command("splice {cable} 'recount 012,111-125 as pg4,11'") == printed("""
      Old label: 12,101-109;BAD,3;12,113-150;12,110-112;DEAD,22;7,1-25
      New label: 12,101-109;BAD,3;PG4,13-25;12,126-150;12,110-110;PG4,11-12;DEAD,22;7,1-25

      Work list, in order:
      1. Recount 12,111-125 as PG4,11-25
      """)
  })
}

test "a recount skips the pairs that the cable doesn't carry, and their new numbers"
    with scenarios {
  with_tool(() => {
    cable = "--size 10 '12,103-105;DEAD,1;12,107-110;7,1-2'"
    expect run_command("splice {cable} 'recount 12,101-200 as 14,1-100'") == printed("""
      Old label: 12,103-105;DEAD,1;12,107-110;7,1-2
      New label: 14,3-5;DEAD,1;14,7-10;7,1-2

      Work list, in order:
      1. Recount 12,101-200 as 14,1-100
      """)
  })
}

test "recounts may stay on one feeder, and their runs merge" with scenarios {
  with_tool(() => {
    cable = "--size 51 '7,1-25;7,51-75;12,5-5'"
    wanted = "'recount 7,51-75 as 7,26' 'recount 12,5 as 7,51'"
    expect run_command("splice {cable} {wanted}") == printed("""
      Old label: 7,1-25;7,51-75;12,5-5
      New label: 7,1-51

      Work list, in order:
      1. Recount 7,51-75 as 7,26-50
      2. Recount 12,5-5 as 7,51-51
      """)
  })
}

test "a recount whose ranges overlap shifts the numbers again if it's repeated" with scenarios {
  with_tool(() => {
    recount = "'recount 7,1-100 as 7,26'"
    expect run_command("splice --size 25 7,1-25 {recount} {recount}") == printed("""
      Old label: 7,1-25
      New label: 7,51-75

      Work list, in order:
      1. Recount 7,1-100 as 7,26-125
      2. Recount 7,1-100 as 7,26-125
      """)
  })
}

test "later changes know recounted lines by their new names" with scenarios {
  with_tool(() => {
    wanted = "'cut 50' 'recount 12,101-150 as 14,1' 'repair 14,10'"
    expect run_command("splice {spec_cable} {wanted}") == printed("""
      Old label: 12,101-150;DEAD,25;7,1-25
      New label: 14,1-9;BAD,1;14,11-49;14,10-10;DEAD,25;7,1-25

      Work list, in order:
      1. Cut 12,150 dead
           from pair 50: bundle 2 (White/Orange), wires Violet/Slate
      2. Recount 12,101-150 as 14,1-50
      3. Move 14,10
           from pair 10: bundle 1 (White/Blue), wires Red/Slate
           to   pair 50: bundle 2 (White/Orange), wires Violet/Slate
      4. Tag as damaged
           at   pair 10: bundle 1 (White/Blue), wires Red/Slate
      """)
  })
}

test "a recount has to rename a line, and can't give two lines one name" with scenarios {
  (change, reason) = each(
    ("recount 12,1-100 as 14,1", "this cable doesn't carry any of 12,1-100"),
    ("recount 9,1 as 9,1", "this cable doesn't carry any of 9,1-1"),
    ("recount 12,101-150 as 012,101", "the old and new ranges are the same"),
    ("recount 12,101-150 as 7,25", "7,25 is already on pair 100"),
    ("recount 12,101-149 as 12,102", "12,150 is already on pair 50"),
  )

  with_tool(() => {
    expect run_command("splice {spec_cable} '{change}'")
      == failed(1, "change 1, \"{change}\": {reason}")
  })
}

test "a recount's wording is checked before the cable is" with scenarios {
  not_a_change = changes.Mistake.not_a_change.advice
  too_high = "the new range would end at a number that's too large"
  (change, advice) = each(
    ("recount 12,101-150 as 14,1-49", "the two ranges aren't the same length"),
    ("recount 7,1-25 as DEAD,1", not_a_change),
    ("recount 7,25-26 as 14,{Int.max_value()}", too_high),
    ("recount 9,1-2 as 14,{Int.max_value()}", too_high),
  )

  with_tool(() => {
    expect run_command("splice {spec_cable} '{change}'")
      == failed(2, "can't read the change \"{change}\": {advice}")
  })
}

test "splice needs changes that it can read" with scenarios {
  with_tool(() => {
    expect run_command("splice {spec_cable} 'move 1-2 to 51-53'") == failed(
      2,
      "can't read the change \"move 1-2 to 51-53\": the two ranges aren't the same length",
    )
    expect run_command("splice {spec_cable} 'cut 0'")
      == failed(2, "can't read the change \"cut 0\": a pair's number is a whole number from 1 up")
    expect run_command("splice {spec_cable}").exit_code == 2
  })
}

test "a label that breaks a rule is refused" with scenarios {
  with_tool(() => {
    expect run_command("show --size 100 12,101-150")
      == failed(2, "the label's runs add up to 50, but the cable's size is 100")
    expect run_command("show --size 101 '12,101-150;DEAD,25;7,1-25'")
      == failed(2, "the label's runs add up to 100, but the cable's size is 101")
    expect run_command("find --size 10 '7,1-5;7,5-9' 7,1")
      == failed(2, "the label has feeder pair 7,5 twice")
    expect run_command("find --size 10 '7,1-5;DEAD,1;07,5-8' 7,1")
      == failed(2, "the label has feeder pair 7,5 twice")
    expect run_command("show --size 10 '7,1-5;DEAD'") == failed(
      2,
      "run 2 of the label, \"DEAD\": expected FEEDER,FIRST-LAST or DEAD,COUNT or BAD,COUNT",
    )
    expect run_command("show 7,1-5").exit_code == 2
    expect run_command("show --size 0 7,1-5").exit_code == 2
  })
}

test "help lists the options and the commands" with scenarios {
  asking = each("--help", "-h", "help")
  with_tool(() => {
    expect run_command(asking) == printed("""
      usage: paircount [options] COMMAND
      Decodes and rewrites a telephone cable's count label, such as '12,101-150;DEAD,25;7,1-25'.
        -s, --size PAIRS        how many pairs the cable has (at least 1) (required)
        -c, --colors FILE       a color table to use in place of the standard 25-pair code
        find LABEL FEEDER-PAIR  say where a feeder pair, such as 12,117, is
        show LABEL              list every pair's colors and what it carries
        splice LABEL CHANGE...  write the new label and work list for 'move 10-12 to 51', 'cut 9', 'connect 7,26-28 to 60',
                                'repair 10-12 40 7,3-4', 'clear 10-12' or 'recount 12,101-150 as 14,1-50'
        -h, --help
      """)
  })
}

test "a reader that goes away ends the tool with 141" with scenarios {
  with_tool(() => {
    process = start_command("show {spec_cable}")
    process.close_output()
    expect process.wait_for_exit(1m) == 141
  })
}
