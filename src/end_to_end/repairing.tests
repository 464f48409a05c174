// Worked cases for the repair change.
import server/scenarios { run_command }
import ../testing/tool { failed, printed, spare_refusal, spec_cable, with_tool }

test "repair moves lines to spares, and tags the pairs that they leave" with scenarios {
  with_tool(() => {
    cable = "--size 100 '12,101-150;DEAD,25;7,1-25'"
    expect run_command("splice {cable} 'repair 10-12'") == printed("""
      Old label: 12,101-150;DEAD,25;7,1-25
      New label: 12,101-109;BAD,3;12,113-150;12,110-112;DEAD,22;7,1-25

      Work list, in order:
      1. Move 12,110
           from pair 10: bundle 1 (White/Blue), wires Red/Slate
           to   pair 51: bundle 3 (White/Green), wires White/Blue
      2. Move 12,111
           from pair 11: bundle 1 (White/Blue), wires Black/Blue
           to   pair 52: bundle 3 (White/Green), wires White/Orange
      3. Move 12,112
           from pair 12: bundle 1 (White/Blue), wires Black/Orange
           to   pair 53: bundle 3 (White/Green), wires White/Green
      4. Tag as damaged
           at   pair 10: bundle 1 (White/Blue), wires Red/Slate
      5. Tag as damaged
           at   pair 11: bundle 1 (White/Blue), wires Black/Blue
      6. Tag as damaged
           at   pair 12: bundle 1 (White/Blue), wires Black/Orange
      """)
  })
}

test "a group takes the lower of two places that are as near" with scenarios {
  with_tool(() => {
    cable = "--size 11 'DEAD,2;5,1-1;DEAD,1;7,1-4;DEAD,3'"
    expect run_command("splice {cable} 'repair 6 5'") == printed("""
      Old label: DEAD,2;5,1-1;DEAD,1;7,1-4;DEAD,3
      New label: 7,1-2;5,1-1;DEAD,1;BAD,2;7,3-4;DEAD,3

      Work list, in order:
      1. Move 7,1
           from pair 5: bundle 1 (White/Blue), wires White/Slate
           to   pair 1: bundle 1 (White/Blue), wires White/Blue
      2. Move 7,2
           from pair 6: bundle 1 (White/Blue), wires Red/Blue
           to   pair 2: bundle 1 (White/Blue), wires White/Orange
      3. Tag as damaged
           at   pair 5: bundle 1 (White/Blue), wires White/Slate
      4. Tag as damaged
           at   pair 6: bundle 1 (White/Blue), wires Red/Blue
      """)
  })
}

test "groups are placed one at a time, singly if need be" with scenarios {
  with_tool(() => {
    cable = "--size 12 'DEAD,1;7,1-4;12,1-2;DEAD,2;5,1-1;DEAD,2'"
    expect run_command("splice {cable} 'repair 3-6'") == printed("""
      Old label: DEAD,1;7,1-4;12,1-2;DEAD,2;5,1-1;DEAD,2
      New label: 7,2-2;7,1-1;BAD,4;12,2-2;7,3-4;5,1-1;12,1-1;DEAD,1

      Work list, in order:
      1. Move 7,2
           from pair 3: bundle 1 (White/Blue), wires White/Green
           to   pair 1: bundle 1 (White/Blue), wires White/Blue
      2. Move 7,3
           from pair 4: bundle 1 (White/Blue), wires White/Brown
           to   pair 8: bundle 1 (White/Blue), wires Red/Green
      3. Move 7,4
           from pair 5: bundle 1 (White/Blue), wires White/Slate
           to   pair 9: bundle 1 (White/Blue), wires Red/Brown
      4. Move 12,1
           from pair 6: bundle 1 (White/Blue), wires Red/Blue
           to   pair 11: bundle 1 (White/Blue), wires Black/Blue
      5. Tag as damaged
           at   pair 3: bundle 1 (White/Blue), wires White/Green
      6. Tag as damaged
           at   pair 4: bundle 1 (White/Blue), wires White/Brown
      7. Tag as damaged
           at   pair 5: bundle 1 (White/Blue), wires White/Slate
      8. Tag as damaged
           at   pair 6: bundle 1 (White/Blue), wires Red/Blue
      """)
  })
}

test "a repair's items may overlap, and name lines and DEAD or BAD pairs" with scenarios {
  with_tool(() => {
    cable = "--size 100 '12,101-109;BAD,3;12,113-150;12,110-112;DEAD,22;7,1-25'"
    expect run_command("splice {cable} 'repair 7,1 12,111 54 10 52'") == printed("""
      Old label: 12,101-109;BAD,3;12,113-150;12,110-112;DEAD,22;7,1-25
      New label: 12,101-109;BAD,3;12,113-150;12,110-110;BAD,1;12,112-112;BAD,1;12,111-111;DEAD,19;7,1-1;BAD,1;7,2-25

      Work list, in order:
      1. Move 12,111
           from pair 52: bundle 3 (White/Green), wires White/Orange
           to   pair 55: bundle 3 (White/Green), wires White/Slate
      2. Move 7,1
           from pair 76: bundle 4 (White/Brown), wires White/Blue
           to   pair 75: bundle 3 (White/Green), wires Violet/Slate
      3. Tag as damaged
           at   pair 52: bundle 3 (White/Green), wires White/Orange
      4. Tag as damaged
           at   pair 54: bundle 3 (White/Green), wires White/Brown
      5. Tag as damaged
           at   pair 76: bundle 4 (White/Brown), wires White/Blue
      """)
  })
}

test "a repair finds a line where the earlier changes left it" with scenarios {
  with_tool(() => {
    cable = "--size 7 '7,1-1;BAD,2;7,4-5;7,2-3'"
    expect run_command("splice {cable} 'clear 2-3' 'move 6-7 to 2' 'repair 7,5'") == printed("""
      Old label: 7,1-1;BAD,2;7,4-5;7,2-3
      New label: 7,1-4;BAD,1;7,5-5;DEAD,1

      Work list, in order:
      1. Remove the damage tag
           at   pair 2: bundle 1 (White/Blue), wires White/Orange
      2. Remove the damage tag
           at   pair 3: bundle 1 (White/Blue), wires White/Green
      3. Move 7,2
           from pair 6: bundle 1 (White/Blue), wires Red/Blue
           to   pair 2: bundle 1 (White/Blue), wires White/Orange
      4. Move 7,3
           from pair 7: bundle 1 (White/Blue), wires Red/Orange
           to   pair 3: bundle 1 (White/Blue), wires White/Green
      5. Move 7,5
           from pair 5: bundle 1 (White/Blue), wires White/Slate
           to   pair 6: bundle 1 (White/Blue), wires Red/Blue
      6. Tag as damaged
           at   pair 5: bundle 1 (White/Blue), wires White/Slate
      """)
  })
}

test "a repair may take a pair that was just cut as a spare" with scenarios {
  with_tool(() => {
    expect run_command("splice {spec_cable} 'cut 10' 'repair 11'") == printed("""
      Old label: 12,101-150;DEAD,25;7,1-25
      New label: 12,101-109;12,111-111;BAD,1;12,112-150;DEAD,25;7,1-25

      Work list, in order:
      1. Cut 12,110 dead
           from pair 10: bundle 1 (White/Blue), wires Red/Slate
      2. Move 12,111
           from pair 11: bundle 1 (White/Blue), wires Black/Blue
           to   pair 10: bundle 1 (White/Blue), wires Red/Slate
      3. Tag as damaged
           at   pair 11: bundle 1 (White/Blue), wires Black/Blue
      """)
  })
}

test "a repair may take a pair that was tagged and then cleared as a spare" with scenarios {
  with_tool(() => {
    wanted = "'repair 1' 'clear 1' 'repair 2'"
    expect run_command("splice --size 4 '7,1-2;DEAD,2' {wanted}") == printed("""
      Old label: 7,1-2;DEAD,2
      New label: 7,2-2;BAD,1;7,1-1;DEAD,1

      Work list, in order:
      1. Move 7,1
           from pair 1: bundle 1 (White/Blue), wires White/Blue
           to   pair 3: bundle 1 (White/Blue), wires White/Green
      2. Tag as damaged
           at   pair 1: bundle 1 (White/Blue), wires White/Blue
      3. Remove the damage tag
           at   pair 1: bundle 1 (White/Blue), wires White/Blue
      4. Move 7,2
           from pair 2: bundle 1 (White/Blue), wires White/Orange
           to   pair 1: bundle 1 (White/Blue), wires White/Blue
      5. Tag as damaged
           at   pair 2: bundle 1 (White/Blue), wires White/Orange
      """)
  })
}

test "a repair of pairs that are BAD already has no steps" with scenarios {
  with_tool(() => {
    expect run_command("splice --size 3 '7,1;BAD,2' 'repair 2-3'")
      == printed("Old label: 7,1-1;BAD,2\nNew label: 7,1-1;BAD,2\n\nWork list, in order:")
  })
}

test "a repair with too few spares says how many it needs and has" with scenarios {
  with_tool(() => {
    expect run_command("splice --size 9 '7,1-3;DEAD,2;BAD,4' 'repair 2-4'")
      == failed(1, "change 1, \"repair 2-4\": the repair needs 2 spares, but has 1")
    expect run_command("splice --size 9 '7,1-3;DEAD,2;BAD,4' 'repair 3-5'")
      == failed(1, "change 1, \"repair 3-5\": the repair needs 1 spare, but has 0")
  })
}

test "a later change can't use a pair that a repair has tagged" with scenarios {
  with_tool(() => {
    expect run_command("splice {spec_cable} 'repair 10' 'move 20 to 10'")
      == failed(1, "change 2, \"move 20 to 10\": pair 10 is damaged")
  })
}

test "a repair can't name a pair that an earlier one took as a spare" with scenarios {
  (earlier, number, later) = each(
    ("'repair 12,110'", 2, "repair 12,109-111"),
    ("'repair 10'", 2, "repair 51"),
    ("'repair 10' 'move 51 to 60'", 3, "repair 50-52"),
    ("'repair 10' 'cut 51' 'connect 8,1 to 51'", 4, "repair 8,1"),
    ("'repair 10' 'recount 12,101-150 as 14,1'", 3, "repair 14,10"),
    ("'repair 76' 'repair 10-11'", 3, "repair 75 52 51"),
  )

  with_tool(() => {
    expect run_command("splice {spec_cable} {earlier} '{later}'")
      == spare_refusal(number, later, 51)
  })
}

test "a repair's other refusals come before one for a taken spare" with scenarios {
  (change, reason) = each(
    ("repair 51 101", "the cable ends at pair 100"),
    ("repair 51 8,1", "this cable doesn't carry feeder pair 8,1"),
    ("repair 51-75", "the repair needs 1 spare, but has 0"),
  )

  with_tool(() => {
    expect run_command("splice {spec_cable} 'repair 10' '{change}'")
      == failed(1, "change 2, \"{change}\": {reason}")
  })
}

test "a repair may name a pair that's been tagged, or that a move filled" with scenarios {
  with_tool(() => {
    wanted = "'repair 10' 'repair 10' 'move 20 to 60' 'repair 12,120'"
    expect run_command("splice {spec_cable} {wanted}") == printed("""
      Old label: 12,101-150;DEAD,25;7,1-25
      New label: 12,101-109;BAD,1;12,111-119;DEAD,1;12,121-150;12,110-110;DEAD,7;12,120-120;BAD,1;DEAD,15;7,1-25

      Work list, in order:
      1. Move 12,110
           from pair 10: bundle 1 (White/Blue), wires Red/Slate
           to   pair 51: bundle 3 (White/Green), wires White/Blue
      2. Tag as damaged
           at   pair 10: bundle 1 (White/Blue), wires Red/Slate
      3. Move 12,120
           from pair 20: bundle 1 (White/Blue), wires Yellow/Slate
           to   pair 60: bundle 3 (White/Green), wires Red/Slate
      4. Move 12,120
           from pair 60: bundle 3 (White/Green), wires Red/Slate
           to   pair 59: bundle 3 (White/Green), wires Red/Brown
      5. Tag as damaged
           at   pair 60: bundle 3 (White/Green), wires Red/Slate
      """)
  })
}
