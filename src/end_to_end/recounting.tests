// Worked cases for the recount change.
import server/scenarios { run_command }
import ../testing/tool { failed, printed, spec_cable, with_tool }
import ../wording

test "recount renames a range of lines in one step" with scenarios {
  with_tool(() => {
    expect run_command("splice {spec_cable} 'recount 12,101-150 as 14,1-50'") == printed("""
      Old label: 12,101-150;DEAD,25;7,1-25
      New label: 14,1-50;DEAD,25;7,1-25

      Work list, in order:
      1. Recount 12,101-150 as 14,1-50
      """)
  })
}

test "a recount finds lines that repairs have scattered" with scenarios {
  with_tool(() => {
    cable = "--size 100 '12,101-109;BAD,3;12,113-150;12,110-112;DEAD,22;7,1-25'"
    expect run_command("splice {cable} 'recount 012,111-125 as pg4,11'") == printed("""
      Old label: 12,101-109;BAD,3;12,113-150;12,110-112;DEAD,22;7,1-25
      New label: 12,101-109;BAD,3;PG4,13-25;12,126-150;12,110-110;PG4,11-12;DEAD,22;7,1-25

      Work list, in order:
      1. Recount 12,111-125 as PG4,11-25
      """)
  })
}

test "a recount skips the pairs that the cable doesn't carry, and their new numbers"
    with scenarios {
  with_tool(() => {
    cable = "--size 10 '12,103-105;DEAD,1;12,107-110;7,1-2'"
    expect run_command("splice {cable} 'recount 12,101-200 as 14,1-100'") == printed("""
      Old label: 12,103-105;DEAD,1;12,107-110;7,1-2
      New label: 14,3-5;DEAD,1;14,7-10;7,1-2

      Work list, in order:
      1. Recount 12,101-200 as 14,1-100
      """)
  })
}

test "recounts may stay on one feeder, and their runs merge" with scenarios {
  with_tool(() => {
    cable = "--size 51 '7,1-25;7,51-75;12,5-5'"
    wanted = "'recount 7,51-75 as 7,26' 'recount 12,5 as 7,51'"
    expect run_command("splice {cable} {wanted}") == printed("""
      Old label: 7,1-25;7,51-75;12,5-5
      New label: 7,1-51

      Work list, in order:
      1. Recount 7,51-75 as 7,26-50
      2. Recount 12,5-5 as 7,51-51
      """)
  })
}

test "a recount whose ranges overlap shifts the numbers again if it's repeated" with scenarios {
  with_tool(() => {
    recount = "'recount 7,1-100 as 7,26'"
    expect run_command("splice --size 25 7,1-25 {recount} {recount}") == printed("""
      Old label: 7,1-25
      New label: 7,51-75

      Work list, in order:
      1. Recount 7,1-100 as 7,26-125
      2. Recount 7,1-100 as 7,26-125
      """)
  })
}

test "later changes know recounted lines by their new names" with scenarios {
  with_tool(() => {
    wanted = "'cut 50' 'recount 12,101-150 as 14,1' 'repair 14,10'"
    expect run_command("splice {spec_cable} {wanted}") == printed("""
      Old label: 12,101-150;DEAD,25;7,1-25
      New label: 14,1-9;BAD,1;14,11-49;14,10-10;DEAD,25;7,1-25

      Work list, in order:
      1. Cut 12,150 dead
           from pair 50: bundle 2 (White/Orange), wires Violet/Slate
      2. Recount 12,101-150 as 14,1-50
      3. Move 14,10
           from pair 10: bundle 1 (White/Blue), wires Red/Slate
           to   pair 50: bundle 2 (White/Orange), wires Violet/Slate
      4. Tag as damaged
           at   pair 10: bundle 1 (White/Blue), wires Red/Slate
      """)
  })
}

test "a recount has to rename a line, and can't give two lines one name" with scenarios {
  (change, reason) = each(
    ("recount 12,1-100 as 14,1", "this cable doesn't carry any of 12,1-100"),
    ("recount 9,1 as 9,1", "this cable doesn't carry any of 9,1-1"),
    ("recount 12,101-150 as 012,101", "the old and new ranges are the same"),
    ("recount 12,101-150 as 7,25", "7,25 is already on pair 100"),
    ("recount 12,101-149 as 12,102", "12,150 is already on pair 50"),
  )

  with_tool(() => {
    expect run_command("splice {spec_cable} '{change}'")
      == failed(1, "change 1, \"{change}\": {reason}")
  })
}

test "a recount's wording is checked before the cable is" with scenarios {
  not_a_change = wording.Mistake.not_a_change.advice
  too_high = "the new range would end at a number that's too large"
  (change, advice) = each(
    ("recount 12,101-150 as 14,1-49", "the two ranges aren't the same length"),
    ("recount 7,1-25 as DEAD,1", not_a_change),
    ("recount 7,25-26 as 14,{Int.max_value()}", too_high),
    ("recount 9,1-2 as 14,{Int.max_value()}", too_high),
  )

  with_tool(() => {
    expect run_command("splice {spec_cable} '{change}'")
      == failed(2, "can't read the change \"{change}\": {advice}")
  })
}
