// Running straight past doorways, and the shapes that can't be skipped.
import server/scenarios { CommandResult }
import /src/main { printed_by, refused, run_in, tape, with_tool }

pub fn lacks_returns(line_number: Int) -> CommandResult {
  refused(
    1,
    "in the room, line {line_number}: can't skip this wall: it has to lie between equally long "
      + "returns, with walls beyond them that head its way",
  )
}

test "the border runs straight past a doorway" with scenarios {
  with_tool(() => {
    outline = """
      east 1012
      south 115
      east 826 skip  # the door
      north 115
      east 2694
      north 3508
      west 4532
      south 3508
      """
    expect printed_by(run_in(outline, tape)) == """
      line 1: east 4320, gap 114, hooks at 200 400 600 840 1040 1240 1440 1640 1840 2080 2280 2480 2680 2880 3080 3280 3520 3720 3920
      line 2: no side
      line 3: no side
      line 4: no side
      line 5: no side
      line 6: north 3280, gap 106, hooks at 200 400 600 840 1040 1240 1440 1640 1840 2040 2240 2480 2680 2880
      line 7: west 4320, gap 114, hooks at 200 400 600 840 1040 1240 1440 1640 1840 2080 2280 2480 2680 2880 3080 3280 3520 3720 3920
      line 8: south 3280, gap 106, hooks at 200 400 600 840 1040 1240 1440 1640 1840 2040 2240 2480 2680 2880

      """
  })
}

test "one wall runs past two doorways, from the middle of the first" with scenarios {
  with_tool(() => {
    outline = """
      # In inches and clockwise from the middle of the first of two doorways.
      west 15
      north 4.5
      west 20.25
      south 4.5
      west 28 SKIP
      north 4.5
      west 12
      north 70.5
      east 108.75
      south 70.5
      west 18.5
      south 4.5
      west 15 skip
      """
    expect printed_by(run_in(outline, "--step 1.5 --margin 4.25", "hook")) == """
      line 2: no side
      line 3: no side
      line 4: west 99, gap 4.5, hooks at 6 12 18 25.5 31.5 37.5 43.5 49.5 55.5 61.5 67.5 75 81 87
      line 5: no side
      line 6: no side
      line 7: no side
      line 8: no side
      line 9: north 61.5, gap 4.875, hooks at 6 12 18 24 31.5 37.5 43.5 49.5
      line 10: east 99, gap 4.5, hooks at 6 12 18 25.5 31.5 37.5 43.5 49.5 55.5 61.5 67.5 75 81 87
      line 11: south 61.5, gap 4.875, hooks at 6 12 18 24 31.5 37.5 43.5 49.5
      line 12: no side
      line 13: no side

      """
  })
}

test "a slot that's one step wide may be skipped" with scenarios {
  with_tool(() => {
    outline = "east 14, south 3, east 1 skip, north 3, east 21, north 25, "
      + "west 10, north 12, west 16, south 12, west 10, south 25"
    expect printed_by(run_in(outline)) == """
      line 1: east 36, gap 0, hooks at 5 10 16 21 26
      line 2: no side
      line 3: no side
      line 4: no side
      line 5: no side
      line 6: north 25, gap 0, hooks at 5 10 15
      line 7: west 10, gap 0, no hooks
      line 8: north 12, gap 0, hooks at 1
      line 9: west 16, gap 0, hooks at 6
      line 10: south 12, gap 0, hooks at 6
      line 11: west 10, gap 0, hooks at 0
      line 12: south 25, gap 0, hooks at 5 10 15

      """
  })
}

test "the straight wall places the grid, however long the skipped one is" with scenarios {
  with_tool(() => {
    outline = """
      east 0.5
      south 0.33
      east 2.1 skip # French windows
      north 0.33
      east 0.62
      north 2.44
      west 3.22
      south 2.44
      """
    expect printed_by(run_in(outline, "--step 0.05 --margin 0.1")) == """
      line 1: east 3, gap 0.12, hooks at 0.25 0.5 0.75 1 1.25 1.5 1.75 2 2.25 2.5
      line 2: no side
      line 3: no side
      line 4: no side
      line 5: no side
      line 6: north 2.2, gap 0.11, hooks at 0.3 0.55 0.85 1.1 1.4 1.65
      line 7: west 3, gap 0.12, hooks at 0.25 0.5 0.75 1 1.25 1.5 1.75 2 2.25 2.5
      line 8: south 2.2, gap 0.11, hooks at 0.3 0.55 0.85 1.1 1.4 1.65

      """
  })
}

test "a wall can't be skipped between unequal returns, or with none" with scenarios {
  with_tool(() => {
    doorway = "east 1012, south 115, east 826 skip, north 120, east 2694"
    expect run_in("{doorway}, north 3503, west 4532, south 3508", tape) == lacks_returns(3)
    expect run_in("east 40, north 30 skip, west 40, south 30") == lacks_returns(2)
  })
}

test "a door that's flush with a corner can't be skipped, and nor can a single step"
    with scenarios {
  with_tool(() => {
    expect run_in("east 30, south 3, east 10 skip, north 33, west 40, south 30") == lacks_returns(3)
    expect run_in("east 20, south 1, east 20 skip, north 31, west 40, south 30") == lacks_returns(3)
    expect run_in("east 20, south 1 skip, east 20, north 31, west 40, south 30") == lacks_returns(2)
  })
}

test "a line that can't be read is told that skip may follow" with scenarios {
  options = each("", tape)
  with_tool(() => {
    doorway = "east 1012, south 115, east 826 skipp, north 115, east 2694"
    ran = run_in("{doorway}, north 3508, west 4532, south 3508", options)
    expect ran.exit_code == 1 and ran.stdout == ""
    expect ran.stderr.contains("line 3: expected north, south, east or west, and then a ")
    expect ran.stderr.ends_with(`, which "skip" may follow` + "\n")
  })
}
