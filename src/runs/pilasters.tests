// A pilaster may be skipped only if it's clear of every square inside the chalk line.
import server/scenarios { CommandResult, read_file, write_file }
import /src/main { printed_by, refused, run_in, tape, with_tool }

pub fn juts_out(line_number: Int) -> CommandResult {
  refused(
    1,
    "in the room, line {line_number}: can't skip this wall: it juts out so far that the chalk line "
      + "would run into it, or come within the margin",
  )
}

test "a flat pilaster may be skipped" with scenarios {
  with_tool(() => {
    outline = """
      east 2410
      north 1830
      west 700
      south 8
      west 310 skip # a flat pilaster
      north 8
      west 1400
      south 1830
      """
    expect printed_by(run_in(outline, tape)) == """
      line 1: east 2200, gap 115, hooks at 200 400 600 800 1000 1200 1400 1600 1800
      line 2: north 1600, gap 105, hooks at 200 400 600 800 1000 1200
      line 3: west 2200, gap 115, hooks at 200 400 600 800 1000 1200 1400 1600 1800
      line 4: no side
      line 5: no side
      line 6: no side
      line 7: no side
      line 8: south 1600, gap 105, hooks at 200 400 600 800 1000 1200

      """
  })
}

fn with_pilaster(depth: Text) -> Text {
  "east 2410, north 1830, west 700, south {depth}, west 310 skip, north {depth}, west 1400, south 1830"
}

test "a skipped pilaster may use up the gap, but not the margin" with scenarios {
  with_tool(() => {
    expect run_in(with_pilaster("15"), tape).stdout.contains("line 3: west 2200, gap 115,")
    expect run_in(with_pilaster("15.001"), "{tape} -o out.svg") == juts_out(5)
    expect read_file("out.svg") is none
  })
}

test "with no margin, the border still may not run through a pilaster" with scenarios {
  options = each("", "--step 1")
  with_tool(() => {
    outline = "east 9, north 1, east 2 skip, south 1, east 9, north 20, west 20, south 20"
    expect run_in(outline, options) == juts_out(3)
  })
}

// The twist's line goes round this pilaster, so only the chalk line would meet it.
fn under_twist(depth: Text) -> CommandResult {
  pilaster = "south {depth}, west 60 skip, north {depth}"
  run_in("east 2410, north 1830, west 700, {pilaster}, west 1650, south 1830", "--step 40", "twist")
}

test "a pilaster may reach the chalk line but not cross it, even where there's no paint"
    with scenarios {
  with_tool(() => {
    expect under_twist(each("15.001", "30")) == juts_out(5)
    expect under_twist("15").stdout == """
      line 1: east 2400, gap 15, hooks at 200 440 720 960 1200 1440 1720 1960
      line 2: north 1800, gap 5, hooks at 240 520 800 1040 1320
      line 3: west 2400, gap 15, hooks at 200 440 720 960 1200 1440 1720 1960
      line 4: no side
      line 5: no side
      line 6: no side
      line 7: no side
      line 8: south 1800, gap 5, hooks at 240 520 800 1040 1320

      """
  })
}

// One arch has its legs in columns 9 and 11.
test "with no gap, a pilaster can't be skipped even if it fits under a hook" with scenarios {
  (before, options) = (each(9, 10), each("", "--step 1"))
  with_tool(() => {
    write_file("arch", "+---+\n|   |\n+   +-+\n")
    wall = "east {before}, north 1, east 1 skip, south 1, east {19 - before}"
    expect run_in("{wall}, north 20, west 20, south 20", options, "arch") == juts_out(3)
  })
}

test "a pilaster is found though the outline ends between its returns" with scenarios {
  with_tool(() => {
    outline = "north 7, east 1, east 1, north 1, east 15, south 1, east 1, south 48, "
      + "west 2, west 3, north 4, west 4, south 4, west 4, north 17, west 3, "
      + "south 17, west 7, north 48, east 2, east 2, south 5, south 2, east 1 skip"
    expect run_in(outline, "", "key") == juts_out(24)
  })
}
