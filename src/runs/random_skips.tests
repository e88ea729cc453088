// Holds random rooms with skips to the model in src/doorways.tests.
import random
import server/scenarios { CommandResult, read_file, write_file }
import /src/doorways { Skipping }
import /src/main { run_in, with_tool }
import /src/samples
import /src/taped { Taped }
import ./pilasters { juts_out }

// Runs the room with its skips, and the straight room that a user would have had to write.
fn expect_run_as_straight(room: Skipping, options: Text) {
  carried_out = room.carried_out()
  (straight, corner) = carried_out.straightened()
  ran = run_in(room.text(), "{options} -o out.svg", "key")
  plain = run_in(straight.text(), "{options} -o plain.svg", "key")

  var failed = room.skipped.filter(line => not carried_out.skipped.has(line))
  kept = doorways.on_floor(straight.kept_squares().keys(), straight, corner)
  if options.is_empty() {
    failed.extend(carried_out.pilasters())
  } else if not room.has_space_for(kept) {
    failed.push(carried_out.first_in_the_way(kept))
  }

  if failed.min() is some(lowest) {
    expect ran.exit_code == 1 and ran.stdout == ""
    expect ran.stderr.contains("line {lowest}: can't skip")
    expect (ran == juts_out(lowest)) == carried_out.skipped.has(lowest)
  } else if plain.exit_code != 0 {
    expect ran == plain
  } else {
    expect ran == CommandResult { ..plain, stdout: room.marks(plain.stdout) }
    line = straight.read_border(read_file("plain.svg") else panic("nothing was saved"))
    border = doorways.on_floor(line, straight, corner)
    expect room.has_space_for(border)
    room.expect_picture(read_file("out.svg") else panic("nothing was saved"), border)
  }
}

fn with_skips(room: Taped, has_small_pilasters: Bool, edit rng: random.Rng) -> Skipping {
  if has_small_pilasters { return Skipping.with_pilasters(room, edit rng) }
  Skipping.random(room, edit rng)
}

// Tries a measured room, and two in steps. The last is often too narrow.
fn expect_random_skips(seed: u64, has_small_pilasters: Bool = false) {
  var rng = random.new(seed)
  drawing = samples.random_drawing(edit rng, tallest: 2)
  measured = with_skips(Taped.random(edit rng), has_small_pilasters, edit rng)
  whole = Taped { outline: samples.random_room(edit rng), step: 2, margin: 0, thousandths: 1000 }
  in_steps = with_skips(whole, has_small_pilasters, edit rng)
  room = measured.room
  (step, margin) = (room.number(room.step), room.number(room.margin))
  with_tool(() => {
    write_file("key", drawing.text)
    expect_run_as_straight(measured, "--step {step} --margin {margin}")
    expect_run_as_straight(in_steps, "")
    expect_run_as_straight(
      Skipping { ..measured, room: Taped { ..whole, outline: room.outline } },
      "",
    )
  })
}

test "a room with skips gets its straight room's border, if its squares keep the margin" (seed: u64)
    with scenarios {
  expect_random_skips(seed)
}

test "a small pilaster is skipped only if it's clear of all inside the chalk line" (seed: u64)
    with scenarios {
  expect_random_skips(seed, has_small_pilasters: true)
}
