// These tests run the real main on a simulated machine. Those of describing land, of --find and of
// --loudness are in main_land.tests, main_find.tests and main_loudness.tests, which share the
// helpers here.
import server/scenarios { CommandResult, read_file_bytes, run_command, write_file }

with scenarios

pub fn with_tool(scene: fn()) { scenarios.run(main, autostart: false, scene) }

// Checks that the command succeeds with no warning, and prints just this.
pub fn expect_prints(command: Str, stdout: Str) {
  expect run_command(command) == CommandResult { exit_code: 0, stdout }
}

// Checks that the command fails and prints `hint`, and neither writes nor replaces a file.
pub fn expect_refused(command: Str, hint: Str, exit_code: Int = 2) {
  write_file("kept.wav", "an earlier race")
  for outcome in [run_command(command), run_command("{command} -o kept.wav")] {
    expect outcome.exit_code == exit_code and outcome.stdout == "" and outcome.stderr.contains(hint)
  }

  expect read_file_bytes("race.wav") is none
  expect read_file_bytes("kept.wav") is some(file) and file == "an earlier race".bytes
}

pub fn saved_by(command: Str) -> List<u8> {
  expect run_command(command).exit_code == 0
  read_file_bytes("race.wav") else panic("the race was saved")
}

test "the head start can decide the race" {
  with_tool(() => {
    expect run_command("3 m of dry sedge --head-start 0s").stdout.contains("The fire wins")
    expect run_command("3 m of dry sedge --head-start 0.5s").stdout.contains("The wind wins")
  })
}

test "the head start is a second unless it's given, and counts in whole milliseconds" {
  with_tool(() => {
    expect run_command("6 m of sedge").stdout.contains("1.0 s     0 m  The fire is lit.")
    twenty = saved_by("1 m of sedge --head-start 20ms")
    expect saved_by("1 m of sedge --head-start 20900us") == twenty
    expect saved_by("1 m of sedge --head-start 21ms") != twenty
  })
}

test "a head start that makes no sense is refused" {
  with_tool(() => {
    expect run_command("sedge --head-start={each("-1s", "8h", "soon")}").exit_code == 2
    expect read_file_bytes("race.wav") is none
  })
}

test "the same land and seed give the same race, and another seed gives another" {
  with_tool(() => {
    expect run_command("2 m of reeds") == run_command("2 m of reeds --seed 1 -o again.wav")
    expect run_command("2 m of reeds --seed 2 -o other.wav").exit_code == 0
    expect read_file_bytes("race.wav") is some(file) and file.starts_with("RIFF")
    expect read_file_bytes("race.wav") == read_file_bytes("again.wav")
    expect read_file_bytes("race.wav") != read_file_bytes("other.wav")
  })
}

test "each seed replaces the file with a race of its own" {
  with_tool(() => {
    seeds = [0, 1, -1, 4, 5, 257, 65_537, 4_294_967_297, Int.min_value(), Int.max_value()]
    files = seeds.map(seed => saved_by("1 m of sedge --seed={seed}"))
    expect Set.of(files).size == seeds.size
  })
}

test "a course can be raced with another head start and seed" {
  with_tool(() => {
    expect_prints(
      "--course lake --head-start 200ms --seed 9 -o lake.wav",
      """
        The land, from left to right:
              0 m  24 m of dry feather grass
             24 m  16 m of dry reeds
             40 m  14 m of salt flat
             54 m  12 m of wormwood

        The race:
            0.0 s     0 m  The gust sets off.
            0.2 s     0 m  The fire is lit.
            1.5 s     8 m  The flames run the gust down, and it loses its voice.
            5.6 s    40 m  The fire gets no farther than the edge of the salt.
            8.8 s    40 m  The gust slips ahead over the salt, with nothing to rustle.

        The wind wins at 13.0 s, by 26.0 m.

        """,
    )
  })
}

test "the list gives each course's summary, land and head start" {
  with_tool(() => {
    expect_prints(
      "--list",
      """
        seesaw: embers steal the lead, and hollows hand it back
          "30 m of dry feather grass, a narrow hollow, 36 m of dry wormwood, a narrow hollow, 36 m of dry reeds, a narrow hollow, 8 m of feather grass" --head-start 500ms

        gallop: the fire drums through bands of reeds
          "dry reeds in bands, 12 m of dry wormwood in bands, tall dry reeds in bands, 12 m of short dry reeds in bands, 12 m of thick tall dry reeds in bands" --head-start 1s

        embers: oily wormwood and tall reeds throw fire ahead
          "12 m of feather grass, 30 m of thick dry wormwood, a hollow, 48 m of thick tall dry reeds" --head-start 1.5s

        lake: the fire leads as far as a salt lake, and then it all goes quiet
          "dry feather grass, 16 m of dry reeds, 14 m of salt flat, 12 m of wormwood" --head-start 700ms

        stones: the fire has to jump from one island of grass to the next
          "20 m of reeds, a salt flat, 12 m of wormwood, a narrow salt flat, 12 m of tall feather grass, a hollow, 12 m of reeds, a salt flat, 12 m of reeds" --head-start 1.5s

        duel: so even that the seed decides it
          "40 m of dry feather grass, a hollow, 20 m of dry wormwood, dry reeds in bands" --head-start 600ms

        marathon: all of the steppe, in forty seconds
          "36 m of dry feather grass, a hollow, 40 m of dry wormwood, dry reeds in bands, a damp hollow of reeds, 20 m of tall dry reeds, a salt flat, 30 m of tall dry feather grass, a hollow, dry wormwood" --head-start 700ms

        """,
    )
  })
}

test "the courses can be listed, but not raced along with other land" {
  with_tool(() => {
    expect run_command("--list").stdout.contains("gallop: ")
    expect run_command(each("--course gallop reeds", "--course nowhere", "")).exit_code == 2
    expect read_file_bytes("race.wav") is none
  })
}

test "no result is printed for a race that couldn't be saved" {
  with_tool(() => {
    outcome = run_command("1 m of reeds -o missing/race.wav")
    expect outcome.exit_code == 1 and outcome.stdout == "" and outcome.stderr.contains("missing")
  })
}
