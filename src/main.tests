// These tests run the real main on a simulated machine. Those of describing land, of --find and of
// --loudness are in main_land.tests, main_find.tests and main_loudness.tests, which share the
// helpers here.
import server/scenarios { CommandResult, read_file_bytes, run_command, write_file }

with scenarios

pub fn with_tool(scene: fn()) { scenarios.run(main, autostart: false, scene) }

// Checks that the command succeeds with no warning, and prints just this.
pub fn expect_prints(command: Str, stdout: Str) {
  expect run_command(command) == CommandResult { exit_code: 0, stdout }
}

// Checks that the command fails and prints `hint`, and neither writes nor replaces a file.
pub fn expect_refused(command: Str, hint: Str, exit_code: Int = 2) {
  write_file("kept.wav", "an earlier race")
  for outcome in [run_command(command), run_command("{command} -o kept.wav")] {
    expect outcome.exit_code == exit_code and outcome.stdout == "" and outcome.stderr.contains(hint)
  }

  expect read_file_bytes("race.wav") is none
  expect read_file_bytes("kept.wav") is some(file) and file == "an earlier race".bytes
}

pub fn saved_by(command: Str) -> List<u8> {
  expect run_command(command).exit_code == 0
  read_file_bytes("race.wav") else panic("the race was saved")
}

test "the head start can decide the race" {
  with_tool(() => {
    expect run_command("3 m of dry sedge --head-start 0s").stdout.contains("The fire wins")
    expect run_command("3 m of dry sedge --head-start 0.5s").stdout.contains("The wind wins")
  })
}

test "the head start is a second unless it's given, and counts in whole milliseconds" {
  with_tool(() => {
    expect run_command("6 m of sedge").stdout.contains("1.0 s     0 m  The fire is lit.")
    twenty = saved_by("1 m of sedge --head-start 20ms")
    expect saved_by("1 m of sedge --head-start 20900us") == twenty
    expect saved_by("1 m of sedge --head-start 21ms") != twenty
  })
}

test "a head start that makes no sense is refused" {
  with_tool(() => {
    expect run_command("sedge --head-start={each("-1s", "8h", "soon")}").exit_code == 2
    expect read_file_bytes("race.wav") is none
  })
}

test "the same land and seed give the same race, and another seed gives another" {
  with_tool(() => {
    expect run_command("2 m of reeds") == run_command("2 m of reeds --seed 1 -o again.wav")
    expect run_command("2 m of reeds --seed 2 -o other.wav").exit_code == 0
    expect read_file_bytes("race.wav") is some(file) and file.starts_with("RIFF")
    expect read_file_bytes("race.wav") == read_file_bytes("again.wav")
    expect read_file_bytes("race.wav") != read_file_bytes("other.wav")
  })
}

test "each seed replaces the file with a race of its own" {
  with_tool(() => {
    seeds = [0, 1, -1, 4, 5, 257, 65_537, 4_294_967_297, Int.min_value(), Int.max_value()]
    files = seeds.map(seed => saved_by("1 m of sedge --seed={seed}"))
    expect Set.of(files).size == seeds.size
  })
}

test "the courses can be listed, but not raced along with other land" {
  with_tool(() => {
    expect run_command("--list").stdout.contains("gallop: ")
    expect run_command(each("--course gallop reeds", "--course nowhere", "")).exit_code == 2
    expect read_file_bytes("race.wav") is none
  })
}

test "no result is printed for a race that couldn't be saved" {
  with_tool(() => {
    outcome = run_command("1 m of reeds -o missing/race.wav")
    expect outcome.exit_code == 1 and outcome.stdout == "" and outcome.stderr.contains("missing")
  })
}
