// These tests run the real main on a simulated machine.
import server/scenarios { CommandResult, read_file_bytes, run_command, write_file }

fn with_tool(scene: fn()) { scenarios.run(main, autostart: false, scene) }

test "the head start can decide the race" with scenarios {
  with_tool(() => {
    expect run_command("3 m of dry sedge --head-start 0s").stdout.contains("The fire wins")
    expect run_command("3 m of dry sedge --head-start 0.5s").stdout.contains("The wind wins")
  })
}

test "a head start that makes no sense is refused" with scenarios {
  with_tool(() => {
    expect run_command("sedge --head-start={each("-1s", "8h", "soon")}").exit_code == 2
    expect read_file_bytes("race.wav") is none
  })
}

test "the same land and seed give the same race, and another seed gives another" with scenarios {
  with_tool(() => {
    expect run_command("2 m of reeds") == run_command("2 m of reeds --seed 1 -o again.wav")
    expect run_command("2 m of reeds --seed 2 -o other.wav").exit_code == 0
    expect read_file_bytes("race.wav") is some(file) and file.starts_with("RIFF")
    expect read_file_bytes("race.wav") == read_file_bytes("again.wav")
    expect read_file_bytes("race.wav") != read_file_bytes("other.wav")
  })
}

test "no result is printed for a race that couldn't be saved" with scenarios {
  with_tool(() => {
    outcome = run_command("1 m of reeds -o missing/race.wav")
    expect outcome.exit_code == 1 and outcome.stdout == "" and outcome.stderr.contains("missing")
  })
}

test "an unknown word is named, and the help lists the known ones" with scenarios {
  with_tool(() => {
    expect run_command("cactus") == CommandResult {
      exit_code: 2,
      stderr: "firewind: \"cactus\" isn't a word for land. --help lists the words\n",
    }

    expect run_command("--help").stdout.contains("wormwood")
  })
}

// Checks that the command fails and prints `hint`, and neither writes nor replaces a file.
fn expect_refused(command: Str, hint: Str, exit_code: Int = 2) {
  write_file("kept.wav", "an earlier race")
  for outcome in [run_command(command), run_command("{command} -o kept.wav")] {
    expect outcome.exit_code == exit_code and outcome.stdout == "" and outcome.stderr.contains(hint)
  }

  expect read_file_bytes("race.wav") is none
  expect read_file_bytes("kept.wav") is some(file) and file == "an earlier race".bytes
}

test "a stray word is a mistake, and nothing is raced" with scenarios {
  with_tool(() => {
    expect_refused("'reeds with bands, wormwood'", "\"bands\" is set apart")
    expect_refused("'feather grass, 30 m long, a hollow, reeds'", "\"30\" is set apart")
  })
}

test "a patch that doesn't say what its ground is isn't left out of the race" with scenarios {
  with_tool(() => {
    expect_refused("'dry feather grass, flats, dry wormwood'", "\"flats\"")
    expect_refused("'a damp patch, reeds'", "\"patch\"")
  })
}

test "the width of bands isn't taken for the patch's length" with scenarios {
  with_tool(() => {
    bands = each("2 m bands", "bands 2 m wide", "narrow bands")
    expect_refused("'dry reeds in {bands}'", "the width of bands can't be set")
  })
}

test "words with no ground aren't swallowed by the patch after \"then\"" with scenarios {
  with_tool(() => {
    expect_refused("'dry feather grass, then 30 m more, then a hollow'", "need their ground")
  })
}

test "a height isn't taken for the patch's length" with scenarios {
  with_tool(() => {
    expect_refused("'feather grass, reeds 3 m tall'", "\"tall\"")
    expect_refused("'3 m high reeds'", "a height can't be given in metres")
  })
}

test "neither a new argument nor a new line stands for a comma" with scenarios {
  with_tool(() => {
    expect_refused("'dry feather grass' 'a hollow'", "Put a comma between two patches")
    expect_refused("'tall reeds\ndry reeds'", "Put a comma between two patches")
  })
}

test "a patch can run over a line break, and a hollow can have a plant" with scenarios {
  with_tool(() => {
    arguments = "'dry feather\ngrass, reeds in a narrow hollow,' "
      + "'dry reed grass, a hollow of tall wormwood' --head-start 300ms"
    expect_prints(arguments, """
      The land, from left to right:
            0 m  24 m of dry feather grass
           24 m  3 m of damp reeds
           27 m  24 m of dry reeds
           51 m  6 m of tall damp wormwood

      The race:
          0.0 s     0 m  The gust sets off.
          0.3 s     0 m  The fire is lit.
          2.0 s    11 m  An ember leaps 3 m and steals the lead.
          5.1 s    25 m  Damp ground stalls the flames, and the hiss bursts out in front.
         10.5 s    47 m  The flames run the gust down, and it loses its voice.
         11.6 s    51 m  Damp ground stalls the flames, and the hiss bursts out in front.

      The wind wins at 12.7 s, by 4.0 m.

      """)
  })
}

test "the courses can be listed, but not raced along with other land" with scenarios {
  with_tool(() => {
    expect run_command("--list").stdout.contains("gallop: ")
    expect run_command(each("--course gallop reeds", "--course nowhere", "")).exit_code == 2
    expect read_file_bytes("race.wav") is none
  })
}

fn saved_by(command: Str) -> List<u8> {
  expect run_command(command).exit_code == 0
  read_file_bytes("race.wav") else panic("the race was saved")
}

test "each seed replaces the file with a race of its own" with scenarios {
  with_tool(() => {
    seeds = [0, 1, -1, 4, 5, 257, 65_537, 4_294_967_297, Int.min_value(), Int.max_value()]
    files = seeds.map(seed => saved_by("1 m of sedge --seed={seed}"))
    expect Set.of(files).size == seeds.size
  })
}

test "the head start is a second unless it's given, and counts in whole milliseconds"
    with scenarios {
  with_tool(() => {
    expect run_command("6 m of sedge").stdout.contains("1.0 s     0 m  The fire is lit.")
    twenty = saved_by("1 m of sedge --head-start 20ms")
    expect saved_by("1 m of sedge --head-start 20900us") == twenty
    expect saved_by("1 m of sedge --head-start 21ms") != twenty
  })
}

// Checks that the command succeeds with no warning, and prints just this.
fn expect_prints(command: Str, stdout: Str) {
  expect run_command(command) == CommandResult { exit_code: 0, stdout }
}

test "\"a metre of\" is one metre, and metres with no number are refused" with scenarios {
  with_tool(() => {
    expect_refused("'some metres of reeds'", "\"metres\"")
    expect_prints(
      "'dry feather grass, a metre of salt, dry wormwood'",
      """
        The land, from left to right:
              0 m  24 m of dry feather grass
             24 m  1 m of salt flat
             25 m  24 m of dry wormwood

        The race:
            0.0 s     0 m  The gust sets off.
            1.0 s     0 m  The fire is lit.
            5.2 s    27 m  An ember leaps 3 m and steals the lead.

        The fire wins at 8.5 s, by 5.6 m.

        """,
    )
  })
}

test "lengths that can only be a patch's own are all raced" with scenarios {
  with_tool(() => {
    expect_prints(
      "'Narrow, dry reeds in bands, salt flats 2 m, tall wormwood, and then a damp patch of sedge "
        + "3 m long, 30 m of tall dry reed beds in bands'",
      """
        The land, from left to right:
              0 m  12 m of dry reeds in bands
             12 m  2 m of salt flat
             14 m  24 m of tall wormwood
             38 m  3 m of damp sedge
             41 m  30 m of tall dry reeds in bands

        The race:
            0.0 s     0 m  The gust sets off.
            1.0 s     0 m  The fire is lit.
            3.5 s    16 m  An ember leaps 5 m and steals the lead.

        The fire wins at 12.7 s, by 13.2 m.

        """,
    )
  })
}

test "a search lists the best three races, and tells the first" with scenarios {
  with_tool(() => {
    expect_prints(
      "'dry feather grass, a hollow, 40 m of tall dry reeds' --find",
      """
        Races tried: 4040 (wind 3578, fire 462)
          --seed 5 --head-start 420ms: 3 turns. The fire wins at 15.8 s, by 0.7 m.
          --seed 16 --head-start 560ms: 3 turns. The fire wins at 15.8 s, by 0.9 m.
          --seed 2 --head-start 1120ms: 3 turns. The fire wins at 15.6 s, by 1.4 m.

        The land, from left to right:
              0 m  24 m of dry feather grass
             24 m  6 m of damp sedge
             30 m  40 m of tall dry reeds

        The race:
            0.0 s     0 m  The gust sets off.
            0.4 s     0 m  The fire is lit.
            3.2 s    16 m  The flames run the gust down, and it loses its voice.
            4.9 s    24 m  Damp ground stalls the flames, and the hiss bursts out in front.
           15.1 s    66 m  The flames run the gust down, and it loses its voice.

        The fire wins at 15.8 s, by 0.7 m.

        """,
    )
  })
}

test "a search of a course doesn't try the course's head start twice" with scenarios {
  with_tool(() => {
    expect_prints(
      "--course duel --find",
      """
        Races tried: 4040 (wind 3854, fire 186)
          --seed 17 --head-start 600ms: 3 turns. The fire wins at 18.9 s, by 0.6 m.
          --seed 19 --head-start 180ms: 3 turns. The fire wins at 18.9 s, by 0.6 m.
          --seed 7 --head-start 450ms: 3 turns. The fire wins at 18.9 s, by 0.6 m.

        The land, from left to right:
              0 m  40 m of dry feather grass
             40 m  6 m of damp sedge
             46 m  20 m of dry wormwood
             66 m  24 m of dry reeds in bands

        The race:
            0.0 s     0 m  The gust sets off.
            0.6 s     0 m  The fire is lit.
            2.2 s    13 m  An ember leaps 6 m and steals the lead.
            8.4 s    42 m  Damp ground stalls the flames, and the hiss bursts out in front.
           18.3 s    87 m  The flames run the gust down, and it loses its voice.

        The fire wins at 18.9 s, by 0.6 m.

        """,
    )
  })
}

test "a search with a seed tries only that seed" with scenarios {
  with_tool(() => {
    expect_prints(
      "'wide wormwood' --find --seed 33",
      """
        Races tried: 202 (wind 166, fire 36)
          --seed 33 --head-start 1104ms: 3 turns. The fire wins at 8.6 s, by 2.9 m.

        The land, from left to right:
              0 m  48 m of wormwood

        The race:
            0.0 s     0 m  The gust sets off.
            1.1 s     0 m  The fire is lit.
            3.9 s    21 m  An ember leaps 5 m and steals the lead.
            4.4 s    23 m  The gust outruns the flames, and the hiss bursts out in front.
            6.1 s    35 m  An ember leaps 6 m and steals the lead.

        The fire wins at 8.6 s, by 2.9 m.

        """,
    )
  })
}

test "a search with a seed and a head start tries one race" with scenarios {
  with_tool(() => {
    expect_prints(
      "'tall dry reeds, 8 m of salt flat, wormwood' --find --seed 6 --head-start 1s",
      """
        Races tried: 1 (wind 0, fire 1)
          --seed 6 --head-start 1000ms: 1 turn. The fire wins at 9.3 s, by 12.3 m.

        The land, from left to right:
              0 m  24 m of tall dry reeds
             24 m  8 m of salt flat
             32 m  24 m of wormwood

        The race:
            0.0 s     0 m  The gust sets off.
            1.0 s     0 m  The fire is lit.
            5.0 s    20 m  The flames run the gust down, and it loses its voice.
            6.0 s    24 m  The gust slips ahead over the salt, with nothing to rustle.
            6.6 s    39 m  An ember leaps 15 m and steals the lead.

        The fire wins at 9.3 s, by 12.3 m.

        """,
    )
  })
}

test "races that tie go to the lower seed and the shorter head start" with scenarios {
  with_tool(() => {
    expect_prints(
      "'1 m of salt flat, reeds' --find",
      """
        Races tried: 4020 (wind 4020, fire 0)
          --seed 1 --head-start 0ms: 0 turns. The wind wins at 6.1 s, before the fire ever takes hold.
          --seed 2 --head-start 0ms: 0 turns. The wind wins at 6.1 s, before the fire ever takes hold.
          --seed 3 --head-start 0ms: 0 turns. The wind wins at 6.1 s, before the fire ever takes hold.

        The land, from left to right:
              0 m  1 m of salt flat
              1 m  24 m of reeds

        The race:
            0.0 s     0 m  The gust sets off.

        The wind wins at 6.1 s, before the fire ever takes hold.

        """,
    )
  })
}

test "a search whose race can't be saved prints no shortlist" with scenarios {
  with_tool(() => {
    outcome = run_command("1 m of reeds --find -o missing/race.wav")
    expect outcome.exit_code == 1 and outcome.stdout == "" and outcome.stderr.contains("missing")
  })
}

test "a mistake is still a mistake in a search, and the help explains the search" with scenarios {
  with_tool(() => {
    expect_refused("cactus --find", "isn't a word for land")
    expect_refused("--find", "describe some land")
    expect run_command("--list --find") == run_command("--list")
    expect run_command("--help").stdout.contains("--find tries only these races")
  })
}

// What a search of the duel prints, if the wind has to win.
const duel_for_the_wind = """
  Races tried: 4040 (wind 3854, fire 186)
    --seed 3 --head-start 630ms: 2 turns. The wind wins at 19.0 s, by a stalk.
    --seed 16 --head-start 450ms: 2 turns. The wind wins at 19.0 s, by a stalk.
    --seed 5 --head-start 450ms: 2 turns. The wind wins at 19.0 s, by 0.1 m.

  The land, from left to right:
        0 m  40 m of dry feather grass
       40 m  6 m of damp sedge
       46 m  20 m of dry wormwood
       66 m  24 m of dry reeds in bands

  The race:
      0.0 s     0 m  The gust sets off.
      0.6 s     0 m  The fire is lit.
      4.8 s    24 m  The flames run the gust down, and it loses its voice.
      8.2 s    41 m  Damp ground stalls the flames, and the hiss bursts out in front.

  The wind wins at 19.0 s, by a stalk.

  """

test "a search for the wind's best race still counts the fire's wins" with scenarios {
  with_tool(() => expect_prints("--course duel --find --winner wind", duel_for_the_wind))
}

test "a runner who wins no race gets none saved" with scenarios {
  with_tool(() => {
    expect_refused("'damp reeds' --find --winner fire", "the fire wins none of the races tried", 3)
    no_head_start = "'3 m of dry sedge' --head-start 0s --find --winner wind"
    expect_refused(no_head_start, "the wind wins none of the races tried", 3)
  })
}

test "a winner can only be asked of a search, and has to be a runner" with scenarios {
  with_tool(() => {
    expect_refused("'dry reeds' --winner fire", "--find")
    expect_refused("--list --winner wind", "--find")
    expect_refused("'dry reeds' --find --winner rain", "wind, fire")
  })
}

test "a listed line's options give its result, and the first line's give the same race"
    with scenarios {
  with_tool(() => {
    words = "'6 m of dry sedge, 1 m of hollow'"
    asked = each("", "--winner fire", "--seed=-5", "--head-start 20900us", "--winner wind --seed 0")
    found = run_command("{words} --find {asked} -o found.wav")
    (shortlist, some(story)) = found.stdout.cut_text("\n\n") else panic("a story follows")
    expect found.exit_code == 0 and read_file_bytes("race.wav") is none
    for place, line in shortlist.lines()[1..] {
      (options, some(summary)) = line.cut(':') else panic("a result follows")
      again = run_command("{words} {options}")
      expect again.stdout.lines().last() == summary.cut_text(". ").1
      if place == 0 {
        expect again.stdout == story and read_file_bytes("race.wav") == read_file_bytes("found.wav")
      }
    }
  })
}

// Measures the saved file from its bytes alone, and rounds that as the program's last line should.
fn saved_decibels() -> Text {
  file = read_file_bytes("race.wav") else panic("the race was saved")
  var squares = 0.0
  for at in 44..file.size by 2 {
    sample = i16.wrap(file.le16(at) else panic("the file has whole samples"))
    squares += (F64(sample) / 32_768.0).powi(2)
  }

  (10.0 * (squares / F64((file.size - 44) / 2)).log10()).to_fixed(1)
}

test "a course is saved at the loudness that's asked for" with scenarios {
  with_tool(() => {
    expect_prints(
      "--course seesaw --loudness -36",
      """
        The land, from left to right:
              0 m  30 m of dry feather grass
             30 m  3 m of damp sedge
             33 m  36 m of dry wormwood
             69 m  3 m of damp sedge
             72 m  36 m of dry reeds
            108 m  3 m of damp sedge
            111 m  8 m of feather grass

        The race:
            0.0 s     0 m  The gust sets off.
            0.5 s     0 m  The fire is lit.
            2.2 s    11 m  An ember leaps 3 m and steals the lead.
            6.2 s    31 m  Damp ground stalls the flames, and the hiss bursts out in front.
           11.8 s    60 m  An ember leaps 7 m and steals the lead.
           13.6 s    69 m  Damp ground stalls the flames, and the hiss bursts out in front.
           20.1 s   101 m  An ember leaps 9 m and steals the lead.
           25.3 s   119 m  The gust outruns the flames, and the hiss bursts out in front.

        The wind wins at 25.3 s, by a stalk.
        Loudness: -36.0 dB

        """,
    )
    expect saved_decibels() == "-36.0"
  })
}

const damp_reeds_story = """
  The land, from left to right:
        0 m  24 m of damp reeds

  The race:
      0.0 s     0 m  The gust sets off.
      1.0 s     0 m  The fire is lit.

  The wind wins at 6.0 s, by 17.5 m.

  """

test "described land is saved at the loudness that's asked for" with scenarios {
  with_tool(() => {
    expect_prints("'damp reeds' --loudness -30", "{damp_reeds_story}Loudness: -30.0 dB\n")
    expect saved_decibels() == "-30.0"
  })
}

test "the quietest loudness is reached, with a silence in the race" with scenarios {
  with_tool(() => {
    expect_prints(
      "'tall dry reeds, 20 m of salt flat' --head-start 0.2s --seed 4 --loudness -50",
      """
        The land, from left to right:
              0 m  24 m of tall dry reeds
             24 m  20 m of salt flat

        The race:
            0.0 s     0 m  The gust sets off.
            0.2 s     0 m  The fire is lit.
            1.0 s     4 m  The flames run the gust down, and it loses its voice.
            2.9 s    24 m  The fire gets no farther than the edge of the salt.
            6.0 s    24 m  The gust slips ahead over the salt, with nothing to rustle.

        The wind wins at 8.7 s, by 20.0 m.
        Loudness: -50.0 dB

        """,
    )
    expect saved_decibels() == "-50.0"
  })
}

test "a search saves its best race at that loudness, and lists the same races" with scenarios {
  with_tool(() => {
    expect_prints(
      "--course duel --find --winner wind --loudness -40",
      "{duel_for_the_wind}Loudness: -40.0 dB\n",
    )
    expect saved_decibels() == "-40.0"
  })
}

test "without --loudness, no loudness is printed" with scenarios {
  with_tool(() => expect_prints("'damp reeds'", damp_reeds_story))
}

test "a loudness has to be a whole number from -50 to -20" with scenarios {
  with_tool(() => {
    for value in [
      "-51",
      "-19",
      "-36.5",
      "-36.0",
      "-36dB",
      "36",
      "0",
      "loud",
      "''",
      "-1{"0".repeat(30)}",
    ] {
      expect_refused("'dry reeds' --loudness {value}", "--loudness")
    }

    expect_refused("'dry reeds' --loudness", "--loudness")
    expect_refused("'dry reeds' --find --loudness -19", "--loudness")
  })
}

test "a race that would clip is saved quieter, with its true loudness and a warning"
    with scenarios {
  with_tool(() => {
    story = run_command("'6 m of dry reeds in bands' --head-start 0s").stdout
    outcome = run_command("'6 m of dry reeds in bands' --head-start 0s --loudness -20")
    expect saved_decibels() != "-20.0"
    expect outcome == CommandResult {
      exit_code: 0,
      stdout: "{story}Loudness: {saved_decibels()} dB\n",
      stderr: "firewind: this race could clip at -20 dB, so it was saved quieter\n",
    }
  })
}

test "no loudness is printed for a race that couldn't be saved" with scenarios {
  with_tool(() => {
    outcome = run_command("1 m of reeds --loudness -20 -o missing/race.wav")
    expect outcome.exit_code == 1
      and outcome.stdout == ""
      and not outcome.stderr.contains("saved quieter")
  })
}

test "a listed line gives the same sound when it's given the same loudness" with scenarios {
  with_tool(() => {
    loudness = "--loudness {each(-45, -20)}"
    found = run_command("3 m of dry sedge --find {loudness} -o found.wav")
    options = found.stdout.lines()[1].cut(':').0
    expect saved_by("3 m of dry sedge {options} {loudness}") == read_file_bytes("found.wav")
  })
}

test "the help explains --loudness, which does nothing to a list" with scenarios {
  with_tool(() => {
    expect run_command("--help").stdout.contains("--loudness DB")
    expect run_command("--list --loudness -36") == run_command("--list")
  })
}
