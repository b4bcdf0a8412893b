// Runs the real main with --loudness.
import server/scenarios { CommandResult, read_file_bytes, run_command }
import ./main { expect_prints, expect_refused, saved_by, with_tool }
import ./main_find { duel_for_the_wind }

with scenarios

// Measures the saved file from its bytes alone, and rounds that as the program's last line should.
fn saved_decibels() -> Text {
  file = read_file_bytes("race.wav") else panic("the race was saved")
  var squares = 0.0
  for at in 44..file.size by 2 {
    sample = i16.wrap(file.le16(at) else panic("the file has whole samples"))
    squares += (F64(sample) / 32_768.0).powi(2)
  }

  (10.0 * (squares / F64((file.size - 44) / 2)).log10()).to_fixed(1)
}

const damp_reeds_story = """
  The land, from left to right:
        0 m  24 m of damp reeds

  The race:
      0.0 s     0 m  The gust sets off.
      1.0 s     0 m  The fire is lit.

  The wind wins at 6.0 s, by 17.5 m.

  """

test "without --loudness, no loudness is printed" {
  with_tool(() => expect_prints("'damp reeds'", damp_reeds_story))
}

test "described land is saved at the loudness that's asked for" {
  with_tool(() => {
    expect_prints("'damp reeds' --loudness -30", "{damp_reeds_story}Loudness: -30.0 dB\n")
    expect saved_decibels() == "-30.0"
  })
}

test "a course is saved at the loudness that's asked for" {
  with_tool(() => {
    expect_prints(
      "--course seesaw --loudness -36",
      """
        The land, from left to right:
              0 m  30 m of dry feather grass
             30 m  3 m of damp sedge
             33 m  36 m of dry wormwood
             69 m  3 m of damp sedge
             72 m  36 m of dry reeds
            108 m  3 m of damp sedge
            111 m  8 m of feather grass

        The race:
            0.0 s     0 m  The gust sets off.
            0.5 s     0 m  The fire is lit.
            2.2 s    11 m  An ember leaps 3 m and steals the lead.
            6.2 s    31 m  Damp ground stalls the flames, and the hiss bursts out in front.
           11.8 s    60 m  An ember leaps 7 m and steals the lead.
           13.6 s    69 m  Damp ground stalls the flames, and the hiss bursts out in front.
           20.1 s   101 m  An ember leaps 9 m and steals the lead.
           25.3 s   119 m  The gust outruns the flames, and the hiss bursts out in front.

        The wind wins at 25.3 s, by a stalk.
        Loudness: -36.0 dB

        """,
    )
    expect saved_decibels() == "-36.0"
  })
}

test "the quietest loudness is reached, with a silence in the race" {
  with_tool(() => {
    expect_prints(
      "'tall dry reeds, 20 m of salt flat' --head-start 0.2s --seed 4 --loudness -50",
      """
        The land, from left to right:
              0 m  24 m of tall dry reeds
             24 m  20 m of salt flat

        The race:
            0.0 s     0 m  The gust sets off.
            0.2 s     0 m  The fire is lit.
            1.0 s     4 m  The flames run the gust down, and it loses its voice.
            2.9 s    24 m  The fire gets no farther than the edge of the salt.
            6.0 s    24 m  The gust slips ahead over the salt, with nothing to rustle.

        The wind wins at 8.7 s, by 20.0 m.
        Loudness: -50.0 dB

        """,
    )
    expect saved_decibels() == "-50.0"
  })
}

test "a race that would clip is saved quieter, with its true loudness and a warning" {
  with_tool(() => {
    story = run_command("'6 m of dry reeds in bands' --head-start 0s").stdout
    outcome = run_command("'6 m of dry reeds in bands' --head-start 0s --loudness -20")
    expect saved_decibels() != "-20.0"
    expect outcome == CommandResult {
      exit_code: 0,
      stdout: "{story}Loudness: {saved_decibels()} dB\n",
      stderr: "firewind: this race could clip at -20 dB, so it was saved quieter\n",
    }
  })
}

test "sparse land can fall short of a loudness that every course reaches" {
  with_tool(() => {
    outcome = run_command("'thin dry sedge' --seed 3 --head-start 0s --loudness -30")
    expect saved_decibels() == "-33.7"
    expect outcome == CommandResult {
      exit_code: 0,
      stdout: """
        The land, from left to right:
              0 m  24 m of thin dry sedge

        The race:
            0.0 s     0 m  The gust sets off.
            0.0 s     0 m  The fire is lit, and takes the lead.

        The fire wins at 4.5 s, by 1.6 m.
        Loudness: -33.7 dB

        """,
      stderr: "firewind: this race could clip at -30 dB, so it was saved quieter\n",
    }
  })
}

test "a search saves its best race at that loudness, and lists the same races" {
  with_tool(() => {
    expect_prints(
      "--course duel --find --winner wind --loudness -40",
      "{duel_for_the_wind}Loudness: -40.0 dB\n",
    )
    expect saved_decibels() == "-40.0"
  })
}

test "a listed line gives the same sound when it's given the same loudness" {
  with_tool(() => {
    loudness = "--loudness {each(-45, -20)}"
    found = run_command("3 m of dry sedge --find {loudness} -o found.wav")
    options = found.stdout.lines()[1].cut(':').0
    expect saved_by("3 m of dry sedge {options} {loudness}") == read_file_bytes("found.wav")
  })
}

test "a loudness has to be a whole number from -50 to -20" {
  with_tool(() => {
    for value in [
      "-51",
      "-19",
      "-36.5",
      "-36.0",
      "-36dB",
      "36",
      "0",
      "loud",
      "''",
      "-1{"0".repeat(30)}",
    ] {
      expect_refused("'dry reeds' --loudness {value}", "--loudness")
    }

    expect_refused("'dry reeds' --loudness", "--loudness")
    expect_refused("'dry reeds' --find --loudness -19", "--loudness")
  })
}

test "no loudness is printed for a race that couldn't be saved" {
  with_tool(() => {
    outcome = run_command("1 m of reeds --loudness -20 -o missing/race.wav")
    expect outcome.exit_code == 1
      and outcome.stdout == ""
      and not outcome.stderr.contains("saved quieter")
  })
}

test "the help explains --loudness, which does nothing to a list" {
  with_tool(() => {
    expect run_command("--help").stdout.contains("--loudness DB")
    expect run_command("--list --loudness -36") == run_command("--list")
  })
}
