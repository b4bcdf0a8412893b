// Runs the real main with --find.
import server/scenarios { read_file_bytes, run_command }
import ./main { expect_prints, expect_refused, with_tool }

with scenarios

test "a search lists the best three races, and tells the first" {
  with_tool(() => {
    expect_prints(
      "'dry feather grass, a hollow, 40 m of tall dry reeds' --find",
      """
        Races tried: 4040 (wind 3578, fire 462)
          --seed 5 --head-start 420ms: 3 turns. The fire wins at 15.8 s, by 0.7 m.
          --seed 16 --head-start 560ms: 3 turns. The fire wins at 15.8 s, by 0.9 m.
          --seed 2 --head-start 1120ms: 3 turns. The fire wins at 15.6 s, by 1.4 m.

        The land, from left to right:
              0 m  24 m of dry feather grass
             24 m  6 m of damp sedge
             30 m  40 m of tall dry reeds

        The race:
            0.0 s     0 m  The gust sets off.
            0.4 s     0 m  The fire is lit.
            3.2 s    16 m  The flames run the gust down, and it loses its voice.
            4.9 s    24 m  Damp ground stalls the flames, and the hiss bursts out in front.
           15.1 s    66 m  The flames run the gust down, and it loses its voice.

        The fire wins at 15.8 s, by 0.7 m.

        """,
    )
  })
}

test "a search of a course doesn't try the course's head start twice" {
  with_tool(() => {
    expect_prints(
      "--course duel --find",
      """
        Races tried: 4040 (wind 3854, fire 186)
          --seed 17 --head-start 600ms: 3 turns. The fire wins at 18.9 s, by 0.6 m.
          --seed 19 --head-start 180ms: 3 turns. The fire wins at 18.9 s, by 0.6 m.
          --seed 7 --head-start 450ms: 3 turns. The fire wins at 18.9 s, by 0.6 m.

        The land, from left to right:
              0 m  40 m of dry feather grass
             40 m  6 m of damp sedge
             46 m  20 m of dry wormwood
             66 m  24 m of dry reeds in bands

        The race:
            0.0 s     0 m  The gust sets off.
            0.6 s     0 m  The fire is lit.
            2.2 s    13 m  An ember leaps 6 m and steals the lead.
            8.4 s    42 m  Damp ground stalls the flames, and the hiss bursts out in front.
           18.3 s    87 m  The flames run the gust down, and it loses its voice.

        The fire wins at 18.9 s, by 0.6 m.

        """,
    )
  })
}

test "a search with a seed tries only that seed" {
  with_tool(() => {
    expect_prints(
      "'wide wormwood' --find --seed 33",
      """
        Races tried: 202 (wind 166, fire 36)
          --seed 33 --head-start 1104ms: 3 turns. The fire wins at 8.6 s, by 2.9 m.

        The land, from left to right:
              0 m  48 m of wormwood

        The race:
            0.0 s     0 m  The gust sets off.
            1.1 s     0 m  The fire is lit.
            3.9 s    21 m  An ember leaps 5 m and steals the lead.
            4.4 s    23 m  The gust outruns the flames, and the hiss bursts out in front.
            6.1 s    35 m  An ember leaps 6 m and steals the lead.

        The fire wins at 8.6 s, by 2.9 m.

        """,
    )
  })
}

test "a search with a seed and a head start tries one race" {
  with_tool(() => {
    expect_prints(
      "'tall dry reeds, 8 m of salt flat, wormwood' --find --seed 6 --head-start 1s",
      """
        Races tried: 1 (wind 0, fire 1)
          --seed 6 --head-start 1000ms: 1 turn. The fire wins at 9.3 s, by 12.3 m.

        The land, from left to right:
              0 m  24 m of tall dry reeds
             24 m  8 m of salt flat
             32 m  24 m of wormwood

        The race:
            0.0 s     0 m  The gust sets off.
            1.0 s     0 m  The fire is lit.
            5.0 s    20 m  The flames run the gust down, and it loses its voice.
            6.0 s    24 m  The gust slips ahead over the salt, with nothing to rustle.
            6.6 s    39 m  An ember leaps 15 m and steals the lead.

        The fire wins at 9.3 s, by 12.3 m.

        """,
    )
  })
}

test "races that tie go to the lower seed and the shorter head start" {
  with_tool(() => {
    expect_prints(
      "'1 m of salt flat, reeds' --find",
      """
        Races tried: 4020 (wind 4020, fire 0)
          --seed 1 --head-start 0ms: 0 turns. The wind wins at 6.1 s, before the fire ever takes hold.
          --seed 2 --head-start 0ms: 0 turns. The wind wins at 6.1 s, before the fire ever takes hold.
          --seed 3 --head-start 0ms: 0 turns. The wind wins at 6.1 s, before the fire ever takes hold.

        The land, from left to right:
              0 m  1 m of salt flat
              1 m  24 m of reeds

        The race:
            0.0 s     0 m  The gust sets off.

        The wind wins at 6.1 s, before the fire ever takes hold.

        """,
    )
  })
}

test "a listed line's options give its result, and the first line's give the same race" {
  with_tool(() => {
    words = "'6 m of dry sedge, 1 m of hollow'"
    asked = each("", "--winner fire", "--seed=-5", "--head-start 20900us", "--winner wind --seed 0")
    found = run_command("{words} --find {asked} -o found.wav")
    (shortlist, some(story)) = found.stdout.cut_text("\n\n") else panic("a story follows")
    expect found.exit_code == 0 and read_file_bytes("race.wav") is none
    for place, line in shortlist.lines()[1..] {
      (options, some(summary)) = line.cut(':') else panic("a result follows")
      again = run_command("{words} {options}")
      expect again.stdout.lines().last() == summary.cut_text(". ").1
      if place == 0 {
        expect again.stdout == story and read_file_bytes("race.wav") == read_file_bytes("found.wav")
      }
    }
  })
}

// What a search of the duel prints, if the wind has to win.
pub const duel_for_the_wind = """
  Races tried: 4040 (wind 3854, fire 186)
    --seed 3 --head-start 630ms: 2 turns. The wind wins at 19.0 s, by a stalk.
    --seed 16 --head-start 450ms: 2 turns. The wind wins at 19.0 s, by a stalk.
    --seed 5 --head-start 450ms: 2 turns. The wind wins at 19.0 s, by 0.1 m.

  The land, from left to right:
        0 m  40 m of dry feather grass
       40 m  6 m of damp sedge
       46 m  20 m of dry wormwood
       66 m  24 m of dry reeds in bands

  The race:
      0.0 s     0 m  The gust sets off.
      0.6 s     0 m  The fire is lit.
      4.8 s    24 m  The flames run the gust down, and it loses its voice.
      8.2 s    41 m  Damp ground stalls the flames, and the hiss bursts out in front.

  The wind wins at 19.0 s, by a stalk.

  """

test "a search for the wind's best race still counts the fire's wins" {
  with_tool(() => expect_prints("--course duel --find --winner wind", duel_for_the_wind))
}

test "a runner who wins no race gets none saved" {
  with_tool(() => {
    expect_refused("'damp reeds' --find --winner fire", "the fire wins none of the races tried", 3)
    no_head_start = "'3 m of dry sedge' --head-start 0s --find --winner wind"
    expect_refused(no_head_start, "the wind wins none of the races tried", 3)
  })
}

test "a winner can only be asked of a search, and has to be a runner" {
  with_tool(() => {
    expect_refused("'dry reeds' --winner fire", "--find")
    expect_refused("--list --winner wind", "--find")
    expect_refused("'dry reeds' --find --winner rain", "wind, fire")
  })
}

test "a mistake is still a mistake in a search, and the help explains the search" {
  with_tool(() => {
    expect_refused("cactus --find", "isn't a word for land")
    expect_refused("--find", "describe some land")
    expect run_command("--list --find") == run_command("--list")
    expect run_command("--help").stdout.contains("--find tries only these races")
  })
}

test "a search whose race can't be saved prints no shortlist" {
  with_tool(() => {
    outcome = run_command("1 m of reeds --find -o missing/race.wav")
    expect outcome.exit_code == 1 and outcome.stdout == "" and outcome.stderr.contains("missing")
  })
}
