// Runs the real main on descriptions of land: first those that are raced, and then those that are
// refused. description.tests tries far more wordings, without racing them.
import server/scenarios { CommandResult, run_command }
import ./main { expect_prints, expect_refused, with_tool }

with scenarios

test "a patch can run over a line break, and a hollow can have a plant" {
  with_tool(() => {
    arguments = "'dry feather\ngrass, reeds in a narrow hollow,' "
      + "'dry reed grass, a hollow of tall wormwood' --head-start 300ms"
    expect_prints(arguments, """
      The land, from left to right:
            0 m  24 m of dry feather grass
           24 m  3 m of damp reeds
           27 m  24 m of dry reeds
           51 m  6 m of tall damp wormwood

      The race:
          0.0 s     0 m  The gust sets off.
          0.3 s     0 m  The fire is lit.
          2.0 s    11 m  An ember leaps 3 m and steals the lead.
          5.1 s    25 m  Damp ground stalls the flames, and the hiss bursts out in front.
         10.5 s    47 m  The flames run the gust down, and it loses its voice.
         11.6 s    51 m  Damp ground stalls the flames, and the hiss bursts out in front.

      The wind wins at 12.7 s, by 4.0 m.

      """)
  })
}

test "lengths that can only be a patch's own are all raced" {
  with_tool(() => {
    expect_prints(
      "'Narrow, dry reeds in bands, salt flats 2 m, tall wormwood, and then a damp patch of sedge "
        + "3 m long, 30 m of tall dry reed beds in bands'",
      """
        The land, from left to right:
              0 m  12 m of dry reeds in bands
             12 m  2 m of salt flat
             14 m  24 m of tall wormwood
             38 m  3 m of damp sedge
             41 m  30 m of tall dry reeds in bands

        The race:
            0.0 s     0 m  The gust sets off.
            1.0 s     0 m  The fire is lit.
            3.5 s    16 m  An ember leaps 5 m and steals the lead.

        The fire wins at 12.7 s, by 13.2 m.

        """,
    )
  })
}

test "wordings that may not be what was meant are raced, and the land shows how they were read" {
  with_tool(() => {
    expect_prints(
      "'3 m, tall reeds; parched feathergrass flats, then 30 m more, a hollow. Sparse reeds 3 m low'",
      """
        The land, from left to right:
              0 m  3 m of tall reeds
              3 m  24 m of dry feather grass
             27 m  30 m of damp sedge
             57 m  3 m of short thin reeds

        The race:
            0.0 s     0 m  The gust sets off.
            1.0 s     0 m  The fire is lit.

        The wind wins at 12.3 s, by 24.0 m.

        """,
    )
  })
}

test "\"a metre of\" is one metre, and metres with no number are refused" {
  with_tool(() => {
    expect_refused("'some metres of reeds'", "\"metres\"")
    expect_prints(
      "'dry feather grass, a metre of salt, dry wormwood'",
      """
        The land, from left to right:
              0 m  24 m of dry feather grass
             24 m  1 m of salt flat
             25 m  24 m of dry wormwood

        The race:
            0.0 s     0 m  The gust sets off.
            1.0 s     0 m  The fire is lit.
            5.2 s    27 m  An ember leaps 3 m and steals the lead.

        The fire wins at 8.5 s, by 5.6 m.

        """,
    )
  })
}

test "an unknown word is named, and the help lists the known ones" {
  with_tool(() => {
    expect run_command("cactus") == CommandResult {
      exit_code: 2,
      stderr: "firewind: \"cactus\" isn't a word for land. --help lists the words\n",
    }

    expect run_command("--help").stdout.contains("wormwood")
  })
}

test "a stray word is a mistake, and nothing is raced" {
  with_tool(() => {
    expect_refused("'reeds with bands, wormwood'", "\"bands\" is set apart")
    expect_refused("'feather grass, 30 m long, a hollow, reeds'", "\"30\" is set apart")
  })
}

test "a patch that doesn't say what its ground is isn't left out of the race" {
  with_tool(() => {
    expect_refused("'dry feather grass, flats, dry wormwood'", "\"flats\"")
    expect_refused("'a damp patch, reeds'", "\"patch\"")
  })
}

test "words with no ground aren't swallowed by the patch after \"then\"" {
  with_tool(() => {
    expect_refused("'dry feather grass, then 30 m more, then a hollow'", "need their ground")
  })
}

test "neither a new argument nor a new line stands for a comma" {
  with_tool(() => {
    expect_refused("'dry feather grass' 'a hollow'", "Put a comma between two patches")
    expect_refused("'tall reeds\ndry reeds'", "Put a comma between two patches")
  })
}

test "a dot that might end a patch is refused, and so is a missing comma after bands" {
  with_tool(() => {
    expect_refused("'a hollow of 10 m. of reeds'", "the dot in \"m. of\" might end a patch")
    expect_refused("'reeds in bands 9 m of hollow'", "Put a comma between two patches")
  })
}

test "the width of bands isn't taken for the patch's length" {
  with_tool(() => {
    bands = each("2 m bands", "bands 2 m wide", "narrow bands")
    expect_refused("'dry reeds in {bands}'", "the width of bands can't be set")
  })
}

test "a height isn't taken for the patch's length" {
  with_tool(() => {
    expect_refused("'feather grass, reeds 3 m tall'", "\"tall\"")
    expect_refused("'3 m high reeds'", "a height can't be given in metres")
  })
}

test "land that's too long for a WAV file is refused" {
  with_tool(() => expect_refused("'80000 m of reeds, 1 m of salt'", "more than 80000 m"))
}
