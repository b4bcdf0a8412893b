import ./description
import ./fixtures { Sketch, ms, planted, sketched }

fn told(words: Str, head_start: Int) -> Text {
  tell(description.parse(words), race.run(planted(words), head_start))
}

test "the story has the land, each change of lead and the result" {
  expect told("10 m of dry sedge, a hollow", ms(100)) == """
    The land, from left to right:
          0 m  10 m of dry sedge
         10 m  6 m of damp sedge

    The race:
        0.0 s     0 m  The gust sets off.
        0.1 s     0 m  The fire is lit.
        1.5 s     7 m  The flames run the gust down, and it loses its voice.
        2.0 s    10 m  Damp ground stalls the flames, and the hiss bursts out in front.

    The wind wins at 3.2 s, by 4.3 m.

    """
}

test "the story says what became of a fire that didn't finish" {
  expect told("reeds, 30 m of salt", ms(900)).contains("no farther than the edge of the salt")
  expect told("salt, reeds", 0).contains("before the fire ever takes hold")
}

test "an ember gets the credit for the lead that it steals" {
  var sketch = List.filled(300, Sketch { wind_pace: 200, fire_pace: 200 })
  sketch[0].ember = 100
  expect tell([], race.run(sketched(sketch), 1000))
    .contains("An ember leaps 2 m and steals the lead")
}

test "any race ends with its winner's name" (sketch: List<Sketch>, head_start: u16) {
  staged = race.run(sketched(sketch), head_start)
  expect tell([], staged).lines().last() is some(line)
    and line.starts_with("The {staged.winner.name} wins")
}
