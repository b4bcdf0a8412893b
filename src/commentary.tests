import ./description
import ./courses { Course }
import ./fixtures { Plots, Sketch, ms, patches_of, planted, raced, sketched }
import ./judging { Arrival, Judgement, judge }
import ./land
import ./race { Runner }
import ./score

fn told(words: Str, head_start: Int) -> Text {
  tell(description.parse(words), race.run(planted(words), head_start))
}

test "the story has the land, each change of lead and the result" {
  expect told("10 m of dry sedge, a hollow", ms(100)) == """
    The land, from left to right:
          0 m  10 m of dry sedge
         10 m  6 m of damp sedge

    The race:
        0.0 s     0 m  The gust sets off.
        0.1 s     0 m  The fire is lit.
        1.5 s     7 m  The flames run the gust down, and it loses its voice.
        2.0 s    10 m  Damp ground stalls the flames, and the hiss bursts out in front.

    The wind wins at 3.2 s, by 4.3 m.

    """
}

test "the story lists each patch with the words that were set before it" {
  words = "Tall, dry reeds, then thin, dry wormwood, 10 m. of dry reeds in bands"
  expect told(words, ms(1000)) == """
    The land, from left to right:
          0 m  24 m of tall dry reeds
         24 m  24 m of thin dry wormwood
         48 m  10 m of dry reeds in bands

    The race:
        0.0 s     0 m  The gust sets off.
        1.0 s     0 m  The fire is lit.
        3.5 s    18 m  An ember leaps 8 m and steals the lead.

    The fire wins at 9.4 s, by 16.0 m.

    """
}

test "a fire that dies at the salt is told in its turn" {
  expect told("10 m of dry sedge, 5 m of dry sedge, 30 m of salt", ms(100)) == """
    The land, from left to right:
          0 m  10 m of dry sedge
         10 m  5 m of dry sedge
         15 m  30 m of salt flat

    The race:
        0.0 s     0 m  The gust sets off.
        0.1 s     0 m  The fire is lit.
        1.5 s     7 m  The flames run the gust down, and it loses its voice.
        2.9 s    15 m  The fire gets no farther than the edge of the salt.
        3.0 s    15 m  The gust slips ahead over the salt, with nothing to rustle.

    The wind wins at 7.0 s, by 30.0 m.

    """
}

test "the story says what became of a fire that didn't finish" {
  expect told("reeds, 30 m of salt", ms(900)).contains("no farther than the edge of the salt")
  expect told("salt, reeds", 0).contains("before the fire ever takes hold")
}

test "with no head start, the fire is said to lead as it's lit" {
  expect told("feather grass", 0) == """
    The land, from left to right:
          0 m  24 m of feather grass

    The race:
        0.0 s     0 m  The gust sets off.
        0.0 s     0 m  The fire is lit, and takes the lead.
        0.0 s     0 m  The gust outruns the flames, and the hiss bursts out in front.
        2.0 s    11 m  An ember leaps 3 m and steals the lead.

    The fire wins at 4.8 s, by 0.2 m.

    """
  expect told("dry feather grass", 0).contains("The fire is lit, and takes the lead.")
  expect not told("salt, dry feather grass", 0).contains("The fire is lit")
}

test "with the least head start, the gust leads first" {
  expect told("dry feather grass", ms(1)) == """
    The land, from left to right:
          0 m  24 m of dry feather grass

    The race:
        0.0 s     0 m  The gust sets off.
        0.0 s     0 m  The fire is lit.
        0.0 s     0 m  The flames run the gust down, and it loses its voice.

    The fire wins at 3.9 s, by 4.3 m.

    """
}

test "a gust that gets ahead after the last stalk isn't said to hiss" {
  story = told("dry feather grass, 1 m of hollow in bands, 30 m of salt", ms(400))
  expect story.contains("5.0 s    25 m  Damp ground stalls the flames")
  expect not story.contains("hiss")
}

test "an ember gets the credit for the lead that it steals" {
  var sketch = List.filled(300, Sketch { wind_pace: 200, fire_pace: 200 })
  sketch[0].ember = 100
  expect tell([], race.run(sketched(sketch), 1000))
    .contains("An ember leaps 2 m and steals the lead")
}

test "a win by the fire is measured back to where the gust was" {
  // The fire covers the 6 m in 0.625 s, while the gust covers 3 m.
  halfway = sketched(List.filled(300, Sketch { wind_pace: 200, fire_pace: 100 }))
  expect verdict(race.run(halfway, 0)) == "The fire wins at 0.6 s, by 3.0 m."
  expect verdict(race.run(halfway, 29_000)) == "The fire wins at 1.2 s, by 0.1 m."
  expect verdict(race.run(halfway, each(29_200, 30_000))).ends_with("s, by a stalk.")
}

// Whether a printed number is `count / per_unit`, rounded to the nearest `step`.
fn reads_as(word: Str, count: Int, per_unit: Int, step: F64) -> Bool {
  word.to_float() is some(number) and (number - F64(count) / F64(per_unit)).abs() <= 0.5001 * step
}

// Returns how far the ember flew that lit the grass at this arrival.
fn leap_to(race: Race, lit: Arrival) -> Int? {
  for from in 0..lit.spot {
    (some(thrown), some(leap)) =
      (race.fire[from], race.course.spots[from].stalk?.ember) else continue
    flight = lit.spot - from
    lands_here = min(from + leap, race.course.finish) == lit.spot
    if lands_here and thrown + flight * 48 + ms(100) == lit.time { return flight }
  }

  none
}

// Whether the score has a hiss from the frame `start`, before the frame `end` and before the gust
// gets to any salt.
fn is_hiss_heard(race: Race, start: Int, end: Int) -> Bool {
  for spot, part in score.write(race) {
    if race.wind[spot] < start { continue }
    if race.wind[spot] >= end or race.course.spots[spot].fire_pace is none { return false }
    if part.hiss is not none { return true }
  }

  false
}

// Who a reader takes to be leading after this line, or none if it doesn't say.
fn leader_after(line: Str) -> Runner? {
  if ["the lead", "loses its voice"].any(cue => line.contains(cue)) { return :fire }
  if ["sets off", "in front", "slips ahead"].any(cue => line.contains(cue)) { return :wind }
  none
}

// A reader has to meet each of the judge's leaders in turn, from the first moment on.
fn expect_every_leader_told(lines: [Str], judged: Judgement) {
  var leaders = ([judged.start] + judged.changes).map(arrival => arrival.runner)
  if judged.start.runner is :fire { leaders.insert(0, :wind) }  // The gust sets off all the same.
  expect lines.filter_map(line => leader_after(line)) == leaders
}

fn expect_a_true_story(race: Race) {
  judged = judge(race)
  lines = tell([], race).lines()
  expect_every_leader_told(lines, judged)

  changes = lines.filter(line => ["ember", "flames", "slips ahead"].any(cue => line.contains(cue)))
  expect changes.size == judged.changes.size
  for index, change in judged.changes {
    line = changes[index]
    words = line.words().list()
    expect reads_as(words[0], change.time, 48_000, 0.1) and reads_as(words[2], change.spot, 50, 1.0)
    expect (line.contains("steals") or line.contains("loses its voice")) == (change.runner is :fire)

    // The fire took the lead by an ember unless it came along the ground from the spot before.
    behind = change.spot - 1
    is_along_ground =
      race.fire[behind] is some(time) and race.course.spots[behind].fire_pace == change.time - time
    expect line.contains("ember") == (change.runner is :fire and not is_along_ground)
    if line.contains("ember") {
      leap = leap_to(race, change) else panic("an ember was thrown")
      expect reads_as(words[7], leap, 50, 1.0)
    }

    ground = race.course.spots[change.spot]
    is_damp = ground.fire_pace is not none and not ground.catches_embers
    expect line.contains("over the salt") == (ground.fire_pace is none)
    expect line.contains("Damp ground") == (change.runner is :wind and is_damp)

    until = judged.changes.get(index + 1)?.time else Int.max_value()
    expect line.contains("hiss") == is_hiss_heard(race, change.time, until)
  }

  result = lines[lines.size - 1]
  words = result.words().list()
  expect race.winner == judged.finish.runner and result.starts_with("The {race.winner.name} wins")
  expect reads_as(words[4], judged.finish.time, 48_000, 0.1)
  expect match judged.loser_front.map(front => race.course.finish - front) {
    none => result.ends_with("before the fire ever takes hold.")
    some(0..=4) => result.ends_with("by a stalk.")
    some(gap) => reads_as(words[7], gap, 50, 0.1)
  }
}

test "a course's story agrees with a judge" {
  expect_a_true_story(raced(each(Course.all), each(1..6)))
}

test "any land's story agrees with a judge" (plots: Plots, seed: Int, head_start: u16) {
  expect_a_true_story(race.run(land.plant(patches_of(plots), seed), head_start))
}

test "any land's story with no head start agrees with a judge" (plots: Plots, seed: Int) {
  expect_a_true_story(race.run(land.plant(patches_of(plots), seed), 0))
}

test "any sketch's story agrees with a judge" (sketch: List<Sketch>, head_start: u16) {
  expect_a_true_story(race.run(sketched(sketch), head_start))
}
