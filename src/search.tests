import ./courses { Course }
import ./description
import ./fixtures { Cover, Plots, Sketch, ms, patches_of, planted, sketched }
import ./judging { judge }

// Spots that the gust crosses in 10 ms each, and the fire in `fire_ms`.
fn stretch(spots: Int, fire_ms: Int, cover: Cover = :stalk) -> List<Sketch> {
  List.filled(spots, Sketch { wind_pace: ms(10), fire_pace: ms(fire_ms), cover })
}

fn leaders(race: Race) -> List<Runner> { race.leads().map(lead => lead.runner) }

test "the first lead is no turn" {
  expect count_turns(race.run(sketched(stretch(200, 5)), each(0, ms(5000)))) == 0
}

test "a lead counts from exactly half a second" {
  // The fire draws level at the 50th spot.
  course = sketched(stretch(300, 5))
  expect race.run(course, ms(250)).leads()[1].since == ms(500)
  expect count_turns(race.run(course, ms(250))) == 1
  expect race.run(course, ms(250) - 1).leads()[1].since == ms(500) - 1
  expect count_turns(race.run(course, ms(250) - 1)) == 0
}

test "the last lead lasts until the win" {
  // The fire leads from the 100th spot on.
  expect count_turns(race.run(sketched(stretch(200, 5)), ms(500))) == 1
  expect count_turns(race.run(sketched(stretch(199, 5)), ms(500))) == 0
}

test "a lead that's too short to notice makes no turn, and nor does winning it back" {
  staged = race.run(sketched(stretch(110, 5) + stretch(200, 20)), ms(500))
  expect leaders(staged) == [:wind, :fire, :wind] and count_turns(staged) == 0
}

test "the gust's lead needs a stalk, and the chee grass isn't enough" {
  bare = stretch(300, 5) + stretch(200, 5, each(Cover.salt, Cover.turf))
    .map(spot => Sketch { ..spot, fire_pace: ms(100) })
  staged = race.run(sketched(bare), ms(500))
  expect leaders(staged) == [:wind, :fire, :wind] and count_turns(staged) == 1
  expect count_turns(race.run(sketched(bare + stretch(1, 5)), ms(500))) == 2
}

test "a stalk that the fire gets to first does nothing for the gust's lead" {
  // The gust leads over the first 100 spots, and the two get to the next together.
  expect count_turns(race.run(sketched(stretch(100, 5, :turf) + stretch(200, 5)), ms(500))) == 0
  expect count_turns(race.run(sketched(stretch(99, 5, :turf) + stretch(200, 5)), ms(500))) == 1
}

test "a gust that slips ahead over salt, and loses the lead there, makes no turn" {
  staged = race.run(planted("tall dry reeds, 8 m of salt flat, wormwood", 6), ms(1000))
  expect leaders(staged) == [:wind, :fire, :wind, :fire] and count_turns(staged) == 1
}

// Counts the turns by the judge's times alone.
fn judged_turns(race: Race) -> Int {
  judged = judge(race)
  moments = [judged.start] + judged.changes + [judged.finish]
  var noticed = List<Runner>()
  for at in 1..moments.size {
    (from, until) = (moments[at - 1], moments[at])
    var is_heard = from.runner is :fire
    for place, spot in race.course.spots[..race.course.finish] {
      if spot.stalk is not none and from.time <= race.wind[place] < until.time { is_heard = true }
    }

    if is_heard and until.time - from.time >= 24_000 { noticed.push(from.runner) }
  }

  noticed.dedup()
  max(noticed.size - 1, 0)
}

test "any land's turns agree with a judge" (plots: Plots, seed: Int, head_start: u16) {
  staged = race.run(land.plant(patches_of(plots), seed), head_start)
  expect count_turns(staged) == judged_turns(staged)
}

test "any sketch's turns agree with a judge" (sketch: List<Sketch>, head_start: u16) {
  staged = race.run(sketched(sketch), head_start)
  expect count_turns(staged) == judged_turns(staged)
}

test "a course's turns agree with a judge" {
  staged = race.run(planted(each(Course.all).words(), each(1..4)), ms(each(0, 300, 700, 1500)))
  expect count_turns(staged) == judged_turns(staged)
}

test "the seeds are 1 to 20, or only the one that's given" {
  expect seeds(none) == [1, 2, 3, 4, 5, 6, 7, 8, 9, 10, 11, 12, 13, 14, 15, 16, 17, 18, 19, 20]
  expect seeds(-33) == [-33]
}

test "the head starts go up by a millisecond for each metre, and the usual one is tried once" {
  seventy = description.parse("64 m of reeds, a salt flat")
  tried = head_starts(none, 1s, seventy)
  expect tried.size == 202 and tried[..3] == [0, 70, 140] and tried[200..] == [14_000, 1000]
  expect head_starts(none, each(700ms, 14s), seventy) == tried[..201]
  expect head_starts(none, 14_070ms, seventy) == tried[..201] + [14_070]
  expect head_starts(20_900us, 1s, seventy) == [20]
}

test "each seed is tried with each head start" {
  trials = try_all(description.parse("10 m of dry sedge, a hollow"), [7, 1], [100, 9000])
  expect trials.map(trial => (trial.seed, trial.head_start_ms))
    == [(7, 100), (7, 9000), (1, 100), (1, 9000)]
  expect trials[2] == Trial {
    seed: 1,
    head_start_ms: 100,
    winner: :wind,
    turns: 2,
    gap: 214,
    verdict: "The wind wins at 3.2 s, by 4.3 m.",
  }

  expect trials[3].gap is none and trials[3].turns == 0
}

fn trial(seed: Int, head_start_ms: Int, turns: Int, gap: Int?, winner: Runner = :wind) -> Trial {
  Trial { seed, head_start_ms, winner, turns, gap, verdict: "Someone wins." }
}

test "more turns come first, then a smaller margin, a lower seed and a shorter head start" {
  best_first = [
    trial(9, 900, 3, none),
    trial(8, 800, 2, 0),
    trial(7, 700, 2, 1),
    trial(-1, 600, 2, 4_000_000),
    trial(5, 400, 2, 4_000_000),
    trial(5, 500, 2, 4_000_000),
    trial(1, 0, 2, none),
    trial(0, 0, 1, 0),
  ]
  rest = best_first[each(0..best_first.size)..]
  expect shortlist(rest, none)[0] == rest[0] and shortlist(rest.reversed(), none)[0] == rest[0]
}

test "the shortlist has three seeds at most, and the best race of each" {
  trials = [
    trial(1, 0, 1, 5),
    trial(1, 9, 4, 5),
    trial(1, 5, 3, 5),
    trial(2, 0, 0, 5),
    trial(3, 0, 2, 5),
  ]
  expect shortlist(trials + [trial(4, 0, 1, 5)], none) == [trials[1], trials[4], trial(4, 0, 1, 5)]
  expect shortlist(trials[..4], none) == [trials[1], trials[3]]
}

test "a seed's best race for the runner that's wanted needn't be its best" {
  trials = [trial(1, 0, 1, 5, :fire), trial(1, 9, 4, 5, :wind), trial(2, 0, 2, 5, :wind)]
  expect shortlist(trials, :fire) == [trials[0]] and shortlist(trials, :wind) == trials[1..]
  expect shortlist(trials[1..], :fire) == []
}

test "the report counts every race, and lists the shortlist" {
  trials = [trial(1, 0, 0, 5), trial(-2, 14_000, 1, 5), trial(3, 7, 1000, 5, :fire)]
  expect report(trials, trials) == """
    Races tried: 3 (wind 2, fire 1)
      --seed 1 --head-start 0ms: 0 turns. Someone wins.
      --seed -2 --head-start 14000ms: 1 turn. Someone wins.
      --seed 3 --head-start 7ms: 1000 turns. Someone wins.

    """
}
