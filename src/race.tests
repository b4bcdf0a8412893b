import ./fixtures { Sketch, ms, planted, sketched }

test "the gust outruns a fire in ordinary grass, and loses to one in dry grass" {
  expect run(planted("feather grass"), ms(200)).winner == :wind
  expect run(planted("dry feather grass"), ms(200)).winner == :fire
}

test "a dead heat goes to the fire" {
  course = planted("1 m of dry feather grass")
  dead_heat = run(course, ms(1000)).won_at - run(course, 0).won_at
  expect run(course, dead_heat).winner == :fire
  expect run(course, dead_heat + 1).winner == :wind
}

test "a damp hollow stalls the flames, and the gust gets back in front" {
  race = run(planted("dry feather grass, a hollow"), ms(200))
  expect race.leads().map(lead => lead.runner) == [:wind, :fire, :wind]
}

test "a fire that's lit on salt never takes" {
  expect run(planted("salt, dry reeds"), 0).fire.all(caught => caught is none)
}

test "a fire that would be lit after the finish burns nothing" {
  expect run(planted("2 m of dry reeds"), ms(9000)).fire.all(caught => caught is none)
}

test "an ember leaps over the gust and steals the lead" {
  var sketch = List.filled(300, Sketch { wind_pace: 200, fire_pace: 200 })
  sketch[0].ember = 100
  race = run(sketched(sketch), 1000)
  expect race.leads()[1].seized == 100 and race.leads()[1].first < 100
  expect race.embers.get(100) == 0
  expect race.winner == :fire
}

test "only embers cross a salt flat, and they don't light damp ground" (seed: Int) {
  crosses = run(planted("tall reeds, 4 m of salt, 20 m of dry sedge", seed), 0)
  expect crosses.fire[28 * land.spots_per_metre..].any(caught => caught is not none)

  far_side = each("20 m of salt, 20 m of dry sedge", "4 m of salt, 20 m of damp sedge")
  dies = run(planted("tall reeds, {far_side}", seed), 0)
  expect dies.fire[24 * land.spots_per_metre..].all(caught => caught is none)
}

// Lets the fire spread in the order that things happen, where `burn` goes from left to right.
fn spread_in_time(course: Land, lit_at: Int) -> List<Int?> {
  var caught = List<Int?>.filled(course.spots.size, none), coming: List<(Int, Int)> = [(lit_at, 0)]
  while coming.find_min_by(arrival => arrival.0) is some(next) {
    (now, at) = coming.remove(next)
    spot = course.spots.get(at) else continue
    pace = spot.fire_pace else continue
    if caught[at] is not none { continue }

    caught[at] = now
    coming.push((now + pace, at + 1))
    if spot.stalk?.ember is some(leap) and at < course.finish {
      target = min(at + leap, course.finish)
      if course.spots[target].catches_embers {
        coming.push((now + (target - at) * 48 + ms(100), target))
      }
    }
  }

  caught
}

test "the fire spreads as in a simple model" (sketch: List<Sketch>, head_start: u16) {
  course = sketched(sketch)
  expect burn(course, head_start).catches == spread_in_time(course, head_start)
}

// The claims of `leads` put them in order along the course, and this puts them in order of time.
test "the first lead is from the first moment, and the others follow in order" (
  sketch: List<Sketch>,
  head_start: u16,
) {
  times = run(sketched(sketch), head_start).leads().map(lead => lead.since)
  expect times[0] == 0 and times.is_sorted()
}

test "a longer head start never costs the gust the race" (
  sketch: List<Sketch>,
  some_start: u16,
  more: u16,
) {
  course = sketched(sketch)
  if run(course, some_start).winner is :wind {
    expect run(course, Int(some_start) + more).winner == :wind
  }
}
