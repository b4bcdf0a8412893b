import ./fixtures { ms, planted }

test "the gust outruns a fire in ordinary grass, and loses to one in dry grass" {
  expect run(planted("feather grass"), ms(200)).winner == :wind
  expect run(planted("dry feather grass"), ms(200)).winner == :fire
}

test "a dead heat goes to the fire" {
  course = planted("1 m of dry feather grass")
  dead_heat = run(course, ms(1000)).won_at - run(course, 0).won_at
  expect run(course, dead_heat).winner == :fire
  expect run(course, dead_heat + 1).winner == :wind
}

test "a damp hollow stalls the flames, and the gust gets back in front" {
  race = run(planted("dry feather grass, a hollow"), ms(200))
  var leaders = race.leaders()
  leaders.dedup()
  expect leaders == [:wind, :fire, :wind]
}

test "a fire that's lit on salt never takes" {
  expect run(planted("salt, dry reeds"), 0).fire.all(caught => caught is none)
}

test "a fire that would be lit after the finish burns nothing" {
  expect run(planted("2 m of dry reeds"), ms(9000)).fire.all(caught => caught is none)
}
