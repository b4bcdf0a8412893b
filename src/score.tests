import ./fixtures { Sketch, ms, planted, sketched }

fn hisses_in(parts: [Part], start: Int, end: Int) -> Bool {
  parts.any(part => part.hiss is some(hiss) and hiss.start < end and start < hiss.end)
}

test "the hiss stops the moment the fire gets ahead, and is back when the gust is" {
  staged = race.run(planted("dry feather grass, 9 m of hollow"), ms(200))
  parts = write(staged)
  [_, fire, wind] = staged.leads() else panic("the lead changes twice")
  expect hisses_in(parts, fire.since - ms(30), fire.since)
  expect not hisses_in(parts, fire.since, wind.since)
  expect hisses_in(parts, wind.since, wind.since + ms(30))
}

test "an ember silences grass that's still standing, in the middle of its hiss" {
  var sketch = List.filled(300, Sketch { wind_pace: 200, fire_pace: 400 })
  sketch[0].ember = 100
  staged = race.run(sketched(sketch), 1000)
  stolen = staged.leads()[1]
  part = write(staged)[stolen.first - 1]
  expect part.hiss?.end == stolen.since
  expect part.burn is some(burn) and burn.start > stolen.since
}

test "the score has no hiss during a lead of the fire's" (sketch: List<Sketch>, head_start: u16) {
  staged = race.run(sketched(sketch), head_start)
  leads = staged.leads()
  hisses = write(staged).filter_map(part => part.hiss)
  for at, lead in leads {
    if lead.runner is :wind { continue }
    until = leads.get(at + 1)?.since else Int.max_value()
    expect hisses.all(hiss => hiss.end <= lead.since or until <= hiss.start)
  }
}
