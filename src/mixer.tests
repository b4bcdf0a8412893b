import ./fixtures { ms, planted }

fn played(staged: Race) -> List<Frame> { play(staged, score.write(staged)) }

fn power(frame: Frame) -> Int { Int(frame.left).pow(2) + Int(frame.right).pow(2) }

// Returns the share of the sound's power that's in the right ear.
fn rightness(frames: [Frame]) -> F64 {
  var left = 0.0, right = 0.0
  for frame in frames {
    left += F64(frame.left).powi(2)
    right += F64(frame.right).powi(2)
  }

  right / (left + right)
}

test "the race runs from the left ear to the right" {
  staged = race.run(planted("10 m of thin sedge"), ms(100))
  frames = played(staged)
  shares = frames[..staged.won_at].chunks(ms(400)).map(piece => rightness(piece))
  expect shares[0] < 0.1 and shares.is_sorted()
  expect rightness(frames[staged.won_at + ms(500)..]) > 0.999
}

test "a salt flat is silent, even under a winning gust" {
  staged = race.run(planted("1 m of hollow, 15 m of salt"), ms(50))
  frames = played(staged)
  expect frames[ms(1000)..staged.won_at].all(frame => frame == Frame {})
  expect frames[staged.won_at..][..ms(10)].any(frame => frame != Frame {})
}

test "a fire in bands gallops: three even beats, the last the loudest, and then a rest" {
  plant = each("feather grass", "wormwood", "reeds", "sedge")
  staged = race.run(planted("10 m of dry {plant} in bands"), 0)
  beat = staged.fire[30] else panic("the fire gets to the second band")
  powers = played(staged)[..16 * beat].chunks(beat).map(piece => piece.sum(frame => power(frame)))
  for stride in powers.chunks(4) {
    expect stride[2] > max(stride[0], stride[1])
    expect stride[3] * 10 < min(stride[0], stride[1])
  }
}

test "while the fire leads, the mix is the same as with no wind at all" {
  staged = race.run(planted("5 m of dry reeds, 2 m of hollow"), ms(100))
  [_, fire, wind] = staged.leads() else panic("the lead changes twice")
  frames = played(staged)
  windless = play(staged, score.write(staged).map(part => Part { burn: part.burn }))
  expect frames[fire.since..wind.since] == windless[fire.since..wind.since]
  expect frames[..fire.since] != windless[..fire.since]
  expect frames[wind.since..][..ms(50)] != windless[wind.since..][..ms(50)]
}
