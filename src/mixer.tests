import ./courses { Course }
import ./fixtures { ms, planted, raced, sketched }
import ./recording

fn played(staged: Race) -> List<Frame> { play(staged, score.write(staged)) }

fn power(frame: Frame) -> Int { Int(frame.left).pow(2) + Int(frame.right).pow(2) }

// Returns the share of the sound's power that's in the right ear.
fn rightness(frames: [Frame]) -> F64 {
  var left = 0.0, right = 0.0
  for frame in frames {
    left += F64(frame.left).powi(2)
    right += F64(frame.right).powi(2)
  }

  right / (left + right)
}

test "the race runs from the left ear to the right" {
  staged = race.run(planted("10 m of thin sedge"), ms(100))
  frames = played(staged)
  shares = frames[..staged.won_at].chunks(ms(400)).map(piece => rightness(piece))
  expect shares[0] < 0.1 and shares.is_sorted()
  expect rightness(frames[staged.won_at + ms(500)..]) > 0.999
}

test "a salt flat is silent, even under a winning gust" {
  staged = race.run(planted("1 m of hollow, 15 m of salt"), ms(50))
  frames = played(staged)
  expect frames[ms(1000)..staged.won_at].all(frame => frame == Frame {})
  expect frames[staged.won_at..][..ms(10)].any(frame => frame != Frame {})
}

test "a fire in bands gallops: three even beats, the last the loudest, and then a rest" {
  plant = each("feather grass", "wormwood", "reeds", "sedge")
  staged = race.run(planted("10 m of dry {plant} in bands"), 0)
  beat = staged.fire[30] else panic("the fire gets to the second band")
  powers = played(staged)[..16 * beat].chunks(beat).map(piece => piece.sum(frame => power(frame)))
  for stride in powers.chunks(4) {
    expect stride[2] > max(stride[0], stride[1])
    expect stride[3] * 10 < min(stride[0], stride[1])
  }
}

test "while the fire leads, the mix is the same as with no wind at all" {
  staged = race.run(planted("5 m of dry reeds, 2 m of hollow"), ms(100))
  [_, fire, wind] = staged.leads() else panic("the lead changes twice")
  frames = played(staged)
  windless = play(staged, score.write(staged).map(part => Part { burn: part.burn }))
  expect frames[fire.since..wind.since] == windless[fire.since..wind.since]
  expect frames[..fire.since] != windless[..fire.since]
  expect frames[wind.since..][..ms(50)] != windless[wind.since..][..ms(50)]
}

fn decibels(frames: [Frame]) -> F64 {
  var total = 0.0
  for frame in frames { total += F64(power(frame)) }
  10.0 * (total / F64(frames.size) / unit.powi(2)).log10()
}

// Returns how far along the course the sound seems to be, from 0 at the start to 1 at the line.
fn heard_position(frames: [Frame]) -> F64 { rightness(frames).sqrt().asin() * 2.0 / pi }

fn played_alone(staged: Race, at: Int, part: Part) -> List<Frame> {
  var parts = List.filled(staged.course.spots.size, Part {})
  parts[at] = part
  play(staged, parts)
}

test "a stalk hisses and burns where it stands, so burnt ground isn't heard again" {
  staged = race.run(planted("12 m of dry sedge"), ms(300))
  from = each(0, 60, 200, 300, 450, 590, 600, 800)
  offset = staged.course.spots[from..].find_where(spot => spot.stalk is not none) else panic("bare")
  at = from + offset
  span = Span { start: 0, end: ms(200) }
  frames = played_alone(staged, at, each(Part { hiss: span }, Part { burn: span }))
  expect (heard_position(frames) - min(F64(at) / 600.0, 1.0)).abs() < 0.001
}

test "a gust that leads through grass is heard all the way, and from where it is" {
  staged =
    race.run(planted("20 m of {each("sedge", "wormwood", "reeds", "feather grass")}"), ms(9000))
  pieces = played(staged)[..staged.won_at].chunks(ms(200)).list()
  for index, piece in pieces {
    expect decibels(piece) > -40.0

    // The stalks behind the gust are still springing back, so its sound trails it a little.
    gust = (F64(index) + 0.5) / F64(pieces.size)
    expect gust - 0.07 < heard_position(piece) < gust + 0.02
  }
}

test "the gust never drops to a lull, however long it has led" (led_for: u32) {
  lead = Lead { runner: :wind, first: 0, last: 0, seized: 0, since: 0 }
  expect 0.6 < gust_force([lead], led_for) < 2.7
}

test "the gust surges when it takes the lead back" {
  leads = race.run(planted("dry sedge, a wide hollow"), ms(100)).leads()
  expect gust_force(leads, leads[2].since) > 1.5 * gust_force(leads, leads[2].since + ms(2000))
}

test "two stalks that are alike still make their own noise" {
  staged = race.run(sketched([]), 0)
  span = Span { start: 0, end: ms(100) }
  expect hiss_of(staged, staged.leads(), 0, span) != hiss_of(staged, staged.leads(), 1, span)
  expect pop_of(staged, 0, span) != pop_of(staged, 1, span)
}

// Returns the highest that the wave gets at or between its samples, as a player that resamples it
// by four would find. It uses a windowed sinc, 32 samples wide.
fn true_peak(samples: [F64]) -> F64 {
  var peak = 0.0
  for quarter in 1..4 {
    weights = List.filled_by(32, tap => {
      angle = pi * (F64(tap - 15) - F64(quarter) / 4.0)
      angle.sin() / angle * (0.5 + 0.5 * (angle / 16.0).cos())
    })

    for start in 0..samples.size - 32 {
      var level = 0.0
      for tap, weight in weights { level += weight * samples[start + tap] }
      peak = max(peak, max(level.abs(), samples[start].abs()))
    }
  }

  peak
}

test "a course doesn't clip between its samples either" {
  course = each(Course.lake, Course.stones)
  frames = recording.master(played(raced(course))).frames
  expect true_peak(frames.map(frame => F64(frame.left))) <= 32_767.0
  expect true_peak(frames.map(frame => F64(frame.right))) <= 32_767.0
}

test "a course doesn't clip between its samples when it's asked to be too loud" {
  course = each(Course.lake, Course.stones)
  frames = recording.master_at(played(raced(course)), -20).frames
  left = true_peak(frames.map(frame => F64(frame.left)))
  right = true_peak(frames.map(frame => F64(frame.right)))
  expect 28_000.0 < max(left, right) < 29_220.0
}

// The owner measured these two, so the figures check `loudness` against another meter. They also
// catch a change in how loud a course is without --loudness.
test "a course keeps its usual loudness, and it's measured as another meter measures it" {
  (course, measured) = each((Course.seesaw, "-30.2"), (Course.duel, "-32.9"))
  expect recording.master(played(raced(course))).loudness().to_fixed(1) == measured
}
