import ./wav

test "any sound is brought to the ceiling, and silence stays silent" (mix: List<Frame>) {
  loudest = master(mix).frames.map(frame => amplitude(frame)).max() else 0
  expect loudest == if mix.all(frame => frame == Frame {}) { 0 } else { ceiling }
}

test "loudness is the average over both ears, with the silences included" {
  both = Frame { left: 1, right: -1 }
  expect master([both]).loudness().to_fixed(2) == "-6.02"
  expect master([Frame { right: 1 }]).loudness().to_fixed(2) == "-9.03"
  expect master([both, Frame {}, Frame {}, Frame {}]).loudness().to_fixed(2) == "-12.04"
  expect master([Frame { left: 4, right: -3 }]).loudness().to_fixed(2) == "-7.09"
}

// Puts the samples in one ear, with `before` and `after` frames of silence around them.
fn in_one_ear(samples: [i32], is_left: Bool, before: Size, after: Size) -> List<Frame> {
  sound =
    samples.map(sample => if is_left { Frame { left: sample } } else { Frame { right: sample } })
  List.filled(before, Frame {}) + sound + List.filled(after, Frame {})
}

test "a lone sample is its own crest" {
  mix = in_one_ear([each(10_000, -10_000)], each(true, false), each(0, 20), each(0, 20))
  expect crest_of(mix) == 10_000
}

// The true wave gets to 4/π of the samples, which is 12,732.
test "the wave swings above two equal samples, even at an end of the mix" {
  sample: i32 = each(10_000, -10_000)
  mix = in_one_ear([sample, sample], each(true, false), each(0, 20), each(0, 20))
  expect crest_of(mix) == 12_702
}

// The true wave is at 10,803 a quarter of the way from the larger sample, and 10,186 halfway.
test "a crest that's off the middle is found too" {
  samples: [i32; 2] = each([10_000, 6_000], [6_000, 10_000])
  expect 10_780 <= crest_of(in_one_ear(samples, each(true, false), 20, 20)) <= 10_803
}

test "a steady sound is brought to each loudness" (loudness: Loudness) {
  level = each(1_000.0, 2e9)
  mix = List.filled_by(500, at => Frame {
    left: i32((level * F64(at).sin()).to_int() else panic("a sine is finite")),
    right: i32(at % 7),
  })

  expect (master_at(mix, loudness).loudness() - F64(loudness)).abs() < 0.02
}

test "samples are rounded to the nearest, on both sides of zero" {
  mix = [Frame { left: 10_000, right: -10_000 }]
    + List.filled(20, Frame {})
    + [Frame { left: 31, right: -31 }, Frame { left: 30, right: -30 }]
  frames = master_at(mix, -50).frames
  expect frames[0] == Frame { left: 497, right: -497 }
  expect frames[1..21].all(frame => frame == Frame {})
  expect frames[21..] == [Frame { left: 2, right: -2 }, Frame { left: 1, right: -1 }]
}

test "a sound that would clip is turned up only until its wave is 1 dB below full scale" {
  expect master_at(in_one_ear([5], true, 500, 500), -20).frames[500].left == 29_204

  // The wave is 1.27 times as high as these samples.
  expect master_at(in_one_ear([10_000, 10_000], true, 500, 500), -20).frames[500].left == 22_992
}

test "any sound keeps its length and silences, and fits in 16 bits" (
  mix: List<Frame>,
  loudness: Loudness,
) {
  sound = master_at(mix, loudness)
  expect wav.bytes_of(sound).size == 44 + 4 * mix.size
  for at, frame in mix { expect frame != Frame {} or sound.frames[at] == Frame {} }
}
