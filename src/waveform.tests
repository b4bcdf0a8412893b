// Puts the samples in one ear, with `before` and `after` frames of silence around them.
pub fn in_one_ear(samples: [i32], is_left: Bool, before: Size, after: Size) -> List<Frame> {
  sound =
    samples.map(sample => if is_left { Frame { left: sample } } else { Frame { right: sample } })
  List.filled(before, Frame {}) + sound + List.filled(after, Frame {})
}

test "a lone sample is its own crest" {
  mix = in_one_ear([each(10_000, -10_000)], each(true, false), each(0, 20), each(0, 20))
  expect crest_of(mix) == 10_000
}

// The true wave gets to 4/π of the samples, which is 12,732.
test "the wave swings above two equal samples, even at an end of the mix" {
  sample: i32 = each(10_000, -10_000)
  mix = in_one_ear([sample, sample], each(true, false), each(0, 20), each(0, 20))
  expect crest_of(mix) == 12_702
}

// The true wave is at 10,803 a quarter of the way from the larger sample, and 10,186 halfway.
test "a crest that's off the middle is found too" {
  samples: [i32; 2] = each([10_000, 6_000], [6_000, 10_000])
  expect 10_780 <= crest_of(in_one_ear(samples, each(true, false), 20, 20)) <= 10_803
}
