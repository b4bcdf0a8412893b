import ./wav
import ./waveform { amplitude, in_one_ear }

test "any sound is brought to half of full scale, and silence stays silent" (mix: List<Frame>) {
  loudest = master(mix).frames.map(frame => amplitude(frame)).max() else 0
  expect loudest == if mix.all(frame => frame == Frame {}) { 0 } else { half_scale }
}

test "loudness is the average over both ears, with the silences included" {
  both = Frame { left: 1, right: -1 }
  expect master([both]).loudness().to_fixed(2) == "-6.02"
  expect master([Frame { right: 1 }]).loudness().to_fixed(2) == "-9.03"
  expect master([both, Frame {}, Frame {}, Frame {}]).loudness().to_fixed(2) == "-12.04"
  expect master([Frame { left: 4, right: -3 }]).loudness().to_fixed(2) == "-7.09"
}

test "a steady sound is brought to each loudness" (loudness: Loudness) {
  level = each(1_000.0, 2e9)
  mix = List.filled_by(500, at => Frame {
    left: i32((level * F64(at).sin()).to_int() else panic("a sine is finite")),
    right: i32(at % 7),
  })

  expect (master_at(mix, loudness).loudness() - F64(loudness)).abs() < 0.02
}

test "samples are rounded to the nearest, on both sides of zero" {
  mix = [Frame { left: 10_000, right: -10_000 }]
    + List.filled(20, Frame {})
    + [Frame { left: 31, right: -31 }, Frame { left: 30, right: -30 }]
  frames = master_at(mix, -50).frames
  expect frames[0] == Frame { left: 497, right: -497 }
  expect frames[1..21].all(frame => frame == Frame {})
  expect frames[21..] == [Frame { left: 2, right: -2 }, Frame { left: 1, right: -1 }]
}

test "a sound that would clip is turned up only until its wave is 1 dB below full scale" {
  expect master_at(in_one_ear([5], true, 500, 500), -20).frames[500].left == 29_204

  // The wave is 1.27 times as high as these samples.
  expect master_at(in_one_ear([10_000, 10_000], true, 500, 500), -20).frames[500].left == 22_992
}

test "any sound keeps its length and silences, and fits in 16 bits" (
  mix: List<Frame>,
  loudness: Loudness,
) {
  sound = master_at(mix, loudness)
  expect wav.bytes_of(sound).size == 44 + 4 * mix.size
  for at, frame in mix { expect frame != Frame {} or sound.frames[at] == Frame {} }
}
