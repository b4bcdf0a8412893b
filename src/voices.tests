fn reed(height: Centimetres, dryness: Percent) -> Stalk {
  Stalk { species: :wild(:reeds), height, dryness, girth: 50, fuse: 0 }
}

fn sound_of(stalk: Stalk, is_hiss: Bool, frames: Size) -> List<F64> {
  var rng = random.new(1)
  if is_hiss { hiss(stalk, 1.0, frames, edit rng) } else { pop(stalk, frames, edit rng) }
}

// Returns the power of the sound in a band around `hertz`.
fn power_near(sound: [F64], hertz: F64) -> F64 {
  var filter = BandPass(hertz, 10.0), power = 0.0
  for sample in sound { power += filter.next(sample).powi(2) }
  power
}

// Returns the strongest band, in quarter octaves above 100 Hz.
fn heard_pitch(stalk: Stalk, is_hiss: Bool) -> Int {
  sound = sound_of(stalk, is_hiss, 4800)
  powers = List.filled_by(28, band => power_near(sound, 100.0 * (F64(band) / 4.0).exp2()))
  powers.find_max_by(power => power) else panic("there are bands")
}

test "half the height is heard an octave up, and a dry stalk is higher than a damp one" {
  is_hiss = each(true, false)
  expect heard_pitch(reed(105, 70), is_hiss) == heard_pitch(reed(210, 70), is_hiss) + 4
  expect heard_pitch(reed(210, 90), is_hiss) > heard_pitch(reed(210, 15), is_hiss)
}

test "a pop has died away while a hiss is still going" {
  expect sound_of(reed(210, 70), false, 9600)[4800..].all(sample => sample.abs() < 0.001)
  expect sound_of(reed(210, 70), true, 9600)[4800..].any(sample => sample.abs() > 0.01)
}

test "any stalk's sounds are in range and end without a click, however short" (
  stalk: Stalk,
  is_hiss: Bool,
  length: u8,
) {
  sound = sound_of(stalk, is_hiss, 1 + Int(length) * 16)
  expect sound.all(sample => sample.abs() < 2.0)
  expect sound[sound.size - 1].abs() < 0.01
}
