import ./fixtures { ms, planted }
import ./steppe { Plant }

fn reed(height: Centimetres, dryness: Percent) -> Stalk {
  Stalk { species: :wild(:reeds), height, dryness, girth: 50, fuse: 0 }
}

fn sound_of(stalk: Stalk, is_hiss: Bool, frames: Size) -> List<F64> {
  var rng = random.new(1)
  if is_hiss { hiss(stalk, 1.0, frames, edit rng) } else { pop(stalk, frames, edit rng) }
}

// Returns the power of the sound in a band around `hertz`.
fn power_near(sound: [F64], hertz: F64) -> F64 {
  var filter = BandPass(hertz, 10.0), power = 0.0
  for sample in sound { power += filter.next(sample).powi(2) }
  power
}

// Returns the strongest band, in quarter octaves above 100 Hz.
fn heard_pitch(stalk: Stalk, is_hiss: Bool) -> Int {
  sound = sound_of(stalk, is_hiss, 4800)
  powers = List.filled_by(28, band => power_near(sound, 100.0 * (F64(band) / 4.0).exp2()))
  powers.find_max_by(power => power) else panic("there are bands")
}

test "half the height is heard an octave up, and a dry stalk is higher than a damp one" {
  is_hiss = each(true, false)
  expect heard_pitch(reed(105, 70), is_hiss) == heard_pitch(reed(210, 70), is_hiss) + 4
  expect heard_pitch(reed(210, 90), is_hiss) > heard_pitch(reed(210, 15), is_hiss)
}

test "a pop has died away while a hiss is still going" {
  expect sound_of(reed(210, 70), false, 9600)[4800..].all(sample => sample.abs() < 0.001)
  expect sound_of(reed(210, 70), true, 9600)[4800..].any(sample => sample.abs() > 0.01)
}

test "any stalk's sounds are in range and end without a click, however short" (
  stalk: Stalk,
  is_hiss: Bool,
  length: u8,
) {
  sound = sound_of(stalk, is_hiss, 1 + Int(length) * 16)
  expect sound.all(sample => sample.abs() < 2.0)
  expect sound[sound.size - 1].abs() < 0.01
}

fn peak(sound: [F64]) -> F64 { sound.map(sample => sample.abs()).max() else 0.0 }

// The score is proved to let a stalk burn for at least 100 ms, and for at most 700.
test "the slightest stalk is heard to pop in time, and pops only once" (stalk: Stalk) {
  for species in Plant.all.map(plant => Species.wild(plant)) + [Species.chee] {
    slight = Stalk { ..stalk, species, girth: 14 }
    expect peak(sound_of(slight, false, ms(100))) > 0.015

    sound = sound_of(slight, false, ms(700))
    crack = sound.find_where(sample => sample != 0.0) else panic("it was heard")
    expect sound[crack..].chunks(ms(50)).map(piece => -peak(piece)).is_sorted()
  }
}

test "a stouter stalk pops louder" {
  stout = Stalk { ..reed(210, 70), girth: 100 }
  expect peak(sound_of(stout, false, 4800)) > 1.5 * peak(sound_of(reed(210, 70), false, 4800))
}

test "each grass has a hiss and a pop of its own" {
  is_hiss = each(true, false)
  kinds = Plant.all.map(plant => Species.wild(plant)) + [Species.chee]
  sounds = kinds.map(species => sound_of(Stalk { ..reed(210, 70), species }, is_hiss, 480))
  expect sounds.all(sound => sounds.count(other => other == sound) == 1)
}

test "the chee grass plays a rising major chord" {
  course = planted("salt")
  stalks = course.spots[course.finish..].filter_map(spot => spot.stalk)
  var notes = stalks.map(stalk => pitch(stalk.height, stalk.dryness))
  notes.dedup()
  expect notes.map(note => (4.0 * F64(note) / F64(notes[0])).round()) == [4.0, 5.0, 6.0, 8.0]
}
