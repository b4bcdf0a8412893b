// The two sounds that a stalk can make. Each is returned as mono samples, of the length asked for.
import math { pi, tau }
import random
import ./land { Centimetres, Percent, Species, Stalk, frames_per_second }

const highest_hiss = 16_000.0  // in hertz
const longest_fuse = 0.06      // in seconds

// A sound that's cut short fades out over this many frames, or the cut would click like a pop.
const release_frames = 144.0

// A hiss is centered on `overtone` times the stalk's pitch. Its `sharpness` runs from 1 for a
// breath to 40 for a whistle, and `flutter`, from 0 to 1, is how deeply it shakes as the stalk
// whips about. `ring` is how many cycles a pop takes to fall to about a third. `hiss` and `pop` are
// levels.
table Voice   | overtone: F64 | sharpness: F64 | flutter: F64 | hiss: F64 | ring: F64 | pop: F64 {
  silk        | 3.0           | 2.5            | 0.1          | 0.013     | 2.0       | 0.8  // with fine ticks
  scratch     | 1.0           | 4.0            | 0.9          | 0.018     | 6.0       | 0.9  // with hard snaps
  husky_flute | 4.0           | 7.0            | 0.5          | 0.019     | 5.0       | 0.7  // with hollow knocks
  hush        | 2.0           | 1.5            | 0.2          | 0.015     | 3.0       | 1.2  // with dull spits
  organ       | 2.0           | 40.0           | 0.0          | 0.055     | 7.0       | 0.6  // with a drum roll
}

table voice_of(species: Species) -> Voice {
  :wild(:feather_grass) => :silk
  :wild(:wormwood)      => :scratch
  :wild(:reeds)         => :husky_flute
  :wild(:sedge)         => :hush
  :chee                 => :organ
}

// Returns hertz. As with a pipe, half the height is an octave up.
pub fn pitch(height: Centimetres, dryness: Percent) -> Int { 700 * (50 + dryness) / height }

pub proof fn taller_or_damper_is_no_higher(
  short: Centimetres,
  tall: Centimetres,
  damp: Percent,
  dry: Percent,
) {
  require short <= tall and damp <= dry
  claim pitch(tall, damp) <= pitch(short, dry)
}

fn seconds(frames: Int) -> F64 { F64(frames) / F64(frames_per_second) }
fn noise(edit rng: random.Rng) -> F64 { 2.0 * rng.float() - 1.0 }
fn release(frames_left: Int) -> F64 { min(F64(frames_left) / release_frames, 1.0) }

// A state-variable filter, which turns white noise into a band that's as loud at any pitch.
type BandPass { step: F64, feedback: F64, gain: F64, band: F64 = 0.0, low: F64 = 0.0 }

fn BandPass.new(hertz: F64, sharpness: F64) -> BandPass {
  step = (pi * hertz * seconds(1)).tan()
  feedback = 1.0 / (1.0 + step * (step + 1.0 / sharpness))
  BandPass { step, feedback, gain: (3.0 / (step * sharpness * feedback)).sqrt() }
}

fn BandPass.next(edit self, input: F64) -> F64 {
  output = @feedback * (@band + @step * (input - @low))
  @band = 2.0 * output - @band
  @low += 2.0 * @step * output
  output * @gain
}

// The stalk swells as it's bent, and dies away as it springs back. `force` is 1 in a steady gust.
pub fn hiss(stalk: Stalk, force: F64, frames: Size, edit rng: random.Rng) -> List<F64> {
  voice = voice_of(stalk.species)
  center = min(F64(pitch(stalk.height, stalk.dryness)) * voice.overtone, highest_hiss)
  var filter = BandPass(center, voice.sharpness)

  // With the flames on the gust's heels, each stalk has only an instant. It's whipped harder, so
  // that a narrow lead can still be heard.
  level = voice.hiss * force * (0.4 / (seconds(frames) + 0.02)).pow(0.35)
  shakes_per_frame = (9.0 + 14.0 * rng.float()) * seconds(1)
  attack_frames = min(F64(frames) / 4.0, 1200.0)
  List.filled_by(frames, at => {
    swell = min(F64(at) / attack_frames, 1.0) * (1.0 - F64(at) / F64(frames))
    shakes = F64(at) * shakes_per_frame
    shake = 1.0 + voice.flutter * (4.0 * (shakes - shakes.floor() - 0.5).abs() - 1.0)
    filter.next(noise(edit rng)) * level * swell * shake * release(frames - at)
  })
}

// The stalk heats in silence, splits with a crack, and rings at its pitch. A dry one cracks harder.
pub fn pop(stalk: Stalk, frames: Size, edit rng: random.Rng) -> List<F64> {
  voice = voice_of(stalk.species)
  hertz = F64(pitch(stalk.height, stalk.dryness))
  dryness = F64(stalk.dryness) / 100.0
  level = voice.pop * F64(stalk.girth) / 100.0 * (0.7 + 0.3 * dryness)
  fuse = longest_fuse * F64(stalk.fuse) / 100.0
  List.filled_by(frames, at => {
    time = seconds(at) - fuse
    cycles = hertz * time
    if time < 0.0 or cycles > 12.0 * voice.ring {
      0.0
    } else {
      // The tone starts sharp and drops at once, as a struck drum's does.
      tone = (tau * (cycles + 0.6 * (1.0 - (-cycles).exp()))).sin() * (-cycles / voice.ring).exp()
      crack = noise(edit rng) * dryness * (-time / 0.0009).exp()
      (0.6 * tone + 0.8 * crack) * level * release(frames - at)
    }
  })
}
