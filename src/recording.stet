// Sets the level of a mix. `master` goes by its loudest sample. `master_at` goes by its loudness,
// and is held back by its crest, which is the top of the wave that runs through the samples.
import ./waveform { Frame, crest_of, is_scaled, loudest_sample }

// Unless a loudness is asked for, the loudest sample is at half of full scale. A crack is white
// noise, so a player that resamples it needs the rest.
const half_scale = 16_384

// If one is, the crest may go as high as this, which is 1 dB below full scale. Players
// don't all fill in the wave alike, and in 1,500 races a far finer filter found up to 0.64 dB more.
const crest_limit = 29_204

const full_scale = 32_768.0  // This is 0 dB.

// In decibels.
pub type Loudness = Int where -50 <= it <= -20, "must be a whole number from -50 to -20"

pub type Recording { pub readonly frames: List<Frame> }
  // This doesn't use `crest_limit`, so that raising that can't raise the limit too.
  claim every frame in @frames {
    -29_204 <= frame.left <= 29_204 and -29_204 <= frame.right <= 29_204
  }
  // The wave can swing far above its samples, and it doesn't clip there either.
  claim waveform.fits_between_samples(@frames)

// Turns the whole mix up or down until its loudest sample is at half of full scale.
pub fn master(take mix: List<Frame>) -> Recording {
  // Every sample is scaled by the same factor, so no peak is flattened and silence stays silent.
  claim result.frames.size == (old mix).size
  claim every at, frame in old mix {
    result.frames[at].left == frame.left * half_scale / loudest_sample(old mix)
      and result.frames[at].right == frame.right * half_scale / loudest_sample(old mix)
  }

  // This doesn't use `half_scale`, so that raising that can't raise the limit too.
  claim every frame in result.frames {
    -16_384 <= frame.left <= 16_384 and -16_384 <= frame.right <= 16_384
  }

  loudest = loudest_sample(mix)
  for edit frame in mix {
    frame.left = i32(Int(frame.left) * half_scale / loudest)
    frame.right = i32(Int(frame.right) * half_scale / loudest)
  }

  // The filter can't quite double a sample, so this level needs no look at the wave.
  proof { waveform.half_scale_leaves_room(mix) }
  Recording { frames: mix }
}

fn energy_of(frames: [Frame]) -> i128 {
  claim result == frames.sum(frame => frame.left * frame.left + frame.right * frame.right)

  var total: i128 = 0
  for frame in frames {
    total += i128(frame.left) * frame.left + i128(frame.right) * frame.right
  }

  total
}

// Returns the root mean square of all the samples, in both ears.
fn average_level(frames: [Frame]) -> F64 { (F64(energy_of(frames)) / F64(2 * frames.size)).sqrt() }

// Returns the average level in decibels.
pub fn Recording.loudness(self) -> F64 { 20.0 * (average_level(@frames) / full_scale).log10() }

// Returns where the mix's crest has to be for that loudness, or as high as it can safely be.
fn new_crest_for(mix: [Frame], old_crest: Int, loudness: Loudness) -> Int {
  gain = full_scale * 10.0.pow(F64(loudness) / 20.0) / average_level(mix)
  (F64(old_crest) * gain).round().to_int_clamped(1, crest_limit)
}

// This rounds to the nearest. In a quiet file, rounding down would cost the faint hiss more than
// the crackle.
fn scaled(sample: i32, new_crest: Int, old_crest: Int) -> i32 {
  require new_crest >= 1 and old_crest >= 1
  claim is_scaled(result, sample, new_crest, old_crest)

  i32(Int(sample).sign() * ((2 * Int(sample).abs() * new_crest + old_crest) / (2 * old_crest)))
}

// Turns the whole mix up or down to that loudness, or as near to it as it can get without clipping.
pub fn master_at(take mix: List<Frame>, loudness: Loudness) -> Recording {
  // Every sample in both ears is scaled by the same factor, so no peak is flattened, and the
  // balance is kept. Silence stays silent.
  claim result.frames.size == (old mix).size
  claim {
    old_crest = crest_of(old mix)
    new_crest = new_crest_for(old mix, old_crest, loudness)
    new_crest >= 1 and every at, frame in old mix {
      is_scaled(result.frames[at].left, frame.left, new_crest, old_crest)
        and is_scaled(result.frames[at].right, frame.right, new_crest, old_crest)
    }
  }

  claim every at, frame in old mix { frame != Frame {} or result.frames[at] == Frame {} }

  old_crest = crest_of(mix)
  new_crest = new_crest_for(mix, old_crest, loudness)
  for edit frame in mix {
    frame.left = scaled(frame.left, new_crest, old_crest)
    frame.right = scaled(frame.right, new_crest, old_crest)
  }

  proof {
    waveform.scaled_mix_leaves_room(old mix, mix, new_crest, old_crest)
  }

  Recording { frames: mix }
}
