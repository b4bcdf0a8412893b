// Sets the level of a mix.
import ./waveform { Frame, crest_of, halfway, is_scaled, peak_of }

// Unless a loudness is asked for, the loudest sample is at half of full scale. A crack is white
// noise, so a player that resamples it needs the rest.
const ceiling = 16_384

// If one is, the top of the wave may go as high as this, which is 1 dB below full scale. Players
// don't all fill in the wave alike, and in 1,500 races a far finer filter found up to 0.64 dB more.
const highest_crest = 29_204

const full_scale = 32_768.0  // This is 0 dB.

// In decibels.
pub type Loudness = Int where -50 <= it <= -20, "must be a whole number from -50 to -20"

pub type Recording { pub readonly frames: List<Frame> }
  // This doesn't use `highest_crest`, so that raising that can't raise the limit too.
  claim every frame in @frames {
    -29_204 <= frame.left <= 29_204 and -29_204 <= frame.right <= 29_204
  }
  // The wave can swing far above its samples, and it doesn't clip there either.
  claim every at in 5..@frames.size - 6 {
    halfway(at, near => @frames[near].left).abs() <= 32_767
      and halfway(at, near => @frames[near].right).abs() <= 32_767
  }

// Turns the whole mix up or down until its loudest sample is at the ceiling.
pub fn master(take mix: List<Frame>) -> Recording {
  // Every sample is scaled by the same factor, so no peak is flattened and silence stays silent.
  claim result.frames.size == (old mix).size
  claim every at, frame in old mix {
    result.frames[at].left == frame.left * ceiling / peak_of(old mix)
      and result.frames[at].right == frame.right * ceiling / peak_of(old mix)
  }

  // This doesn't use `ceiling`, so that raising that can't raise the limit too.
  claim every frame in result.frames {
    -16_384 <= frame.left <= 16_384 and -16_384 <= frame.right <= 16_384
  }

  peak = peak_of(mix)
  for edit frame in mix {
    frame.left = i32(Int(frame.left) * ceiling / peak)
    frame.right = i32(Int(frame.right) * ceiling / peak)
  }

  // The filter can't quite double a sample, so this level needs no look at the wave.
  proof { waveform.half_scale_leaves_room(mix) }
  Recording { frames: mix }
}

fn energy_of(frames: [Frame]) -> i128 {
  claim result == frames.sum(frame => frame.left * frame.left + frame.right * frame.right)

  var total: i128 = 0
  for frame in frames {
    total += i128(frame.left) * frame.left + i128(frame.right) * frame.right
  }

  total
}

// Returns the root mean square of all the samples, in both ears.
fn average_level(frames: [Frame]) -> F64 { (F64(energy_of(frames)) / F64(2 * frames.size)).sqrt() }

// Returns the average level in decibels.
pub fn Recording.loudness(self) -> F64 { 20.0 * (average_level(@frames) / full_scale).log10() }

// Returns where the mix's crest has to be for that loudness, or as high as it can safely be.
fn height_for(mix: [Frame], crest: Int, loudness: Loudness) -> Int {
  gain = full_scale * 10.0.pow(F64(loudness) / 20.0) / average_level(mix)
  (F64(crest) * gain).round().to_int_clamped(1, highest_crest)
}

// This rounds to the nearest. In a quiet file, rounding down would cost the faint hiss more than
// the crackle.
fn scaled(sample: i32, height: Int, crest: Int) -> i32 {
  require height >= 1 and crest >= 1
  claim is_scaled(result, sample, height, crest)

  i32(Int(sample).sign() * ((2 * Int(sample).abs() * height + crest) / (2 * crest)))
}

// Turns the whole mix up or down to that loudness, or as near to it as it can get without clipping.
pub fn master_at(take mix: List<Frame>, loudness: Loudness) -> Recording {
  // Every sample in both ears is scaled by the same factor, so no peak is flattened, and the
  // balance is kept. Silence stays silent.
  claim result.frames.size == (old mix).size
  claim {
    top = crest_of(old mix)
    wanted = height_for(old mix, top, loudness)
    wanted >= 1 and every at, frame in old mix {
      is_scaled(result.frames[at].left, frame.left, wanted, top)
        and is_scaled(result.frames[at].right, frame.right, wanted, top)
    }
  }

  claim every at, frame in old mix { frame != Frame {} or result.frames[at] == Frame {} }

  crest = crest_of(mix)
  height = height_for(mix, crest, loudness)
  for edit frame in mix {
    frame.left = scaled(frame.left, height, crest)
    frame.right = scaled(frame.right, height, crest)
  }

  proof { waveform.scaled_mix_leaves_room(old mix, mix, height, crest) }
  Recording { frames: mix }
}
