// Sets the level of a mix.
import math { pi }

// Unless a loudness is asked for, the loudest sample is at half of full scale. A crack is white
// noise, so a player that resamples it needs the rest.
const ceiling = 16_384

// If one is, the top of the wave may go as high as this, which is 1 dB below full scale. Players
// don't all fill in the wave alike, and in 1,500 races a far finer filter found up to 0.64 dB more.
const highest_crest = 29_204

const full_scale = 32_768.0  // This is 0 dB.

// In decibels.
pub type Loudness = Int where -50 <= it <= -20, "must be a whole number from -50 to -20"

pub data Frame { left: i32 = 0, right: i32 = 0 }

pub type Recording { pub readonly frames: List<Frame> }
  // This doesn't use `highest_crest`, so that raising that can't raise the limit too.
  claim every frame in @frames {
    -29_204 <= frame.left <= 29_204 and -29_204 <= frame.right <= 29_204
  }
  // The wave can swing far above its samples, and it doesn't clip there either.
  claim every at in 5..@frames.size - 6 {
    halfway(at, near => @frames[near].left).abs() <= 32_767
      and halfway(at, near => @frames[near].right).abs() <= 32_767
  }

// The level that a player fills in halfway from the frame `at` to the next, by Lanczos's filter of
// twelve samples. The weights are in ten-thousandths.
spec fn halfway(at: Int, sample: fn(Int) -> Int) -> Int { weighted_sum(at, sample) / 10_000 }

spec fn weighted_sum(at: Int, sample: fn(Int) -> Int) -> Int {
  6294 * (sample(at) + sample(at + 1))
    - 1910 * (sample(at - 1) + sample(at + 2))
    + 939 * (sample(at - 2) + sample(at + 3))
    - 479 * (sample(at - 3) + sample(at + 4))
    + 212 * (sample(at - 4) + sample(at + 5))
    - 52 * (sample(at - 5) + sample(at + 6))
}

proof fn half_scale_leaves_room(frames: [Frame]) {
  require every frame in frames { amplitude(frame) <= 16_384 }
  claim every at in 5..frames.size - 6 {
    halfway(at, near => frames[near].left).abs() <= 32_767
      and halfway(at, near => frames[near].right).abs() <= 32_767
  }
}

fn amplitude(frame: Frame) -> Int { max(Int(frame.left).abs(), Int(frame.right).abs()) }

fn peak_of(mix: [Frame]) -> Int {
  claim every frame in mix { amplitude(frame) <= result }
  claim result == 1 or any frame in mix { amplitude(frame) == result }

  var peak = 1
  for frame in mix { peak = max(peak, amplitude(frame)) }
  peak
}

// Turns the whole mix up or down until its loudest sample is at the ceiling.
pub fn master(take mix: List<Frame>) -> Recording {
  // Every sample is scaled by the same factor, so no peak is flattened and silence stays silent.
  claim result.frames.size == (old mix).size
  claim every at, frame in old mix {
    result.frames[at].left == frame.left * ceiling / peak_of(old mix)
      and result.frames[at].right == frame.right * ceiling / peak_of(old mix)
  }

  // This doesn't use `ceiling`, so that raising that can't raise the limit too.
  claim every frame in result.frames {
    -16_384 <= frame.left <= 16_384 and -16_384 <= frame.right <= 16_384
  }

  peak = peak_of(mix)
  for edit frame in mix {
    frame.left = i32(Int(frame.left) * ceiling / peak)
    frame.right = i32(Int(frame.right) * ceiling / peak)
  }

  // The filter can't quite double a sample, so this level needs no look at the wave.
  proof { half_scale_leaves_room(mix) }
  Recording { frames: mix }
}

// The weights, in ten-thousandths, with which a fine filter fills in the wave a quarter, a half and
// three quarters of the way from a frame to the next. It's a sinc in a Hann window.
const fine_filters: List<List<Int>> = [0.25, 0.5, 0.75].map(offset => fine_filter(offset))
const fine_reach = 16  // how many frames it reads on each side

fn fine_filter(offset: F64) -> List<Int> {
  List.filled_by(2 * fine_reach, tap => {
    angle = pi * (F64(tap + 1 - fine_reach) - offset)
    weight = angle.sin() / angle * (0.5 + 0.5 * (angle / F64(fine_reach)).cos())
    (10_000.0 * weight).round().to_int() else panic("a weight is finite")
  })
}

// How far the wave swings in either ear after the frame `at`. There's silence around the mix.
fn fine_swing(mix: [Frame], at: Int, weights: [Int]) -> Int {
  first = at + 1 - fine_reach
  var left = 0, right = 0
  for near in max(first, 0)..min(first + weights.size, mix.size) {
    left += weights[near - first] * mix[near].left
    right += weights[near - first] * mix[near].right
  }

  max(left.abs(), right.abs()).ceil_div(10_000)
}

// How far the wave swings in the middle of twelve samples, by the filter that Recording's claim
// uses. It's rounded up.
fn coarse_swing(sample: fn(Int) -> Int) -> Int {
  weighted = -52 * (sample(0) + sample(11))
    + 212 * (sample(1) + sample(10))
    - 479 * (sample(2) + sample(9))
    + 939 * (sample(3) + sample(8))
    - 1910 * (sample(4) + sample(7))
    + 6294 * (sample(5) + sample(6))
  weighted.abs().ceil_div(10_000)
}

// Whether the wave stays within `crest` halfway from the frame `at` to the next.
spec fn swings_within(mix: [Frame], at: Int, crest: Int) -> Bool {
  require 5 <= at < mix.size - 6

  weighted_sum(at, near => mix[near].left).abs() <= 10_000 * crest
    and weighted_sum(at, near => mix[near].right).abs() <= 10_000 * crest
}

// Returns the top of the wave, at its samples or between them, by whichever filter gives more.
fn crest_of(mix: [Frame]) -> Int {
  claim result >= 1 and every frame in mix { amplitude(frame) <= result }
  claim every at in 5..mix.size - 6 { swings_within(mix, at, result) }

  var crest = peak_of(mix)
  for at in 0..mix.size {
    for weights in fine_filters { crest = max(crest, fine_swing(mix, at, weights)) }
  }

  for at in 0..mix.size - 11 {
    invariant every middle in 5..at + 5 {
      if middle < mix.size - 6 { swings_within(mix, middle, crest) }
    }

    crest = max(crest, coarse_swing(near => mix[at + near].left))
    crest = max(crest, coarse_swing(near => mix[at + near].right))
  }

  crest
}

fn energy_of(frames: [Frame]) -> i128 {
  claim result == frames.sum(frame => frame.left * frame.left + frame.right * frame.right)

  var total: i128 = 0
  for frame in frames {
    total += i128(frame.left) * frame.left + i128(frame.right) * frame.right
  }

  total
}

// Returns the root mean square of all the samples, in both ears.
fn average_level(frames: [Frame]) -> F64 { (F64(energy_of(frames)) / F64(2 * frames.size)).sqrt() }

// Returns the average level in decibels.
pub fn Recording.loudness(self) -> F64 { 20.0 * (average_level(@frames) / full_scale).log10() }

// Returns where the mix's crest has to be for that loudness, or as high as it can safely be.
fn height_for(mix: [Frame], crest: Int, loudness: Loudness) -> Int {
  gain = full_scale * 10.0.pow(F64(loudness) / 20.0) / average_level(mix)
  (F64(crest) * gain).round().to_int_clamped(1, highest_crest)
}

// Whether `after` is as near as a whole number gets to `before` times `height / crest`.
spec fn is_scaled(after: Int, before: Int, height: Int, crest: Int) -> Bool {
  2 * (after * crest - before * height).abs() <= crest
}

// This rounds to the nearest. In a quiet file, rounding down would cost the faint hiss more than
// the crackle.
fn scaled(sample: i32, height: Int, crest: Int) -> i32 {
  require height >= 1 and crest >= 1
  claim is_scaled(result, sample, height, crest)

  i32(Int(sample).sign() * ((2 * Int(sample).abs() * height + crest) / (2 * crest)))
}

// Rounding moves each sample by half a step at most, so it can't lift the wave far above `height`.
proof fn scaling_leaves_room(before: [Int], after: [Int], at: Int, height: Int, crest: Int) {
  require after.size == before.size, 5 <= at < before.size - 6, 1 <= height <= 29_204, crest >= 1
  require every near in at - 5..=at + 6 { is_scaled(after[near], before[near], height, crest) }
  require weighted_sum(at, near => before[near]).abs() <= 10_000 * crest
  claim halfway(at, near => after[near]).abs() <= 32_767

  spec was = weighted_sum(at, near => before[near])
  spec now = weighted_sum(at, near => after[near])
  prove (now * crest - was * height).abs() <= 10_000 * crest
}

proof fn scaled_mix_leaves_room(before: [Frame], after: [Frame], height: Int, crest: Int) {
  require after.size == before.size, 1 <= height <= 29_204, crest >= 1
  require every at, frame in before {
    is_scaled(after[at].left, frame.left, height, crest)
      and is_scaled(after[at].right, frame.right, height, crest)
  }

  require every at in 5..before.size - 6 { swings_within(before, at, crest) }
  claim every at in 5..after.size - 6 {
    halfway(at, near => after[near].left).abs() <= 32_767
      and halfway(at, near => after[near].right).abs() <= 32_767
  } by {
    scaling_leaves_room(
      before.map(frame => Int(frame.left)),
      after.map(frame => Int(frame.left)),
      at,
      height,
      crest,
    )
    scaling_leaves_room(
      before.map(frame => Int(frame.right)),
      after.map(frame => Int(frame.right)),
      at,
      height,
      crest,
    )
  }
}

// Turns the whole mix up or down to that loudness, or as near to it as it can get without clipping.
pub fn master_at(take mix: List<Frame>, loudness: Loudness) -> Recording {
  // Every sample in both ears is scaled by the same factor, so no peak is flattened, and the
  // balance is kept. Silence stays silent.
  claim result.frames.size == (old mix).size
  claim {
    top = crest_of(old mix)
    wanted = height_for(old mix, top, loudness)
    wanted >= 1 and every at, frame in old mix {
      is_scaled(result.frames[at].left, frame.left, wanted, top)
        and is_scaled(result.frames[at].right, frame.right, wanted, top)
    }
  }

  claim every at, frame in old mix { frame != Frame {} or result.frames[at] == Frame {} }

  crest = crest_of(mix)
  height = height_for(mix, crest, loudness)
  for edit frame in mix {
    frame.left = scaled(frame.left, height, crest)
    frame.right = scaled(frame.right, height, crest)
  }

  proof { scaled_mix_leaves_room(old mix, mix, height, crest) }
  Recording { frames: mix }
}
