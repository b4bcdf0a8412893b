// Finds how high a sound goes. A player fills in a wave between the samples, and the top of that
// wave, its crest, can be far above the loudest sample.
import math { pi }

pub data Frame { left: i32 = 0, right: i32 = 0 }

pub fn amplitude(frame: Frame) -> Int { max(Int(frame.left).abs(), Int(frame.right).abs()) }

// This is 1 for silence, so that a caller can divide by it.
pub fn loudest_sample(mix: [Frame]) -> Int {
  claim every frame in mix { amplitude(frame) <= result }
  claim result == 1 or any frame in mix { amplitude(frame) == result }

  var loudest = 1
  for frame in mix { loudest = max(loudest, amplitude(frame)) }
  loudest
}

// Returns the top of the wave, at its samples or between them, by whichever of two filters gives
// more. The fine filter is nearer to the true wave, and finds a crest that's off the middle, but
// nothing is proved about it. The coarse filter is the one that the claims are about. It can give
// more than the fine one, so this function's claim wouldn't hold without it.
pub fn crest_of(mix: [Frame]) -> Int {
  claim result >= 1 and every frame in mix { amplitude(frame) <= result }
  claim every at in read_before..mix.size - read_after { swings_within(mix, at, result) }

  var crest = loudest_sample(mix)
  for at in 0..mix.size {
    for weights in fine_filters { crest = max(crest, fine_swing(mix, at, weights)) }
  }

  for at in 0..=mix.size - coarse_width {
    invariant every middle in read_before..at + read_before {
      if middle < mix.size - read_after { swings_within(mix, middle, crest) }
    }

    crest = max(crest, coarse_swing(near => mix[at + near].left))
    crest = max(crest, coarse_swing(near => mix[at + near].right))
  }

  crest
}

// The weights, in ten-thousandths, with which a fine filter fills in the wave a quarter, a half and
// three quarters of the way from a frame to the next. It's a sinc in a Hann window.
const fine_filters: List<List<Int>> = [0.25, 0.5, 0.75].map(offset => fine_filter(offset))
const fine_reach = 16  // how many frames it reads on each side

fn fine_filter(offset: F64) -> List<Int> {
  List.filled_by(2 * fine_reach, tap => {
    angle = pi * (F64(tap + 1 - fine_reach) - offset)
    weight = angle.sin() / angle * (0.5 + 0.5 * (angle / F64(fine_reach)).cos())
    (10_000.0 * weight).round().to_int() else panic("a weight is finite")
  })
}

// How far the wave swings in either ear after the frame `at`. There's silence around the mix.
fn fine_swing(mix: [Frame], at: Int, weights: [Int]) -> Int {
  first = at + 1 - fine_reach
  var left = 0, right = 0
  for near in max(first, 0)..min(first + weights.size, mix.size) {
    left += weights[near - first] * mix[near].left
    right += weights[near - first] * mix[near].right
  }

  max(left.abs(), right.abs()).ceil_div(10_000)
}

const coarse_width = 12  // how many frames the coarse filter reads

// How far the wave swings in the middle of those frames, by Lanczos's filter. It's rounded up.
fn coarse_swing(sample: fn(Int) -> Int) -> Int {
  weighted = -52 * (sample(0) + sample(11))
    + 212 * (sample(1) + sample(10))
    - 479 * (sample(2) + sample(9))
    + 939 * (sample(3) + sample(8))
    - 1910 * (sample(4) + sample(7))
    + 6294 * (sample(5) + sample(6))
  weighted.abs().ceil_div(10_000)
}

// The rest is only for the claims. It states Lanczos's filter again, apart from `coarse_swing` and
// `coarse_width`, so that one slip can't change both the code and what it's checked against.

// Halfway from a frame to the next, the filter reads this many frames before that one and after it.
const read_before = 5
const read_after = 6

// The level that a player fills in halfway from the frame `at` to the next, by Lanczos's filter of
// twelve samples. The weights are in ten-thousandths.
spec fn halfway(at: Int, sample: fn(Int) -> Int) -> Int { weighted_sum(at, sample) / 10_000 }

spec fn weighted_sum(at: Int, sample: fn(Int) -> Int) -> Int {
  6294 * (sample(at) + sample(at + 1))
    - 1910 * (sample(at - 1) + sample(at + 2))
    + 939 * (sample(at - 2) + sample(at + 3))
    - 479 * (sample(at - 3) + sample(at + 4))
    + 212 * (sample(at - 4) + sample(at + 5))
    - 52 * (sample(at - 5) + sample(at + 6))
}

// Whether the wave fits in 16 bits halfway between samples, wherever the filter has all twelve.
pub spec fn fits_between_samples(frames: [Frame]) -> Bool {
  every at in read_before..frames.size - read_after {
    halfway(at, near => frames[near].left).abs() <= 32_767
      and halfway(at, near => frames[near].right).abs() <= 32_767
  }
}

// Whether the wave stays within `crest` halfway from the frame `at` to the next.
spec fn swings_within(mix: [Frame], at: Int, crest: Int) -> Bool {
  require read_before <= at < mix.size - read_after

  weighted_sum(at, near => mix[near].left).abs() <= 10_000 * crest
    and weighted_sum(at, near => mix[near].right).abs() <= 10_000 * crest
}

pub proof fn half_scale_leaves_room(frames: [Frame]) {
  require every frame in frames { amplitude(frame) <= 16_384 }
  claim fits_between_samples(frames)
}

// Whether `after` is as near as a whole number gets to `before` times `new_crest / old_crest`.
pub spec fn is_scaled(after: Int, before: Int, new_crest: Int, old_crest: Int) -> Bool {
  2 * (after * old_crest - before * new_crest).abs() <= old_crest
}

// Rounding moves each sample by half a step at most, so it can't lift the wave far above
// `new_crest`.
proof fn scaling_leaves_room(before: [Int], after: [Int], at: Int, new_crest: Int, old_crest: Int) {
  require after.size == before.size,
    read_before <= at < before.size - read_after,
    1 <= new_crest <= 29_204,
    old_crest >= 1
  require every near in at - read_before..=at + read_after {
    is_scaled(after[near], before[near], new_crest, old_crest)
  }

  require weighted_sum(at, near => before[near]).abs() <= 10_000 * old_crest
  claim halfway(at, near => after[near]).abs() <= 32_767

  spec was = weighted_sum(at, near => before[near])
  spec now = weighted_sum(at, near => after[near])
  prove (now * old_crest - was * new_crest).abs() <= 10_000 * old_crest
}

pub proof fn scaled_mix_leaves_room(
  before: [Frame],
  after: [Frame],
  new_crest: Int,
  old_crest: Int,
) {
  require after.size == before.size, 1 <= new_crest <= 29_204, old_crest >= 1
  require every at, frame in before {
    is_scaled(after[at].left, frame.left, new_crest, old_crest)
      and is_scaled(after[at].right, frame.right, new_crest, old_crest)
  }

  require every at in read_before..before.size - read_after { swings_within(before, at, old_crest) }
  claim every at in read_before..after.size - read_after {
    halfway(at, near => after[near].left).abs() <= 32_767
      and halfway(at, near => after[near].right).abs() <= 32_767
  } by {
    scaling_leaves_room(
      before.map(frame => Int(frame.left)),
      after.map(frame => Int(frame.left)),
      at,
      new_crest,
      old_crest,
    )
    scaling_leaves_room(
      before.map(frame => Int(frame.right)),
      after.map(frame => Int(frame.right)),
      at,
      new_crest,
      old_crest,
    )
  }
}
