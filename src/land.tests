import ./fixtures { Plots, patches_of, planted }

fn stalks_of(words: Str) -> List<Stalk> {
  land = planted(words)
  land.spots[..land.finish].filter_map(spot => spot.stalk)
}

fn mean_height(words: Str) -> Int {
  stalks = stalks_of(words)
  stalks.sum(stalk => Int(stalk.height)) / stalks.size
}

test "any growth can be planted, and the finish is where the description ends" (
  growth: Growth,
  seed: Int,
) {
  land = plant([Patch { metres: 5, ground: :grown(growth) }], seed)
  expect land.finish == 5 * spots_per_metre
  expect land.spots[land.finish].stalk?.species == :chee
}

test "the adjectives shape the stalks" {
  expect mean_height("short reeds") < mean_height("reeds") < mean_height("tall reeds")
  expect stalks_of("thin sedge").size < stalks_of("sedge").size < stalks_of("thick sedge").size
  expect stalks_of("damp reeds").all(stalk => stalk.dryness <= 25)
  expect stalks_of("dry reeds").all(stalk => stalk.dryness >= 80)
}

test "the seed decides the stalks" {
  expect planted("reeds", 7) == planted("reeds", 7)
  expect planted("reeds", 7) != planted("reeds", 8)
}

test "rewording one patch leaves the next as it was" {
  second_patch = 24 * spots_per_metre
  expect planted("salt 24 m, reeds").spots[second_patch..]
    == planted("wormwood, reeds").spots[second_patch..]
}

test "every bit of the seed counts, in every patch" (seed: Int) {
  other = seed ^ (1 <<% each(0..64))
  spots = planted("2 m of sedge, 2 m of sedge", seed).spots
  other_spots = planted("2 m of sedge, 2 m of sedge", other).spots
  expect spots[..100] != other_spots[..100] and spots[100..200] != other_spots[100..200]
  expect spots[..100] != spots[100..200]
}

test "the edge of the salt has three throwers, even if the last patch has only two stalks" {
  stalks = stalks_of("12 m of reeds in bands, 1 m of thin reeds in bands, salt")
  expect stalks.last_items(3).all(stalk => stalk.ember is not none)
  expect stalks.count(stalk => stalk.ember is not none) == 3
}

test "each spot is planted as its patch says, and throws embers by the rules" (
  plots: Plots,
  seed: Int,
) {
  patches = patches_of(plots)
  land = plant(patches, seed)
  grounds = patches.flat_map(patch => List.filled(patch.metres * 50, patch.ground))
  expect land.finish == grounds.size

  var throwers_owed = 0
  for at, ground in reverse grounds {
    spot = land.spots[at]
    :grown(growth) = ground else {
      expect spot.stalk is none and spot.fire_pace is none and not spot.catches_embers
      throwers_owed = 3
      continue
    }

    is_damp = growth.moisture is :damp
    expect spot.fire_pace is not none and spot.catches_embers == not is_damp
    stalk = spot.stalk else continue
    expect stalk.species == :wild(growth.plant)
    if is_damp or growth.is_banded or throwers_owed > 0 {
      expect (stalk.ember is not none) == (throwers_owed > 0 and not is_damp)
    }

    throwers_owed -= 1
  }
}
