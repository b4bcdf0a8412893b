// What a stretch of steppe is made of, before any stalk is planted.

// A WAV file holds a little over six hours, and the slowest gust runs this far in a little under.
pub const max_metres = 80_000

pub type Metres = Int where 1 <= it <= max_metres

// `height` is in centimetres, and `cover` is the percentage of spots that have a stalk. The speeds
// are in centimetres a second.
pub table Plant | label: Str      | height: Int | cover: Int | wind_speed: Int | fire_speed: Int {
  feather_grass | "feather grass" | 60          | 45         | 500             | 470
  wormwood      | "wormwood"      | 36          | 24         | 520             | 450
  reeds         | "reeds"         | 260         | 20         | 400             | 410
  sedge         | "sedge"         | 50          | 35         | 500             | 440
}

pub const wind_speed_on_salt = 750

// `chance` is how many stalks in 10,000 throw an ember, and `reach` is the farthest that one flies,
// in centimetres, from a stalk of the usual height.
pub data Sparks { chance: Int, reach: Int }

pub table Plant.sparks(self) -> Sparks {
  :feather_grass => Sparks { chance: 10, reach: 600 }
  :wormwood      => Sparks { chance: 70, reach: 800 }  // It's full of oil.
  :reeds         => Sparks { chance: 50, reach: 1200 }
  :sedge         => Sparks { chance: 10, reach: 400 }
}

pub table Stature | percent: Int {
  short           | 65
  usual           | 100
  tall            | 145
}

pub table Density | percent: Int {
  thin            | 40
  usual           | 100
  thick           | 170
}

// `dryness` runs from 0 for a sodden stalk to 100 for tinder. `fire_percent` scales the fire's
// speed.
pub table Moisture | dryness: Int | fire_percent: Int {
  damp             | 15           | 32
  usual            | 62           | 100
  dry              | 90           | 122
}

pub data Growth {
  plant: Plant,
  stature: Stature = :usual,
  density: Density = :usual,
  moisture: Moisture = :usual,
  is_banded: Bool = false,
}

pub type Ground = salt | grown(Growth)
pub data Patch { metres: Metres, ground: Ground }

pub fn total_metres(patches: [Patch]) -> Int { patches.sum(patch => Int(patch.metres)) }

// Describes the patch in words that can be read back, as in "30 m of tall dry reeds".
pub fn Patch.label(self) -> Text {
  :grown(growth) = @ground else return "{@metres} m of salt flat"
  qualities = [growth.stature.name, growth.density.name, growth.moisture.name]
  adjectives = qualities.filter(name => name != "usual").map(name => "{name} ").join("")
  bands = if growth.is_banded { " in bands" } else { "" }
  "{@metres} m of {adjectives}{growth.plant.label}{bands}"
}
