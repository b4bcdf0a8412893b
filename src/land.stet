// Plants the patches, stalk by stalk. The land is a row of spots, each with one stalk or none.
// Everything that the seed decides about a race is decided here.
import random
import ./steppe { Growth, Patch, Plant }

// Time is counted in frames of sound, so that the race and its recording share one clock.
pub const frames_per_second = 48_000
pub const frames_per_ms = 48
pub const spots_per_metre = 50

const finish_stand_metres = 6

// Flames pile up where the fuel ends, so this many stalks at the edge of a salt flat throw embers.
const embers_at_an_edge = 3

// The frames that it takes to cross a spot.
pub type Pace = Int where 1 <= it <= frames_per_second

// How many spots ahead an ember lands.
pub type Leap = Int where it >= 1
pub type Centimetres = Int where 10 <= it <= 1000
pub type Percent = Int where 0 <= it <= 100

// Chee grass can't be asked for. It grows only at the finish, so that its voice means the end.
pub type Species = wild(Plant) | chee

pub data Stalk {
  species: Species,
  height: Centimetres,
  dryness: Percent,
  girth: Percent,  // A stouter stalk pops louder.
  fuse: Percent,   // How late it pops after it has caught.
  ember: Leap? = none,
}

pub data Spot {
  wind_pace: Pace,
  fire_pace: Pace?,  // This is none on salt, which doesn't burn.
  catches_embers: Bool = false,
  stalk: Stalk? = none,
}

pub fn Spot.is_salt(self) -> Bool { @fire_pace is none }

// Damp ground is the only kind that burns, and yet can't be lit by an ember.
pub fn Spot.is_damp(self) -> Bool { not @is_salt() and not @catches_embers }

// The finish line is the spot at `finish`. From there on stands the chee grass.
pub data Land { spots: List<Spot>, finish: Size }
  where finish < spots.size and spots[finish].stalk is not none

fn pace_at(centimetres_per_second: Int) -> Pace {
  frames_per_second * 100 / spots_per_metre / centimetres_per_second
}

fn bare_spot(growth: Growth) -> Spot {
  Spot {
    wind_pace: pace_at(growth.plant.wind_speed),
    fire_pace: pace_at(growth.plant.fire_speed * growth.moisture.fire_percent / 100),
    catches_embers: growth.moisture != :damp,
  }
}

fn usual_height(growth: Growth) -> Int { growth.plant.height * growth.stature.percent / 100 }

fn draw_leap(growth: Growth, edit rng: random.Rng) -> Leap {
  reach = growth.plant.sparks().reach * growth.stature.percent / 100 * spots_per_metre / 100
  rng.between(reach * 2 / 5, reach)
}

// `lushness` is the percentage of the usual height that the stalk's tussock reaches.
fn wild_stalk(growth: Growth, lushness: Int, edit rng: random.Rng) -> Stalk {
  throws_ember = growth.moisture != :damp and rng.below(10_000) < growth.plant.sparks().chance
  Stalk {
    species: :wild(growth.plant),
    height: usual_height(growth) * (lushness + rng.between(-18, 18)) / 100,
    dryness: growth.moisture.dryness + rng.between(-10, 10),
    // Most stalks are slight and a few are stout, which is what makes a crackle uneven.
    girth: 14 + rng.between(0, 86) * rng.between(0, 100) * rng.between(0, 100) / 10_000,
    fuse: rng.between(0, 100),
    ember: if throws_ember { draw_leap(growth, edit rng) } else { none },
  }
}

fn plant_wild(edit spots: List<Spot>, growth: Growth, count: Int, edit rng: random.Rng) {
  cover = growth.plant.cover * growth.density.percent / 100
  var lushness = 100
  for _ in 0..count {
    lushness = (lushness + rng.between(-2, 2)).clamp(78, 122)
    var spot = bare_spot(growth)
    if rng.below(100) < cover { spot.stalk = wild_stalk(growth, lushness, edit rng) }
    spots.push(spot)
  }
}

// A stride of the gallop is three hoofbeats and a rest, and the third is the lowest and loudest.
// Each is a band of stalks, `width` spots wide, that begins `offset` spots into the stride.
const spots_per_stride = 120

table Hoofbeat | offset: Int | width: Int | height_percent: Int | girth: Percent {
  hind         | 0           | 3          | 90                  | 60
  diagonal     | 30          | 3          | 72                  | 60
  leading      | 60          | 5          | 135                 | 85
}

// The turf between the bands carries the fire in silence. Bands throw no embers of their own, since
// a second fire would break the step.
fn plant_bands(edit spots: List<Spot>, growth: Growth, count: Int, edit rng: random.Rng) {
  for at in 0..count {
    var spot = bare_spot(growth)
    for beat in Hoofbeat.all {
      width = beat.width * growth.density.percent / 100
      if not (beat.offset <= at % spots_per_stride < beat.offset + width) { continue }
      spot.stalk = Stalk {
        species: :wild(growth.plant),
        height: usual_height(growth) * (beat.height_percent + rng.between(-6, 6)) / 100,
        dryness: growth.moisture.dryness,
        girth: beat.girth,
        fuse: rng.between(0, 3),
      }
    }

    spots.push(spot)
  }
}

// `spots` are those of `patches`, and end at a salt flat. The last patch may have too few stalks,
// so this goes back through the others.
fn spark_at_edge(edit spots: [Spot], patches: [Patch], edit rng: random.Rng) {
  var left = embers_at_an_edge, end = spots.size
  for patch in reverse patches {
    :grown(growth) = patch.ground else return
    start = end - patch.metres * spots_per_metre
    for at in reverse start..end {
      edit stalk = spots[at].stalk else continue
      if growth.moisture != :damp { stalk.ember = draw_leap(growth, edit rng) }
      left -= 1
      if left == 0 { return }
    }

    end = start
  }
}

// The chee grass steps down in height, so whoever runs through it plays a rising major chord.
fn finish_stand() -> List<Spot> {
  heights: [Centimetres; 6] = [240, 192, 160, 120, 120, 120]
  List.filled_by(finish_stand_metres * spots_per_metre, at => {
    height = heights[at / spots_per_metre]
    stalk = Stalk { species: :chee, height, dryness: 90, girth: 90, fuse: at * at % 31 }
    Spot {
      wind_pace: pace_at(450),
      fire_pace: pace_at(450),
      catches_embers: true,
      stalk: if at % 10 == 0 { stalk } else { none },
    }
  })
}

pub fn plant(patches: [Patch], seed: Int) -> Land {
  var spots = List<Spot>()
  for index, patch in patches {
    // Each patch draws its own numbers, so rewording one doesn't reshuffle the others.
    var rng = random.stream(seed, index)
    count = patch.metres * spots_per_metre
    match patch.ground {
      :salt => spots.grow_by(count, Spot {
        wind_pace: pace_at(steppe.wind_speed_on_salt),
        fire_pace: none,
      })
      :grown(growth) => {
        if growth.is_banded {
          plant_bands(edit spots, growth, count, edit rng)
        } else {
          plant_wild(edit spots, growth, count, edit rng)
        }

        if patches.get(index + 1)?.ground == :salt {
          spark_at_edge(edit spots, patches[..=index], edit rng)
        }
      }
    }
  }

  finish = spots.size
  spots.append(finish_stand())
  Land { spots, finish }
}
