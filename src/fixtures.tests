// Lands and races for the other modules' tests.
import ./courses { Course }
import ./description
import ./land { Land, Pace, Spot, Stalk }
import ./race { Race }
import ./steppe { Ground, Patch }

pub fn planted(words: Str, seed: Int = 1) -> Land { land.plant(description.parse(words), seed) }
pub fn ms(count: Int) -> Int { count * land.frames_per_ms }

// Races a ready-made course with its own head start.
pub fn raced(course: Course, seed: Int = 1) -> Race {
  race.run(planted(course.words(), seed), ms(course.head_start.ms()))
}

pub type ShortLeap = Int where 1 <= it <= 100

// A spot for generated lands, whose paces vary far more than any description's do.
pub data Sketch {
  wind_pace: Pace,
  fire_pace: Pace,
  cover: Cover = :stalk,
  ember: ShortLeap? = none,
}

pub type Cover = stalk | damp_stalk | turf | salt

fn Sketch.spot(self) -> Spot {
  stalk = Stalk {
    species: :wild(:reeds),
    height: 200,
    dryness: 60,
    girth: 50,
    fuse: 50,
    ember: @ember,
  }

  Spot {
    wind_pace: @wind_pace,
    fire_pace: if @cover is :salt { none } else { @fire_pace },
    catches_embers: @cover is :stalk | :turf,
    stalk: if @cover is :stalk | :damp_stalk { stalk } else { none },
  }
}

// Returns the sketched spots, followed by a finish of two stalks.
pub fn sketched(sketch: [Sketch]) -> Land {
  var spots = sketch.map(each_spot => each_spot.spot())
  spots.grow_by(2, Sketch { wind_pace: 200, fire_pace: 200 }.spot())
  Land { spots, finish: sketch.size }
}

// Patches for generated lands that a description could give, kept short so that they're quick.
pub type ShortLength = Int where 1 <= it <= 20
pub data Plot { metres: ShortLength, ground: Ground }
pub type Plots = List<Plot> where 1 <= it.size <= 6

pub fn patches_of(plots: Plots) -> List<Patch> {
  plots.map(plot => Patch { metres: plot.metres, ground: plot.ground })
}
