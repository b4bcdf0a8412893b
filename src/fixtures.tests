// Lands for the other modules' tests.
import ./description
import ./land { Land }

pub fn planted(words: Str, seed: Int = 1) -> Land { land.plant(description.parse(words), seed) }
pub fn ms(count: Int) -> Int { count * land.frames_per_ms }
