// Turns a race into a score, which says when each stalk may be heard. The rules about silence are
// all here, since a voice is given only its own span of the recording to write in.
import ./land { Stalk, frames_per_ms }
import ./race { Race }

// The frames from `start` up to, but not including, `end`.
pub data Span { start: Int, end: Int } where start < end

// All that one spot does in a race: its stalk is bent at most once, and burns at most once.
pub data Part { hiss: Span? = none, burn: Span? = none }

// A taller stalk takes longer to spring back, and longer to burn down.
fn sway_frames(stalk: Stalk) -> Int { (280 + stalk.height) * frames_per_ms }
fn burn_frames(stalk: Stalk) -> Int { (120 + stalk.height / 2) * frames_per_ms }

// Whether the fire has reached `spot`, and the gust hasn't, at some frame of `span`.
spec fn is_fire_ahead(race: Race, spot: Int, span: Span) -> Bool {
  race.fire[spot] is some(caught) and max(caught, span.start) < min(race.wind[spot], span.end)
}

// Whether the gust gets to `spot` before the fire has got that far.
spec fn is_wind_first(race: Race, spot: Int) -> Bool {
  (spot <= race.course.finish or race.winner is :wind) and every ahead in spot..race.fire.size {
    if race.fire[ahead] is some(caught) { race.wind[spot] < caught }
  }
}

// Whether at `time` the fire lights the stalk at `at`, or beats the gust to a spot beyond it.
spec fn is_cut_off(race: Race, at: Size, time: Int) -> Bool {
  any spot in at..race.fire.size {
    race.fire[spot] == some(time) and (spot == at or time <= race.wind[spot])
  }
}

// Returns a part for each spot.
pub fn write(race: Race) -> List<Part> {
  claim result.size == race.course.spots.size

  // The wind is never heard while the fire is ahead, anywhere on the course.
  claim every part in result {
    if part.hiss is some(hiss) {
      every spot in 0..result.size { not is_fire_ahead(race, spot, hiss) }
    }
  }

  // A stalk hisses as the gust reaches it, exactly if the gust is winning.
  claim every at, part in result {
    has_stalk = race.course.spots[at].stalk is not none
    part.hiss?.start == if has_stalk and is_wind_first(race, at) { race.wind[at] } else { none }
  }

  // A hiss goes on long enough to be heard, unless the fire cuts it off.
  claim every at, part in result {
    if part.hiss is some(hiss) {
      hiss.end - hiss.start >= 250 * frames_per_ms or is_cut_off(race, at, hiss.end)
    }
  }

  // A stalk burns for long enough to pop, and is ash in well under a second.
  claim every part in result {
    if part.burn is some(burn) {
      100 * frames_per_ms <= burn.end - burn.start <= 700 * frames_per_ms
    }
  }

  // A stalk burns when the fire reaches it, and bare ground makes no sound.
  claim every at, part in result {
    part.burn?.start == if race.course.spots[at].stalk is not none { race.fire[at] } else { none }
  }

  // Burnt ground stays silent: a stalk's burning is the last that's heard of it.
  claim every part in result {
    if part.hiss is some(hiss) and part.burn is some(burn) { hiss.end <= burn.start }
  }

  // The winner sounds the stalk on the line, and from then on the loser starts no sound.
  claim match race.winner {
    :wind => result[race.course.finish].hiss?.start == race.won_at and every part in result {
      if part.burn is some(burn) { burn.start <= race.won_at }
    }
    :fire => result[race.course.finish].burn?.start == race.won_at and every part in result {
      if part.hiss is some(hiss) { hiss.end <= race.won_at }
    }
  }

  var parts = List.filled(race.course.spots.size, Part {})

  // Going from right to left, this is the first frame at which the fire beats the gust to this spot
  // or to one beyond it.
  var overtaken: Int? = if race.winner is :fire { race.won_at } else { none }
  for at in reverse 0..parts.size {
    invariant if race.winner is :fire { overtaken is some(time) and time <= race.won_at }
    invariant every spot in at..parts.size {
      if race.fire[spot] is some(caught) and caught <= race.wind[spot] {
        overtaken is some(time) and time <= caught
      }
    }

    invariant if overtaken is some(time) {
      (race.winner is :fire and time == race.won_at)
        or any spot in at..parts.size { race.fire[spot] == some(time) and time <= race.wind[spot] }
    }

    invariant every spot in at..parts.size {
      if parts[spot].hiss is some(hiss) {
        (every other in 0..parts.size { not is_fire_ahead(race, other, hiss) })
          and (race.winner is :wind or hiss.end <= race.won_at)
      }
    }

    arrives = race.wind[at]
    caught = race.fire[at]
    if caught is some(time) and time <= arrives { overtaken = no_later_than(time, overtaken) }
    stalk = race.course.spots[at].stalk else continue

    hushed = no_later_than(no_later_than(arrives + sway_frames(stalk), caught), overtaken)
    parts[at] = Part {
      hiss: if arrives < hushed { Span { start: arrives, end: hushed } } else { none },
      burn: caught.map(start => Span { start, end: start + burn_frames(stalk) }),
    }
  }

  parts
}

fn no_later_than(time: Int, limit: Int?) -> Int { min(time, limit else time) }
