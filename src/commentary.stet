// Tells the race in words.
import ./land { frames_per_second, spots_per_metre }
import ./race { Lead, Race }
import ./steppe { Patch }

data Event { time: Int, spot: Int, words: Text }

fn seconds(frames: Int) -> Text { (F64(frames) / F64(frames_per_second)).to_fixed(1) }

fn metres(spots: Int, places: u8 = 0) -> Text {
  (F64(spots) / F64(spots_per_metre)).to_fixed(places)
}

fn list_patches(patches: [Patch]) -> Text {
  var lines = "", start = 0
  for patch in patches {
    lines.add("{"{start}".pad_start(7)} m  {patch.label()}\n")
    start += patch.metres
  }

  lines
}

// Whether the gust comes to a stalk before it loses this lead or runs onto salt. Unlike `counts` in
// search.stet, this stops at the salt on purpose. The story tells what's heard as the lead changes,
// and a stalk beyond a salt flat hisses too late for that.
fn meets_a_stalk(race: Race, lead: Lead) -> Bool {
  for spot in race.course.spots[lead.first..=lead.last] {
    if spot.stalk is not none { return true }
    if spot.is_salt() { return false }
  }

  false
}

fn change_of_lead(race: Race, lead: Lead) -> Text {
  spot = race.course.spots[lead.seized]
  match lead.runner {
    :fire => if race.embers.get(lead.seized) is some(thrown_from) {
      "An ember leaps {metres(lead.seized - thrown_from)} m and steals the lead."
    } else {
      "The flames run the gust down, and it loses its voice."
    }
    :wind => if spot.is_salt() {
      "The gust slips ahead over the salt, with nothing to rustle."
    } else {
      cause = if spot.is_damp() { "Damp ground stalls" } else { "The gust outruns" }
      if meets_a_stalk(race, lead) {
        "{cause} the flames, and the hiss bursts out in front."
      } else {
        "{cause} the flames, and the wind slips ahead with nothing to rustle."
      }
    }
  }
}

// Returns the farthest spot that had caught when the race was won.
fn fire_front(race: Race) -> Int? {
  race.fire[..race.course.finish + 1].find_last_where(caught => caught is not none)
}

fn events(race: Race) -> List<Event> {
  var told: List<Event> = [Event { time: 0, spot: 0, words: "The gust sets off." }]
  leads = race.leads()
  if race.fire[0] is some(time) {
    words = match leads[0].runner {
      :wind => "The fire is lit."
      :fire => "The fire is lit, and takes the lead."
    }

    told.push(Event { time, spot: 0, words })
  }

  for lead in leads[1..] {
    told.push(Event { time: lead.since, spot: lead.seized, words: change_of_lead(race, lead) })
  }

  if fire_front(race) is some(spot) and race.fire[spot] is some(time) {
    if race.course.spots.get(spot + 1) is some(next) and next.is_salt() {
      told.push(Event { time, spot, words: "The fire gets no farther than the edge of the salt." })
    }
  }

  told.sorted_by(event => event.time)
}

// Whether the loser had got to `spot` when the race was won.
spec fn had_loser_reached(race: Race, spot: Size) -> Bool {
  require spot <= race.course.finish

  match race.winner {
    :wind => race.fire[spot] is some(caught) and caught <= race.won_at
    :fire => race.wind[spot] <= race.won_at
  }
}

// Returns how many spots short of the line the loser was, or none if it had never started.
pub fn winning_gap(race: Race) -> Int? {
  spec finish = race.course.finish
  claim if result is some(gap) { 0 <= gap <= finish and had_loser_reached(race, finish - gap) }
  claim every spot in 0..=finish {
    if had_loser_reached(race, spot) { result is some(gap) and spot <= finish - gap }
  }

  loser_front = try match race.winner {
    :wind => fire_front(race)
    :fire => race.wind.partition_point(time => time <= race.won_at) - 1
  }

  race.course.finish - loser_front
}

fn margin(race: Race) -> Text {
  gap = winning_gap(race) else return "before the fire ever takes hold"
  if gap * 10 < spots_per_metre { "by a stalk" } else { "by {metres(gap, 1)} m" }
}

pub fn verdict(race: Race) -> Text {
  claim result.starts_with("The wind wins") == (race.winner is :wind)
  claim result.starts_with("The fire wins") == (race.winner is :fire)

  winner = match race.winner {
    :wind => "The wind wins"
    :fire => "The fire wins"
  }

  "{winner} at {seconds(race.won_at)} s, {margin(race)}."
}

pub fn tell(patches: [Patch], race: Race) -> Text {
  var story = "The land, from left to right:\n{list_patches(patches)}\nThe race:\n"
  for event in events(race) {
    time = seconds(event.time).pad_start(7)
    story.add("{time} s {metres(event.spot).pad_start(5)} m  {event.words}\n")
  }

  "{story}\n{verdict(race)}\n"
}
