// Hunts among seeds and head starts for the race that's most worth hearing.
import ./land
import ./race { Lead, Race, Runner }

// A listener wouldn't notice a lead that's shorter than this many frames.
const shortest_lead = 500 * land.frames_per_ms

// Whether a listener would notice this lead, which lasts until the frame `until`.
fn counts(race: Race, lead: Lead, until: Int) -> Bool {
  // The stalk on the line is chee grass, which isn't enough.
  crossed = race.course.spots[lead.first..min(lead.last + 1, race.course.finish)]
  until - lead.since >= shortest_lead
    and (lead.runner is :fire or crossed.any(spot => spot.stalk is not none))
}

// Returns how often the leader changes from one lead that counts to the next.
fn count_turns(race: Race) -> Int {
  leads = race.leads()
  var turns = 0, leader: Runner? = none
  for at, lead in leads {
    if not counts(race, lead, leads.get(at + 1)?.since else race.won_at) { continue }
    if leader is some(earlier) and earlier != lead.runner { turns += 1 }
    leader = lead.runner
  }

  turns
}
