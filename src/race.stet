// Runs the race: works out the frame at which the gust and the fire reach each spot.
import ./land { Land }

// An ember flies at 20 m a second, and smoulders for a moment before the grass catches.
const ember_pace = land.frames_per_second / (20 * land.spots_per_metre)
const smoulder_frames = 100 * land.frames_per_ms

pub type Runner = wind | fire

// `wind` and `fire` have an item for each spot, which is none if the fire never gets there. The
// gust's times go on past the finish even if it loses, since they're only heard while it leads.
pub type Race {
  pub readonly course: Land,
  pub readonly wind: List<Int>,
  pub readonly fire: List<Int?>,
  // For each spot that an ember reached before the flames, the spot that the ember came from.
  pub readonly embers: Map<Int, Int>,
  pub readonly winner: Runner,
  pub readonly won_at: Int,
}
  claim @wind.size == @course.spots.size and @fire.size == @course.spots.size
  // The gust sets off at frame 0, and only moves forward.
  claim @wind[0] == 0 and @won_at >= 0
  claim every near in 0..@wind.size {
    every far in near + 1..@wind.size { @wind[near] < @wind[far] }
  }
  // The winner is the first to the line, and a dead heat goes to the fire.
  claim if @winner is :fire {
    @fire[@course.finish] == some(@won_at) and @won_at <= @wind[@course.finish]
  } else {
    @won_at == @wind[@course.finish] and every at, caught in @fire {
      if caught is some(time) { at < @course.finish and time <= @won_at }
    }
  }

fn blow(course: Land) -> List<Int> {
  claim result.size == course.spots.size
  claim result[0] == 0
  claim every at in 1..result.size {
    result[at] == result[at - 1] + course.spots[at - 1].wind_pace
  }

  claim every near in 0..result.size {
    every far in near + 1..result.size { result[near] < result[far] }
  }

  var arrivals = List<Int>(), now = 0
  for spot in course.spots {
    arrivals.push(now)
    now += spot.wind_pace
  }

  arrivals
}

data Ember { thrown_from: Int, catches_at: Int }
data Blaze { catches: List<Int?>, embers: Map<Int, Int> }

// When the flames get to `at` along the ground, given when the spots before it caught.
spec fn flames_at(course: Land, lit_at: Int, catches: [Int?], at: Int) -> Int? {
  if at == 0 { return lit_at }
  caught = try (try catches.get(at - 1))
  pace = try (try course.spots.get(at - 1)).fire_pace
  caught + pace
}

// When an ember from the spot `from` would light the spot `at`, or none if none lands there.
spec fn ember_at(course: Land, catches: [Int?], from: Int, at: Int) -> Int? {
  caught = try (try catches.get(from))
  leap = try (try course.spots.get(from)).stalk?.ember
  if from >= course.finish or at != min(from + leap, course.finish) { return none }
  caught + (at - from) * ember_pace + smoulder_frames
}

spec fn is_no_later(time: Int?, other: Int?) -> Bool {
  other is none or (time is some(a) and other is some(b) and a <= b)
}

// Whether `at` catches when the flames or an ember first get there. Salt never catches, and damp
// ground waits for the flames.
spec fn catches_on_time(course: Land, lit_at: Int, catches: [Int?], at: Size) -> Bool {
  require at < catches.size, at < course.spots.size

  spot = course.spots[at]
  flames = flames_at(course, lit_at, catches, at)
  if spot.fire_pace is none { return catches[at] is none }
  if not spot.catches_embers { return catches[at] == flames }
  is_no_later(catches[at], flames)
    and (every from in 0..at {
      is_no_later(catches[at], ember_at(course, catches, from, at))
    })
    and (catches[at] == flames
      or any from in 0..at { catches[at] == ember_at(course, catches, from, at) })
}

// Flames and embers only move to the right, so one pass finds when each spot first catches.
fn burn(course: Land, lit_at: Int) -> Blaze {
  claim result.catches.size == course.spots.size
  claim every at in 0..course.spots.size { catches_on_time(course, lit_at, result.catches, at) }
  claim every caught in result.catches { is_no_later(lit_at, caught) }

  var catches = List<Int?>(), embers = Map<Int, Int>()
  var flames_arrive: Int? = lit_at, first_to_land = Map<Int, Ember>()
  for at, spot in course.spots {
    invariant catches.size == at and flames_arrive == flames_at(course, lit_at, catches, at)
    invariant every done in 0..at { catches_on_time(course, lit_at, catches, done) }
    invariant every target, ember in first_to_land {
      0 <= ember.thrown_from < at
        and ember_at(course, catches, ember.thrown_from, target) == ember.catches_at
    }

    invariant every from in 0..at {
      every target in at..course.spots.size {
        is_no_later(first_to_land.get(target)?.catches_at, ember_at(course, catches, from, target))
      }
    }

    if first_to_land.swap_remove(at) is some(ember) and spot.catches_embers {
      if is_before(ember.catches_at, flames_arrive) {
        flames_arrive = ember.catches_at
        embers[at] = ember.thrown_from
      }
    }

    (some(now), some(pace)) = (flames_arrive, spot.fire_pace) else {
      catches.push(none)
      flames_arrive = none
      continue
    }

    catches.push(now)
    flames_arrive = now + pace
    if spot.stalk?.ember is some(leap) and at < course.finish {
      // The tall chee grass stops an ember that would fly past the line.
      distance = min(leap, course.finish - at)
      thrown = Ember { thrown_from: at, catches_at: now + distance * ember_pace + smoulder_frames }
      if is_before(thrown.catches_at, first_to_land.get(at + distance)?.catches_at) {
        first_to_land[at + distance] = thrown
      }
    }
  }

  Blaze { catches, embers }
}

// A time of none means never.
fn is_before(time: Int, other: Int?) -> Bool {
  if other is some(then) { time < then } else { true }
}

// The gust sets off at frame 0, and the fire is lit in the same place `head_start` frames later.
pub fn run(take course: Land, head_start: Size) -> Race {
  // The type's claim alone would allow a gust that won because the fire's arrival was dropped.
  claim (result.winner is :fire)
    == (burn(result.course, head_start).catches[result.course.finish] is some(time)
      and time <= result.wind[result.course.finish])

  // The times are the gust's and the fire's own. The only ones dropped are those after the win.
  claim result.course == old course and result.wind == blow(result.course)
  claim every at, caught in burn(result.course, head_start).catches {
    is_too_late = caught is some(time)
      and time > result.won_at
      and (at < result.course.finish or result.winner is :wind)
    result.fire[at] == if is_too_late { none } else { caught }
  }

  finish = course.finish
  wind = blow(course)
  blaze = burn(course, head_start)
  var fire = blaze.catches, winner = Runner.wind, won_at = wind[finish]
  if fire[finish] is some(time) and time <= won_at { (winner, won_at) = (:fire, time) }

  // Once the race is won, nothing new catches, unless it's the chee grass that the fire has won.
  for at in 0..fire.size {
    if fire[at] is some(time) {
      burns = if at < finish { time <= won_at } else { winner is :fire }
      if not burns { fire[at] = none }
    }
  }

  Race { course, wind, fire, embers: blaze.embers, winner, won_at }
}

// A stretch of the race with one leader, who was the first to get as far as each spot from `first`
// to `last`. It took the lead at the spot `seized`, which an ember can put beyond `first`.
pub data Lead { runner: Runner, first: Int, last: Int, seized: Int, since: Int }

// Whether the fire gets to `spot`, or to one nearer the line, by the frame `time`.
spec fn Race.burns_as_far(self, spot: Int, time: Int) -> Bool {
  any ahead in max(spot, 0)..@course.finish + 1 { @fire[ahead] is some(caught) and caught <= time }
}

// Whether the lead's runner is first to each of its spots, and takes it when and where it says.
spec fn Race.bears_out(self, lead: Lead) -> Bool {
  0 <= lead.first <= lead.last <= @course.finish
    and (every spot in lead.first..lead.last + 1 {
      (lead.runner is :fire) == @burns_as_far(spot, @wind[spot])
    })
    and match lead.runner {
      :wind => lead.seized == lead.first and lead.since == @wind[lead.first]
      :fire => lead.first <= lead.seized <= @course.finish
        and @fire[lead.seized] == lead.since
        and not @burns_as_far(lead.first, lead.since - 1)
    }
}

// Returns the leads in order, from the start to the finish line.
pub fn Race.leads(self) -> List<Lead> {
  claim every lead in result { @bears_out(lead) }

  // They leave no gap, each is a change of leader, and the last is the winner's.
  claim result.first()?.first == 0
  claim every at in 1..result.size {
    result[at].first == result[at - 1].last + 1 and result[at].runner != result[at - 1].runner
  }

  claim result.last() is some(lead) and lead.last == @course.finish and lead.runner == @winner

  // This goes from right to left, keeping the first time that the fire got this far or farther.
  var leads = List<Lead>(), fire_time: Int? = none, fire_spot = 0
  for at in reverse 0..@course.finish + 1 {
    invariant every spot in at..@course.finish + 1 { is_no_later(fire_time, @fire[spot]) }
    invariant fire_time is none
      or (at <= fire_spot <= @course.finish and @fire[fire_spot] == fire_time)
    invariant every lead in leads { @bears_out(lead) }
    invariant (leads.last()?.first else @course.finish + 1) == at
    invariant if leads.first() is some(lead) {
      lead.last == @course.finish and lead.runner == @winner
    }

    invariant every later in 1..leads.size {
      leads[later - 1].first == leads[later].last + 1
        and leads[later - 1].runner != leads[later].runner
    }

    if @fire[at] is some(time) and is_before(time, fire_time) {
      (fire_time, fire_spot) = (time, at)
    }

    var lead = if fire_time is some(time) and time <= @wind[at] {
      Lead { runner: :fire, first: at, last: at, seized: fire_spot, since: time }
    } else {
      Lead { runner: :wind, first: at, last: at, seized: at, since: @wind[at] }
    }

    if leads.last() is some(next) and next.runner == lead.runner {
      lead.last = next.last
      _ = leads.pop()
    }

    leads.push(lead)
  }

  leads.reversed()
}
