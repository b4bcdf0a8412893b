// Runs the race: works out the frame at which the gust and the fire reach each spot.
import ./land { Land }

pub type Runner = wind | fire

// `wind` and `fire` have an item for each spot, which is none if the fire never gets there. The
// gust's times go on past the finish even if it loses, since they're only heard while it leads.
pub type Race {
  pub readonly wind: List<Int>,
  pub readonly fire: List<Int?>,
  pub readonly finish: Size,
  pub readonly winner: Runner,
  pub readonly won_at: Int,
}
  claim @wind.size == @fire.size and @finish < @wind.size
  // The gust only moves forward.
  claim every near in 0..@wind.size {
    every far in near + 1..@wind.size { @wind[near] < @wind[far] }
  }
  // The winner is the first to the line, and a dead heat goes to the fire.
  claim if @winner is :fire {
    @fire[@finish] == some(@won_at) and @won_at <= @wind[@finish]
  } else {
    @won_at == @wind[@finish] and every at, caught in @fire {
      if caught is some(time) { at < @finish and time <= @won_at }
    }
  }

fn blow(course: Land) -> List<Int> {
  var arrivals = List<Int>(), now = 0
  for spot in course.spots {
    arrivals.push(now)
    now += spot.wind_pace
  }

  arrivals
}

// Fire only moves to the right, so one pass finds when each spot first catches.
fn burn(course: Land, lit_at: Int) -> List<Int?> {
  var catches = List<Int?>(), flames_arrive: Int? = lit_at
  for spot in course.spots {
    if spot.fire_pace is some(pace) and flames_arrive is some(now) {
      catches.push(now)
      flames_arrive = now + pace
    } else {
      catches.push(none)
      flames_arrive = none
    }
  }

  catches
}

// The gust sets off at frame 0, and the fire is lit in the same place `head_start` frames later.
pub fn run(course: Land, head_start: Int) -> Race {
  finish = course.finish
  wind = blow(course)
  var fire = burn(course, head_start), winner = Runner.wind, won_at = wind[finish]
  if fire[finish] is some(time) and time <= won_at { (winner, won_at) = (:fire, time) }

  // Once the race is won, nothing new catches, unless it's the chee grass that the fire has won.
  for at in 0..fire.size {
    if fire[at] is some(time) {
      burns = if at < finish { time <= won_at } else { winner is :fire }
      if not burns { fire[at] = none }
    }
  }

  Race { wind, fire, finish, winner, won_at }
}

// Returns who got as far as each spot first, up to and including the finish line.
pub fn Race.leaders(self) -> List<Runner> {
  List.filled_by(@finish + 1, at => if @fire[at] is some(time) and time <= @wind[at] {
    :fire
  } else {
    :wind
  })
}
