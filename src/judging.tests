// A judge who watches the arrivals in the order that they happen, and knows nothing of `leads`.
import ./race { Race, Runner }

pub data Arrival { time: Int, spot: Int, runner: Runner }
pub data Judgement { start: Arrival, changes: List<Arrival>, finish: Arrival, loser_front: Int? }

pub fn judge(race: Race) -> Judgement {
  var arrivals = List<Arrival>()
  for spot in 0..=race.course.finish {
    arrivals.push(Arrival { time: race.wind[spot], spot, runner: :wind })
    if race.fire[spot] is some(time) { arrivals.push(Arrival { time, spot, runner: :fire }) }
  }

  // Of two at once, the farther counts, and then the fire.
  arrivals.sort_by(arrival => (arrival.time, -arrival.spot, arrival.runner is :wind))
  var front = arrivals[0], changes = List<Arrival>()
  for arrival in arrivals {
    if arrival.spot <= front.spot { continue }
    if arrival.runner != front.runner { changes.push(arrival) }
    front = arrival
  }

  losers = arrivals.filter(arrival => arrival.runner != front.runner and arrival.time <= front.time)
  Judgement {
    start: arrivals[0],
    changes,
    finish: front,
    loser_front: losers.map(arrival => arrival.spot).max(),
  }
}
