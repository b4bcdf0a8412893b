// Hunts among seeds and head starts for the race that's most worth hearing.
import ./commentary
import ./land { Land }
import ./race { Lead, Race, Runner }
import ./steppe { Patch }

const last_seed = 20
const last_step = 200
const most_listed = 3

// A listener wouldn't notice a lead that's shorter than this many frames.
const shortest_lead = 500 * land.frames_per_ms

// Whether a listener would notice this lead, which lasts until the frame `until`. Unlike
// `meets_a_stalk` in commentary.stet, this looks beyond a salt flat on purpose, since a hiss at any
// time in the lead is noticed.
fn counts(race: Race, lead: Lead, until: Int) -> Bool {
  // The stalk on the line is chee grass, which isn't enough.
  crossed = race.course.spots[lead.first..min(lead.last + 1, race.course.finish)]
  until - lead.since >= shortest_lead
    and (lead.runner is :fire or crossed.any(spot => spot.stalk is not none))
}

// Returns how often the leader changes from one lead that counts to the next.
fn count_turns(race: Race) -> Int {
  leads = race.leads()
  var turns = 0, leader: Runner? = none
  for at, lead in leads {
    if not counts(race, lead, leads.get(at + 1)?.since else race.won_at) { continue }
    if leader is some(earlier) and earlier != lead.runner { turns += 1 }
    leader = lead.runner
  }

  turns
}

// One race that was tried. `gap` is its winning margin in spots, or none if the fire never took
// hold.
pub data Trial {
  seed: Int,
  head_start_ms: Int,
  winner: Runner,
  turns: Int,
  gap: Int?,
  verdict: Text,
}

pub fn seeds(given: Int?) -> List<Int> {
  if given is some(seed) { [seed] } else { List.filled_by(last_seed, at => at + 1) }
}

// Returns the head starts to try, in milliseconds. `usual` is that of a race with no search.
pub fn head_starts(given: Duration?, usual: Duration, patches: [Patch]) -> List<Int> {
  if given is some(head_start) { return [head_start.ms()] }
  step = steppe.total_metres(patches)
  var tried = List.filled_by(last_step + 1, steps => steps * step)
  tried.push_unique(usual.ms())
  tried
}

pub fn try_one(course: Land, seed: Int, head_start_ms: Int) -> Trial {
  claim result.seed == seed and result.head_start_ms == head_start_ms

  // It's the race that's run without a search.
  claim {
    usual = race.run(course, head_start_ms * 48)
    result.winner == usual.winner
      and result.turns == count_turns(usual)
      and result.gap == commentary.winning_gap(usual)
      and result.verdict == commentary.verdict(usual)
  }

  staged = race.run(course, head_start_ms * land.frames_per_ms)
  Trial {
    seed,
    head_start_ms,
    winner: staged.winner,
    turns: count_turns(staged),
    gap: commentary.winning_gap(staged),
    verdict: commentary.verdict(staged),
  }
}

// Races each seed with each head start. No sound is made.
pub fn try_all(patches: [Patch], seeds: [Int], head_starts_ms: [Int]) -> List<Trial> {
  // Every pair is raced, on the land that its seed plants, and nothing else is.
  claim result.size == seeds.size * head_starts_ms.size
  claim every seed in seeds {
    every head_start_ms in head_starts_ms {
      result.has(try_one(land.plant(patches, seed), seed, head_start_ms))
    }
  }

  claim every trial in result {
    seeds.has(trial.seed)
      and head_starts_ms.has(trial.head_start_ms)
      and trial == try_one(land.plant(patches, trial.seed), trial.seed, trial.head_start_ms)
  }

  var trials = List<Trial>()
  for done, seed in seeds {
    invariant every earlier in seeds[..done] {
      every head_start_ms in head_starts_ms {
        trials.has(try_one(land.plant(patches, earlier), earlier, head_start_ms))
      }
    }

    course = land.plant(patches, seed)
    trials.append(head_starts_ms.map(head_start_ms => try_one(course, seed, head_start_ms)))
  }

  trials
}

// Whether `a` is a better race than `b`.
pub spec fn ranks_above(a: Trial, b: Trial) -> Bool {
  if a.turns != b.turns { return a.turns > b.turns }
  if a.gap != b.gap {
    return a.gap is some(gap) and (b.gap is none or b.gap is some(other) and gap < other)
  }

  if a.seed != b.seed { return a.seed < b.seed }
  a.head_start_ms < b.head_start_ms
}

pub spec fn is_wanted(trial: Trial, wanted: Runner?) -> Bool {
  if wanted is some(runner) { trial.winner == runner } else { true }
}

// The better race has the lower key.
fn Trial.rank(self) -> (Int, Bool, Int, Int, Int) {
  (-@turns, @gap is none, @gap else 0, @seed, @head_start_ms)
}

// Returns the best races that `wanted` won, or that either runner did if it's none. They're best
// first, with only the best of each seed.
pub fn shortlist(trials: [Trial], wanted: Runner?) -> List<Trial> {
  claim result.size <= 3
  claim every best in result { trials.has(best) and is_wanted(best, wanted) }
  claim every at, best in result {
    every earlier in 0..at { result[earlier].seed != best.seed }
  }

  // A race only ranks above a listed one if its seed is higher up the list.
  claim every at, best in result {
    every trial in trials {
      if is_wanted(trial, wanted) and ranks_above(trial, best) {
        any earlier in 0..at { result[earlier].seed == trial.seed }
      }
    }
  }

  // The list is only short if there are no more seeds to put on it.
  claim result.size == 3 or every trial in trials {
    if is_wanted(trial, wanted) {
      any best in result { best.seed == trial.seed }
    }
  }

  var left = trials.filter(trial => wanted is none or wanted == trial.winner)
  var listed = List<Trial>()
  while listed.size < most_listed and left.min_by(trial => trial.rank()) is some(best) {
    seed = best.seed
    listed.push(best)
    left.retain(trial => trial.seed != seed)
  }

  listed
}

pub fn report(trials: [Trial], listed: [Trial]) -> Text {
  wind = trials.count(trial => trial.winner is :wind)
  var lines = "Races tried: {trials.size} (wind {wind}, fire {trials.size - wind})\n"
  for trial in listed {
    options = "--seed {trial.seed} --head-start {trial.head_start_ms}ms"
    noun = if trial.turns == 1 { "turn" } else { "turns" }
    lines.add("  {options}: {trial.turns} {noun}. {trial.verdict}\n")
  }

  lines
}
