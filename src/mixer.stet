// Plays the score: each stalk sounds in its own spans, from its own place between the ears.
import math { pi }
import random
import ./land { frames_per_second }
import ./race { Lead, Race }
import ./score { Part, Span }
import ./voices
import ./waveform { Frame }

// A voice's level of 1 in the mix. An i32 has room for 2,048 of those at once.
const unit = 1_048_576.0

// Each sound draws its own noise, so a stalk pops the same whether or not it hissed.
const hiss_seed = 0
const pop_seed = 1

const closing_silence = frames_per_second / 4

fn to_sample(level: F64) -> i32 { i32((level * unit).to_int() else panic("a voice is finite")) }

// `position` runs from 0 in the left ear to 1 in the right. The power is the same all the way.
fn add_sound(edit frames: [Frame], sound: [F64], position: F64) {
  require sound.size == frames.size
  claim every at, level in sound {
    frames[at].left == (old frames)[at].left + in_ear(:left, level, position)
      and frames[at].right == (old frames)[at].right + in_ear(:right, level, position)
  }

  left = (position * pi / 2.0).cos()
  right = (position * pi / 2.0).sin()
  for at, level in sound {
    frames[at].left += to_sample(level * left)
    frames[at].right += to_sample(level * right)
  }
}

// The gust breathes slowly as it runs, and surges for a moment whenever it takes the lead.
fn gust_force(leads: [Lead], now: Int) -> F64 {
  lead = leads[leads.partition_point(each_lead => each_lead.since <= now) - 1]
  seconds = F64(now - lead.since) / F64(frames_per_second)
  1.0 + 0.2 * (2.3 * seconds).sin() + 0.12 * (5.9 * seconds).sin() + 1.3 * (-seconds / 0.35).exp()
}

fn last_frame(parts: [Part]) -> Int {
  parts.map(part => max(part.hiss?.end else 0, part.burn?.end else 0)).max() else 0
}

// Returns the hiss of the stalk at `at`, or none if the ground there is bare.
fn hiss_of(race: Race, leads: [Lead], at: Int, span: Span) -> List<F64>? {
  claim result?.size == race.course.spots[at].stalk.map(_ => span.end - span.start)
  claim if result is some(sound) {
    any voices.hiss(voiced) returned made {
      race.course.spots[at].stalk == voiced and identical(made, sound)
    }
  }

  stalk = try race.course.spots[at].stalk
  var rng = random.stream(hiss_seed, at)
  voices.hiss(stalk, gust_force(leads, span.start), span.end - span.start, edit rng)
}

// Returns the pop of the stalk at `at`, or none if the ground there is bare.
fn pop_of(race: Race, at: Int, span: Span) -> List<F64>? {
  claim result?.size == race.course.spots[at].stalk.map(_ => span.end - span.start)
  claim if result is some(sound) {
    any voices.pop(voiced) returned made {
      race.course.spots[at].stalk == voiced and identical(made, sound)
    }
  }

  stalk = try race.course.spots[at].stalk
  var rng = random.stream(pop_seed, at)
  voices.pop(stalk, span.end - span.start, edit rng)
}

fn add_part(edit frames: [Frame], race: Race, leads: [Lead], at: Int, part: Part) {
  claim every time, frame in frames {
    frame.left == (old frames)[time].left + heard_from(race, leads, at, part, time, :left)
      and frame.right == (old frames)[time].right + heard_from(race, leads, at, part, time, :right)
  }

  claim every time, frame in frames { is_sounding(part, time) or frame == (old frames)[time] }

  position = if at < race.course.finish { F64(at) / F64(race.course.finish) } else { 1.0 }
  if part.hiss is some(span) and hiss_of(race, leads, at, span) is some(sound) {
    add_sound(edit frames[span.start..span.end], sound, position)
  }

  if part.burn is some(span) and pop_of(race, at, span) is some(sound) {
    add_sound(edit frames[span.start..span.end], sound, position)
  }
}

pub fn play(race: Race, parts: [Part]) -> List<Frame> {
  // Every sound comes from a stalk: while none is bent or burning, the silence is total.
  claim every time, frame in result {
    if every part in parts { not is_sounding(part, time) } { frame == Frame {} }
  }

  // Each ear hears every stalk's hiss and pop once, in its span and from its place, and no more.
  claim every time, frame in result {
    frame.left == heard(race, race.leads(), parts, time, :left)
      and frame.right == heard(race, race.leads(), parts, time, :right)
  }

  // The mix doesn't end while a stalk is sounding.
  claim every part in parts {
    every time: Int {
      if is_sounding(part, time) { time < result.size }
    }
  }

  leads = race.leads()
  var frames = List.filled(last_frame(parts) + closing_silence, Frame {})
  for at, part in parts {
    invariant every time, frame in frames {
      frame.left == heard(race, leads, parts[..at], time, :left)
        and frame.right == heard(race, leads, parts[..at], time, :right)
    }

    add_part(edit frames, race, leads, at, part)
  }

  frames
}

// The rest says what should be heard, one sample at a time. It's only for the claims.

spec type Ear = left | right

spec fn covers(span: Span?, time: Int) -> Bool {
  span is some(it_has) and it_has.start <= time < it_has.end
}

spec fn is_sounding(part: Part, time: Int) -> Bool {
  covers(part.hiss, time) or covers(part.burn, time)
}

// The course is spread evenly from ear to ear, and the chee grass is all on the right.
spec fn place_of(race: Race, at: Int) -> F64 {
  if 0 <= at < race.course.finish { F64(at) / F64(race.course.finish) } else { 1.0 }
}

spec fn in_ear(ear: Ear, level: F64, place: F64) -> Int {
  share = if ear is :left { (place * pi / 2.0).cos() } else { (place * pi / 2.0).sin() }
  (level * share * unit).to_int() else 0
}

spec fn sample_of(sound: List<F64>?, offset: Int, place: F64, ear: Ear) -> Int {
  levels = sound else return 0
  if 0 <= offset < levels.size { in_ear(ear, levels[offset], place) } else { 0 }
}

// What the stalk at `at` adds to one sample. Its hiss and its pop come from the same place.
spec fn heard_from(race: Race, leads: [Lead], at: Int, part: Part, time: Int, ear: Ear) -> Int {
  opaque
  if not (0 <= at < race.course.spots.size) { return 0 }
  place = place_of(race, at)
  var total = 0
  if part.hiss is some(span) {
    total += sample_of(hiss_of(race, leads, at, span), time - span.start, place, ear)
  }

  if part.burn is some(span) {
    total += sample_of(pop_of(race, at, span), time - span.start, place, ear)
  }

  total
}

spec fn heard(race: Race, leads: [Lead], parts: [Part], time: Int, ear: Ear) -> Int {
  part = parts.last() else return 0
  at = parts.size - 1
  heard(race, leads, parts[..at], time, ear) + heard_from(race, leads, at, part, time, ear)
}
