// Plays the score: each stalk sounds in its own spans, from its own place between the ears.
import math { pi }
import random
import ./land { frames_per_second }
import ./race { Lead, Race }
import ./recording { Frame }
import ./score { Part, Span }
import ./voices

// A voice's level of 1 in the mix. An i32 has room for 2,048 of those at once.
const unit = 1_048_576.0

// Each sound draws its own noise, so a stalk pops the same whether or not it hissed.
const hiss_seed = 0
const pop_seed = 1

const closing_silence = frames_per_second / 4

fn to_sample(level: F64) -> i32 { i32((level * unit).to_int() else panic("a voice is finite")) }

// `position` runs from 0 in the left ear to 1 in the right. The power is the same all the way.
fn add_sound(edit frames: [Frame], sound: [F64], position: F64) {
  require sound.size == frames.size

  left = (position * pi / 2.0).cos()
  right = (position * pi / 2.0).sin()
  for at, level in sound {
    frames[at].left += to_sample(level * left)
    frames[at].right += to_sample(level * right)
  }
}

// The gust breathes slowly as it runs, and surges for a moment whenever it takes the lead.
fn gust_force(leads: [Lead], now: Int) -> F64 {
  lead = leads[leads.partition_point(each_lead => each_lead.since <= now) - 1]
  seconds = F64(now - lead.since) / F64(frames_per_second)
  1.0 + 0.2 * (2.3 * seconds).sin() + 0.12 * (5.9 * seconds).sin() + 1.3 * (-seconds / 0.35).exp()
}

fn last_frame(parts: [Part]) -> Int {
  parts.map(part => max(part.hiss?.end else 0, part.burn?.end else 0)).max() else 0
}

spec fn covers(span: Span?, time: Int) -> Bool {
  span is some(it_has) and it_has.start <= time < it_has.end
}

pub fn play(race: Race, parts: [Part]) -> List<Frame> {
  // Every sound comes from a stalk: while none is bent or burning, the silence is total.
  claim every time, frame in result {
    if every part in parts { not covers(part.hiss, time) and not covers(part.burn, time) } {
      frame == Frame {}
    }
  }

  leads = race.leads()
  var frames = List.filled(last_frame(parts) + closing_silence, Frame {})
  for at, part in parts {
    stalk = race.course.spots[at].stalk else continue
    position = if at < race.course.finish { F64(at) / F64(race.course.finish) } else { 1.0 }
    if part.hiss is some(Span { start, end }) {
      var rng = random.stream(hiss_seed, at)
      sound = voices.hiss(stalk, gust_force(leads, start), end - start, edit rng)
      add_sound(edit frames[start..end], sound, position)
    }

    if part.burn is some(Span { start, end }) {
      var rng = random.stream(pop_seed, at)
      add_sound(edit frames[start..end], voices.pop(stalk, end - start, edit rng), position)
    }
  }

  frames
}
