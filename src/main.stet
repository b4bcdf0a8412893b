import cli
import io
import system
import ./commentary
import ./courses { Course }
import ./description
import ./land
import ./mistakes
import ./mixer
import ./race { Runner }
import ./recording { Loudness }
import ./score
import ./search
import ./wav

// A longer head start than this outlasts any race that a WAV file can hold.
type HeadStart = Duration where 0s <= it <= 7h, "must be from 0s to 7h"

// Stages a race between a gust and a grass fire, and saves it as a stereo WAV file.
//
// LAND lists patches from left to right, as in "dry feather grass, a hollow, 30 m of tall reeds".
//   ground:  feather grass, wormwood, reeds, sedge, hollow, salt flat
//   growth:  short or tall, thin or thick, damp or dry, in bands
//   length:  narrow, wide, or metres, as in "30 m of"
//
// --find tries only these races: seeds 1 to 20, each with the default head start and with head
// starts of 0 to 200 steps, where a step is 1 ms for each metre of land. Give --seed or
// --head-start to try only yours. The best race has the most turns, and then the closest finish.
// A turn is a change of leader among the leads that count. A lead counts if it lasts at least half
// a second and, if it's the gust's, the gust comes to a stalk before the finish line during it.
//
// --loudness turns the whole sound up or down, so that races can be saved at one level. Loudness is
// the root mean square of all the file's samples, where 32,768 is 0 dB, and it's printed after the
// result. A race that would clip is saved as loud as it safely can be, with a warning.
data Options {
  words: List<Text>,
  course: Course?,  // race on a ready-made course in place of LAND
  list: Bool,       // list the ready-made courses
  // how long the gust runs before the fire is lit (default: 1s, or the course's)
  head_start: HeadStart?,
  seed: Int?,       // decides where each stalk stands, and which ones throw embers (default: 1)
  find: Bool,       // search for the race that's most worth hearing, and save it
  winner: Runner?,  // with --find, rank only the races that this runner wins
  // the sound's average level, in whole decibels from -50 to -20
  loudness: Loudness?,
  out: cli.File?,  // where to save the sound (default: race.wav)
}
  where course is none or words.is_empty(), "give LAND or --course, but not both",
    winner is none or find, "--winner needs --find"

Options is cli.Cli {
  words as "LAND",
  course as "-c --course",
  winner as "--winner",
  loudness as "--loudness DB",
  out as "-o --out FILE"
}

fn Options.land_words(self) -> Text { @course?.words() else @words.join(" ") }
fn Options.usual_head_start(self) -> Duration { @course?.head_start else 1s }

fn loudness_line(decibels: F64) -> Text { "Loudness: {decibels.to_fixed(1)} dB\n" }

// Saves the race's sound, and returns its story, followed by its loudness if one was asked for.
fn stage(options: Options) -> Text {
  // The sound and the story are of one race, which depends on the land, the seed and the head start
  // that were asked for, and on nothing else. The loudness only sets the level of its mix.
  spec words = options.course?.words() else options.words.join(" ")
  spec frames = (options.head_start else options.course?.head_start else 1s).ms() * 48
  claim before wav.write(saved, _) {
    asked = race.run(land.plant(description.parse(words), options.seed else 1), frames)
    played = mixer.play(asked, score.write(asked))
    saved == match options.loudness {
      some(loudness) => recording.master_at(played, loudness)
      none => recording.master(played)
    }
  }

  // The story is the same at any loudness, and the line after it measures the sound that was saved.
  claim if succeeds {
    asked = race.run(land.plant(description.parse(words), options.seed else 1), frames)
    told = commentary.tell(description.parse(words), asked)
    any wav.write(saved, _) returned _ {
      result == if options.loudness is none { told } else { told + loudness_line(saved.loudness()) }
    }
  }

  // There's no story unless the sound was saved.
  claim if succeeds { wav.write returned _ and io.save_with returned _ }

  patches = description.parse(options.land_words())
  head_start = options.head_start else options.usual_head_start()
  staged = race.run(land.plant(patches, options.seed else 1), head_start.ms() * land.frames_per_ms)
  mix = mixer.play(staged, score.write(staged))
  sound = match options.loudness {
    some(loudness) => recording.master_at(mix, loudness)
    none => recording.master(mix)
  }

  io.save_with(options.out?.path() else "race.wav", add => wav.write(sound, add))
  story = commentary.tell(patches, staged)
  wanted = options.loudness else return story
  reached = sound.loudness()
  if reached.round_to(1) < F64(wanted) {
    io.print_error("firewind: this race could clip at {wanted} dB, so it was saved quieter")
  }

  story + loudness_line(reached)
}

type NoWin { runner: Runner }

// Saves the best race's sound, and returns the shortlist and that race's story.
fn find(options: Options) -> Text {
  // The race that's saved is on the same land, and has the winner that was asked for. No race with
  // that winner ranks above it, among all the seeds and head starts that are to be tried.
  claim before stage(chosen) {
    asked = description.parse(options.land_words())
    chosen.land_words() == options.land_words()
      and chosen.seed is some(its_seed)
      and chosen.head_start is some(its_start)
      and {
        saved = search.try_one(land.plant(asked, its_seed), its_seed, its_start.ms())
        search.is_wanted(saved, options.winner) and every seed in search.seeds(options.seed) {
          every start in search.head_starts(options.head_start, options.usual_head_start(), asked) {
            other = search.try_one(land.plant(asked, seed), seed, start)
            not (search.is_wanted(other, options.winner) and search.ranks_above(other, saved))
          }
        }
      }
  }

  // It's saved at the loudness that was asked for.
  claim before stage(chosen) { chosen.loudness == options.loudness }

  // There's no shortlist unless that race was saved.
  claim if succeeds { stage returned _ }

  patches = description.parse(options.land_words())
  head_starts = search.head_starts(options.head_start, options.usual_head_start(), patches)
  trials = search.try_all(patches, search.seeds(options.seed), head_starts)
  listed = search.shortlist(trials, options.winner)
  if options.winner is some(runner) and listed.is_empty() { fail NoWin { runner } }

  best = listed[0]
  head_start = Duration.from_ms(best.head_start_ms)
  story = stage(Options { ..options, seed: best.seed, head_start })
  "{search.report(trials, listed)}\n{story}"
}

fn carry_out(options: Options) -> Text {
  if options.list {
    courses.catalog()
  } else if options.find {
    find(options)
  } else {
    stage(options)
  }
}

// Prints the message on standard error, with any control characters escaped, and returns the code.
fn report_error(exit_code: u8, message: Str) -> u8 {
  io.report(exit_code, "firewind: {system.unquoted_line(message)}")
}

fn main() -> u8 {
  options = cli.read<Options>("firewind") catch e { return cli.report(e) }
  text = carry_out(options) catch e {
    return match e {
      mistakes.Mistake(mistake) => report_error(2, mistake.message())
      NoWin(loser) => report_error(3, "the {loser.runner.name} wins none of the races tried")
      io.Error(reason) => report_error(1, "{reason}")
    }
  }

  io.write_stdout(text) catch e { return report_error(1, "the output was lost: {e}") }

  0
}
