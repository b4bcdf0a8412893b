import cli
import io
import system
import ./commentary
import ./description
import ./land
import ./mixer
import ./race
import ./recording
import ./score

// A longer head start than this outlasts any race that a WAV file can hold.
type HeadStart = Duration where 0s <= it <= 7h, "must be from 0s to 7h"

// Stages a race between a gust and a grass fire, and saves it as a stereo WAV file.
//
// LAND lists patches from left to right, as in "dry feather grass, a hollow, 30 m of tall reeds".
//   ground:  feather grass, wormwood, reeds, sedge, hollow, salt flat
//   growth:  short or tall, thin or thick, damp or dry, in bands
//   length:  narrow, wide, or metres, as in "30 m of"
data Options {
  words: List<Text>,
  out: cli.File?,              // where to save the sound (default: race.wav)
  head_start: HeadStart = 1s,  // how long the gust runs before the fire is lit
  seed: Int = 1,               // decides where each stalk stands, and which ones throw embers
}

Options is cli.Cli { words as "LAND", out as "-o --out FILE" }

// Prints the message on standard error, with any control characters escaped, and returns the code.
fn report_error(exit_code: u8, message: Str) -> u8 {
  io.report(exit_code, "firewind: {system.unquoted_line(message)}")
}

fn main() -> u8 {
  options = cli.read<Options>("firewind") catch e { return cli.report(e) }
  patches = description.parse(options.words.join(" ")) catch mistake {
    return report_error(2, mistake.message())
  }

  staged = race.run(land.plant(patches, options.seed), options.head_start.ms() * land.frames_per_ms)
  sound = recording.master(mixer.play(staged, score.write(staged)))
  out: Path = options.out?.path() else "race.wav"
  io.save_with(out, add => sound.write_wav(add)) catch e { return report_error(1, "{e}") }
  io.write_stdout(commentary.tell(patches, staged)) catch e {
    return report_error(1, "the result was lost: {e}")
  }

  0
}
