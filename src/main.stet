import cli
import io
import system
import ./description

// Stages a race between a gust and a grass fire.
//
// LAND lists patches from left to right, as in "dry feather grass, a hollow, 30 m of tall reeds".
//   ground:  feather grass, wormwood, reeds, sedge, hollow, salt flat
//   growth:  short or tall, thin or thick, damp or dry
//   length:  narrow, wide, or metres, as in "30 m of"
data Options { land: List<Text> }

Options is cli.Cli { land as "LAND" }

// Prints the message on standard error, with any control characters escaped, and returns the code.
fn report_error(exit_code: u8, message: Str) -> u8 {
  io.report(exit_code, "firewind: {system.unquoted_line(message)}")
}

fn main() -> u8 {
  options = cli.read<Options>("firewind") catch e { return cli.report(e) }
  patches = description.parse(options.land.join(" ")) catch mistake {
    return report_error(2, mistake.message())
  }

  for patch in patches { Console.print(patch.label()) }
  0
}
