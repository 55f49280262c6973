// stairs OPTIONS
//
// Works out a stair for the job on the command line, and prints it.
import cli
import io
import ./design
import ./job { Job }
import ./report
import ./stair { Shape }

// Works out a stair for an opening. Every length is in whole millimeters.
data Options {
  job: Job,
  shape: Shape?,  // try only this shape
}

Options is cli.Cli { shape as "--shape" }

const no_stair: u8 = 1
const output_lost: u8 = 3

fn main() -> u8 {
  options = cli.read<Options>("stairs") catch e { return cli.report(e) }
  offer = design.design(options.job, options.shape) catch refusal {
    io.print_error("stairs: {report.refusal_text(refusal)}")
    return no_stair
  }

  io.write_stdout(report.offer_text(offer)) catch e { return io.report(output_lost, "stairs: {e}") }
  0
}
