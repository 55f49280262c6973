// stairs OPTIONS
//
// Works out a stair for the job on the command line, and prints it.
import cli
import ./job { Job }
import ./rise

// Works out a stair for an opening. Every length is in whole millimeters.
data Options { job: Job }

Options is cli.Cli

fn main() -> u8 {
  options = cli.read<Options>("stairs") catch e { return cli.report(e) }
  count = rise.StepCount.of(options.job.total_rise().ceil_div(options.job.max_riser)) else return 1
  Console.print("{rise.step_heights(options.job, count)}")
  0
}
