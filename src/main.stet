// stairs OPTIONS
//
// Works out a stair for the job on the command line, prints it, and saves its drawings.
import cli
import io
import system
import ./board_view
import ./choices { Choices }
import ./design
import ./job { Job }
import ./limits { Offer }
import ./plan_view { Hand }
import ./report
import ./side_view
import ./stair { Shape }

// Works out a stair for an opening. Every length is in whole millimeters.
data Options {
  job: Job,
  shape: Shape?,  // try only this shape
  choices: Choices,
  turn: Hand = :left,  // which way the stair turns as you climb it
  out: cli.File?,      // the folder to save the sheets in
}

Options is cli.Cli {
  shape as "--shape", turn as "--turn", out as "-o --out FOLDER"
}

const no_stair: u8 = 1
const output_lost: u8 = 3

fn wrong_option(message: Str) -> cli.Error { cli.invalid("stairs", system.unquoted_line(message)) }

// Reads the command line, and checks that its options agree with each other.
fn read_options() -> Options {
  options = cli.read<Options>("stairs")
  if options.choices.shapes(options.shape).is_empty() {
    fail wrong_option(report.no_shape_text(options.choices, options.shape))
  }

  options
}

fn save_sheets(folder: Path, offer: Offer, hand: Hand) {
  files: List<(Path, Text)> = [
    ("{folder}/marks.txt", report.offer_text(offer)),
    ("{folder}/plan.svg", plan_view.draw(offer, hand)),
    ("{folder}/side.svg", side_view.draw(offer)),
    ("{folder}/boards.svg", board_view.draw(offer)),
  ]

  io.make_folders(folder)
  _lock = io.lock("{folder}/")

  // A run that's cut short mustn't leave its sheets beside an earlier stair's. Those are emptied
  // and not removed, which would lose their links and permissions.
  for (path, _) in files { io.save(path, "") }
  for (path, contents) in files { io.save(path, contents) }
}

fn main() -> u8 {
  options = read_options() catch e { return cli.report(e) }
  offer = design.design(options.job, options.shape, options.choices) catch refusal {
    io.print_error("stairs: {report.refusal_text(refusal)}")
    if options.out is some(folder) {
      io.print_error("Nothing was saved, so any sheets in {folder.text()} are from an earlier run.")
    }

    return no_stair
  }

  {
    if options.out is some(folder) { save_sheets(folder.path(), offer, options.turn) }
    io.write_stdout(report.offer_text(offer))
  } catch e {
    return io.report(output_lost, "stairs: {e}")
  }

  0
}
