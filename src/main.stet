// stairs OPTIONS
//
// Works out a stair for the job on the command line, prints it, and saves its drawings.
import cli
import io
import system
import ./board_view
import ./choices { Choices }
import ./design
import ./job { Job }
import ./limits { Offer }
import ./plan_view { Hand }
import ./report
import ./rise { StepCount }
import ./seats { Seats, Verdict }
import ./side_view

// Works out a stair for an opening. Every length is in whole millimeters.
data Options {
  job: Job,
  choices: Choices,
  seats: Seats?,  // a student's Seat figures to check, from the bottom up, without the last step's
  turn: Hand = :left,  // which way the stair turns as you climb it
  out: cli.File?,  // the folder to save the sheets in
}

Options is cli.Cli {
  seats as "--seats N,N,...", turn as "--turn", out as "-o --out FOLDER"
}

const no_stair: u8 = 1
const output_lost: u8 = 3
const wrong_seats: u8 = 4

fn wrong_option(message: Str) -> cli.Error { cli.invalid("stairs", system.unquoted_line(message)) }

// The number of steps that a student's seats make.
fn steps_of(student: Seats, options: Options) -> StepCount {
  if options.choices.steps is some(steps) and steps != student.count() {
    fail wrong_option("--seats gives {student.count()} steps, but --steps gives {steps}")
  }

  if student.step_heights(options.job).find_where(height => height < 1) is some(at) {
    fail wrong_option("--seats leaves step {at + 1} less than 1 high, with the finishes on")
  }

  student.count()
}

// Reads the command line, and checks that its options agree with each other.
fn read_options() -> Options {
  var options = cli.read<Options>("stairs")
  if options.seats is some(student) { options.choices.steps = steps_of(student, options) }
  if options.choices.shapes().is_empty() {
    steps_option = if options.seats is none { "--steps" } else { "--seats" }
    fail wrong_option(report.no_shape_text(options.choices, steps_option))
  }

  options
}

fn save_sheets(folder: Path, offer: Offer, verdict: Verdict?, hand: Hand) {
  files: List<(Path, Text)> = [
    ("{folder}/marks.txt", report.offer_text(offer, verdict)),
    ("{folder}/plan.svg", plan_view.draw(offer, hand)),
    ("{folder}/side.svg", side_view.draw(offer, verdict)),
    ("{folder}/boards.svg", board_view.draw(offer)),
  ]

  io.make_folders(folder)
  _lock = io.lock("{folder}/")

  // A run that's cut short mustn't leave its sheets beside an earlier stair's. Those are emptied
  // and not removed, which would lose their links and permissions.
  for (path, _) in files { io.save(path, "") }
  for (path, contents) in files { io.save(path, contents) }
}

fn main() -> u8 {
  options = read_options() catch e { return cli.report(e) }
  offer = design.design(options.job, options.choices) catch refusal {
    io.print_error("stairs: {report.refusal_text(refusal)}")
    if options.out is some(folder) {
      io.print_error("Nothing was saved, so any sheets in {folder.text()} are from an earlier run.")
    }

    return no_stair
  }

  verdict = options.seats.map(student => seats.judge(offer, student, options.choices))
  {
    if options.out is some(folder) { save_sheets(folder.path(), offer, verdict, options.turn) }
    io.write_stdout(report.offer_text(offer, verdict))
  } catch e {
    return io.report(output_lost, "stairs: {e}")
  }

  if verdict is some(judged) and not judged.passes() { wrong_seats } else { 0 }
}
