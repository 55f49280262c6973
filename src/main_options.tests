// The command lines that are rejected as wrong options.
import server/scenarios { run_command }
import ./commands { house, with_tool }

table Mistake      | options: Str      | message: Str {
  zero             | "--height 0"      | "--height: has to be from 1 to 100000 mm"
  negative         | "--tread -1"      | "--tread: has to be from 0 to 100000 mm"
  fraction         | "--width 2.5"     | "--width has to be an integer"
  crossed_risers   | "--min-riser 201" | "--min-riser is above --max-riser"
  crossed_goings   | "--max-going 239" | "--min-going is above --max-going"
  ceiling_on_floor | "--height 265"    | "--height has to be more than --floor-depth"
  all_nosing       | "--nosing 225"    | "--min-going has to be more than --nosing"
  no_steps         | "--steps 0"       | "--steps: has to be from 1 to 100"
  too_many_steps   | "--steps 101"     | "--steps: has to be from 1 to 100"
  no_going         | "--going 0"       | "--going: has to be from 1 to 100000 mm"
  below_the_floor  | "--below -1"      | "--below: has to be from 0 to 98"
  too_many_below   | "--below 99"      | "--below: has to be from 0 to 98"
  too_few_wedges   | "--wedges 2"      | "--wedges: has to be 3 or 4"
  too_many_wedges  | "--wedges 5"      | "--wedges: has to be 3 or 4"
}

test "a job that makes no sense is rejected" (mistake: Mistake) with scenarios {
  with_tool(() => {
    printed = run_command("{house} {mistake.options}")
    expect printed.exit_code == 2 and printed.stdout == ""
    expect printed.stderr.contains(mistake.message)
  })
}

fn expect_wrong_option(options: Str, message: Str) {
  printed = run_command("{house} {options}")
  expect printed.exit_code == 2 and printed.stdout == ""
  expect printed.stderr == "stairs: {message} (see --help)\n"
}

test "a clear floor that isn't from 1 to 100000 is a wrong option" with scenarios {
  with_tool(() => {
    for figure_given in ["0", "-1", "100001"] {
      expect_wrong_option(
        "--clear-floor {figure_given}",
        "--clear-floor: has to be from 1 to 100000 mm",
      )
    }

    expect_wrong_option("--clear-floor 2.5", "--clear-floor has to be an integer")
    expect run_command("{house} --clear-floor 1").exit_code == 0
    expect run_command("{house} --clear-floor 100000").exit_code == 1
  })
}

test "choices that leave no shape are a wrong option, which is named" with scenarios {
  with_tool(() => {
    for (options, message) in [
      ("--shape straight --below 0", "--below rules out --shape straight"),
      ("--shape half-landing --below 2 --wedges 3", "--wedges rules out --shape half-landing"),
      ("--steps 1 --below 0", "--below 0 needs at least 2 steps, but --steps gives 1"),
      (
        "--steps 4 --below 1 --wedges 3",
        "--below 1 --wedges 3 needs at least 5 steps, but --steps gives 4",
      ),
      (
        "--steps 6 --shape half-wedges",
        "--shape half-wedges needs at least 7 steps, but --steps gives 6",
      ),
      (
        "--below 96 --wedges 4",
        "--below 96 --wedges 4 needs at least 101 steps, but the most is 100",
      ),
    ] {
      expect_wrong_option(options, message)
    }

    expect run_command("{house} --steps 5 --below 1 --wedges 3").exit_code == 1
    expect run_command("{house} --below 95 --wedges 4").exit_code == 1
  })
}

fn seat_list(size: Int) -> Text { List.filled_by(size, at => "{20 * at + 20}").join(",") }

test "seats that aren't 1 to 99 lengths are a wrong option" with scenarios {
  with_tool(() => {
    message = "--seats has to be 1 to 99 lengths, each from 1 to 100000 mm, with commas between"
    for list in ["", ",", "165,", "165,,346", "165, 346", "165.5", "x", "0", "-5", "100001"] {
      expect_wrong_option("--seats \"{list}\"", message)
    }

    expect_wrong_option("--seats {seat_list(100)}", message)
    expect run_command("{house} --seats {seat_list(99)}").exit_code == 1
  })
}

test "seats that disagree with the other options are a wrong option" with scenarios {
  with_tool(() => {
    expect_wrong_option("--seats 165,346 --steps 2", "--seats gives 3 steps, but --steps gives 2")
    expect_wrong_option(
      "--seats 165,346 --wedges 3",
      "--wedges 3 needs at least 4 steps, but --seats gives 3",
    )

    // The finished floors are at 50 and 2720, and a tread is 30 thick.
    for (list, step) in [("20,346", 1), ("165,165", 2), ("346,165", 2), ("165,2690", 3)] {
      expect_wrong_option(
        "--lower-finish 50 --seats {list}",
        "--seats leaves step {step} less than 1 high, with the finishes on",
      )
    }

    expect run_command("{house} --lower-finish 50 --seats 21,22,2689").exit_code == 1
  })
}
