// The command's verdict on a student's seats.
import server/scenarios { CommandResult, read_file, run_command }
import ./commands { drawings, house, read_saved, readme_job, three_steps, with_tool }
import ./limits { Offer }
import ./reading { figure, labels, lines_after, seats_header, steps_header, wording, words_of }
import ./report
import ./samples { AnyStair }

test "a student's seats follow the offered stair's own text, and are saved with it" with scenarios {
  with_tool(() => {
    sheet = run_command(three_steps).stdout
    printed = run_command("{three_steps} --seats 165,345 --out sheets")
    expect printed == CommandResult {
      exit_code: 0,
      stdout: """
        {sheet}
        YOUR SEATS
        Off is your seat less the sheet's. Height is your step, with the finishes on.
        Step  Seat  Off  Height
        1      165    0     180
        2      345   -1     180
        3      536    0     181
        Assumed, so check against your plan: --shape straight --going 270
        Your seats pass.

        """,
    }

    expect read_file("sheets/marks.txt") == printed.stdout
  })
}

test "every fault of a student's seats is named in order, and the sheets are saved" with scenarios {
  with_tool(() => {
    low_ceiling = "--opening-length 580 --headroom 91"
    printed = run_command("{three_steps} {low_ceiling} --seats 300,301 --out sheets")
    expect printed.exit_code == 4 and printed.stderr == ""
    expect printed.stdout.lines().last_items(7) == [
      "3      536    0     225",
      "Assumed, so check against your plan: --shape straight --going 270",
      "Wrong: steps of 1 to 315 differ by more than 1",
      "Wrong: a step 1 high is below --min-riser 150",
      "Wrong: a step 315 high is above --max-riser 200",
      "Wrong: a step 1 high has no room for --tread 30",
      "Wrong: headroom of -44 is below --headroom 91",
    ]

    expect read_file("sheets/marks.txt") == printed.stdout
    for name in drawings { expect read_file("sheets/{name}") is not none }
    expect run_command("{three_steps} --seats 164,345").exit_code == 4
  })
}

test "the saved side view shows seats that are off only after a fault" with scenarios {
  with_tool(() => {
    expect run_command("{three_steps} --out plain").exit_code == 0
    expect run_command("{three_steps} --out passed --seats 165,345").exit_code == 0
    expect run_command("{three_steps} --out failed --seats 165,340").exit_code == 4
    for name in drawings {
      plain = read_file("plain/{name}")
      expect (read_file("passed/{name}") == plain) == (name != "side.svg")
      expect (read_file("failed/{name}") == plain) == (name != "side.svg")
    }

    expect read_file("passed/side.svg") is some(passed) and not passed.contains("class='alert")
    side = read_saved("failed/side.svg")
    expect words_of(labels(side).filter(label => label.look == "alert-label")) == ["-6"]
  })
}

test "seats only choose the number of steps, and aren't judged after a refusal" with scenarios {
  with_tool(() => {
    tall = "{three_steps} --max-riser 300"
    expect run_command("{tall} --seats 1").stdout
      .starts_with(run_command("{tall} --steps 2").stdout)
    expect run_command("{three_steps} --seats 165,346 --steps 3").exit_code == 0

    refusal = run_command("{three_steps} --seats 255")
    expect refusal.exit_code == 1 and refusal == run_command("{three_steps} --steps 2")
  })
}

// Even seats for the 15 steps of README.md's job.
const even_seats = "--seats 166,347,528,709,890,1070,1250,1430,1610,1790,1970,2150,2330,2510"

test "seats that pass on a shape that wasn't asked for are told which" with scenarios {
  with_tool(() => {
    // On a quarter landing, they'd have 2039 of headroom.
    printed = run_command("{readme_job} --headroom 2100 --going 270 --below 6 {even_seats}")
    expect printed.exit_code == 0
    expect printed.stdout.lines().last_items(3) == [
      "15    2700    0     180",
      "Assumed, so check against your plan: --shape half-landing",
      "Your seats pass.",
    ]
  })
}

test "the side view has a fault in headroom, and says whose headroom it shows" with scenarios {
  with_tool(() => {
    options = "--headroom 2040 --going 270 --below 6 {even_seats}"
    expect run_command("{readme_job} {options} --out sheets").exit_code == 4
    for words in [
      "Wrong: headroom of 2039 is below --headroom 2040",
      "Assumed, so check against your plan: --shape quarter-landing",
      "headroom 2040",
      "The headroom in the drawing and the title block is the offered stair's.",
    ] {
      expect wording(read_saved("sheets/side.svg")).has(words)
    }
  })
}

test "a going is only named as assumed if the offered stair has a straight tread" with scenarios {
  with_tool(() => {
    for (given, assumed) in [
      ("", "--shape straight --going 270"),
      ("--wedges 3", "--shape quarter-wedges --below 0"),
    ] {
      printed = run_command("{house} --height 715 --seats 165,345,525 {given}").stdout
      expect lines_after(printed, seats_header)
        == ["Assumed, so check against your plan: {assumed}", "Your seats pass."]
    }
  })
}

// The options that describe a printed stair's plan.
fn plan_options(printed: Str) -> List<Text> {
  treads = reading.tables(printed, steps_header)[0].map(row => row[1])
  described = figure(printed, "Stair") else panic("there's a stair")
  (title, _) = described.cut(',')
  shape = title.replace(" stair", "").replace(" turn with a ", "-").replace(" turn with ", "-")
  wedges = treads.count(tread => tread == "wedge") / if shape.starts_with("half") { 2 } else { 1 }

  var options: List<Text> = ["--shape {shape}"]
  if figure(printed, "Going") is some(going) { options.push("--going {going}") }
  if treads.find_where(tread => tread is "landing" | "wedge") is some(below) {
    options.push("--below {below}")
  }

  if wedges > 0 { options.push("--wedges {wedges}") }
  options
}

// The command that checks an offer's own seats, with some of its plan's options.
fn seats_command(offer: Offer, is_given: [Bool; 4]) -> Text {
  job = offer.stair.job
  figures = List.filled_by(offer.stair.layout.count - 1, at => "{offer.stair.seat_height(at + 1)}")
  var chosen = List<Text>()
  for at, option in plan_options(report.offer_text(offer)) {
    if is_given[at] { chosen.push(option) }
  }

  "--height {job.height} --length {job.length} --width {job.width} --floor-depth {job.floor_depth} "
    + "--opening-length {job.opening_length} --opening-width {job.opening_width} "
    + "--stair-width {job.stair_width} --max-riser {job.max_riser} --min-going {job.min_going} "
    + "--headroom {job.headroom} --narrow-end {job.narrow_end} --lower-finish {job.lower_finish} "
    + "--upper-finish {job.upper_finish} --tread {job.tread} --riser-board {job.riser_board} "
    + "--nosing {job.nosing} --seats {figures.join(",")} {chosen.join(" ")}"
}

test "a verdict names each choice that wasn't given, and giving those judges the same stair" (
  sample: AnyStair,
  is_given: [Bool; 4],
) with scenarios {
  set_time_limit(120s)
  offer = sample.offer()
  if offer.stair.layout.count == 1 { return }  // It has no seats to give.

  with_tool(() => {
    command = seats_command(offer, is_given)
    printed = run_command(command).stdout
    assumed = plan_options(printed).filter(option => not command.contains(option)).join(" ")
    if assumed.is_empty() {
      expect lines_after(printed, seats_header) == ["Your seats pass."]
    } else {
      line = "Assumed, so check against your plan: {assumed}"
      expect lines_after(printed, seats_header) == [line, "Your seats pass."]
      expect run_command("{command} {assumed}").stdout == printed.replace("{line}\n", "")
    }
  })
}
