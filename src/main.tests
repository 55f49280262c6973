// These tests run the real main on a simulated machine.
import server/scenarios {
  CommandResult, check_concurrent, read_file, remove_file, run_command, write_file,
}
import ./commands { drawings, house, read_saved, readme_job, refused, three_steps, with_tool }
import ./reading {
  figure, labels, left_turns, lines_after, seats_header, steps_header, wording, words_of,
}
import ./samples { AnyStair }

test "it prints a stair's figures and its steps" with scenarios {
  with_tool(() => {
    printed = run_command("{house} --height 536")
    expect printed.exit_code == 0 and printed.stderr == ""
    expect printed.stdout.starts_with("""
      All lengths are in millimeters.
      Stair        straight stair, 900 wide
      Total rise   541 between the finished floors
      Steps        3, of 180 to 181
      Going        270
      Floor space  580 x 900, in 4500 x 3000
      Headroom     all of the stair is below the opening

      STEPS
      Level is from the finished lower floor to the finished step.
      Seat is from the lower subfloor to the bare wood below the step.
      Step  Tread        Height  Level  Seat
      1     straight        180    180   165
      2     straight        181    361   346
      3     upper floor     180    541   536
      """)
  })
}

test "it prints the marks for the side boards" with scenarios {
  with_tool(() => {
    expect run_command("{house} --height 535 --max-going 240").stdout.ends_with("""
      SIDE BOARDS
      Flight: two boards of at least 591 x 234, standing on the lower subfloor.
      Measure Along from the board's lower end, and In from its top edge. Join the marks in order.
      Run and Height are level and plumb from the toe, for checking the board once it's cut.
      Mark    Along     In  Run  Height
      toe       0.0  132.0    0       0
      tip 1    99.0    0.0    0     165
      back 1  291.0  144.0  240     165
      tip 2   399.0    0.0  240     345
      back 2  591.0  144.0  480     345
      head    523.5  234.0  480     233
      heel    136.0  234.0  170       0

      """)
  })
}

test "wedges that would be 176 deep underfoot give way to ones that keep --min-going"
    with scenarios {
  with_tool(() => {
    tight = "--length 2300 --width 2100 --opening-length 2300 --opening-width 2100"
    printed = run_command("{house} {tight}").stdout
    expect figure(printed, "Stair") == "half turn with wedges, 900 wide"
    expect figure(printed, "Wedges") == "6, 277 deep, 50 at the narrow end"
  })
}

test "a student's seats follow the offered stair's own text, and are saved with it" with scenarios {
  with_tool(() => {
    sheet = run_command(three_steps).stdout
    printed = run_command("{three_steps} --seats 165,345 --out sheets")
    expect printed == CommandResult {
      exit_code: 0,
      stdout: """
        {sheet}
        YOUR SEATS
        Off is your seat less the sheet's. Height is your step, with the finishes on.
        Step  Seat  Off  Height
        1      165    0     180
        2      345   -1     180
        3      536    0     181
        Assumed, so check against your plan: --shape straight --going 270
        Your seats pass.

        """,
    }

    expect read_file("sheets/marks.txt") == printed.stdout
  })
}

test "every fault of a student's seats is named in order, and the sheets are saved" with scenarios {
  with_tool(() => {
    low_ceiling = "--opening-length 580 --headroom 91"
    printed = run_command("{three_steps} {low_ceiling} --seats 300,301 --out sheets")
    expect printed.exit_code == 4 and printed.stderr == ""
    expect printed.stdout.lines().last_items(7) == [
      "3      536    0     225",
      "Assumed, so check against your plan: --shape straight --going 270",
      "Wrong: steps of 1 to 315 differ by more than 1",
      "Wrong: a step 1 high is below --min-riser 150",
      "Wrong: a step 315 high is above --max-riser 200",
      "Wrong: a step 1 high has no room for --tread 30",
      "Wrong: headroom of -44 is below --headroom 91",
    ]

    expect read_file("sheets/marks.txt") == printed.stdout
    for name in drawings { expect read_file("sheets/{name}") is not none }
    expect run_command("{three_steps} --seats 164,345").exit_code == 4
  })
}

test "the saved side view shows seats that are off only after a fault" with scenarios {
  with_tool(() => {
    expect run_command("{three_steps} --out plain").exit_code == 0
    expect run_command("{three_steps} --out passed --seats 165,345").exit_code == 0
    expect run_command("{three_steps} --out failed --seats 165,340").exit_code == 4
    for name in drawings {
      plain = read_file("plain/{name}")
      expect (read_file("passed/{name}") == plain) == (name != "side.svg")
      expect (read_file("failed/{name}") == plain) == (name != "side.svg")
    }

    expect read_file("passed/side.svg") is some(passed) and not passed.contains("class='alert")
    side = read_saved("failed/side.svg")
    expect words_of(labels(side).filter(label => label.look == "alert-label")) == ["-6"]
  })
}

test "seats only choose the number of steps, and aren't judged after a refusal" with scenarios {
  with_tool(() => {
    tall = "{three_steps} --max-riser 300"
    expect run_command("{tall} --seats 1").stdout
      .starts_with(run_command("{tall} --steps 2").stdout)
    expect run_command("{three_steps} --seats 165,346 --steps 3").exit_code == 0

    refusal = run_command("{three_steps} --seats 255")
    expect refusal.exit_code == 1 and refusal == run_command("{three_steps} --steps 2")
  })
}

// Even seats for the 15 steps of README.md's job.
const even_seats = "--seats 166,347,528,709,890,1070,1250,1430,1610,1790,1970,2150,2330,2510"

test "seats that pass on a shape that wasn't asked for are told which" with scenarios {
  with_tool(() => {
    // On a quarter landing, they'd have 2039 of headroom.
    printed = run_command("{readme_job} --headroom 2100 --going 270 --below 6 {even_seats}")
    expect printed.exit_code == 0
    expect printed.stdout.lines().last_items(3) == [
      "15    2700    0     180",
      "Assumed, so check against your plan: --shape half-landing",
      "Your seats pass.",
    ]
  })
}

test "a going is only named as assumed if the offered stair has a straight tread" with scenarios {
  with_tool(() => {
    for (given, assumed) in [
      ("", "--shape straight --going 270"),
      ("--wedges 3", "--shape quarter-wedges --below 0"),
    ] {
      printed = run_command("{house} --height 715 --seats 165,345,525 {given}").stdout
      expect lines_after(printed, seats_header)
        == ["Assumed, so check against your plan: {assumed}", "Your seats pass."]
    }
  })
}

// The options that describe a printed stair's plan.
fn plan_options(printed: Str) -> List<Text> {
  treads = reading.tables(printed, steps_header)[0].map(row => row[1])
  described = figure(printed, "Stair") else panic("there's a stair")
  (title, _) = described.cut(',')
  shape = title.replace(" stair", "").replace(" turn with a ", "-").replace(" turn with ", "-")
  wedges = treads.count(tread => tread == "wedge") / if shape.starts_with("half") { 2 } else { 1 }

  var options: List<Text> = ["--shape {shape}"]
  if figure(printed, "Going") is some(going) { options.push("--going {going}") }
  if treads.find_where(tread => tread is "landing" | "wedge") is some(below) {
    options.push("--below {below}")
  }

  if wedges > 0 { options.push("--wedges {wedges}") }
  options
}

// The command that checks an offer's own seats, with some of its plan's options.
fn seats_command(offer: Offer, is_given: [Bool; 4]) -> Text {
  job = offer.stair.job
  figures = List.filled_by(offer.stair.layout.count - 1, at => "{offer.stair.seat_height(at + 1)}")
  var chosen = List<Text>()
  for at, option in plan_options(report.offer_text(offer)) {
    if is_given[at] { chosen.push(option) }
  }

  "--height {job.height} --length {job.length} --width {job.width} --floor-depth {job.floor_depth} "
    + "--opening-length {job.opening_length} --opening-width {job.opening_width} "
    + "--stair-width {job.stair_width} --max-riser {job.max_riser} --min-going {job.min_going} "
    + "--headroom {job.headroom} --narrow-end {job.narrow_end} --lower-finish {job.lower_finish} "
    + "--upper-finish {job.upper_finish} --tread {job.tread} --riser-board {job.riser_board} "
    + "--nosing {job.nosing} --seats {figures.join(",")} {chosen.join(" ")}"
}

test "a verdict names each choice that wasn't given, and giving those judges the same stair" (
  sample: AnyStair,
  is_given: [Bool; 4],
) with scenarios {
  set_time_limit(120s)
  offer = sample.offer()
  if offer.stair.layout.count == 1 { return }  // It has no seats to give.

  with_tool(() => {
    command = seats_command(offer, is_given)
    printed = run_command(command).stdout
    assumed = plan_options(printed).filter(option => not command.contains(option)).join(" ")
    if assumed.is_empty() {
      expect lines_after(printed, seats_header) == ["Your seats pass."]
    } else {
      line = "Assumed, so check against your plan: {assumed}"
      expect lines_after(printed, seats_header) == [line, "Your seats pass."]
      expect run_command("{command} {assumed}").stdout == printed.replace("{line}\n", "")
    }
  })
}

const sheets: List<Text> = drawings + ["marks.txt"]

test "it saves the drawings and the printed marks" with scenarios {
  with_tool(() => {
    printed = run_command("{house} --out class/one")
    expect printed.exit_code == 0 and read_file("class/one/marks.txt") == printed.stdout
    for name in drawings {
      expect read_file("class/one/{name}") is some(drawing) and drawing.starts_with("<svg ")
    }
  })
}

test "every sheet gives the clear floor after the floor space, if it's asked for" with scenarios {
  with_tool(() => {
    line = "680 in front of step 1, and the limit is 600"
    expect figure(run_command("{house} --clear-floor 600 --out asked").stdout, "Clear floor")
      == line
    expect run_command("{house} --out plain").exit_code == 0
    for name in drawings {
      asked = read_saved("asked/{name}")
      expect wording(asked).last_items(6)[..4]
        == ["Floor space:", "3820 x 900, in 4500 x 3000", "Clear floor:", line]
      expect read_file("plain/{name}") is some(plain) and not plain.contains("lear floor")
    }
  })
}

test "each sheet is saved under its own name, and replaces an earlier run's" with scenarios {
  with_tool(() => {
    expect run_command("{house} --out sheets --height 1000").exit_code == 0
    expect run_command("{house} --out sheets --shape half-wedges").exit_code == 0
    offer = design.design(samples.house(), Choices { shape: :half_wedges }) catch _ {
      panic("it fits")
    }

    expect read_file("sheets/marks.txt") == report.offer_text(offer)
    expect read_file("sheets/plan.svg") == plan_view.draw(offer, :left)
    expect read_file("sheets/side.svg") == side_view.draw(offer)
    expect read_file("sheets/boards.svg") == board_view.draw(offer)
  })
}

test "a top seat that misses the upper floor is named in the text and on the side view"
    with scenarios {
  (options, step, edge) = each(
    ("--floor-depth 150", 14, "2550 to 2700"),
    ("--upper-finish 250 --length 5000 --opening-length 5000", 16, "2450 to 2700"),
  )

  line = "Step {step}'s seat misses the upper floor's edge, {edge}, and needs other support there."
  with_tool(() => {
    printed = run_command("{readme_job} {options} --out sheets")
    expect printed.exit_code == 0 and lines_after(printed.stdout, steps_header) == [line]
    expect wording(read_saved("sheets/side.svg")).has(line)
  })
}

test "wedges on seats of 7 and 14 are named in the text and on the boards' sheet" with scenarios {
  line = "Steps with under 25 of inner seat, which need other support there: 7, 8"
  with_tool(() => {
    printed = run_command("{readme_job} --wedges 3 --stair-width 1000 --narrow-end 20 --out sheets")
    expect printed.exit_code == 0 and lines_after(printed.stdout, reading.wedges_header) == [line]
    expect wording(read_saved("sheets/boards.svg")).has(line)
  })
}

test "the side view has a fault in headroom, and says whose headroom it shows" with scenarios {
  with_tool(() => {
    options = "--headroom 2040 --going 270 --below 6 {even_seats}"
    expect run_command("{readme_job} {options} --out sheets").exit_code == 4
    for words in [
      "Wrong: headroom of 2039 is below --headroom 2040",
      "Assumed, so check against your plan: --shape quarter-landing",
      "headroom 2040",
      "The headroom in the drawing and the title block is the offered stair's.",
    ] {
      expect wording(read_saved("sheets/side.svg")).has(words)
    }
  })
}

fn saved_left_turns(options: Str) -> Int {
  expect run_command("{house} --out sheets {options}").exit_code == 0
  left_turns(read_saved("sheets/plan.svg"))
}

test "someone who climbs the saved plan turns the way that --turn says" with scenarios {
  with_tool(() => {
    for (shape, quarters) in [
      ("straight", 0),
      ("quarter-landing", 1),
      ("half-landing", 2),
      ("quarter-wedges", 1),
      ("half-wedges", 2),
    ] {
      expect saved_left_turns("--shape {shape}") == quarters
      expect saved_left_turns("--shape {shape} --turn left") == quarters
      expect saved_left_turns("--shape {shape} --turn right") == -quarters
    }
  })
}

test "a refused stair is never saved" with scenarios {
  with_tool(() => {
    expect run_command("{house} --out sheets --opening-width 899").exit_code == 1
    for name in sheets { expect read_file("sheets/{name}") is none }
  })
}

test "a refusal leaves an earlier run's sheets as they were" with scenarios {
  with_tool(() => {
    expect run_command("{house} --out sheets").exit_code == 0
    before = sheets.map(name => read_file("sheets/{name}"))
    expect run_command("{house} --out sheets --opening-width 899").exit_code == 1
    expect sheets.map(name => read_file("sheets/{name}")) == before
  })
}

test "a refusal with --out ends by naming that folder as it was given" with scenarios {
  folder = each("sheets", "./class//one/", "Zoë's stairs")
  with_tool(() => {
    expect run_command("{house} --shape straight --length 3000 --out \"{folder}\"") == refused(
      "  straight stair, 14 steps: a length of 3160 is above --length 3000\n"
        + "Nothing was saved, so any sheets in {folder} are from an earlier run."
    )
  })
}

test "sheets that can't be saved are reported" with scenarios {
  with_tool(() => {
    write_file("sheets", "in the way")
    printed = run_command("{house} --out sheets")
    expect printed.exit_code == 3 and printed.stdout == "" and printed.stderr.contains("sheets")
    expect run_command("{three_steps} --seats 100,300 --out sheets").exit_code == 3
  })
}

// The different total rises that the saved sheets state.
fn saved_rises() -> Set<Text> {
  var rises = Set<Text>()
  for name in sheets {
    saved = read_file("sheets/{name}") else continue
    (before, some(_)) = saved.cut_text(" between the finished floors") else continue
    rises.add(before.last_bytes(4))
  }

  rises
}

test "a save that fails partway doesn't leave the sheets of two stairs" with scenarios {
  with_tool(() => {
    expect run_command("{house} --out sheets").exit_code == 0
    remove_file("sheets/side.svg")
    write_file("sheets/side.svg/in-the-way", "")
    expect run_command("{house} --out sheets --height 2000").exit_code == 3
    expect saved_rises().size <= 1
  })
}

test "whatever stops a save, the sheets are of one stair, and another run mends them"
    with scenarios {
  set_time_limit(120s)
  with_tool(() => {
    expect run_command("{house} --out sheets --height 1200").exit_code == 0
    again = "{house} --out sheets --height 1000"
    ended = simulate(() => run_command(again))
    expect saved_rises().size <= 1

    if ended.exit_code != 0 { expect run_command(again).exit_code == 0 }
    for name in sheets {
      expect read_file("sheets/{name}") is some(saved) and saved.contains("1005 between")
    }
  })
}

test "two runs that save to one folder don't mix their sheets" with scenarios {
  set_time_limit(120s)
  with_tool(() => {
    check_concurrent("{house} --out sheets --height 1200", "{house} --out sheets --height 1000")
  })
}
