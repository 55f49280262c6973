// What the command prints and draws for a stair that it offers. The main_*.tests files have the
// rest of its tests.
import server/scenarios { read_file, run_command }
import ./commands { drawings, house, read_saved, readme_job, with_tool }
import ./reading { figure, left_turns, lines_after, steps_header, wording }

test "it prints a stair's figures and its steps" with scenarios {
  with_tool(() => {
    printed = run_command("{house} --height 536")
    expect printed.exit_code == 0 and printed.stderr == ""
    expect printed.stdout.starts_with("""
      All lengths are in millimeters.
      Stair        straight stair, 900 wide
      Total rise   541 between the finished floors
      Steps        3, of 180 to 181
      Going        270
      Floor space  580 x 900, in 4500 x 3000
      Headroom     all of the stair is below the opening

      STEPS
      Level is from the finished lower floor to the finished step.
      Seat is from the lower subfloor to the bare wood below the step.
      Step  Tread        Height  Level  Seat
      1     straight        180    180   165
      2     straight        181    361   346
      3     upper floor     180    541   536
      """)
  })
}

test "it prints the marks for the side boards" with scenarios {
  with_tool(() => {
    expect run_command("{house} --height 535 --max-going 240").stdout.ends_with("""
      SIDE BOARDS
      Flight: two boards of at least 591 x 234, standing on the lower subfloor.
      Measure Along from the board's lower end, and In from its top edge. Join the marks in order.
      Run and Height are level and plumb from the toe, for checking the board once it's cut.
      Mark    Along     In  Run  Height
      toe       0.0  132.0    0       0
      tip 1    99.0    0.0    0     165
      back 1  291.0  144.0  240     165
      tip 2   399.0    0.0  240     345
      back 2  591.0  144.0  480     345
      head    523.5  234.0  480     233
      heel    136.0  234.0  170       0

      """)
  })
}

test "wedges that would be 176 deep underfoot give way to ones that keep --min-going"
    with scenarios {
  with_tool(() => {
    tight = "--length 2300 --width 2100 --opening-length 2300 --opening-width 2100"
    printed = run_command("{house} {tight}").stdout
    expect figure(printed, "Stair") == "half turn with wedges, 900 wide"
    expect figure(printed, "Wedges") == "6, 277 deep, 50 at the narrow end"
  })
}

test "every sheet gives the clear floor after the floor space, if it's asked for" with scenarios {
  with_tool(() => {
    line = "680 in front of step 1, and the limit is 600"
    expect figure(run_command("{house} --clear-floor 600 --out asked").stdout, "Clear floor")
      == line
    expect run_command("{house} --out plain").exit_code == 0
    for name in drawings {
      asked = read_saved("asked/{name}")
      expect wording(asked).last_items(6)[..4]
        == ["Floor space:", "3820 x 900, in 4500 x 3000", "Clear floor:", line]
      expect read_file("plain/{name}") is some(plain) and not plain.contains("lear floor")
    }
  })
}

test "a top seat that misses the upper floor is named in the text and on the side view"
    with scenarios {
  (options, step, edge) = each(
    ("--floor-depth 150", 14, "2550 to 2700"),
    ("--upper-finish 250 --length 5000 --opening-length 5000", 16, "2450 to 2700"),
  )

  line = "Step {step}'s seat misses the upper floor's edge, {edge}, and needs other support there."
  with_tool(() => {
    printed = run_command("{readme_job} {options} --out sheets")
    expect printed.exit_code == 0 and lines_after(printed.stdout, steps_header) == [line]
    expect wording(read_saved("sheets/side.svg")).has(line)
  })
}

test "wedges on seats of 7 and 14 are named in the text and on the boards' sheet" with scenarios {
  line = "Steps with under 25 of inner seat, which need other support there: 7, 8"
  with_tool(() => {
    printed = run_command("{readme_job} --wedges 3 --stair-width 1000 --narrow-end 20 --out sheets")
    expect printed.exit_code == 0 and lines_after(printed.stdout, reading.wedges_header) == [line]
    expect wording(read_saved("sheets/boards.svg")).has(line)
  })
}

fn saved_left_turns(options: Str) -> Int {
  expect run_command("{house} --out sheets {options}").exit_code == 0
  left_turns(read_saved("sheets/plan.svg"))
}

test "someone who climbs the saved plan turns the way that --turn says" with scenarios {
  with_tool(() => {
    for (shape, quarters) in [
      ("straight", 0),
      ("quarter-landing", 1),
      ("half-landing", 2),
      ("quarter-wedges", 1),
      ("half-wedges", 2),
    ] {
      expect saved_left_turns("--shape {shape}") == quarters
      expect saved_left_turns("--shape {shape} --turn left") == quarters
      expect saved_left_turns("--shape {shape} --turn right") == -quarters
    }
  })
}
