// What the command leaves in the folder for --out, even if it's refused or interrupted.
import server/scenarios { check_concurrent, read_file, remove_file, run_command, write_file }
import ./board_view
import ./choices { Choices }
import ./commands { drawings, house, refused, three_steps, with_tool }
import ./design
import ./plan_view
import ./report
import ./samples
import ./side_view

const sheets: List<Text> = drawings + ["marks.txt"]

test "it saves the drawings and the printed marks" with scenarios {
  with_tool(() => {
    printed = run_command("{house} --out class/one")
    expect printed.exit_code == 0 and read_file("class/one/marks.txt") == printed.stdout
    for name in drawings {
      expect read_file("class/one/{name}") is some(drawing) and drawing.starts_with("<svg ")
    }
  })
}

test "each sheet is saved under its own name, and replaces an earlier run's" with scenarios {
  with_tool(() => {
    expect run_command("{house} --out sheets --height 1000").exit_code == 0
    expect run_command("{house} --out sheets --shape half-wedges").exit_code == 0
    offer = design.design(samples.house(), Choices { shape: :half_wedges }) catch _ {
      panic("it fits")
    }

    expect read_file("sheets/marks.txt") == report.offer_text(offer)
    expect read_file("sheets/plan.svg") == plan_view.draw(offer, :left)
    expect read_file("sheets/side.svg") == side_view.draw(offer)
    expect read_file("sheets/boards.svg") == board_view.draw(offer)
  })
}

test "a refused stair is never saved" with scenarios {
  with_tool(() => {
    expect run_command("{house} --out sheets --opening-width 899").exit_code == 1
    for name in sheets { expect read_file("sheets/{name}") is none }
  })
}

test "a refusal leaves an earlier run's sheets as they were" with scenarios {
  with_tool(() => {
    expect run_command("{house} --out sheets").exit_code == 0
    before = sheets.map(name => read_file("sheets/{name}"))
    expect run_command("{house} --out sheets --opening-width 899").exit_code == 1
    expect sheets.map(name => read_file("sheets/{name}")) == before
  })
}

test "a refusal with --out ends by naming that folder as it was given" with scenarios {
  folder = each("sheets", "./class//one/", "Zoë's stairs")
  with_tool(() => {
    expect run_command("{house} --shape straight --length 3000 --out \"{folder}\"") == refused(
      "  straight stair, 14 steps: a length of 3160 is above --length 3000\n"
        + "Nothing was saved, so any sheets in {folder} are from an earlier run."
    )
  })
}

test "sheets that can't be saved are reported" with scenarios {
  with_tool(() => {
    write_file("sheets", "in the way")
    printed = run_command("{house} --out sheets")
    expect printed.exit_code == 3 and printed.stdout == "" and printed.stderr.contains("sheets")
    expect run_command("{three_steps} --seats 100,300 --out sheets").exit_code == 3
  })
}

// The different total rises that the saved sheets state.
fn saved_rises() -> Set<Text> {
  var rises = Set<Text>()
  for name in sheets {
    saved = read_file("sheets/{name}") else continue
    (before, some(_)) = saved.cut_text(" between the finished floors") else continue
    rises.add(before.last_bytes(4))
  }

  rises
}

test "a save that fails partway doesn't leave the sheets of two stairs" with scenarios {
  with_tool(() => {
    expect run_command("{house} --out sheets").exit_code == 0
    remove_file("sheets/side.svg")
    write_file("sheets/side.svg/in-the-way", "")
    expect run_command("{house} --out sheets --height 2000").exit_code == 3
    expect saved_rises().size <= 1
  })
}

test "whatever stops a save, the sheets are of one stair, and another run mends them"
    with scenarios {
  set_time_limit(120s)
  with_tool(() => {
    expect run_command("{house} --out sheets --height 1200").exit_code == 0
    again = "{house} --out sheets --height 1000"
    ended = simulate(() => run_command(again))
    expect saved_rises().size <= 1

    if ended.exit_code != 0 { expect run_command(again).exit_code == 0 }
    for name in sheets {
      expect read_file("sheets/{name}") is some(saved) and saved.contains("1005 between")
    }
  })
}

test "two runs that save to one folder don't mix their sheets" with scenarios {
  set_time_limit(120s)
  with_tool(() => {
    check_concurrent("{house} --out sheets --height 1200", "{house} --out sheets --height 1000")
  })
}
