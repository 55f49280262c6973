import ./job { Job }
import ./samples { AnyStair, house }
import ./stair { Layout, lay_out }

test "the marks of a 3-4-5 stair are the ones worked out by hand" {
  // Each step is 180 by 240, so the tips are 300 apart and each notch is 144 deep. The first cut is
  // 180 + 15 - 30 = 165 high.
  stair = lay_out(Job { ..house(), height: 535 }, Layout { shape: :straight, count: 3, going: 240 })
  [board] = flight_boards(stair) else panic("there's one flight")
  expect board.marks.map(
    mark => (mark.corner.title(), nearest_mm(mark.along), nearest_mm(mark.inset))
  )
    == [
      ("toe", 0, 132),
      ("tip 1", 99, 0),
      ("back 1", 291, 144),
      ("tip 2", 399, 0),
      ("back 2", 591, 144),
      ("head", 524, 234),
      ("heel", 136, 234),
    ]
  expect (board.length, board.width) == (591, 234)
}

test "a deeper throat makes a wider board, and moves no notch" {
  job = Job { ..house(), height: 535, throat: 120 }
  [board] = flight_boards(lay_out(job, Layout { shape: :straight, count: 3, going: 240 }))
    else panic("there's one flight")
  expect (board.length, board.width) == (591, 144 + 120)
  expect board.marks.map(mark => nearest_mm(mark.inset)) == [132, 0, 144, 0, 144, 264, 264]
}

test "a single step has no board" {
  expect flight_boards(lay_out(house(), Layout { shape: :straight, count: 1, going: 240 })) == []
}

test "every straight tread is on exactly one board" (sample: AnyStair) {
  stair = sample.stair()
  boards = flight_boards(stair)
  for at, step in stair.steps {
    carriers = boards.count(board => board.first_step <= at + 1 <= board.last_step)
    expect carriers == if step.kind is :straight { 1 } else { 0 }
  }
}

test "a board that's cut to the printed marks puts each tread in its place" (sample: AnyStair) {
  stair = sample.stair()
  job = stair.job
  for board in flight_boards(stair) {
    // Stand it up at the stair's pitch, on the subfloor or on the turn's frame.
    angle = (F64(sample.total_rise) / F64(stair.layout.count)).atan2(F64(sample.going))
    below = board.first_step - 1
    base = if below == 0 { -job.lower_finish } else { stair.level(below) - job.tread }
    for step in board.first_step..=board.last_step {
      for end, corner in [Corner.tip(step), :back(step)] {
        mark = board.marks.first_where(each => each.corner == corner) else panic("it's marked")
        along = nearest_tenth(mark.along)
        inset = nearest_tenth(mark.inset) - board.marks[0].inset
        run = along * angle.cos() + inset * angle.sin()
        finished = F64(base) + along * angle.sin() - inset * angle.cos() + F64(job.tread)
        expect (run - F64((step - board.first_step + end) * sample.going)).abs() < 0.071
        expect (finished - F64(stair.level(step))).abs() < 0.071
      }
    }
  }
}

test "every mark is on the board, and the throat is left below the notches" (sample: AnyStair) {
  for board in flight_boards(sample.stair()) {
    for mark in board.marks {
      expect 0 <= nearest_mm(mark.along) <= board.length
      expect 0 <= nearest_mm(mark.inset) <= board.width
    }

    // No wood is asked for beyond the throat, below the deepest notch or the toe. A notch that's a
    // whole number deep, as at a pitch of 3 in 4, can be rounded up by a full millimeter.
    corners = board.marks.filter(mark => mark.corner is :toe | :back(_))
    for mark in corners { expect board.width - nearest_mm(mark.inset) >= sample.throat }
    expect corners.any(mark => F64(board.width) - mark.inset < F64(sample.throat + 1) + 1e-9)
  }
}

test "a board's foot is cut level and its head plumb, as far as its bottom edge" (
  sample: AnyStair,
) {
  for board in flight_boards(sample.stair()) {
    last = board.marks.find_where(mark => mark.corner == :back(board.last_step))
      else panic("it's marked")
    back = board.marks[last]
    match board.marks[last + 1..] {
      [head, heel] => {
        expect (head.corner, heel.corner) == (:head, :heel)
        expect head.run == back.run and 0.0 < head.height < back.height
        expect heel.height == 0.0 and 0.0 < heel.run < back.run
        for mark in [head, heel] { expect (mark.inset - F64(board.width)).abs() < 1e-6 }
      }

      // On a short board the two cuts meet.
      [heel] => expect (heel.corner, heel.run, heel.height) == (:heel, back.run, 0.0)
      else => panic("the notches are followed by the head and the heel")
    }
  }
}
