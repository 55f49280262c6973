// Draws the stair from the side, with its finishes, the ceiling and the headroom.
import ./boards
import ./headroom
import ./limits { Offer }
import ./report
import ./seats { Row, Verdict }
import ./sheet { Area, Note, Sheet, View, scale_to_fit }
import ./stair { Stair }
import ./unrolled

// How much of each floor is shown beyond the stair.
const margin = 400.0

// The paper that's kept above the view for the headroom limit's label, and below it for the lower
// floor. At a small scale, the total rise's label hangs down past that floor.
const room_above = 8.0
const room_below = 10.0

pub fn draw(offer: Offer, verdict: Verdict? = none) -> Text {
  stair = offer.stair
  job = stair.job
  nosings = unrolled.nosings(stair)
  subject = Area {
    left: -F64(stair.stride()) - margin,
    right: nosings[nosings.size - 1] + F64(job.setback()) + margin,
    low: -F64(job.lower_finish),
    high: F64(job.total_rise() + job.headroom),
  }

  (left_notes, right_notes) = (drawing_notes(stair, verdict), verdict_notes(verdict))
  paper = sheet.view_area(room_above, room_below, max(left_notes.size, right_notes.size))
  view = View(subject, paper, scale_to_fit(subject, paper))

  var page = Sheet()
  draw_clearance(edit page, view, stair)
  draw_framing(edit page, view, stair, nosings)
  draw_floors(edit page, view, stair, subject)
  draw_dimensions(edit page, view, stair, subject)
  draw_steps(edit page, view, stair, nosings)
  if verdict is some(judged) and not judged.passes() {
    draw_seats_that_are_off(edit page, view, stair, nosings, judged.rows)
  }

  page.notes(left_notes, right_notes)
  page.finish("Side view", "1:{view.scale}", report.summary(stair))
}

fn drawing_notes(stair: Stair, verdict: Verdict?) -> List<Note> {
  var notes = List<Note>()
  if report.top_seat_warning(stair) is some(words) { notes.push(Note { words, is_warning: true }) }
  if verdict is some(judged) {
    words = "The headroom in the drawing and the title block is the offered stair's."
    notes.push(Note { words })
    if not judged.passes() {
      notes.push(Note { words: "Your seats that are off are in red, each with its Off." })
    }
  }

  if stair.layout.shape is not :straight {
    words = "The turn is unrolled along the walking line. The ceiling is shown wherever any of the "
      + "stair's width is under it."
    notes.push(Note { words })
  }

  notes
}

fn verdict_notes(verdict: Verdict?) -> List<Note> {
  judged = verdict else return []
  report.verdict_lines(judged).map(words => Note { words, is_warning: not judged.passes() })
}

// The line of the nosings, and the band above it that has to be clear.
fn draw_clearance(edit page: Sheet, view: View, stair: Stair) {
  line = unrolled.stretches(stair).flat_map(stretch => {
    [(stretch.start, F64(stretch.span.low)), (stretch.end, F64(stretch.span.high))]
  })

  pitch = line.map(((distance, level)) => view.at(distance, level))
  limit = line.map(((distance, level)) => view.at(distance, level + F64(stair.job.headroom)))
  page.shape("clearance", pitch + limit.reversed())
  page.line("guide", pitch)
  page.line("opening", limit)
  label = limit[limit.size - 1].moved(-16.0, -3.0)
  page.text("opening-label", label, "headroom limit {stair.job.headroom}")
}

// The view's heights are from the finished lower floor, where a seat's is from the subfloor.
fn seat_level(stair: Stair, step: Int) -> F64 {
  F64(stair.seat_height(step) - stair.job.lower_finish)
}

fn draw_framing(edit page: Sheet, view: View, stair: Stair, nosings: [F64]) {
  setback = F64(stair.job.setback())
  for at, step in stair.steps {
    if step.kind is not :wedge | :landing { continue }

    // The turn's frame carries on below the foot of the upper flight.
    foot = if stair.steps[at + 1].kind is :straight { stair.layout.going } else { 0 }
    end = nosings[at + 1] + setback + F64(foot)
    outline =
      view.rectangle(nosings[at] + setback, end, seat_level(stair, at), seat_level(stair, at + 1))
    page.shape("turn", outline)
  }

  for board in boards.flight_boards(stair) {
    toe = nosings[board.first_step - 1] + setback
    base = seat_level(stair, board.first_step - 1)
    page.shape("wood", board.marks.map(mark => view.at(toe + mark.run, base + mark.height)))
  }
}

fn draw_floors(edit page: Sheet, view: View, stair: Stair, subject: Area) {
  subfloor = view.at(subject.left, subject.low)
  end = view.at(subject.right, subject.low)
  page.shape("structure", [subfloor, end, end.moved(0.0, 4.0), subfloor.moved(0.0, 4.0)])
  page.shape("finish", view.rectangle(subject.left, F64(stair.job.setback()), subject.low, 0.0))

  draw_upper_floor(edit page, view, stair, subject.right - margin, subject.right)
  for cover in unrolled.covers(stair) {
    start = if cover.start == -F64(stair.stride()) { subject.left } else { cover.start }
    draw_upper_floor(edit page, view, stair, start, cover.end)
  }
}

fn draw_upper_floor(edit page: Sheet, view: View, stair: Stair, start: F64, end: F64) {
  job = stair.job
  subfloor = F64(job.total_rise() - job.upper_finish)
  page.shape("structure", view.rectangle(start, end, F64(job.ceiling()), subfloor))
  page.shape("finish", view.rectangle(start, end, subfloor, F64(job.total_rise())))
}

fn draw_steps(edit page: Sheet, view: View, stair: Stair, nosings: [F64]) {
  job = stair.job
  for at, nosing in nosings {
    level = F64(stair.level(at + 1))
    below = seat_level(stair, at)
    cut = nosing + F64(job.setback())
    back = (nosings.get(at + 1) else nosing) + F64(job.setback())

    // The upper floor's finish can be thicker than its step, and then stops on the tread below.
    underside = max(seat_level(stair, at + 1), F64(stair.level(at)))
    page.shape("finish", view.rectangle(nosing, back, underside, level))
    page.shape("finish", view.rectangle(nosing + F64(job.nosing), cut, below, underside))
    page.text("level", view.at(nosing, level).moved(-1.0, -2.0), "{at + 1}: {stair.level(at + 1)}")
  }
}

// Each is drawn between the same cuts as the sheet's seat. The last step's is never off.
fn draw_seats_that_are_off(
  edit page: Sheet,
  view: View,
  stair: Stair,
  nosings: [F64],
  rows: [Row],
) {
  setback = F64(stair.job.setback())
  for at, row in rows {
    if row.off == 0 { continue }
    level = F64(row.seat - stair.job.lower_finish)
    front = view.at(nosings[at] + setback, level)
    back = view.at(nosings[at + 1] + setback, level)
    page.line("alert", [front, back])
    page.text("alert-label", front.moved((back.x - front.x) / 2.0, 2.8), "{row.off}")
  }
}

fn draw_dimensions(edit page: Sheet, view: View, stair: Stair, subject: Area) {
  job = stair.job
  floor = view.at(subject.right, 0.0)
  top = view.at(subject.right, F64(job.total_rise()))
  page.height_dimension(floor, top, floor.x + 10.0, "total rise {job.total_rise()}")

  covers = unrolled.covers(stair)
  if covers.last() is some(tightest) and headroom.least(job, stair.pitch) is some(room) {
    low = view.at(tightest.end, tightest.level)
    high = view.at(tightest.end, F64(job.ceiling()))
    page.line("alert", [low, high])
    for end in [low, high] {
      page.line("alert", [end.moved(-1.0, 1.0), end.moved(1.0, -1.0)])
    }

    middle = low.moved(-2.5, (high.y - low.y) / 2.0)
    page.text("alert-label", middle, "headroom {room}", is_upright: true)

    left = view.at(subject.left, 0.0)
    ceiling = view.at(subject.left, F64(job.ceiling()))
    page.height_dimension(left, ceiling, left.x - 8.0, "ceiling {job.ceiling()}")
  }
}
