// Draws each side board as it lies on the bench, with its running measurements.
import ./boards { Board, nearest_tenth }
import ./limits { Offer }
import ./report
import ./sheet { Area, Note, Sheet, Spot, View, scale_to_fit }
import ./wedge_boards { WedgeBoard }

// The least gap between two wedge boards, in the building's millimeters.
const gap = 150

// The least distance on the paper between two labels that stand side by side.
const label_spacing = 3.6

// The paper that a row keeps above its wood and below it, for its heading and its labels.
const label_room = 22.0

pub fn draw(offer: Offer) -> Text {
  stair = offer.stair
  throat = stair.job.throat
  flights = boards.flight_boards(stair)
  wedges = wedge_boards.wedge_boards(stair).filter(board => board.side is :outer)
  rows = flights.size + min(wedges.size, 1)
  warnings = report.wedge_warnings(stair).map(words => Note { words, is_warning: true })
  row_height = (sheet.drawing_bottom(warnings.size) - sheet.drawing_top) / F64(max(rows, 1))

  var page = Sheet()
  for row, board in flights {
    view =
      begin_row(edit page, row, row_height, report.board_heading(board), board.length, board.width)
    draw_flight(edit page, view, board)
  }

  if wedges.map(board => board.depth(throat)).max() is some(deepest) {
    heading = "Wedges: the outer boards, which stand level. The inner ones are in marks.txt"
    total = wedges.sum(board => board.length() + gap) - gap
    view = begin_row(edit page, rows - 1, row_height, heading, total, deepest)
    draw_wedges(edit page, view, wedges, throat)
  }

  if rows == 0 {
    page.text("label", Spot { x: 210.0, y: 130.0 }, "This stair has no notched boards.")
  } else {
    words = "Marks are measured along a board from its left end. A second number is the "
      + "distance in from its top edge. Cut away the gray."
    page.notes([Note { words }], warnings)
  }

  page.finish("Side boards", "as shown", report.summary(stair))
}

// Writes a row's heading, and returns a view for its wood that leaves room for the labels.
fn begin_row(edit page: Sheet, row: Int, height: F64, heading: Str, wide: Int, deep: Int) -> View {
  start = sheet.drawing_top + height * F64(row)
  paper = Area {
    left: 25.0,
    right: 395.0,
    low: start + label_room,
    high: start + height - label_room,
  }

  subject = Area { left: 0.0, right: F64(wide), low: 0.0, high: F64(deep) }
  scale = scale_to_fit(subject, paper)
  view =
    View(subject, Area { ..paper, right: paper.left + subject.right / F64(scale) }, scale, false)
  page.text("heading", view.at(0.0, 0.0).moved(0.0, -19.0), "{heading} (1:{scale})")
  view
}

fn mark_label(along: F64, inset: F64) -> Text {
  if inset == 0.0 { "{along}" } else { "{along} / {inset}" }
}

// Labels each mark below a board's edge at the paper's `y`. Crowded labels move to the right.
// Returns the first x that's free for another.
fn label_below(edit page: Sheet, y: F64, marks: [(Spot, Text)]) -> F64 {
  var free = 0.0
  for (at, label) in marks.sorted_by(mark => mark.0.x) {
    end = Spot { x: max(at.x, free), y: y + 3.0 }
    page.circle("solid", at, 0.45)
    page.line("thin", [at, Spot { x: at.x, y: y + 1.0 }, end])
    page.text("right small", end.moved(0.0, 1.0), label, is_upright: true)
    free = end.x + label_spacing
  }

  free
}

fn draw_flight(edit page: Sheet, view: View, board: Board) {
  page.shape("structure", view.rectangle(0.0, F64(board.length), 0.0, F64(board.width)))
  page.shape("wood", board.marks.map(mark => view.at(mark.along, mark.inset)))

  var below = List<(Spot, Text)>()
  for mark in board.marks {
    at = view.at(mark.along, mark.inset)
    label = mark_label(nearest_tenth(mark.along), nearest_tenth(mark.inset))
    if mark.corner is :tip(step) {
      page.circle("solid", at, 0.45)
      page.text("left small", at.moved(0.0, -2.0), label, is_upright: true)
      page.text("small", at.moved(0.0, 3.5), "{step}")
    } else {
      below.push((at, label))
    }
  }

  _ = label_below(edit page, view.at(0.0, F64(board.width)).y, below)
}

// At a small scale, a board's labels reach past its gap, and the next board starts after them.
fn draw_wedges(edit page: Sheet, row: View, wedges: [WedgeBoard], throat: Int) {
  var left = row.at(0.0, 0.0).x
  for board in wedges {
    view = row.starting_at(left)
    right = F64(board.length())
    bottom = F64(board.depth(throat))
    page.shape("structure", view.rectangle(0.0, right, 0.0, bottom))

    var outline: List<Spot> = [view.at(right, bottom), view.at(0.0, bottom)]
    for notch in board.notches {
      inset = F64(board.top() - notch.height)
      outline.append([view.at(F64(notch.start), inset), view.at(F64(notch.end), inset)])
    }

    page.shape("turn", outline)
    var marks = List<(Spot, Text)>()
    for notch in board.notches {
      inset = board.top() - notch.height
      marks.push((view.at(F64(notch.end), F64(inset)), mark_label(F64(notch.end), F64(inset))))
      middle = view.at(F64(notch.start + notch.end) / 2.0, F64(inset))
      page.text("small", middle.moved(0.0, 1.9), "{notch.step}")
    }

    past_marks = label_below(edit page, view.at(0.0, bottom).y, marks)
    size = "{board.title}: {board.length()} x {board.depth(throat)}"
    page.text("left", view.at(0.0, 0.0).moved(0.0, -3.0), size)
    past_size = left + sheet.text_width(size) + label_spacing
    left = max(view.at(right + F64(gap), 0.0).x, max(past_marks, past_size))
  }
}
