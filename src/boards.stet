// Works out the marks for the notched boards that carry a straight flight. A flight's two sides are
// mirror images, so they share their marks.
//
// Every mark is measured from the same end of the board, so that errors can't build up as they do
// when a square is stepped along it.
import ./stair { Stair }

// The corners of a board's outline. Each step's notch has a tip and a back, with the step's number.
pub type Corner = toe | tip(Int) | back(Int) | head | heel

pub fn Corner.title(self) -> Text {
  match self {
    :toe => "toe"
    :tip(step) => "tip {step}"
    :back(step) => "back {step}"
    :head => "head"
    :heel => "heel"
  }
}

// A point on a board's face. `run` and `height` place it as the board stands, from the toe of its
// foot. `along` and `inset` place it as the board lies on the bench, from its lower end and in from
// its top edge.
pub data Mark { corner: Corner, run: F64, height: F64, along: F64, inset: F64 }

pub data Board {
  title: Text,
  first_step: Int,
  last_step: Int,
  length: Int,
  width: Int,
  marks: List<Mark>,  // in order, so that joining them gives the outline to cut
}

// The slope of a flight.
type Slope { sine: F64, cosine: F64 }

// A mark whose inset is from a line through the toe, until the board's edge is known.
fn Slope.mark(self, corner: Corner, run: F64, height: F64) -> Mark {
  along = run * @cosine + height * @sine
  Mark { corner, run, height, along, inset: run * @sine - height * @cosine }
}

// The flight below any turn stands on the lower subfloor, and the one above it on the turn's frame.
pub fn flight_boards(stair: Stair) -> List<Board> {
  layout = stair.layout
  var boards = List<Board>()
  if layout.below > 0 {
    boards.push(flight_board(stair, "Lower flight", 1, layout.below))
  }

  if layout.above() > 0 {
    title = if layout.shape is :straight { "Flight" } else { "Upper flight" }
    boards.push(flight_board(stair, title, layout.count - layout.above(), layout.count - 1))
  }

  boards
}

fn flight_board(stair: Stair, title: Str, first_step: Int, last_step: Int) -> Board {
  going = F64(stair.layout.going)
  rise = F64(stair.job.total_rise()) / F64(stair.layout.count)
  slope = Slope { sine: rise / rise.hypot(going), cosine: going / rise.hypot(going) }

  var marks: List<Mark> = [slope.mark(:toe, 0.0, 0.0)]
  for step in first_step..=last_step {
    run = F64(step - first_step) * going
    height = F64(stair.seat_height(step) - stair.seat_height(first_step - 1))
    marks.push(slope.mark(:tip(step), run, height))
    marks.push(slope.mark(:back(step), run + going, height))
  }

  // The steps can differ by a millimeter, so the top edge goes through the tip that's furthest out.
  insets = marks.map(mark => mark.inset)
  top_edge = insets.min_by(inset => inset) else panic("a board has marks")
  deepest = insets.max_by(inset => inset) else panic("a board has marks")
  width = round_up(deepest - top_edge) + stair.job.throat
  head = marks[marks.size - 1]
  length = round_up(head.along)
  marks.append(underside(slope, head.run, top_edge + F64(width)))
  for edit mark in marks { mark.inset -= top_edge }

  Board { title, first_step, last_step, length, width, marks }
}

// Where the plumb cut at the head and the level cut at the foot run out at the bottom edge. On a
// short board they meet each other first.
fn underside(slope: Slope, head_run: F64, bottom_edge: F64) -> List<Mark> {
  heel_run = bottom_edge / slope.sine
  if heel_run >= head_run { return [slope.mark(:heel, head_run, 0.0)] }
  head_height = (head_run - heel_run) * slope.sine / slope.cosine
  [slope.mark(:head, head_run, head_height), slope.mark(:heel, heel_run, 0.0)]
}

fn round_up(length: F64) -> Int { length.ceil().to_int() else panic("a length is finite") }

// How `along` and `inset` are shown. In whole millimeters, they'd make the steps uneven.
pub fn nearest_tenth(length: F64) -> F64 { length.round_to(1) }

pub fn nearest_mm(length: F64) -> Int { length.round().to_int() else panic("a length is finite") }
