// Draws the stair from above, with the space and the ceiling opening.
import ./geometry { Edge, Point }
import ./limits { Offer }
import ./measure
import ./report
import ./sheet { Area, Note, Sheet, Spot, View, scale_to_fit }
import ./stair { Stair }

// The way that someone turns as they climb. One plan is the other's mirror image.
pub type Hand = left | right

// How many straight pieces draw the arc over one wedge. They stray by less than the line's width.
const arc_pieces = 15

// The distance on the paper from one row of dimensions to the next. There can be two rows below the
// plan and two above it, where the outer one's label needs room too.
const row_spacing = 9.0
const room_below = 2.0 * row_spacing
const room_above = room_below + 3.0

fn spot(view: View, point: Point) -> Spot { view.at(F64(point.x), F64(point.y)) }

fn corner(view: View, x: Int, y: Int) -> Spot { spot(view, Point { x, y }) }

// The spot that's `share` of the way from an edge's inner end to its outer end.
fn across(view: View, edge: Edge, share: F64) -> Spot {
  inner = spot(view, edge.inner)
  outer = spot(view, edge.outer)
  inner.moved((outer.x - inner.x) * share, (outer.y - inner.y) * share)
}

pub fn draw(offer: Offer, hand: Hand) -> Text {
  job = offer.stair.job
  right = F64(max(job.length, job.opening_length))
  subject = Area { left: 0.0, right, low: 0.0, high: F64(max(job.width, job.opening_width)) }
  paper = sheet.view_area(room_above, room_below, note_lines: 1)
  view = View(subject, paper, scale_to_fit(subject, paper), hand is :right)

  var page = Sheet()
  page.shape("space", view.rectangle(0.0, F64(job.length), 0.0, F64(job.width)))
  draw_steps(edit page, view, offer.stair)
  page.shape("opening", view.rectangle(0.0, F64(job.opening_length), 0.0, F64(job.opening_width)))
  draw_walking_line(edit page, view, offer.stair)
  if offer.stair.layout.shape.has_wedges { draw_pivot(edit page, view, offer.stair) }
  draw_dimensions(edit page, view, offer.stair, hand)
  page.finish("Plan", "1:{view.scale}", report.summary(offer.stair))
}

fn draw_steps(edit page: Sheet, view: View, stair: Stair) {
  for at, step in stair.steps {
    if step.kind is :upper_floor {
      // It's a strip of the upper floor, so its number goes on that floor.
      page.shape(
        "finish",
        view.rectangle(0.0, F64(step.nosing.inner.x), 0.0, F64(step.nosing.inner.y)),
      )
      page.text(
        "right",
        corner(view, 0, stair.job.stair_width * 3 / 10).moved(-1.5, 0.0),
        "{at + 1}",
      )
      continue
    }

    back = stair.steps[at + 1].nosing
    edges = [step.nosing] + step.corners + [back]
    outline = edges.map(edge => spot(view, edge.inner))
      + edges.reversed().map(edge => spot(view, edge.outer))
    page.shape(if step.kind is :straight { "wood" } else { "turn" }, outline)

    // The number goes outside the walking line.
    around: List<Edge> = if step.corners.is_empty() { edges } else { step.corners }
    labels = around.map(edge => across(view, edge, 0.72))
    count = F64(labels.size)
    middle = Spot { x: labels.sum(each => each.x) / count, y: labels.sum(each => each.y) / count }
    page.text("label", middle, "{at + 1}")
  }
}

fn walking_radius(stair: Stair) -> F64 { F64(stair.pivot.walking_diameter()) / 2.0 }

// The spot on the walking line's arc that's this many wedges below the top flight.
fn on_arc(view: View, stair: Stair, wedges: F64) -> Spot {
  angle = wedges * stair.layout.fan.angle()
  radius = walking_radius(stair)
  center = stair.pivot.at
  view.at(F64(center.x) + radius * angle.sin(), F64(center.y) - radius * angle.cos())
}

// The line along which a step's depth is measured. It rounds the wedges as an arc about the pivot.
fn draw_walking_line(edit page: Sheet, view: View, stair: Stair) {
  var path = List<Spot>()
  last_wedge = stair.layout.below + stair.layout.turn_treads()
  for at, step in stair.steps {
    if step.kind is :wedge {
      for piece in 0..arc_pieces {
        path.push(on_arc(view, stair, F64(last_wedge - at) - F64(piece) / F64(arc_pieces)))
      }

      continue
    }

    path.push(across(view, step.nosing, 0.5))
    if step.kind is :landing {
      path.append(step.corners.map(edge => across(view, edge, 0.5)))
    }
  }

  tip = path[path.size - 1].moved(-7.0, 0.0)
  page.line("walk", path + [tip])
  page.circle("solid", path[0], 1.0)
  page.shape("solid", [tip.moved(-1.0, 0.0), tip.moved(2.5, 1.3), tip.moved(2.5, -1.3)])
  page.text("right", tip.moved(-2.0, 0.0), "UP")
}

// Gives what a student needs to strike the arc.
fn draw_pivot(edit page: Sheet, view: View, stair: Stair) {
  center = spot(view, stair.pivot.at)
  page.line("pivot", [center.moved(-1.2, -1.2), center.moved(1.2, 1.2)])
  page.line("pivot", [center.moved(-1.2, 1.2), center.moved(1.2, -1.2)])
  words = "The UP line rounds the wedges at radius {walking_radius(stair)} from the pivot. That's "
    + "the cross, {stair.pivot.inner} from the inner side."
  page.notes([Note { words }])
}

// The stair's and the opening's dimensions are beside the wall and the head of the stair, and the
// space's are on the other two sides, outside any for the clear floor.
fn draw_dimensions(edit page: Sheet, view: View, stair: Stair, hand: Hand) {
  job = stair.job
  reach = measure.footprint(stair.steps)
  origin = corner(view, 0, 0)
  far = corner(view, max(job.length, job.opening_length), max(job.width, job.opening_width))
  outward = if hand is :left { -row_spacing } else { row_spacing }

  page.width_dimension(
    origin,
    corner(view, reach.length, 0),
    origin.y + outward,
    "stair {reach.length}",
  )
  page.height_dimension(
    origin,
    corner(view, 0, reach.width),
    origin.x - 2.0 * row_spacing,
    "stair {reach.width}",
  )

  length = job.opening_length
  width = job.opening_width
  page.width_dimension(
    origin,
    corner(view, length, 0),
    origin.y + 2.0 * outward,
    "opening {length}",
    "opening-label",
  )
  page.height_dimension(
    origin,
    corner(view, 0, width),
    origin.x - 3.0 * row_spacing,
    "opening {width}",
    "opening-label",
  )

  next_row = Spot { x: row_spacing, y: -outward }
  var lines = far.moved(next_row.x, next_row.y)
  if job.clear_floor is not none {
    lines = draw_clear_floor(edit page, view, stair, lines, next_row)
  }

  end = corner(view, job.length, job.width)
  page.width_dimension(corner(view, 0, job.width), end, lines.y, "space {job.length}")
  page.height_dimension(corner(view, job.length, 0), end, lines.x, "space {job.width}")
}

// The walk from one end of step 1's nosing to the edge of the space ahead. An offer keeps its
// --clear-floor, so the walk is at least a millimeter and has a direction.
fn walk_to_edge(stair: Stair) -> (Point, Point) {
  Edge { inner, outer } = stair.steps[0].nosing
  match stair.layout.shape.facing() {
    :end_of_length => (inner, Point { ..inner, x: stair.job.length })
    :end_of_width => (outer, Point { ..outer, y: stair.job.width })
    :start_of_length => (outer, Point { ..outer, x: 0 })
  }
}

// Dimensions that walk on whichever of the two lines through `lines` runs beside it. Returns where
// the free lines then cross, with that one moved out by `next_row`.
fn draw_clear_floor(
  edit page: Sheet,
  view: View,
  stair: Stair,
  lines: Spot,
  next_row: Spot,
) -> Spot {
  (nosing, edge) = walk_to_edge(stair)
  (start, end) = (spot(view, nosing), spot(view, edge))
  label = "clear floor {measure.clear_floor(stair)}"
  if nosing.x == edge.x {
    page.height_dimension(start, end, lines.x, label, shift: label_shift(label, start.y - end.y))
    lines.moved(next_row.x, 0.0)
  } else {
    page.width_dimension(start, end, lines.y, label, shift: label_shift(label, start.x - end.x))
    lines.moved(0.0, next_row.y)
  }
}

// A label that's too long for its dimension goes beside the stair, just past the nosing. That's at
// `to_nosing` on the paper from the dimension's other end.
fn label_shift(label: Str, to_nosing: F64) -> F64 {
  needed = sheet.text_width(label)
  if to_nosing.abs() >= needed { return 0.0 }
  (to_nosing + if to_nosing < 0.0 { -needed } else { needed }) / 2.0
}
