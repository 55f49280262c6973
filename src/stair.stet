// Places every step of a stair on the floor plan. Whether it keeps the limits is decided elsewhere.
part stair_proofs

import ./geometry { Edge, Point, squared_distance }
import ./job { Job, Length }
import ./rise { StepCount }

// The shapes, in the order that they're preferred. A landing is safer than wedges.
pub table Shape   | quarters: Int | has_wedges: Bool | title: Str {
  straight        | 0             | false            | "straight stair"
  quarter_landing | 1             | false            | "quarter turn with a landing"
  half_landing    | 2             | false            | "half turn with a landing"
  quarter_wedges  | 1             | true             | "quarter turn with wedges"
  half_wedges     | 2             | true             | "half turn with wedges"
}

// The edge of the space that's ahead of someone who walks down off step 1.
pub type Facing = end_of_length | end_of_width | start_of_length

pub fn Shape.facing(self) -> Facing {
  match self {
    :straight => :end_of_length
    :quarter_landing | :quarter_wedges => :end_of_width
    :half_landing | :half_wedges => :start_of_length
  }
}

// Twelve places are enough to round every wedge's sizes as their exact values would be rounded.
const trillion = 1_000_000_000_000

// How many wedges of equal angles make a quarter turn. The tangent of that angle and the sine of
// half of it are in trillionths, rounded down.
pub table Fan | wedges: Int | tangent: Int    | half_sine: Int {
  three       | 3           | 577_350_269_189 | 258_819_045_102
  four        | 4           | 414_213_562_373 | 195_090_322_016
}

// A wedge's angle in radians, for drawing.
pub fn Fan.angle(self) -> F64 { 90.0.to_radians() / F64(@wedges) }

// How far the first wedge reaches along a side that's `out` from the pivot, to the nearest
// millimeter.
fn Fan.reach(self, out: Int) -> Int { (out * @tangent + trillion / 2) / trillion }

// The widest stair is 100 m, and no gap is tried that's over three times that.
pub type Diameter = Int where 1 <= it <= 700_000

// A wedge's chord on a walking line of this diameter, rounded down. It's never exactly whole.
pub fn Fan.depth(self, diameter: Diameter) -> Int {
  claim every length: Length { (result >= length) == chord_reaches(self, diameter, length) } by {
    depth_is_exact(self, diameter, length)
  }

  diameter * @half_sine / trillion
}

// A turn is its wedges or its one landing.
pub fn Shape.turn_treads(self, fan: Fan) -> Int {
  if @has_wedges { @quarters * fan.wedges } else { min(@quarters, 1) }
}

// The choices that fix a stair.
pub data Layout {
  shape: Shape,
  count: StepCount,   // of steps, where the last is onto the upper floor
  going: Length,      // the depth of a straight tread
  below: Size = 0,    // the straight treads below the turn
  fan: Fan = :three,  // only matters if the shape has wedges
}

pub fn Layout.turn_treads(self) -> Int { @shape.turn_treads(@fan) }

// The straight treads above the turn, or all of a straight stair's.
pub fn Layout.above(self) -> Int { @count - 1 - @turn_treads() - @below }

pub fn Layout.has_straight_tread(self) -> Bool { @below + @above() > 0 }

// How far the line of the nosings carries on in front of a flight. With no straight tread, nothing
// holds a chosen going to --min-going, and a shorter stride mustn't buy the stair its headroom.
fn Layout.stride(self, job: Job) -> Length {
  if @has_straight_tread() { @going } else { max(@going, job.min_going) }
}

pub type Kind = straight | wedge | landing | upper_floor

// A step's tread reaches from its nosing, around any corners of the turn, to the next nosing.
pub data Step { kind: Kind, nosing: Edge, corners: List<Edge> = [] }

// A piece of the pitch surface, which joins the nosings and is what headroom is measured from. It
// climbs evenly from the edge `start` at the level `low` to the edge `end` at the level `high`, and
// lies over the step numbered `step`.
pub data Span { step: Int, start: Edge, end: Edge, low: Int, high: Int } where low <= high

pub data Stair {
  job: Job,
  layout: Layout,
  pivot: Pivot,
  steps: List<Step>,  // from the bottom up, so step number n is at index n - 1
  pitch: List<Span>,  // from the lower floor, one stride in front of the first nosing, to the top
}

pub fn Stair.stride(self) -> Length { @layout.stride(@job) }

pub fn Stair.level(self, step: Int) -> Int { rise.level(@job, @layout.count, step) }

pub fn Stair.seat_height(self, step: Int) -> Int { rise.seat_height(@job, @layout.count, step) }

pub fn Stair.step_heights(self) -> List<Int> { rise.step_heights(@job, @layout.count) }

// The point that a stair turns around, with the distances from it to the stair's two sides.
pub data Pivot { at: Point, inner: Int, outer: Int }

// The walking line rounds the wedges midway between the sides. Unlike its radius, this is whole.
pub fn Pivot.walking_diameter(self) -> Int { @inner + @outer }

// An edge on the leg that's `leg` quarter turns below the top flight. Its ends are the given
// distances down that leg, counted from beside the pivot.
fn Pivot.edge(self, leg: Int, inner: Int, outer: Int) -> Edge {
  Edge { inner: @point(leg, inner, @inner), outer: @point(leg, outer, @outer) }
}

fn Pivot.point(self, leg: Int, down: Int, out: Int) -> Point {
  match leg {
    0 => Point { x: @at.x + down, y: @at.y - out }
    1 => Point { x: @at.x + out, y: @at.y + down }
    2 => Point { x: @at.x - down, y: @at.y + out }
    else => panic("a stair turns at most twice")
  }
}

fn Pivot.square_edge(self, leg: Int, down: Int) -> Edge { @edge(leg, down, down) }

// The diagonal of the corner at the lower end of a leg.
fn Pivot.corner(self, leg: Int) -> Edge { @edge(leg, @inner, @outer) }

// The wedges that climb from leg `leg + 1` to `leg`. Their nosings all point at the pivot.
fn Pivot.wedges(self, leg: Int, fan: Fan) -> List<Step> {
  inner = fan.reach(@inner)
  outer = fan.reach(@outer)
  first = Step { kind: :wedge, nosing: @square_edge(leg + 1, 0) }
  second = Step { kind: :wedge, nosing: @edge(leg + 1, -inner, -outer) }
  last = Step { kind: :wedge, nosing: @edge(leg, inner, outer) }
  match fan {
    :three => [first, Step { ..second, corners: [@corner(leg)] }, last]
    :four => [first, second, Step { kind: :wedge, nosing: @corner(leg) }, last]
  }
}

// Whether wedges around a pivot this far from the inner side are as deep as the straight treads, so
// that the stride doesn't shorten in the turn, and deep enough at their narrow ends.
fn wedges_are_deep_enough(job: Job, layout: Layout, gap: Int) -> Bool {
  pivot = Pivot { at: Point { x: 0, y: 0 }, inner: gap, outer: gap + job.stair_width }
  if layout.fan.depth(pivot.walking_diameter()) < layout.going { return false }

  nosings = pivot.wedges(0, layout.fan).map(step => step.nosing) + [pivot.square_edge(0, 0)]
  every at in 1..nosings.size {
    squared_distance(nosings[at - 1].inner, nosings[at].inner) >= job.narrow_end * job.narrow_end
  }
}

// The smallest gap between the pivot and the inner side that will do. Wedges deepen as it grows.
fn pivot_gap(job: Job, layout: Layout) -> Int {
  if not layout.shape.has_wedges { return 0 }

  // A wedge's depth is over a third of its distance from the pivot.
  var low = 0, high = 3 * max(layout.going, job.narrow_end)
  while low < high {
    middle = (low + high) / 2
    if wedges_are_deep_enough(job, layout, middle) { high = middle } else { low = middle + 1 }
  }

  low
}

// Whether the pitch surface runs over the whole stair. The limits are checked on whatever steps and
// spans a stair lists, so one that left some out would keep them too easily.
pub spec fn is_whole(stair: Stair) -> Bool {
  stair.steps.size == stair.layout.count
    and has_no_gaps(stair.pitch)
    and every at in 0..stair.layout.count {
      passes_over(stair.pitch, stair.steps[at], rise.level(stair.job, stair.layout.count, at + 1))
    }
}

// Whether the surface climbs from the lower floor without a break. A jump in its level would hide a
// ceiling that ends just in front of the jump.
pub spec fn has_no_gaps(pitch: [Span]) -> Bool {
  pitch.size > 0 and pitch[0].low == 0 and every at in 1..pitch.size {
    pitch[at].start == pitch[at - 1].end and pitch[at].low == pitch[at - 1].high
  }
}

// Whether the surface meets a step's nosing at the step's level, and is no lower at its corners.
pub spec fn passes_over(pitch: [Span], step: Step, level: Int) -> Bool {
  (any span in pitch { span.start == step.nosing and span.low == level })
    and every corner in step.corners {
      any span in pitch { span.start == corner and span.low >= level }
    }
}

// Where the top flight's slope comes down to a landing. That's a stride in front of its first
// nosing, unless the landing ends sooner.
fn foot_of_slope(job: Job, stride: Length, nosing: Edge) -> Edge {
  x = nosing.inner.x + min(stride, job.stair_width)
  Edge { inner: Point { ..nosing.inner, x }, outer: Point { ..nosing.outer, x } }
}

// `levels` has the lower floor's, and then each step's.
fn pitch_surface(
  job: Job,
  stride: Length,
  approach: Edge,
  steps: [Step],
  levels: [Int],
) -> List<Span> {
  require steps.size > 0, levels.size == steps.size + 1, steps[steps.size - 1].corners.is_empty()
  require levels.is_sorted()
  claim has_no_gaps(result)
  claim every at in 0..steps.size { passes_over(result, steps[at], levels[at + 1]) }

  var spans: List<Span> = [
    Span { step: 0, start: approach, end: steps[0].nosing, low: 0, high: levels[1] },
  ]
  for number in 1..steps.size {
    invariant spans[spans.size - 1].end == steps[number - 1].nosing
    invariant spans[spans.size - 1].high == levels[number]
    invariant every at in 0..number - 1 { passes_over(spans, steps[at], levels[at + 1]) }

    step = steps[number - 1]
    var start = step.nosing, low = levels[number]

    // A landing is level. A wedge's corner is halfway up, rounded to the side of less headroom.
    next_level = levels[number + 1]
    high = if step.kind is :landing { low } else { next_level }
    spec level = low
    for turned, corner in step.corners {
      invariant has_no_gaps(spans) and spans.size > 0 and level <= low <= high
      invariant spans[spans.size - 1].end == start and spans[spans.size - 1].high == low
      invariant every at in 0..number - 1 { passes_over(spans, steps[at], levels[at + 1]) }

      invariant (start == step.nosing and low == level)
        or any span in spans { span.start == step.nosing and span.low == level }
      invariant every done in step.corners[..turned] {
        done == start or any span in spans { span.start == done and span.low >= level }
      }

      halfway = (low + high).ceil_div(2)
      spans.push(Span { step: number, start, end: corner, low, high: halfway })
      start = corner
      low = halfway
    }

    if step.kind is :landing {
      foot = foot_of_slope(job, stride, steps[number].nosing)
      spans.push(Span { step: number, start, end: foot, low, high: low })
      start = foot
    }

    spans.push(Span { step: number, start, end: steps[number].nosing, low, high: next_level })
  }

  // The top nosing, as far as the opening's edge.
  top = steps[steps.size - 1].nosing
  end = Edge { inner: Point { ..top.inner, x: 0 }, outer: Point { ..top.outer, x: 0 } }
  upper_floor = levels[steps.size]
  spans.push(Span { step: steps.size, start: top, end, low: upper_floor, high: upper_floor })
  spans
}

// The pitch surface of the same plan, if its steps were at other levels.
pub fn Stair.pitch_through(self, levels: [Int]) -> List<Span> {
  require levels.size == @steps.size + 1
  claim has_no_gaps(result)
  claim every at in 0..@steps.size { passes_over(result, @steps[at], levels[at + 1]) }

  pitch_surface(@job, @stride(), @pitch[0].start, @steps, levels)
}

// Whether step 1's nosing lies square across the lowest leg, even if it's a landing's or a wedge's.
// A half turn's is a going further along the space for each tread that its upper flight has over
// its lower.
pub spec fn starts_square(stair: Stair) -> Bool {
  Stair { job, layout, steps, .. } = stair
  first = steps.first() else return false
  Edge { inner, outer } = first.nosing
  match layout.shape.quarters {
    0 => outer.x == inner.x and outer.y < inner.y
    1 => outer.y == inner.y and outer.x > inner.x
    else => outer.x == inner.x == half_turn_start(job, layout, layout.going) and outer.y > inner.y
  }
}

pub spec fn half_turn_start(job: Job, layout: Layout, going: Int) -> Int {
  job.setback() + (layout.above() - layout.below) * going
}

pub fn lay_out(job: Job, layout: Layout) -> Stair {
  require layout.above() >= 0
  claim result.job == job and result.layout == layout
  claim is_whole(result)
  claim starts_square(result)

  // The top riser is fixed to the opening's edge, so the top nosing juts out by the setback.
  gap = pivot_gap(job, layout)
  at = Point { x: job.setback() + layout.above() * layout.going, y: gap + job.stair_width }
  pivot = Pivot { at, inner: gap, outer: gap + job.stair_width }
  lowest_leg = layout.shape.quarters

  var steps = List<Step>()
  spec foot = pivot.square_edge(lowest_leg, layout.below * layout.going)
  for treads in reverse 1..=layout.below {
    invariant if steps.size > 0 { steps[0].nosing == foot }

    nosing = pivot.square_edge(lowest_leg, treads * layout.going)
    steps.push(Step { kind: :straight, nosing })
  }

  if layout.shape.has_wedges {
    for leg in reverse 0..lowest_leg {
      invariant if steps.size > 0 {
        steps[0].nosing == foot
      } else {
        layout.below == 0 and leg == lowest_leg
      }

      steps.append(pivot.wedges(leg, layout.fan))
    }
  } else if lowest_leg > 0 {
    corners = List.filled_by(lowest_leg, turned => pivot.corner(lowest_leg - 1 - turned))
    steps.push(Step { kind: :landing, nosing: pivot.square_edge(lowest_leg, 0), corners })
  }

  for treads in 0..layout.above() {
    invariant if steps.size > 0 {
      steps[0].nosing == foot
    } else {
      layout.below == 0 and lowest_leg == 0 and treads == 0
    }

    steps.push(Step { kind: :straight, nosing: pivot.square_edge(0, -treads * layout.going) })
  }

  top = pivot.square_edge(0, -layout.above() * layout.going)
  steps.push(Step { kind: :upper_floor, nosing: top })
  stride = layout.stride(job)
  approach = pivot.square_edge(lowest_leg, layout.below * layout.going + stride)
  pitch = pitch_surface(job, stride, approach, steps, rise.levels(job, layout.count))
  Stair { job, layout, pivot, steps, pitch }
}
