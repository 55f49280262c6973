// Jobs and stairs that the tests share.
import ./choices { Choices }
import ./design { design }
import ./geometry { Point }
import ./headroom
import ./job { Job }
import ./limits { Offer }
import ./measure
import ./stair { Fan, Layout, Shape, Stair, lay_out }

// A house with room for a straight stair. Its total rise is 2,705 mm, and its ceiling is at 2,435.
pub fn house() -> Job {
  Job {
    height: 2700,
    length: 4500,
    width: 3000,
    opening_length: 3800,
    opening_width: 2200,
    floor_depth: 250,
    stair_width: 900,
    min_riser: 150,
    max_riser: 200,
    min_going: 240,
    max_going: 320,
    headroom: 2000,
    lower_finish: 15,
    upper_finish: 20,
    tread: 30,
    riser_board: 15,
    nosing: 25,
  }
}

// README.md's example, which is that house with too little room for a straight stair.
pub fn readme_job() -> Job {
  Job { ..house(), length: 3000, width: 2600, opening_length: 3000 }
}

// A job so small that its half turn with wedges loses seats on the outer side too.
pub fn sliver() -> Job {
  Job {
    ..house(),
    stair_width: 1,
    min_going: 3,
    max_going: 9,
    narrow_end: 0,
    nosing: 2,
    riser_board: 0,
  }
}

// A stair that has missing seats and short ones, on both sides.
pub fn most_warnings() -> Offer {
  job = Job { ..sliver(), min_going: 2, nosing: 0 }
  design(job, Choices { shape: :half_wedges, steps: 15, going: 2, below: 2, wedges: 4 })
}

type Going = Int where 200 <= it <= 350
type StairWidth = Int where 500 <= it <= 1300
type Treads = Int where 0 <= it <= 9
type TotalRise = Int where 200 <= it <= 6000
type Finish = Int where 0 <= it <= 99
type Throat = Int where 1 <= it <= 250
type NarrowEnd = Int where 0 <= it <= 200
type FloorDepth = Int where 0 <= it <= 400
type Opening = Int where 500 <= it <= 4000

// A stair of any shape, with any rise and finishes, for generated tests. It may well break the
// house's limits.
pub data AnyStair {
  shape: Shape,
  fan: Fan,
  going: Going,
  stair_width: StairWidth,
  below: Treads,
  above: Treads,
  total_rise: TotalRise,
  lower_finish: Finish,
  upper_finish: Finish,
  tread: Finish,
  riser_board: Finish,
  nosing: Finish,
  throat: Throat,
  narrow_end: NarrowEnd,
  floor_depth: FloorDepth,
  opening_length: Opening,
  opening_width: Opening,
}

pub fn AnyStair.stair(self) -> Stair {
  count = @below + @shape.turn_treads(@fan) + @above + 1
  below = if @shape is :straight { 0 } else { @below }
  layout = Layout { shape: @shape, count, going: @going, below, fan: @fan }

  // The program refuses a ceiling that's on the floor, and a tread that's as thick as its step.
  job = Job {
    ..house(),
    height: @total_rise + @lower_finish - @upper_finish,
    floor_depth: min(@floor_depth, @total_rise - @upper_finish - 1),
    tread: min(@tread, @total_rise / layout.count - 1),
    lower_finish: @lower_finish,
    upper_finish: @upper_finish,
    riser_board: @riser_board,
    nosing: @nosing,
    throat: @throat,
    narrow_end: @narrow_end,
    stair_width: @stair_width,
    min_going: @going,
    max_going: none,
    opening_length: @opening_length,
    opening_width: @opening_width,
  }

  lay_out(job, layout)
}

// The stair, with limits that it keeps and an opening that's grown until there's some headroom.
pub fn AnyStair.offer(self) -> Offer {
  // A half turn's longer flight has to be its upper one.
  is_swapped = @shape.quarters == 2 and @below > @above
  drawn =
    (if is_swapped { AnyStair { ..self, below: @above, above: @below } } else { self }).stair()
  reach = measure.footprint(drawn.steps)
  var job = Job {
    ..drawn.job,
    length: reach.length + 300,
    width: reach.width + 200,
    min_riser: none,
    max_riser: @total_rise,
  }

  // No opening helps if a half turn's foot is under the upper floor, so raise the ceiling there.
  spare = @total_rise - @upper_finish - drawn.level(1) - 1
  if @shape.quarters == 2 { job.floor_depth = min(job.floor_depth, spare) }
  for _ in 0..20 {
    if (headroom.least(job, drawn.pitch) else 1) >= 1 { break }
    job.opening_length += 400
    job.opening_width += 400
  }

  job.headroom = min(headroom.least(job, drawn.pitch) else 2000, 2000)
  limits.approve(lay_out(job, drawn.layout)) else panic("the limits were made to fit")
}

// The ceiling's height above the finished lower floor, worked out apart from the program.
pub fn ceiling_of(job: Job) -> F64 { F64(job.height - job.floor_depth - job.lower_finish) }

// The center of the walking line's arc and its radius, found from the steps alone. The nosing above
// the wedges aims at the center, and the turn's outer side is as far from it all the way around.
pub fn walking_arc(stair: Stair) -> (Point, F64) {
  first = stair.steps.first_where(step => step.kind is :wedge) else panic("there's a wedge")
  last = stair.steps.find_last_where(step => step.kind is :wedge) else panic("there's a wedge")
  out = first.nosing.outer.y / stair.layout.shape.quarters
  center = Point { x: stair.steps[last + 1].nosing.outer.x, y: out }
  (center, F64(out) - F64(stair.job.stair_width) / 2.0)
}

pub fn wedge_angle(fan: Fan) -> F64 {
  (if fan is :three { 30.0 } else { 22.5 }).to_radians()
}

// A wedge's depth on an arc of this radius, worked out apart from the program.
pub fn chord(fan: Fan, radius: F64) -> F64 { 2.0 * radius * (wedge_angle(fan) / 2.0).sin() }

pub fn wedge_depth(stair: Stair) -> F64 { chord(stair.layout.fan, walking_arc(stair).1) }
