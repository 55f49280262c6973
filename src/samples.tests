// Jobs and stairs that the tests share.
import ./job { Job }
import ./stair { Fan, Layout, Shape, Stair, lay_out }

// A house with room for a straight stair. Its total rise is 2,705 mm, and its ceiling is at 2,435.
pub fn house() -> Job {
  Job {
    height: 2700,
    length: 4500,
    width: 3000,
    opening_length: 3800,
    opening_width: 2200,
    floor_depth: 250,
    stair_width: 900,
    min_riser: 150,
    max_riser: 200,
    min_going: 240,
    max_going: 320,
    headroom: 2000,
    lower_finish: 15,
    upper_finish: 20,
    tread: 30,
    riser_board: 15,
    nosing: 25,
  }
}

type Going = Int where 200 <= it <= 350
type StairWidth = Int where 500 <= it <= 1300
type Treads = Int where 0 <= it <= 9

// A stair of any shape in that house, for generated tests. It may well break the limits.
pub data AnyStair {
  shape: Shape,
  fan: Fan,
  going: Going,
  stair_width: StairWidth,
  lower: Treads,
  upper: Treads,
}

pub fn AnyStair.in_job(self, job: Job) -> Stair {
  turn = Layout { shape: @shape, fan: @fan, count: 1, going: @going }
  lower = if @shape is :straight { 0 } else { @lower }
  layout = Layout { ..turn, lower, count: @lower + turn.turn_treads() + @upper + 1 }
  lay_out(Job { ..job, stair_width: @stair_width }, layout)
}
