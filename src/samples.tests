// Jobs that the tests share.
import ./job { Job }

// A house with room for a straight stair. Its total rise is 2,705 mm, and its ceiling is at 2,435.
pub fn house() -> Job {
  Job {
    height: 2700,
    length: 4500,
    width: 3000,
    opening_length: 3800,
    opening_width: 2200,
    floor_depth: 250,
    stair_width: 900,
    min_riser: 150,
    max_riser: 200,
    min_going: 240,
    max_going: 320,
    headroom: 2000,
    lower_finish: 15,
    upper_finish: 20,
    tread: 30,
    riser_board: 15,
    nosing: 25,
  }
}
