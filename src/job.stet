// What the instructor enters. Every length is a whole number of millimeters.
//
// The space and the ceiling opening are rectangles that share a corner, and the stair arrives in
// that corner. The comments beside the fields are the command's help.
import cli

const longest = 100_000

pub type Length = Int where 1 <= it <= longest, "has to be from 1 to 100000 mm"
pub type Thickness = Int where 0 <= it <= longest, "has to be from 0 to 100000 mm"

pub data Job {
  height: Length,               // from the lower subfloor to the upper subfloor
  length: Length,               // of the space, from the edge where the stair arrives
  width: Length,                // of the space, from the wall beside the top flight
  opening_length: Length,       // of the ceiling opening, from the same edge
  opening_width: Length,        // of the ceiling opening, from the same wall
  floor_depth: Thickness,       // from the upper subfloor down to the finished ceiling
  stair_width: Length,          // from one side of a tread to the other
  min_riser: Length?,           // limit: the lowest step
  max_riser: Length,            // limit: the highest step
  min_going: Length,            // limit: the shallowest step, from nosing to nosing
  max_going: Length?,           // limit: the deepest step
  headroom: Length,             // limit: the least height above the line of the nosings
  clear_floor: Length? = none,  // limit: the least floor from step 1 to the edge of the space ahead
  narrow_end: Thickness = 50,   // the least depth of a wedge at its narrow end
  lower_finish: Thickness = 0,  // thickness of the flooring downstairs
  upper_finish: Thickness = 0,  // thickness of the flooring upstairs
  tread: Thickness = 0,         // thickness of a tread or a landing, with its finish
  riser_board: Thickness = 0,   // thickness of the board that closes a step
  nosing: Thickness = 0,        // how far a tread overhangs that board
  throat: Length = 90,          // the wood to leave below a side board's notches
}
  where lower_finish + floor_depth < height,
    "--height has to be more than --floor-depth and --lower-finish together",
    nosing + riser_board < min_going,
    "--min-going has to be more than --nosing and --riser-board together",
    (min_riser else max_riser) <= max_riser, "--min-riser is above --max-riser",
    min_going <= (max_going else min_going), "--min-going is above --max-going"

pub Job is cli.Cli

// The climb from one finished floor to the other.
pub fn Job.total_rise(self) -> Int { @height + @upper_finish - @lower_finish }

// The ceiling's height above the finished lower floor.
pub fn Job.ceiling(self) -> Int { @height - @floor_depth - @lower_finish }

// The height of the upper floor's underside above the lower subfloor.
pub fn Job.underside(self) -> Int { @height - @floor_depth }

// How far behind a nosing the side board is cut for the riser.
pub fn Job.setback(self) -> Int { @nosing + @riser_board }
