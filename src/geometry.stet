// Points on the floor plan, in whole millimeters, so that every limit can be checked exactly.
//
// The origin is the corner where the stair arrives. x runs along the space's length, and y across.

pub data Point { x: Int, y: Int }

// A level line across the stair, such as a nosing. `inner` is on the inside of any turn.
pub data Edge { inner: Point, outer: Point }

pub fn squared_distance(a: Point, b: Point) -> Int {
  (a.x - b.x) * (a.x - b.x) + (a.y - b.y) * (a.y - b.y)
}

// The distance between the middles of two edges, in half millimeters and squared to keep it whole.
pub fn squared_half_mm_between(a: Edge, b: Edge) -> Int {
  squared_distance(a.doubled_middle(), b.doubled_middle())
}

// The same distance in millimeters, for drawing.
pub fn mm_between(a: Edge, b: Edge) -> F64 { F64(squared_half_mm_between(a, b)).sqrt() / 2.0 }

fn Edge.doubled_middle(self) -> Point { Point { x: @inner.x + @outer.x, y: @inner.y + @outer.y } }
