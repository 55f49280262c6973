// Why twelve places of a sine give a wedge's exact depth, rounded down.
part of stair

// An angle's cosine, as a fraction.
spec data Cosine { part: Int, whole: Int }

spec fn Cosine.is_at_most(self, other: Cosine) -> Bool {
  @part * other.whole <= other.part * @whole
}

spec fn Cosine.of_twice_the_angle(self) -> Cosine {
  Cosine { part: 2 * @part * @part - @whole * @whole, whole: @whole * @whole }
}

// The law of cosines, for the angle across a chord of this length.
spec fn across(diameter: Int, length: Int) -> Cosine {
  Cosine { part: diameter * diameter - 2 * length * length, whole: diameter * diameter }
}

// Whether a wedge's exact chord is at least this long, said with no sine and no rounding. Twice the
// angle across that length has to be at most 60°, or for four wedges, four times it at most 90°.
pub spec fn chord_reaches(fan: Fan, diameter: Int, length: Int) -> Bool {
  once = across(diameter, length)
  twice = once.of_twice_the_angle()
  once.part >= 0 and twice.part >= 0 and match fan {
    :three => 2 * twice.part >= twice.whole
    :four => twice.of_twice_the_angle().part >= 0
  }
}

proof fn doubling_keeps_the_order(a: Cosine, b: Cosine) {
  require a.part >= 0, a.whole > 0, b.whole > 0, a.is_at_most(b)
  claim b.part >= 0 and a.of_twice_the_angle().is_at_most(b.of_twice_the_angle())
}

// A chord that's a smaller share of its diameter is across a smaller angle.
proof fn reaches_a_smaller_share(fan: Fan, diameter: Int, length: Int, other: Int, shorter: Int) {
  require diameter > 0, other > 0, shorter >= 0, shorter * diameter <= length * other
  require chord_reaches(fan, diameter, length)
  claim chord_reaches(fan, other, shorter)

  spec a = across(diameter, length)
  spec b = across(other, shorter)
  doubling_keeps_the_order(a, b)
  doubling_keeps_the_order(a.of_twice_the_angle(), b.of_twice_the_angle())
}

proof fn depth_is_exact(fan: Fan, diameter: Diameter, length: Length) {
  claim chord_reaches(fan, diameter, length) == (length * trillion <= diameter * fan.half_sine)

  // The true sine is between the table's and the next trillionth, and no length falls in that gap.
  if length * trillion <= diameter * fan.half_sine {
    reaches_a_smaller_share(fan, trillion, fan.half_sine, diameter, length)
  } else if chord_reaches(fan, diameter, length) {
    no_length_is_in_doubt(fan, diameter, length)
    reaches_a_smaller_share(fan, diameter, length, trillion, fan.half_sine + 1)
  }
}

proof fn no_length_is_in_doubt(fan: Fan, diameter: Diameter, length: Length) {
  claim not (diameter * fan.half_sine < length * trillion < diameter * (fan.half_sine + 1))
}
