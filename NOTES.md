# Notes

## Open questions
- **Is the floor-to-floor height measured before or after the finishes?** The spec lists the
  finishes separately, so `--height` is from subfloor to subfloor, and the total rise is that, plus
  the upper floor's finish, less the lower floor's. With both finishes left at 0, the two agree.
- **Where is the opening?** The spec doesn't say. Here the space and the opening are rectangles
  that share a corner, and the stair arrives in that corner.
- **Does the space include room to step off the stair?** Here it doesn't. It's the floor that the
  stair itself may cover. So a turning stair's first step can face the very edge of the space, and
  couldn't be reached if that's a wall. The alternative is to keep a stair's width clear there.
- **Where does the class measure a wedge's depth?** Here it's in a straight line from the middle of
  its nosing to the middle of the next, and its narrow end is measured at the inner side. Measured
  square to the nosing, one of four wedges that are 250 and 50 here is only 177 and 35.
- **Should a stair be refused if a wedge has no seat on the inner side?** Here it's offered, with no
  warning. In README.md's example, `--shape half-wedges --narrow-end 15` leaves four of six with none.
- **Should the sheets give the turn's frame?** Here they only sketch it. The wedge boards end where
  the upper flight's boards begin, so something else has to carry those.
- **Should a refusal clear an earlier run's sheets?** Here it leaves them as they were, so `--out`
  can hold a stair that breaks the limits just given.
- **Is a cut board judged to the nearest millimeter?** Here it is. Along and In are in tenths, so two
  steps that are cut exactly to them measure within 1 mm, though they can differ by up to 1.3.

## Rules that must always hold
1. The step heights add up exactly to the total rise.
2. Once the finishes are on, no two steps differ in height by more than a millimeter, including the
   first and the last.
3. I'm never offered a stair that breaks a limit that I gave: step height, step depth, the space or
   headroom.
4. When there's no stair, I'm told which limit was broken.
5. The stair only turns if it must, and I'm not refused while a stair of a known shape would fit.
6. A board that's cut to the marks carries the steps where the drawings show them.

## Other rules
- Of a shape's layouts that fit, it takes the one whose rise is nearest 175 mm and whose two rises
  and a going are nearest 630, rounding each down and adding the two differences. A tie goes to
  fewer wedges, then to flights of more even length, then to fewer steps, and then to the lower turn.
- A shape's nearest miss is the layout at `--min-going` that breaks the fewest limits, and then by
  the fewest millimeters in all.
- A stair has at most 100 steps, and no length that's entered is above 100 m.
- The last step is onto the upper floor. Its riser is fixed to the opening's edge.
- Headroom is measured straight up from the line of the nosings, or from a landing, to the ceiling
  outside the opening. That line carries on down to the floor or the landing, one going in front of
  a flight's first step, or at the landing's far side if that's nearer. Nothing above the upper
  floor is checked.
- A measurement that isn't whole is rounded against the stair, so it never hides a broken limit.
- A landing is as deep as the stair is wide. `--min-going` applies to it, but `--max-going` doesn't.
- A quarter turn has three or four wedges. They're never shallower than the straight treads, or
  narrower at the inner side than `--narrow-end`, which is 50 mm unless it's given.
- A step has to be higher than `--tread` is thick.
- The upper flight's boards stand on the turn's frame, which has to carry on below their feet.
- A wedge board stops at the lower subfloor, even if that leaves less than `--throat` below a seat.
- Each part of a wedge board carries the highest wedge whose riser has crossed it. So a wedge can
  have no seat on the inner side, if the risers are set back by more than its narrow end, or if it
  comes to a point.
- A flight's board is sized by rounding up, which can add a millimeter to a size that's exactly whole.
- A run that fails or is killed while saving can leave empty sheets, but never those of two stairs.
  Runs that save to the same folder take turns.
