# Notes

## Open questions
- **Should a stair be refused if its walking line leaves the treads?** The inner side turns a square
  corner, so the arc passes inside that corner once the gap is over about 1.2 times `--stair-width`.
  That takes a very narrow stair or a very large `--narrow-end`. Here it's still offered.
- **Should the side view show a wedge at its depth, or at the length of its arc?** Here it's the
  depth, so that it measures what the Wedges line says. The arc is about 1% longer.

## Rules that must always hold
1. The step heights add up exactly to the total rise.
2. Once the finishes are on, no two steps differ in height by more than a millimeter, including the
   first and the last.
3. I'm never offered a stair that breaks a limit that I gave: step height, step depth, the space or
   headroom.
4. When there's no stair, I'm told which limit was broken.
5. The stair only turns if it must, and I'm not refused while a stair of a known shape would fit.
6. A board that's cut to the marks carries the steps where the drawings show them.
7. I'm never offered a wedge that breaks my depth limits on the walking line.
8. On each side of the stair, every wedge has a seat or is named as having none, and never both.

## Other rules
- `--height` is from subfloor to subfloor. The total rise is that, plus the upper floor's finish,
  less the lower floor's.
- The space and the opening are rectangles that share the corner where the stair arrives.
- The space is the floor that the stair itself may cover, with no room kept for stepping off it.
- The turn's frame is only sketched.
- A cut board is judged to the nearest millimeter.
- Of a shape's layouts that fit, it takes the one whose rise is nearest 175 mm and whose two rises
  and a going are nearest 630, rounding each down and adding the two differences. A tie goes to
  fewer wedges, then to flights of more even length, then to fewer steps, and then to the lower turn.
- A shape's nearest miss is the layout at `--min-going` that breaks the fewest limits, and then by
  the fewest millimeters in all.
- A stair has at most 100 steps, and no length that's entered is above 100 m.
- The last step is onto the upper floor. Its riser is fixed to the opening's edge.
- Headroom is measured straight up from the line of the nosings, or from a landing, to the ceiling
  outside the opening. That line carries on down to the floor or the landing, one going in front of
  a flight's first step, or at the landing's far side if that's nearer. Nothing above the upper
  floor is checked.
- A measurement that isn't whole is rounded against the stair, so it never hides a broken limit.
- A landing is as deep as the stair is wide. `--min-going` applies to it, but `--max-going` doesn't.
- A quarter turn has three wedges of 30°, or four of 22.5°. Their nosings aim at the pivot, and each
  end of one is placed at the nearest millimeter along its side.
- The walking line follows the middle of each flight, and rounds the wedges as an arc about the
  pivot. Its radius is half of `--stair-width`, plus the gap from the pivot to the inner side. The
  plan draws it as the UP line, marks the pivot and gives the radius.
- A wedge's depth is that arc's chord across its exact angle. It's held to `--min-going` and
  `--max-going`, and is rounded down on the Wedges line.
- The gap is the smallest whole one that makes the wedges as deep as the straight treads, and keeps
  `--narrow-end` between their placed inner ends. That's 50 mm unless it's given.
- A step has to be higher than `--tread` is thick.
- The upper flight's boards stand on the turn's frame, which has to carry on below their feet.
- A wedge board stops at the lower subfloor, even if that leaves less than `--throat` below a seat.
- Each part of a wedge board carries the highest wedge whose riser has crossed it. So a wedge can
  have no seat on the inner side, if the risers are set back by more than its narrow end, or if it
  comes to a point. A stair that's only a millimeter or two wide can lose outer seats too, since
  rounding turns its nosings. Either stair is still offered.
- The wedges with no seat on a side are listed from the bottom up, straight after the WEDGE BOARDS
  table and on `boards.svg`. The outer side's line comes first, and a side that has none has no line.
- A flight's board is sized by rounding up, which can add a millimeter to a size that's exactly whole.
- A run that fails or is killed while saving can leave empty sheets, but never those of two stairs.
  Runs that save to the same folder take turns.
- A refusal touches no file and makes no folder. With `--out`, it ends by saying that any sheets in
  that folder are from an earlier run.
