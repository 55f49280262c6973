# Notes

## Open questions
- **Is the floor-to-floor height measured before or after the finishes?** The spec lists the
  finishes separately, so `--height` is from subfloor to subfloor, and the total rise is that, plus
  the upper floor's finish, less the lower floor's. With both finishes left at 0, the two agree.
- **Where is the opening?** The spec doesn't say. Here the space and the opening are rectangles
  that share a corner, and the stair arrives in that corner.
- **Does the space include room to step off the stair?** Here it doesn't. It's the floor that the
  stair itself may cover.
- **Where does the class measure a wedge's depth?** Here it's in a straight line from the middle of
  its nosing to the middle of the next.

## Rules that must always hold
1. The step heights add up exactly to the total rise.
2. Once the finishes are on, no two steps differ in height by more than a millimeter, including the
   first and the last.
3. I'm never offered a stair that breaks a limit that I gave: step height, step depth, the space or
   headroom.
4. When there's no stair, I'm told which limit was broken.
5. The stair only turns if it must, and I'm not refused while a stair of a known shape would fit.
6. A board that's cut to the marks carries the steps where the drawings show them.
