# Staircase layout sheets

Works out a straight or turning stair for an opening. It prints the step heights and the running
measurements for the notched side boards, and draws the plan, the side view and the boards.

    stet build
    tmp/main --height 2700 --floor-depth 250 --stair-width 900 \
      --length 3000 --width 2600 --opening-length 3000 --opening-width 2200 \
      --min-riser 150 --max-riser 200 --min-going 240 --max-going 320 --headroom 2000 \
      --lower-finish 15 --upper-finish 20 --tread 30 --riser-board 15 --nosing 25 \
      --out tmp/sheets

That finds a quarter turn with a landing and 15 steps. It saves `plan.svg`, `side.svg` and
`boards.svg`, which are to scale on A3, and the printed text as `marks.txt`. Without `--out`, it only
prints. `--help` lists every option.

## What to enter
Every length is in whole millimeters. A *riser* is a step's height, and a *going* is its depth from
nosing to nosing. `--height` is from subfloor to subfloor, before the finishes.

The space and the ceiling opening are measured from the corner where the stair arrives:

         corner                                  --length
            +---------------------------+--------+----+
     up <-- |        upper flight       |  turn  | :  |
            +---------------------------+--------+ :  |
            |                           | lower  | :  |
            |. . . the opening's edge . | flight |.:  |
            |                           +--------+    |
    --width +-----------------------------------------+

It takes the first shape that fits: `straight`, `quarter-landing`, `half-landing`, `quarter-wedges`
or `half-wedges`. `--shape` asks for one of them, and `--turn right` mirrors the plan.

If nothing fits, it saves nothing, and names the limits that each shape's nearest miss broke. Adding
`--shape straight` to the command above gives:

    stairs: no stair keeps every limit. These came nearest:
      straight stair, 14 steps: a length of 3160 is above --length 3000

It exits with 0 for a stair, 1 for none, 2 for a wrong option, and 3 if the output couldn't be
written.

## How sure it is
**Proved,** for every job:
- The step heights add up exactly to the total rise, and differ by at most a millimeter.
- They still differ by at most a millimeter when they're worked out from the bare seats, with each
  floor's and tread's finish laid on top.

**Checked on every run,** by a check that's proved to let nothing through: the stair that's offered
keeps the limits on step height and depth, its treads are inside the space, and it has its headroom
at every point along both sides of the line of its nosings. Placing those treads and that line is
only tested.

**Only tested:**
- The search finds the first shape that fits, and its most comfortable layout. It's compared with
  trying every layout.
- A refusal names the right limits and figures.
- No point between the two sides has less headroom.
- The marks on the boards. On a flight, the printed marks put each seat within 0.71 mm of its place.
- The drawings and the printed tables.

It checks a layout, and not the strength of the wood or a building code.
