# Reviews

## 2027-01-08, at e53cd5c
**No bug found.**

### What I tried
- 12,000 random jobs of a house's size, with and without choices and `--clear-floor`, against a
  separate model that tries every layout at every going up to 2000. They agreed on whether there's a
  stair, and on which. For the 5,433 offers, so did the levels, the headroom, the clear floor and its
  dimension, the plan's nosings in both hands, the wedges' seats and the verdict on shuffled or
  wrong `--seats`. The flights' marks kept their cuts and their throat.
- 12,000 jobs with sizes from 1 mm to 100 m. None panicked, and the slowest took half a second. In
  51 of them, and in none of a house's size, part of `boards.svg` ran outside its border.
- The edges of `--clear-floor`, odd ways to write a number, and eight sheets by eye.
- Saving through a linked folder, to a sheet that's a link or a folder, and from three runs at once,
  and printing to a full disk. Each saved one stair's sheets, or exited with 3 and said why.
- The gaps that NOTES.md names. I didn't try a kill or a power cut.

### For the owner to decide
Each follows a ticket or NOTES.md, but could mislead someone. Add the options to README.md's first
command. SEATS is `165,345,525,705,885,1065,1245,1425,1605,1785,1966,2147,2328,2509`.

1. **Seats can pass on a shape that the student didn't draw.** A student's quarter landing has
   `--going 270 --below 6 --seats SEATS`, and 2041 of headroom. With `--headroom 2100`, the program
   moves on to a half turn, prints "Your seats pass." and exits with 0. Only the summary shows the
   change. Should `--seats` need `--shape`, or the verdict name the plan that it judged?
2. **A student's good stair can be refused by a millimeter.** Give the same choices and seats, with
   `--shape quarter-landing --headroom 2041`. Their stair keeps every limit, since its shorter steps
   come first. The program refuses with "headroom of 2040", which is from its own way of sharing the
   odd millimeters. The ticket says that seats aren't judged after a refusal, but rules 5 and 10 in
   NOTES.md read as if this would pass.
3. **Clear floor can be under a low ceiling.** `--height 2100 --length 4000 --clear-floor 900` gives
   "Clear floor  1480" and "all of the stair is below the opening". Only its first 480 is below the
   opening. The rest has a ceiling of 1835, where `--headroom` is 2000.
4. **A sliver counts as a seat.** `--shape quarter-wedges --wedges 3 --stair-width 1000
   --narrow-end 20` leaves step 7 an inner seat that's 7 long, and no line asks for other support.
   Should there be a shortest seat?
5. **Clear floor can buy treads that are too deep to walk.** Without `--max-going`, `--length 5000
   --opening-length 5000 --steps 14 --below 5 --clear-floor 1200` offers a going of 580 to a rise of
   193, with no warning.
6. **A refusal can name a limit that isn't the obstacle.** This is NOTES.md's open question.
   `--shape half-landing --clear-floor 1016 --length 2890` names only `--clear-floor`, though a
   space that's 2 longer would do.
7. **Wedges are refused when `--going` equals `--max-going`.** `--shape quarter-wedges --going 250
   --max-going 250` says "a step 251 deep", since a wedge is always a little deeper than the going.
   So a class with one fixed depth can never have wedges.
