All lengths are in millimeters.
Stair        quarter turn with wedges, 900 wide
Total rise   720 between the finished floors
Steps        4, of 180
Wedges       3, 277 deep, 50 at the narrow end
Floor space  1026 x 986, in 3000 x 2600
Headroom     all of the stair is below the opening

STEPS
Level is from the finished lower floor to the finished step.
Seat is from the lower subfloor to the bare wood below the step.
Step  Tread        Height  Level  Seat
1     wedge           180    180   165
2     wedge           180    360   345
3     wedge           180    540   525
4     upper floor     180    720   715

WEDGE BOARDS
These stand level along the two sides of the turn, and are numbered from the bottom up.
Measure From and To from a board's lower end, on the face that's at the side of the stair.
The inner ones are short, and can be cut as the faces of a post.
Board    Step  From    To  Seat
Outer 1     1     0   575   165
Outer 1     2   575   946   345
Outer 2     2     0   463   345
Outer 2     3   463  1026   525
Inner 1     1     0    46   165
Inner 2     1     0    18   165
Inner 2     2    18    82   345
Inner 2     3    82   126   525

YOUR SEATS
Off is your seat less the sheet's. Height is your step, with the finishes on.
Step  Seat  Off  Height
1      165    0     180
2      345    0     180
3      525    0     180
4      715    0     180
Assumed, so check against your plan: --shape quarter-wedges --below 0
Your seats pass.
