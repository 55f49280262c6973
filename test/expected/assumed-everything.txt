All lengths are in millimeters.
Stair        half turn with wedges, 900 wide
Total rise   2705 between the finished floors
Steps        14, of 193 to 194
Going        244
Wedges       8, 244 deep, 73 to 103 at the narrow end
Floor space  1848 x 2152, in 1850 x 2200
Headroom     all of the stair is below the opening

STEPS
Level is from the finished lower floor to the finished step.
Seat is from the lower subfloor to the bare wood below the step.
Step  Tread        Height  Level  Seat
1     straight        193    193   178
2     straight        193    386   371
3     wedge           194    580   565
4     wedge           193    773   758
5     wedge           193    966   951
6     wedge           193   1159  1144
7     wedge           194   1353  1338
8     wedge           193   1546  1531
9     wedge           193   1739  1724
10    wedge           193   1932  1917
11    straight        193   2125  2110
12    straight        194   2319  2304
13    straight        193   2512  2497
14    upper floor     193   2705  2700

SIDE BOARDS
Lower flight: two boards of at least 613 x 242, standing on the lower subfloor.
Measure Along from the board's lower end, and In from its top edge. Join the marks in order.
Run and Height are level and plumb from the toe, for checking the board once it's cut.
Mark    Along     In  Run  Height
toe       0.0  139.5    0       0
tip 1   110.5    0.0    0     178
back 1  301.8  151.5  244     178
tip 2   421.6    0.2  244     371
back 2  612.9  151.6  488     371
head    541.3  242.0  488     256
heel    129.4  242.0  165       0

SIDE BOARDS
Upper flight: two boards of at least 934 x 243, standing on the turn's frame.
Measure Along from the board's lower end, and In from its top edge. Join the marks in order.
Run and Height are level and plumb from the toe, for checking the board once it's cut.
Mark     Along     In  Run  Height
toe        0.0  151.9    0       0
tip 11   119.8    0.6    0     193
back 11  311.1  152.1  244     193
tip 12   431.5    0.0  244     387
back 12  622.8  151.5  488     387
tip 13   742.6    0.2  488     580
back 13  933.9  151.6  732     580
head     861.6  243.0  732     463
heel     115.0  243.0  147       0

WEDGE BOARDS
These stand level along the two sides of the turn, and are numbered from the bottom up.
Measure From and To from a board's lower end, on the face that's at the side of the stair.
The inner ones are short, and can be cut as the faces of a post.
Board    Step  From    To  Seat
Outer 1     3     0   449   565
Outer 1     4   449  1036   758
Outer 2     4     0    57   758
Outer 2     5    57   673   951
Outer 2     6   673  1116  1144
Outer 2     7  1116  1565  1338
Outer 2     8  1565  2152  1531
Outer 3     8     0    57  1531
Outer 3     9    57   673  1724
Outer 3    10   673  1116  1917
Inner 1     3     0    76   565
Inner 1     4    76   136   758
Inner 2     4     0    57   758
Inner 2     5    57   146   951
Inner 2     6   146   216  1144
Inner 2     7   216   292  1338
Inner 2     8   292   352  1531
Inner 3     8     0    57  1531
Inner 3     9    57   146  1724
Inner 3    10   146   216  1917

YOUR SEATS
Off is your seat less the sheet's. Height is your step, with the finishes on.
Step  Seat  Off  Height
1      178    0     193
2      371    0     193
3      565    0     194
4      758    0     193
5      951    0     193
6     1144    0     193
7     1338    0     194
8     1531    0     193
9     1724    0     193
10    1917    0     193
11    2110    0     193
12    2304    0     194
13    2497    0     193
14    2700    0     193
Assumed, so check against your plan: --shape half-wedges --going 244 --below 2 --wedges 4
Your seats pass.
