All lengths are in millimeters.
Stair        quarter turn with wedges, 900 wide
Total rise   2705 between the finished floors
Steps        14, of 193 to 194
Going        244
Wedges       4, 244 deep, 73 to 103 at the narrow end
Floor space  2824 x 1564, in 3000 x 2600
Headroom     all of the stair is below the opening

STEPS
Level is from the finished lower floor to the finished step.
Seat is from the lower subfloor to the bare wood below the step.
Step  Tread        Height  Level  Seat
1     straight        193    193   178
2     straight        193    386   371
3     wedge           194    580   565
4     wedge           193    773   758
5     wedge           193    966   951
6     wedge           193   1159  1144
7     straight        194   1353  1338
8     straight        193   1546  1531
9     straight        193   1739  1724
10    straight        193   1932  1917
11    straight        193   2125  2110
12    straight        194   2319  2304
13    straight        193   2512  2497
14    upper floor     193   2705  2700

SIDE BOARDS
Lower flight: two boards of at least 613 x 242, standing on the lower subfloor.
Measure Along from the board's lower end, and In from its top edge. Join the marks in order.
Run and Height are level and plumb from the toe, for checking the board once it's cut.
Mark    Along     In  Run  Height
toe       0.0  139.5    0       0
tip 1   110.5    0.0    0     178
back 1  301.8  151.5  244     178
tip 2   421.6    0.2  244     371
back 2  612.9  151.6  488     371
head    541.3  242.0  488     256
heel    129.4  242.0  165       0

SIDE BOARDS
Upper flight: two boards of at least 2179 x 243, standing on the turn's frame.
Measure Along from the board's lower end, and In from its top edge. Join the marks in order.
Run and Height are level and plumb from the toe, for checking the board once it's cut.
Mark      Along     In   Run  Height
toe         0.0  152.1     0       0
tip 7     120.4    0.0     0     194
back 7    311.7  151.5   244     194
tip 8     431.5    0.2   244     387
back 8    622.8  151.6   488     387
tip 9     742.6    0.3   488     580
back 9    933.9  151.8   732     580
tip 10   1053.7    0.5   732     773
back 10  1245.0  152.0   976     773
tip 11   1364.8    0.7   976     966
back 11  1556.1  152.1  1220     966
tip 12   1676.6    0.1  1220    1160
back 12  1867.9  151.5  1464    1160
tip 13   1987.7    0.2  1464    1353
back 13  2179.0  151.7  1708    1353
head     2106.7  243.0  1708    1237
heel      114.8  243.0   146       0

WEDGE BOARDS
These stand level along the two sides of the turn, and are numbered from the bottom up.
Measure From and To from a board's lower end, on the face that's at the side of the stair.
The inner ones are short, and can be cut as the faces of a post.
Board    Step  From    To  Seat
Outer 1     3     0   449   565
Outer 1     4   449  1036   758
Outer 2     4     0    57   758
Outer 2     5    57   673   951
Outer 2     6   673  1116  1144
Inner 1     3     0    76   565
Inner 1     4    76   136   758
Inner 2     4     0    57   758
Inner 2     5    57   146   951
Inner 2     6   146   216  1144
