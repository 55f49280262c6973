All lengths are in millimeters.
Stair        quarter turn with wedges, 900 wide
Total rise   2705 between the finished floors
Steps        14, of 193 to 194
Going        244
Wedges       4, 244 deep, 73 to 103 at the narrow end
Floor space  2092 x 2296, in 2200 x 2300
Headroom     2245 at the least, and the limit is 2000

STEPS
Level is from the finished lower floor to the finished step.
Seat is from the lower subfloor to the bare wood below the step.
Step  Tread        Height  Level  Seat
1     straight        193    193   178
2     straight        193    386   371
3     straight        194    580   565
4     straight        193    773   758
5     straight        193    966   951
6     wedge           193   1159  1144
7     wedge           194   1353  1338
8     wedge           193   1546  1531
9     wedge           193   1739  1724
10    straight        193   1932  1917
11    straight        193   2125  2110
12    straight        194   2319  2304
13    straight        193   2512  2497
14    upper floor     193   2705  2700

SIDE BOARDS
Lower flight: two boards of at least 1547 x 243, standing on the lower subfloor.
Measure Along from the board's lower end, and In from its top edge. Join the marks in order.
Run and Height are level and plumb from the toe, for checking the board once it's cut.
Mark     Along     In   Run  Height
toe        0.0  140.0     0       0
tip 1    110.5    0.4     0     178
back 1   301.8  151.9   244     178
tip 2    421.6    0.6   244     371
back 2   612.9  152.1   488     371
tip 3    733.3    0.0   488     565
back 3   924.6  151.5   732     565
tip 4   1044.4    0.2   732     758
back 4  1235.7  151.6   976     758
tip 5   1355.5    0.3   976     951
back 5  1546.8  151.8  1220     951
head    1474.6  243.0  1220     835
heel     130.1  243.0   166       0

SIDE BOARDS
Upper flight: two boards of at least 1246 x 243, standing on the turn's frame.
Measure Along from the board's lower end, and In from its top edge. Join the marks in order.
Run and Height are level and plumb from the toe, for checking the board once it's cut.
Mark      Along     In  Run  Height
toe         0.0  151.8    0       0
tip 10    119.8    0.4    0     193
back 10   311.1  151.9  244     193
tip 11    430.9    0.6  244     386
back 11   622.2  152.1  488     386
tip 12    742.6    0.0  488     580
back 12   933.9  151.5  732     580
tip 13   1053.7    0.2  732     773
back 13  1245.0  151.6  976     773
head     1172.7  243.0  976     656
heel      115.2  243.0  147       0

WEDGE BOARDS
These stand level along the two sides of the turn, and are numbered from the bottom up.
Measure From and To from a board's lower end, on the face that's at the side of the stair.
The inner ones are short, and can be cut as the faces of a post.
Board    Step  From    To  Seat
Outer 1     6     0   449  1144
Outer 1     7   449  1036  1338
Outer 2     7     0    57  1338
Outer 2     8    57   673  1531
Outer 2     9   673  1116  1724
Inner 1     6     0    76  1144
Inner 1     7    76   136  1338
Inner 2     7     0    57  1338
Inner 2     8    57   146  1531
Inner 2     9   146   216  1724
