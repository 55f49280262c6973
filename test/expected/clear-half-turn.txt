All lengths are in millimeters.
Stair        half turn with a landing, 900 wide
Total rise   2705 between the finished floors
Steps        14, of 193 to 194
Going        244
Landing      900 x 1800
Floor space  2892 x 1800, in 3000 x 2600
Clear floor  1016 in front of step 1, and the limit is 900
Headroom     all of the stair is below the opening

STEPS
Level is from the finished lower floor to the finished step.
Seat is from the lower subfloor to the bare wood below the step.
Step  Tread        Height  Level  Seat
1     straight        193    193   178
2     straight        193    386   371
3     straight        194    580   565
4     straight        193    773   758
5     landing         193    966   951
6     straight        193   1159  1144
7     straight        194   1353  1338
8     straight        193   1546  1531
9     straight        193   1739  1724
10    straight        193   1932  1917
11    straight        193   2125  2110
12    straight        194   2319  2304
13    straight        193   2512  2497
14    upper floor     193   2705  2700

SIDE BOARDS
Lower flight: two boards of at least 1236 x 243, standing on the lower subfloor.
Measure Along from the board's lower end, and In from its top edge. Join the marks in order.
Run and Height are level and plumb from the toe, for checking the board once it's cut.
Mark     Along     In  Run  Height
toe        0.0  140.0    0       0
tip 1    110.5    0.4    0     178
back 1   301.8  151.9  244     178
tip 2    421.6    0.6  244     371
back 2   612.9  152.1  488     371
tip 3    733.3    0.0  488     565
back 3   924.6  151.5  732     565
tip 4   1044.4    0.2  732     758
back 4  1235.7  151.6  976     758
head    1163.4  243.0  976     641
heel     130.1  243.0  166       0

SIDE BOARDS
Upper flight: two boards of at least 2491 x 243, standing on the turn's frame.
Measure Along from the board's lower end, and In from its top edge. Join the marks in order.
Run and Height are level and plumb from the toe, for checking the board once it's cut.
Mark      Along     In   Run  Height
toe         0.0  151.9     0       0
tip 6     119.8    0.6     0     193
back 6    311.1  152.1   244     193
tip 7     431.5    0.0   244     387
back 7    622.8  151.5   488     387
tip 8     742.6    0.2   488     580
back 8    933.9  151.6   732     580
tip 9    1053.7    0.3   732     773
back 9   1245.0  151.8   976     773
tip 10   1364.8    0.5   976     966
back 10  1556.1  152.0  1220     966
tip 11   1675.9    0.7  1220    1159
back 11  1867.2  152.1  1464    1159
tip 12   1987.7    0.1  1464    1353
back 12  2179.0  151.5  1708    1353
tip 13   2298.8    0.2  1708    1546
back 13  2490.1  151.7  1952    1546
head     2417.8  243.0  1952    1430
heel      115.0  243.0   147       0
