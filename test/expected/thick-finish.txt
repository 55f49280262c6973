All lengths are in millimeters.
Stair        straight stair, 900 wide
Total rise   2935 between the finished floors
Steps        17, of 172 to 173
Going        285
Floor space  4600 x 900, in 5000 x 2600
Headroom     all of the stair is below the opening

STEPS
Level is from the finished lower floor to the finished step.
Seat is from the lower subfloor to the bare wood below the step.
Step  Tread        Height  Level  Seat
1     straight        173    173   158
2     straight        172    345   330
3     straight        173    518   503
4     straight        173    691   676
5     straight        172    863   848
6     straight        173   1036  1021
7     straight        173   1209  1194
8     straight        172   1381  1366
9     straight        173   1554  1539
10    straight        172   1726  1711
11    straight        173   1899  1884
12    straight        173   2072  2057
13    straight        172   2244  2229
14    straight        173   2417  2402
15    straight        173   2590  2575
16    straight        172   2762  2747
17    upper floor     173   2935  2700
Step 16's seat misses the upper floor's edge, 2450 to 2700, and needs other support there.

SIDE BOARDS
Flight: two boards of at least 5324 x 239, standing on the lower subfloor.
Measure Along from the board's lower end, and In from its top edge. Join the marks in order.
Run and Height are level and plumb from the toe, for checking the board once it's cut.
Mark      Along     In   Run  Height
toe         0.0  135.2     0       0
tip 1      81.9    0.1     0     158
back 1    325.6  147.8   285     158
tip 2     414.7    0.7   285     330
back 2    658.5  148.3   570     330
tip 3     748.1    0.4   570     503
back 3    991.9  148.0   855     503
tip 4    1081.5    0.1   855     676
back 4   1325.3  147.7  1140     676
tip 5    1414.4    0.6  1140     848
back 5   1658.2  148.3  1425     848
tip 6    1747.8    0.3  1425    1021
back 6   1991.6  148.0  1710    1021
tip 7    2081.2    0.0  1710    1194
back 7   2325.0  147.7  1995    1194
tip 8    2414.1    0.6  1995    1366
back 8   2657.9  148.2  2280    1366
tip 9    2747.5    0.3  2280    1539
back 9   2991.3  147.9  2565    1539
tip 10   3080.4    0.8  2565    1711
back 10  3324.1  148.5  2850    1711
tip 11   3413.8    0.5  2850    1884
back 11  3657.5  148.2  3135    1884
tip 12   3747.2    0.2  3135    2057
back 12  3990.9  147.9  3420    2057
tip 13   4080.0    0.8  3420    2229
back 13  4323.8  148.4  3705    2229
tip 14   4413.4    0.5  3705    2402
back 14  4657.2  148.1  3990    2402
tip 15   4746.8    0.2  3990    2575
back 15  4990.6  147.8  4275    2575
tip 16   5079.7    0.7  4275    2747
back 16  5323.5  148.4  4560    2747
head     5268.6  239.0  4560    2641
heel      171.3  239.0   200       0
