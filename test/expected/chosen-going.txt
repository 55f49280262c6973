All lengths are in millimeters.
Stair        half turn with a landing, 900 wide
Total rise   2705 between the finished floors
Steps        14, of 193 to 194
Going        300
Landing      900 x 1800
Floor space  2740 x 1800, in 3000 x 2600
Headroom     2267 at the least, and the limit is 2000

STEPS
Level is from the finished lower floor to the finished step.
Seat is from the lower subfloor to the bare wood below the step.
Step  Tread        Height  Level  Seat
1     straight        193    193   178
2     straight        193    386   371
3     straight        194    580   565
4     straight        193    773   758
5     straight        193    966   951
6     straight        193   1159  1144
7     landing         194   1353  1338
8     straight        193   1546  1531
9     straight        193   1739  1724
10    straight        193   1932  1917
11    straight        193   2125  2110
12    straight        194   2319  2304
13    straight        193   2512  2497
14    upper floor     193   2705  2700

SIDE BOARDS
Lower flight: two boards of at least 2133 x 254, standing on the lower subfloor.
Measure Along from the board's lower end, and In from its top edge. Join the marks in order.
Run and Height are level and plumb from the toe, for checking the board once it's cut.
Mark     Along     In   Run  Height
toe        0.0  150.1     0       0
tip 1     96.4    0.5     0     178
back 1   348.6  162.9   300     178
tip 2    453.1    0.7   300     371
back 2   705.3  163.1   600     371
tip 3    810.4    0.0   600     565
back 3  1062.6  162.4   900     565
tip 4   1167.1    0.2   900     758
back 4  1419.3  162.6  1200     758
tip 5   1523.8    0.4  1200     951
back 5  1776.0  162.8  1500     951
tip 6   1880.5    0.5  1500    1144
back 6  2132.7  163.0  1800    1144
head    2074.1  254.0  1800    1036
heel     161.3  254.0   192       0

SIDE BOARDS
Upper flight: two boards of at least 2141 x 254, standing on the turn's frame.
Measure Along from the board's lower end, and In from its top edge. Join the marks in order.
Run and Height are level and plumb from the toe, for checking the board once it's cut.
Mark      Along     In   Run  Height
toe         0.0  162.4     0       0
tip 8     104.5    0.1     0     193
back 8    356.7  162.6   300     193
tip 9     461.2    0.3   300     386
back 9    713.4  162.7   600     386
tip 10    817.9    0.5   600     579
back 10  1070.2  162.9   900     579
tip 11   1174.7    0.7   900     772
back 11  1426.9  163.1  1200     772
tip 12   1531.9    0.0  1200     966
back 12  1784.1  162.4  1500     966
tip 13   1888.6    0.2  1500    1159
back 13  2140.9  162.6  1800    1159
head     2082.0  254.0  1800    1050
heel      142.3  254.0   169       0
