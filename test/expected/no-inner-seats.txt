All lengths are in millimeters.
Stair        half turn with wedges, 1000 wide
Total rise   2705 between the finished floors
Steps        15, of 180 to 181
Going        270
Wedges       6, 272 deep, 15 at the narrow end
Floor space  2146 x 2052, in 3000 x 2600
Headroom     2281 at the least, and the limit is 2000

STEPS
Level is from the finished lower floor to the finished step.
Seat is from the lower subfloor to the bare wood below the step.
Step  Tread        Height  Level  Seat
1     straight        180    180   165
2     straight        181    361   346
3     straight        180    541   526
4     straight        180    721   706
5     wedge           181    902   887
6     wedge           180   1082  1067
7     wedge           180   1262  1247
8     wedge           181   1443  1428
9     wedge           180   1623  1608
10    wedge           180   1803  1788
11    straight        181   1984  1969
12    straight        180   2164  2149
13    straight        180   2344  2329
14    straight        181   2525  2510
15    upper floor     180   2705  2700

SIDE BOARDS
Lower flight: two boards of at least 1291 x 241, standing on the lower subfloor.
Measure Along from the board's lower end, and In from its top edge. Join the marks in order.
Run and Height are level and plumb from the toe, for checking the board once it's cut.
Mark     Along     In   Run  Height
toe        0.0  137.8     0       0
tip 1     91.6    0.6     0     165
back 1   316.2  150.5   270     165
tip 2    416.7    0.0   270     346
back 2   641.2  150.0   540     346
tip 3    741.2    0.3   540     526
back 3   965.7  150.2   810     526
tip 4   1065.7    0.6   810     706
back 4  1290.2  150.5  1080     706
head    1229.8  241.0  1080     597
heel     154.6  241.0   186       0

SIDE BOARDS
Upper flight: two boards of at least 1300 x 241, standing on the turn's frame.
Measure Along from the board's lower end, and In from its top edge. Join the marks in order.
Run and Height are level and plumb from the toe, for checking the board once it's cut.
Mark      Along     In   Run  Height
toe         0.0  150.5     0       0
tip 11    100.5    0.0     0     181
back 11   325.1  150.0   270     181
tip 12    425.0    0.3   270     361
back 12   649.6  150.2   540     361
tip 13    749.5    0.6   540     541
back 13   974.1  150.5   810     541
tip 14   1074.6    0.0   810     722
back 14  1299.1  150.0  1080     722
head     1238.3  241.0  1080     613
heel      135.5  241.0   163       0

WEDGE BOARDS
These stand level along the two sides of the turn, and are numbered from the bottom up.
Measure From and To from a board's lower end, on the face that's at the side of the stair.
The inner ones are short, and can be cut as the faces of a post.
Board    Step  From    To  Seat
Outer 1     5     0   598   887
Outer 1     6   598   986  1067
Outer 2     6     0   480  1067
Outer 2     7   480  1066  1247
Outer 2     8  1066  1664  1428
Outer 2     9  1664  2052  1608
Outer 3     9     0   480  1608
Outer 3    10   480  1066  1788
Inner 1     5     0    52   887
Inner 2     5     0    57   887
Inner 2    10    57    66  1788
Steps with no inner seat, which need other support there: 6, 7, 8, 9
Steps with under 25 of inner seat, which need other support there: 10
