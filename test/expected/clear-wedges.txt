All lengths are in millimeters.
Stair        quarter turn with wedges, 900 wide
Total rise   2705 between the finished floors
Steps        15, of 180 to 181
Going        270
Wedges       3, 277 deep, 50 at the narrow end
Floor space  2916 x 2066, in 3000 x 2600
Clear floor  534 in front of step 1, and the limit is 400
Headroom     2344 at the least, and the limit is 2000

STEPS
Level is from the finished lower floor to the finished step.
Seat is from the lower subfloor to the bare wood below the step.
Step  Tread        Height  Level  Seat
1     straight        180    180   165
2     straight        181    361   346
3     straight        180    541   526
4     straight        180    721   706
5     wedge           181    902   887
6     wedge           180   1082  1067
7     wedge           180   1262  1247
8     straight        181   1443  1428
9     straight        180   1623  1608
10    straight        180   1803  1788
11    straight        181   1984  1969
12    straight        180   2164  2149
13    straight        180   2344  2329
14    straight        181   2525  2510
15    upper floor     180   2705  2700

SIDE BOARDS
Lower flight: two boards of at least 1291 x 241, standing on the lower subfloor.
Measure Along from the board's lower end, and In from its top edge. Join the marks in order.
Run and Height are level and plumb from the toe, for checking the board once it's cut.
Mark     Along     In   Run  Height
toe        0.0  137.8     0       0
tip 1     91.6    0.6     0     165
back 1   316.2  150.5   270     165
tip 2    416.7    0.0   270     346
back 2   641.2  150.0   540     346
tip 3    741.2    0.3   540     526
back 3   965.7  150.2   810     526
tip 4   1065.7    0.6   810     706
back 4  1290.2  150.5  1080     706
head    1229.8  241.0  1080     597
heel     154.6  241.0   186       0

SIDE BOARDS
Upper flight: two boards of at least 2274 x 241, standing on the turn's frame.
Measure Along from the board's lower end, and In from its top edge. Join the marks in order.
Run and Height are level and plumb from the toe, for checking the board once it's cut.
Mark      Along     In   Run  Height
toe         0.0  150.5     0       0
tip 8     100.5    0.0     0     181
back 8    325.1  150.0   270     181
tip 9     425.0    0.3   270     361
back 9    649.6  150.2   540     361
tip 10    749.5    0.6   540     541
back 10   974.1  150.5   810     541
tip 11   1074.6    0.0   810     722
back 11  1299.1  150.0  1080     722
tip 12   1399.1    0.3  1080     902
back 12  1623.6  150.2  1350     902
tip 13   1723.6    0.6  1350    1082
back 13  1948.1  150.5  1620    1082
tip 14   2048.6    0.0  1620    1263
back 14  2273.2  150.0  1890    1263
head     2212.4  241.0  1890    1154
heel      135.5  241.0   163       0

WEDGE BOARDS
These stand level along the two sides of the turn, and are numbered from the bottom up.
Measure From and To from a board's lower end, on the face that's at the side of the stair.
The inner ones are short, and can be cut as the faces of a post.
Board    Step  From    To  Seat
Outer 1     5     0   575   887
Outer 1     6   575   946  1067
Outer 2     6     0   463  1067
Outer 2     7   463  1026  1247
Inner 1     5     0    46   887
Inner 2     5     0    18   887
Inner 2     6    18    82  1067
Inner 2     7    82   126  1247
