All lengths are in millimeters.
Stair        quarter turn with wedges, 1000 wide
Total rise   2705 between the finished floors
Steps        15, of 180 to 181
Going        270
Wedges       3, 286 deep, 31 at the narrow end
Floor space  2713 x 2403, in 3000 x 2600
Headroom     2118 at the least, and the limit is 2000

STEPS
Level is from the finished lower floor to the finished step.
Seat is from the lower subfloor to the bare wood below the step.
Step  Tread        Height  Level  Seat
1     straight        180    180   165
2     straight        181    361   346
3     straight        180    541   526
4     straight        180    721   706
5     straight        181    902   887
6     wedge           180   1082  1067
7     wedge           180   1262  1247
8     wedge           181   1443  1428
9     straight        180   1623  1608
10    straight        180   1803  1788
11    straight        181   1984  1969
12    straight        180   2164  2149
13    straight        180   2344  2329
14    straight        181   2525  2510
15    upper floor     180   2705  2700

SIDE BOARDS
Lower flight: two boards of at least 1616 x 241, standing on the lower subfloor.
Measure Along from the board's lower end, and In from its top edge. Join the marks in order.
Run and Height are level and plumb from the toe, for checking the board once it's cut.
Mark     Along     In   Run  Height
toe        0.0  137.8     0       0
tip 1     91.6    0.6     0     165
back 1   316.2  150.5   270     165
tip 2    416.7    0.0   270     346
back 2   641.2  150.0   540     346
tip 3    741.2    0.3   540     526
back 3   965.7  150.2   810     526
tip 4   1065.7    0.6   810     706
back 4  1290.2  150.5  1080     706
tip 5   1390.8    0.0  1080     887
back 5  1615.3  150.0  1350     887
head    1554.5  241.0  1350     778
heel     154.6  241.0   186       0

SIDE BOARDS
Upper flight: two boards of at least 1949 x 241, standing on the turn's frame.
Measure Along from the board's lower end, and In from its top edge. Join the marks in order.
Run and Height are level and plumb from the toe, for checking the board once it's cut.
Mark      Along     In   Run  Height
toe         0.0  150.0     0       0
tip 9     100.0    0.3     0     180
back 9    324.5  150.2   270     180
tip 10    424.5    0.6   270     360
back 10   649.0  150.5   540     360
tip 11    749.5    0.0   540     541
back 11   974.1  150.0   810     541
tip 12   1074.0    0.3   810     721
back 12  1298.6  150.2  1080     721
tip 13   1398.5    0.6  1080     901
back 13  1623.1  150.5  1350     901
tip 14   1723.6    0.0  1350    1082
back 14  1948.1  150.0  1620    1082
head     1887.3  241.0  1620     973
heel      136.3  241.0   164       0

WEDGE BOARDS
These stand level along the two sides of the turn, and are numbered from the bottom up.
Measure From and To from a board's lower end, on the face that's at the side of the stair.
The inner ones are short, and can be cut as the faces of a post.
Board    Step  From    To  Seat
Outer 1     6     0   614  1067
Outer 1     7   614  1013  1247
Outer 2     7     0   491  1247
Outer 2     8   491  1093  1428
Inner 1     6     0    13  1067
Inner 2     6     0    42  1067
Inner 2     7    42    68  1247
Inner 2     8    68    93  1428
