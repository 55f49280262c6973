All lengths are in millimeters.
Stair        straight stair, 900 wide
Total rise   2705 between the finished floors
Steps        15, of 180 to 181
Going        261
Floor space  3694 x 900, in 4600 x 2600
Clear floor  906 in front of step 1, and the limit is 900
Headroom     2189 at the least, and the limit is 2000

STEPS
Level is from the finished lower floor to the finished step.
Seat is from the lower subfloor to the bare wood below the step.
Step  Tread        Height  Level  Seat
1     straight        180    180   165
2     straight        181    361   346
3     straight        180    541   526
4     straight        180    721   706
5     straight        181    902   887
6     straight        180   1082  1067
7     straight        180   1262  1247
8     straight        181   1443  1428
9     straight        180   1623  1608
10    straight        180   1803  1788
11    straight        181   1984  1969
12    straight        180   2164  2149
13    straight        180   2344  2329
14    straight        181   2525  2510
15    upper floor     180   2705  2700

SIDE BOARDS
Flight: two boards of at least 4434 x 239, standing on the lower subfloor.
Measure Along from the board's lower end, and In from its top edge. Join the marks in order.
Run and Height are level and plumb from the toe, for checking the board once it's cut.
Mark      Along     In   Run  Height
toe         0.0  136.3     0       0
tip 1      93.8    0.5     0     165
back 1    308.5  148.9   261     165
tip 2     411.4    0.0   261     346
back 2    626.1  148.4   522     346
tip 3     728.5    0.3   522     526
back 3    943.2  148.6   783     526
tip 4    1045.5    0.5   783     706
back 4   1260.2  148.9  1044     706
tip 5    1363.1    0.0  1044     887
back 5   1577.9  148.4  1305     887
tip 6    1680.2    0.3  1305    1067
back 6   1894.9  148.6  1566    1067
tip 7    1997.2    0.5  1566    1247
back 7   2212.0  148.9  1827    1247
tip 8    2314.9    0.0  1827    1428
back 8   2529.6  148.4  2088    1428
tip 9    2631.9    0.3  2088    1608
back 9   2846.6  148.6  2349    1608
tip 10   2949.0    0.5  2349    1788
back 10  3163.7  148.9  2610    1788
tip 11   3266.6    0.0  2610    1969
back 11  3481.3  148.4  2871    1969
tip 12   3583.6    0.3  2871    2149
back 12  3798.4  148.6  3132    2149
tip 13   3900.7    0.5  3132    2329
back 13  4115.4  148.9  3393    2329
tip 14   4218.3    0.0  3393    2510
back 14  4433.0  148.4  3654    2510
head     4370.4  239.0  3654    2400
heel      148.6  239.0   181       0
