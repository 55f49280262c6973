All lengths are in millimeters.
Stair        quarter turn with a landing, 900 wide
Total rise   2700 between the finished floors
Steps        15, of 180
Going        270
Landing      900 x 900
Floor space  2790 x 2520, in 3000 x 2600
Headroom     2056 at the least, and the limit is 2000

STEPS
Level is from the finished lower floor to the finished step.
Seat is from the lower subfloor to the bare wood below the step.
Step  Tread        Height  Level  Seat
1     straight        180    180   180
2     straight        180    360   360
3     straight        180    540   540
4     straight        180    720   720
5     straight        180    900   900
6     straight        180   1080  1080
7     landing         180   1260  1260
8     straight        180   1440  1440
9     straight        180   1620  1620
10    straight        180   1800  1800
11    straight        180   1980  1980
12    straight        180   2160  2160
13    straight        180   2340  2340
14    straight        180   2520  2520
15    upper floor     180   2700  2700

SIDE BOARDS
Lower flight: two boards of at least 1947 x 240, standing on the lower subfloor.
Measure Along from the board's lower end, and In from its top edge. Join the marks in order.
Run and Height are level and plumb from the toe, for checking the board once it's cut.
Mark     Along     In   Run  Height
toe        0.0  149.8     0       0
tip 1     99.8    0.0     0     180
back 1   324.5  149.8   270     180
tip 2    424.3    0.0   270     360
back 2   649.0  149.8   540     360
tip 3    748.8    0.0   540     540
back 3   973.5  149.8   810     540
tip 4   1073.3    0.0   810     720
back 4  1298.0  149.8  1080     720
tip 5   1397.8    0.0  1080     900
back 5  1622.5  149.8  1350     900
tip 6   1722.3    0.0  1350    1080
back 6  1947.0  149.8  1620    1080
head    1886.8  240.0  1620     972
heel     135.3  240.0   163       0

SIDE BOARDS
Upper flight: two boards of at least 2272 x 240, standing on the turn's frame.
Measure Along from the board's lower end, and In from its top edge. Join the marks in order.
Run and Height are level and plumb from the toe, for checking the board once it's cut.
Mark      Along     In   Run  Height
toe         0.0  149.8     0       0
tip 8      99.8    0.0     0     180
back 8    324.5  149.8   270     180
tip 9     424.3    0.0   270     360
back 9    649.0  149.8   540     360
tip 10    748.8    0.0   540     540
back 10   973.5  149.8   810     540
tip 11   1073.3    0.0   810     720
back 11  1298.0  149.8  1080     720
tip 12   1397.8    0.0  1080     900
back 12  1622.5  149.8  1350     900
tip 13   1722.3    0.0  1350    1080
back 13  1947.0  149.8  1620    1080
tip 14   2046.8    0.0  1620    1260
back 14  2271.5  149.8  1890    1260
head     2211.3  240.0  1890    1152
heel      135.3  240.0   163       0
