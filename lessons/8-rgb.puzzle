title Separate three color channels
note Pixels of three bytes don't line up with rows of four.
note But no lane has a color twice, so trades can gather each color in one row.

start x = r0 g0 b0 r1
start y = g1 b1 r2 g2
start z = b2 r3 g3 b3
goal x = r0 r1 r2 r3
goal y = g0 g1 g2 g3
goal z = b0 b1 b2 b3

# A trade is two blends at once.
define trade_odd x y: x = x0 y1 x2 y3; y = y0 x1 y2 x3
define trade_high x y: x = x0 x1 y2 y3; y = y0 y1 x2 x3
define trade_middle x y: x = x0 y1 y2 x3; y = y0 x1 x2 y3
define reverse x: x = x3 x2 x1 x0

allow trade_odd * *
allow trade_high * *
allow trade_middle * *
allow reverse *
allow rotate * *
