Hint: undo 2 moves. The search can't see the goal from here.
Hint: undo 6 moves. The search can't see the goal from here.
Hint: undo 6 moves. The search can't see the goal from here.
Hint: undo 6 moves. The search can't see the goal from here.
Hint: zip z x. That way, the goal is 7 moves from here.
Hint: undo 2 moves. The search can't see the goal from here.
Hint: undo 2 moves. The search can't see the goal from here.
Hint: zip z x. That way, the goal is 6 moves from here.
Hint: undo 6 moves. The search can't see the goal from here.
Hint: undo 4 moves. The search can't see the goal from here.
Hint: undo 2 moves. The search can't see the goal from here.
Hint: undo 6 moves. The search can't see the goal from here.
Hint: rotate z 3. That way, the goal is 6 moves from here.
Hint: undo 6 moves. The search can't see the goal from here.
Hint: rotate x 1. That way, the goal is 7 moves from here.
Hint: reverse x. That way, the goal is 7 moves from here.
Hint: undo 2 moves. The search can't see the goal from here.
Hint: undo 6 moves. The search can't see the goal from here.
Hint: undo 6 moves. The search can't see the goal from here.
Hint: trade_high x z. That way, the goal is 6 moves from here.
Hint: undo 4 moves. The search can't see the goal from here.
Hint: undo 5 moves. The search can't see the goal from here.
Hint: undo 3 moves. The search can't see the goal from here.
Hint: undo 4 moves. The search can't see the goal from here.
Hint: undo 5 moves. The search can't see the goal from here.
Hint: undo 4 moves. The search can't see the goal from here.
Hint: undo 5 moves. The search can't see the goal from here.
Hint: undo 5 moves. The search can't see the goal from here.
Hint: undo 4 moves. The search can't see the goal from here.
Hint: undo 3 moves. The search can't see the goal from here.
solution rotate x 1; trade_odd y z; trade_middle x z; rotate x 2; trade_high x y; rotate y 2; trade_odd y z; trade_middle y x
solution reverse y; trade_odd x z; reverse x; trade_high x y; trade_middle y z; reverse z; reverse y; rotate x 2
solution rotate z 2; trade_odd y z; trade_odd x y; rotate y 2; trade_high x y; trade_odd x z; reverse y; trade_odd y x
solution rotate x 1; trade_high y z; trade_odd x y; rotate z 1; trade_middle x z; trade_high x y; rotate y 3; reverse z
solution reverse z; trade_odd x y; trade_middle x z; rotate y 1; rotate z 1; trade_high y z; rotate z 3; trade_middle y z
solution rotate y 3; trade_odd y z; trade_high x z; reverse z; trade_high x z; reverse x; trade_high x y; reverse y
solution rotate z 2; trade_odd x z; trade_high y z; rotate x 3; trade_high x y; reverse y; rotate x 2; trade_odd z y
solution reverse z; trade_middle x z; trade_odd x y; rotate y 3; trade_odd x y; trade_middle y z; reverse y; rotate z 2
solution rotate z 2; trade_high x z; reverse y; trade_odd x y; trade_middle y z; reverse x; reverse z; rotate z 1
solution rotate y 1; rotate x 2; trade_high y z; rotate y 1; reverse y; trade_high y z; trade_high x y; reverse y
solution unzip y w; unzip x y; unzip y z; unzip w x; unzip w z; unzip z x; unzip z x; unzip y x
solution unzip y z; unzip w z; unzip z y; unzip x y; unzip y w; unzip x y; unzip y x; unzip y x
solution unzip y x; unzip y z; unzip z w; unzip y z; unzip z y; unzip z x; unzip y w; unzip y w
solution unzip z x; unzip y z; unzip y x; unzip y w; unzip x y; unzip y x; unzip y w; unzip z x
solution unzip y x; unzip z w; unzip y z; unzip y z; unzip z x; unzip x y; unzip y x; unzip w y
solution unzip z y; unzip z w; unzip y z; unzip w y; unzip y w; unzip z y; unzip z w; unzip w x
solution unzip x w; unzip z x; unzip y z; unzip w z; unzip y z; unzip z w; unzip y w; unzip w z
solution unzip y x; unzip y x; unzip y z; unzip x z; unzip z w; unzip x z; unzip y x; unzip w z
solution unzip x w; unzip y w; unzip z w; unzip z x; unzip z x; unzip w x; unzip x w; unzip y z
solution unzip x y; unzip w y; unzip y w; unzip x y; unzip x y; unzip y x; unzip w y; unzip y w
solution blend t x 01011110; left x 2; blend x t 01011000; right x 5; right t 1; left t 3; blend x t 00110000; left x 2
solution copy t x; left x 1; left t 4; blend x t 00100010; right x 2; blend x t 10000110; right x 1; right x 2
solution copy t x; left t 1; copy x t; right x 2; blend x t 10100101; left x 3; blend t x 00111101; copy x t
solution copy t x; right t 5; blend t x 10101000; left x 3; right x 1; left x 2; blend x t 10101011; right x 1
solution left x 1; blend t x 11100111; left x 1; blend t x 01011011; right x 6; blend x t 00111101; right x 1; blend x t 01111100
solution blend t x 10110110; blend t x 00101011; right x 6; blend x t 11011010; left t 4; left x 3; right t 5; blend x t 00100100
solution right x 3; blend t x 00011111; left t 1; left t 3; blend x t 11101100; right x 2; right x 1; blend x t 11111001
solution copy t x; left t 2; blend x t 01111111; right x 1; left t 4; blend x t 10000101; blend t x 01010101; blend x t 11001101
solution blend t x 10111111; left x 1; right t 1; blend x t 01110001; blend t x 10110001; left x 2; left x 1; blend x t 11101110
solution blend t x 01011111; right x 5; blend x t 01011110; right x 5; blend x t 10001100; left t 5; left x 2; blend x t 01000001
No target, since no answer is known. The search reached its limit after ruling out fewer than 9 moves.
No target, since no answer is known. The search reached its limit after ruling out fewer than 9 moves.
No target, since no answer is known. The search reached its limit after ruling out fewer than 8 moves.
No target, since no answer is known. The search reached its limit after ruling out fewer than 9 moves.
No target, since no answer is known. The search reached its limit after ruling out fewer than 5 moves.
No target, since no answer is known. The search reached its limit after ruling out fewer than 6 moves.
