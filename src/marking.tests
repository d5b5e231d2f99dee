import ./helpers { ring }

fn line_for(goal: Str, submission: Submission, limit: Limit? = none) -> Text {
  judge(Exercise.parse(ring(goal)), submission, limit).line("ann")
}

fn rotations(count: Size) -> Submission { :answer(List.filled(count, 0)) }

test "each result has its line, with numbers in plain digits" {
  goal = "c d ? ? ? ? ? b"
  expect line_for(goal, rotations(2)) == "ann,shortest,2,2,3,3"
  expect line_for(goal, rotations(1002)) == "ann,solved,1002,2,3,3"
  expect line_for(goal, rotations(3)) == "ann,unsolved,3,2,0,3"
  expect line_for(goal, rotations(1)) == "ann,unsolved,1,2,0,3"
  expect line_for(goal, :invalid("it isn't UTF-8")) == "ann,invalid,,2,,3"
  expect line_for(goal, :missing) == "ann,missing,,2,,3"
}

test "a puzzle that can't be solved has no target, but its bytes are counted" {
  expect line_for("a b d c ? ? ? .", rotations(0)) == "ann,unsolved,0,,2,5"
}

test "shortest goes by what the search ruled out, and not by the target" {
  solution = "solution {"rotate x 1;".repeat(5)}"
  expect line_for("f g h a b c d e\n{solution}", rotations(5), 3) == "ann,solved,5,5,8,8"
  expect line_for("e f g h ? ? ? ?", rotations(4), 3) == "ann,shortest,4,,4,4"
}
