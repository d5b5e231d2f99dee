test "only a target that the search settled is called shortest" {
  expect target_text(:shortest([0])) == "Target: 1 move, the shortest possible."
  expect target_text(:best_known([0, 0, 0], 2))
    == "Target: 3 moves, the best known. The search reached its limit after ruling out fewer than 2 moves."
  expect not target_text(each(Target.unknown(2), Target.impossible)).contains("shortest")
}

test "an answer is scored against the target" {
  expect score_text(:shortest([0, 0]), 2) == "Solved in 2 moves, the shortest possible!"
  expect score_text(:shortest([0, 0]), 3) == "Solved in 3 moves. The target is 2."

  unsettled = Target.best_known([0, 0, 0, 0], 2)
  expect score_text(unsettled, 2) == "Solved in 2 moves, the shortest possible!"
  expect score_text(unsettled, 3) == "Solved in 3 moves, which beats the target of 4!"
  expect score_text(unsettled, 4) == "Solved in 4 moves, which matches the best known!"
  expect score_text(:unknown(2), 3) == "Solved in 3 moves, where the search found no answer!"
}
