// What a student is told about targets, answers and hints, and what a teacher is warned of.
import ./assign { BadSeed, Shortage }
import ./hint { Hint }
import ./puzzle { Puzzle }
import ./target { Target }
import ./warning { Warning }

pub fn moves(count: Int) -> Text { count.with_noun("move", "moves") }

pub fn target_text(target: Target) -> Text {
  claim result.ends_with("the shortest possible.") == (target is :shortest(_))
  claim result.ends_with("can't reach the goal.") == (target is :impossible) by {
    ends_as(result, "can't reach the goal.")
  }

  claim if target.answer() is some(answer) { result.starts_with("Target: {moves(answer.size)}, ") }

  match target {
    :shortest(answer) => "Target: {moves(answer.size)}, the shortest possible."
    :best_known(answer, at_least) =>
      "Target: {moves(answer.size)}, the best known. {bound(at_least)}"
    :unknown(at_least) => "No target, since no answer is known. {bound(at_least)}"
    :impossible => "No target: these moves can't reach the goal."
  }
}

// Scores an answer that passes.
pub fn score_text(target: Target, length: Size) -> Text {
  claim result.starts_with("Solved in {moves(length)}")
  claim result.ends_with("the shortest possible!") == target.is_shortest(length) by {
    ends_as(result, "the shortest possible!")
  }

  solved = "Solved in {moves(length)}"
  if target.is_shortest(length) { return "{solved}, the shortest possible!" }

  best = target.answer() else return "{solved}, where the search found no answer!"
  if length < best.size { return "{solved}, which beats the target of {best.size}!" }
  if length == best.size { return "{solved}, which matches the best known!" }
  "{solved}. The target is {best.size}."
}

// `made` is the number of moves that the student has made.
pub fn hint_text(puzzle: Puzzle, made: Size, hint: Hint) -> Text {
  route = match hint {
    :solved => return "You're at the goal already."
    :no_route(start) => return "There's no hint to give. {target_text(start)}"
    :route(route) => route
  }

  setback = route.setback else {
    next = puzzle.moves[route.moves[0]].name
    return "Hint: {next}. That way, the goal is {moves(route.moves.size)} from here."
  }

  reason: Text = match setback {
    :lost(label) => "The goal needs {label}, which is gone."
    :dead_end => "The goal can't be reached from here."
    :out_of_sight => "The search can't see the goal from here."
  }

  "Hint: undo {moves(made - route.kept)}. {reason}"
}

pub fn warning_text(warning: Warning) -> Text {
  match warning {
    :may_be_shorter(at_least) => "this puzzle may have a shorter answer. The search only ruled out fewer than {moves(at_least)}."
    :needs_solution => "without its solution line, this puzzle has no target and no first hint."
  }
}

pub fn shortage_text(shortage: Shortage) -> Text {
  advice = match shortage.cause {
    :unfit => "Too many seeds gave no puzzle, or one with a warning. Try another --steps, or a larger --limit"

    // More steps or another puzzle would change the puzzles that the roster is meant to keep.
    :repeated if shortage.has_seeds =>
      "The goals kept repeating. Try a --seed above the roster's seeds, or a shorter roster"
    :repeated => "The goals kept repeating. Try more --steps, another puzzle or a shorter roster"
  }

  "found puzzles for only {shortage.found} of {shortage.students} students. {advice}"
}

pub fn bad_seed_text(bad: BadSeed) -> Text {
  outcome: Text = match bad.flaw {
    :no_puzzle => "no puzzle"
    :has_warning => "a puzzle with a warning"
    :same_goal(other) => "the same goal as {other}'s, so one answer would pass both"
  }

  advice = "Use the puzzle, --steps and --limit that it was made with, or take it out of the roster"
  "{bad.student}'s seed {bad.seed} gives {outcome}. {advice}"
}

fn bound(at_least: Size) -> Text {
  "The search reached its limit after ruling out fewer than {moves(at_least)}."
}

// The sentences here can be told apart by their last byte but one.
proof fn ends_as(text: [u8], ending: [u8]) {
  require ending.size >= 2
  claim if text.ends_with(ending) { text[text.size - 2] == ending[ending.size - 2] }
}
