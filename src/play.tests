import random
import ./helpers { lesson, random_answer, random_comment, random_exercise }

fn Game.say(edit self, line: Str) -> Text { @respond(line) else panic("the game ended") }

// Asks for a hint, and types what it says to do, word for word.
fn Game.follow_hint(edit self) { _ = @say(@say("hint").trim_prefix("Hint: ").cut('.').0) }

test "moves are drawn, and can be taken back" {
  shift = lesson("shift")
  var game = Game.new(shift, 1000, false)
  expect game.say("left x 1; left x 2; right x 1").count("Step") == 3
  expect game.say("undo 4") == "You've only made 3 moves."
  expect game.say("undo").starts_with("Step 2: left x 2\n")
  expect game.say("undo 1").starts_with("Step 1: left x 1\n")
  expect game.say("restart").starts_with("Start\n") and game.answer.is_empty()
}

test "a line with a wrong move changes nothing" {
  shift = lesson("shift")
  var game = Game.new(shift, 1000, false)
  expect game.say("left x 1; zip x x")
    == "'zip x x' isn't one of this puzzle's moves. To list them, type moves."
  expect not game.say("undo \u{1b}[2J").contains("\u{1b}")
  expect game.say("moves").contains("left x *") and game.answer.is_empty()
}

test "moves can be taken back in a hint's own words" {
  shift = lesson("shift")
  var game = Game.new(shift, 1000, false)
  _ = game.say("left x 1; left x 4; right x 1")
  expect game.say("hint").starts_with("Hint: undo 2 moves. ")
  expect game.say("undo 2 moves").starts_with("Step 1: left x 1\n")
  expect game.say("undo 1 move").starts_with("Start\n")
}

test "nothing is taken back if the count isn't clear" {
  shift = lesson("shift")
  var game = Game.new(shift, 1000, false)
  _ = game.say("left x 1; right x 1")
  line = "undo {each("-1", "0,1", "1,", "one", "moves", "1 lane", "1 move 1")}"
  expect game.say(line).contains("isn't one of this puzzle's moves") and game.answer.size == 2
}

test "a comment never changes what a line does" (seed: u64) {
  var rng = random.new(seed)
  shift = lesson("shift")
  var plain = Game.new(shift, 1000, false), commented = Game.new(shift, 1000, false)
  lines = [
    "left x 1; right x 2",
    "left x 1;",
    "hint",
    "undo",
    "undo 2 moves",
    "zip x x",
    "left x 3",
    "restart",
    "moves",
    "help",
    "quit",
  ]
  for line in lines {
    expect commented.respond("{line}{random_comment(edit rng)}") == plain.respond(line)
    expect commented.answer == plain.answer
  }

  expect commented.say(random_comment(edit rng)) == ""
}

test "typing what each hint says wins the game" {
  (name, opening) = each(
    ("rotate", "left x 1; copy t x"),
    ("stereo", "copy t y; copy t x; ziplo x y"),
    ("transpose8", "zip s w; zip y s; zip t s"),
  )

  loaded = lesson(name)
  var game = Game.new(loaded, if name == "transpose8" { 1 } else { 100_000 }, false)
  _ = game.say(opening)
  for _ in 0..13 {
    if game.is_won() { break }
    game.follow_hint()
  }

  expect game.is_won()
}

// Some students have made so many moves that a count of them is written with a comma.
test "typing any hint takes the student the first step of its route" (seed: u64) {
  var rng = random.new(seed)
  loaded = random_exercise(edit rng)
  limit = [1, 12, 1000][rng.below(3)]
  done =
    random_answer(edit rng, loaded.puzzle, rng.below(8) + if rng.chance(0.2) { 1010 } else { 0 })
  :route(route) = hint.find(loaded, done, limit) else return

  var game = Game.new(loaded, limit, false)
  game.answer = done
  game.follow_hint()
  if route.kept < done.size {
    expect game.answer == done[..route.kept]
  } else {
    expect game.answer == done + [route.moves[0]]
  }
}
