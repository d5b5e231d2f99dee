// Judges a student's homework against its key.
import ./exercise { Exercise }
import ./levels { Limit }
import ./puzzle { is_shortest_answer, solves }
import ./search { limit_for }
import ./target
import ./wording

// What a student handed in.
pub type Submission = answer(List<Size>) | invalid(why: Text) | missing

pub type Verdict = shortest | solved | unsolved | invalid | missing

pub data Mark { verdict: Verdict, moves: Int?, target: Int?, placed: Int?, required: Int }

pub fn judge(key: Exercise, submission: Submission, limit: Limit?) -> Mark {
  claim match submission {
    :answer(answer) => if solves(key.puzzle, answer) {
      result.verdict is :shortest | :solved
    } else {
      result.verdict is :unsolved
    }
    :invalid(_) => result.verdict is :invalid
    :missing => result.verdict is :missing
  }

  // It's the shortest just when `check` would say so, and then no answer is shorter.
  claim if submission is :answer(answer) and solves(key.puzzle, answer) {
    best = target.find(key, [], limit_for(key.puzzle, limit))
    (result.verdict is :shortest)
      == wording.score_text(best, answer.size).ends_with("the shortest possible!")
  }

  claim if result.verdict is :shortest {
    submission is :answer(answer) and is_shortest_answer(key.puzzle, answer)
  }

  puzzle = key.puzzle
  best = target.find(key, [], limit_for(puzzle, limit))
  blank = Mark {
    verdict: :missing,
    moves: none,
    target: best.answer()?.size,
    placed: none,
    required: puzzle.required_count(),
  }

  answer = match submission {
    :missing => return blank
    :invalid(_) => return Mark { ..blank, verdict: :invalid }
    :answer(moves) => moves
  }

  verdict: Verdict = if not puzzle.passes(answer) {
    :unsolved
  } else if best.is_shortest(answer.size) {
    :shortest
  } else {
    :solved
  }

  Mark { ..blank, verdict, moves: answer.size, placed: puzzle.placed_count(puzzle.after(answer)) }
}

pub const header = "student,result,moves,target,placed,required"

// No student's name has a character that CSV would quote.
pub fn Mark.line(self, student: Str) -> Text {
  "{student},{@verdict.name},{cell(@moves)},{cell(@target)},{cell(@placed)},{@required}"
}

fn cell(number: Int?) -> Text {
  if number is some(known) { "{known}" } else { "" }
}
