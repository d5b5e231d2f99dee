// The commands that a student uses: list, show, check, solve, hint and play.
import server/scenarios { CommandResult, run_command }
import ../main { ending, ends, with_tool }

const scale = """
  title Scale #2
  note A # is a sharp.
  start x = c c# d e  # input
  goal x = c# d e c\t#output
  define swap x: x = x1 x0 x3 x2 # pairs; x = x0
  allow rotate x * # any count
  allow swap x #
  solution rotate x 1 # not; swap x
  """

const half_turn = "start x = a b c d\ngoal x = c d ? b\nallow rotate x 1\n"

// Returns that puzzle's drawing after this many moves.
fn half_turn_picture(step: Size) -> Text {
  row = [" a  b  c  d ", " b  c  d  a ", "[c][d] a [b]", " d  a  b  c "][step % 4]
  heading: Text = if step == 0 { "Start" } else { "Step {step}: rotate x 1" }
  arrow = if step == 0 { " " } else { "→" }
  """
    {heading}
         ┌────────────┐  ┌ goal ──────┐
     {arrow} x │{row}│  │ c  d  ?  b │
         └────────────┘  └────────────┘
          {row.count("[")} of 3 in place
    """
}

fn half_turn_pictures(moves: Size) -> Text {
  List.filled_by(moves + 1, half_turn_picture).join("\n\n")
}

test "list names every lesson" with scenarios {
  with_tool(() => {
    expect run_command("list") == CommandResult {
      stdout: """
        shift       Clear the ends
        blend       Mix two rows
        rotate      Build a rotation
        stereo      Make a stereo track
        unzip       Split a stereo track
        transpose   Transpose a square
        rgba        Separate four color channels
        rgb         Separate three color channels
        transpose8  Transpose a large square

        """,
    }
  })
}

test "show draws the puzzle, in color only on a terminal" with scenarios {
  with_tool(() => {
    shown = run_command("show ends")
    expect shown.exit_code == 0 and shown.stdout.starts_with("Clear the ends\n\nStart\n")
    expect shown.stdout.ends_with("\n\nTarget: 3 moves, the shortest possible.\n")
    expect not shown.stdout.contains("\u{1b}")
    expect run_command("show ends", has_terminal: true).stdout.contains("\u{1b}")
    expect not run_command("NO_COLOR=1 show ends", has_terminal: true).stdout.contains("\u{1b}")
  })
}

test "check draws every step, and passes only a right answer" with scenarios {
  with_tool(() => {
    expect run_command("check ends 'left x 1' 'right x 2'").stdout.count("Step") == 2
    expect ending("check ends 'left x 1; right x 2'") == (1, "Not solved.")
    expect ending("check ends") == (1, "Not solved.")
    expect ending("check ends -a mine 'left x 1'")
      == (0, "Solved in 3 moves, the shortest possible!")
    expect ending("check ends -a -", "right x 1\nleft x 2\nright x 1")
      == (0, "Solved in 3 moves, the shortest possible!")
  })
}

test "check draws past the goal and past comments, and goes by the last step" with scenarios {
  with_tool(() => {
    scenarios.write_file("half", half_turn)
    input = "rotate x 1;#one; rotate x 1\r\n{"rotate x 1;".repeat(4)} # no line break follows"
    expect run_command("check half --answer - 'rotate x 1'", input: input) == CommandResult {
      stdout: "{half_turn_pictures(6)}\n\nSolved in 6 moves. The target is 2.\n",
    }

    expect run_command("check half 'rotate x 1; rotate x 1; rotate x 1'")
      == CommandResult { exit_code: 1, stdout: "{half_turn_pictures(3)}\n\nNot solved.\n" }
  })
}

test "solve draws an answer, or says why it has none" with scenarios {
  with_tool(() => {
    expect run_command("solve ends").stdout.count("Step") == 3
    expect ending("solve ends") == (0, "Answer: left x 1; right x 2; left x 1")
    expect ending("solve ends --limit 1")
      == (
        1,
        "No target, since no answer is known. The search reached its limit after ruling out fewer than 2 moves.",
      )

    scenarios.write_file("one-way", ends.replace("allow right x *", ""))
    expect ending("solve one-way") == (1, "No target: these moves can't reach the goal.")
    expect run_command("solve ends --limit 0").exit_code == 2
  })
}

test "a # after a semicolon begins a comment in a solution, but not in a row" with scenarios {
  with_tool(() => {
    solution = "solution rotate x 1;#first; rotate x 1\nsolution rotate x 1 # second\n"
    scenarios.write_file("noted", half_turn + solution)
    last_lines = "Target: 2 moves, the shortest possible.\nAnswer: rotate x 1; rotate x 1\n"
    expect run_command("solve noted")
      == CommandResult { stdout: "{half_turn_pictures(2)}\n\n{last_lines}" }

    scenarios.write_file("never", "start x = a;# b c\ngoal x = b a;# c\nallow rotate x *\n")
    expect run_command("solve never")
      == CommandResult { exit_code: 1, stdout: "No target: these moves can't reach the goal.\n" }
  })
}

test "hint gives a move, or says how far to go back and why" with scenarios {
  with_tool(() => {
    expect ending("hint ends") == (0, "Hint: left x 1. That way, the goal is 3 moves from here.")
    expect ending("hint ends -a mine")
      == (0, "Hint: left x 1. That way, the goal is 1 move from here.")
    expect ending("hint ends -a mine 'left x 1'") == (0, "You're at the goal already.")
    expect ending("hint ends 'left x 1; left x 1; right x 1'")
      == (0, "Hint: undo 2 moves. The goal needs b, which is gone.")
    expect ending("hint transpose8 'zip s t' --limit 1")
      == (0, "Hint: undo 1 move. The search can't see the goal from here.")
    expect ending("hint ends --limit 1").0 == 1

    scenarios.write_file("one-way", "start x = a b . .\ngoal x = ? a b ?\nallow right x *\n")
    expect run_command("hint one-way 'right x 2'")
      == CommandResult { stdout: "Hint: undo 1 move. The goal can't be reached from here.\n" }
  })
}

test "play ends at the goal, at quit or at the end of the input" with scenarios {
  with_tool(() => {
    won = run_command("play ends", input: "right x 1\nhint\nleft x 2; right x 1\nleft x 3\n")
    expect won.exit_code == 0 and won.stdout.contains("\nHint: left x 2. ")
    expect won.stdout.ends_with("shortest possible!\nAnswer: right x 1; left x 2; right x 1\n")
    expect ending("play ends", "quit\nright x 1; left x 2; right x 1\n").0 == 1
    expect ending("play ends", "right x 1").0 == 1
  })
}

test "play answers a blank line with help, and a comment or a bare semicolon with nothing"
    with scenarios {
  with_tool(() => {
    scenarios.write_file("half", half_turn)
    input = "# thinking\n\n;\nrotate x 1;# half\nhint # please\nundo 2 moves\nrotate x 1\n"
    expect run_command("play half", input: input) == CommandResult {
      stdout: """
        {half_turn_picture(0)}

        Moves
          rotate x 1

        What they do, counting lanes from 0 at the left
          rotate x N: shift x left by N, wrapping around
            rotate x 1 makes x = x1 x2 x3 x0

        Target: 2 moves, the shortest possible.
        Type a move, or one of: hint, undo, undo N, restart, moves, quit.



        Type a move, or one of: hint, undo, undo N, restart, moves, quit.



        {half_turn_picture(1)}

        Hint: rotate x 1. That way, the goal is 1 move from here.

        You've only made 1 move.

        {half_turn_picture(2)}

        Solved in 2 moves, the shortest possible!
        Answer: rotate x 1; rotate x 1

        """,
    }
  })
}

test "a lesson is found by its name, ahead of a file" with scenarios {
  with_tool(() => {
    scenarios.write_file("blend", ends)
    expect run_command("list").stdout.contains("\nblend       Mix two rows\n")
    expect run_command("show blend").stdout.starts_with("Mix two rows")
    expect run_command("show ./blend").stdout.starts_with("Clear the ends")
  })
}

test "bad input is reported, and nothing is drawn" with scenarios {
  with_tool(() => {
    expect run_command("check ends 'left x 1; rotate x 1'") == CommandResult {
      exit_code: 2,
      stderr: "shuffle: 'rotate x 1' isn't one of this puzzle's moves\n",
    }

    expect ending("show broken") == (2, "shuffle: broken: line 2: no row is called 'y'")
    expect ending("show missing") == (2, "shuffle: \"missing\": no such file or folder")
    scenarios.write_file("binary", [u8(0xff)])
    expect ending("show binary") == (2, "shuffle: binary: it isn't UTF-8")
  })
}

test "a comment may follow anything in a puzzle but a title or a note" with scenarios {
  with_tool(() => {
    scenarios.write_file("scale", scale)
    expect run_command("show scale") == CommandResult {
      stdout: """
        Scale #2
        A # is a sharp.

        Start
             ┌────────────────┐  ┌ goal ──────────┐
           x │ c   c#  d   e  │  │ c#  d   e   c  │
             └────────────────┘  └────────────────┘
              0 of 4 in place

        Moves, where each * is your choice
          rotate x *
          swap x

        What they do, counting lanes from 0 at the left
          rotate x N: shift x left by N, wrapping around
            rotate x 1 makes x = x1 x2 x3 x0
          swap x makes x = x1 x0 x3 x2

        Target: 1 move, the shortest possible.

        """,
    }
  })
}
