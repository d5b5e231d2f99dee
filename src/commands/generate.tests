// The command `generate`, its warnings and its --steps.
import random
import server/scenarios { CommandResult, run_command }
import ../helpers { random_mixed_exercise }
import ../main { ending, with_tool }
import ../wording

const no_target_warning =
  "shuffle: without its solution line, this puzzle has no target and no first hint.\n"

const steps_refused = CommandResult {
  exit_code: 2,
  stderr: "shuffle: --steps must be 1 to 100 (see --help)\n",
}

fn shorter_warning(ruled_out: Str) -> Text {
  "shuffle: this puzzle may have a shorter answer. The search only ruled out {ruled_out}.\n"
}

test "a generated puzzle passes with its own solution" with scenarios {
  with_tool(() => {
    made = run_command("generate stereo --steps 4 --seed 7")
    expect made.exit_code == 0 and made == run_command("generate stereo --steps 4 --seed 7")
    scenarios.write_file("fresh", made.stdout)
    solution = made.stdout.cut_text("\nsolution ").1 else ""
    expect ending("check fresh -a -", solution) == (0, "Solved in 4 moves, the shortest possible!")

    expect run_command("generate transpose").stdout != run_command("generate transpose").stdout
    expect run_command("generate unzip --steps 20") == CommandResult {
      exit_code: 1,
      stderr: "shuffle: found no new goal that needs 20 moves. Try another --steps\n",
    }
  })
}

test "generate prints a puzzle that's too deep for the search, with warnings" with scenarios {
  with_tool(() => {
    stdout = """
      title Exercise 1

      start x = a b c d e f g h
      goal x = f g h a b c d e

      allow rotate x 1

      solution rotate x 1; rotate x 1; rotate x 1; rotate x 1; rotate x 1

      """

    both = shorter_warning("fewer than 4 moves") + no_target_warning
    expect run_command("generate ring --steps 5 --seed 1 --limit 3")
      == CommandResult { exit_code: 0, stdout, stderr: both }
    expect run_command("generate ring --steps 5 --seed 1 --limit 4")
      == CommandResult { exit_code: 0, stdout, stderr: no_target_warning }
    expect run_command("generate ring --steps 5 --seed 1 --limit 5")
      == CommandResult { exit_code: 0, stdout }
  })
}

test "generate warns of just what show and hint go on to say" (seed: u64) with scenarios {
  set_time_limit(120s)
  var rng = random.new(seed)
  template = random_mixed_exercise(edit rng)
  steps = rng.between(1, 5)
  limit = rng.between(1, 1 << rng.below(9))
  with_tool(() => {
    scenarios.write_file("template", template.file_text())
    made = run_command("generate template --steps {steps} --seed {seed} --limit {limit}")
    if made.exit_code != 0 {
      expect made.stdout == "" and not made.stderr.contains("this puzzle")
      return
    }

    scenarios.write_file("whole", made.stdout)
    scenarios.write_file("bare", made.stdout.cut_text("\nsolution ").0)
    (_, whole) = ending("show whole --limit {limit}")
    (_, bare) = ending("show bare --limit {limit}")

    var warnings = ""
    if whole.cut_text("the best known. The search reached its limit after ruling out ").1
        is some(rest) {
      warnings.add(shorter_warning(rest.trim_suffix(".")))
    }

    has_target = bare.starts_with("Target: ")
    if not has_target { warnings.add(no_target_warning) }
    expect made.stderr == warnings
    expect ending("hint bare --limit {limit}").1.starts_with("Hint: ") == has_target
    if made.stderr == "" {
      expect bare == "Target: {wording.moves(steps)}, the shortest possible."
    }
  })
}

test "generate takes up to 100 steps, and its help says so" with scenarios {
  with_tool(() => {
    zeros = ". ".repeat(99)
    start = "start x = {zeros}. a"
    scenarios.write_file("long", "{start}\ngoal x = {zeros}a .\nallow rotate x 1\n")
    solution = "solution {"rotate x 1; ".repeat(99)}rotate x 1"
    expect run_command("generate long --steps 100 --seed 1") == CommandResult {
      exit_code: 0,
      stdout: "title Exercise 1\n\n{start}\ngoal x = a {zeros}.\n\nallow rotate x 1\n\n{solution}\n",
    }

    expect run_command("generate transpose --steps 101 --seed 1") == steps_refused
    expect run_command("generate rgb --steps 100000000000 --seed 1") == steps_refused
    expect run_command("generate --help").stdout.contains("N moves long (1 to 100)")
  })
}

// The template is missing, so a run that gets as far as reading it says that instead.
test "just the steps outside 1 to 100 are refused, before any work" (number: Int) with scenarios {
  with_tool(() => {
    ran = run_command("generate missing --steps {number}")
    if 1 <= number <= 100 {
      expect ran.stderr == "shuffle: \"missing\": no such file or folder\n"
    } else {
      expect ran == steps_refused
    }

    // A key that's held down makes a number that no Int can hold.
    expect run_command("generate missing --steps {number}{"9".repeat(20)}") == steps_refused
  })
}
