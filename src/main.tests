// These tests run the real main on a simulated machine.
import file_details
import random
import server/scenarios { CommandResult, run_command }
import ./helpers { random_mixed_exercise, ring }

const ends = """
  title Clear the ends
  start x = a b c d
  goal x = . b c .
  allow left x *
  allow right x *
  """

fn with_tool(scene: fn()) {
  ring_text = ring()
  files: List<(Str, [u8])> = [
    ("ends", ends.bytes),
    ("ring", ring_text.bytes),
    ("mine", "# my first try\nleft x 1\nright x 2\n".bytes),
    ("broken", "start x = a\ngoal y = a".bytes),
  ]

  scenarios.run(main, autostart: false, files: files, scene)
}

// Returns a command's exit code, and the last line that it printed.
fn ending(arguments: Str, input: Str = "") -> (Int, Text) {
  ran = run_command(arguments, input: input)
  (ran.exit_code, (ran.stdout + ran.stderr).lines().last() else "")
}

test "show draws the puzzle, in color only on a terminal" with scenarios {
  with_tool(() => {
    shown = run_command("show ends")
    expect shown.exit_code == 0 and shown.stdout.starts_with("Clear the ends\n\nStart\n")
    expect shown.stdout.ends_with("\n\nTarget: 3 moves, the shortest possible.\n")
    expect not shown.stdout.contains("\u{1b}")
    expect run_command("show ends", has_terminal: true).stdout.contains("\u{1b}")
    expect not run_command("NO_COLOR=1 show ends", has_terminal: true).stdout.contains("\u{1b}")
  })
}

test "check draws every step, and passes only a right answer" with scenarios {
  with_tool(() => {
    expect run_command("check ends 'left x 1' 'right x 2'").stdout.count("Step") == 2
    expect ending("check ends 'left x 1; right x 2'") == (1, "Not solved.")
    expect ending("check ends") == (1, "Not solved.")
    expect ending("check ends -a mine 'left x 1'")
      == (0, "Solved in 3 moves, the shortest possible!")
    expect ending("check ends -a -", "right x 1\nleft x 2\nright x 1")
      == (0, "Solved in 3 moves, the shortest possible!")
  })
}

test "solve draws an answer, or says why it has none" with scenarios {
  with_tool(() => {
    expect run_command("solve ends").stdout.count("Step") == 3
    expect ending("solve ends") == (0, "Answer: left x 1; right x 2; left x 1")
    expect ending("solve ends --limit 1")
      == (
        1,
        "No target, since no answer is known. The search reached its limit after ruling out fewer than 2 moves.",
      )

    scenarios.write_file("one-way", ends.replace("allow right x *", ""))
    expect ending("solve one-way") == (1, "No target: these moves can't reach the goal.")
    expect run_command("solve ends --limit 0").exit_code == 2
  })
}

test "hint gives a move, or says how far to go back and why" with scenarios {
  with_tool(() => {
    expect ending("hint ends") == (0, "Hint: left x 1. That way, the goal is 3 moves from here.")
    expect ending("hint ends -a mine")
      == (0, "Hint: left x 1. That way, the goal is 1 move from here.")
    expect ending("hint ends -a mine 'left x 1'") == (0, "You're at the goal already.")
    expect ending("hint ends 'left x 1; left x 1; right x 1'")
      == (0, "Hint: undo 2 moves. The goal needs b, which is gone.")
    expect ending("hint transpose8 'zip s t' --limit 1")
      == (0, "Hint: undo 1 move. The search can't see the goal from here.")
    expect ending("hint ends --limit 1").0 == 1
  })
}

test "play ends at the goal, at quit or at the end of the input" with scenarios {
  with_tool(() => {
    won = run_command("play ends", input: "right x 1\nhint\nleft x 2; right x 1\nleft x 3\n")
    expect won.exit_code == 0 and won.stdout.contains("\nHint: left x 2. ")
    expect won.stdout.ends_with("shortest possible!\nAnswer: right x 1; left x 2; right x 1\n")
    expect ending("play ends", "quit\nright x 1; left x 2; right x 1\n").0 == 1
    expect ending("play ends", "right x 1").0 == 1
  })
}

test "a generated puzzle passes with its own solution" with scenarios {
  with_tool(() => {
    made = run_command("generate stereo --steps 4 --seed 7")
    expect made.exit_code == 0 and made == run_command("generate stereo --steps 4 --seed 7")
    scenarios.write_file("fresh", made.stdout)
    solution = made.stdout.cut_text("\nsolution ").1 else ""
    expect ending("check fresh -a -", solution) == (0, "Solved in 4 moves, the shortest possible!")

    expect run_command("generate transpose").stdout != run_command("generate transpose").stdout
    expect run_command("generate unzip --steps 20") == CommandResult {
      exit_code: 1,
      stderr: "shuffle: found no new goal that needs 20 moves. Try another --steps\n",
    }
  })
}

fn shorter_warning(ruled_out: Str) -> Text {
  "shuffle: this puzzle may have a shorter answer. The search only ruled out {ruled_out}.\n"
}

const no_target_warning =
  "shuffle: without its solution line, this puzzle has no target and no first hint.\n"

test "generate prints a puzzle that's too deep for the search, with warnings" with scenarios {
  with_tool(() => {
    stdout = """
      title Exercise 1

      start x = a b c d e f g h
      goal x = f g h a b c d e

      allow rotate x 1

      solution rotate x 1; rotate x 1; rotate x 1; rotate x 1; rotate x 1

      """

    both = shorter_warning("fewer than 4 moves") + no_target_warning
    expect run_command("generate ring --steps 5 --seed 1 --limit 3")
      == CommandResult { exit_code: 0, stdout, stderr: both }
    expect run_command("generate ring --steps 5 --seed 1 --limit 4")
      == CommandResult { exit_code: 0, stdout, stderr: no_target_warning }
    expect run_command("generate ring --steps 5 --seed 1 --limit 5")
      == CommandResult { exit_code: 0, stdout }
  })
}

test "generate warns of just what show and hint go on to say" (seed: u64) with scenarios {
  set_time_limit(120s)
  var rng = random.new(seed)
  template = random_mixed_exercise(edit rng)
  steps = rng.between(1, 5)
  limit = rng.between(1, 1 << rng.below(9))
  with_tool(() => {
    scenarios.write_file("template", template.file_text())
    made = run_command("generate template --steps {steps} --seed {seed} --limit {limit}")
    if made.exit_code != 0 {
      expect made.stdout == "" and not made.stderr.contains("this puzzle")
      return
    }

    scenarios.write_file("whole", made.stdout)
    scenarios.write_file("bare", made.stdout.cut_text("\nsolution ").0)
    (_, whole) = ending("show whole --limit {limit}")
    (_, bare) = ending("show bare --limit {limit}")

    var warnings = ""
    if whole.cut_text("the best known. The search reached its limit after ruling out ").1
        is some(rest) {
      warnings.add(shorter_warning(rest.trim_suffix(".")))
    }

    has_target = bare.starts_with("Target: ")
    if not has_target { warnings.add(no_target_warning) }
    expect made.stderr == warnings
    expect ending("hint bare --limit {limit}").1.starts_with("Hint: ") == has_target
    if made.stderr == "" {
      expect bare == "Target: {wording.moves(steps)}, the shortest possible."
    }
  })
}

const steps_refused = CommandResult {
  exit_code: 2,
  stderr: "shuffle: --steps must be 1 to 100 (see --help)\n",
}

test "generate takes up to 100 steps, and its help says so" with scenarios {
  with_tool(() => {
    zeros = ". ".repeat(99)
    start = "start x = {zeros}. a"
    scenarios.write_file("long", "{start}\ngoal x = {zeros}a .\nallow rotate x 1\n")
    solution = "solution {"rotate x 1; ".repeat(99)}rotate x 1"
    expect run_command("generate long --steps 100 --seed 1") == CommandResult {
      exit_code: 0,
      stdout: "title Exercise 1\n\n{start}\ngoal x = a {zeros}.\n\nallow rotate x 1\n\n{solution}\n",
    }

    expect run_command("generate transpose --steps 101 --seed 1") == steps_refused
    expect run_command("generate rgb --steps 100000000000 --seed 1") == steps_refused
    expect run_command("generate --help").stdout.contains("N moves long (1 to 100)")
  })
}

// The template is missing, so a run that gets as far as reading it says that instead.
test "just the steps outside 1 to 100 are refused, before any work" (number: Int) with scenarios {
  with_tool(() => {
    ran = run_command("generate missing --steps {number}")
    if 1 <= number <= 100 {
      expect ran.stderr == "shuffle: \"missing\": no such file or folder\n"
    } else {
      expect ran == steps_refused
    }

    // A key that's held down makes a number that no Int can hold.
    expect run_command("generate missing --steps {number}{"9".repeat(20)}") == steps_refused
  })
}

test "a lesson is found by its name, ahead of a file" with scenarios {
  with_tool(() => {
    scenarios.write_file("blend", ends)
    expect run_command("list").stdout.contains("\nblend       Mix two rows\n")
    expect run_command("show blend").stdout.starts_with("Mix two rows")
    expect run_command("show ./blend").stdout.starts_with("Clear the ends")
  })
}

test "bad input is reported, and nothing is drawn" with scenarios {
  with_tool(() => {
    expect run_command("check ends 'left x 1; rotate x 1'") == CommandResult {
      exit_code: 2,
      stderr: "shuffle: 'rotate x 1' isn't one of this puzzle's moves\n",
    }

    expect ending("show broken") == (2, "shuffle: broken: line 2: no row is called 'y'")
    expect ending("show missing") == (2, "shuffle: \"missing\": no such file or folder")
    scenarios.write_file("binary", [u8(0xff)])
    expect ending("show binary") == (2, "shuffle: binary: it isn't UTF-8")
  })
}

const scale = """
  title Scale #2
  note A # is a sharp.
  start x = c c# d e  # input
  goal x = c# d e c\t#output
  define swap x: x = x1 x0 x3 x2 # pairs; x = x0
  allow rotate x * # any count
  allow swap x #
  solution rotate x 1 # not; swap x
  """

test "a comment may follow anything in a puzzle but a title or a note" with scenarios {
  with_tool(() => {
    scenarios.write_file("scale", scale)
    expect run_command("show scale") == CommandResult {
      stdout: """
        Scale #2
        A # is a sharp.

        Start
             ┌────────────────┐  ┌ goal ──────────┐
           x │ c   c#  d   e  │  │ c#  d   e   c  │
             └────────────────┘  └────────────────┘
              0 of 4 in place

        Moves, where each * is your choice
          rotate x *
          swap x

        What they do, counting lanes from 0 at the left
          rotate x N: shift x left by N, wrapping around
            rotate x 1 makes x = x1 x2 x3 x0
          swap x makes x = x1 x0 x3 x2

        Target: 1 move, the shortest possible.

        """,
    }
  })
}

const class = "\u{feff}# Tuesday's class\r\neve\r\n  ann \r\n\r\nZed.9\r\ndee\r\nbob\r\n"

// Returns every file and folder in the machine's working folder, hidden or not.
fn all_names() -> List<Text> {
  scenarios.main_host().run_function(() => {
    (io.walk(".", _ => true) catch error { panic("{error}") }).map(entry => entry.name)
  })
}

test "assign writes each student's key and handout, and lists their seeds" with scenarios {
  with_tool(() => {
    scenarios.write_file("class.txt", class)
    expect run_command("assign unzip class.txt hw --seed 1") == CommandResult {
      stdout: "eve: seed 1\nann: seed 3\nZed.9: seed 7\ndee: seed 9\nbob: seed 11\n",
    }

    generated = run_command("generate unzip --seed 7").stdout
    key = generated.replace("Exercise 7", "Homework for Zed.9")
    expect scenarios.read_file("hw/key/Zed.9.puzzle") == key
    expect scenarios.read_file("hw/handouts/Zed.9.puzzle") == key.cut_text("\nsolution ").0

    made = all_names().filter(name => name.contains("hw"))
    expect made.size == 15 and made[..3] == ["hw", "hw/answers", "hw/handouts"]
  })
}

fn goal_in(text: Str) -> Text {
  text.lines().filter(line => line.starts_with("goal ")).join("\n")
}

// Returns the seed and the text of each puzzle that `assign` should set, by running `generate`.
fn plain_assignments(
  count: Size,
  first_seed: u64,
  options: Str,
  kept: [(u64, Text)] = [],
) -> List<(u64, Text)> {
  var found = List<(u64, Text)>(), skips = "", seed = first_seed
  var goals = Set.of(kept.map(each => goal_in(each.1)))
  while found.size < count and skips.size < 200 and not skips.ends_with("u".repeat(30)) {
    made = run_command("generate template --seed {seed} {options}")
    goal = goal_in(made.stdout)
    if kept.any(each => each.0 == seed) {
      skips.clear()
    } else if made.exit_code != 0 or made.stderr != "" {
      skips.add("u")
    } else if not goals.add(goal) {
      skips.add("r")
    } else {
      found.push((seed, made.stdout))
      skips.clear()
    }

    seed = seed +% 1
  }

  found
}

// At these limits, some or all of this template's seeds give a warning, and some repeat a goal.
test "assign sets the puzzles that generate gives, each with its own answer" (seed: u64)
    with scenarios {
  set_time_limit(120s)
  limit = "--limit {1 + seed % 13}"
  with_tool(() => {
    students = ["ann", "bob", "cy"]
    scenarios.write_file("class.txt", students.join("\n"))
    scenarios.write_file("template", "{ends}\nallow rotate x 1")
    ran = run_command("assign template class.txt hw --seed {seed} {limit}")
    expected = plain_assignments(students.size, seed, limit)
    if expected.size < students.size {
      expect ran.exit_code == 1 and ran.stderr.contains("only {expected.size} of 3 students")
      return
    }

    for index, (own_seed, text) in expected {
      name = students[index]
      expect ran.stdout.lines()[index] == "{name}: seed {own_seed}"
      expect scenarios.read_file("hw/key/{name}.puzzle")
        == text.replace("Exercise {own_seed}", "Homework for {name}")

      handout = "hw/handouts/{name}.puzzle {limit}"
      expect ending("show {handout}").1 == "Target: 3 moves, the shortest possible."
      expect ending("hint {handout}").1.starts_with("Hint: ")
      for author, (_, other) in expected {
        solution = other.cut_text("\nsolution ").1 else ""
        expect ending("check {handout} -a -", solution).0 == if author == index { 0 } else { 1 }
      }
    }
  })
}

fn assign_with(roster_text: Str, puzzle_name: Str, rest: Str) -> CommandResult {
  scenarios.write_file("class.txt", roster_text)
  run_command("assign {puzzle_name} class.txt {rest}")
}

test "a student with a seed keeps it, and the others count up from --seed" with scenarios {
  printed = "eve: seed 1\nann: seed 3\nZed.9: seed 7\ndee: seed 9\nbob: seed 11\n"
  kept = "cy: seed 7\nann: seed 1\nbob: seed 3\n"
  largest = "dee: seed 18446744073709551615"
  with_tool(() => {
    expect assign_with(printed, "unzip", "same") == CommandResult { stdout: printed }
    expect assign_with("{kept}# joined late\ndee\n", "unzip", "last --seed 1")
      == CommandResult { stdout: "{kept}dee: seed 9\n" }
    expect assign_with("dee\n{kept}", "unzip", "first --seed 1")
      == CommandResult { stdout: "dee: seed 9\n{kept}" }

    mixed = "ann\r\n  bob: seed 00500 \r\ncy\r\n{largest}\r\neve: seed 0\r\nfay"
    expect assign_with(mixed, "transpose", "hw --seed 20 --steps 4 --limit 100000")
      == CommandResult {
        stdout: "ann: seed 20\nbob: seed 500\ncy: seed 21\n{largest}\neve: seed 0\nfay: seed 22\n",
      }

    scenarios.write_file("hw/answers/bob.txt", "zip x y; zip x z; zip w x; zip w y\n")
    scenarios.write_file("hw/answers/cy.txt", "zip z w; zip x z; zip z y; zip w z\n")
    scenarios.write_file("hw/answers/dee.txt", "zip z w; zip z w; zip x z; zip x z\n")
    scenarios.write_file("hw/answers/eve.txt", "zip y z; zip y w; zip y x\n")
    expect run_command("mark hw") == CommandResult {
      stdout: header + """
        ann,missing,,4,,16
        bob,shortest,4,4,16,16
        cy,shortest,4,4,16,16
        dee,shortest,4,4,16,16
        eve,unsolved,3,4,10,16
        fay,missing,,4,,16

        """,
    }
  })
}

test "a roster's seed is refused if it gives no puzzle, a warning or another's goal"
    with scenarios {
  (text, template, options, message) = each(
    ("quentin: seed 4\n", "unzip", "--steps 12", "quentin's seed 4 gives no puzzle. "),
    ("ann\nquentin: seed 4\n", "ring", "--steps 9", "quentin's seed 4 gives no puzzle. "),
    ("ann: seed 1", "ring", "--steps 5 --limit 3", "ann's seed 1 gives a puzzle with a warning. "),
    ("ann: seed 1", "ring", "--steps 5 --limit 4", "ann's seed 1 gives a puzzle with a warning. "),
    ("ann: seed 1\ncy\nbob: seed 01", "unzip", "", "bob's seed 1 gives the same goal as ann's, "),
    ("ann: seed 1\ncy\nbob: seed 2", "unzip", "", "bob's seed 2 gives the same goal as ann's, "),
  )

  with_tool(() => {
    ran = assign_with(text, template, "hw --seed 1 {options}")
    expect ran.exit_code == 1 and ran.stdout == "" and ran.stderr.lines().size == 1
    expect ran.stderr.starts_with("shuffle: {message}")
    expect not all_names().any(name => name.contains("hw"))
  })
}

// Returns the same for a roster with these seeds, or none if `assign` should fail.
fn plain_mixed_assignments(seeds: [u64?], first_seed: u64, options: Str) -> List<(u64, Text)>? {
  var kept = List<(u64, Text)>(), goals = List<Text>()
  for seed in seeds.filter_map(each => each) {
    made = run_command("generate template --seed {seed} {options}")
    if made.exit_code != 0 or made.stderr != "" or goals.has(goal_in(made.stdout)) { return none }
    kept.push((seed, made.stdout))
    goals.push(goal_in(made.stdout))
  }

  var others = plain_assignments(seeds.size - kept.size, first_seed, options, kept)
  if kept.size + others.size < seeds.size { return none }
  seeds.map(seed => if seed is none { others.remove(0) } else { kept.remove(0) })
}

fn files_of(folder: Str, name: Str) -> List<Text?> {
  ["key", "handouts"].map(kind => scenarios.read_file("{folder}/{kind}/{name}.puzzle"))
}

// The seeds are close together, so that they often meet each other and the count from --seed.
test "with seeds or without, students get what generate gives, and keep it" (seed: u64)
    with scenarios {
  set_time_limit(120s)
  var rng = random.new(seed)
  limit = "--limit {rng.between(5, 20)}"
  seeds =
    List<u64?>.filled_by(4, _ => if rng.chance(0.4) { seed +% u64(rng.below(8)) } else { none })
  lines = List<Text>.filled_by(4, at => if seeds[at] is some(own) {
    "s{at}: seed {own}"
  } else {
    "s{at}"
  })

  with_tool(() => {
    scenarios.write_file("template", "{ends}\nallow rotate x 1")
    ran = assign_with(lines.join("\n"), "template", "hw --seed {seed} {limit}")
    expected = plain_mixed_assignments(seeds, seed, limit) else {
      expect ran.exit_code == 1 and ran.stdout == "" and not all_names().has("hw")
      return
    }

    var printed = List<Text>.filled_by(4, at => "s{at}: seed {expected[at].0}\n")
    expect ran == CommandResult { stdout: printed.join("") }
    expect assign_with(ran.stdout, "template", "again {limit}") == ran
    for at, (own_seed, text) in expected {
      key = text.replace("Exercise {own_seed}", "Homework for s{at}")
      expect files_of("hw", "s{at}") == [key, key.cut_text("\nsolution ").0]
      expect files_of("again", "s{at}") == files_of("hw", "s{at}")
    }

    rng.shuffle(edit printed)
    staying = printed[..2].join("")
    expect assign_with(staying, "template", "fewer {limit}") == CommandResult { stdout: staying }
    for name in staying.lines().map(line => line.cut(':').0) {
      expect files_of("fewer", name) == files_of("hw", name)
    }
  })
}

fn seeds_in(folder: Str) -> Text { scenarios.read_file("{folder}/seeds.txt") else "" }

test "a second late student doesn't change the first one's seed" with scenarios {
  with_tool(() => {
    first = "ann: seed 1\nbob: seed 2\ncy: seed 3\n"
    expect assign_with("ann\nbob\ncy\n", "transpose", "hw --seed 1").stdout == first
    expect seeds_in("hw") == "# --steps 3\n{first}"
    expect assign_with("{seeds_in("hw")}dee\n", "transpose", "late --seed 8").stdout
      == "{first}dee: seed 8\n"
    expect assign_with("{seeds_in("late")}eve\n", "transpose", "later --seed 9").stdout
      == "{first}dee: seed 8\neve: seed 9\n"
  })
}

test "seeds.txt has the run's options, and then what it printed" with scenarios {
  with_tool(() => {
    options = "--steps 4 --limit 100000"
    printed = CommandResult { stdout: "ann: seed 1\nbob: seed 2\ncy: seed 3\ndee: seed 8\n" }
    mixed = "ann: seed 1\nbob: seed 2\ncy: seed 3\ndee\n"
    expect assign_with(mixed, "transpose", "hw --seed 8 {options}") == printed
    expect seeds_in("hw") == "# {options}\n{printed.stdout}"
    expect run_command("assign transpose hw/seeds.txt hw2 --seed 50 {options}") == printed
  })
}

// Sets a homework again from nothing but its folder, with these lines added to the roster.
fn assign_from(folder: Str, added: Str, rest: Str) -> CommandResult {
  saved = seeds_in(folder)
  options = saved.cut('\n').0.trim_prefix("#")
  assign_with(saved + added, "transpose", "{rest} {options}")
}

// Returns the name in the folder and the text of everything that's in it.
fn contents_of(folder: Str) -> List<(Text, Text?)> {
  all_names()
    .filter_map(path => ("{try path.strip_prefix("{folder}/")}", scenarios.read_file(path)))
}

test "a folder is enough to set its homework again, however many students join" (seed: u64)
    with scenarios {
  set_time_limit(120s)
  var rng = random.new(seed), options = ""
  if rng.chance(0.7) { options.add(" --steps {rng.between(1, 3)}") }
  if rng.chance(0.5) { options.add(" --limit {rng.between(200, 5000)}") }

  // These are close together, so that a seed that was forgotten would go to someone else.
  firsts = List.filled_by(4, _ => seed +% u64(rng.below(4)))
  with_tool(() => {
    var ran = assign_with("s0\n", "transpose", "hw0 --seed {firsts[0]} {options}")
    for late in 1..=2 {
      ran = assign_from("hw{late - 1}", "s{late}\n", "hw{late} --seed {firsts[late]}")
      expect ran.exit_code == 0
      for at in 0..late {
        expect files_of("hw{late}", "s{at}") == files_of("hw{at}", "s{at}")
      }
    }

    expect assign_from("hw2", "", "again --seed {firsts[3]}") == ran
    expect contents_of("again") == contents_of("hw2")
  })
}

test "an assign that fails says why, and leaves nothing" with scenarios {
  with_tool(() => {
    scenarios.write_file("class.txt", "ann\nbob\n")
    scenarios.write_file("twice", "# names\nann\n\nbob\nAnn\n")
    scenarios.write_file("latin1", concat(["# caf", [u8(0xe9)], "\nzo", [u8(0xeb)]]))
    scenarios.write_file("huge", "ann: seed 1\nbob: seed 18446744073709551616\n")
    scenarios.write_file("neither", "# names\nann\nbob: 3\n")
    scenarios.write_file("both", "ann: seed 1\n\nbob: seed 3\nANN\n")
    scenarios.write_file("old/notes", "mine")
    before = all_names()

    // A search of this template would end with exit code 1, so a 2 shows that there was none.
    cases: List<(Str, Int, Str)> = [
      ("class.txt hw", 1, "found puzzles for only 1 of 2 students. The goals kept repeating. Try "),
      ("class.txt hw --limit 1", 1, "found puzzles for only 0 of 2 students. Too many seeds "),
      ("class.txt old", 2, "\"old\": it already exists"),
      ("class.txt ring", 2, "\"ring\": it already exists"),
      ("class.txt term/hw", 2, "term/hw: its parent folder doesn't exist"),
      ("class.txt ring/hw", 2, "ring/hw: its parent folder doesn't exist"),
      ("twice hw", 2, "twice: line 5: "),
      ("latin1 hw", 2, "latin1: line 2: "),
      ("huge hw", 2, "huge: line 2: "),
      ("neither hw", 2, "neither: line 3: "),
      ("both hw", 2, "both: line 4: "),
      ("missing hw", 2, "\"missing\": no such file or folder"),
      ("class.txt hw --steps 101", 2, "--steps must be 1 to 100"),
    ]

    for (arguments, exit_code, message) in cases {
      ran = run_command("assign ring {arguments}")
      expect ran.exit_code == exit_code and ran.stdout == ""
      expect ran.stderr.starts_with("shuffle: {message}")
      expect all_names() == before
    }
  })
}

test "assign leaves nothing if a write fails, whichever it is" with scenarios {
  with_tool(() => {
    scenarios.write_file("class.txt", "ann\n")
    host = scenarios.main_host()
    earlier = host.edit_disk(disk => disk.changes_tried)
    expect run_command("assign ends class.txt first --seed 1").exit_code == 0
    before = all_names()

    // The last two changes only remove the hidden folder that the homework was built in.
    needed = host.edit_disk(disk => disk.changes_tried) - earlier - 2
    for passing in 0..needed {
      host.edit_disk(disk => { disk.failing_changes = [passing] })
      ran = run_command("assign ends class.txt hw --seed 1")
      expect (passing, ran.exit_code, ran.stdout, all_names()) == (passing, 2, "", before)
    }

    for passing in needed..needed + 2 {
      host.edit_disk(disk => { disk.failing_changes = [passing] })
      expect run_command("assign ends class.txt hw{passing} --seed 1").exit_code == 0
      expect scenarios.read_file("hw{passing}/key/ann.puzzle")
        == scenarios.read_file("first/key/ann.puzzle")
    }
  })
}

test "assign removes its folder if it can't print the seeds" with scenarios {
  with_tool(() => {
    scenarios.write_file("class.txt", "ann\n")
    before = all_names()
    running = scenarios.start_command("assign ends class.txt hw")
    running.close_output()
    expect running.wait_for_exit(10s) == 2 and all_names() == before
  })
}

// Failed writes have their own tests above. A run that's killed while it undoes one can't finish.
test "a kill or a power cut leaves a whole homework or none" with scenarios {
  with_tool(() => {
    scenarios.write_file("class.txt", "ann\n")
    scenarios.check_all_or_nothing("assign ends class.txt hw --steps 1 --seed 1", except: [:error])
  })
}

test "of two assigns to one folder, just one is kept" with scenarios {
  with_tool(() => {
    scenarios.write_file("monday", "ann\n")
    scenarios.write_file("tuesday", "bob\n")
    scenarios.check_concurrent(
      "assign ends monday hw --steps 1 --seed 1",
      "assign ends tuesday hw --steps 1 --seed 2",
      busy: ["busy"],
    )
  })
}

const header = "student,result,moves,target,placed,required\n"

test "mark judges a class's answers by their keys, and writes nothing" with scenarios {
  with_tool(() => {
    scenarios.write_file("class.txt", class)
    expect run_command("assign unzip class.txt hw --seed 1").exit_code == 0
    scenarios.write_file("hw/answers/ann.txt", "# my answer\nzip y x\nzip y x\nzip y x\n")
    scenarios.write_file("hw/answers/Zed.9.txt", "{"zip x y; ".repeat(6)}zip y x\n")
    scenarios.write_file("hw/answers/dee.txt", "unzip x y\n")
    scenarios.write_file("hw/answers/anne.txt", "zip x y\n")

    // Bob has copied Ann's answer, and her handout too.
    scenarios.write_file("hw/answers/bob.txt", "zip y x; zip y x; zip y x\n")
    handout = scenarios.read_file("hw/handouts/ann.puzzle") else panic("Ann has a handout")
    scenarios.write_file("hw/handouts/bob.puzzle", handout)

    changes = scenarios.main_host().edit_disk(disk => disk.changes_tried)
    expect run_command("mark hw") == CommandResult {
      stdout: header + """
        Zed.9,solved,7,3,16,16
        ann,shortest,3,3,16,16
        bob,unsolved,3,3,0,16
        dee,invalid,,3,,16
        eve,missing,,3,,16

        """,
      stderr: """
        shuffle: hw/answers/dee.txt: 'unzip x y' isn't one of this puzzle's moves
        shuffle: hw/answers/anne.txt: it belongs to no student

        """,
    }

    expect run_command("assign transpose class.txt hw --seed 1")
      == CommandResult { exit_code: 2, stderr: "shuffle: \"hw\": it already exists\n" }
    expect scenarios.main_host().edit_disk(disk => disk.changes_tried) == changes
  })
}

test "mark takes keys that were written by hand, at the limit that it's given" with scenarios {
  with_tool(() => {
    cases: List<(Str, Str, Size)> = [
      (
        "a",
        "f g h a b c d e\nsolution rotate x 1; rotate x 1; rotate x 1; rotate x 1; rotate x 1",
        5,
      ),
      ("a-2", "f g h a b c d e", 5),
      ("b", "e f g h ? ? ? ?", 4),
      ("c", "a b d c ? ? ? .", 0),
      ("d", "c d ? ? ? ? ? ?", 3),
    ]

    for (name, goal, rotations) in cases {
      scenarios.write_file("hw/key/{name}.puzzle", ring(goal))
      scenarios.write_file("hw/answers/{name}.txt", "rotate x 1\n".repeat(rotations))
    }

    for ignored in ["key/notes.txt", "key/._a.puzzle", "answers/.DS_Store"] {
      scenarios.write_file("hw/{ignored}", "junk\n")
    }

    expect run_command("mark hw --limit 3") == CommandResult {
      stdout: header + """
        a,solved,5,5,8,8
        a-2,solved,5,,8,8
        b,shortest,4,,4,4
        c,unsolved,0,,2,5
        d,unsolved,3,2,0,2

        """,
    }
  })
}

const commented = "start x = a b c d  # input\ngoal x = b c d a  # input\nallow rotate x *\n"

test "mark reads past a comment after a row or a move" with scenarios {
  with_tool(() => {
    for name in ["ann", "bob", "cy"] { scenarios.write_file("hw/key/{name}.puzzle", commented) }
    scenarios.write_file("hw/answers/ann.txt", "rotate x 1 # done; rotate x 1\n")
    scenarios.write_file("hw/answers/bob.txt", "rotate x 2\t#halfway\r\nrotate x 3; # there\r\n")
    scenarios.write_file("hw/answers/cy.txt", "rotate x 1# no space\n")
    expect run_command("mark hw") == CommandResult {
      stdout: "{header}ann,shortest,1,1,4,4\nbob,solved,2,1,4,4\ncy,invalid,,1,,4\n",
      stderr: "shuffle: hw/answers/cy.txt: 'rotate x 1# no space' isn't one of this puzzle's moves\n",
    }
  })
}

test "mark agrees with check and show, whatever another student hands in" (
  seed: u64,
  junk: List<u8>,
) with scenarios {
  set_time_limit(120s)
  var rng = random.new(seed), key = random_mixed_exercise(edit rng)
  answer = helpers.random_answer(edit rng, key.puzzle, rng.below(5))
  reached = key.puzzle.after(answer)
  key.puzzle.goal[0] = reached[0]
  if rng.chance(0.7) {
    key.puzzle.goal = reached.map(label => some(label))
    if rng.chance(0.5) { key.solution = answer }
  }

  limit = "--limit {rng.between(1, 1 << rng.below(9))}"
  with_tool(() => {
    for name in ["ann", "bob"] {
      scenarios.write_file("hw/key/{name}.puzzle", key.file_text())
    }

    scenarios.write_file("hw/answers/ann.txt", junk)
    scenarios.write_file("hw/answers/bob.txt", exercise.answer_text(key.puzzle, answer))

    ran = run_command("mark hw {limit}")
    expect ran.stdout == header + plain_mark("ann", limit) + plain_mark("bob", limit)
    expect ran.exit_code == 0 and ran.stderr.lines().size == ran.stdout.count("invalid")
  })
}

// Returns a student's line, from what `show` and `check` print.
fn plain_mark(name: Str, limit: Str) -> Text {
  shown = run_command("show hw/key/{name}.puzzle {limit}").stdout
  best = (shown.cut_text("\nTarget: ").1 else "").cut(' ').0
  checked = run_command("check hw/key/{name}.puzzle --answer hw/answers/{name}.txt {limit}")
  if checked.exit_code == 2 {
    return "{name},invalid,,{best},,{last_count(shown).cut(',').1 else ""}\n"
  }

  verdict = if checked.stdout.ends_with("the shortest possible!\n") {
    "shortest"
  } else {
    ["solved", "unsolved"][checked.exit_code]
  }

  "{name},{verdict},{checked.stdout.count("\nStep ")},{best},{last_count(checked.stdout)}\n"
}

// Turns the last picture's "3 of 4 in place" into "3,4".
fn last_count(drawn: Str) -> Text {
  lines = drawn.lines()
  line = lines.last_where(each => each.ends_with(" in place")) else panic("nothing was drawn")
  line.trim().trim_suffix(" in place").replace(" of ", ",")
}

test "an answer that isn't there is missing, and one that can't be read is invalid" with scenarios {
  with_tool(() => {
    for name in ["ann", "bob"] { scenarios.write_file("hw/key/{name}.puzzle", ends) }
    expect run_command("mark hw") == CommandResult {
      stdout: "{header}ann,missing,,3,,4\nbob,missing,,3,,4\n",
      stderr: "shuffle: hw/answers: no such file or folder\n",
    }

    scenarios.write_file("hw/answers/ann.txt/inside", "")
    scenarios.write_file("hw/answers/bob.txt", "")
    scenarios.write_file("hw/answers/two\nlines\u{1b}[31m", "")
    scenarios.main_host().edit_disk(disk => { disk.denied = ["hw/answers/bob.txt"] })
    expect run_command("mark hw") == CommandResult {
      stdout: "{header}ann,invalid,,3,,4\nbob,invalid,,3,,4\n",
      stderr: """
        shuffle: hw/answers/ann.txt: it's a folder
        shuffle: hw/answers/bob.txt: access is denied
        shuffle: hw/answers/two\\x0alines\\x1b[31m: it belongs to no student

        """,
    }
  })
}

test "an answer of more than 1,000,000 bytes is too large to mark, though check takes it"
    with scenarios {
  with_tool(() => {
    for name in ["ann", "bob"] { scenarios.write_file("hw/key/{name}.puzzle", ends) }
    scenarios.write_file("hw/answers/ann.txt", "{ends_answer} #".pad_end(1_000_001))
    scenarios.write_file("hw/answers/bob.txt", "{ends_answer} #".pad_end(1_000_000))
    expect run_command("mark hw") == CommandResult {
      stdout: "{header}ann,invalid,,3,,4\nbob,shortest,3,3,4,4\n",
      stderr: "shuffle: hw/answers/ann.txt: it's too large\n",
    }

    expect run_command("check ends -a hw/answers/ann.txt").exit_code == 0
  })
}

test "a long wrong move is quoted in part, wherever it's written" with scenarios {
  with_tool(() => {
    move = "rotate x {"1234567890".repeat(9)}"
    refusal = "'rotate x {"1234567890".repeat(7)}1...' isn't one of this puzzle's moves"
    scenarios.write_file("hw/key/dee.puzzle", commented)
    scenarios.write_file("hw/answers/dee.txt", "{move}\n")
    expect run_command("mark hw") == CommandResult {
      stdout: "{header}dee,invalid,,1,,4\n",
      stderr: "shuffle: hw/answers/dee.txt: {refusal}\n",
    }

    expect ending("{each("check", "hint")} ends '{move}'") == (2, "shuffle: {refusal}")
    expect run_command("play ends", input: move).stdout.contains("\n{refusal}. ")
    scenarios.write_file("wrong", "{commented}solution {move}")
    expect ending("show wrong") == (2, "shuffle: wrong: line 4: {refusal}")
  })
}

fn make_link(target: Path, at: Path) {
  scenarios.main_host().run_function(() => {
    file_details.make_symlink(target, at) catch error { panic("{error}") }
  })
}

const ends_answer = "left x 1; right x 2; left x 1"

test "an answer that's a link is invalid, wherever it leads" with scenarios {
  with_tool(() => {
    for name in ["ann", "bob"] { scenarios.write_file("hw/key/{name}.puzzle", ends) }
    scenarios.write_file("hw/answers/bob.txt", ends_answer)
    target: Path = each("bob.txt", "../key/ann.puzzle", "/here/mine", "/tmp", "nowhere", "ann.txt")
    make_link(target, "hw/answers/ann.txt")
    expect run_command("mark hw") == CommandResult {
      stdout: "{header}ann,invalid,,3,,4\nbob,shortest,3,3,4,4\n",
      stderr: "shuffle: hw/answers/ann.txt: it's a symbolic link, which isn't followed\n",
    }
  })
}

test "a key, the homework's folder and the folders in it may be links" with scenarios {
  with_tool(() => {
    scenarios.write_file("inbox/ann.txt", ends_answer)
    for folder in ["week1", "keys"] { scenarios.write_file("{folder}/notes", "") }
    make_link("../ends", "keys/ann.puzzle")
    make_link("../keys", "week1/key")
    make_link("../inbox", "week1/answers")
    make_link("week1", "hw")
    expect run_command("mark {each("hw", "./hw/", "hw/.")}")
      == CommandResult { stdout: "{header}ann,shortest,3,3,4,4\n" }
  })
}

test "answers are marked even if their folder can't be listed" with scenarios {
  with_tool(() => {
    scenarios.write_file("hw/key/ann.puzzle", ends)
    scenarios.write_file("hw/answers/ann.txt", ends_answer)
    mode = each(0o311, 0o111)
    scenarios.main_host().run_function(() => {
      file_details.chmod("hw/answers", mode) catch error { panic("{error}") }
    })

    expect run_command("mark hw") == CommandResult {
      stdout: "{header}ann,shortest,3,3,4,4\n",
      stderr: "shuffle: hw/answers: access is denied\n",
    }
  })
}

test "mark says so if answers is a link to a folder that was renamed" with scenarios {
  with_tool(() => {
    scenarios.write_file("hw/key/ann.puzzle", ends)
    scenarios.write_file("renamed/ann.txt", ends_answer)
    make_link("../inbox", "hw/answers")
    expect run_command("mark hw") == CommandResult {
      stdout: "{header}ann,missing,,3,,4\n",
      stderr: "shuffle: hw/answers: no such file or folder\n",
    }
  })
}

// What may be at the name of the answers' folder, or at the end of the links from there.
type Inbox = folder | nothing | file | forbidden | endless_link

test "mark has one line about answers just if it can't be listed" with scenarios {
  (inbox, links) = (each(Inbox.all), each(0..3))
  with_tool(() => {
    scenarios.write_file("hw/key/ann.puzzle", ends)
    if links > 0 { make_link("second", "hw/answers") }
    if links > 1 { make_link("third", "hw/second") }

    name = ["answers", "second", "third"][links]
    last = "hw/{name}"
    match inbox {
      :folder | :forbidden => scenarios.write_file("{last}/ann.txt", ends_answer)
      :nothing => {}
      :file => scenarios.write_file(last, ends_answer)
      :endless_link => make_link("answers", "hw/{name}")
    }

    if inbox is :forbidden {
      scenarios.main_host().edit_disk(disk => { disk.denied = [last] })
    }

    ran = run_command("mark hw")
    expect ran.exit_code == 0 and ran.stdout.starts_with("{header}ann,")
    expect ran.stderr.count("shuffle: hw/answers: ") == if inbox is :folder { 0 } else { 1 }
  })
}

test "mark is refused, with the file's name, if there's no key or a bad one" with scenarios {
  (file, text, message) = each(
    ("handouts/ann.puzzle", ends, "\"hw/key\": no such file or folder"),
    ("key/notes.txt", ends, "hw/key: it has no .puzzle files"),
    ("key/z,1.puzzle", ends, "hw/key/z,1.puzzle: 'z,1' isn't a name. "),
    ("key/zed.puzzle", "junk", "hw/key/zed.puzzle: line 1: "),
    ("key/zed.puzzle/inside", ends, "\"hw/key/zed.puzzle\": "),
  )

  with_tool(() => {
    if file.contains("key/z") { scenarios.write_file("hw/key/ann.puzzle", ends) }
    scenarios.write_file("hw/answers/ann.txt", "junk")
    scenarios.write_file("hw/{file}", text)
    ran = run_command("mark hw")
    expect ran.exit_code == 2 and ran.stdout == "" and ran.stderr.lines().size == 1
    expect ran.stderr.starts_with("shuffle: {message}")
  })
}

test "mark exits with 2 if it can't print the marks" with scenarios {
  with_tool(() => {
    scenarios.write_file("hw/key/ann.puzzle", ends)
    running = scenarios.start_command("mark hw")
    running.close_output()
    expect running.wait_for_exit(10s) == 2
  })
}
