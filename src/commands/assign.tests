// The command `assign`: which puzzles it sets, and what it leaves on the disk.
import io
import random
import server/scenarios { CommandResult, run_command }
import ../main { class, ending, ends, header, with_tool }

// Returns every file and folder in the machine's working folder, hidden or not.
fn all_names() -> List<Text> {
  scenarios.main_host().run_function(() => {
    (io.walk(".", _ => true) catch error { panic("{error}") }).map(entry => entry.name)
  })
}

fn goal_in(text: Str) -> Text {
  text.lines().filter(line => line.starts_with("goal ")).join("\n")
}

// Returns the seed and the text of each puzzle that `assign` should set, by running `generate`.
fn plain_assignments(
  count: Size,
  first_seed: u64,
  options: Str,
  kept: [(u64, Text)] = [],
) -> List<(u64, Text)> {
  var found = List<(u64, Text)>(), skips = "", seed = first_seed
  var goals = Set.of(kept.map(each => goal_in(each.1)))
  while found.size < count and skips.size < 200 and not skips.ends_with("u".repeat(30)) {
    made = run_command("generate template --seed {seed} {options}")
    goal = goal_in(made.stdout)
    if kept.any(each => each.0 == seed) {
      skips.clear()
    } else if made.exit_code != 0 or made.stderr != "" {
      skips.add("u")
    } else if not goals.add(goal) {
      skips.add("r")
    } else {
      found.push((seed, made.stdout))
      skips.clear()
    }

    seed = seed +% 1
  }

  found
}

fn assign_with(roster_text: Str, puzzle_name: Str, rest: Str) -> CommandResult {
  scenarios.write_file("class.txt", roster_text)
  run_command("assign {puzzle_name} class.txt {rest}")
}

// Returns the same for a roster with these seeds, or none if `assign` should fail.
fn plain_mixed_assignments(seeds: [u64?], first_seed: u64, options: Str) -> List<(u64, Text)>? {
  var kept = List<(u64, Text)>(), goals = List<Text>()
  for seed in seeds.filter_map(each => each) {
    made = run_command("generate template --seed {seed} {options}")
    if made.exit_code != 0 or made.stderr != "" or goals.has(goal_in(made.stdout)) { return none }
    kept.push((seed, made.stdout))
    goals.push(goal_in(made.stdout))
  }

  var others = plain_assignments(seeds.size - kept.size, first_seed, options, kept)
  if kept.size + others.size < seeds.size { return none }
  seeds.map(seed => if seed is none { others.remove(0) } else { kept.remove(0) })
}

fn files_of(folder: Str, name: Str) -> List<Text?> {
  ["key", "handouts"].map(kind => scenarios.read_file("{folder}/{kind}/{name}.puzzle"))
}

fn seeds_in(folder: Str) -> Text { scenarios.read_file("{folder}/seeds.txt") else "" }

// Sets a homework again from nothing but its folder, with these lines added to the roster.
fn assign_from(folder: Str, added: Str, rest: Str) -> CommandResult {
  saved = seeds_in(folder)
  options = saved.cut('\n').0.trim_prefix("#")
  assign_with(saved + added, "transpose", "{rest} {options}")
}

// Returns the name in the folder and the text of everything that's in it.
fn contents_of(folder: Str) -> List<(Text, Text?)> {
  all_names()
    .filter_map(path => ("{try path.strip_prefix("{folder}/")}", scenarios.read_file(path)))
}

test "assign writes each student's key and handout, and lists their seeds" with scenarios {
  with_tool(() => {
    scenarios.write_file("class.txt", class)
    expect run_command("assign unzip class.txt hw --seed 1") == CommandResult {
      stdout: "eve: seed 1\nann: seed 3\nZed.9: seed 7\ndee: seed 9\nbob: seed 11\n",
    }

    generated = run_command("generate unzip --seed 7").stdout
    key = generated.replace("Exercise 7", "Homework for Zed.9")
    expect scenarios.read_file("hw/key/Zed.9.puzzle") == key
    expect scenarios.read_file("hw/handouts/Zed.9.puzzle") == key.cut_text("\nsolution ").0

    made = all_names().filter(name => name.contains("hw"))
    expect made.size == 15 and made[..3] == ["hw", "hw/answers", "hw/handouts"]
  })
}

// At these limits, some or all of this template's seeds give a warning, and some repeat a goal.
test "assign sets the puzzles that generate gives, each with its own answer" (seed: u64)
    with scenarios {
  set_time_limit(120s)
  limit = "--limit {1 + seed % 13}"
  with_tool(() => {
    students = ["ann", "bob", "cy"]
    scenarios.write_file("class.txt", students.join("\n"))
    scenarios.write_file("template", "{ends}\nallow rotate x 1")
    ran = run_command("assign template class.txt hw --seed {seed} {limit}")
    expected = plain_assignments(students.size, seed, limit)
    if expected.size < students.size {
      expect ran.exit_code == 1 and ran.stderr.contains("only {expected.size} of 3 students")
      return
    }

    for index, (own_seed, text) in expected {
      name = students[index]
      expect ran.stdout.lines()[index] == "{name}: seed {own_seed}"
      expect scenarios.read_file("hw/key/{name}.puzzle")
        == text.replace("Exercise {own_seed}", "Homework for {name}")

      handout = "hw/handouts/{name}.puzzle {limit}"
      expect ending("show {handout}").1 == "Target: 3 moves, the shortest possible."
      expect ending("hint {handout}").1.starts_with("Hint: ")
      for author, (_, other) in expected {
        solution = other.cut_text("\nsolution ").1 else ""
        expect ending("check {handout} -a -", solution).0 == if author == index { 0 } else { 1 }
      }
    }
  })
}

test "a student with a seed keeps it, and the others count up from --seed" with scenarios {
  printed = "eve: seed 1\nann: seed 3\nZed.9: seed 7\ndee: seed 9\nbob: seed 11\n"
  kept = "cy: seed 7\nann: seed 1\nbob: seed 3\n"
  largest = "dee: seed 18446744073709551615"
  with_tool(() => {
    expect assign_with(printed, "unzip", "same") == CommandResult { stdout: printed }
    expect assign_with("{kept}# joined late\ndee\n", "unzip", "last --seed 1")
      == CommandResult { stdout: "{kept}dee: seed 9\n" }
    expect assign_with("dee\n{kept}", "unzip", "first --seed 1")
      == CommandResult { stdout: "dee: seed 9\n{kept}" }

    mixed = "ann\r\n  bob: seed 00500 \r\ncy\r\n{largest}\r\neve: seed 0\r\nfay"
    expect assign_with(mixed, "transpose", "hw --seed 20 --steps 4 --limit 100000")
      == CommandResult {
        stdout: "ann: seed 20\nbob: seed 500\ncy: seed 21\n{largest}\neve: seed 0\nfay: seed 22\n",
      }

    scenarios.write_file("hw/answers/bob.txt", "zip x y; zip x z; zip w x; zip w y\n")
    scenarios.write_file("hw/answers/cy.txt", "zip z w; zip x z; zip z y; zip w z\n")
    scenarios.write_file("hw/answers/dee.txt", "zip z w; zip z w; zip x z; zip x z\n")
    scenarios.write_file("hw/answers/eve.txt", "zip y z; zip y w; zip y x\n")
    expect run_command("mark hw") == CommandResult {
      stdout: header + """
        ann,missing,,4,,16
        bob,shortest,4,4,16,16
        cy,shortest,4,4,16,16
        dee,shortest,4,4,16,16
        eve,unsolved,3,4,10,16
        fay,missing,,4,,16

        """,
    }
  })
}

test "a roster's seed is refused if it gives no puzzle, a warning or another's goal"
    with scenarios {
  (text, template, options, message) = each(
    ("quentin: seed 4\n", "unzip", "--steps 12", "quentin's seed 4 gives no puzzle. "),
    ("ann\nquentin: seed 4\n", "ring", "--steps 9", "quentin's seed 4 gives no puzzle. "),
    ("ann: seed 1", "ring", "--steps 5 --limit 3", "ann's seed 1 gives a puzzle with a warning. "),
    ("ann: seed 1", "ring", "--steps 5 --limit 4", "ann's seed 1 gives a puzzle with a warning. "),
    ("ann: seed 1\ncy\nbob: seed 01", "unzip", "", "bob's seed 1 gives the same goal as ann's, "),
    ("ann: seed 1\ncy\nbob: seed 2", "unzip", "", "bob's seed 2 gives the same goal as ann's, "),
  )

  with_tool(() => {
    ran = assign_with(text, template, "hw --seed 1 {options}")
    expect ran.exit_code == 1 and ran.stdout == "" and ran.stderr.lines().size == 1
    expect ran.stderr.starts_with("shuffle: {message}")
    expect not all_names().any(name => name.contains("hw"))
  })
}

// The seeds are close together, so that they often meet each other and the count from --seed.
test "with seeds or without, students get what generate gives, and keep it" (seed: u64)
    with scenarios {
  set_time_limit(120s)
  var rng = random.new(seed)
  limit = "--limit {rng.between(5, 20)}"
  seeds =
    List<u64?>.filled_by(4, _ => if rng.chance(0.4) { seed +% u64(rng.below(8)) } else { none })
  lines = List<Text>.filled_by(4, at => if seeds[at] is some(own) {
    "s{at}: seed {own}"
  } else {
    "s{at}"
  })

  with_tool(() => {
    scenarios.write_file("template", "{ends}\nallow rotate x 1")
    ran = assign_with(lines.join("\n"), "template", "hw --seed {seed} {limit}")
    expected = plain_mixed_assignments(seeds, seed, limit) else {
      expect ran.exit_code == 1 and ran.stdout == "" and not all_names().has("hw")
      return
    }

    var printed = List<Text>.filled_by(4, at => "s{at}: seed {expected[at].0}\n")
    expect ran == CommandResult { stdout: printed.join("") }
    expect assign_with(ran.stdout, "template", "again {limit}") == ran
    for at, (own_seed, text) in expected {
      key = text.replace("Exercise {own_seed}", "Homework for s{at}")
      expect files_of("hw", "s{at}") == [key, key.cut_text("\nsolution ").0]
      expect files_of("again", "s{at}") == files_of("hw", "s{at}")
    }

    rng.shuffle(edit printed)
    staying = printed[..2].join("")
    expect assign_with(staying, "template", "fewer {limit}") == CommandResult { stdout: staying }
    for name in staying.lines().map(line => line.cut(':').0) {
      expect files_of("fewer", name) == files_of("hw", name)
    }
  })
}

test "a second late student doesn't change the first one's seed" with scenarios {
  with_tool(() => {
    first = "ann: seed 1\nbob: seed 2\ncy: seed 3\n"
    expect assign_with("ann\nbob\ncy\n", "transpose", "hw --seed 1").stdout == first
    expect seeds_in("hw") == "# --steps 3\n{first}"
    expect assign_with("{seeds_in("hw")}dee\n", "transpose", "late --seed 8").stdout
      == "{first}dee: seed 8\n"
    expect assign_with("{seeds_in("late")}eve\n", "transpose", "later --seed 9").stdout
      == "{first}dee: seed 8\neve: seed 9\n"
  })
}

test "seeds.txt has the run's options, and then what it printed" with scenarios {
  with_tool(() => {
    options = "--steps 4 --limit 100000"
    printed = CommandResult { stdout: "ann: seed 1\nbob: seed 2\ncy: seed 3\ndee: seed 8\n" }
    mixed = "ann: seed 1\nbob: seed 2\ncy: seed 3\ndee\n"
    expect assign_with(mixed, "transpose", "hw --seed 8 {options}") == printed
    expect seeds_in("hw") == "# {options}\n{printed.stdout}"
    expect run_command("assign transpose hw/seeds.txt hw2 --seed 50 {options}") == printed
  })
}

test "a folder is enough to set its homework again, however many students join" (seed: u64)
    with scenarios {
  set_time_limit(120s)
  var rng = random.new(seed), options = ""
  if rng.chance(0.7) { options.add(" --steps {rng.between(1, 3)}") }
  if rng.chance(0.5) { options.add(" --limit {rng.between(200, 5000)}") }

  // These are close together, so that a seed that was forgotten would go to someone else.
  firsts = List.filled_by(4, _ => seed +% u64(rng.below(4)))
  with_tool(() => {
    var ran = assign_with("s0\n", "transpose", "hw0 --seed {firsts[0]} {options}")
    for late in 1..=2 {
      ran = assign_from("hw{late - 1}", "s{late}\n", "hw{late} --seed {firsts[late]}")
      expect ran.exit_code == 0
      for at in 0..late {
        expect files_of("hw{late}", "s{at}") == files_of("hw{at}", "s{at}")
      }
    }

    expect assign_from("hw2", "", "again --seed {firsts[3]}") == ran
    expect contents_of("again") == contents_of("hw2")
  })
}

test "an assign that fails says why, and leaves nothing" with scenarios {
  with_tool(() => {
    scenarios.write_file("class.txt", "ann\nbob\n")
    scenarios.write_file("twice", "# names\nann\n\nbob\nAnn\n")
    scenarios.write_file("latin1", concat(["# caf", [u8(0xe9)], "\nzo", [u8(0xeb)]]))
    scenarios.write_file("huge", "ann: seed 1\nbob: seed 18446744073709551616\n")
    scenarios.write_file("neither", "# names\nann\nbob: 3\n")
    scenarios.write_file("both", "ann: seed 1\n\nbob: seed 3\nANN\n")
    scenarios.write_file("old/notes", "mine")
    before = all_names()

    // A search of this template would end with exit code 1, so a 2 shows that there was none.
    cases: List<(Str, Int, Str)> = [
      ("class.txt hw", 1, "found puzzles for only 1 of 2 students. The goals kept repeating. Try "),
      ("class.txt hw --limit 1", 1, "found puzzles for only 0 of 2 students. Too many seeds "),
      ("class.txt old", 2, "\"old\": it already exists"),
      ("class.txt ring", 2, "\"ring\": it already exists"),
      ("class.txt term/hw", 2, "term/hw: its parent folder doesn't exist"),
      ("class.txt ring/hw", 2, "ring/hw: its parent folder doesn't exist"),
      ("twice hw", 2, "twice: line 5: "),
      ("latin1 hw", 2, "latin1: line 2: "),
      ("huge hw", 2, "huge: line 2: "),
      ("neither hw", 2, "neither: line 3: "),
      ("both hw", 2, "both: line 4: "),
      ("missing hw", 2, "\"missing\": no such file or folder"),
      ("class.txt hw --steps 101", 2, "--steps must be 1 to 100"),
    ]

    for (arguments, exit_code, message) in cases {
      ran = run_command("assign ring {arguments}")
      expect ran.exit_code == exit_code and ran.stdout == ""
      expect ran.stderr.starts_with("shuffle: {message}")
      expect all_names() == before
    }
  })
}

test "assign leaves nothing if a write fails, whichever it is" with scenarios {
  with_tool(() => {
    scenarios.write_file("class.txt", "ann\n")
    host = scenarios.main_host()
    earlier = host.edit_disk(disk => disk.changes_tried)
    expect run_command("assign ends class.txt first --seed 1").exit_code == 0
    before = all_names()

    // The last two changes only remove the hidden folder that the homework was built in.
    needed = host.edit_disk(disk => disk.changes_tried) - earlier - 2
    for passing in 0..needed {
      host.edit_disk(disk => { disk.failing_changes = [passing] })
      ran = run_command("assign ends class.txt hw --seed 1")
      expect (passing, ran.exit_code, ran.stdout, all_names()) == (passing, 2, "", before)
    }

    for passing in needed..needed + 2 {
      host.edit_disk(disk => { disk.failing_changes = [passing] })
      expect run_command("assign ends class.txt hw{passing} --seed 1").exit_code == 0
      expect scenarios.read_file("hw{passing}/key/ann.puzzle")
        == scenarios.read_file("first/key/ann.puzzle")
    }
  })
}

test "assign removes its folder if it can't print the seeds" with scenarios {
  with_tool(() => {
    scenarios.write_file("class.txt", "ann\n")
    before = all_names()
    running = scenarios.start_command("assign ends class.txt hw")
    running.close_output()
    expect running.wait_for_exit(10s) == 2 and all_names() == before
  })
}

// Failed writes have their own tests above. A run that's killed while it undoes one can't finish.
test "a kill or a power cut leaves a whole homework or none" with scenarios {
  with_tool(() => {
    scenarios.write_file("class.txt", "ann\n")
    scenarios.check_all_or_nothing("assign ends class.txt hw --steps 1 --seed 1", except: [:error])
  })
}

test "of two assigns to one folder, just one is kept" with scenarios {
  with_tool(() => {
    scenarios.write_file("monday", "ann\n")
    scenarios.write_file("tuesday", "bob\n")
    scenarios.check_concurrent(
      "assign ends monday hw --steps 1 --seed 1",
      "assign ends tuesday hw --steps 1 --seed 2",
      busy: ["busy"],
    )
  })
}
