// The command `mark`: its results, and which files it reads.
import file_details
import random
import server/scenarios { CommandResult, run_command }
import ../answers
import ../helpers { random_answer, random_mixed_exercise, ring }
import ../main { class, ending, ends, header, with_tool }

const commented = "start x = a b c d  # input\ngoal x = b c d a  # input\nallow rotate x *\n"

const ends_answer = "left x 1; right x 2; left x 1"

// What may be at the name of the answers' folder, or at the end of the links from there.
type Inbox = folder | nothing | file | forbidden | endless_link

// Returns a student's line, from what `show` and `check` print.
fn plain_mark(name: Str, limit: Str) -> Text {
  shown = run_command("show hw/key/{name}.puzzle {limit}").stdout
  best = (shown.cut_text("\nTarget: ").1 else "").cut(' ').0
  checked = run_command("check hw/key/{name}.puzzle --answer hw/answers/{name}.txt {limit}")
  if checked.exit_code == 2 {
    return "{name},invalid,,{best},,{last_count(shown).cut(',').1 else ""}\n"
  }

  verdict = if checked.stdout.ends_with("the shortest possible!\n") {
    "shortest"
  } else {
    ["solved", "unsolved"][checked.exit_code]
  }

  "{name},{verdict},{checked.stdout.count("\nStep ")},{best},{last_count(checked.stdout)}\n"
}

// Turns the last picture's "3 of 4 in place" into "3,4".
fn last_count(drawn: Str) -> Text {
  lines = drawn.lines()
  line = lines.last_where(each => each.ends_with(" in place")) else panic("nothing was drawn")
  line.trim().trim_suffix(" in place").replace(" of ", ",")
}

fn make_link(target: Path, at: Path) {
  scenarios.main_host().run_function(() => {
    file_details.make_symlink(target, at) catch error { panic("{error}") }
  })
}

test "mark judges a class's answers by their keys, and writes nothing" with scenarios {
  with_tool(() => {
    scenarios.write_file("class.txt", class)
    expect run_command("assign unzip class.txt hw --seed 1").exit_code == 0
    scenarios.write_file("hw/answers/ann.txt", "# my answer\nzip y x\nzip y x\nzip y x\n")
    scenarios.write_file("hw/answers/Zed.9.txt", "{"zip x y; ".repeat(6)}zip y x\n")
    scenarios.write_file("hw/answers/dee.txt", "unzip x y\n")
    scenarios.write_file("hw/answers/anne.txt", "zip x y\n")

    // Bob has copied Ann's answer, and her handout too.
    scenarios.write_file("hw/answers/bob.txt", "zip y x; zip y x; zip y x\n")
    handout = scenarios.read_file("hw/handouts/ann.puzzle") else panic("Ann has a handout")
    scenarios.write_file("hw/handouts/bob.puzzle", handout)

    changes = scenarios.main_host().edit_disk(disk => disk.changes_tried)
    expect run_command("mark hw") == CommandResult {
      stdout: header + """
        Zed.9,solved,7,3,16,16
        ann,shortest,3,3,16,16
        bob,unsolved,3,3,0,16
        dee,invalid,,3,,16
        eve,missing,,3,,16

        """,
      stderr: """
        shuffle: hw/answers/dee.txt: 'unzip x y' isn't one of this puzzle's moves
        shuffle: hw/answers/anne.txt: it belongs to no student

        """,
    }

    expect run_command("assign transpose class.txt hw --seed 1")
      == CommandResult { exit_code: 2, stderr: "shuffle: \"hw\": it already exists\n" }
    expect scenarios.main_host().edit_disk(disk => disk.changes_tried) == changes
  })
}

test "mark takes keys that were written by hand, at the limit that it's given" with scenarios {
  with_tool(() => {
    cases: List<(Str, Str, Size)> = [
      (
        "a",
        "f g h a b c d e\nsolution rotate x 1; rotate x 1; rotate x 1; rotate x 1; rotate x 1",
        5,
      ),
      ("a-2", "f g h a b c d e", 5),
      ("b", "e f g h ? ? ? ?", 4),
      ("c", "a b d c ? ? ? .", 0),
      ("d", "c d ? ? ? ? ? ?", 3),
    ]

    for (name, goal, rotations) in cases {
      scenarios.write_file("hw/key/{name}.puzzle", ring(goal))
      scenarios.write_file("hw/answers/{name}.txt", "rotate x 1\n".repeat(rotations))
    }

    for ignored in ["key/notes.txt", "key/._a.puzzle", "answers/.DS_Store"] {
      scenarios.write_file("hw/{ignored}", "junk\n")
    }

    expect run_command("mark hw --limit 3") == CommandResult {
      stdout: header + """
        a,solved,5,5,8,8
        a-2,solved,5,,8,8
        b,shortest,4,,4,4
        c,unsolved,0,,2,5
        d,unsolved,3,2,0,2

        """,
    }
  })
}

test "mark reads past a comment after a row or a move" with scenarios {
  with_tool(() => {
    for name in ["ann", "bob", "cy"] { scenarios.write_file("hw/key/{name}.puzzle", commented) }
    scenarios.write_file("hw/answers/ann.txt", "rotate x 1 # done; rotate x 1\n")
    scenarios.write_file("hw/answers/bob.txt", "rotate x 2\t#halfway\r\nrotate x 3; # there\r\n")
    scenarios.write_file("hw/answers/cy.txt", "rotate x 1# no space\n")
    expect run_command("mark hw") == CommandResult {
      stdout: "{header}ann,shortest,1,1,4,4\nbob,solved,2,1,4,4\ncy,invalid,,1,,4\n",
      stderr: "shuffle: hw/answers/cy.txt: 'rotate x 1# no space' isn't one of this puzzle's moves\n",
    }
  })
}

test "mark agrees with check and show, whatever another student hands in" (
  seed: u64,
  junk: List<u8>,
) with scenarios {
  set_time_limit(120s)
  var rng = random.new(seed), key = random_mixed_exercise(edit rng)
  answer = random_answer(edit rng, key.puzzle, rng.below(5))
  reached = key.puzzle.after(answer)
  key.puzzle.goal[0] = reached[0]
  if rng.chance(0.7) {
    key.puzzle.goal = reached.map(label => some(label))
    if rng.chance(0.5) { key.solution = answer }
  }

  limit = "--limit {rng.between(1, 1 << rng.below(9))}"
  with_tool(() => {
    for name in ["ann", "bob"] {
      scenarios.write_file("hw/key/{name}.puzzle", key.file_text())
    }

    scenarios.write_file("hw/answers/ann.txt", junk)
    scenarios.write_file("hw/answers/bob.txt", answers.format(key.puzzle, answer))

    ran = run_command("mark hw {limit}")
    expect ran.stdout == header + plain_mark("ann", limit) + plain_mark("bob", limit)
    expect ran.exit_code == 0 and ran.stderr.lines().size == ran.stdout.count("invalid")
  })
}

test "an answer that isn't there is missing, and one that can't be read is invalid" with scenarios {
  with_tool(() => {
    for name in ["ann", "bob"] { scenarios.write_file("hw/key/{name}.puzzle", ends) }
    expect run_command("mark hw") == CommandResult {
      stdout: "{header}ann,missing,,3,,4\nbob,missing,,3,,4\n",
      stderr: "shuffle: hw/answers: no such file or folder\n",
    }

    scenarios.write_file("hw/answers/ann.txt/inside", "")
    scenarios.write_file("hw/answers/bob.txt", "")
    scenarios.write_file("hw/answers/two\nlines\u{1b}[31m", "")
    scenarios.main_host().edit_disk(disk => { disk.denied = ["hw/answers/bob.txt"] })
    expect run_command("mark hw") == CommandResult {
      stdout: "{header}ann,invalid,,3,,4\nbob,invalid,,3,,4\n",
      stderr: """
        shuffle: hw/answers/ann.txt: it's a folder
        shuffle: hw/answers/bob.txt: access is denied
        shuffle: hw/answers/two\\x0alines\\x1b[31m: it belongs to no student

        """,
    }
  })
}

test "an answer of more than 1,000,000 bytes is too large to mark, though check takes it"
    with scenarios {
  with_tool(() => {
    for name in ["ann", "bob"] { scenarios.write_file("hw/key/{name}.puzzle", ends) }
    scenarios.write_file("hw/answers/ann.txt", "{ends_answer} #".pad_end(1_000_001))
    scenarios.write_file("hw/answers/bob.txt", "{ends_answer} #".pad_end(1_000_000))
    expect run_command("mark hw") == CommandResult {
      stdout: "{header}ann,invalid,,3,,4\nbob,shortest,3,3,4,4\n",
      stderr: "shuffle: hw/answers/ann.txt: it's too large\n",
    }

    expect run_command("check ends -a hw/answers/ann.txt").exit_code == 0
  })
}

test "a long wrong move is quoted in part, wherever it's written" with scenarios {
  with_tool(() => {
    move = "rotate x {"1234567890".repeat(9)}"
    refusal = "'rotate x {"1234567890".repeat(7)}1...' isn't one of this puzzle's moves"
    scenarios.write_file("hw/key/dee.puzzle", commented)
    scenarios.write_file("hw/answers/dee.txt", "{move}\n")
    expect run_command("mark hw") == CommandResult {
      stdout: "{header}dee,invalid,,1,,4\n",
      stderr: "shuffle: hw/answers/dee.txt: {refusal}\n",
    }

    expect ending("{each("check", "hint")} ends '{move}'") == (2, "shuffle: {refusal}")
    expect run_command("play ends", input: move).stdout.contains("\n{refusal}. ")
    scenarios.write_file("wrong", "{commented}solution {move}")
    expect ending("show wrong") == (2, "shuffle: wrong: line 4: {refusal}")
  })
}

test "an answer that's a link is invalid, wherever it leads" with scenarios {
  with_tool(() => {
    for name in ["ann", "bob"] { scenarios.write_file("hw/key/{name}.puzzle", ends) }
    scenarios.write_file("hw/answers/bob.txt", ends_answer)
    target: Path = each("bob.txt", "../key/ann.puzzle", "/here/mine", "/tmp", "nowhere", "ann.txt")
    make_link(target, "hw/answers/ann.txt")
    expect run_command("mark hw") == CommandResult {
      stdout: "{header}ann,invalid,,3,,4\nbob,shortest,3,3,4,4\n",
      stderr: "shuffle: hw/answers/ann.txt: it's a symbolic link, which isn't followed\n",
    }
  })
}

test "a key, the homework's folder and the folders in it may be links" with scenarios {
  with_tool(() => {
    scenarios.write_file("inbox/ann.txt", ends_answer)
    for folder in ["week1", "keys"] { scenarios.write_file("{folder}/notes", "") }
    make_link("../ends", "keys/ann.puzzle")
    make_link("../keys", "week1/key")
    make_link("../inbox", "week1/answers")
    make_link("week1", "hw")
    expect run_command("mark {each("hw", "./hw/", "hw/.")}")
      == CommandResult { stdout: "{header}ann,shortest,3,3,4,4\n" }
  })
}

test "answers are marked even if their folder can't be listed" with scenarios {
  with_tool(() => {
    scenarios.write_file("hw/key/ann.puzzle", ends)
    scenarios.write_file("hw/answers/ann.txt", ends_answer)
    mode = each(0o311, 0o111)
    scenarios.main_host().run_function(() => {
      file_details.chmod("hw/answers", mode) catch error { panic("{error}") }
    })

    expect run_command("mark hw") == CommandResult {
      stdout: "{header}ann,shortest,3,3,4,4\n",
      stderr: "shuffle: hw/answers: access is denied\n",
    }
  })
}

test "mark says so if answers is a link to a folder that was renamed" with scenarios {
  with_tool(() => {
    scenarios.write_file("hw/key/ann.puzzle", ends)
    scenarios.write_file("renamed/ann.txt", ends_answer)
    make_link("../inbox", "hw/answers")
    expect run_command("mark hw") == CommandResult {
      stdout: "{header}ann,missing,,3,,4\n",
      stderr: "shuffle: hw/answers: no such file or folder\n",
    }
  })
}

test "mark has one line about answers just if it can't be listed" with scenarios {
  (inbox, links) = (each(Inbox.all), each(0..3))
  with_tool(() => {
    scenarios.write_file("hw/key/ann.puzzle", ends)
    if links > 0 { make_link("second", "hw/answers") }
    if links > 1 { make_link("third", "hw/second") }

    name = ["answers", "second", "third"][links]
    last = "hw/{name}"
    match inbox {
      :folder | :forbidden => scenarios.write_file("{last}/ann.txt", ends_answer)
      :nothing => {}
      :file => scenarios.write_file(last, ends_answer)
      :endless_link => make_link("answers", "hw/{name}")
    }

    if inbox is :forbidden {
      scenarios.main_host().edit_disk(disk => { disk.denied = [last] })
    }

    ran = run_command("mark hw")
    expect ran.exit_code == 0 and ran.stdout.starts_with("{header}ann,")
    expect ran.stderr.count("shuffle: hw/answers: ") == if inbox is :folder { 0 } else { 1 }
  })
}

test "mark is refused, with the file's name, if there's no key or a bad one" with scenarios {
  (file, text, message) = each(
    ("handouts/ann.puzzle", ends, "\"hw/key\": no such file or folder"),
    ("key/notes.txt", ends, "hw/key: it has no .puzzle files"),
    ("key/z,1.puzzle", ends, "hw/key/z,1.puzzle: 'z,1' isn't a name. "),
    ("key/zed.puzzle", "junk", "hw/key/zed.puzzle: line 1: "),
    (
      "key/zed.puzzle",
      "# by hand\nstart x =#a b\ngoal x = b ?\nallow rotate x 1\n",
      "hw/key/zed.puzzle: line 2: a label can't begin with #",
    ),
    ("key/zed.puzzle/inside", ends, "\"hw/key/zed.puzzle\": "),
  )

  with_tool(() => {
    if file.contains("key/z") { scenarios.write_file("hw/key/ann.puzzle", ends) }
    scenarios.write_file("hw/answers/ann.txt", "junk")
    scenarios.write_file("hw/{file}", text)
    ran = run_command("mark hw")
    expect ran.exit_code == 2 and ran.stdout == "" and ran.stderr.lines().size == 1
    expect ran.stderr.starts_with("shuffle: {message}")
  })
}

test "mark exits with 2 if it can't print the marks" with scenarios {
  with_tool(() => {
    scenarios.write_file("hw/key/ann.puzzle", ends)
    running = scenarios.start_command("mark hw")
    running.close_output()
    expect running.wait_for_exit(10s) == 2
  })
}
