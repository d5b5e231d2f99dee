fn mistake_in(text: Str) -> Text {
  _ = parse(text) catch mistake { return mistake.message }
  "nothing"
}

test "names are read in order, past comments, spaces and what Windows adds" {
  expect parse("\u{feff}# Tuesday's class\r\neve\r\n  ann \r\n\r\n # left\r\n\tZed.9\r\n0_a-")
    == ["eve", "ann", "Zed.9", "0_a-"].map(name => Student { name })
  expect parse("\u{feff}{"a".repeat(40)}") == [Student { name: "a".repeat(40) }]
}

test "a bad name is refused with its line" {
  long = "a".repeat(41)
  name = each(".ann", "-ann", "_ann", "..", "a/b", "a b", "a,b", "ann # new", "zoë", long[..])
  expect mistake_in("# names\n\nbob\n{name}\n").starts_with("line 4: '{name}' isn't a name. ")
}

test "a repeated name is refused with its line, whatever its case" {
  expect mistake_in("# names\nann\n\nbob\nAnn\n") == "line 5: 'Ann' repeats the name 'ann'"
}

test "a roster has 1 to 500 names" {
  full = List<Text>.filled_by(500, number => "s{number}\n").join("")
  expect parse("{full}\n# That's all.\n").size == 500
  expect mistake_in("{full}\nlate\n") == "line 502: a roster can have at most 500 names"
  expect mistake_in(each("", "\n# nobody\n")) == "a roster needs a name"
}

test "a line may have a seed, with any number of leading zeros" {
  expect parse("ann\r\n  bob: seed 00500 \r\ncy: seed 0\ndee: seed 000018446744073709551615") == [
    Student { name: "ann" },
    Student { name: "bob", seed: 500 },
    Student { name: "cy", seed: 0 },
    Student { name: "dee", seed: u64.max_value() },
  ]
}

test "a seed's line reads back" (seed: u64) {
  expect parse(seed_line("seed", seed)) == [Student { name: "seed", seed }]
}

test "a seed is digits alone, and is spaced just as it's printed" {
  for digits in ["18446744073709551616", "-1", "+1", " 1", "1 2", "1_0", "0x1", "1 # late", "١"] {
    expect mistake_in("ann\nbob: seed {digits}").starts_with("line 2: '{digits}' isn't a seed. ")
  }

  for line in ["bob: 3", "bob: seed", "bob:seed 3", "bob: Seed 3"] {
    expect mistake_in("# names\nann\n{line}") == "line 3: '{line}' isn't 'NAME' or 'NAME: seed N'"
  }
}

test "the rules for names cover both kinds of line together" {
  expect mistake_in("ann: seed 1\n\nbob: seed 3\nANN\n") == "line 4: 'ANN' repeats the name 'ann'"
  expect mistake_in("ann\nAnn: seed 1") == "line 2: 'Ann' repeats the name 'ann'"
  for name in ["../ann", "ann ", ""] {
    expect mistake_in("{name}: seed 1").starts_with("line 1: '{name}' isn't a name. ")
  }

  full = List<Text>.filled_by(250, number => "s{number}\nt{number}: seed {number}\n").join("")
  expect mistake_in("{full}{each("late", "late: seed 999")}")
    == "line 501: a roster can have at most 500 names"
}
