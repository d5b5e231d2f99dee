fn mistake_in(text: Str) -> Text {
  _ = parse(text) catch mistake { return mistake.message }
  "nothing"
}

test "names are read in order, past comments, spaces and what Windows adds" {
  expect parse("\u{feff}# Tuesday's class\r\neve\r\n  ann \r\n\r\n # left\r\n\tZed.9\r\n0_a-")
    == ["eve", "ann", "Zed.9", "0_a-"]
  expect parse("\u{feff}{"a".repeat(40)}") == ["a".repeat(40)]
}

test "a bad name is refused with its line" {
  long = "a".repeat(41)
  name = each(".ann", "-ann", "_ann", "..", "a/b", "a b", "a,b", "ann # new", "zoë", long[..])
  expect mistake_in("# names\n\nbob\n{name}\n").starts_with("line 4: '{name}' isn't a name. ")
}

test "a repeated name is refused with its line, whatever its case" {
  expect mistake_in("# names\nann\n\nbob\nAnn\n") == "line 5: 'Ann' repeats the name 'ann'"
}

test "a roster has 1 to 500 names" {
  full = List<Text>.filled_by(500, number => "s{number}\n").join("")
  expect parse("{full}\n# That's all.\n").size == 500
  expect mistake_in("{full}\nlate\n") == "line 502: a roster can have at most 500 names"
  expect mistake_in(each("", "\n# nobody\n")) == "a roster needs a name"
}
