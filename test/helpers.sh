# What the scripts here and in slow/ share. They keep a run's output in the files out and errors.

# Runs the built program with all but the first argument, which is the exit code that it has to give.
expect_exit() {
  expected_code=$1
  shift
  code=0
  "$PROGRAM" "$@" > out 2> errors || code=$?
  if [ "$code" != "$expected_code" ]; then
    echo "$*: expected exit code $expected_code, but got $code: $(cat errors)"
    exit 1
  fi
}

# The file has to have this text in it.
expect_text() {
  grep -qF -- "$2" "$1" || { echo "expected '$2', but got: $(tail -n 3 "$1")"; exit 1; }
}

# The file has to have just these lines.
expect_lines() {
  file=$1
  shift
  for line; do printf '%s\n' "$line"; done | diff - "$file"
}

# `assign` has to have printed just these seeds.
expect_seeds() {
  sed 's/.*: seed //' out > seeds
  expect_lines seeds "$@"
}

# Lists this many students in class.txt.
roster() { seq "$1" | sed 's/^/s/' > class.txt; }

# Prints the lesson `transpose` with only its first column required, which leaves 43,680 possible goals.
column_puzzle() { grep -v '^goal [xyz]' "$(dirname "$0")/../lessons/6-transpose.puzzle"; }
