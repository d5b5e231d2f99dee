// What the tests in commands/ share. They run the real main on a simulated machine.
import server/scenarios { run_command }
import ./helpers { ring }

pub const ends = """
  title Clear the ends
  start x = a b c d
  goal x = . b c .
  allow left x *
  allow right x *
  """

pub const class = "\u{feff}# Tuesday's class\r\neve\r\n  ann \r\n\r\nZed.9\r\ndee\r\nbob\r\n"

pub const header = "student,result,moves,target,placed,required\n"

pub fn with_tool(scene: fn()) {
  ring_text = ring()
  files: List<(Str, [u8])> = [
    ("ends", ends.bytes),
    ("ring", ring_text.bytes),
    ("mine", "# my first try\nleft x 1\nright x 2\n".bytes),
    ("broken", "start x = a\ngoal y = a".bytes),
  ]

  scenarios.run(main, autostart: false, files: files, scene)
}

// Returns a command's exit code, and the last line that it printed.
pub fn ending(arguments: Str, input: Str = "") -> (Int, Text) {
  ran = run_command(arguments, input: input)
  (ran.exit_code, (ran.stdout + ran.stderr).lines().last() else "")
}
