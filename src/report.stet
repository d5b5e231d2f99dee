// Writes the program's messages to standard error, each as one line that begins with its name.
import io
import system

// Says why a run is ending, and returns its exit code.
pub fn failure(exit_code: u8, message: Str) -> u8 { io.report(exit_code, line(message)) }

// Tells of something that doesn't end the run.
pub fn warning(message: Str) { io.print_error("{line(message)}") }

// A message may quote someone else's file, so its line breaks and control characters are escaped.
fn line(message: Str) -> LogLine { "shuffle: {system.unquoted_line(message)}" }
