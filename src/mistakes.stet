// What's wrong with a file or an answer that the program was given, and where it is.

// The message is in words for the person who wrote it.
pub data Mistake { message: Text }

pub fn Mistake.on_line(self, number: Int) -> Mistake {
  Mistake { message: "line {number}: {@message}" }
}

pub fn Mistake.in_file(self, name: Str) -> Mistake { Mistake { message: "{name}: {@message}" } }
