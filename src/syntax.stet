// The lines and comments of a puzzle or an answer. A # that begins a word begins a comment, which
// runs to the end of its line.

pub const byte_order_mark = "\u{feff}"

const between_words = ascii_set_where(byte => byte.is_space())
const between_moves = ascii_set_where(byte => byte.is_space() or byte == ';')

pub fn lines(text: Str) -> List<Str> { text.trim_prefix(byte_order_mark).lines() }

// Here only a space ends a word, since a label may have a semicolon in it, as `a;#` does.
pub fn without_comment(line: Str) -> Str { before_comment(line, between_words) }

// In a list of moves, a semicolon ends a word too.
pub fn moves_without_comment(line: Str) -> Str { before_comment(line, between_moves) }

fn before_comment(line: Str, separators: AsciiSet) -> Str {
  from line

  for at, byte in line.bytes {
    if byte == '#' and (at == 0 or separators.has(line[at - 1])) { return line[..at] }
  }

  line
}
