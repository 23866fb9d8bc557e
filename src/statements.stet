// What the netlist and the corner list have in common: a statement on each line, made of words.

pub data Statement { line_number: Int, words: List<Text> }

// A mistake in a file. It has no line number if it's about the whole file.
pub data Mistake { line_number: Int? = none, message: Text }

// Some editors show these as the end of a line, and `lines` doesn't split at them.
const other_line_breaks: List<Text> = ["\r", "\u{b}", "\u{c}", "\u{85}", "\u{2028}", "\u{2029}"]

spec fn words_before_comment(line: [u8]) -> List<List<u8>> { line.cut('#').0.word_list() }

// The words of each line that has any outside a comment.
pub spec fn worded_lines(lines: [Str]) -> List<List<List<u8>>> {
  lines.map(line => words_before_comment(line)).filter(words => words.size > 0)
}

// Leaves out blank lines and comments, which start with #.
pub fn split(text: Str) -> List<Statement> {
  claim if succeeds {
    result.map(statement => statement.words) == worded_lines(text.lines())
  }

  var statements = List<Statement>()
  for index, line in text.lines() {
    invariant statements.map(statement => statement.words) == worded_lines(text.lines()[..index])

    // What looks like the next statement would be skipped as part of a comment or a gate.
    if other_line_breaks.any(line_break => line.trim().contains(line_break)) {
      fail Mistake { line_number: index + 1, message: "a line has to end with LF or CR LF" }
    }

    (code, _) = line.cut('#')
    words = code.words().map(word => "{word}")
    prove words == words_before_comment(line)
    if not words.is_empty() { statements.push(Statement { line_number: index + 1, words }) }
  }

  statements
}

pub fn Statement.mistake(self, message: Str) -> Mistake {
  Mistake { line_number: @line_number, message }
}

expect split("# heading\r\n\n a\tb # c\r\n") == [Statement { line_number: 3, words: ["a", "b"] }]
