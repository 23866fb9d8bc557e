// What the netlist and the corner list have in common: a statement on each line, made of words.

pub data Statement { line_number: Int, words: List<Text> }

// A mistake in a file. It has no line number if it's about the whole file.
pub data Mistake { line_number: Int? = none, message: Text }

// Leaves out blank lines and comments, which start with #.
pub fn split(text: Str) -> List<Statement> {
  var statements = List<Statement>()
  for index, line in text.lines() {
    (code, _) = line.cut('#')
    words = code.words().map(word => "{word}")
    if not words.is_empty() { statements.push(Statement { line_number: index + 1, words }) }
  }

  statements
}

pub fn Statement.mistake(self, message: Str) -> Mistake {
  Mistake { line_number: @line_number, message }
}

expect split("# heading\r\n\n a\tb # c\r\n") == [Statement { line_number: 3, words: ["a", "b"] }]
