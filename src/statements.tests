import ./corners
import ./netlist

// All that Unicode counts as the end of a line, so that some editor shows it as one.
table Ending          | text: Str {
  lf                  | "\n"
  cr_lf               | "\r\n"
  cr                  | "\r"
  vertical_tab        | "\u{b}"
  form_feed           | "\u{c}"
  next_line           | "\u{85}"
  line_separator      | "\u{2028}"
  paragraph_separator | "\u{2029}"
}

data Layout { has_comment: Bool, ending: Ending }

// Writes a statement, and perhaps a comment, on each line.
fn written(lines: [Str], layouts: [Layout]) -> Text {
  var text = ""
  for at, line in lines {
    text.add("{line}{if layouts[at].has_comment { " # é" } else { "" }}{layouts[at].ending.text}")
  }

  text
}

fn is_usual(layouts: [Layout]) -> Bool { layouts.all(layout => layout.ending is :lf | :cr_lf) }

test "a netlist is refused, or has every flip-flop that an editor shows" (layouts: [Layout; 4]) {
  lines = ["flop a DFF rise clk d q", "gate g NOT q n", "flop b DFF rise clk n y", "output y"]
  flops = netlist.parse(written(lines, layouts)) catch _ {
    expect not is_usual(layouts)
    return
  }

  expect flops.map(flop => flop.name) == ["a", "b"]
}

test "a corner list is refused, or has every corner that an editor shows" (layouts: [Layout; 4]) {
  lines = ["corner a tt 1 25", "window DFF 1 1", "corner b ss 1 25", "window DFF 9 9"]
  all = corners.parse(written(lines, layouts), []) catch _ {
    expect not is_usual(layouts)
    return
  }

  expect all.map(corner => (corner.name, corner.windows.size)) == [("a", 1), ("b", 1)]
}

test "a page break or a doubled CR hides nothing, and is accepted" {
  expect split("a\r\r\n\u{c}\n\u{c}b\r").map(statement => statement.words) == [["a"], ["b"]]
}
