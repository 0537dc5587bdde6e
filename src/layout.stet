// Helpers for laying out text. Each returns lines with no newline after the last.
import unicode { Align }
import ./workshop { Bench }

// Indents and lines up a table. The first `text_columns` are aligned left, and the rest right.
pub fn columns(rows: [List<Text>], text_columns: Size = 1) -> Text {
  width = rows.map(row => row.size).max() else 0
  alignments = List.filled_by(width, at => if at < text_columns { Align.left } else { Align.right })
  indented(unicode.format_table(rows, alignments).lines().map(line => "{line}"))
}

pub fn indented(lines: [Text]) -> Text { lines.map(line => "  {line}").join("\n") }

// Joins the parts that aren't empty, with a blank line between them.
pub fn paragraphs(parts: [Text]) -> Text { parts.filter(part => not part.is_empty()).join("\n\n") }

// Returns a row of a table that has a column for each bench.
pub fn bench_row(label: Str, cell: fn(Bench) -> Text) -> List<Text> {
  var row: List<Text> = [label]
  for bench in Bench.all { row.push(cell(bench)) }
  row
}

pub fn bench_heading() -> List<Text> { bench_row("", bench => bench.name) }

// Shows a zero as a dot, so that the other numbers in a table stand out.
pub fn or_dot(number: Int) -> Text {
  if number == 0 { "." } else { "{number}" }
}

expect columns([["a", "1"], ["bcd", "234"]]) == "  a      1\n  bcd  234"
expect paragraphs(["a", "", "b"]) == "a\n\nb"
