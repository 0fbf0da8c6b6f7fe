// Changes one line of a pasted sheet. A correction is made in the text itself, so that the sheets
// are the only record there is.
import csv { Separator }
import ./rows { Row, left_out_mark }

fn write_cells(cells: [Text], separator: Separator) -> Text {
  cells.map(cell => quoted(cell.replace("\t", " "), separator)).join("{Char(separator)}")
}

// A bare semicolon would be taken for the line's separator.
fn quoted(cell: Str, separator: Separator) -> Text {
  if cell.has(separator) or cell.has(';') or cell.has('"') {
    "\"{cell.replace("\"", "\"\"")}\""
  } else {
    cell
  }
}

// Extra cells that are left blank go, since between commas they'd still be too many.
pub fn corrected(row: Row, take cells: List<Text>) -> Text {
  while cells.size > row.layout.names.size and cells.last() == "" { _ = cells.pop() }

  write_cells(cells, row.separator)
}

pub fn left_out(row: Row) -> Text { "{left_out_mark} {row.text}" }

// Returns none if the row is no longer where it was, as when another tab has changed the sheet.
pub fn replace_row(text: Str, row: Row, replacement: Str) -> Text? {
  if text.lines().get(row.line - 1) != row.text[..] { return none }
  var lines = text.lines().map(line => Text(line))
  lines[row.line - 1] = replacement
  lines.join("\n") + (if text.ends_with("\n") { "\n" } else { "" })
}
