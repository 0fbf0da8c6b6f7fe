// Splits pasted text into rows. Each line is read by itself, so that one stray quote can't swallow
// the lines after it, and so that several days' files can be pasted one under another.
import csv { Separator }
import unicode
import ./columns { Field, Layout, Sheet, read_heading, usual_layout }

// A line that begins with this is left out.
pub const left_out_mark = "//"

pub data Row {
  line: Int,
  text: Text,
  separator: Separator,
  cells: List<Text>,
  layout: Frozen<Layout>,
}

pub fn Row.has(self, field: Field) -> Bool { @layout.positions.has(field) }

// A cell that's missing is blank.
pub fn Row.get(self, field: Field) -> Str {
  position = @layout.positions.get(field) else return ""
  if position < @cells.size { @cells[position] } else { "" }
}

pub fn rows_of(text: Str, sheet: Sheet) -> List<Row> {
  var rows = List<Row>()
  var layout = Frozen.of(usual_layout(sheet))
  for index, line in text.lines() {
    if is_left_out(line) { continue }
    separator = separator_in(line)
    cells = split(line, separator)
    if cells.all(cell => cell.is_empty()) { continue }

    if read_heading(cells, sheet) is some(heading) {
      layout = Frozen.of(heading)
    } else {
      rows.push(Row { line: index + 1, text: line, separator, cells, layout })
    }
  }

  rows
}

pub fn is_left_out(line: Str) -> Bool { line.trim().starts_with(left_out_mark) }

// Commas are also used in numbers, so any other separator wins, unless it's only inside quotes.
fn separator_in(line: Str) -> Separator {
  var found: Separator = ',', is_quoted = false
  for byte in line.bytes {
    match byte {
      '\t' => return '\t'
      '"' => is_quoted = not is_quoted
      ';' if not is_quoted => found = ';'
      else => {}
    }
  }

  found
}

// If a line's quotes don't pair up, they're taken as part of its cells.
fn split(line: Str, separator: Separator) -> List<Text> {
  if line.has('"') {
    quoted = csv.rows(line, separator) catch _ { [] }
    if quoted is [cells] { return cells.map(cell => Text(unicode.trim(cell))) }
  }

  line.split(separator).list().map(cell => Text(unicode.trim(cell)))
}
