// Splits pasted text into rows. Each line is read by itself, so that one stray quote can't swallow
// the lines after it, and so that several days' files can be pasted one under another.
import csv { Separator }
import unicode
import ./cells { looks_like_date }
import ./columns { Field, Layout, Sheet, layout_of, read_heading, usual_layout }

// A line that begins with this is left out.
pub const left_out_mark = "//"

const separators: List<Separator> = ['\t', ';', ',']

pub data Row {
  line: Int,
  text: Text,
  separator: Separator,
  cells: List<Text>,
  layout: Frozen<Layout>,
  // Its cells are then those behind the mark.
  is_left_out: Bool,
  // Whether it's a lab's line that has only part of a quoted cell.
  is_partial: Bool = false,
}

pub fn Row.has(self, field: Field) -> Bool { @layout.positions.has(field) }

// A cell that's missing is blank.
pub fn Row.get(self, field: Field) -> Str {
  position = @layout.positions.get(field)?.first() else return ""
  if position < @cells.size { @cells[position] } else { "" }
}

// The cells in all of the field's columns.
pub fn Row.all(self, field: Field) -> List<Text> {
  positions = @layout.positions.get(field) else return []
  positions.filter(at => at < @cells.size).map(at => copy @cells[at])
}

// The cells from the field's first column on, or all of them if it has no column.
pub fn Row.from_column(self, field: Field) -> List<Text> {
  first = @layout.positions.get(field)?.first() else return @cells
  if first < @cells.size { @cells[first..] } else { [] }
}

// How a row's cells compare with its columns.
pub type Fit =
  | short
  | exact
  // It has blank cells to spare between tabs or semicolons, where they do no harm.
  | padded
  // It has them between commas. A comma in a name or a number moves every later cell into the wrong
  // column, and the cell that it pushes off the end may be a blank one.
  | spare_commas
  // There's something in a cell that has no column.
  | overfull

pub fn Row.fit(self) -> Fit {
  columns = @layout.names.size
  if @cells.size < columns { return :short }
  if @cells.size == columns { return :exact }
  if @cells[columns..].any(cell => not cell.is_empty()) { return :overfull }
  if @separator == ',' { :spare_commas } else { :padded }
}

pub fn Fit.is_good(self) -> Bool { self is :exact | :padded }

// A column that has no heading only counts if there's something in it.
pub fn Row.ignored_columns(self) -> List<Text> {
  @layout.ignored.filter_map(at => {
    if not @layout.names[at].is_empty() { return some(copy @layout.names[at]) }
    if (try @cells.get(at)).is_empty() { none } else { some("unnamed column {at + 1}") }
  })
}

// Whether it has a tab, a semicolon or a comma that it wasn't split at.
pub fn Row.is_mixed(self) -> Bool { separators.any(it => it != @separator and @text.has(it)) }

pub fn Row.split_at(self, separator: Separator) -> Row {
  Row { ..self, separator, cells: split(without_marks(@text), separator) }
}

// The line as it's split at every separator of any kind, even in quotes.
pub fn Row.in_pieces(self) -> Row {
  text = without_marks(@text).replace("\"", "").replace("\t", ",").replace(";", ",")
  Row { ..self, separator: ',', cells: split(text, ',') }
}

pub fn has_separator(cell: Str) -> Bool { separators.any(it => cell.has(it)) }

// The only lines that may be passed over: those that are marked, blank or a heading.
pub spec fn has_no_record(line: Str, sheet: Sheet) -> Bool {
  cells = split(line, separator_in(line))
  line.trim().starts_with("//")
    or (every cell in cells { cell.is_empty() })
    or read_heading(cells, sheet) is not none
}

pub fn rows_of(text: Str, sheet: Sheet) -> List<Row> {
  // Every other line is a row, once, under its own number.
  claim every index, line in text.lines() {
    has_no_record(line, sheet)
      or any row in result { row.line == index + 1 and not row.is_left_out }
  }

  claim every row in result {
    text.lines().get(row.line - 1) == row.text[..]
      and row.is_left_out == has_no_record(row.text, sheet)
  }

  claim every j, later in result {
    every i in 0..j { result[i].line < later.line }
  }

  var rows = List<Row>()
  var layout = Frozen.of(usual_layout(sheet))
  var is_quote_open = false
  for index, line in text.lines() {
    invariant every row in rows {
      row.line <= index
        and text.lines().get(row.line - 1) == row.text[..]
        and row.is_left_out == has_no_record(row.text, sheet)
    }

    invariant every j, later in rows {
      every i in 0..j { rows[i].line < later.line }
    }

    is_left_out = is_marked(line)
    separator = separator_in(line)
    cells = split(if is_left_out { without_marks(line) } else { line }, separator)
    if cells.all(cell => cell.is_empty()) { continue }

    if read_heading(cells, sheet) is some(heading) {
      if not is_left_out { layout = Frozen.of(heading) }
    } else {
      var row = fitted(Row { line: index + 1, text: line, separator, cells, layout, is_left_out })
      if sheet == :samples and line.has('"') { row.follow_quotes(edit is_quote_open) }
      rows.push(row)
    }
  }

  with_times_placed(rows, sheet)
}

// A plain "Time" goes with the nearest column of dates, which may only be known by its cells. A
// cell may be blank, so all the lines under the same heading decide together.
fn with_times_placed(take rows: List<Row>, sheet: Sheet) -> List<Row> {
  claim result.size == (old rows).size
  claim every at, row in old rows {
    result[at].line == row.line
      and result[at].text == row.text
      and result[at].is_left_out == row.is_left_out
  }

  date_field = sheet.date_field()
  var dated = Map<List<Text>, Set<Int>>()
  for row in rows {
    if not row.has(:clock) { continue }
    for at in row.layout.ignored {
      // If the line's own date isn't in its place, it may be what has slipped into this column.
      if looks_like_date(row.cells.get(at) else "") and looks_like_date(row.get(date_field)) {
        _ = dated.get_or_insert(row.layout.names, Set()).add(at)
      }
    }
  }

  layouts = Map.of(
    dated.keys(),
    names => (copy names, Frozen.of(layout_of(names, sheet, dated: dated[names].keys()))),
  )
  for edit row in rows {
    if layouts.get(row.layout.names) is some(layout) { row.layout = layout }
  }

  rows
}

// Between commas, a spreadsheet puts no quotes round a note such as "late; kept cold". So commas
// win if they come first, and fill more of the columns than the semicolons do.
fn fitted(take row: Row) -> Row {
  claim result.line == row.line
    and result.text == row.text
    and result.is_left_out == row.is_left_out

  if row.separator != ';' or row.fit() != :short { return row }
  if not row.text.cut(';').0.has(',') { return row }
  commas = row.split_at(',')
  if row.cells.size < commas.cells.size and commas.fit() != :overfull { commas } else { row }
}

// The figures may come after the note, so the line that closes the quote is partial too.
fn Row.follow_quotes(edit self, edit is_quote_open: Bool) {
  if ends_in_quotes(@text, @separator) {
    @cells = split("{@text}\"", @separator)
    @is_partial = true
    is_quote_open = true
  } else if is_quote_open and @text.bytes.count(it => it == '"') % 2 == 1 {
    @is_partial = true
    is_quote_open = false
  }
}

type Place = cell_start | unquoted | quoted | after_quote

// Whether a cell begins with a quote and never closes it. Inside one, a doubled quote is just text.
fn ends_in_quotes(line: Str, separator: Separator) -> Bool {
  var place = Place.cell_start
  for byte in line.bytes {
    place = match (place, byte) {
      (:quoted, '"') => :after_quote
      (:quoted, _) | (:cell_start | :after_quote, '"') => :quoted
      (:cell_start, ' ') => :cell_start
      else => if byte == separator { :cell_start } else { :unquoted }
    }
  }

  place == :quoted
}

fn is_marked(line: Str) -> Bool { line.trim().starts_with(left_out_mark) }

// A tab after the mark stays, since it ends a blank cell.
fn without_marks(line: Str) -> Str {
  var rest = line
  while rest.trim_start().strip_prefix(left_out_mark) is some(marked) {
    rest = marked
    while rest.strip_prefix(" ") is some(after) { rest = after }
  }

  rest
}

// Commas are also used in numbers, so any other separator wins, unless it's only inside quotes.
fn separator_in(line: Str) -> Separator {
  var found: Separator = ',', is_quoted = false
  for byte in line.bytes {
    match byte {
      '\t' => return '\t'
      '"' => is_quoted = not is_quoted
      ';' if not is_quoted => found = ';'
      else => {}
    }
  }

  found
}

// If a line's quotes don't pair up, they're taken as part of its cells.
fn split(line: Str, separator: Separator) -> List<Text> {
  if line.has('"') {
    quoted = csv.rows(line, separator) catch _ { [] }
    if quoted is [cells] { return cells.map(cell => Text(unicode.trim(cell))) }
  }

  line.split(separator).list().map(cell => Text(unicode.trim(cell)))
}
