// One pasted line as cells, under the columns of its heading.
import csv { Separator }
import ./columns { Field, Layout }

// A line that begins with this is left out.
pub const left_out_mark = "//"

pub fn is_marked(line: Str) -> Bool { line.trim().starts_with(left_out_mark) }

// A tab after the mark stays, since it ends a blank cell.
pub fn without_marks(line: Str) -> Str {
  var rest = line
  while rest.trim_start().strip_prefix(left_out_mark) is some(marked) {
    rest = marked
    while rest.strip_prefix(" ") is some(after) { rest = after }
  }

  rest
}

pub data Row {
  line: Int,
  text: Text,
  separator: Separator,
  cells: List<Text>,
  layout: Frozen<Layout>,
  // Its cells are then those behind the mark.
  is_left_out: Bool,
  // Whether it's a lab's line that has only part of a quoted cell.
  is_partial: Bool = false,
}

pub fn Row.has(self, field: Field) -> Bool { @layout.positions.has(field) }

// A cell that's missing is blank.
pub fn Row.get(self, field: Field) -> Str {
  position = @layout.positions.get(field)?.first() else return ""
  if position < @cells.size { @cells[position] } else { "" }
}

// The cells in all of the field's columns.
pub fn Row.all(self, field: Field) -> List<Text> {
  positions = @layout.positions.get(field) else return []
  positions.filter(at => at < @cells.size).map(at => copy @cells[at])
}

// The cells from the field's first column on, or all of them if it has no column.
pub fn Row.from_column(self, field: Field) -> List<Text> {
  first = @layout.positions.get(field)?.first() else return @cells
  if first < @cells.size { @cells[first..] } else { [] }
}

// How a row's cells compare with its columns.
pub type Fit =
  | short
  | exact
  // It has blank cells to spare between tabs or semicolons, where they do no harm.
  | padded
  // It has them between commas. A comma in a name or a number moves every later cell into the wrong
  // column, and the cell that it pushes off the end may be a blank one.
  | spare_commas
  // There's something in a cell that has no column.
  | overfull

pub fn Row.fit(self) -> Fit {
  columns = @layout.names.size
  if @cells.size < columns { return :short }
  if @cells.size == columns { return :exact }
  if @cells[columns..].any(cell => not cell.is_empty()) { return :overfull }
  if @separator == ',' { :spare_commas } else { :padded }
}

pub fn Fit.is_good(self) -> Bool { self is :exact | :padded }

// A column that has no heading only counts if there's something in it.
pub fn Row.ignored_columns(self) -> List<Text> {
  @layout.ignored.filter_map(at => {
    if not @layout.names[at].is_empty() { return some(copy @layout.names[at]) }
    if (try @cells.get(at)).is_empty() { none } else { some("unnamed column {at + 1}") }
  })
}
