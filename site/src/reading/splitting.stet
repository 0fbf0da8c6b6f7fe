// Decides how a line is split into cells. Its own marks give a first answer, which `fitted` may
// change once its columns are known. `possible_splits` has what else a docket's line may have
// meant.
import csv { Separator }
import unicode
import ./cells { DateOrder, read_liters }
import ./rows { Row, without_marks }
import ./values { mention, moment }

const separators: List<Separator> = ['\t', ';', ',']

// Commas are also used in numbers, so any other separator wins, unless it's only inside quotes.
pub fn separator_in(line: Str) -> Separator {
  var found: Separator = ',', is_quoted = false
  for byte in line.bytes {
    match byte {
      '\t' => return '\t'
      '"' => is_quoted = not is_quoted
      ';' if not is_quoted => found = ';'
      else => {}
    }
  }

  found
}

// If a line's quotes don't pair up, they're taken as part of its cells.
pub fn split(line: Str, separator: Separator) -> List<Text> {
  if line.has('"') {
    quoted = csv.rows(line, separator) catch _ { [] }
    if quoted is [cells] { return cells.map(cell => Text(unicode.trim(cell))) }
  }

  line.split(separator).list().map(cell => Text(unicode.trim(cell)))
}

// Between commas, a spreadsheet puts no quotes round a note such as "late; kept cold". So commas
// win if they come first, and fill more of the columns than the semicolons do.
pub fn fitted(take row: Row) -> Row {
  claim result.line == row.line
    and result.text == row.text
    and result.is_left_out == row.is_left_out

  if row.separator != ';' or row.fit() != :short { return row }
  if not row.text.cut(';').0.has(',') { return row }
  commas = split_at(row, ',')
  if row.cells.size < commas.cells.size and commas.fit() != :overfull { commas } else { row }
}

fn split_at(row: Row, separator: Separator) -> Row {
  Row { ..row, separator, cells: split(without_marks(row.text), separator) }
}

// The row itself comes first.
pub fn possible_splits(row: Row, order: DateOrder) -> List<Row> {
  pieces = in_pieces(row, order) else return [row]
  [row, split_at(row, ','), split_at(row, ';'), pieces]
}

// A docket's line as it's split at every separator of any kind, even in quotes. Returns none if
// there's no reason to doubt how it was split.
pub fn in_pieces(row: Row, order: DateOrder) -> Row? {
  if not may_be_split_wrongly(row, order) { return none }
  text = without_marks(row.text).replace("\"", "").replace("\t", ",").replace(";", ",")
  Row { ..row, separator: ',', cells: split(text, ',') }
}

// A line's other kinds of separator may stand between its cells. They're only taken for marks
// inside them if it reads as a docket, or if the only one is the comma in its liters.
fn may_be_split_wrongly(row: Row, order: DateOrder) -> Bool {
  if not separators.any(it => it != row.separator and row.text.has(it)) { return false }
  volume = row.get(:liters)
  if not row.fit().is_good() or read_liters(volume) is none { return true }
  if not looks_like_bottle(row.get(:bottle)) { return true }
  if row.cells.all(cell => cell == volume or not has_separator(cell)) { return false }
  _ = (moment(row, :collected, order), mention(row)) catch _ { return true }
  false
}

fn looks_like_bottle(cell: Str) -> Bool {
  cell.bytes.any(it => it.is_digit()) and not cell.has(' ') and not has_separator(cell)
}

fn has_separator(cell: Str) -> Bool { separators.any(it => cell.has(it)) }

// The figures may come after the note, so the line that closes the quote is partial too.
pub fn follow_quotes(edit row: Row, edit is_quote_open: Bool) {
  if ends_in_quotes(row.text, row.separator) {
    row.cells = split("{row.text}\"", row.separator)
    row.is_partial = true
    is_quote_open = true
  } else if is_quote_open and row.text.bytes.count(it => it == '"') % 2 == 1 {
    row.is_partial = true
    is_quote_open = false
  }
}

type Place = cell_start | unquoted | quoted | after_quote

// Whether a cell begins with a quote and never closes it. Inside one, a doubled quote is just text.
fn ends_in_quotes(line: Str, separator: Separator) -> Bool {
  var place = Place.cell_start
  for byte in line.bytes {
    place = match (place, byte) {
      (:quoted, '"') => :after_quote
      (:quoted, _) | (:cell_start | :after_quote, '"') => :quoted
      (:cell_start, ' ') => :cell_start
      else => if byte == separator { :cell_start } else { :unquoted }
    }
  }

  place == :quoted
}
