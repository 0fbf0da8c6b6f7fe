// Goes through a sheet's lines, and makes a row of each one that isn't blank or a heading. Each is
// read by itself, so that one stray quote can't swallow the lines after it, and so that several
// days' files can be pasted one under another.
import ./cells { looks_like_date }
import ./columns { Sheet, layout_of, read_heading, usual_layout }
import ./rows { Row, is_marked, without_marks }
import ./splitting { fitted, follow_quotes, separator_in, split }

// The only lines that may be passed over: those that are marked, blank or a heading.
pub spec fn has_no_record(line: Str, sheet: Sheet) -> Bool {
  cells = split(line, separator_in(line))
  line.trim().starts_with("//")
    or (every cell in cells { cell.is_empty() })
    or read_heading(cells, sheet) is not none
}

pub fn rows_of(text: Str, sheet: Sheet) -> List<Row> {
  // Every other line is a row, once, under its own number.
  claim every index, line in text.lines() {
    has_no_record(line, sheet)
      or any row in result { row.line == index + 1 and not row.is_left_out }
  }

  claim every row in result {
    text.lines().get(row.line - 1) == row.text[..]
      and row.is_left_out == has_no_record(row.text, sheet)
  }

  claim every j, later in result {
    every i in 0..j { result[i].line < later.line }
  }

  var rows = List<Row>()
  var layout = Frozen.of(usual_layout(sheet))
  var is_quote_open = false
  for index, line in text.lines() {
    invariant every row in rows {
      row.line <= index
        and text.lines().get(row.line - 1) == row.text[..]
        and row.is_left_out == has_no_record(row.text, sheet)
    }

    // The prover can find this for itself, but only by a long search.
    invariant every j, later in rows {
      every i in 0..j { rows[i].line < later.line }
    }

    is_left_out = is_marked(line)
    separator = separator_in(line)
    cells = split(if is_left_out { without_marks(line) } else { line }, separator)
    if cells.all(cell => cell.is_empty()) { continue }

    if read_heading(cells, sheet) is some(heading) {
      if not is_left_out { layout = Frozen.of(heading) }
    } else {
      var row = fitted(Row { line: index + 1, text: line, separator, cells, layout, is_left_out })
      if sheet == :samples and line.has('"') { follow_quotes(edit row, edit is_quote_open) }
      rows.push(row)
    }
  }

  with_times_placed(rows, sheet)
}

// A plain "Time" goes with the nearest column of dates, which may only be known by its cells. A
// cell may be blank, so all the lines under the same heading decide together.
fn with_times_placed(take rows: List<Row>, sheet: Sheet) -> List<Row> {
  claim result.size == (old rows).size
  claim every at, row in old rows {
    result[at].line == row.line
      and result[at].text == row.text
      and result[at].is_left_out == row.is_left_out
  }

  date_field = sheet.date_field()
  var dated = Map<List<Text>, Set<Int>>()
  for row in rows {
    if not row.has(:clock) { continue }
    for at in row.layout.ignored {
      // If the line's own date isn't in its place, it may be what has slipped into this column.
      if looks_like_date(row.cells.get(at) else "") and looks_like_date(row.get(date_field)) {
        _ = dated.get_or_insert(row.layout.names, Set()).add(at)
      }
    }
  }

  layouts = Map.of(
    dated.keys(),
    names => (copy names, Frozen.of(layout_of(names, sheet, dated: dated[names].keys()))),
  )
  for edit row in rows {
    if layouts.get(row.layout.names) is some(layout) { row.layout = layout }
  }

  rows
}
