// Reads each value of a record from its row, or fails with what to tell the clerk.
import time { TimeOfDay }
import ../join/records { Content, Quality, TestTime, Volume }
import ./cells {
  DateOrder, is_ticked, read_bottle, read_content, read_liters, read_time, read_when, says_spoiled,
}
import ./columns { Field }
import ./farms { Mention }
import ./rows { Row }

pub data Unreadable { message: Text }

pub fn refuse_extra_cells(row: Row) {
  fit = row.fit()
  if fit is not (:spare_commas | :overfull) { return }
  var message = "It has {row.cells.size} cells, but there are {row.layout.names.size} columns."
  if fit == :spare_commas {
    message.add(" Look for a comma in a number.")
    message.add(" If the line is right, a heading with {row.cells.size} cells lets it through.")
  }

  fail Unreadable { message }
}

// Under "Liters 1" and "Liters 2", there's no telling whether one is meant or their sum.
pub fn refuse_doubled_columns(row: Row) {
  for field, positions in row.layout.positions {
    if field is :note | :spoiled { continue }
    if positions[1..].any(at => row.cells.get(at) is some(cell) and not cell.is_empty()) {
      fail Unreadable { message: "It has more than one {field.label} cell." }
    }
  }
}

pub fn moment(row: Row, field: Field, order: DateOrder, usual_time: TimeOfDay? = none) -> Moment {
  written = written_when(row, field)
  (day, clock) = read_when(written, order) else fail misread(written, "a date and time")
  day.at(clock else usual_time else fail no_time(written))
}

pub fn test_time(row: Row, order: DateOrder) -> TestTime {
  written = written_when(row, :tested)
  (day, clock) = read_when(written, order) else fail misread(written, "a date and time")
  if clock is some(known) { return :at(day.at(known)) }

  // The line does have a time, but in the wrong column, as when its heading wasn't pasted.
  if (row.all(:bottle) + row.all(:clock)).any(cell => read_time(cell) is not none) {
    fail no_time(written)
  }

  :during(day)
}

fn written_when(row: Row, field: Field) -> Text {
  date = if row.has(field) or not row.has(:clock) { required(row, field) } else { "" }
  Text("{date} {row.get(:clock)}".trim())
}

pub fn mention(row: Row) -> Mention {
  number = row.get(:farm_number)
  if number is "" | "-" { return Mention { name: required(row, :farm), number: "" } }
  Mention { name: row.get(:farm), number }
}

pub fn liters(row: Row) -> Volume {
  cell = required(row, :liters)
  read_liters(cell) else fail misread(cell, "a number of liters")
}

// This is blank if no sample was drawn.
pub fn filled_bottle(row: Row) -> Text {
  if not row.has(:bottle) { fail no_column(:bottle) }
  read_bottle(row.get(:bottle))
}

pub fn tested_bottle(row: Row) -> Text {
  bottle = read_bottle(required(row, :bottle))
  if bottle.is_empty() { fail Unreadable { message: "Bottle is blank." } }
  bottle
}

// Returns none if the sample is spoiled.
pub fn quality(row: Row) -> Quality? {
  if row.is_partial {
    fail Unreadable { message: "A quoted cell isn't all on this line, so the result isn't used." }
  }

  refuse_doubled_columns(row)
  if is_spoiled(row) { return none }
  Quality { fat: content(row, :fat), protein: content(row, :protein) }
}

fn is_spoiled(row: Row) -> Bool {
  row.all(:spoiled).any(cell => is_ticked(cell))
    or row.all(:note).any(note => says_spoiled(note))
    or says_spoiled("{row.get(:fat)} {row.get(:protein)}")
    or (is_blank(row, :fat) and is_blank(row, :protein))
}

fn is_blank(row: Row, field: Field) -> Bool { row.has(field) and row.get(field) is "" | "-" }

fn content(row: Row, field: Field) -> Content {
  cell = required(row, field)
  read_content(cell) else fail misread(cell, "a {field.name} percentage")
}

fn required(row: Row, field: Field) -> Str {
  if not row.has(field) { fail no_column(field) }
  if row.get(field).is_empty() { fail Unreadable { message: "{field.label} is blank." } }
  row.get(field)
}

fn no_column(field: Field) -> Unreadable {
  Unreadable { message: "The heading has no {field.label} column." }
}

fn no_time(written: Str) -> Unreadable { Unreadable { message: "“{written}” has no time of day." } }

fn misread(cell: Str, wanted: Str) -> Unreadable {
  Unreadable { message: "“{cell.first_bytes(40)}” isn't {wanted}." }
}
