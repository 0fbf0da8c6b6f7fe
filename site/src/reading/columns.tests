// Sheets that have more columns than the page needs, as real ones do.
import random
import ../join/drawn { Choice, Small }
import ../join/fixtures { dated, hour }
import ../join/records { TestTime }
import ../pasting { complaints, joined, listed, read_one, results }
import ../sheets { Sheets }
import ./reader { Records }

data Column { heading: Text, cell: Text }

fn column(heading: Str, cell: Str) -> Column { Column { heading, cell } }

// What a line needs besides its time.
fn other_columns(sheet: Sheet) -> List<Column> {
  match sheet {
    :dockets => [column("Farm", "Ash"), column("Liters", "100"), column("Bottle", "7")]
    :samples => [column("Bottle", "7"), column("Fat", "4.1"), column("Protein", "3.4")]
    :intake => [column("Route", "North"), column("Liters", "100")]
  }
}

fn read_line(columns: [Column], sheet: Sheet, separator: Str = "\t") -> Records {
  (heading, line) = (columns.map(it => copy it.heading), columns.map(it => copy it.cell))
  read_one(sheet, "{heading.join(separator)}\n{line.join(separator)}")
}

table Event | sheet: Sheet | title: Str      | time_title: Str   | hours: Int {
  pickup    | :dockets     | "Collected"     | "Collection time" | 6
  analysis  | :samples     | "Test date"     | "Test time"       | 39
  assay     | :samples     | "Analysis date" | "Analysis time"   | 39
  unloading | :intake      | "Received"      | "Time"            | 57
}

type Telling = one_cell | plain_time | named_time | date_only

fn Event.columns(self, telling: Telling) -> List<Column> {
  (date, clock) = ("2027-03-0{1 + @hours / 24}", "{@hours % 24}:00")
  match telling {
    :one_cell => [column(@title, "{date} {clock}")]
    :plain_time => [column(@title, date), column("Time", clock)]
    :named_time => [column(@title, date), column(@time_title, clock)]
    :date_only => [column(@title, date)]
  }
}

test "a record has its own event's time, whatever other event the line tells of" {
  (own, other) = (each(Event.all), each(Event.all))
  if own.sheet == other.sheet { return }
  (telling, other_telling) = (each(Telling.all), each(Telling.all))
  (a, b) = (own.columns(telling), other.columns(other_telling))
  rest = other_columns(own.sheet)
  records = read_line(each(a + b + rest, b + a + rest, a + rest + b, b + rest + a), own.sheet)

  times = listed(records).map(it => TestTime.at(it.at))
    + records.samples.map(it => it.tested)
    + records.intakes.map(it => TestTime.at(it.at))
  if telling != :date_only {
    expect times == [:at(hour(own.hours))] and records.problems.is_empty()
  } else if own == :unloading {
    expect times == [:at(hour(72) - 1m)]
  } else if own.sheet == :samples {
    expect times == [dated(2, "7").tested] and records.problems.is_empty()
  } else {
    expect times.is_empty() and records.problems.size == 1
  }
}

test "a test's own date and time come ahead of a plain Date and Time, in any order" (seed: u8) {
  var columns = each(Event.analysis, Event.assay).columns(:named_time)
    + [column("Date", "2027-03-09"), column("Time", "9:00")]
    + other_columns(:samples)
  var rng = random.new(seed)
  rng.shuffle(edit columns)
  expect read_line(columns, :samples).samples.map(it => it.tested) == [:at(hour(39))]
}

test "a day of the week doesn't part a date from its time" {
  when = [column("Date", "2027-03-01"), column("Day", "Mon"), column("Time", "6:00")].list()
  expect read_line(when + other_columns(:dockets), :dockets).dockets.map(it => it.at) == [hour(6)]
}

// Columns in which a laboratory passes or condemns a sample, and others that only look as if it
// did.
table Remark  | heading: Str        | if_good: Str   | if_bad: Str         | counts: Bool {
  note        | "Notes"             | ""             | "sour"              | true
  comments    | "Comments"          | "not frozen"   | "Usable? No. Sour"  | true
  lab_comment | "Lab comment"       | "no leaking"   | "No, rejected"      | true
  remarks     | "Analyst's remarks" | "late"         | "no (clotted)"      | true
  status      | "Test status"       | "NOT_REJECTED" | "VOID"              | true
  condition   | "Sample condition"  | "Good"         | "not cold; curdled" | true
  spoiled     | "Spoiled?"          | "No"           | "Yes"               | true
  rejected    | "Rejected"          | "n/a"          | "x"                 | true
  sample_flag | "Sample rejected"   | "FALSE"        | "TRUE"              | true
  flag        | "Flag"              | ""             | "Sour"              | true
  lab_flags   | "Lab flags"         | "H"            | "leaked"            | true
  other_flag  | "Antibiotic flag"   | ""             | "Fail"              | false
  farm        | "Farm"              | "Ash"          | "Broken Bridge"     | false
  other_test  | "Antibiotic status" | "Pass"         | "Fail"              | false
}

test "a sample is spoiled just if one of the laboratory's remarks condemns it" (
  remarks: List<(Remark, Bool)>,
) {
  // Few are bad, so that one which is overlooked isn't hidden by another.
  bad = remarks.find_where(it => it.1)
  var columns = Event.analysis.columns(:one_cell) + other_columns(:samples)
  for at, (remark, _) in remarks {
    columns.push(column(remark.heading, if at == bad { remark.if_bad } else { remark.if_good }))
  }

  records = read_line(columns, :samples)
  expect records.problems.is_empty()
  expect records.samples.map(it => it.quality is none) == [bad is some(at) and remarks[at].0.counts]
}

test "a line that gives a field twice is reported, and reads as usual if the second is blank" {
  event = each(Event.all)
  columns = event.columns(:plain_time) + other_columns(event.sheet)
  at = each(0..columns.size)
  heading = columns[at].heading + each("", " 2")
  expect read_line(columns + [column(heading, columns[at].cell)], event.sheet).problems.size == 1
  expect read_line(columns + [column(heading, "")], event.sheet) == read_line(columns, event.sheet)
}

type Thousands = Int where 1000 <= it < 100_000

test "a full line's liters are reported if their comma has no quotes, whatever is beside them" (
  whole: Thousands,
  seed: u8,
  has_bottle: Bool,
) {
  event = each(Event.pickup, Event.unloading)
  written = "{whole.with_commas()}{each("", ".5", " L")}"
  var columns = event.columns(:one_cell) + other_columns(event.sheet) + [column("Driver", "")]
  for edit it in columns {
    if it.heading == "Liters" { it.cell = written }
    if it.heading == "Bottle" and not has_bottle { it.cell = "" }
  }

  var rng = random.new(seed)
  rng.shuffle(edit columns)

  records = read_line(columns, event.sheet, separator: ",")
  expect records.problems.size == 1
  expect records.dockets.is_empty() and records.intakes.is_empty()
}

test "a column is named as ignored just if what's in it makes no difference" {
  event = each(Event.all)
  heading =
    each(Field.all.flat_map(it => it.headings.words().list().map(word => Text(word))) + ["SCC"])
  usual = event.columns(:one_cell) + other_columns(event.sheet)
  [blank, filled] = ["", "Sour"].map(
    cell => read_line(usual + [column(heading, cell)], event.sheet)
  ) else panic("there are two")
  expect filled.ignored_columns(event.sheet).has(heading) == (filled == blank)
}

test "ignored columns are named once, from every heading, and by place if they have no name" {
  intake = """
    Date,Route,Liters,Driver,
    2027-03-01,N,100,Jo,
    Date,Driver,,Route,Liters,Temp
    2027-03-02,Jo,late,N,100,4
    """
  expect read_one(:intake, intake).ignored_columns(:intake)
    == ["Driver", "unnamed column 3", "Temp"]
}

test "a note that runs over several lines is reported, and costs just its own result" (
  seed: u8,
  quotes_all: Bool,
  start: Choice,
  end: Choice,
) {
  separator = each(",", ";", "\t")
  parts = ["warm", "", "late, warm", "late; warm", `a ""warm"" one`]
  note = "\"{parts[start]}\nsour\n{parts[end]}\""
  var columns = Event.analysis.columns(:one_cell) + other_columns(:samples)
  if quotes_all {
    columns = columns.map(it => column(it.heading, "\"{it.cell}\""))
  }

  columns.push(column("Note", note))
  var rng = random.new(seed)
  rng.shuffle(edit columns)

  heading = columns.map(it => copy it.heading).join(separator)
  line = columns.map(it => copy it.cell).join(separator)
  records = read_one(:samples, "{heading}\n{line}\n{line.replace("\nsour\n", " ")}")
  expect records.samples.filter(it => it.quality is not none).map(it => it.line) == [5]
  expect records.problems.first()?.line == 2 and records.problems.all(it => it.line < 5)
}

const unknown_headings: List<Text> = ["Sampled", "Taken on", "Day", "Datum", ""]

const other_dates: List<Text> = [
  "2027-02-27", "27/2/27", "2/27/2027 6:00", "27-Feb-27", "Sat 27 February",
]

test "a plain Time goes with the nearest column of dates, however that's headed" (
  event: Event,
  heading: Choice,
  date: Choice,
  seed: u8,
) {
  other = column(unknown_headings[heading], other_dates[date])
  [own, time] = event.columns(:plain_time) else panic("there are two")
  var columns = [own, time, other, column("Driver", "May")].list() + other_columns(event.sheet)
  var rng = random.new(seed)
  rng.shuffle(edit columns)

  [at_own, at_time, at_other] = [own, time, other].map(
    it => columns.find(it) else panic("it's there")
  ) else panic("there are three")
  (to_own, to_other) = ((at_own - at_time).abs(), (at_other - at_time).abs())
  is_own = to_own < to_other or (to_own == to_other and at_own < at_time)

  records = read_line(columns, event.sheet)
  expect records.ignored_columns(event.sheet).has("Time") == not is_own
  alone = read_line(
    event.columns(if is_own { :plain_time } else { :date_only }) + other_columns(event.sheet),
    event.sheet,
  )
  expect Records { ..records, ignored: Set() } == alone
}

test "a column is one of dates even on the lines where it's blank" {
  heading = "Sampled,Time,Bottle,Fat,Protein,Tested"
  (blank, filled) = (",18:00,7,4,3.4,2027-03-02", "2027-03-01,18:00,7,4,3.4,2027-03-02")
  lines = each("{blank}\n{filled}", "{filled}\n{blank}", "{filled}\n{heading}\n{blank}")
  expect read_one(:samples, "{heading}\n{lines}").samples.map(it => it.tested)
    == [dated(2, "7").tested, dated(2, "7").tested]
}

test "a date that has slipped into another column doesn't cost the other lines their times" {
  samples = """
    Bottle,Time,SCC,Tested,Fat,Protein
    8,15:00,2027-03-02,4,3.4
    7,15:00,180,2027-03-02,4,3.4
    """
  expect read_one(:samples, samples).samples.map(it => it.tested) == [:at(hour(39))]
}

test "a full line is reported if any figure's decimal comma has no quotes, whatever is beside it" (
  event: Event,
  figure: Small,
  decimals: u8,
  blanks: Small,
  seed: u8,
) {
  var columns = event.columns(:one_cell) + other_columns(event.sheet)
  figures = columns.filter(it => it.heading[..] is "Liters" | "Fat" | "Protein")
  for edit it in columns {
    if it == figures[figure % figures.size] { it.cell = "{it.cell.cut('.').0},{decimals % 100}" }
  }

  var rng = random.new(seed)
  rng.shuffle(edit columns)
  columns += List.filled(blanks, column("Note", ""))

  records = read_line(columns, event.sheet, separator: ",")
  expect records.problems.size == 1
  expect listed(records).is_empty() and records.samples.is_empty() and records.intakes.is_empty()
  expect records.holds.any(it => it.bottle == "7") == (event.sheet == :dockets)
  expect read_line(columns, event.sheet, separator: each(";", "\t")).problems.is_empty()
}

// Ash's milk was tested on the morning of 2 March, and Birch filled the bottle that evening.
test "the hour of the collection isn't taken for the hour of the test" {
  heading = each("Collection date,Collection time,Test date", "Date,Time,Tested")
  pasted = Sheets {
    dockets: "2027-03-01 18:00,North,Ash,1000,7\n2027-03-02 17:00,North,Birch,900,7",
    samples: "{heading},Bottle,Fat,Protein\n2027-03-01,18:00,2027-03-02,7,5.5,3.9",
  }

  expect joined(pasted).collections.map(it => it.sample) == [none, none]
  records = pasted.records()
  expect complaints(records).is_empty()
  expect records.samples.map(it => it.tested) == [dated(2, "7").tested]
}

test "a plain Time beside the test's date is the test's" {
  report = joined(Sheets {
    dockets: "2027-03-01 18:00,N,Ash,1000,7\n2027-03-02 17:00,N,Birch,900,7",
    samples: "Sampled,Bottle,Fat,Protein,Tested,Time\n2027-03-01,7,5.50,3.90,2027-03-02,09:00",
  })

  expect results(report) == ["1,000 5.50 3.90 Tested", "900 - - Untested"]
}
