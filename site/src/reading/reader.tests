import ../explaining
import ../join/drawn { Choice, Drawn }
import ../join/fixtures { dated, hour }
import ../join/records { Quality }
import ../pasting { ash, complaints, headed, joined, listed, read_one, results, unmatched }
import ../sheets { Sheets }
import ./writing { Style }

const upper_ash = Docket {
  line: 2,
  at: hour(6),
  route: "North",
  farm: "Ash, Upper",
  liters: 1240.5,
  bottle: "7",
}

test "columns are found by their headings, whatever separates them" {
  text = each(
    "Bottle No.\tFarm\tDriver\tVolume (L)\tRoute\tDate\tTime\r\n007\tAsh, Upper\tJo\t1,240.5\tNorth\t1/3/27\t6:00\r\n",
    "when;route;supplier;litres;sample\n01.03.2027 06:00;North;Ash, Upper;1240,5;7",
    "\n2027-03-01 06:00,North,\"Ash, Upper\",1240.5,7\n,,,\n",
  )
  var expected = Records { dockets: [upper_ash] }
  if text.contains("Driver") { _ = expected.ignored.add((:dockets, "Driver")) }
  expect read_one(:dockets, text) == expected
}

test "a second heading applies to the lines under it, and a marked line is left out" {
  records = read_one(:dockets, """
    Date,Farm,Liters,Bottle
    2027-03-01 06:00,Ash,100,1
    // 2027-03-01 07:00,Ash,900,1
    Bottle,Liters,Farm,Date
    2,200,ASH ,2027-03-02 06:00
    """)
  expect records.dockets.map(it => "{it.line} {it.route} {it.farm} {it.liters} {it.bottle}")
    == ["2 No route Ash 100.00 1", "5 No route Ash 200.00 2"]
  expect records.problems.is_empty()
}

test "a bad line is reported, and doesn't disturb the others" {
  records = read_one(:dockets, """
    2027-03-01 06:00,North,Ash,1,240,7
    2027-03-01,North,Ash,1240,7
    yesterday,North,Ash,1240,7
    2027-03-01 06:00,North,,1240,7
    2027-03-01 06:00,North,"Ash,12o0,7
    2027-03-01 06:00,North,Birch,900
    """)
  expect complaints(records) == [
    "1: It has 6 cells, but there are 5 columns.",
    "2: “2027-03-01” has no time of day.",
    "3: “yesterday” isn't a date and time.",
    "4: Farm is blank.",
    "5: “12o0” isn't a number of liters.",
  ]
  expect listed(records).map(it => (it.line, it.liters, it.bottle))
    == [(4, 0, "7"), (5, 0, "7"), (6, 900, "")]
}

test "farms that share a name are told apart by their numbers" {
  records = read_one(:dockets, """
    Date,Farm no,Farm,Liters,Bottle
    2027-03-01 06:00,104,Murphy,100,1
    2027-03-01 07:00,221,Murphy,100,2
    2027-03-02 06:00,104,J. Murphy,100,3
    """)
  expect records.dockets.map(it => copy it.farm) == ["Murphy (104)", "Murphy (221)", "Murphy (104)"]
}

test "a result that won't read is reported, and its sample has none" {
  records = read_one(:samples, "2027-03-01 12:00,7,4.1,3.x")
  expect complaints(records) == ["1: “3.x” isn't a protein percentage."]
  expect records.samples.map(it => it.quality) == [none]
}

test "the factory's routes are spelled as the dockets spell them" {
  records = read_sheets("2027-03-01 06:00,North,Ash,100,1", "", "2027-03-01,NORTH,99", :day_first)
  expect records.intakes == [Intake { line: 1, at: hour(24) - 1m, route: "North", liters: 99 }]
}

test "no paste makes the reader panic" (text: Text, order: DateOrder) {
  _ = read_sheets(text, text, text, order)
}

test "a bad line isn't taken for a heading because it has a route's or a farm's number" {
  records = read_one(:dockets, """
    Mon 1 Mar,Route 1,Farm 7,l240,B12
    ,Route 1,Farm 7,,B12
    2027-03-01 06:00,Route 1,Farm 6,900,B11
    """)
  expect complaints(records) == ["1: “Mon 1 Mar” isn't a date and time.", "2: Collected is blank."]
  expect listed(records).map(it => (it.line, it.liters)) == [(3, 900)]
  expect complaints(read_one(:samples, ",Vial 7,,,Spoiled")) == ["1: Tested is blank."]
}

test "a heading can still have a digit in a column's name" {
  expect read_one(
    :dockets,
    "Date,Farm,Liters (4°),Bottle\n2027-03-01 06:00,Ash,100,1",
  ).dockets[0].liters == 100
}

test "records read back as they were written, in any style" (drawn: Drawn, style: Style) {
  [a, b, c] = Sheet.all.map(sheet => style.page(drawn, sheet)) else panic("there are three sheets")
  expect read_sheets(a.text, b.text, c.text, style.date_order()) == Records {
    dockets: drawn.dockets().map(it => Docket { ..it, line: a.lines[it.line - 1] }),
    holds: a.left_out.map(line => Hold { line, at: hour(30 * 24 + 6), bottle: "4" }),
    left_out: a.left_out.map(line => LeftOut {
      line,
      at: hour(30 * 24 + 6),
      farm: "2",
      liters: 3,
      bottle: "4",
    }),
    samples: drawn.samples().map(it => Sample { ..it, line: b.lines[it.line - 1] }),
    intakes: drawn.intakes().map(it => Intake { ..it, line: c.lines[it.line - 1] }),
  }
}

// What a slip of the hand, or the wrong column, might leave in a cell.
const slips: List<Text> = ["", "Mon 1 Mar", "l240", "Farm 7", "Vial 7", "Day 3", "Spoiled", "?"]

type Slip = Int where 0 <= it < 8
data Damage { row: u8, date: Slip, others: List<(Choice, Slip)>, has_extra_cell: Bool }

// The records that aren't on the given line.
fn Records.without(self, line: Int) -> Records {
  Records {
    dockets: @dockets.filter(it => it.line != line),
    holds: @holds.filter(it => it.line != line),
    left_out: @left_out,
    samples: @samples.filter(it => it.line != line),
    intakes: @intakes.filter(it => it.line != line),
  }
}

test "a damaged line is reported, and no other line changes" (
  drawn: Drawn,
  style: Style,
  sheet: Sheet,
  damage: Damage,
) {
  var rows = style.cells(drawn, sheet)
  if rows.is_empty() { return }
  clean = style.write(rows, sheet)
  row = Int(damage.row) % rows.size
  edit cells = rows[row]
  for (column, slip) in damage.others { cells[column % cells.size] = slips[slip] }
  if damage.has_extra_cell { cells.push("7") } else { cells[0] = slips[damage.date] }

  // A line that's been wiped is blank.
  if cells.all(it => it.is_empty()) { return }

  records = read_one(sheet, style.write(rows, sheet).text, date_order: style.date_order())
  expect records.problems.map(it => (it.sheet, it.line)) == [(sheet, clean.lines[row])]
  expect records.count(sheet) == rows.size - 1
  expect Records { ..records, holds: records.without(clean.lines[row]).holds, problems: [] }
    == read_one(sheet, clean.text, date_order: style.date_order()).without(clean.lines[row])
}

fn farms(heading: Str, first: Str, second: Str) -> List<Text> {
  records = read_one(:dockets, """
    Date,{heading},Liters,Bottle
    2027-03-01 06:00,{first},100,1
    2027-03-02 06:00,{second},100,2
    """)
  records.dockets.map(it => copy it.farm)
}

test "two farms that have no number yet aren't taken for one" {
  expect farms("Farm no,Farm", "-,Ash", "-,Birch") == ["Ash", "Birch"]
  expect farms("Farm no,Farm", "n/a,Ash", "n/a,Birch") == ["Ash (n/a)", "Birch (n/a)"]
}

test "a farm is still one farm when a spreadsheet has dropped its zeros" {
  expect farms("Farm no,Farm", "0104,Ash", "104,Ash") == ["Ash (0104)", "Ash (0104)"]
}

test "a farm's number counts under its other usual headings" {
  heading = each("Farm,Farm #", "Producer,Producer number")
  expect farms(heading, "Murphy,104", "Murphy,221") == ["Murphy (104)", "Murphy (221)"]
}

// Ash's milk was tested on the morning of 2 March, and Birch filled the bottle that evening.
test "the hour of the collection isn't taken for the hour of the test" {
  heading = each("Collection date,Collection time,Test date", "Date,Time,Tested")
  pasted = Sheets {
    dockets: "2027-03-01 18:00,North,Ash,1000,7\n2027-03-02 17:00,North,Birch,900,7",
    samples: "{heading},Bottle,Fat,Protein\n2027-03-01,18:00,2027-03-02,7,5.5,3.9",
  }

  expect joined(pasted).collections.map(it => it.sample) == [none, none]
  records = pasted.records()
  expect complaints(records).is_empty()
  expect records.samples.map(it => it.tested) == [dated(2, "7").tested]
}

test "1,240 liters aren't read as 1 when the cell that's pushed off the end is blank" {
  records = read_one(
    :dockets,
    "2027-03-01 06:00,North,{each("Ash,1,240", "Ash,950,417", "Ash; Upper,950,417")},",
  )
  expect listed(records).is_empty()
  expect complaints(records) == [
    "1: It has 6 cells, but there are 5 columns. Look for a comma in a number. If the line is right, a heading with 6 cells lets it through.",
  ]
}

fn with_rerun(protein: Str) -> Sheets {
  headed(ash, samples: "2027-03-01 14:00,7,4.12,{protein},\n2027-03-01 15:00,7,5.00,3.80,Rerun")
}

test "a lab line with too many cells is no first test, so a rerun stands in its place" {
  pasted = with_rerun("3,48")
  expect pasted.records().problems.map(it => (it.sheet, it.line)) == [(:samples, 2)]
  expect results(joined(pasted)) == ["1,000 5.00 3.80 Tested"]
  expect unmatched(joined(pasted)).is_empty()
}

test "a lab line whose figure won't read is still the first test" {
  pasted = with_rerun("3.4x")
  report = joined(pasted)
  expect pasted.records().problems.map(it => (it.sheet, it.line)) == [(:samples, 2)]
  expect results(report) == ["1,000 - - Untested"]
  expect explaining.gap(report.collections[0], report) == "Sample spoiled or unreadable"
  expect unmatched(report) == ["The milk from Ash (1 Mar 06:00) had already been tested."]
}
