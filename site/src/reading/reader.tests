import ../explaining
import ../join/drawn { Choice, Drawn }
import ../join/fixtures { hour }
import ../pasting { ash, complaints, headed, joined, listed, read_one, results, unmatched }
import ../sheets { Sheets }
import ./writing { Style }

const upper_ash = Docket {
  line: 2,
  at: hour(6),
  route: "North",
  farm: "Ash, Upper",
  liters: 1240.5,
  bottle: "7",
}

test "columns are found by their headings, whatever separates them" {
  text = each(
    "Bottle No.\tFarm\tDriver\tVolume (L)\tRoute\tDate\tTime\r\n007\tAsh, Upper\tJo\t1,240.5\tNorth\t1/3/27\t6:00\r\n",
    "when;route;supplier;litres;sample\n01.03.2027 06:00;North;Ash, Upper;1240,5;7",
    "\n2027-03-01 06:00,North,\"Ash, Upper\",1240.5,7\n,,,\n",
  )
  var expected = Records { dockets: [upper_ash] }
  if text.contains("Driver") { _ = expected.ignored.add((:dockets, "Driver")) }
  expect read_one(:dockets, text) == expected
}

test "a bad line is reported, and doesn't disturb the others" {
  records = read_one(:dockets, """
    2027-03-01 06:00,North,Ash,1,240,7
    2027-03-01,North,Ash,1240,7
    yesterday,North,Ash,1240,7
    2027-03-01 06:00,North,,1240,7
    2027-03-01 06:00,North,"Ash,12o0,7
    2027-03-01 06:00,North,Birch,900
    """)
  expect complaints(records) == [
    "1: It has 6 cells, but there are 5 columns.",
    "2: “2027-03-01” has no time of day.",
    "3: “yesterday” isn't a date and time.",
    "4: Farm is blank.",
    "5: “12o0” isn't a number of liters.",
  ]
  expect listed(records).map(it => (it.line, it.liters, it.bottle))
    == [(4, 0, "7"), (5, 0, "7"), (6, 900, "")]
}

test "a result that won't read is reported, and its sample has none" {
  records = read_one(:samples, "2027-03-01 12:00,7,4.1,3.x")
  expect complaints(records) == ["1: “3.x” isn't a protein percentage."]
  expect records.samples.map(it => it.quality) == [none]
}

test "the factory's routes are spelled as the dockets spell them" {
  records = read_sheets("2027-03-01 06:00,North,Ash,100,1", "", "2027-03-01,NORTH,99", :day_first)
  expect records.intakes == [Intake { line: 1, at: hour(24) - 1m, route: "North", liters: 99 }]
}

test "no paste makes the reader panic" (text: Text, order: DateOrder) {
  _ = read_sheets(text, text, text, order)
}

test "records read back as they were written, in any style" (drawn: Drawn, style: Style) {
  [a, b, c] = Sheet.all.map(sheet => style.page(drawn, sheet)) else panic("there are three sheets")
  expect read_sheets(a.text, b.text, c.text, style.date_order()) == Records {
    dockets: drawn.dockets().map(it => Docket { ..it, line: a.lines[it.line - 1] }),
    holds: a.left_out.map(line => Hold { line, at: hour(30 * 24 + 6), bottle: "4" }),
    left_out: a.left_out.map(line => LeftOut {
      line,
      at: hour(30 * 24 + 6),
      farm: "2",
      liters: 3,
      bottle: "4",
    }),
    samples: drawn.samples().map(it => Sample { ..it, line: b.lines[it.line - 1] }),
    intakes: drawn.intakes().map(it => Intake { ..it, line: c.lines[it.line - 1] }),
  }
}

// What a slip of the hand, or the wrong column, might leave in a cell.
const slips: List<Text> = ["", "Mon 1 Mar", "l240", "Farm 7", "Vial 7", "Day 3", "Spoiled", "?"]

type Slip = Int where 0 <= it < 8
data Damage { row: u8, date: Slip, others: List<(Choice, Slip)>, has_extra_cell: Bool }

// The records that aren't on the given line.
fn Records.without(self, line: Int) -> Records {
  Records {
    dockets: @dockets.filter(it => it.line != line),
    holds: @holds.filter(it => it.line != line),
    left_out: @left_out,
    samples: @samples.filter(it => it.line != line),
    intakes: @intakes.filter(it => it.line != line),
  }
}

test "a damaged line is reported, and no other line changes" (
  drawn: Drawn,
  style: Style,
  sheet: Sheet,
  damage: Damage,
) {
  var rows = style.cells(drawn, sheet)
  if rows.is_empty() { return }
  clean = style.write(rows, sheet)
  row = Int(damage.row) % rows.size
  edit cells = rows[row]
  for (column, slip) in damage.others { cells[column % cells.size] = slips[slip] }
  if damage.has_extra_cell { cells.push("7") } else { cells[0] = slips[damage.date] }

  // A line that's been wiped is blank.
  if cells.all(it => it.is_empty()) { return }

  records = read_one(sheet, style.write(rows, sheet).text, date_order: style.date_order())
  expect records.problems.map(it => (it.sheet, it.line)) == [(sheet, clean.lines[row])]
  expect records.count(sheet) == rows.size - 1
  expect Records { ..records, holds: records.without(clean.lines[row]).holds, problems: [] }
    == read_one(sheet, clean.text, date_order: style.date_order()).without(clean.lines[row])
}

fn with_rerun(protein: Str) -> Sheets {
  headed(ash, samples: "2027-03-01 14:00,7,4.12,{protein},\n2027-03-01 15:00,7,5.00,3.80,Rerun")
}

test "a lab line with too many cells is no first test, so a rerun stands in its place" {
  pasted = with_rerun("3,48")
  expect pasted.records().problems.map(it => (it.sheet, it.line)) == [(:samples, 2)]
  expect results(joined(pasted)) == ["1,000 5.00 3.80 Tested"]
  expect unmatched(joined(pasted)).is_empty()
}

test "a lab line whose figure won't read is still the first test" {
  pasted = with_rerun("3.4x")
  report = joined(pasted)
  expect pasted.records().problems.map(it => (it.sheet, it.line)) == [(:samples, 2)]
  expect results(report) == ["1,000 - - Untested"]
  expect explaining.gap(report.collections[0], report) == "Sample spoiled or unreadable"
  expect unmatched(report) == ["The milk from Ash (1 Mar 06:00) had already been tested."]
}
