import ../join/drawn { Choice, Small }
import ../join/records { Quality }
import ../pasting { ash, complaints, headed, joined, read_one }
import ./lines { rows_of }

table Separated | separator: Str {
  commas        | ","
  semicolons    | ";"
  tabs          | "\t"
}

const remarks: List<Text> = ["", "ok", "late; cold", "late, cold", "a; b, c; d"]

// A spreadsheet only quotes a cell that has the file's own separator.
test "a spreadsheet's line is split into its own cells, whatever marks are in them" (
  file: Separated,
  farm: Small,
  liters: Small,
  remark: Choice,
) {
  cells: List<Text> = [
    "2027-03-01 06:00",
    ["Ash", "Ash, Upper", "Ash; Upper"][farm],
    ["1240", "1,240", "1240,5"][liters],
    "7",
    copy remarks[remark],
  ]
  line = cells
    .map(cell => if cell.contains(file.separator) { "\"{cell}\"" } else { copy cell })
    .join(file.separator)
  heading = "Date,Farm,Liters,Bottle,Note".replace(",", file.separator)
  expect rows_of("{heading}\n{line}", :dockets).map(row => row.cells) == [cells]
}

test "a semicolon in a note doesn't stop a line of commas from being read" {
  records =
    read_one(:samples, "Tested,Bottle,Fat,Protein,Note\n2027-03-01 12:00,7,4.1,3.4,late; kept cold")
  expect complaints(records).is_empty()
  expect records.samples.map(it => it.quality) == [some(Quality { fat: 4.1, protein: 3.4 })]
}

test "a sample isn't used if its quoted note runs onto a second line" {
  pasted = headed(ash, samples: "2027-03-01 14:00,7,4.90,3.40,\"Arrived warm\nand sour\"")
  expect pasted.records().problems.map(it => (it.sheet, it.line)) == [(:samples, 2), (:samples, 3)]
  expect joined(pasted).collections.map(it => (it.docket.liters, it.sample, it.test))
    == [(1000, 0, :missing)]
}

test "a quote only costs a result if it begins a cell and isn't closed" {
  (note, is_used) = each(
    (`foam 2"`, true),
    (`"late" again`, true),
    (`"a ""late"" one"`, true),
    (`""`, true),
    (` "late`, false),
    (`"a ""late""`, false),
    (`"late, warm`, false),
  )
  records = read_one(:samples, "2027-03-01 14:00,7,4.90,3.40,{note}")
  expect records.samples.map(it => it.quality is not none) == [is_used]
  expect records.problems.is_empty() == is_used
}
