import ../join/drawn { Choice, Small }

table Separated | separator: Str {
  commas        | ","
  semicolons    | ";"
  tabs          | "\t"
}

const remarks: List<Text> = ["", "ok", "late; cold", "late, cold", "a; b, c; d"]

// A spreadsheet only quotes a cell that has the file's own separator.
test "a spreadsheet's line is split into its own cells, whatever marks are in them" (
  file: Separated,
  farm: Small,
  liters: Small,
  remark: Choice,
) {
  cells: List<Text> = [
    "2027-03-01 06:00",
    ["Ash", "Ash, Upper", "Ash; Upper"][farm],
    ["1240", "1,240", "1240,5"][liters],
    "7",
    copy remarks[remark],
  ]
  line = cells
    .map(cell => if cell.contains(file.separator) { "\"{cell}\"" } else { copy cell })
    .join(file.separator)
  heading = "Date,Farm,Liters,Bottle,Note".replace(",", file.separator)
  expect rows_of("{heading}\n{line}", :dockets).map(row => row.cells) == [cells]
}

fn fit_of(line: Str) -> Fit { rows_of(line, :intake)[0].fit() }

test fit_of {
  "2027-03-01,N"         => :short
  "2027-03-01,N,"        => :exact
  "2027-03-01;N;900;;"   => :padded
  "2027-03-01\tN\t900\t" => :padded
  "2027-03-01,N,900,,"   => :spare_commas
  "2027-03-01,N,900,,5"  => :overfull
  "2027-03-01;N;900;5"   => :overfull
}
