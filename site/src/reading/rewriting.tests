import ./lines { rows_of }

table Piece | text: Str {
  word      | "Ash"
  comma     | ","
  semicolon | ";"
  quote     | "\""
}

test "written cells read back the same" (pieces: List<List<Piece>>) {
  cells =
    ["1", "2"].map(it => Text(it)) + pieces.map(cell => cell.map(it => Text(it.text)).join(""))
  separator: Separator = each(',', ';', '\t')
  expect rows_of(write_cells(cells, separator), :dockets).map(row => row.cells) == [cells]
}

test "only the row's own line changes, even if another is the same" {
  text = "1,a\n\n1,a\n2,b\n"
  row = rows_of(text, :intake)[1]
  expect replace_row(text, row, left_out(row)) == "1,a\n\n// 1,a\n2,b\n"
}

test "a row that has moved or gone isn't replaced" {
  row = rows_of("1,a\n2,b", :intake)[1]
  expect replace_row(each("0,z\n1,a\n2,b", "1,a", ""), row, "3,c") is none
}
