import ../pasting { ash, complaints, joined, listed, read_one, results, totals }
import ../sheets { Sheets }
import ./lines { rows_of }

fn fit_of(line: Str) -> Fit { rows_of(line, :intake)[0].fit() }

test fit_of {
  "2027-03-01,N"         => :short
  "2027-03-01,N,"        => :exact
  "2027-03-01;N;900;;"   => :padded
  "2027-03-01\tN\t900\t" => :padded
  "2027-03-01,N,900,,"   => :spare_commas
  "2027-03-01,N,900,,5"  => :overfull
  "2027-03-01;N;900;5"   => :overfull
}

test "a decimal comma doesn't cut a result short when the line's last cell is blank" {
  samples = each(
    "Tested,Bottle,Fat,Protein,Note\n2027-03-01 14:00,7,4.12,3,48,",
    "2027-03-01 14:00,7,4.12,3,48,",
    "Tested,Bottle,Protein,Fat,Note\n2027-03-02,7,3.40,4,85,",
  )
  pasted = Sheets { dockets: ash, samples }
  expect results(joined(pasted)) == ["1,000 - - Untested"]
  expect pasted.records().problems.map(it => (it.sheet, it.line))
    == [(:samples, samples.lines().size)]
}

test "nor does it make a bottle of the end of a docket's liters" {
  pasted = Sheets {
    dockets: "2027-03-01 06:00,N,Ash,1240,5,\n2027-03-01 06:30,N,Birch,900,5",
    samples: "2027-03-01 14:00,5,4.00,3.40,",
  }

  expect totals(joined(pasted)) == ["Birch 2027-03 900 4.00 3.40"]
  expect pasted.records().problems.map(it => (it.sheet, it.line)) == [(:dockets, 1)]
}

test "a good line that ends in a comma needs a heading that does, but one of semicolons doesn't" {
  heading = "Collected,Route,Farm,Liters,Bottle"
  expect Sheets { dockets: "{heading}\n{ash}," }.records().problems.map(it => copy it.message) == [
    "It has 6 cells, but there are 5 columns. Look for a comma in a number. If the line is right, a heading with 6 cells lets it through.",
  ]

  pasted = Sheets {
    dockets: "{heading},\n{ash},",
    samples: "2027-03-01 14:00;7;4,12;3,48;;".replace(";", each(";", "\t")),
  }

  expect pasted.records().problems.is_empty()
    and results(joined(pasted)) == ["1,000 4.12 3.48 Tested"]
}

test "1,240 liters aren't read as 1 when the cell that's pushed off the end is blank" {
  records = read_one(
    :dockets,
    "2027-03-01 06:00,North,{each("Ash,1,240", "Ash,950,417", "Ash; Upper,950,417")},",
  )
  expect listed(records).is_empty()
  expect complaints(records) == [
    "1: It has 6 cells, but there are 5 columns. Look for a comma in a number. If the line is right, a heading with 6 cells lets it through.",
  ]
}
