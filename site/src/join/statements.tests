import ./collections { Test }
import ./fixtures { collection }
import ./records { Docket }

expect draw_up([]).is_empty()

test "each farm gets a statement for each month" {
  statements = draw_up([
    collection(31, "Ash", 4, liters: 100.25),
    collection(31, "Birch", 4, liters: 200),
    collection(32, "Ash", 4, liters: 400),
    collection(1, "Ash", 4, liters: 800.5),
  ])
  expect statements.map(it => "{it.farm} {it.month} {it.liters}")
    == ["Ash 2027-03 900.75", "Birch 2027-03 200.00", "Ash 2027-04 400.00"]
}

test "borrowed results are weighed in, and untested liters are counted but not weighed" {
  borrowed = Test.borrowed(Quality { fat: 5, protein: 3.9 }, [0])
  [statement] = draw_up([
    collection(1, "Ash", 4, liters: 3000),
    Collection { ..collection(2, "Ash", none), test: borrowed },
    collection(20, "Ash", none, liters: 500),
  ]) else panic("that's one farm in one month")
  expect statement.liters == 4500
  expect statement.quality == Quality { fat: 4.25, protein: 3.6 }
}

test "a farm with no results has liters but no fat or protein" {
  expect draw_up([collection(1, "Ash", none)]).map(it => (it.liters, it.quality)) == [(1000, none)]
}

fn month_at(written: Str) -> Text {
  usual = collection(1, "Ash", 4)
  at = time.parse("{written}Z") else panic("that's a time")
  "{draw_up([Collection { ..usual, docket: Docket { ..usual.docket, at } }])[0].month}"
}

test month_at {
  "2027-03-01T00:00:00" => "2027-03"
  "2027-03-31T23:30:00" => "2027-03"
  "2027-03-31T23:59:59" => "2027-03"
  "2027-04-01T00:00:00" => "2027-04"
  "2027-12-31T23:59:59" => "2027-12"
  "2028-02-29T23:59:59" => "2028-02"
  "9999-12-31T23:59:59" => "9999-12"
}

test "the same month of another year has its own statement" {
  expect draw_up([collection(1, "Ash", 4), collection(367, "Ash", 4)]).map(it => "{it.month}")
    == ["2027-03", "2028-03"]
}
