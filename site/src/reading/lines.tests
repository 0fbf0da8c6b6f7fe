import ../pasting { complaints, listed, read_one }

test "a second heading applies to the lines under it, and a marked line is left out" {
  records = read_one(:dockets, """
    Date,Farm,Liters,Bottle
    2027-03-01 06:00,Ash,100,1
    // 2027-03-01 07:00,Ash,900,1
    Bottle,Liters,Farm,Date
    2,200,ASH ,2027-03-02 06:00
    """)
  expect records.dockets.map(it => "{it.line} {it.route} {it.farm} {it.liters} {it.bottle}")
    == ["2 No route Ash 100.00 1", "5 No route Ash 200.00 2"]
  expect records.problems.is_empty()
}

test "a bad line isn't taken for a heading because it has a route's or a farm's number" {
  records = read_one(:dockets, """
    Mon 1 Mar,Route 1,Farm 7,l240,B12
    ,Route 1,Farm 7,,B12
    2027-03-01 06:00,Route 1,Farm 6,900,B11
    """)
  expect complaints(records) == ["1: “Mon 1 Mar” isn't a date and time.", "2: Collected is blank."]
  expect listed(records).map(it => (it.line, it.liters)) == [(3, 900)]
  expect complaints(read_one(:samples, ",Vial 7,,,Spoiled")) == ["1: Tested is blank."]
}

test "a heading can still have a digit in a column's name" {
  expect read_one(
    :dockets,
    "Date,Farm,Liters (4°),Bottle\n2027-03-01 06:00,Ash,100,1",
  ).dockets[0].liters == 100
}
