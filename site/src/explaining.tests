import ./pasting { headed, joined, results, unmatched }
import ./sheets { Sheets }

test "a tank only shares a bottle that it named before the test, and in the same visit" {
  (first, tested, reason) = each(
    ("2027-03-01 06:00", "14:00", "Same bottle as another tank"),
    ("2027-03-01 06:00", "06:05", "No sample matched"),
    ("2027-02-28 06:00", "14:00", "No sample matched"),
  )
  report = joined(Sheets {
    dockets: "{first},N,Ash,1000,7\n2027-03-01 06:10,N,Ash,800,7",
    samples: "2027-03-01 {tested},7,4.00,3.40,",
  })

  expect report.collections.filter(it => it.sample is none).map(it => gap(it, report)) == [reason]
}

test "a test with no time is said to be late by the midnight that ends its date" {
  (collected, window_hours, late) = each(
    ("2027-03-01 06:00", 42, ""),
    ("2027-03-01 06:00", 41, "42 h after it was last filled, at Ash (1 Mar 06:00)."),
    ("2027-03-01 00:00", 48, ""),
    ("2027-02-28 23:59", 48, "48 h 1 min after it was last filled, at Ash (28 Feb 23:59)."),
  )
  pasted = headed("{collected},N,Ash,1000,7", samples: "2027-03-02,7,4.00,3.40,")
  report = joined(pasted, rules: Rules { window_hours })
  if late.is_empty() {
    expect results(report) == ["1,000 4.00 3.40 Tested"] and unmatched(report).is_empty()
  } else {
    expect results(report) == ["1,000 - - Untested"]
    expect unmatched(report) == ["The day of its test ended {late}"]
  }
}
