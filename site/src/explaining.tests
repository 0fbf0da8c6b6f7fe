// Visits, and tests that have no time, from the pasted text to each line of a statement.
import ./coop { two_tanks }
import ./join/leftovers { unmatched_samples }
import ./join/rules { Method }
import ./pasting { ash, joined, results, totals, unmatched }
import ./sheets { Sheets }

const borrowing_methods = [Method.average, :latest, :lowest]

fn second_tank_at(clock: Str) -> Sheets {
  two_tanks.with_text(:dockets, two_tanks.dockets.replace("06:10", clock))
}

const shared_lines: List<Text> = [
  "1,000 4.00 3.40 Borrowed from the same visit",
  "800 4.00 3.40 Tested",
]

const untested_lines: List<Text> = ["1,000 - - Untested", "800 - - Untested"]

test "two tanks with one bottle both get its result" {
  report = joined(second_tank_at(each("06:10", "06:45")))
  expect results(report) == shared_lines and unmatched(report).is_empty()
  expect totals(report) == ["Ash 2027-03 1,800 4.00 3.40"]
}

test "nothing is shared if borrowing is off" {
  expect results(joined(two_tanks, rules: Rules { method: :never_borrow }))
    == ["1,000 - - Untested", "800 4.00 3.40 Tested"]
}

test "of two tanks at the same time, the larger is the one that's tested" {
  (large, small) = ("2027-03-01 06:00,N,Ash,1000,7", "2027-03-01 06:00,N,Ash,800,7")
  report = joined(two_tanks.with_text(:dockets, each("{large}\n{small}", "{small}\n{large}")))
  expect results(report).sorted()
    == ["1,000 4.00 3.40 Tested", "800 4.00 3.40 Borrowed from the same visit"]
}

test "two dockets that are further apart than the longest visit contest each other" {
  (clock, longest_visit_minutes) = each(("06:46", 45), ("06:10", 9))
  report = joined(second_tank_at(clock), rules: Rules { longest_visit_minutes })
  expect results(report) == untested_lines
  expect unmatched(report) == ["Two dockets name it: Ash (1 Mar 06:00) and Ash (1 Mar {clock})."]
}

test "a visit isn't stretched by its later tanks, and a shared result isn't lent again" {
  report = joined(two_tanks.with_text(:dockets, """
    2027-03-01 06:00,N,Ash,1000,7
    2027-03-01 06:40,N,Ash,800,
    2027-03-01 07:20,N,Ash,700,
    """))
  expect results(report)[1..]
    == ["800 4.00 3.40 Borrowed from the same visit", "700 4.00 3.40 Borrowed from 1 Mar"]
  expect report.collections[2].test is :borrowed(_, [0])
}

test "another farm's docket stops the sample if it's too close to the first tank" {
  close = joined(two_tanks.with_more(:dockets, "2027-02-28 22:05,N,Birch,900,7"))
  expect results(close) == untested_lines + ["900 - - Untested"]
  expect unmatched(close) == ["Two dockets name it: Birch (28 Feb 22:05) and Ash (1 Mar 06:00)."]

  clear = joined(two_tanks.with_more(:dockets, "2027-02-28 22:00,N,Birch,900,7"))
  expect results(clear) == shared_lines + ["900 - - Untested"] and unmatched(clear).is_empty()
}

test "a docket that's set aside is no tank of the visit, so it contests the bottle" {
  report = joined(two_tanks.with_more(:dockets, "2027-03-01 06:20,N,Ash,22000,7"))
  expect results(report) == untested_lines and totals(report) == ["Ash 2027-03 1,800 - -"]
  expect unmatched(report) == ["Two dockets name it: Ash (1 Mar 06:10) and Ash (1 Mar 06:20)."]
}

// The last line of the samples is left open for a note.
const three_tanks = Sheets {
  dockets: """
    2027-02-28 06:00,N,Ash,1000,6
    2027-03-01 06:00,N,Ash,600,
    2027-03-01 06:10,N,Ash,3000,7
    2027-03-01 06:20,N,Ash,1000,8
    """,
  samples: """
    2027-03-01 14:00,7,4.00,3.40,
    2027-02-28 14:00,6,3.50,3.20,
    2027-03-01 14:00,8,5.00,3.80,
    """,
}

test "a tank takes its visit's average ahead of earlier results, under each way of borrowing" {
  rules = Rules { method: each(borrowing_methods) }
  report = joined(three_tanks, rules: rules)
  expect results(report)[1] == "600 4.25 3.50 Borrowed from the same visit"
  expect totals(report)[1] == "Ash 2027-03 4,600 4.25 3.50"

  sour = Sheets { ..three_tanks, samples: "{three_tanks.samples}Sour" }
  expect results(joined(sour, rules: rules))[1..] == [
    "600 4.00 3.40 Borrowed from the same visit",
    "3,000 4.00 3.40 Tested",
    "1,000 4.00 3.40 Borrowed from the same visit",
  ]
}

test "a visit runs over the month's end and two routes, and each docket keeps its own month" {
  report = joined(Sheets {
    dockets: "2027-03-31 23:50,N,Ash,1000,7\n2027-04-01 00:10,S,Ash,800,7",
    samples: "2027-04-01 09:00,7,4.00,3.40,",
  })

  expect results(report) == shared_lines
  expect totals(report) == ["Ash 2027-03 1,000 4.00 3.40", "Ash 2027-04 800 4.00 3.40"]
}

test "recent results are counted by the visit, and each day is named once" {
  (method, result_count, line) = each(
    (Method.latest, 3, "2,000 4.25 3.50 Borrowed from 1 Mar"),
    (Method.average, 2, "2,000 4.10 3.44 Borrowed from 28 Feb, 1 Mar"),
    (Method.lowest, 1, "2,000 4.00 3.40 Borrowed from 1 Mar"),
  )
  pasted = three_tanks.with_more(:dockets, "2027-03-02 06:00,N,Ash,2000,")
  expect results(joined(pasted, rules: Rules { method, result_count }))[4] == line
}

test "a visit only lends those of its results that are within the look-back" {
  pasted = three_tanks.with_more(:dockets, "2027-03-02 06:15,N,Ash,2000,")
  expect results(joined(pasted, rules: Rules { look_back_days: 1 }))[4]
    == "2,000 5.00 3.80 Borrowed from 1 Mar"
}

test "a tank only shares a bottle that it named before the test, and in the same visit" {
  (first, tested, reason) = each(
    ("2027-03-01 06:00", "14:00", "Same bottle as another tank"),
    ("2027-03-01 06:00", "06:05", "No sample matched"),
    ("2027-02-28 06:00", "14:00", "No sample matched"),
  )
  report = joined(Sheets {
    dockets: "{first},N,Ash,1000,7\n2027-03-01 06:10,N,Ash,800,7",
    samples: "2027-03-01 {tested},7,4.00,3.40,",
  })

  expect report.collections.filter(it => it.sample is none).map(it => gap(it, report)) == [reason]
}

const date_only = Sheets {
  dockets: "2027-03-01 06:00,N,Ash,1000,7",
  samples: "2027-03-02,7,4.00,3.40,",
}

test "a lab line that has no time is matched" {
  pasted = date_only.with_text(
    :samples,
    each(
      "2027-03-02,7,4.00,3.40,",
      "02/03/2027,7,4.00,3.40,",
      "Date,Time,Bottle,Fat,Protein\n2027-03-02,,7,4.00,3.40",
    ),
  )
  expect pasted.records().problems.is_empty() and unmatched(joined(pasted)).is_empty()
  expect results(joined(pasted)) == ["1,000 4.00 3.40 Tested"]
}

test "its window is counted to the midnight that ends its date" {
  (collected, window_hours, late) = each(
    ("2027-03-01 06:00", 42, ""),
    ("2027-03-01 06:00", 41, "42 h after it was last filled, at Ash (1 Mar 06:00)."),
    ("2027-03-01 00:00", 48, ""),
    ("2027-02-28 23:59", 48, "48 h 1 min after it was last filled, at Ash (28 Feb 23:59)."),
  )
  pasted = date_only.with_text(:dockets, "{collected},N,Ash,1000,7")
  report = joined(pasted, rules: Rules { window_hours })
  if late.is_empty() {
    expect results(report) == ["1,000 4.00 3.40 Tested"] and unmatched(report).is_empty()
  } else {
    expect results(report) == ["1,000 - - Untested"]
    expect unmatched(report) == ["The day of its test ended {late}"]
  }
}

test "tests with no time follow a reused bottle, and are shared in a visit" {
  report = joined(
    date_only
      .with_more(:dockets, "2027-03-03 06:00,N,Birch,900,7\n2027-03-03 06:10,N,Birch,700,7")
      .with_more(:samples, "2027-03-04,7,5.00,3.80,")
  )
  expect results(report) == [
    "1,000 4.00 3.40 Tested",
    "900 5.00 3.80 Borrowed from the same visit",
    "700 5.00 3.80 Tested",
  ]
  expect totals(report) == ["Ash 2027-03 1,000 4.00 3.40", "Birch 2027-03 1,600 5.00 3.80"]
  expect unmatched(report).is_empty()
}

test "tests with and without times can be mixed, and one without can be spoiled" {
  pasted = Sheets {
    dockets: "{date_only.dockets}\n2027-03-02 06:00,N,Ash,3000,8",
    samples: "2027-03-01 14:00,7,4.00,3.40,\n2027-03-03,8,5.00,3.80,",
  }

  expect results(joined(pasted)) == ["1,000 4.00 3.40 Tested", "3,000 5.00 3.80 Tested"]
  expect totals(joined(pasted)) == ["Ash 2027-03 4,000 4.75 3.70"]

  sour = pasted.with_text(:samples, "{pasted.samples}Sour")
  expect results(joined(sour))[1] == "3,000 4.00 3.40 Borrowed from 1 Mar"
}

test "a test with no time lends its result" {
  expect results(joined(date_only.with_more(:dockets, "2027-03-02 06:00,N,Ash,3000,")))[1]
    == "3,000 4.00 3.40 Borrowed from 1 Mar"
}

test "of two tests on a date, one with a time stands, or else the first that was pasted" {
  (clock, line, spare) =
    each((" 15:00", "1,000 5.00 3.80 Tested", 0), ("", "1,000 4.00 3.40 Tested", 1))
  report = joined(date_only.with_more(:samples, "2027-03-02{clock},7,5.00,3.80,"))
  expect results(report) == [line] and unmatched_samples(report)[0].sample == spare
  expect unmatched(report) == ["The milk from Ash (1 Mar 06:00) had already been tested."]
}

test "neither farm gets a test with no time if the bottle changed hands on its date" {
  pasted = date_only.with_more(:dockets, "2027-03-02 17:00,N,Birch,900,7")
  why = "It was filled that day, at Birch (2 Mar 17:00), which may have been after the test. Add the test's time."
  expect results(joined(pasted)) == ["1,000 - - Untested", "900 - - Untested"]
  expect unmatched(joined(pasted)) == [why]

  next_day = joined(pasted.with_more(:samples, "2027-03-03,7,5.00,3.80,"))
  expect results(next_day) == ["1,000 - - Untested", "900 5.00 3.80 Tested"]
  expect unmatched(next_day) == [why]

  that_evening = joined(pasted.with_more(:samples, "2027-03-02 20:00,7,5.00,3.80,"))
  expect results(that_evening) == results(next_day)
  expect unmatched(that_evening) == ["The milk from Birch (2 Mar 17:00) had already been tested."]
}

test "a test on the calendar's last date is just too late" {
  report = joined(date_only.with_text(:samples, "9999-12-31,7,4.00,3.40,"))
  expect unmatched_samples(report).map(it => it.reason) == [:too_old(0)]
}

test "a plain Time beside the test's date is the test's" {
  report = joined(Sheets {
    dockets: "2027-03-01 18:00,N,Ash,1000,7\n2027-03-02 17:00,N,Birch,900,7",
    samples: "Sampled,Bottle,Fat,Protein,Tested,Time\n2027-03-01,7,5.50,3.90,2027-03-02,09:00",
  })

  expect results(report) == ["1,000 5.50 3.90 Tested", "900 - - Untested"]
}

test "a decimal comma doesn't cut a result short when the line's last cell is blank" {
  samples = each(
    "Tested,Bottle,Fat,Protein,Note\n2027-03-01 14:00,7,4.12,3,48,",
    "2027-03-01 14:00,7,4.12,3,48,",
    "Tested,Bottle,Protein,Fat,Note\n2027-03-02,7,3.40,4,85,",
  )
  pasted = Sheets { dockets: ash, samples }
  expect results(joined(pasted)) == ["1,000 - - Untested"]
  expect pasted.records().problems.map(it => (it.sheet, it.line))
    == [(:samples, samples.lines().size)]
}

test "nor does it make a bottle of the end of a docket's liters" {
  pasted = Sheets {
    dockets: "2027-03-01 06:00,N,Ash,1240,5,\n2027-03-01 06:30,N,Birch,900,5",
    samples: "2027-03-01 14:00,5,4.00,3.40,",
  }

  expect totals(joined(pasted)) == ["Birch 2027-03 900 4.00 3.40"]
  expect pasted.records().problems.map(it => (it.sheet, it.line)) == [(:dockets, 1)]
}

test "a good line that ends in a comma needs a heading that does, but one of semicolons doesn't" {
  heading = "Collected,Route,Farm,Liters,Bottle"
  expect Sheets { dockets: "{heading}\n{ash}," }.records().problems.map(it => copy it.message) == [
    "It has 6 cells, but there are 5 columns. Look for a comma in a number. If the line is right, a heading with 6 cells lets it through.",
  ]

  pasted = Sheets {
    dockets: "{heading},\n{ash},",
    samples: "2027-03-01 14:00;7;4,12;3,48;;".replace(";", each(";", "\t")),
  }

  expect pasted.records().problems.is_empty()
    and results(joined(pasted)) == ["1,000 4.12 3.48 Tested"]
}
