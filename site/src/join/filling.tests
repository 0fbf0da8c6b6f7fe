import ../coop { two_tanks }
import ../pasting { ash, headed, joined, results, totals }
import ../sheets { Sheets }
import ./collections { Test }
import ./fixtures { collection }
import ./records { Docket }
import ./rules { Method }

// These are out of order, and another farm's result is the most recent.
const week: List<Collection> = [
  collection(5, "Ash", none),
  collection(3, "Ash", 4.4, protein: 3.2, liters: 3000),
  collection(1, "Ash", 3),
  collection(2, "Ash", 4, protein: 3.6),
  collection(4, "Birch", 6),
  collection(6, "Ash", 5),
]

fn filled(rules: Rules) -> Test { fill(week, rules)[0].test }

test "each method borrows from the farm's own earlier results" {
  rules = Rules { result_count: 2 }
  expect filled(Rules { ..rules, method: :average })
    == :borrowed(Quality { fat: 4.3, protein: 3.3 }, [3, 1])
  expect filled(Rules { ..rules, method: :latest })
    == :borrowed(Quality { fat: 4.4, protein: 3.2 }, [1])
  expect filled(Rules { ..rules, method: :lowest })
    == :borrowed(Quality { fat: 4, protein: 3.2 }, [3, 1])
  expect filled(Rules { ..rules, method: :never_borrow }) == :missing
}

test "a result is recent until exactly the look-back has passed" {
  expect filled(Rules { look_back_days: 1 }) == :missing
  expect filled(Rules { look_back_days: 2 }) is :borrowed(_, [1])
  expect filled(Rules { look_back_days: 4 }) is :borrowed(_, [2, 3, 1])
}

test "a borrowed result isn't passed on" {
  days = [collection(1, "Ash", 4), collection(2, "Ash", none), collection(3, "Ash", none)]
  expect fill(days, Rules { look_back_days: 1 }).map(it => it.quality()?.fat) == [4, 4, none]
}

test "a result that's a minute older than the look-back isn't lent" {
  gap = collection(2, "Ash", none)
  late = Collection { ..gap, docket: Docket { ..gap.docket, at: gap.docket.at + 1m } }
  expect fill([collection(1, "Ash", 4), late], Rules { look_back_days: 1 })[1].test == :missing
}

test "another visit's result is lent from a minute before, but not from a later time" {
  gap = collection(2, "Ash", none)
  tested = collection(2, "Ash", 4)
  offset = each(-1m, 1m, 3h)
  at = gap.docket.at + offset
  other = Collection { ..tested, visit: at, docket: Docket { ..tested.docket, at } }
  expect (fill([other, gap], Rules {})[1].test is :borrowed(_, [0])) == (offset == -1m)
}

test "a result of the same time is shared, but only with its own farm" {
  same_time = [collection(2, "Ash", 4), collection(2, "Ash", none), collection(2, "Birch", none)]
  expect fill(same_time, Rules {}).map(it => it.quality()?.fat) == [4, 4, none]
}

test "nothing is shared if borrowing is off" {
  expect results(joined(two_tanks, rules: Rules { method: :never_borrow }))
    == ["1,000 - - Untested", "800 4.00 3.40 Tested"]
}

const borrowing_methods = [Method.average, :latest, :lowest]

// The last line of the samples is left open for a note.
const three_tanks = Sheets {
  dockets: """
    2027-02-28 06:00,N,Ash,1000,6
    2027-03-01 06:00,N,Ash,600,
    2027-03-01 06:10,N,Ash,3000,7
    2027-03-01 06:20,N,Ash,1000,8
    """,
  samples: """
    2027-03-01 14:00,7,4.00,3.40,
    2027-02-28 14:00,6,3.50,3.20,
    2027-03-01 14:00,8,5.00,3.80,
    """,
}

test "a tank takes its visit's average ahead of earlier results, under each way of borrowing" {
  rules = Rules { method: each(borrowing_methods) }
  report = joined(three_tanks, rules: rules)
  expect results(report)[1] == "600 4.25 3.50 Borrowed from the same visit"
  expect totals(report)[1] == "Ash 2027-03 4,600 4.25 3.50"

  sour = Sheets { ..three_tanks, samples: "{three_tanks.samples}Sour" }
  expect results(joined(sour, rules: rules))[1..] == [
    "600 4.00 3.40 Borrowed from the same visit",
    "3,000 4.00 3.40 Tested",
    "1,000 4.00 3.40 Borrowed from the same visit",
  ]
}

test "recent results are counted by the visit, and each day is named once" {
  (method, result_count, line) = each(
    (Method.latest, 3, "2,000 4.25 3.50 Borrowed from 1 Mar"),
    (Method.average, 2, "2,000 4.10 3.44 Borrowed from 28 Feb, 1 Mar"),
    (Method.lowest, 1, "2,000 4.00 3.40 Borrowed from 1 Mar"),
  )
  pasted = three_tanks.with_more(:dockets, "2027-03-02 06:00,N,Ash,2000,")
  expect results(joined(pasted, rules: Rules { method, result_count }))[4] == line
}

test "a visit only lends those of its results that are within the look-back" {
  pasted = three_tanks.with_more(:dockets, "2027-03-02 06:15,N,Ash,2000,")
  expect results(joined(pasted, rules: Rules { look_back_days: 1 }))[4]
    == "2,000 5.00 3.80 Borrowed from 1 Mar"
}

test "tests with and without times can be mixed, and one without can be spoiled" {
  pasted = Sheets {
    dockets: "{ash}\n2027-03-02 06:00,N,Ash,3000,8",
    samples: "2027-03-01 14:00,7,4.00,3.40,\n2027-03-03,8,5.00,3.80,",
  }

  expect results(joined(pasted)) == ["1,000 4.00 3.40 Tested", "3,000 5.00 3.80 Tested"]
  expect totals(joined(pasted)) == ["Ash 2027-03 4,000 4.75 3.70"]

  sour = pasted.with_text(:samples, "{pasted.samples}Sour")
  expect results(joined(sour))[1] == "3,000 4.00 3.40 Borrowed from 1 Mar"
}

test "a test with no time lends its result" {
  pasted = headed("{ash}\n2027-03-02 06:00,N,Ash,3000,", samples: "2027-03-02,7,4.00,3.40,")
  expect results(joined(pasted))[1] == "3,000 4.00 3.40 Borrowed from 1 Mar"
}
