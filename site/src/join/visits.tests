import ../coop { two_tanks }
import ../pasting { joined, results, totals, unmatched }
import ../sheets { Sheets }
import ./fixtures { docket, hour, tank }

// The minutes after 06:00 at which each docket's visit started.
fn starts(dockets: [Docket], rules: Rules = Rules {}) -> List<Int?> {
  find_visits(dockets, rules).map(visit => visit.map(start => (start - hour(6)) / 1m))
}

expect starts([]).is_empty()

test "a visit is measured from its first collection, in whatever order they were pasted" {
  expect starts([80, 0, 45, 46, 91, 92].map(minutes => tank(minutes, ""))) == [46, 0, 0, 46, 46, 92]
}

test "with a longest visit of 0, only dockets of the same time are one visit" {
  dockets = [tank(0, "1"), tank(1, "2"), tank(0, "3")]
  expect starts(dockets, rules: Rules { longest_visit_minutes: 0 }) == [0, 1, 0]
}

test "another farm's docket, or one that's set aside, neither starts a visit nor joins it" {
  dockets = [
    docket(6, "Birch", ""),
    tank(0, "", liters: each(0, 19, 22_000)),
    tank(40, ""),
    tank(80, ""),
  ]
  expect starts(dockets) == [0, none, 40, 40]
}

test "a route, midnight and the month's end don't split a visit" {
  (first, second) = (tank(-370, ""), Docket { ..tank(-350, ""), route: "South" })
  expect starts([first, second]) == [-370, -370]
}

fn second_tank_at(clock: Str) -> Sheets {
  two_tanks.with_text(:dockets, two_tanks.dockets.replace("06:10", clock))
}

const shared_results: List<Text> = [
  "1,000 4.00 3.40 Borrowed from the same visit",
  "800 4.00 3.40 Tested",
]

const untested_results: List<Text> = ["1,000 - - Untested", "800 - - Untested"]

test "two tanks with one bottle both get its result" {
  report = joined(second_tank_at(each("06:10", "06:45")))
  expect results(report) == shared_results and unmatched(report).is_empty()
  expect totals(report) == ["Ash 2027-03 1,800 4.00 3.40"]
}

test "of two tanks at the same time, the larger is the one that's tested" {
  (large, small) = ("2027-03-01 06:00,N,Ash,1000,7", "2027-03-01 06:00,N,Ash,800,7")
  report = joined(two_tanks.with_text(:dockets, each("{large}\n{small}", "{small}\n{large}")))
  expect results(report).sorted()
    == ["1,000 4.00 3.40 Tested", "800 4.00 3.40 Borrowed from the same visit"]
}

test "two dockets that are further apart than the longest visit contest each other" {
  (clock, longest_visit_minutes) = each(("06:46", 45), ("06:10", 9))
  report = joined(second_tank_at(clock), rules: Rules { longest_visit_minutes })
  expect results(report) == untested_results
  expect unmatched(report) == ["Two dockets name it: Ash (1 Mar 06:00) and Ash (1 Mar {clock})."]
}

test "a visit isn't stretched by its later tanks, and a shared result isn't lent again" {
  report = joined(two_tanks.with_text(:dockets, """
    2027-03-01 06:00,N,Ash,1000,7
    2027-03-01 06:40,N,Ash,800,
    2027-03-01 07:20,N,Ash,700,
    """))
  expect results(report)[1..]
    == ["800 4.00 3.40 Borrowed from the same visit", "700 4.00 3.40 Borrowed from 1 Mar"]
  expect report.collections[2].test is :borrowed(_, [0])
}

test "another farm's docket stops the sample if it's too close to the first tank" {
  close = joined(two_tanks.with_more(:dockets, "2027-02-28 22:05,N,Birch,900,7"))
  expect results(close) == untested_results + ["900 - - Untested"]
  expect unmatched(close) == ["Two dockets name it: Birch (28 Feb 22:05) and Ash (1 Mar 06:00)."]

  clear = joined(two_tanks.with_more(:dockets, "2027-02-28 22:00,N,Birch,900,7"))
  expect results(clear) == shared_results + ["900 - - Untested"] and unmatched(clear).is_empty()
}

test "a docket that's set aside is no tank of the visit, so it contests the bottle" {
  report = joined(two_tanks.with_more(:dockets, "2027-03-01 06:20,N,Ash,22000,7"))
  expect results(report) == untested_results and totals(report) == ["Ash 2027-03 1,800 - -"]
  expect unmatched(report) == ["Two dockets name it: Ash (1 Mar 06:10) and Ash (1 Mar 06:20)."]
}

test "a visit runs over the month's end and two routes, and each docket keeps its own month" {
  report = joined(Sheets {
    dockets: "2027-03-31 23:50,N,Ash,1000,7\n2027-04-01 00:10,S,Ash,800,7",
    samples: "2027-04-01 09:00,7,4.00,3.40,",
  })

  expect results(report) == shared_results
  expect totals(report) == ["Ash 2027-03 1,000 4.00 3.40", "Ash 2027-04 800 4.00 3.40"]
}
