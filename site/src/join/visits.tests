import ./fixtures { docket, hour, tank }

// The minutes after 06:00 at which each docket's visit started.
fn starts(dockets: [Docket], rules: Rules = Rules {}) -> List<Int?> {
  find_visits(dockets, rules).map(visit => visit.map(start => (start - hour(6)) / 1m))
}

expect starts([]).is_empty()

test "a visit is measured from its first collection, in whatever order they were pasted" {
  expect starts([80, 0, 45, 46, 91, 92].map(minutes => tank(minutes, ""))) == [46, 0, 0, 46, 46, 92]
}

test "with a longest visit of 0, only dockets of the same time are one visit" {
  dockets = [tank(0, "1"), tank(1, "2"), tank(0, "3")]
  expect starts(dockets, rules: Rules { longest_visit_minutes: 0 }) == [0, 1, 0]
}

test "another farm's docket, or one that's set aside, neither starts a visit nor joins it" {
  dockets = [
    docket(6, "Birch", ""),
    tank(0, "", liters: each(0, 19, 22_000)),
    tank(40, ""),
    tank(80, ""),
  ]
  expect starts(dockets) == [0, none, 40, 40]
}

test "a route, midnight and the month's end don't split a visit" {
  (first, second) = (tank(-370, ""), Docket { ..tank(-350, ""), route: "South" })
  expect starts([first, second]) == [-370, -370]
}
