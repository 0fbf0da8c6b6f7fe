import ./fixtures { docket }
import ./records { Stub }

test "a docket that's entered twice counts once, even under another route" {
  first = docket(6, "Ash", "1", line: 2)
  again = Docket { ..first, line: 9, route: "South" }
  screening = screen_dockets([first, again], [])
  expect screening.dockets == [first]
  expect screening.repeats == [Repeat { record: again, first_line: 2 }]
}

test "dockets that differ in time, farm, bottle or liters are all kept" {
  dockets = [
    docket(6, "Ash", "1"),
    docket(7, "Ash", "1"),
    docket(6, "Birch", "1"),
    docket(6, "Ash", "2"),
    docket(6, "Ash", "1", liters: 1000.5),
  ]
  expect screen_dockets(dockets, []).dockets == dockets.list()
}

test "with no smallest, liters are accepted from just above nothing up to the limit" {
  rules = Rules { smallest_collection: 0, largest_collection: 5000 }
  expect verdict(docket(6, "Ash", "1", liters: 0), rules) == :no_liters
  expect verdict(docket(6, "Ash", "1", liters: 0.01), rules) == :accepted
  expect verdict(docket(6, "Ash", "1", liters: 5000), rules) == :accepted
  expect verdict(docket(6, "Ash", "1", liters: 5000.01), rules) == :too_large
}

test "a stub is no docket, but it can repeat one of no liters, or be repeated by one" {
  empty = docket(6, "Ash", "1", liters: 0, line: 3)
  (above, below) = (Docket { ..empty, line: 2 }, Docket { ..empty, line: 4 })
  hold = Hold { line: 2, at: empty.at, bottle: "1", stub: Stub { route: "North", farm: "Ash" } }
  expect screen_dockets([empty], [hold])
    == Screening { dockets: [], stubs: [above], repeats: [Repeat { record: empty, first_line: 2 }] }
  expect screen_dockets([empty], [Hold { ..hold, line: 4 }])
    == Screening { dockets: [empty], stubs: [], repeats: [Repeat { record: below, first_line: 3 }] }
}
