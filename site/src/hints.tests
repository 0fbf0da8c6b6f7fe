import ./join/fixtures { dated, docket, sample }
import ./join/report { join }
import ./join/rules { Rules }

expect is_one_slip_apart("417", each("471", "147", "418", "517"))
expect not is_one_slip_apart("417", each("417", "714", "428", "41", ""))

fn guess(dockets: [Docket], others: [Sample] = []) -> Text? {
  likely_docket(sample(60, "471"), join(dockets, [], others, Rules {})).map(it => copy it.farm)
}

test "a docket is only suggested if it's the one that fits" {
  expect guess([docket(54, "Ash", "417")]) == "Ash"
  expect guess([docket(each(11, 61), "Ash", "417")]) is none
  expect guess([docket(54, "Ash", "417")], others: [sample(59, "417")]) is none
  expect guess([docket(54, "Ash", "417"), docket(55, "Birch", "472")]) is none
}

test "a tank whose sample went to another isn't suggested, and doesn't hide the docket that fits" {
  (tanks, others) =
    ([docket(54, "Ash", "417"), docket(54, "Ash", "417", liters: 800)].list(), [sample(59, "417")])
  expect guess(tanks, others: others) is none
  expect guess(tanks + [docket(55, "Birch", "472")], others: others) == "Birch"
}

test "a test with no time is only offered a docket that it could be matched with" {
  hours = each(-1, 0, 24, 25)
  report = join([docket(hours, "Ash", "417")], [], [], Rules {})
  expect (likely_docket(dated(2, "471"), report) is not none) == (hours is 0 | 24)
}
