import ../pasting { ash, joined, results, totals, unmatched }
import ../sheets { Sheets }
import ./fixtures { dated, docket, hour, sample, spoiled, tank }
import ./leftovers { unmatched_samples }
import ./visits { find_visits }

const usual = Rules { window_hours: 48, turnaround_hours: 8 }

fn paired(dockets: [Docket], holds: [Hold], samples: [Sample], rules: Rules) -> Pairing {
  pair(dockets, find_visits(dockets, rules), holds, samples, rules)
}

test "a reused bottle gives each sample to the farm that last filled it, in any order" {
  dockets = [docket(30, "Birch", "7"), docket(6, "Ash", "7"), docket(54, "Cedar", "7")]
  pairing = paired(dockets, [], [sample(60, "7"), sample(12, "7"), sample(36, "7")], usual)
  expect pairing.matches == [2, 1, 0]
}

test "a lost sample doesn't shift the next one back to the wrong farm" {
  pairing = paired([docket(6, "Ash", "7"), docket(30, "Birch", "7")], [], [sample(36, "7")], usual)
  expect pairing.matches == [none, 0]
}

test "a second test doesn't fall back on an older collection" {
  dockets = [docket(6, "Ash", "7"), docket(30, "Birch", "7")]
  pairing = paired(dockets, [], [sample(38, "7"), sample(36, "7")], usual)
  expect pairing.matches == [none, 1]
  expect pairing.origins == [:docket(1), :docket(1)]
}

test "a spoiled sample still uses up its docket" {
  pairing = paired([docket(6, "Ash", "7")], [], [spoiled(12, "7"), sample(36, "7")], usual)
  expect pairing.matches == [0]
}

test "the window includes both of its ends" {
  samples = [sample(5, "7"), sample(6, "7"), sample(54, "7"), sample(55, "7"), sample(9, "8")]
  expect paired([docket(6, "Ash", "7")], [], samples, usual).origins
    == [:filled_later, :docket(0), :docket(0), :too_old(0), :unknown_bottle]
}

test "a bottle that two dockets name within the turnaround goes to neither" {
  samples = [sample(20, "7")]
  expect paired([docket(6, "Ash", "7"), docket(13, "Birch", "7")], [], samples, usual).origins
    == [:contested(1, 0)]
  expect paired([docket(6, "Ash", "7"), docket(14, "Birch", "7")], [], samples, usual).origins
    == [:docket(1)]
}

test "two dockets of the same time clash even with no turnaround" {
  dockets = [docket(6, "Ash", "7"), docket(6, "Birch", "7")]
  expect paired(dockets, [], [sample(20, "7")], Rules { turnaround_hours: 0 }).matches
    == [none, none]
}

test "a hold stops a sample from just after the docket up to the test itself" {
  (at, is_stopped) =
    each((hour(6), false), (hour(6) + 1s, true), (hour(14), true), (hour(14) + 1s, false))
  hold = Hold { line: 3, at, bottle: "7" }
  expect paired([docket(6, "Ash", "7")], [hold], [sample(14, "7")], usual).origins
    == [if is_stopped { :held(hold) } else { :docket(0) }]
}

test "a visit's sample goes to its last tank, or on a tie, to the one with most liters" {
  (small, large) = (tank(10, "7", liters: 800), tank(10, "7", liters: 850))
  samples = [sample(14, "7")]
  expect paired([small, tank(0, "7"), large], [], samples, usual).matches == [none, none, 0]
  expect paired([large, small, tank(0, "7")], [], samples, usual).matches == [0, none, none]
}

test "a tank that names the bottle after a test doesn't take that sample, but can have the next" {
  samples = [sample(6, "7"), sample(14, "7"), sample(15, "7")]
  expect paired([tank(0, "7"), tank(10, "7")], [], samples, usual).matches == [0, 1]
}

test "the window runs from the tank that's matched" {
  expect paired(
    [tank(-10, "7"), tank(0, "7")],
    [],
    [sample(54, "7"), sample(55, "7")],
    usual,
  ).origins == [:docket(1), :too_old(1)]
}

test "a docket that would contest any tank that named the bottle stops the sample" {
  (birch, samples) = (docket(-2, "Birch", "7"), [sample(14, "7")])
  expect paired([birch, tank(-1, "7"), tank(10, "7")], [], samples, usual).origins
    == [:contested(1, 0)]
  expect paired([birch, tank(-1, "8"), tank(10, "7")], [], samples, usual).origins == [:docket(2)]
}

test "another docket between two tanks stops the sample, even with no turnaround" {
  dockets = [
    tank(-5, "7"),
    each(docket(6, "Birch", "7"), tank(0, "7", liters: 22_000)),
    tank(5, "7"),
  ]
  expect paired(dockets, [], [sample(14, "7")], Rules { turnaround_hours: 0 }).origins
    == [:contested(0, 1)]
}

test "a hold only stops a visit's sample if it's later than the matched tank" {
  (minutes, is_stopped) = each((5, false), (10, false), (11, true))
  hold = Hold { line: 3, at: hour(6) + 1m * minutes, bottle: "7" }
  expect paired([tank(0, "7"), tank(10, "7")], [hold], [sample(14, "7")], usual).origins
    == [if is_stopped { :held(hold) } else { :docket(1) }]
}

test "a test with no time is within the window if the midnight that ends its date is" {
  expect paired([docket(0, "Ash", "7")], [], [dated(2, "7")], usual).origins == [:docket(0)]
  expect paired([tank(-361, "7")], [], [dated(2, "7")], usual).origins == [:too_old(0)]
}

test "a test with no time goes to nobody if its bottle was filled during its date" {
  (at, origin) = each(
    (hour(24), Origin.docket(1)),
    (hour(24) + 1ms, Origin.same_day(1)),
    (hour(48) - 1ms, Origin.same_day(1)),
    (hour(48), Origin.docket(0)),
  )
  dockets = [docket(6, "Ash", "7"), Docket { ..docket(0, "Birch", "7"), at }]
  expect paired(dockets, [], [dated(2, "7")], usual).origins == [origin]
}

test "that's so even if no other docket names the bottle, or the other is of the same visit" {
  expect paired([tank(0, "7")], [], [dated(1, "7"), dated(0, "7")], usual).origins
    == [:same_day(0), :filled_later]
  over_midnight = [tank(18 * 60 - 10, "7"), tank(18 * 60 + 10, "7")]
  expect paired(over_midnight, [], [dated(2, "7")], usual).origins == [:same_day(1)]
}

test "a hold stops a test with no time until its date is over" {
  (at, is_stopped) = each((hour(7), true), (hour(48) - 1s, true), (hour(48), false))
  hold = Hold { line: 3, at, bottle: "7" }
  expect paired([docket(6, "Ash", "7")], [hold], [dated(2, "7")], usual).origins
    == [if is_stopped { :held(hold) } else { :docket(0) }]
}

test "a test with no time comes after its date's other tests, and before the next day's" {
  dockets = [docket(6, "Ash", "7")]
  late = Sample { ..sample(0, "7"), tested: :at(hour(48) - 1us) }
  expect paired(dockets, [], [dated(2, "7"), each(sample(24, "7"), late)], usual).matches == [1]
  expect paired(dockets, [], [dated(2, "7"), dated(2, "7")], usual).matches == [0]
  expect paired(dockets, [], [sample(48, "7"), dated(2, "7")], usual).matches == [1]
}

const date_only = Sheets { dockets: ash, samples: "2027-03-02,7,4.00,3.40," }

test "a lab line that has no time is matched" {
  pasted = date_only.with_text(
    :samples,
    each(
      "2027-03-02,7,4.00,3.40,",
      "02/03/2027,7,4.00,3.40,",
      "Date,Time,Bottle,Fat,Protein\n2027-03-02,,7,4.00,3.40",
    ),
  )
  expect pasted.records().problems.is_empty() and unmatched(joined(pasted)).is_empty()
  expect results(joined(pasted)) == ["1,000 4.00 3.40 Tested"]
}

test "tests with no time follow a reused bottle, and are shared in a visit" {
  report = joined(
    date_only
      .with_more(:dockets, "2027-03-03 06:00,N,Birch,900,7\n2027-03-03 06:10,N,Birch,700,7")
      .with_more(:samples, "2027-03-04,7,5.00,3.80,")
  )
  expect results(report) == [
    "1,000 4.00 3.40 Tested",
    "900 5.00 3.80 Borrowed from the same visit",
    "700 5.00 3.80 Tested",
  ]
  expect totals(report) == ["Ash 2027-03 1,000 4.00 3.40", "Birch 2027-03 1,600 5.00 3.80"]
  expect unmatched(report).is_empty()
}

test "of two tests on a date, one with a time stands, or else the first that was pasted" {
  (clock, line, spare) =
    each((" 15:00", "1,000 5.00 3.80 Tested", 0), ("", "1,000 4.00 3.40 Tested", 1))
  report = joined(date_only.with_more(:samples, "2027-03-02{clock},7,5.00,3.80,"))
  expect results(report) == [line] and unmatched_samples(report)[0].sample == spare
  expect unmatched(report) == ["The milk from Ash (1 Mar 06:00) had already been tested."]
}

test "neither farm gets a test with no time if the bottle changed hands on its date" {
  pasted = date_only.with_more(:dockets, "2027-03-02 17:00,N,Birch,900,7")
  why = "It was filled that day, at Birch (2 Mar 17:00), which may have been after the test. Add the test's time."
  expect results(joined(pasted)) == ["1,000 - - Untested", "900 - - Untested"]
  expect unmatched(joined(pasted)) == [why]

  next_day = joined(pasted.with_more(:samples, "2027-03-03,7,5.00,3.80,"))
  expect results(next_day) == ["1,000 - - Untested", "900 5.00 3.80 Tested"]
  expect unmatched(next_day) == [why]

  that_evening = joined(pasted.with_more(:samples, "2027-03-02 20:00,7,5.00,3.80,"))
  expect results(that_evening) == results(next_day)
  expect unmatched(that_evening) == ["The milk from Birch (2 Mar 17:00) had already been tested."]
}
