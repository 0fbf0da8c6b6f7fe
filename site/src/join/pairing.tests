import ./fixtures { docket, hour, sample, spoiled }

const usual = Rules { window_hours: 48, turnaround_hours: 8 }

test "a reused bottle gives each sample to the farm that last filled it, in any order" {
  dockets = [docket(30, "Birch", "7"), docket(6, "Ash", "7"), docket(54, "Cedar", "7")]
  pairing = pair(dockets, [], [sample(60, "7"), sample(12, "7"), sample(36, "7")], usual)
  expect pairing.matches == [2, 1, 0]
}

test "a lost sample doesn't shift the next one back to the wrong farm" {
  pairing = pair([docket(6, "Ash", "7"), docket(30, "Birch", "7")], [], [sample(36, "7")], usual)
  expect pairing.matches == [none, 0]
}

test "a second test doesn't fall back on an older collection" {
  dockets = [docket(6, "Ash", "7"), docket(30, "Birch", "7")]
  pairing = pair(dockets, [], [sample(38, "7"), sample(36, "7")], usual)
  expect pairing.matches == [none, 1]
  expect pairing.origins == [:docket(1), :docket(1)]
}

test "a spoiled sample still uses up its docket" {
  pairing = pair([docket(6, "Ash", "7")], [], [spoiled(12, "7"), sample(36, "7")], usual)
  expect pairing.matches == [0]
}

test "the window includes both of its ends" {
  samples = [sample(5, "7"), sample(6, "7"), sample(54, "7"), sample(55, "7"), sample(9, "8")]
  expect pair([docket(6, "Ash", "7")], [], samples, usual).origins
    == [:filled_later, :docket(0), :docket(0), :too_old(0), :unknown_bottle]
}

test "a bottle that two dockets name within the turnaround goes to neither" {
  samples = [sample(20, "7")]
  expect pair([docket(6, "Ash", "7"), docket(13, "Birch", "7")], [], samples, usual).origins
    == [:contested(1, 0)]
  expect pair([docket(6, "Ash", "7"), docket(14, "Birch", "7")], [], samples, usual).origins
    == [:docket(1)]
}

test "two dockets of the same time clash even with no turnaround" {
  dockets = [docket(6, "Ash", "7"), docket(6, "Birch", "7")]
  expect pair(dockets, [], [sample(20, "7")], Rules { turnaround_hours: 0 }).matches == [none, none]
}

test "a hold stops a sample from just after the docket up to the test itself" {
  (at, is_stopped) =
    each((hour(6), false), (hour(6) + 1s, true), (hour(14), true), (hour(14) + 1s, false))
  hold = Hold { line: 3, at, bottle: "7" }
  expect pair([docket(6, "Ash", "7")], [hold], [sample(14, "7")], usual).origins
    == [if is_stopped { :held(hold) } else { :docket(0) }]
}
