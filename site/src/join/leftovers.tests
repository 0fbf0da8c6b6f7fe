import ../pasting { ash, headed, joined }
import ./fixtures { docket, sample, spoiled }
import ./report { join }
import ./rules { Rules }

test "each unmatched sample is listed with its reason, and a spoiled one is still matched" {
  dockets = [
    docket(6, "Ash", "1"),
    docket(6, "Birch", "2"),
    docket(7, "Cedar", "2"),
    docket(8, "Elm", "3", liters: 90_000),
  ]
  samples = [
    spoiled(12, "1"),
    sample(13, "1"),
    sample(99, "1"),
    sample(5, "1"),
    sample(12, "2"),
    sample(12, "3"),
    sample(12, "4"),
  ]
  expect unmatched_samples(join(dockets, [], samples, Rules {})).map(it => (it.sample, it.reason))
    == [
      (1, :tested_again(0)),
      (2, :too_old(0)),
      (3, :filled_later),
      (4, :contested(2, 1)),
      (5, :docket_refused(3)),
      (6, :unknown_bottle),
    ]
}

test "a refused docket's sample doesn't go to the farm that had the bottle before" {
  dockets = [docket(6, "Ash", "1"), docket(30, "Birch", "1", liters: 0)]
  expect join(dockets, [], [sample(36, "1")], Rules {}).collections.map(it => it.sample) == [none]
}

test "a test on the calendar's last date is just too late" {
  report = joined(headed(ash, samples: "9999-12-31,7,4.00,3.40,"))
  expect unmatched_samples(report).map(it => it.reason) == [:too_old(0)]
}
