import ./join/leftovers { unmatched_samples }
import ./join/report { join }
import ./join/routes { compare }
import ./join/rules { Rules }

test "the example shows each thing that can go wrong" {
  (records, rules) = (sheets().records(), Rules {})
  report = join(records.dockets, records.holds, records.samples, rules)
  expect records.problems.map(it => it.message) == ["“4.3?” isn't a fat percentage."]
  expect report.duplicates.size == 1 and report.dockets.size == report.collections.size + 1

  reasons = unmatched_samples(report).map(it => it.reason)
  expect reasons.has(:unknown_bottle) and reasons.any(it => it is :too_old(_))
  expect reasons.any(it => it is :contested(_, _)) and reasons.any(it => it is :tested_again(_))
  expect report.collections.any(it => it.test is :borrowed(_, _))
  expect report.collections.any(it => it.test is :missing)

  standings = compare(report.collections, records.intakes, rules).map(run => run.standing(rules))
  expect standings.filter(it => it != :agrees) == [:short, :over, :over, :no_intake]
}

test "a real result isn't taken for a made-up one that has its time and its figures" {
  [tested, _, fat, protein, ..] =
    sheets().samples.lines()[2].split(',').list().map(it => Text(it)) else panic("that's a result")
  pasted = Sheets { samples: "{tested},77,{fat},{protein},\n" }
  expect found_in(pasted).is_empty() and removed_from(pasted, :samples) == pasted
}
