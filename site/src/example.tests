import ./doubts { copy_doubts, crowding_doubts }
import ./join/leftovers { unmatched_samples }
import ./join/routes { compare }
import ./join/rules { Rules }
import ./pasting { joined }
import ./tanks { Tanks }

test "the example shows each thing that can go wrong" {
  (records, rules) = (sheets().records(), Rules {})
  report = joined(sheets())
  expect records.problems.map(it => it.message) == ["“4.3?” isn't a fat percentage."]
  expect report.repeats.size == 1 and report.dockets.size == report.collections.size + 1

  reasons = unmatched_samples(report).map(it => it.reason)
  expect reasons.has(:unknown_bottle) and reasons.any(it => it is :too_old(_))
  expect reasons.any(it => it is :contested(_, _)) and reasons.any(it => it is :tested_again(_))
  expect report.collections.any(it => it.test is :borrowed(_, _))
  expect report.collections.any(it => it.test is :missing)

  standings = compare(report.collections, records.intakes, rules).map(run => run.standing(rules))
  expect standings.filter(it => it != :agrees) == [:short, :over, :over, :no_intake]
}

test "a real result isn't taken for a made-up one that has its time and its figures" {
  [tested, _, fat, protein, ..] =
    sheets().samples.lines()[2].split(',').list().map(it => Text(it)) else panic("that's a result")
  pasted = Sheets { samples: "{tested},77,{fat},{protein},\n" }
  expect found_in(pasted).is_empty() and removed_from(pasted, :samples) == pasted
}

// These figures are from before there were visits.
test "the example has no doubts, and visits change none of its figures" {
  records = sheets().records()
  report = joined(sheets())
  expect records.farm_doubts.is_empty()
  expect crowding_doubts(report.collections, records.farm_keys(), Tanks {}).is_empty()
  expect copy_doubts(report.collections.map(it => it.docket), records.left_out).is_empty()
  expect (report.collections.size, unmatched_samples(report).size) == (373, 15)
  expect report.collections.count(it => it.sample is not none) == 354
  expect report.collections.count(it => it.test is :borrowed(_, _)) == 33
  expect report.collections.count(it => it.test is :missing) == 2

  figures = report.statements.filter(it => it.month.month == 12).map(it => {
    "{it.farm} {it.liters} {wording.percent(it.quality?.fat)} {wording.percent(it.quality?.protein)}"
  })

  expect figures == [
    "Ashgrove 78910.00 4.19% 3.41%",
    "Ballyroe 44558.00 4.39% 3.52%",
    "Cloverhill 99665.00 4.04% 3.33%",
    "Elm Bank 56436.00 4.30% 3.46%",
    "Foxcover 29423.00 4.59% 3.59%",
    "Glenview 65666.00 4.15% 3.37%",
    "Islandmore 122401.00 3.95% 3.28%",
    "Juniper Lane 51086.00 5.25% 3.87%",
    "Kilbrack 86023.00 4.23% 3.44%",
    "Longacre 61859.00 4.45% 3.54%",
    "Dunmore 16610.00 5.57% 3.94%",
    "High Meadow 19197.00 4.83% 3.71%",
  ]
}
