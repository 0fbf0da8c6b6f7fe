import ./fixtures { docket, sample, spoiled }
import ./rules { Limits }
import ./visits { find_visits }

test "only a believable result of an accepted docket is used" {
  rules = Rules { fat: Limits { low: 30, high: 60 }, protein: Limits { low: 25, high: 40 } }
  dockets = List.filled_by(7, i => docket(6, "Ash", "{i}", liters: if i == 0 { 0 } else { 500 }))
  samples = [
    sample(9, "0"),
    sample(9, "1", fat: 6, protein: 2.5),
    sample(9, "2", fat: 6.01),
    sample(9, "3", protein: 2.49),
    spoiled(9, "4"),
    sample(9, "5", fat: 3, protein: 4),
  ]
  collections =
    accept(dockets, find_visits(dockets, rules), samples, [0, 1, 2, 3, 4, 5, none], rules)
  expect collections.map(it => it.position) == [1, 2, 3, 4, 5, 6]
  expect collections.map(it => it.quality()?.fat) == [6, none, none, none, 3, none]
}
