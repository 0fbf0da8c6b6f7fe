import ./fixtures { collection, hour }
import ./records { Volume }

fn intake(hours: Int, liters: Volume, route: Str = "North") -> Intake {
  Intake { line: 0, at: hour(hours), route, liters }
}

fn standings(intakes: [Intake], rules: Rules = Rules {}) -> List<Standing> {
  dockets = [collection(1, "Ash", 4, liters: 6000), collection(1, "Birch", none, liters: 4000)]
  compare(dockets, intakes, rules).map(run => run.standing(rules))
}

test "a run agrees up to exactly the tolerance, either way" {
  expect standings([intake(11, 9949.99)]) == [:short]
  expect standings([intake(11, 9950)]) == [:agrees]
  expect standings([intake(11, 10_050)]) == [:agrees]
  expect standings([intake(11, 10_050.01)]) == [:over]
}

test "two loads on one day are added up" {
  expect standings([intake(9, 6000), intake(15, 4000)]) == [:agrees]
}

test "another route's or another day's intake isn't used" {
  expect standings([intake(11, 10_000, route: "South")]) == [:no_intake, :no_dockets]
  expect standings([intake(25, 10_000)]) == [:no_intake, :no_dockets]
}

test "a load after midnight belongs to the day before if the day begins later" {
  expect standings([intake(25, 10_000)], rules: Rules { day_begins: 2 }) == [:agrees]
}

test "the smallest collection and an empty load are still in their run" {
  runs = compare([collection(1, "Ash", 4, liters: 0.01)], [intake(11, 0)], Rules {})
  expect runs.map(run => (run.collected(), run.intakes.size, run.standing(Rules {})))
    == [(0.01, 1, :short)]
}

test "a route's day begins on the hour exactly" {
  rules = Rules { day_begins: 2 }
  expect "{working_day(hour(26) - 1s, rules)} {working_day(hour(26), rules)}"
    == "2027-03-01 2027-03-02"
}
