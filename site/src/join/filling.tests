import ./collections { Test }
import ./fixtures { collection }
import ./records { Docket }

// These are out of order, and another farm's result is the most recent.
const week: List<Collection> = [
  collection(5, "Ash", none),
  collection(3, "Ash", 4.4, protein: 3.2, liters: 3000),
  collection(1, "Ash", 3),
  collection(2, "Ash", 4, protein: 3.6),
  collection(4, "Birch", 6),
  collection(6, "Ash", 5),
]

fn filled(rules: Rules) -> Test { fill(week, rules)[0].test }

test "each method borrows from the farm's own earlier results" {
  rules = Rules { result_count: 2 }
  expect filled(Rules { ..rules, method: :average })
    == :borrowed(Quality { fat: 4.3, protein: 3.3 }, [3, 1])
  expect filled(Rules { ..rules, method: :latest })
    == :borrowed(Quality { fat: 4.4, protein: 3.2 }, [1])
  expect filled(Rules { ..rules, method: :lowest })
    == :borrowed(Quality { fat: 4, protein: 3.2 }, [3, 1])
  expect filled(Rules { ..rules, method: :never_borrow }) == :missing
}

test "a result is recent until exactly the look-back has passed" {
  expect filled(Rules { look_back_days: 1 }) == :missing
  expect filled(Rules { look_back_days: 2 }) is :borrowed(_, [1])
  expect filled(Rules { look_back_days: 4 }) is :borrowed(_, [2, 3, 1])
}

test "a borrowed result isn't passed on" {
  days = [collection(1, "Ash", 4), collection(2, "Ash", none), collection(3, "Ash", none)]
  expect fill(days, Rules { look_back_days: 1 }).map(it => it.quality()?.fat) == [4, 4, none]
}

test "a result that's a minute older than the look-back isn't lent" {
  gap = collection(2, "Ash", none)
  late = Collection { ..gap, docket: Docket { ..gap.docket, at: gap.docket.at + 1m } }
  expect fill([collection(1, "Ash", 4), late], Rules { look_back_days: 1 })[1].test == :missing
}

test "another visit's result is lent from a minute before, but not from a later time" {
  gap = collection(2, "Ash", none)
  tested = collection(2, "Ash", 4)
  offset = each(-1m, 1m, 3h)
  at = gap.docket.at + offset
  other = Collection { ..tested, visit: at, docket: Docket { ..tested.docket, at } }
  expect (fill([other, gap], Rules {})[1].test is :borrowed(_, [0])) == (offset == -1m)
}

test "a result of the same time is shared, but only with its own farm" {
  same_time = [collection(2, "Ash", 4), collection(2, "Ash", none), collection(2, "Birch", none)]
  expect fill(same_time, Rules {}).map(it => it.quality()?.fat) == [4, 4, none]
}
