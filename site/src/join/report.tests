// Compares all that the join gives with a slow, plain model.
import ./drawn { Drawn, LabTest, LostLine, Pickup, Settings, When, busy_days }
import ./leftovers { unmatched_samples }
import ./model { Account, Entry, Trip, model_of }
import ./routes { compare }

fn entry_for(collection: Collection, report: Report) -> Entry {
  Entry {
    docket: collection.docket,
    sample: collection.sample.map(s => report.samples[s]),
    quality: collection.quality(),
    lenders: match collection.test {
      :borrowed(_, lenders) => lenders.map(at => report.collections[at].docket)
      :own(_) | :missing => []
    },
    is_shared: report.is_shared(collection),
    shares_bottle: report.shares_bottle(collection),
  }
}

fn expect_agreement(drawn: Drawn, lost: [LostLine] = []) {
  holds = lost.map(it => it.hold())
  (model, rules) = (model_of(drawn, holds: holds), drawn.rules())
  report = join(drawn.dockets(), holds, drawn.samples(), rules)
  expect report.repeats.map(it => it.record) == model.repeats
  expect report.collections.map(it => entry_for(it, report)) == model.entries
  expect unmatched_samples(report).map(it => report.samples[it.sample]) == model.unmatched

  expect report.statements.map(statement => Account {
    farm: statement.farm,
    month: "{statement.month}",
    entries: statement.collections.map(it => entry_for(it, report)),
    liters: statement.liters,
    quality: statement.quality,
  }) == model.accounts

  expect compare(report.collections, drawn.intakes(), rules).map(run => Trip {
    day: "{run.day}",
    route: run.route,
    dockets: run.collections.map(it => it.docket),
    intakes: run.intakes,
    outcome: run.standing(rules).label,
  }) == model.trips
}

test "the join agrees with a plain model" (drawn: Drawn) { expect_agreement(drawn) }

test "the join agrees with a plain model on busy days" (seed: u32, settings: Settings) {
  expect_agreement(busy_days(seed, settings))
}

test "the join agrees with a plain model when lines hold bottles" (
  seed: u32,
  settings: Settings,
  lost: List<LostLine>,
) {
  expect_agreement(busy_days(seed, settings), lost: lost)
}

test "the join agrees with a plain model wherever two dockets fall round a test with no time" {
  (early, late) =
    (When { tick: each(2..=4), nudge: each(0..3) }, When { tick: each(4..=8), nudge: each(0..3) })
  first = Pickup { when: early, route: true, farm: true, bottle: 0, size: 0 }
  test = LabTest {
    when: When { tick: 4, nudge: 0 },
    bottle: 0,
    fat: 0,
    protein: 0,
    is_spoiled: false,
    is_date_only: true,
  }

  again = LabTest {
    ..test,
    when: When { tick: 8, nudge: each(0, 1) },
    fat: 1,
    is_date_only: each(false, true),
  }

  expect_agreement(Drawn {
    pickups: [first, Pickup { ..first, when: late, farm: each(true, false), size: 1 }],
    tests: [again, test],
    loads: [],
    settings: Settings {
      method: :average,
      window: 2,
      turnaround: 1,
      look_back: 2,
      result_count: 2,
      day_begins: 0,
    },
  })
}

test "busy days have every kind of result, so that the comparison means something" {
  settings = Settings {
    method: :average,
    window: 1,
    turnaround: 0,
    look_back: 2,
    result_count: 2,
    day_begins: 0,
  }

  models = List.filled_by(20, seed => model_of(busy_days(u32(seed), settings)))
  entries = models.flat_map(it => it.entries)
  expect entries.count(it => it.lenders.size == 3) >= 10
  expect entries.any(it => not it.is_shared and it.lenders.size > 3)
  expect entries.count(it => it.is_shared) >= 10 and entries.count(it => it.shares_bottle) >= 10
  expect entries.any(it => it.is_shared and it.lenders.size > 1)
  expect entries.count(it => it.quality is none) >= 10
  expect models.all(it => not it.unmatched.is_empty())
    and models.any(it => not it.repeats.is_empty())
  expect Set.of(models.flat_map(it => it.trips.map(trip => trip.outcome))).size == 5

  // A test with no time needs a window of at least a day.
  wider =
    List.filled_by(100, seed => model_of(busy_days(u32(seed), Settings { ..settings, window: 2 })))
  expect wider.flat_map(it => it.entries).count(it => it.sample?.tested is some(:during(_))) >= 5
}
