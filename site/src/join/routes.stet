// The Compare stage sets what each route collected in a day against what the factory took in.
// It only reports: a difference never changes a farm's liters.
import time { Date }
import ./collections { Collection }
import ./records { Intake, Liters, Percent }
import ./rules { Rules }
import ./screening { has_no_repeats, screen_intakes }

pub table Standing | label: Str {
  short            | "Factory got less"
  over             | "Factory got more"
  no_intake        | "No intake"
  no_dockets       | "No dockets"
  agrees           | "Agrees"
}

// One route on one day. A tanker may unload more than once.
pub data Run {
  route: Text,
  day: Date,
  collections: List<Collection> = [],
  intakes: List<Intake> = [],
}

pub fn Run.collected(self) -> Liters { @collections.sum(it => it.docket.liters) }
pub fn Run.received(self) -> Liters { @intakes.sum(it => it.liters) }

// This is negative if the factory got less than the dockets say.
pub fn Run.difference(self) -> Liters { @received() - @collected() }

// The difference as a share of what was collected, if there's both to compare.
pub fn Run.drift(self) -> Percent? {
  if @intakes.is_empty() or @collected() == 0 { return none }
  Percent.from_ratio(@difference().units * 100, @collected().units, :half_up)
}

pub fn Run.standing(self, rules: Rules) -> Standing {
  if @intakes.is_empty() { return :no_intake }
  if @collections.is_empty() { return :no_dockets }
  if @difference().units.abs() * 1000 <= @collected().units * rules.tolerance { return :agrees }
  if @difference() < 0 { :short } else { :over }
}

// The rule for which run a docket or a load is in. It shares nothing with `working_day`, so that
// one slip can't change both.
pub spec fn is_in(run: Run, route: Str, at: Moment, rules: Rules) -> Bool {
  route == run.route and time.date(at - 1h * rules.day_begins) == run.day
}

// The run has all of its route's collections and intakes for its day, and no others.
pub spec fn is_complete(
  run: Run,
  collections: [Collection],
  intakes: [Intake],
  rules: Rules,
) -> Bool {
  identical(
    run.collections,
    collections.filter(it => is_in(run, it.docket.route, it.docket.at, rules)),
  ) and identical(run.intakes, intakes.filter(it => is_in(run, it.route, it.at, rules)))
}

// The runs are in order of their days.
pub fn compare(collections: [Collection], intakes: [Intake], rules: Rules) -> List<Run> {
  // Every collection and every intake is in a run...
  claim every it in collections {
    any run in result { is_in(run, it.docket.route, it.docket.at, rules) }
  }

  claim every it in intakes {
    any run in result { is_in(run, it.route, it.at, rules) }
  }

  claim every run in result {
    is_complete(run, collections, screen_intakes(intakes).intakes, rules)
  }

  // ...and in only one.
  claim every j, later in result {
    every i in 0..j { result[i].route != later.route or result[i].day != later.day }
  }

  // No load is counted twice.
  claim every run in result { has_no_repeats(run.intakes) }

  runs = gather(collections, screen_intakes(intakes).intakes, rules)
  runs.values().sorted_by(run => (run.day, run.route[..]))
}

// Each of these collections and intakes is in the run for its route and day, and nothing else is.
spec fn are_gathered(
  runs: Map<(Text, Date), Run>,
  collections: [Collection],
  intakes: [Intake],
  rules: Rules,
) -> Bool {
  (every key, run in runs {
    key == (run.route, run.day) and is_complete(run, collections, intakes, rules)
  })
    and (every it in collections {
      runs.has((it.docket.route, working_day(it.docket.at, rules)))
    })
    and every it in intakes { runs.has((it.route, working_day(it.at, rules))) }
}

fn gather(collections: [Collection], intakes: [Intake], rules: Rules) -> Map<(Text, Date), Run> {
  claim are_gathered(result, collections, intakes, rules)

  var runs = Map<(Text, Date), Run>()
  for at, collection in collections {
    invariant are_gathered(runs, collections[..at], [], rules)

    (route, day) = (collection.docket.route, working_day(collection.docket.at, rules))
    runs.get_or_insert((route, day), Run { route, day }).collections.push(collection)
  }

  for at, intake in intakes {
    invariant are_gathered(runs, collections, intakes[..at], rules)

    (route, day) = (intake.route, working_day(intake.at, rules))
    runs.get_or_insert((route, day), Run { route, day }).intakes.push(intake)
  }

  runs
}

pub fn working_day(at: Moment, rules: Rules) -> Date { time.date(at - 1h * rules.day_begins) }
