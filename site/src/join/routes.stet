// The fourth stage compares what each route collected in a day with what the factory took in.
// It only reports: a difference never changes a farm's liters.
import time { Date }
import ./collections { Collection }
import ./records { Intake, Liters, Percent }
import ./rules { Rules }

pub table Standing | label: Str {
  short            | "Factory got less"
  over             | "Factory got more"
  no_intake        | "No intake"
  no_dockets       | "No dockets"
  agrees           | "Agrees"
}

// One route on one day. A tanker may unload more than once.
pub data Run {
  route: Text,
  day: Date,
  collections: List<Collection> = [],
  intakes: List<Intake> = [],
}

pub fn Run.collected(self) -> Liters { @collections.sum(it => it.docket.liters) }
pub fn Run.received(self) -> Liters { @intakes.sum(it => it.liters) }

// This is negative if the factory got less than the dockets say.
pub fn Run.difference(self) -> Liters { @received() - @collected() }

// The difference as a share of what was collected, if there's both to compare.
pub fn Run.drift(self) -> Percent? {
  if @intakes.is_empty() or @collected() == 0 { return none }
  Percent.from_ratio(@difference().units * 100, @collected().units, :half_up)
}

pub fn Run.standing(self, rules: Rules) -> Standing {
  if @intakes.is_empty() { return :no_intake }
  if @collections.is_empty() { return :no_dockets }
  if @difference().units.abs() * 1000 <= @collected().units * rules.tolerance { return :agrees }
  if @difference() < 0 { :short } else { :over }
}

// The runs are in order of their days.
pub fn compare(collections: [Collection], intakes: [Intake], rules: Rules) -> List<Run> {
  var runs = Map<(Text, Date), Run>()
  for collection in collections {
    (route, day) = (collection.docket.route, working_day(collection.docket.at, rules))
    runs.get_or_insert((route, day), Run { route, day }).collections.push(collection)
  }

  for intake in intakes {
    (route, day) = (intake.route, working_day(intake.at, rules))
    runs.get_or_insert((route, day), Run { route, day }).intakes.push(intake)
  }

  runs.values().sorted_by(run => (run.day, run.route[..]))
}

pub fn working_day(at: Moment, rules: Rules) -> Date { time.date(at - 1h * rules.day_begins) }
