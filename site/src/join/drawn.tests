// Records for generated tests. They're drawn from so few farms, bottles and times that they often
// collide, and often fall on the very edge of a window, a day or a month.
import random
import time
import ./fixtures { hour }
import ./records { Content, Docket, Hold, Intake, Quality, Sample, Volume }
import ./rules { Method, Rules }

pub type Small = Int where 0 <= it <= 2
pub type Tick = Int where 0 <= it <= 12
pub type Choice = Int where 0 <= it <= 4

pub data When { tick: Tick, nudge: Small }
pub data Pickup { when: When, route: Bool, farm: Bool, bottle: Small, size: Choice }

pub data LabTest {
  when: When,
  bottle: Small,
  fat: Choice,
  protein: Choice,
  is_spoiled: Bool,
  is_date_only: Bool = false,
}

pub data LostLine { when: When, legibility: Choice, bottle: Small }
pub data Load { when: When, route: Bool, size: Choice }

pub data Settings {
  method: Method,
  window: Small,
  turnaround: Small,
  look_back: Small,
  result_count: Small,
  day_begins: Small,
  smallest: Choice = 0,
  longest_visit: Choice = 0,
}

pub data Drawn {
  pickups: List<Pickup>,
  tests: List<LabTest>,
  loads: List<Load>,
  settings: Settings,
}

const sizes: List<Volume> = [700.25, 2100, 0.05, 90_000, 0]
const load_sizes: List<Volume> = [700, 2110.5, 2800.25, 0.05, 0]
const fats: List<Content> = [3.81, 4.66, 2.5, 7, 9]
const proteins: List<Content> = [3.5, 3.07, 5, 2.5, 2.49]

// Twelve ticks of six hours run from March into April.
fn When.moment(self) -> Moment { hour(24 * 30 + 6 * @tick) + [0m, -1m, 1m][@nudge] }

fn route(is_north: Bool) -> Text {
  if is_north { "North" } else { "Route 2" }
}

pub fn Drawn.dockets(self) -> List<Docket> {
  List.filled_by(@pickups.size, i => {
    pickup = @pickups[i]
    Docket {
      line: i + 1,
      at: pickup.when.moment(),
      route: route(pickup.route),
      farm: if pickup.farm { "Ash, Upper" } else { "Ó Briain" },
      liters: sizes[pickup.size],
      bottle: ["7", "B12", ""][pickup.bottle],
    }
  })
}

pub fn Drawn.samples(self) -> List<Sample> {
  List.filled_by(@tests.size, i => {
    test = @tests[i]
    moment = test.when.moment()
    quality = Quality { fat: fats[test.fat], protein: proteins[test.protein] }
    Sample {
      line: i + 1,
      tested: if test.is_date_only { :during(time.date(moment)) } else { :at(moment) },
      bottle: ["7", "B12", "99"][test.bottle],
      quality: if test.is_spoiled { none } else { quality },
    }
  })
}

pub fn Drawn.intakes(self) -> List<Intake> {
  List.filled_by(@loads.size, i => {
    load = @loads[i]
    Intake {
      line: i + 1,
      at: load.when.moment(),
      route: route(load.route),
      liters: load_sizes[load.size],
    }
  })
}

// Few have no time, since one of those stops all of its bottle's samples.
pub fn LostLine.hold(self) -> Hold {
  Hold {
    line: 0,
    at: if @legibility == 4 { none } else { @when.moment() },
    bottle: ["7", "B12", "99"][@bottle],
  }
}

pub fn Drawn.rules(self) -> Rules {
  Rules {
    smallest_collection: [0, 0, 20, 700, 2100][@settings.smallest],
    longest_visit_minutes: [45, 1, 0, 2, 180][@settings.longest_visit],
    method: @settings.method,
    window_hours: 6 + 12 * @settings.window,
    turnaround_hours: 6 * @settings.turnaround,
    look_back_days: 1 + @settings.look_back,
    result_count: 1 + @settings.result_count,
    day_begins: 6 * @settings.day_begins,
  }
}

// Records that are drawn one by one seldom have a farm with several results to lend. Here most
// pickups are tested at once, some are entered twice, and some have a second tank in the same
// bottle. Some also have a test with no time, on that day or the next.
pub fn busy_days(seed: u32, settings: Settings) -> Drawn {
  var rng = random.new(seed)
  var drawn = Drawn { pickups: [], tests: [], loads: [], settings }
  for _ in 0..20 {
    when = When { tick: rng.below(13), nudge: rng.below(3) }
    (route, bottle, size) = (rng.chance(0.5), rng.below(3), usual_choice(edit rng))
    pickup = Pickup { when, route, farm: rng.chance(0.7), bottle, size }
    drawn.pickups.push(pickup)
    if rng.chance(0.1) {
      drawn.pickups.push(Pickup { ..pickup, route: rng.chance(0.5) })
    }

    if rng.chance(0.2) {
      drawn.pickups.push(Pickup {
        ..pickup,
        when: When { ..when, nudge: rng.below(3) },
        size: rng.below(3),
      })
    }

    if rng.chance(0.4) { drawn.loads.push(Load { when, route, size: rng.below(5) }) }
    if rng.chance(0.9) {
      (fat, protein) = (usual_choice(edit rng), usual_choice(edit rng))
      drawn.tests.push(LabTest { when, bottle, fat, protein, is_spoiled: rng.chance(0.1) })
    }
  }

  if drawn.loads.first() is some(load) and rng.chance(0.5) { drawn.loads.push(load) }

  for pickup in drawn.pickups {
    if not rng.chance(0.4) { continue }
    when = When { ..pickup.when, tick: min(pickup.when.tick + rng.below(5), 12) }
    (fat, protein) = (usual_choice(edit rng), usual_choice(edit rng))
    drawn.tests.insert(rng.below(drawn.tests.size + 1), LabTest {
      when,
      bottle: pickup.bottle,
      fat,
      protein,
      is_spoiled: rng.chance(0.1),
      is_date_only: true,
    })
  }

  drawn
}

// The first three of each list of choices are accepted, unless they're under the smallest.
fn usual_choice(edit rng: random.Rng) -> Choice {
  rng.below(if rng.chance(0.7) { 3 } else { 5 })
}
