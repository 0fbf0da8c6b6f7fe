// A slow, plain model of the whole join, written from README.md. It calls none of the join's code,
// and takes months and days from a time's text.
import ./drawn { Drawn }
import ./records { Docket, Hold, Intake, Liters, Percent, Quality, Sample }
import ./rules { Rules }

// An accepted docket. Its result is borrowed if it has lenders. Those of its own visit are in the
// order that they were pasted, and others go from oldest to newest.
pub data Entry {
  docket: Docket,
  sample: Sample?,
  quality: Quality?,
  lenders: List<Docket>,
  is_shared: Bool = false,
  shares_bottle: Bool = false,
}

pub data Account {
  farm: Text,
  month: Text,
  entries: List<Entry>,
  liters: Liters,
  quality: Quality?,
}

pub data Trip {
  day: Text,
  route: Text,
  dockets: List<Docket>,
  intakes: List<Intake>,
  outcome: Text,
}

pub data Model {
  repeats: List<Docket>,
  entries: List<Entry>,
  unmatched: List<Sample>,
  accounts: List<Account>,
  trips: List<Trip>,
}

pub fn model_of(drawn: Drawn, holds: [Hold] = []) -> Model {
  (samples, rules) = (drawn.samples(), drawn.rules())
  var dockets = List<Docket>(), repeats = List<Docket>()
  for docket in drawn.dockets() {
    is_repeat = dockets.any(it => Docket { ..it, line: docket.line, route: docket.route } == docket)
    if is_repeat { repeats.push(docket) } else { dockets.push(docket) }
  }

  accepted = dockets.filter(
    it => 0 < it.liters <= 15_000 and it.liters.units / 100 >= rules.smallest_collection
  )
  visits = visits_of(accepted, rules)
  measured = accepted.map(
    it => measure(
      it,
      dockets,
      visits,
      samples.filter(test => not is_stopped(test, it, holds)),
      rules,
    )
  )
  entries = measured
    .map(it => Entry { ..it, shares_bottle: shares_bottle(it, measured, visits) })
    .map(it => if it.quality is none { borrow(it, measured, visits, rules) } else { it })
  Model {
    repeats,
    entries,
    unmatched: samples.filter(sample => not entries.any(it => it.sample == sample)),
    accounts: accounts_of(entries),
    trips: trips_of(accepted, drawn.intakes(), rules),
  }
}

// The visits are in the order that they started, and each has its dockets in time order.
fn visits_of(accepted: [Docket], rules: Rules) -> List<List<Docket>> {
  var waiting = accepted.sorted_by(it => it.at), visits = List<List<Docket>>()
  while waiting.first() is some(first) {
    visit = waiting.filter(
      it => it.farm == first.farm and it.at <= first.at + 1m * rules.longest_visit_minutes
    )
    waiting = waiting.filter(it => not visit.has(it))
    visits.push(visit)
  }

  visits
}

// The first and the last minutes in which it may have been tested. Drawn times have no seconds.
pub fn extremes(test: Sample) -> (Moment, Moment) {
  match test.tested {
    :at(moment) => (moment, moment)
    :during(date) => (date.start_of_day(), date.start_of_day() + 23h + 59m)
  }
}

fn owner(test: Sample, dockets: [Docket], visits: [List<Docket>], rules: Rules) -> Docket? {
  (first, last) = extremes(test)
  docket = try contents(test.bottle, first, dockets, visits, rules)
  if contents(test.bottle, last, dockets, visits, rules) != docket { return none }
  counted_to = if first == last { last } else { last + 1m }
  if docket.at + 1h * rules.window_hours < counted_to { none } else { docket }
}

// Whose milk was in the bottle at that moment.
fn contents(
  bottle: Str,
  at: Moment,
  dockets: [Docket],
  visits: [List<Docket>],
  rules: Rules,
) -> Docket? {
  fillings = dockets.filter(it => it.bottle == bottle and it.at <= at)
  last = try fillings.sorted_by(it => (it.at, it.liters)).last()
  tanks =
    fillings.filter(it => it == last or visits.any(visit => visit.has(it) and visit.has(last)))
  for other in fillings.filter(it => not tanks.has(it)) {
    if tanks.any(it => other.at == it.at or other.at + 1h * rules.turnaround_hours > it.at) {
      return none
    }
  }

  last
}

fn is_stopped(test: Sample, docket: Docket, holds: [Hold]) -> Bool {
  times = holds.filter(it => it.bottle == test.bottle).map(it => it.at)
  times.has(none) or times.filter_map(it => it).any(it => docket.at < it <= extremes(test).1)
}

fn measure(
  docket: Docket,
  dockets: [Docket],
  visits: [List<Docket>],
  samples: [Sample],
  rules: Rules,
) -> Entry {
  in_order = samples.sorted_by(it => (extremes(it).1, it.tested is :during(_)))
  sample = in_order.first_where(it => owner(it, dockets, visits, rules) == docket)
  var entry = Entry { docket, sample, quality: none, lenders: [] }
  if sample?.quality is some(found) and 2.5 <= found.fat <= 7 and 2.5 <= found.protein <= 5 {
    entry.quality = found
  }

  entry
}

fn shares_bottle(tank: Entry, measured: [Entry], visits: [List<Docket>]) -> Bool {
  tank.sample is none and measured.any(other => {
    other.sample is some(test)
      and test.bottle == tank.docket.bottle
      and extremes(test).0 >= tank.docket.at
      and visits.any(it => it.has(tank.docket) and it.has(other.docket))
  })
}

fn borrow(gap: Entry, measured: [Entry], visits: [List<Docket>], rules: Rules) -> Entry {
  own = visits.first_where(it => it.has(gap.docket)) else panic("it was accepted")
  shared = measured.filter(it => own.has(it.docket) and it.quality is not none)
  if not shared.is_empty() and rules.method != :never_borrow {
    return Entry {
      ..gap,
      quality: average(shared),
      lenders: shared.map(it => it.docket),
      is_shared: true,
    }
  }

  wanted = match rules.method {
    :average | :lowest => rules.result_count
    :latest => 1
    :never_borrow => 0
  }

  var recent = List<Entry>(), counted = 0
  for visit in visits.reversed() {
    if visit[0].farm != gap.docket.farm or visit[0].at >= own[0].at { continue }
    results = visit
      .filter(it => it.at >= gap.docket.at - 24h * rules.look_back_days)
      .flat_map(docket => measured.filter(it => it.docket == docket and it.quality is not none))
    if results.is_empty() or counted == wanted { continue }
    recent = results + recent
    counted += 1
  }

  quality = if rules.method == :lowest { lowest(recent) } else { average(recent) }
  Entry { ..gap, quality, lenders: recent.map(it => it.docket) }
}

fn lowest(entries: [Entry]) -> Quality? {
  found = entries.filter_map(it => it.quality)
  Quality { fat: try found.map(it => it.fat).min(), protein: try found.map(it => it.protein).min() }
}

fn average(entries: [Entry]) -> Quality? {
  var volume = 0, fat = 0, protein = 0
  for entry in entries {
    quality = entry.quality else continue
    volume += entry.docket.liters.units
    fat += entry.docket.liters.units * quality.fat.units
    protein += entry.docket.liters.units * quality.protein.units
  }

  if volume == 0 { return none }
  Quality { fat: rounded(fat, volume), protein: rounded(protein, volume) }
}

fn rounded(solids: Int, volume: Int) -> Percent {
  Percent.units(solids / volume + (if solids % volume * 2 >= volume { 1 } else { 0 }))
}

fn accounts_of(entries: [Entry]) -> List<Account> {
  Set.of(entries.map(it => (it.docket.farm, month_at(it.docket.at))))
    .keys()
    .map(((farm, month)) => {
      own = entries.filter(it => it.docket.farm == farm and month_at(it.docket.at) == month)
      Account {
        farm,
        month,
        entries: own,
        liters: own.sum(it => it.docket.liters),
        quality: average(own),
      }
    })
}

fn month_at(at: Moment) -> Text { "{at}".first_bytes(7) }
fn day_at(at: Moment, rules: Rules) -> Text { "{at - 1h * rules.day_begins}".first_bytes(10) }

fn trips_of(accepted: [Docket], loads: [Intake], rules: Rules) -> List<Trip> {
  keys = accepted.map(it => (day_at(it.at, rules), it.route))
    + loads.map(it => (day_at(it.at, rules), it.route))
  Set.of(keys).keys().sorted().map(((day, route)) => {
    dockets = accepted.filter(it => it.route == route and day_at(it.at, rules) == day)
    own = loads.filter(it => it.route == route and day_at(it.at, rules) == day)
    intakes = own.filter(
      load => not own.any(
        it => it.line < load.line and it.at == load.at and it.liters == load.liters
      )
    )
    Trip { day, route, dockets, intakes, outcome: outcome(dockets, intakes) }
  })
}

// The tolerance is left at half a percent, which is one part in 200.
fn outcome(dockets: [Docket], intakes: [Intake]) -> Text {
  if intakes.is_empty() { return "No intake" }
  if dockets.is_empty() { return "No dockets" }
  (sent, got) = (dockets.sum(it => it.liters), intakes.sum(it => it.liters))
  if got * 200 < sent * 199 { return "Factory got less" }
  if got * 200 > sent * 201 { "Factory got more" } else { "Agrees" }
}
