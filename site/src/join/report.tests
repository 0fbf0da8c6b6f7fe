// Compares the whole join with a slow, plain model, on records that are drawn from so few farms,
// bottles and hours that they often collide.
import ./fixtures { docket, hour, sample, spoiled }
import ./records { Content, Quality, Volume }
import ./rules { Method }

type Small = Int where 0 <= it <= 2
type Tick = Int where 0 <= it <= 12
type Visit { tick: Tick, farm: Bool, bottle: Bool, size: Small }
type LabTest { tick: Tick, bottle: Bool, richness: Small, is_spoiled: Bool }

const april = hour(24 * 31)
const sizes: List<Volume> = [700.25, 2100, 90_000]
const fats: List<Content> = [3.81, 4.66, 9]

// Twelve ticks of six hours run from March into April.
fn hours(tick: Tick) -> Int { 24 * 30 + 6 * tick }

fn model_owner(test: Sample, dockets: [Docket], rules: Rules) -> Docket? {
  var fillings = dockets.filter(it => it.bottle == test.bottle and it.at <= test.tested)
  fillings.sort_by(it => it.at)
  last = try fillings.pop()
  if fillings.pop() is some(previous) {
    if previous.at == last.at or previous.at + 1h * rules.turnaround_hours > last.at { return none }
  }

  if last.at + 1h * rules.window_hours < test.tested { none } else { last }
}

fn model_own(of: Docket, dockets: [Docket], samples: [Sample], rules: Rules) -> Quality? {
  in_order = samples.sorted_by(it => it.tested)
  first = try in_order.first_where(it => model_owner(it, dockets, rules) == of)
  quality = try first.quality
  if quality.fat > 7 { none } else { quality }
}

fn model_fat(of: Docket, dockets: [Docket], samples: [Sample], rules: Rules) -> Int? {
  if model_own(of, dockets, samples, rules) is some(own) { return own.fat.units }

  var recent = List<(Int, Int)>()
  for other in dockets.sorted_by(it => it.at).reversed() {
    is_recent = of.at - 24h * rules.look_back_days <= other.at < of.at
    if other.farm != of.farm or other.liters > 15_000 or not is_recent { continue }
    if model_own(other, dockets, samples, rules) is some(own) and recent.size < rules.result_count {
      recent.push((other.liters.units, own.fat.units))
    }
  }

  match rules.method {
    :average => model_average(recent)
    :latest => recent.map(it => it.1).first()
    :lowest => recent.map(it => it.1).min()
    :never_borrow => none
  }
}

fn model_average(parts: [(Int, Int)]) -> Int? {
  if parts.is_empty() { return none }
  (solids, volume) = (parts.sum(it => it.0 * it.1), parts.sum(it => it.0))
  solids / volume + (if solids % volume * 2 >= volume { 1 } else { 0 })
}

test "the join agrees with a plain model" (
  visits: List<Visit>,
  tests: List<LabTest>,
  method: Method,
  a: Small,
  b: Small,
  c: Small,
) {
  rules = Rules {
    method,
    window_hours: 6 + 12 * a,
    turnaround_hours: 6 * b,
    look_back_days: 1 + b,
    result_count: 1 + c,
  }

  pasted =
    visits.map(it => docket(hours(it.tick), "{it.farm}", "{it.bottle}", liters: sizes[it.size]))
  samples = tests.map(it => {
    (at, bottle) = (hours(it.tick), "{it.bottle}")
    if it.is_spoiled { spoiled(at, bottle) } else { sample(at, bottle, fat: fats[it.richness]) }
  })

  var dockets = List<Docket>()
  for it in pasted {
    if not dockets.has(it) { dockets.push(it) }
  }

  accepted = dockets.filter(it => it.liters <= 15_000)

  report = join(pasted, samples, rules)
  expect report.collections.map(it => it.quality()?.fat.units)
    == accepted.map(it => model_fat(it, dockets, samples, rules))
  expect report.statements.size == Set.of(accepted.map(it => (it.farm, it.at >= april))).size
  for statement in report.statements {
    own = accepted.filter(
      it => it.farm == statement.farm and (it.at >= april) == (statement.month.month == 4)
    )
    parts = own.filter_map(
      it => model_fat(it, dockets, samples, rules).map(fat => (it.liters.units, fat))
    )
    expect statement.liters == own.sum(it => it.liters)
    expect statement.quality?.fat.units == model_average(parts)
  }
}
