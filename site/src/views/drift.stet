// One route's month, with a bar for how far each day's intake was from its dockets.
import ../desk
import ../join/routes { Run }
import ../wording

// The drawing reaches this many percent each way, and a longer bar is cut off there and labeled.
const reach = 3.0
const middle = 60.0
const units_per_percent = 18.0

fn y(percent: F64) -> F64 { middle - percent.clamp(-reach, reach) * units_per_percent }
fn x(day: Int) -> F64 { 24.0 + F64(day) * 10.0 }

pub view RouteDrift(route: Str, runs: [Run]) {
  compared = runs.filter(run => run.drift() is not none)
  agreed = runs.count(run => run.standing(desk.rules) == :agrees)
  tolerance = F64(desk.rules.tolerance) / 10.0

  <section class="panel card" data-route={route}>
    <hgroup>
      <h3>{route}</h3>
      <p>
        "{agreed} of {runs.size.with_noun("day", "days")} agreed."
        if not compared.is_empty() {
          net = wording.signed_liters(compared.sum(run => run.difference()))
          <span class="net">
            " Net {net} L on {wording.liters(compared.sum(run => run.collected()))} L compared."
          </span>
        }
      </p>
    </hgroup>
    <svg viewBox="0 0 344 132" role="img" aria-label="Daily difference on {route}">
      <rect class="band" x="28" width="312" y={y(tolerance)} height={y(-tolerance) - y(tolerance)}/>
      <line x1="28" x2="340" y1={middle} y2={middle}/>
      <text class="level" x="24" y={y(reach) + 4.0}>"+3%"</text>
      <text class="level" x="24" y={middle + 3.0}>"0"</text>
      <text class="level" x="24" y={y(-reach) + 2.0}>"−3%"</text>
      for day in 1..=29 by 7 { <text x={x(day)} y="128">"{day}"</text> }
      for run in runs key run.day.day { <Bar run={run}/> }
    </svg>
  </section>
}

view Bar(run: Run) {
  standing = run.standing(desk.rules)
  place = x(run.day.day)

  if run.drift() is some(drift) {
    end = y(F64(drift.units) / 100.0)
    <rect
      class="bar"
      class.off={standing != :agrees}
      data-tip="{wording.day(run.day)}: {wording.signed_liters(run.difference())} L, {wording.signed_percent(drift)}"
      x={place - 3.5}
      width="7"
      y={min(end, middle)}
      height={max((end - middle).abs(), 1.0)}
    />
    if F64(drift.units.abs()) > reach * 100.0 {
      <text class="cut" x={place - 6.0} y={end + 3.0}>{wording.signed_percent(drift)}</text>
    }
  } else {
    <text
      class="gap"
      data-tip="{wording.day(run.day)}: {standing.label}"
      x={place}
      y={middle + 5.0}
    >
      "?"
    </text>
  }
}
