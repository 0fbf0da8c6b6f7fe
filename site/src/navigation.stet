// Which stage and which month are showing. The stage is in the address, so Back and a reload work.
import router
import time { YearMonth }
import ./desk
import ./join/monthly { statements_for }

pub table Stage | title: Str {
  paste         | "Paste"
  check         | "Check"
  pair          | "Pair"
  fill          | "Fill"
  compare       | "Compare"
  statements    | "Statements"
}

pub live stage = Stage.from_name(router.query("stage") else "") else Stage.paste

pub fn go_to(next: Stage) {
  if next != @stage { router.step("?stage={next.name}") }
}

var chosen_month: YearMonth? = none

// A month that only has an intake is included, so that its runs can be seen.
pub live months = Set.of(
  desk.report.statements.map(it => it.month) + desk.runs.map(it => it.day.year_month())
)
  .keys()
  .sorted_by(it => (it.year, it.month))

// Until one is chosen it's the busiest, since a paste often begins with the end of the month
// before.
pub live month: YearMonth? = if @chosen_month is some(chosen) and @months.has(chosen) {
  chosen
} else {
  @months.reversed().max_by(it => collections_in(it))
}

pub live statements = statements_for(desk.report, @month)

pub fn choose_month(chosen: YearMonth?) { @chosen_month = chosen }

fn collections_in(wanted: YearMonth) -> Int {
  desk.report.statements.sum(it => if it.month == wanted { it.collections.size } else { 0 })
}
