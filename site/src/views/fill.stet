// The rules for missing tests, and each test that they were used on.
import fields
import extra/data_table { column }
import ../desk
import ../explaining
import ../join/records { Liters, Percent }
import ../join/rules { Method, Rules }
import ../navigation
import ../wording
import ./calendar { Calendar }
import ./what_if { WhatIf }
import ./dials { Dial, LimitsDial, RuleBar }
import ./parts { Listing, MonthPicker, NothingYet, StageHead }

pub view FillStage() {
  <StageHead title="Fill the missing tests" lead={explaining.borrowing(desk.rules)}>
    <MonthPicker/>
  </StageHead>
  <FillRules/>
  if navigation.statements.is_empty() {
    <NothingYet message="There are no accepted collections to fill."/>
  } else {
    if navigation.month is some(month) { <Calendar month={month}/> }
    <WhatIf/>
    <MissingTests/>
  }
}

view FillRules() {
  live rules = desk.rules
  Rules { method, look_back_days, result_count, fat, protein, .. } = Rules {}

  <RuleBar usual={Rules { ..@rules, method, look_back_days, result_count, fat, protein }}>
    <label class="dial">
      <span>"Borrow"</span>
      <select
        aria-label="Borrow"
        value={@rules.method}
        on.change={desk.set_rules(Rules { ..@rules, method: value })}
      >
        for choice in Method.all { <option value={choice.name}>{choice.label}</option> }
      </select>
    </label>
    <Dial
      label="Look back"
      shown={@rules.look_back_days.with_noun("day", "days")}
      setting={@rules.look_back_days}
      low={1}
      high={60}
      is_off={@rules.method == :never_borrow}
      on.turn={desk.set_rules(Rules { ..@rules, look_back_days: value }, control: "look back")}
    />
    <Dial
      label="Use at most"
      shown={@rules.result_count.with_noun("visit", "visits")}
      setting={@rules.result_count}
      low={1}
      high={10}
      is_off={@rules.method is :never_borrow | :latest}
      on.turn={desk.set_rules(Rules { ..@rules, result_count: value }, control: "results")}
    />
    <LimitsDial
      label="Believe fat"
      limits={@rules.fat}
      on.turn={desk.set_rules(Rules { ..@rules, fat: value }, control: "fat")}
    />
    <LimitsDial
      label="Believe protein"
      limits={@rules.protein}
      on.turn={desk.set_rules(Rules { ..@rules, protein: value }, control: "protein")}
    />
  </RuleBar>
}

data Row {
  line: Int,
  at: Moment,
  farm: Text,
  liters: Liters,
  why: Text,
  fat: Percent?,
  protein: Percent?,
  source: Text,
}

Row is fields.Fields

view MissingTests() {
  live gaps = navigation.statements.flat_map(
    statement => statement.collections.filter(it => it.test is not :own(_))
  )

  // A second tank that shares both a bottle and a result would only hide the real gaps.
  live rows = @gaps
    .filter(it => not (desk.report.shares_bottle(it) and desk.report.is_shared(it)))
    .map(it => Row {
      line: it.docket.line,
      at: it.docket.at,
      farm: it.docket.farm,
      liters: it.docket.liters,
      why: explaining.gap(it, desk.report),
      fat: it.quality()?.fat,
      protein: it.quality()?.protein,
      source: explaining.source(it, desk.report),
    })

  live sharing_tanks = @gaps.size - @rows.size
  live columns = [
    column("at", "Collected"),
    column("farm", "Farm"),
    column("liters", "Liters"),
    column("why", "Why it's missing", cell_class: "wrap"),
    column("fat", "Fat %"),
    column("protein", "Protein %"),
    column("source", "Result", cell_class: "wrap"),
  ]
  live table = data_table.table(@rows, row => "{row.line}", @columns, default_sort: "at")

  <section class="panel card missing-tests">
    <h3>"Missing tests"</h3>
    if @sharing_tanks > 0 {
      tanks = @sharing_tanks.with_noun("tank that shares", "tanks that share")
      <p class="muted left-out">
        "Left out: {tanks} a bottle and a result with another tank of the same visit."
      </p>
    }
    if @rows.is_empty() {
      <p class="all-clear">
        "Every {if @sharing_tanks > 0 { "other " } else { "" }}collection this month has its own result."
      </p>
    } else {
      <Listing table={@table} label="Missing tests">
        view cell(row, field) {
          match field {
            "at" => "{wording.when(row.at)}"
            "liters" => "{wording.liters(row.liters)}"
            "source" => <span class={if row.fat is none { "danger" } else { "warning" }}>
              {row.source}
            </span>
            else => "{@table.cell_text(row, field)}"
          }
        }
      </Listing>
    }
  </section>
}
