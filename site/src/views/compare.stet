// Each route's dockets beside the factory's intake.
import fields
import time { Date }
import extra/data_table { column }
import ../desk
import ../join/records { Liters, Percent }
import ../join/routes { Run, Standing }
import ../join/rules { Rules }
import ../join/screening { screen_intakes }
import ../navigation
import ../wording
import ./dials { Dial, RuleBar }
import ./drift { RouteDrift }
import ./line_table { LineTable, intake_row }
import ./parts { Listing, MonthPicker, NothingYet, StageHead }

live runs = desk.runs.filter(run => run.day.year_month() == navigation.month)
live repeats = screen_intakes(desk.records.intakes).repeats

pub view CompareStage() {
  Rules { tolerance, day_begins, .. } = Rules {}

  <StageHead
    title="Compare routes with the factory"
    lead="Each route's accepted dockets for a day are set against what the factory took in. A difference never changes a statement."
  >
    <MonthPicker/>
  </StageHead>
  <RuleBar usual={Rules { ..desk.rules, tolerance, day_begins }}>
    <Dial
      label="Tolerance"
      shown="± {wording.tenths(desk.rules.tolerance)}"
      setting={desk.rules.tolerance}
      low={0}
      high={30}
      on.turn={desk.set_rules(Rules { ..desk.rules, tolerance: value }, control: "tolerance")}
    />
    <Dial
      label="A route's day begins at"
      shown="{desk.rules.day_begins.zero_pad(2)}:00"
      setting={desk.rules.day_begins}
      low={0}
      high={23}
      on.turn={desk.set_rules(Rules { ..desk.rules, day_begins: value }, control: "day")}
    />
  </RuleBar>
  if desk.records.intakes.is_empty() {
    <NothingYet message="Paste the factory's intake to check the routes. Statements don't need it."/>
  } else if not @runs.is_empty() {
    <div class="routes">
      for route, own in @runs.sorted_by(run => run.route[..]).group_by(run => copy run.route) {
        <RouteDrift route={route} runs={own}/>
      }
    </div>
    <Runs/>
  }
  if not @repeats.is_empty() { <Repeats/> }
}

data Row {
  day: Date,
  route: Text,
  dockets: Int,
  collected: Liters,
  received: Liters?,
  difference: Liters?,
  drift: Percent?,
  standing: Standing,
}

Row is fields.Fields

fn row_for(run: Run) -> Row {
  has_intake = not run.intakes.is_empty()
  Row {
    day: run.day,
    route: run.route,
    dockets: run.collections.size,
    collected: run.collected(),
    received: if has_intake { run.received() } else { none },
    difference: if has_intake { run.difference() } else { none },
    drift: run.drift(),
    standing: run.standing(desk.rules),
  }
}

view Runs() {
  live columns = [
    column("day", "Day"),
    column("route", "Route", filter: true),
    column("dockets", "Dockets"),
    column("collected", "Collected"),
    column("received", "Received"),
    column("difference", "Difference"),
    column("drift", "Share"),
    column("standing", "Outcome"),
  ]
  live table = data_table.table(
    @runs.map(row_for),
    row => "{row.day} {row.route}",
    @columns,
    default_sort: "standing",
  )

  <section class="panel card runs">
    <h3>"Every run, with those in question first"</h3>
    <Listing table={@table} label="Runs">
      view cell(row, field) {
        match field {
          "day" => "{wording.day(row.day)}"
          "collected" => "{wording.liters(row.collected)}"
          "received" => "{row.received.map(wording.liters) else ""}"
          "difference" => "{row.difference.map(wording.signed_liters) else ""}"
          "drift" => "{row.drift.map(wording.signed_percent) else ""}"
          "standing" => <span class="badge" class.danger={row.standing != :agrees}>
            {row.standing.label}
          </span>
          else => "{@table.cell_text(row, field)}"
        }
      }
    </Listing>
  </section>
}

view Repeats() {
  <section class="panel card repeats">
    <hgroup><h3>"Repeated intakes"</h3><p>"None of these is counted, in any month."</p></hgroup>
    <LineTable
      sheet={:intake}
      label="Repeated intakes"
      rows={@repeats.map(it => intake_row(it.record, "Repeats line {it.first_line}"))}
    />
  </section>
}
