// The dockets, as accepted or set aside.
import fields
import extra/data_table { column }
import ../desk
import ../explaining
import ../join/records { Docket, Liters }
import ../join/rules { LeastLiters, Rules, TankLiters }
import ../join/screening { verdict }
import ../wording
import ./correction { CorrectButton }
import ./dials { Dial, RuleBar }
import ./farm_tanks { CrowdedVisits, SeveralTanks }
import ./parts { Listing, NothingYet, StageHead }

data Row { line: Int, at: Moment, farm: Text, route: Text, liters: Liters, bottle: Text, why: Text }
Row is fields.Fields

fn row_for(docket: Docket, why: Str) -> Row {
  Docket { line, at, farm, route, liters, bottle, .. } = docket
  Row { line, at, farm, route, liters, bottle, why }
}

live farm_doubts = desk.doubts.filter_map(it => {
  :farm(why) = it.cause else return none
  some(row_for(it.docket, why))
})

live copy_doubts = desk.doubts.filter_map(it => {
  :same_as(other_farms, left_out) = it.cause else return none
  some(row_for(it.docket, explaining.same_as(other_farms, left_out)))
})

fn refusal(docket: Docket) -> Row? {
  match verdict(docket, desk.rules) {
    :accepted => none
    :no_liters => row_for(docket, "Has no liters")
    :too_small =>
      row_for(docket, "Too small: under {desk.rules.smallest_collection.with_commas()} L")
    :too_large => row_for(docket, "Over {desk.rules.largest_collection.with_commas()} L")
  }
}

live refused = (
  desk.report.dockets.filter_map(refusal) + desk.report.stubs.filter_map(refusal)
).sorted_by(it => it.line)

live set_aside =
  desk.report.repeats.map(it => row_for(it.record, "Repeats line {it.first_line}")) + @refused

pub view CheckStage() {
  Rules { smallest_collection, largest_collection, longest_visit_minutes, .. } = Rules {}

  <StageHead
    title="Check the dockets"
    lead="A docket is accepted unless it repeats another, has too few liters to believe, or has more than a farm could give. A visit starts with a farm's docket, and takes in any that follow within the longest visit."
  />
  <RuleBar
    usual={Rules { ..desk.rules, smallest_collection, largest_collection, longest_visit_minutes }}
  >
    <SmallestCollection/>
    <LargestCollection/>
    <Dial
      label="Longest visit"
      shown="{desk.rules.longest_visit_minutes} min"
      setting={desk.rules.longest_visit_minutes}
      low={0}
      high={180}
      on.turn={desk.set_rules(
        Rules { ..desk.rules, longest_visit_minutes: value },
        control: "visit",
      )}
    />
  </RuleBar>
  if desk.records.count(:dockets) == 0 {
    <NothingYet message="There are no dockets to check."/>
    <SeveralTanks/>
    return
  }
  if not @farm_doubts.is_empty() {
    <section class="panel card doubtful">
      <hgroup>
        <h3>"Doubtful"</h3>
        <p>"These go to the farm that's shown, but may be another's. Check their numbers."</p>
      </hgroup>
      <Dockets label="Doubtful dockets" rows={@farm_doubts} has_reasons={true}/>
    </section>
  }
  if not @copy_doubts.is_empty() {
    <section class="panel card copies">
      <hgroup>
        <h3>"Doubtful: the same as another line"</h3>
        <p>
          "These are all paid, but have another line's time, liters and bottle, as when a file is opened again after a correction. Leave out any that's wrong."
        </p>
      </hgroup>
      <Dockets
        label="Dockets that are the same as another line"
        rows={@copy_doubts}
        has_reasons={true}
      />
    </section>
  }
  <CrowdedVisits/>
  <SeveralTanks/>
  <section class="panel card set-aside">
    <h3>"Set aside"</h3>
    if @set_aside.is_empty() {
      <p class="all-clear">"Every docket was accepted."</p>
    } else {
      <Dockets label="Dockets set aside" rows={@set_aside} has_reasons={true}/>
    }
  </section>
  if not desk.report.collections.is_empty() {
    <section class="panel card accepted">
      <h3>"Accepted"</h3>
      <Dockets
        label="Accepted dockets"
        rows={desk.report.collections.map(it => row_for(it.docket, ""))}
        has_reasons={false}
      />
    </section>
  }
}

view SmallestCollection() {
  live liters: LeastLiters = desk.rules.smallest_collection

  <label class="dial">
    <span>"Smallest collection, in liters"</span>
    <input
      inputmode="numeric"
      value={@liters}
      on.change={desk.set_rules(Rules { ..desk.rules, smallest_collection: value })}
    />
  </label>
}

view LargestCollection() {
  live liters: TankLiters = desk.rules.largest_collection

  <label class="dial">
    <span>"Largest collection, in liters"</span>
    <input
      inputmode="numeric"
      value={@liters}
      on.change={desk.set_rules(Rules { ..desk.rules, largest_collection: value })}
    />
  </label>
}

view Dockets(label: Str, rows: List<Row>, has_reasons: Bool) {
  live columns = [
    column("line", "Line"),
    column("at", "Collected"),
    column("farm", "Farm"),
    column("route", "Route"),
    column("liters", "Liters"),
    column("bottle", "Bottle"),
    column("why", "Why", cell_class: "wrap"),
    data_table.actions_column("Correct", width: 96),
  ].filter(it => has_reasons or it.field != "why")
  live table = data_table.table(rows, row => "{row.line}", @columns, default_sort: "line")

  <Listing table={@table} label={label}>
    view cell(row, field) {
      match field {
        "at" => "{wording.when(row.at)}"
        "liters" => "{wording.liters(row.liters)}"
        "actions" => <CorrectButton sheet={:dockets} line={row.line}/>
        else => "{@table.cell_text(row, field)}"
      }
    }
  </Listing>
}
