// The dockets, as accepted or set aside.
import ../desk
import ../join/records { Docket }
import ../join/rules { Rules }
import ../join/screening { verdict }
import ./dials { Dial, NumberDial, RuleBar }
import ./doubtful { DoubtLists }
import ./farm_tanks { SeveralTanks }
import ./line_table { LineRow, LineTable, docket_row }
import ./parts { NothingYet, StageHead }

fn refusal(docket: Docket) -> LineRow? {
  match verdict(docket, desk.rules) {
    :accepted => none
    :no_liters => docket_row(docket, "Has no liters")
    :too_small =>
      docket_row(docket, "Too small: under {desk.rules.smallest_collection.with_commas()} L")
    :too_large => docket_row(docket, "Over {desk.rules.largest_collection.with_commas()} L")
  }
}

live refused = (
  desk.report.dockets.filter_map(refusal) + desk.report.stubs.filter_map(refusal)
).sorted_by(it => it.line)

live set_aside =
  desk.report.repeats.map(it => docket_row(it.record, "Repeats line {it.first_line}")) + @refused

pub view CheckStage() {
  Rules { smallest_collection, largest_collection, longest_visit_minutes, .. } = Rules {}

  <StageHead
    title="Check the dockets"
    lead="A docket is accepted unless it repeats another, has too few liters to believe, or has more than a farm could give. A visit starts with a farm's docket, and takes in any that follow within the longest visit."
  />
  <RuleBar
    usual={Rules { ..desk.rules, smallest_collection, largest_collection, longest_visit_minutes }}
  >
    <NumberDial
      label="Smallest collection, in liters"
      value={desk.rules.smallest_collection}
      on.change={desk.set_rules(Rules { ..desk.rules, smallest_collection: value })}
    />
    <NumberDial
      label="Largest collection, in liters"
      value={desk.rules.largest_collection}
      on.change={desk.set_rules(Rules { ..desk.rules, largest_collection: value })}
    />
    <Dial
      label="Longest visit"
      shown="{desk.rules.longest_visit_minutes} min"
      setting={desk.rules.longest_visit_minutes}
      low={0}
      high={180}
      on.turn={desk.set_rules(
        Rules { ..desk.rules, longest_visit_minutes: value },
        control: "visit",
      )}
    />
  </RuleBar>
  if desk.records.count(:dockets) == 0 {
    <NothingYet message="There are no dockets to check."/>
    <SeveralTanks/>
    return
  }
  <DoubtLists/>
  <SeveralTanks/>
  <section class="panel card set-aside">
    <h3>"Set aside"</h3>
    if @set_aside.is_empty() {
      <p class="all-clear">"Every docket was accepted."</p>
    } else {
      <LineTable sheet={:dockets} label="Dockets set aside" rows={@set_aside}/>
    }
  </section>
  if not desk.report.collections.is_empty() {
    <section class="panel card accepted">
      <h3>"Accepted"</h3>
      <LineTable
        sheet={:dockets}
        label="Accepted dockets"
        rows={desk.report.collections.map(it => docket_row(it.docket, ""))}
        has_reasons={false}
      />
    </section>
  }
}
