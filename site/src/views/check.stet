// The dockets, as accepted or set aside.
import ../desk
import ../explaining
import ../join/records { Docket }
import ../join/rules { Rules }
import ../join/screening { verdict }
import ./dials { Dial, NumberDial, RuleBar }
import ./farm_tanks { CrowdedVisits, SeveralTanks }
import ./line_table { LineRow, LineTable, docket_row }
import ./parts { NothingYet, StageHead }

live farm_doubts = desk.doubts.filter_map(it => {
  :farm(why) = it.cause else return none
  some(docket_row(it.docket, why))
})

live copy_doubts = desk.doubts.filter_map(it => {
  :same_as(other_farms, left_out) = it.cause else return none
  some(docket_row(it.docket, explaining.same_as(other_farms, left_out)))
})

fn refusal(docket: Docket) -> LineRow? {
  match verdict(docket, desk.rules) {
    :accepted => none
    :no_liters => docket_row(docket, "Has no liters")
    :too_small =>
      docket_row(docket, "Too small: under {desk.rules.smallest_collection.with_commas()} L")
    :too_large => docket_row(docket, "Over {desk.rules.largest_collection.with_commas()} L")
  }
}

live refused = (
  desk.report.dockets.filter_map(refusal) + desk.report.stubs.filter_map(refusal)
).sorted_by(it => it.line)

live set_aside =
  desk.report.repeats.map(it => docket_row(it.record, "Repeats line {it.first_line}")) + @refused

pub view CheckStage() {
  Rules { smallest_collection, largest_collection, longest_visit_minutes, .. } = Rules {}

  <StageHead
    title="Check the dockets"
    lead="A docket is accepted unless it repeats another, has too few liters to believe, or has more than a farm could give. A visit starts with a farm's docket, and takes in any that follow within the longest visit."
  />
  <RuleBar
    usual={Rules { ..desk.rules, smallest_collection, largest_collection, longest_visit_minutes }}
  >
    <NumberDial
      label="Smallest collection, in liters"
      value={desk.rules.smallest_collection}
      on.change={desk.set_rules(Rules { ..desk.rules, smallest_collection: value })}
    />
    <NumberDial
      label="Largest collection, in liters"
      value={desk.rules.largest_collection}
      on.change={desk.set_rules(Rules { ..desk.rules, largest_collection: value })}
    />
    <Dial
      label="Longest visit"
      shown="{desk.rules.longest_visit_minutes} min"
      setting={desk.rules.longest_visit_minutes}
      low={0}
      high={180}
      on.turn={desk.set_rules(
        Rules { ..desk.rules, longest_visit_minutes: value },
        control: "visit",
      )}
    />
  </RuleBar>
  if desk.records.count(:dockets) == 0 {
    <NothingYet message="There are no dockets to check."/>
    <SeveralTanks/>
    return
  }
  if not @farm_doubts.is_empty() {
    <section class="panel card doubtful">
      <hgroup>
        <h3>"Doubtful"</h3>
        <p>"These go to the farm that's shown, but may be another's. Check their numbers."</p>
      </hgroup>
      <LineTable sheet={:dockets} label="Doubtful dockets" rows={@farm_doubts}/>
    </section>
  }
  if not @copy_doubts.is_empty() {
    <section class="panel card copies">
      <hgroup>
        <h3>"Doubtful: the same as another line"</h3>
        <p>
          "These are all paid, but have another line's time, liters and bottle, as when a file is opened again after a correction. Leave out any that's wrong."
        </p>
      </hgroup>
      <LineTable
        sheet={:dockets}
        label="Dockets that are the same as another line"
        rows={@copy_doubts}
      />
    </section>
  }
  <CrowdedVisits/>
  <SeveralTanks/>
  <section class="panel card set-aside">
    <h3>"Set aside"</h3>
    if @set_aside.is_empty() {
      <p class="all-clear">"Every docket was accepted."</p>
    } else {
      <LineTable sheet={:dockets} label="Dockets set aside" rows={@set_aside}/>
    }
  </section>
  if not desk.report.collections.is_empty() {
    <section class="panel card accepted">
      <h3>"Accepted"</h3>
      <LineTable
        sheet={:dockets}
        label="Accepted dockets"
        rows={desk.report.collections.map(it => docket_row(it.docket, ""))}
        has_reasons={false}
      />
    </section>
  }
}
