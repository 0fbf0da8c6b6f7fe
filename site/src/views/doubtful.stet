// The doubtful dockets, as Check lists them by cause and Statements warns of them.
import ../desk
import ../doubts { crowded_visits, possible_harms }
import ../explaining
import ./farm_tanks { CrowdedVisits }
import ./line_table { LineTable, docket_row }

live farm_doubts = desk.doubts.filter_map(it => {
  :farm(why) = it.cause else return none
  some(docket_row(it.docket, why))
})

live copy_doubts = desk.doubts.filter_map(it => {
  :same_as(other_farms, left_out) = it.cause else return none
  some(docket_row(it.docket, explaining.same_as(other_farms, left_out)))
})

live crowded = crowded_visits(desk.doubts)

pub view DoubtLists() {
  if not @farm_doubts.is_empty() {
    <section class="panel card doubtful">
      <hgroup>
        <h3>"Doubtful"</h3>
        <p>"These go to the farm that's shown, but may be another's. Check their numbers."</p>
      </hgroup>
      <LineTable sheet={:dockets} label="Doubtful dockets" rows={@farm_doubts}/>
    </section>
  }
  if not @copy_doubts.is_empty() {
    <section class="panel card copies">
      <hgroup>
        <h3>"Doubtful: the same as another line"</h3>
        <p>
          "These are all paid, but have another line's time, liters and bottle, as when a file is opened again after a correction. Leave out any that's wrong."
        </p>
      </hgroup>
      <LineTable
        sheet={:dockets}
        label="Dockets that are the same as another line"
        rows={@copy_doubts}
      />
    </section>
  }
  if not @crowded.is_empty() { <CrowdedVisits visits={@crowded}/> }
}

pub view DoubtWarning() {
  if desk.doubtful_count == 0 { return }

  dockets = desk.doubtful_count.with_noun("docket is", "dockets are")
  harms = possible_harms(desk.doubts).map(it => Text(it.label)).join(" or ")

  <p class="alert warning">"{dockets} doubtful, and may be {harms}. See Check."</p>
}
