// The visits that have more dockets than tanks, and the farms that have several.
import fields
import extra/data_table { column }
import ../desk
import ../join/records { Docket }
import ../reading/farms { FarmKey }
import ../tanks { Setting, TankCount, most_tanks }
import ../wording
import ./correction { CorrectButton }
import ./parts { Listing }

data DocketLine { line: Int, text: Text }
DocketLine is fields.Fields

// A visit is one row, so that no order or page can part its dockets.
data VisitRow { line: Int, at: Moment, farm: Text, farm_key: FarmKey, dockets: List<DocketLine> }
VisitRow is fields.Fields

fn row_for(visit: [Docket]) -> VisitRow {
  dockets = visit.sorted_by(it => it.at)
  Docket { line, at, farm, .. } = dockets[0]
  VisitRow { line, at, farm, farm_key: desk.farm_keys[farm], dockets: dockets.map(line_for) }
}

fn line_for(docket: Docket) -> DocketLine {
  bottle = if docket.bottle.is_empty() { "no bottle" } else { "bottle {docket.bottle}" }
  DocketLine {
    line: docket.line,
    text: "Line {docket.line}: {wording.liters(docket.liters)} L at {wording.clock(docket.at)}, {docket.route}, {bottle}",
  }
}

pub view CrowdedVisits(visits: [List<Docket>]) {
  live rows = visits.map(row_for)
  live columns = [
    column("at", "Visit"),
    column("farm", "Farm"),
    column("dockets", "Dockets", cell_class: "wrap", has_data: false),
    column("tanks", "Farm's tanks", has_data: false),
  ]
  live table = data_table.table(@rows, row => "{row.line}", @columns, default_sort: "at")

  <section class="panel card crowded">
    <hgroup>
      <h3>"Doubtful: more dockets than tanks"</h3>
      <p>
        "These are all paid, but one may have been sent twice. Correct it, or say how many tanks the farm has."
      </p>
    </hgroup>
    <Listing table={@table} label="Visits with more dockets than tanks">
      view cell(row, field) {
        match field {
          "at" => "{wording.when(row.at)}"
          "dockets" => <ul class="visit-dockets">
            for docket in row.dockets key docket.line {
              <li>
                <span>{docket.text}</span><CorrectButton sheet={:dockets} line={docket.line}/>
              </li>
            }
          </ul>
          "tanks" => <TankPicker
            label="Tanks at {row.farm} on {wording.when(row.at)}"
            farm={row.farm}
            farm_key={row.farm_key}
          />
          else => "{@table.cell_text(row, field)}"
        }
      }
    </Listing>
  </section>
}

data FarmRow { farm: Text, farm_key: FarmKey, count: Int }
FarmRow is fields.Fields

// A farm is listed even if it has no dockets now, under the heading that it had then.
pub view SeveralTanks() {
  live headings = Map.of(desk.farm_keys.keys(), farm => (copy desk.farm_keys[farm], copy farm))
  live rows = desk.tanks.by_farm.map((farm_key, setting) => FarmRow {
    farm: @headings.get(farm_key) else setting.farm,
    farm_key,
    count: setting.count,
  })

  live columns = [column("farm", "Farm"), column("count", "Tanks")]
  live table = data_table.table(@rows, row => row.farm_key, @columns, default_sort: "farm")

  if @rows.is_empty() { return }
  <section class="panel card several-tanks">
    <hgroup>
      <h3>"Farms with several tanks"</h3>
      <p>"Every other farm has one. These are kept from month to month, and change no result."</p>
    </hgroup>
    <Listing table={@table} label="Farms with several tanks">
      view cell(row, field) {
        match field {
          "count" => <TankPicker
            label="Tanks at {row.farm}"
            farm={row.farm}
            farm_key={row.farm_key}
          />
          else => "{@table.cell_text(row, field)}"
        }
      }
    </Listing>
  </section>
}

view TankPicker(label: Str, farm: Str, farm_key: FarmKey) {
  live count: TankCount = desk.tanks.count(farm_key)

  <select
    aria-label={label}
    value={@count}
    on.change={desk.set_tanks(desk.tanks.with_setting(farm_key, Setting { farm, count: value }))}
  >
    for choice in 1..=most_tanks { <option value="{choice}">"{choice}"</option> }
  </select>
}
