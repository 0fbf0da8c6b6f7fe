// The list of samples that no collection was matched with.
import fields
import extra/data_table { column }
import ../desk
import ../explaining
import ../hints { likely_docket }
import ../join/records { Percent }
import ../wording
import ./correction { CorrectButton }
import ./parts { Listing }

data Row {
  sample: Size,
  line: Int,
  // This is only sorted by, since the test may have no time of day.
  tested: Moment,
  when: Text,
  bottle: Text,
  fat: Percent?,
  protein: Percent?,
  why: Text,
}

Row is fields.Fields

pub view UnmatchedSamples() {
  live rows = desk.unmatched.map(leftover => {
    sample = desk.report.samples[leftover.sample]
    Row {
      sample: leftover.sample,
      line: sample.line,
      tested: sample.tested.latest(),
      when: wording.test_when(sample.tested),
      bottle: sample.bottle,
      fat: sample.quality?.fat,
      protein: sample.quality?.protein,
      why: explaining.leftover(leftover, desk.report),
    }
  })

  live columns = [
    column("tested", "Tested"),
    column("bottle", "Bottle"),
    column("fat", "Fat %"),
    column("protein", "Protein %"),
    column("why", "Why it's unmatched", cell_class: "wrap"),
    data_table.actions_column("Correct", width: 96),
  ]
  live table = data_table.table(@rows, row => "{row.line}", @columns, default_sort: "tested")

  <section class="panel card unmatched">
    <hgroup>
      <h3>"Unmatched samples"</h3><p>"None of these is on a statement, in any month."</p>
    </hgroup>
    if @rows.is_empty() {
      <p class="all-clear">"There are no unmatched samples."</p>
    } else {
      <Listing table={@table} label="Unmatched samples">
        view cell(row, field) {
          match field {
            "tested" => "{row.when}"
            "why" => {
              "{row.why}"
              <Hint sample={row.sample}/>
            }
            "actions" => <CorrectButton sheet={:samples} line={row.line}/>
            else => "{@table.cell_text(row, field)}"
          }
        }
      </Listing>
    }
  </section>
}

view Hint(sample: Size) {
  docket = likely_docket(desk.report.samples.get(sample) else return, desk.report) else return

  <span class="hint">
    " Bottle {docket.bottle}, from {explaining.farm_and_time(docket)}, has no sample. Is this it?"
  </span>
}
