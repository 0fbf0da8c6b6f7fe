// What each way of borrowing would make of each farm's month.
import fields
import extra/data_table { column }
import ../desk
import ../join/records { Percent }
import ../join/report { join }
import ../join/rules { Method, Rules }
import ../navigation
import ../wording
import ./parts { Listing }
import ./trend { Component }

// `figures` has one for each method. `spread` is from the lowest of them to the highest.
data Row { farm: Text, figures: List<Percent?>, spread: Percent? }
Row is fields.Fields

pub view WhatIf() {
  var component = Component.fat
  live outcomes = Method.all.map(method => {
    report = join(desk.records.dockets, desk.records.holds, desk.records.samples, Rules {
      ..desk.rules,
      method,
    })

    Map.of(
      report.statements.filter(it => it.month == navigation.month),
      it => (it.farm, it.quality),
    )
  })

  live rows = navigation.statements.map(statement => {
    figures = @outcomes.map(
      by_farm => (try by_farm.get(statement.farm)).map(it => Percent(@component.of_milk(it)))
    )
    Row { farm: statement.farm, figures, spread: spread(figures.filter_map(it => it)) }
  })

  live columns = [column("farm", "Farm")].list()
    + Method.all.map(it => column(it.name, it.label, numeric: true, has_data: false))
    + [column("spread", "Spread")]
  live table = data_table.table(@rows, row => row.farm, @columns, default_sort: "-spread")

  <section class="panel card what-if">
    <header>
      <hgroup>
        <h3>"What the choice is worth"</h3>
        <p>
          "Each farm's figure for the month under each way of borrowing. The one in use is in bold."
        </p>
      </hgroup>
      <div class="segmented" role="group" aria-label="Figure to compare">
        for choice in Component.all {
          <button aria-pressed={choice == @component} on.click={@component = choice}>
            {choice.title}
          </button>
        }
      </div>
    </header>
    <Listing table={@table} label="Ways of borrowing compared">
      view cell(row, field) {
        if Method.from_name(field) is some(method) {
          <span class.in-use={method == desk.rules.method}>
            {wording.percent(row.figures[Int(method)])}
          </span>
        } else {
          "{@table.cell_text(row, field)}"
        }
      }
    </Listing>
  </section>
}

fn spread(figures: [Percent]) -> Percent? { try figures.max() - try figures.min() }
