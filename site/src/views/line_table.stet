// A table of dockets or intakes, in which each row has a button to correct its line.
import fields
import extra/data_table { Column, column }
import ../join/records { Docket, Intake, Liters }
import ../reading/columns { Sheet }
import ../wording
import ./correction { CorrectButton }
import ./parts { Listing }

pub data LineRow {
  line: Int,
  at: Moment,
  farm: Text,
  route: Text,
  liters: Liters,
  bottle: Text,
  why: Text,
}

pub LineRow is fields.Fields

pub fn docket_row(docket: Docket, why: Str) -> LineRow {
  Docket { line, at, farm, route, liters, bottle } = docket
  LineRow { line, at, farm, route, liters, bottle, why }
}

pub fn intake_row(intake: Intake, why: Str) -> LineRow {
  Intake { line, at, route, liters } = intake
  LineRow { line, at, farm: "", route, liters, bottle: "", why }
}

fn columns_for(sheet: Sheet) -> List<Column> {
  (route, liters) = (column("route", "Route"), column("liters", "Liters"))
  own: List<Column> = if sheet == :dockets {
    [
      column("farm", "Farm"),
      route,
      liters,
      column("bottle", "Bottle"),
      column("why", "Why", cell_class: "wrap"),
    ]
  } else {
    [route, liters, column("why", "Why")]
  }

  [column("line", "Line"), column("at", sheet.date_field().label)].list()
    + own
    + [data_table.actions_column("Correct", width: 96)]
}

pub view LineTable(sheet: Sheet, label: Str, rows: List<LineRow>, has_reasons: Bool = true) {
  live columns = columns_for(sheet).filter(it => has_reasons or it.field != "why")
  live table = data_table.table(rows, row => "{row.line}", @columns, default_sort: "line")

  <Listing table={@table} label={label}>
    view cell(row, field) {
      match field {
        "at" => "{wording.when(row.at)}"
        "liters" => "{wording.liters(row.liters)}"
        "actions" => <CorrectButton sheet={sheet} line={row.line}/>
        else => "{@table.cell_text(row, field)}"
      }
    }
  </Listing>
}
