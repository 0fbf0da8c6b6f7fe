// Slips in the pasted text, followed through the reader and the join.
import ./join/drawn { Settings, busy_days }
import ./join/model { extremes }
import ./pasting { joined }
import ./reading/lines { rows_of }
import ./reading/rewriting { left_out, replace_row }
import ./reading/writing { Style }
import ./takeaways { pasted }

type Slip = nothing | bad_time | no_farm | bad_liters | extra_cell

data Mishap { row: u8, slip: Slip, is_left_out: Bool }

test "whatever befalls a docket's line, its sample never goes to an earlier collection" (
  seed: u32,
  settings: Settings,
  style: Style,
  mishaps: List<Mishap>,
) {
  drawn = busy_days(seed, settings)
  var rows = style.cells(drawn, :dockets)
  for mishap in mishaps {
    edit cells = rows[Int(mishap.row) % drawn.pickups.size]
    match mishap.slip {
      :nothing => {}
      :bad_time => cells[0] = "2027-03-31 dawn"
      :no_farm => cells[2] = ""
      :bad_liters => cells[3] = "9oo"
      :extra_cell => cells.insert(3, "Lower")
    }
  }

  page = style.write(rows, :dockets)
  var dockets = page.text
  for mishap in mishaps.filter(it => it.is_left_out) {
    line = page.lines[Int(mishap.row) % rows.size]
    row = rows_of(page.text, :dockets).first_where(it => it.line == line) else panic("it's a row")
    dockets = replace_row(dockets, row, left_out(row)) else continue
  }

  report = joined(Sheets { ..pasted(drawn, style), dockets }, rules: drawn.rules())
  for collection in report.collections {
    sample = report.samples[collection.sample else continue]
    expect not drawn.dockets()
      .any(it => it.bottle == sample.bottle and collection.docket.at < it.at <= extremes(sample).1)
  }
}
