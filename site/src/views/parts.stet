// Small views that several stages use.
import fields
import icons { Icon }
import time { YearMonth }
import extra/data_table
import ../navigation
import ../wording

const short_list = 25

pub view StageHead(title: Str, lead: Str, children: view()) {
  <header class="stage-head">
    <hgroup><h2>{title}</h2><p>{lead}</p></hgroup>
    children()
  </header>
}

pub view MonthPicker() {
  if navigation.months.size < 2 { return }
  <select
    aria-label="Month"
    value={navigation.month.map(it => "{it}") else ""}
    on.change={navigation.choose_month(YearMonth.parse(value))}
  >
    for month in navigation.months key "{month}" {
      <option value="{month}">{wording.month(month)}</option>
    }
  </select>
}

pub view NothingYet(message: Str) {
  <div class="empty card">
    <Icon name={icons.milk_off}/>
    <p>{message}</p>
    <button on.click={navigation.go_to(:paste)}>"Go to the sheets"</button>
  </div>
}

pub view Figure(label: Str, value: Str) {
  <div><dt>{label}</dt><dd>{value}</dd></div>
}

// A table that only has a search box and pages when it's too long to take in at a glance.
pub view Listing<T: fields.Fields + Owned + Copy>(
  table: data_table.table<T>,
  label: Str,
  cell: view(T, Text),
) {
  is_long = table.records.size > short_list

  if is_long or table.shown_query.is_filtered() { <data_table.Toolbar table={table}/> }
  <data_table.Table table={table} label={label} cell={cell}/>
  if is_long or table.page_count > 1 { <data_table.Footer table={table}/> }
}
