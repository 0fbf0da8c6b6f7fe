// The month's statements, one row to a farm, with the sums that show that no liter was lost.
import fields
import icons { Icon }
import extra/data_table { column }
import ../desk
import ../join/blending { blend }
import ../join/monthly { balance }
import ../join/records { Liters, Percent }
import ../join/statements { Statement }
import ../navigation
import ../wording
import ./doubtful { DoubtWarning }
import ./downloads { Downloads }
import ./paper { Papers }
import ./parts { Figure, Listing, MonthPicker, NothingYet, StageHead }
import ./unmatched { UnmatchedSamples }

pub view StatementsStage() {
  var open_farms = Set<Text>()
  live opened = navigation.statements.filter(it => @open_farms.has(it.farm))

  <StageHead
    title={navigation.month.map(it => "Statements for {wording.month(it)}") else "Statements"}
    lead="Fat and protein are weighted by each collection's liters. Choose a farm to see its statement."
  >
    <MonthPicker/>
    if navigation.month is some(month) and not navigation.statements.is_empty() {
      <Downloads month={month}/>
      <button
        class="primary"
        on.click={@open_farms = Set.of(navigation.statements.map(it => it.farm))}
      >
        <Icon name={icons.printer}/>"Open all to print"
      </button>
    }
  </StageHead>
  <DoubtWarning/>
  if navigation.statements.is_empty() {
    <NothingYet message="There are no accepted collections to make statements from."/>
  } else {
    <Totals/>
    <Farms on.open={@open_farms = Set.of([value])}/>
    <Balance/>
  }
  <UnmatchedSamples/>
  if not @opened.is_empty() {
    <Papers statements={@opened} on.close={@open_farms = Set()}/>
  }
}

view Totals() {
  live quality =
    blend(navigation.statements.flat_map(it => it.collections.filter_map(each => each.portion())))

  <dl class="stats totals">
    <Figure label="Farms" value="{navigation.statements.size}"/>
    <Figure label="Liters" value={wording.liters(navigation.statements.sum(it => it.liters))}/>
    <Figure label="Fat" value={wording.percent(@quality?.fat)}/>
    <Figure label="Protein" value={wording.percent(@quality?.protein)}/>
  </dl>
}

data Row {
  farm: Text,
  liters: Liters,
  fat: Percent?,
  protein: Percent?,
  tested: Int,
  borrowed: Int,
  untested: Int,
}

Row is fields.Fields

fn row_for(statement: Statement) -> Row {
  Row {
    farm: statement.farm,
    liters: statement.liters,
    fat: statement.quality?.fat,
    protein: statement.quality?.protein,
    tested: statement.collections.count(it => it.test is :own(_)),
    borrowed: statement.collections.count(it => it.test is :borrowed(_, _)),
    untested: statement.collections.count(it => it.test is :missing),
  }
}

view Farms(on.open: Text) {
  live columns = [
    column("farm", "Farm"),
    column("liters", "Liters"),
    column("fat", "Fat %"),
    column("protein", "Protein %"),
    column("tested", "Tested"),
    column("borrowed", "Borrowed"),
    column("untested", "Untested"),
  ]
  live table = data_table.table(
    navigation.statements.map(row_for),
    row => row.farm,
    @columns,
    default_sort: "farm",
  )

  <section class="panel card farms">
    <Listing table={@table} label="Statements">
      view cell(row, field) {
        match field {
          "farm" => <button class="link" on.click={on.open(row.farm)}>{row.farm}</button>
          "liters" => "{wording.liters(row.liters)}"
          "borrowed" if row.borrowed > 0 => <span class="badge warning">"{row.borrowed}"</span>
          "untested" if row.untested > 0 => <span class="badge danger">"{row.untested}"</span>
          else => "{@table.cell_text(row, field)}"
        }
      }
    </Listing>
  </section>
}

view Balance() {
  liters = balance(desk.report, navigation.month)

  <section class="panel card">
    <h3>"Every liter accounted for"</h3>
    <dl class="balance">
      <Figure label="On the dockets" value={wording.liters(liters.pasted)}/>
      <Figure label="Entered twice" value={wording.liters(liters.repeated)}/>
      <Figure label="Too small" value={wording.liters(liters.too_small)}/>
      <Figure label="Over the limit" value={wording.liters(liters.too_large)}/>
      <Figure label="In other months" value={wording.liters(liters.elsewhere)}/>
      <Figure label="On these statements" value={wording.liters(liters.this_month)}/>
    </dl>
    if not desk.records.problems.is_empty() {
      lines = desk.records.problems.size.with_noun("pasted line", "pasted lines")
      <p class="alert warning">
        "{lines} couldn't be read in full, so these figures may change once that's corrected."
      </p>
    }
  </section>
}
