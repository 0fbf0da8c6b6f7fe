// Statements as the farmers get them, in a dialog, which the browser prints in place of the page.
import icons { Icon }
import widgets/dialog
import ../desk
import ../explaining
import ../join/collections { Collection }
import ../join/statements { Statement }
import ../wording
import ./parts { Figure }
import ./trend { Trend }

pub view Papers(statements: [Statement], on.close) {
  <dialog.Dialog class="papers" aria-label="Statements to print" on.close={on.close()}>
    <div class="paper-tools">
      <button class="primary" on.click={Window.print()}><Icon name={icons.printer}/>"Print"</button>
      <button on.click={on.close()}>"Close"</button>
    </div>
    for statement in statements key statement.farm { <Paper statement={statement}/> }
  </dialog.Dialog>
}

view Paper(statement: Statement) {
  <article class="paper">
    <hgroup>
      <h2>{statement.farm}</h2>
      <p>"Milk statement for {wording.month(statement.month)}"</p>
    </hgroup>
    <dl class="stats">
      <Figure label="Liters" value={wording.liters(statement.liters)}/>
      <Figure label="Fat" value={wording.percent(statement.quality?.fat)}/>
      <Figure label="Protein" value={wording.percent(statement.quality?.protein)}/>
    </dl>
    <div class="trends">
      <Trend statement={statement} component={:fat}/>
      <Trend statement={statement} component={:protein}/>
    </div>
    <table>
      <thead>
        <tr>
          <th>"Collected"</th>
          <th>"Bottle"</th>
          <th class="number">"Liters"</th>
          <th class="number">"Fat"</th>
          <th class="number">"Protein"</th>
          <th>"Result"</th>
        </tr>
      </thead>
      <tbody>
        for collection in statement.in_time_order() key collection.position {
          <Line collection={collection}/>
        }
      </tbody>
    </table>
    <p class="small-print">{explaining.small_print(statement, desk.rules)}</p>
  </article>
}

view Line(collection: Collection) {
  <tr
    class.borrowed={collection.test is :borrowed(_, _)}
    class.untested={collection.test is :missing}
  >
    <td>{wording.when(collection.docket.at)}</td>
    <td>{collection.docket.bottle}</td>
    <td class="number">{wording.liters(collection.docket.liters)}</td>
    <td class="number">{wording.percent(collection.quality()?.fat)}</td>
    <td class="number">{wording.percent(collection.quality()?.protein)}</td>
    <td>
      {explaining.source(collection, desk.report)}
      if collection.test is not :own(_) {
        <small>" · {explaining.gap(collection, desk.report)}"</small>
      }
    </td>
  </tr>
}
