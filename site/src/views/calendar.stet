// Every farm's month at a glance. Pointing at a borrowed result rings those that it came from.
import text_search
import time
import ../desk
import ../explaining
import ../join/collections { Collection, Test }
import ../join/statements { Statement }
import ../navigation
import ../wording

const farms_at_a_time = 20

pub view Calendar(month: time.YearMonth) {
  var search = ""
  var limit = farms_at_a_time

  // The dockets whose results were lent to the collection under the pointer.
  var lenders = List<Size>()
  live found = navigation.statements.filter(it => text_search.contains(it.farm, @search))
  days = month.last_day().day

  <section class="panel card">
    <header>
      <hgroup>
        <h3>"Each farm's fat, day by day"</h3>
        <p>"Point at a borrowed result to see which days it came from."</p>
      </hgroup>
      <input type="search" aria-label="Find a farm" placeholder="Find a farm" value={edit @search}/>
    </header>
    <div class="scroller">
      <div class="calendar" style.--days={days}>
        <div class="farm dates" aria-hidden="true">
          <b></b>
          for day in 1..=days { <span>"{day}"</span> }
        </div>
        for statement in @found.first_items(@limit) key statement.farm {
          <FarmRow statement={statement} lenders={edit @lenders}/>
        }
      </div>
    </div>
    if @found.is_empty() { <p class="muted">"No such farm sent milk this month."</p> }
    <footer>
      <ul class="legend">
        <li><i class="test own"></i>"Tested"</li>
        <li><i class="test borrowed"></i>"Borrowed"</li>
        <li><i class="test untested"></i>"Untested"</li>
      </ul>
      if @found.size > @limit {
        <button class="small" on.click={@limit *= 3}>"Show more of the {@found.size} farms"</button>
      }
    </footer>
  </section>
}

view FarmRow(statement: Statement, edit lenders: List<Size>) {
  by_day = statement.in_time_order().group_by(it => Int(time.date(it.docket.at).day))

  <div class="farm" data-farm={statement.farm}>
    <b>{statement.farm}</b>
    for day in 1..=statement.month.last_day().day {
      <div class="day" data-day={day}>
        for collection in by_day.get(day) else [] key collection.position {
          <Cell collection={collection} lenders={edit @lenders}/>
        }
      </div>
    }
  </div>
}

table class_for(test: Test) -> Literal {
  :own(_)         => "own"
  :borrowed(_, _) => "borrowed"
  :missing        => "untested"
}

view Cell(collection: Collection, edit lenders: List<Size>) {
  collected =
    "{explaining.farm_and_time(collection.docket)}, {wording.liters(collection.docket.liters)} L"

  <span
    class="test {class_for(collection.test)}"
    class.lender={@lenders.has(collection.position)}
    data-tip="{collected}. {explaining.source(collection, desk.report)}."
    on.pointerenter={@lenders = lenders_of(collection)}
    on.pointerleave={@lenders = []}
  >
    if collection.quality() is some(quality) { "{quality.fat}" } else { "?" }
  </span>
}

fn lenders_of(collection: Collection) -> List<Size> {
  :borrowed(_, positions) = collection.test else return []
  positions.map(at => desk.report.collections[at].position)
}
