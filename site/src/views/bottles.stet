// A drawing of when each bottle was filled and tested.
import time { YearMonth }
import ../desk
import ../reading/cells { read_bottle }
import ../timeline { Axis, Kind, Lane, lanes }
import ../wording
import ./correction { correct }

const lanes_at_a_time = 12

pub view Bottles(month: YearMonth) {
  var search = ""
  var limit = lanes_at_a_time
  live axis = Axis { month }
  live all = lanes(desk.report, desk.unmatched, @axis)
  live found = @all.filter(lane => lane.bottle.contains(read_bottle(@search)))

  <section class="panel card">
    <header>
      <hgroup>
        <h3>"Each bottle's month"</h3>
        <p>
          "Bottles with an unmatched sample come first. Point at a mark to read it, or click to correct it."
        </p>
      </hgroup>
      <input
        type="search"
        aria-label="Find a bottle"
        placeholder="Find a bottle"
        value={edit @search}
      />
    </header>
    <div class="scroller">
      <div class="lanes" style.--days={@axis.days()}>
        <Dates axis={@axis}/>
        for lane in @found.first_items(@limit) key lane.bottle { <BottleLane lane={lane}/> }
      </div>
    </div>
    if @found.is_empty() { <p class="muted">"No such bottle was used this month."</p> }
    <footer>
      <ul class="legend">
        for kind in Kind.all { <li><i class="mark {kind.name}"></i>{kind.label}</li> }
        <li><i class="mark tested all-day"></i>"Test with no time"</li>
        <li><i class="window"></i>"Time window"</li>
      </ul>
      if @found.size > @limit {
        <button class="small" on.click={@limit *= 3}>
          "Show more of the {@found.size} bottles"
        </button>
      }
    </footer>
  </section>
}

view Dates(axis: Axis) {
  <div class="lane dates" aria-hidden="true">
    <b></b>
    <div class="track">
      for day in 1..=29 by 7 {
        date = axis.month.first_day().plus_days(day - 1) else continue
        <span style.left="{axis.place(date.start_of_day())}%">{wording.day(date)}</span>
      }
    </div>
  </div>
}

// The marks aren't stops for the Tab key, since the tables offer the same corrections.
view BottleLane(lane: Lane) {
  <div class="lane" data-bottle={lane.bottle}>
    <b>{lane.bottle}</b>
    <div class="track">
      for i, wait in lane.waits key i {
        <i
          class="window"
          style.left="{wait.from}%"
          style.width="{wait.window_end - wait.from}%"
        ></i>
        if wait.tested is some(end) {
          <i class="thread" style.left="{wait.from}%" style.width="{end - wait.from}%"></i>
        }
      }
      for i, mark in lane.marks key i {
        <button
          class="plain mark {mark.kind.name}"
          class.all-day={mark.is_all_day}
          tabindex="-1"
          aria-label={mark.tip}
          data-tip={mark.tip}
          style.left="{mark.place}%"
          on.click={correct(mark.kind.sheet, mark.line)}
        ></button>
      }
    </div>
  </div>
}
