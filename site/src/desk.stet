// The page's state: the sheets, the rules and the tanks, which are saved, and all that follows.
import storage
import extra/undo
import ./doubts { copy_doubts, count_dockets, crowding_doubts }
import ./example
import ./join/leftovers { unmatched_samples }
import ./join/report { join }
import ./join/routes { compare }
import ./join/rules { Rules }
import ./sheets { Sheets }
import ./tanks { Tanks }

data Work { sheets: Sheets, rules: Rules, tanks: Tanks }

var history = undo.History<Work>.new(max_steps: 50)

// The control that made the last change. A run of changes by one control is one step to undo.
var busy_control: Text? = none

// Undo would erase what another tab has done, so that tab's change ends this one's history.
live saved_sheets = storage.slot("dockets.sheets", Sheets {}, on.outside_change: forget_history())
live saved_rules = storage.slot("dockets.rules", Rules {}, on.outside_change: forget_history())
live saved_tanks = storage.slot("dockets.tanks", Tanks {}, on.outside_change: forget_history())

// The example stands in until something has been saved.
pub live sheets = @saved_sheets.found else example.sheets()
pub live rules = @saved_rules.value
pub live tanks = @saved_tanks.value

pub live records = @sheets.records()
pub live report = join(@records.dockets, @records.holds, @records.samples, @rules)
pub live unmatched = unmatched_samples(@report)
pub live runs = compare(@report.collections, @records.intakes, @rules)
pub live farm_keys = @records.farm_keys()

// These two are kept apart so that a change of tanks doesn't look for copies again.
live copies = copy_doubts(@report.collections.map(it => it.docket), @records.left_out)
live crowding = crowding_doubts(@report.collections, @farm_keys, @tanks)
pub live doubts = @records.farm_doubts + @copies + @crowding
pub live doubtful_count = count_dockets(@doubts)

pub live can_undo = @history.can_undo()
pub live can_redo = @history.can_redo()

pub fn set_sheets(changed: Sheets, control: Str? = none) {
  commit(Work { ..current(), sheets: changed }, control)
}

pub fn set_rules(changed: Rules, control: Str? = none) {
  commit(Work { ..current(), rules: changed }, control)
}

pub fn set_tanks(changed: Tanks) { commit(Work { ..current(), tanks: changed }, none) }

// After this, the same control's next change is a new step.
pub fn end_step() { @busy_control = none }

pub fn undo() {
  var work = current()
  if @history.undo(edit work) { save(work) }
}

pub fn redo() {
  var work = current()
  if @history.redo(edit work) { save(work) }
}

fn current() -> Work { Work { sheets: @sheets, rules: @rules, tanks: @tanks } }

fn commit(work: Work, control: Str?) {
  if work == current() { return }
  if control is none or control != @busy_control { @history.record(current()) }
  save(work)
  @busy_control = control.map(name => Text(name))
}

fn save(work: Work) {
  end_step()
  if work.sheets != @sheets { @saved_sheets.set(work.sheets) }
  if work.rules != @rules { @saved_rules.set(work.rules) }
  if work.tanks != @tanks { @saved_tanks.set(work.tanks) }
}

fn forget_history() {
  @history.clear()
  end_step()
}
