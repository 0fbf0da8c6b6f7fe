// The page's state: the sheets and the rules, which are saved, and all that follows from them.
import storage
import extra/undo
import ./example
import ./join/leftovers { unmatched_samples }
import ./join/report { join }
import ./join/routes { compare }
import ./join/rules { Rules }
import ./sheets { Sheets }

data Work { sheets: Sheets, rules: Rules }

var history = undo.History<Work>.new(max_steps: 50)

// The control that made the last change. A run of changes by one control is one step to undo.
var busy_control: Text? = none

// Undo would erase what another tab has done, so that tab's change ends this one's history.
live saved_sheets = storage.slot("dockets.sheets", Sheets {}, on.outside_change: forget_history())
live saved_rules = storage.slot("dockets.rules", Rules {}, on.outside_change: forget_history())

// The example stands in until something has been saved.
pub live sheets = @saved_sheets.found else example.sheets()
pub live rules = @saved_rules.value

pub live records = @sheets.records()
pub live report = join(@records.dockets, @records.holds, @records.samples, @rules)
pub live unmatched = unmatched_samples(@report)
pub live runs = compare(@report.collections, @records.intakes, @rules)

pub live can_undo = @history.can_undo()
pub live can_redo = @history.can_redo()

pub fn set_sheets(changed: Sheets, control: Str? = none) {
  commit(Work { sheets: changed, rules: @rules }, control)
}

pub fn set_rules(changed: Rules, control: Str? = none) {
  commit(Work { sheets: @sheets, rules: changed }, control)
}

// After this, the same control's next change is a new step.
pub fn end_step() { @busy_control = none }

pub fn undo() {
  var work = current()
  if @history.undo(edit work) { save(work) }
}

pub fn redo() {
  var work = current()
  if @history.redo(edit work) { save(work) }
}

fn current() -> Work { Work { sheets: @sheets, rules: @rules } }

fn commit(work: Work, control: Str?) {
  if work == current() { return }
  if control is none or control != @busy_control { @history.record(current()) }
  save(work)
  @busy_control = control.map(name => Text(name))
}

fn save(work: Work) {
  end_step()
  if work.sheets != @sheets { @saved_sheets.set(work.sheets) }
  if work.rules != @rules { @saved_rules.set(work.rules) }
}

fn forget_history() {
  @history.clear()
  end_step()
}
