// The dialog in which one pasted line is corrected or left out, from whichever stage found it.
import widgets/dialog
import widgets/toasts
import ../desk
import ../reading/columns { Sheet }
import ../reading/lines { rows_of }
import ../reading/rewriting { corrected, left_out, replace_row }
import ../reading/rows { Row }

data Target { sheet: Sheet, row: Row }

var target: Target? = none

pub fn correct(sheet: Sheet, line: Int) {
  row = rows_of(desk.sheets.text(sheet), sheet).first_where(it => it.line == line) else return
  @target = Target { sheet, row }
}

pub view CorrectButton(sheet: Sheet, line: Int) {
  <button
    class="small"
    aria-label="Correct line {line} of {sheet.title}"
    on.click={correct(sheet, line)}
  >
    "Correct"
  </button>
}

pub view CorrectionDialog() {
  if @target is some(open) {
    <dialog.Dialog aria-label="Correct a line" on.close={@target = none}>
      <CorrectionForm sheet={open.sheet} row={open.row}/>
    </dialog.Dialog>
  }
}

view CorrectionForm(sheet: Sheet, row: Row) {
  var cells =
    List.filled_by(max(row.cells.size, row.layout.names.size), i => Text(row.cells.get(i) else ""))
  var complaint = ""

  fn save(line: Str, outcome: Str) {
    text = replace_row(desk.sheets.text(sheet), row, line) else {
      @complaint = "This line has changed since you opened it. Cancel, and open it again."
      return
    }

    sheets = desk.sheets.with_text(sheet, text)
    if sheets.records().problems.first_where(it => it.sheet == sheet and it.line == row.line)
        is some(problem) {
      @complaint = problem.message
      return
    }

    desk.set_sheets(sheets)
    toasts.show("Line {row.line} of {sheet.title} is {outcome}.", kind: :success)
    @target = none
  }

  <form on.submit={save(corrected(row, @cells), "corrected")}>
    <h2>"{sheet.title}, line {row.line}"</h2>
    <div class="cells">
      for i in 0..@cells.size {
        <label>
          {
            row.layout.names.get(i).map(name => Text(name))
              else "Extra cell {i + 1 - row.layout.names.size}"
          }
          <input autocomplete="off" value={edit @cells[i]}/>
        </label>
      }
    </div>
    if not @complaint.is_empty() { <p class="alert danger" role="alert">{@complaint}</p> }
    <footer>
      <button type="button" class="ghost leave" on.click={save(left_out(row), "left out")}>
        "Leave this line out"
      </button>
      <button type="button" on.click={@target = none}>"Cancel"</button>
      <button class="primary">"Save"</button>
    </footer>
  </form>
}
