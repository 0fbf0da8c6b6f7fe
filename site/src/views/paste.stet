// The three boxes that the clerk pastes into.
import icons { Icon }
import uploads
import extra/code_view { CodeField, Mark }
import widgets/dialog
import widgets/toasts
import ../desk
import ../example
import ../reading/cells { DateOrder }
import ../reading/columns { Sheet }
import ../reading/reader { Problem }
import ../sheets { Sheets }
import ./correction { CorrectButton }
import ./overview { Overview }
import ./parts { StageHead }

const max_problems_shown = 5
const max_file_bytes = 5_000_000

pub view PasteStage() {
  <Overview/>
  <StageHead
    title="Paste the month's records"
    lead="Copy them from a spreadsheet, or drop a CSV file on a box. Dockets need a time of day, but lab results and the intake can have a date alone. Nothing leaves this browser."
  >
    <select
      aria-label="Order of dates"
      value={desk.sheets.date_order}
      on.change={desk.set_sheets(Sheets { ..desk.sheets, date_order: value })}
    >
      for order in DateOrder.all { <option value={order.name}>{order.label}</option> }
    </select>
    if example.found_in(desk.sheets).size < Sheet.all.size {
      <button on.click={load_example()}>"Load the example"</button>
    }
  </StageHead>
  <div class="sheets">
    for sheet in Sheet.all { <SheetBox sheet={sheet}/> }
  </div>
}

action load_example() {
  skip if running

  has_own_work =
    Sheet.all.any(sheet => not example.removed_from(desk.sheets, sheet).text(sheet).is_empty())
  if has_own_work {
    is_sure = await dialog.confirm(
      "Replace your records with the example?",
      detail: "Undo brings them back, but only until this page is closed or reloaded.",
      accept: "Replace them",
      is_destructive: true,
    )
    if not is_sure { return }
  }

  desk.set_sheets(example.sheets())
  toasts.show("The example is loaded. Undo brings back what was here.")
}

view SheetBox(sheet: Sheet) {
  var text = Text(desk.sheets.text(sheet))
  live saved = Text(desk.sheets.text(sheet))
  live problems = desk.records.problems.filter(problem => problem.sheet == sheet)
  live ignored = desk.records.ignored_columns(sheet)
  live marks = marks_for(@problems, @saved)
  live count = desk.records.count(sheet)

  // The field needs a var of its own, which has to follow Undo, files and other tabs.
  task follow_saved {
    restart on @saved

    @text = @saved
  }

  <uploads.DropZone class="sheet card sheet-{sheet.name}" on.files={open_files(value, sheet)}>
    <header>
      <hgroup><h3>{sheet.title}</h3><p>{sheet.source}</p></hgroup>
      <span class="badge count">{@count.with_noun(sheet.noun, "{sheet.noun}s")}</span>
      <uploads.FileButton
        class="ghost icon small"
        aria-label="Open files for {sheet.title}"
        title="Open files"
        accept=".csv,.tsv,.txt"
        on.files={open_files(value, sheet)}
      >
        <Icon name={icons.folder_open}/>
      </uploads.FileButton>
      <button
        class="ghost icon small"
        aria-label="Clear {sheet.title}"
        title="Clear"
        disabled={@saved.is_empty()}
        on.click={desk.set_sheets(desk.sheets.with_text(sheet, ""))}
      >
        <Icon name={icons.eraser}/>
      </button>
    </header>
    <CodeField
      aria-label={sheet.title}
      placeholder={placeholder(sheet)}
      indent={"\t"}
      marks={@marks}
      value={edit @text}
      on.input={desk.set_sheets(desk.sheets.with_text(sheet, @text), control: sheet.name)}
      on.paste={hear_paste(event, sheet)}
      on.blur={desk.end_step()}
    />
    if not @ignored.is_empty() {
      <p class="ignored"><strong>"Ignored columns: "</strong>{@ignored.join(", ")}</p>
    }
    <Problems problems={@problems}/>
  </uploads.DropZone>
}

view Problems(problems: [Problem]) {
  if problems.is_empty() { return }
  <ul class="problems">
    for problem in problems.first_items(max_problems_shown) key problem.line {
      <li>
        <span><strong>"Line {problem.line}: "</strong>{problem.message}</span>
        <CorrectButton sheet={problem.sheet} line={problem.line}/>
      </li>
    }
    if problems.size > max_problems_shown {
      <li>"{problems.size - max_problems_shown} more after these."</li>
    }
  </ul>
}

fn marks_for(problems: [Problem], text: Str) -> List<Mark> {
  if problems.is_empty() { return [] }
  lines = text.lines()
  problems.map(problem => Mark { line: problem.line, start: 0, end: lines[problem.line - 1].size })
}

table placeholder(sheet: Sheet) -> Str {
  :dockets => "Collected,Route,Farm,Liters,Bottle\n2026-12-01 06:40,Coast,Ashgrove,2650,417"
  :samples => "Tested,Bottle,Fat,Protein,Note\n2026-12-01 14:05,417,4.12,3.38,\n2026-12-02,418,4.31,3.49,"
  :intake  => "Received,Route,Liters\n2026-12-01 08:30,Coast,8590"
}

// Lines go under the clerk's own, and replace the example's.
fn add_lines(sheet: Sheet, text: Str) {
  var sheets = desk.sheets
  if example.found_in(sheets).has(sheet) { sheets = example.removed_from(sheets, sheet) }
  desk.set_sheets(sheets.with_more(sheet, text))
}

fn hear_paste(event: TextEvent, sheet: Sheet) {
  if event.text.is_empty() { return }

  // A spreadsheet also copies a picture of its cells, which the drop zone would take for a file.
  event.stop_propagation()
  if event.text.trim().has('\n') and example.found_in(desk.sheets).has(sheet) {
    event.prevent_default()
    add_lines(sheet, event.text)
  }
}

action open_files(files: List<File>, sheet: Sheet) {
  queue if running

  for file in files {
    if Files.size(file) > max_file_bytes {
      toasts.show("{Files.name(file)} is over 5 MB. Open one month at a time.", kind: :error)
    } else if await Files.read_text(file) is some(text) {
      add_lines(sheet, text)
    } else {
      toasts.show(
        "{Files.name(file)} isn't UTF-8 text. Save it as “CSV UTF-8”, or paste its cells.",
        kind: :error,
      )
    }
  }
}
