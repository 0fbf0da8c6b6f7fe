import icons { Icon }
import site
import widgets/dialog
import widgets/tabs
import widgets/toasts
import widgets/tooltips
import ./desk
import ./example
import ./navigation
import ./views/check { CheckStage }
import ./views/compare { CompareStage }
import ./views/correction { CorrectionDialog }
import ./views/fill { FillStage }
import ./views/pair { PairStage }
import ./views/paste { PasteStage }
import ./views/statements { StatementsStage }
import ./views/strip { StageStrip }

const config = site.Config { base: "./" }

view Page() {
  <div class="page">
    <header class="masthead">
      <h1><Icon name={icons.milk}/>"Milk Dockets " <em>"meet"</em> " Samples"</h1>
      <p>"From tanker records and lab results to each farm's monthly liters, fat and protein."</p>
      <button class="ghost" disabled={not desk.can_undo} on.click={desk.undo()}>
        <Icon name={icons.undo_2}/>"Undo"
      </button>
      <button class="ghost" disabled={not desk.can_redo} on.click={desk.redo()}>
        <Icon name={icons.redo_2}/>"Redo"
      </button>
    </header>
    <main>
      <ExampleNotice/>
      <StageStrip/>
      <tabs.Panel id="stages" class="stage">
        match navigation.stage {
          :paste => <PasteStage/>
          :check => <CheckStage/>
          :pair => <PairStage/>
          :fill => <FillStage/>
          :compare => <CompareStage/>
          :statements => <StatementsStage/>
        }
      </tabs.Panel>
    </main>
  </div>
  <CorrectionDialog/>
  <dialog.ConfirmDialog/>
  <toasts.ToastList/>
  <tooltips.Tooltips delay={100ms}/>
}

// This stays up for as long as any made-up record could reach a statement.
view ExampleNotice() {
  live left = example.found_in(desk.sheets)

  fn clear() {
    var sheets = desk.sheets
    for sheet in @left { sheets = example.removed_from(sheets, sheet) }
    desk.set_sheets(sheets)
  }

  if @left.is_empty() { return }
  <aside class="example-notice" aria-label="Example">
    <p>
      if @left.size == 3 {
        "This is a made-up co-op's December. Follow its milk through the stages, or start on your own."
      } else {
        "Made-up records are still in: {@left.map(sheet => Text(sheet.title)).join(", ")}."
      }
    </p>
    <button class="small" on.click={clear()}>"Clear the example"</button>
  </aside>
}
