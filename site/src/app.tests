import test_tabs { css, open_tab }
import ./coop { open_coop, open_empty }
import ./navigation { Stage }
import ./reading/columns { Sheet }
import ./sheets { Sheets }

with test_tabs

test "a first visit shows the example, and it stays cleared once it's cleared" {
  set_time_limit(120s)
  tab = open_tab("/")
  expect tab.texts(css(".count")) == ["375 dockets", "369 samples", "101 loads"]
  tab.click("Clear the example")
  tab.reload()
  expect tab.texts(css(".count")) == ["0 dockets", "0 samples", "0 loads"]
  expect not tab.is_visible("Clear the example")
}

test "clearing what's left of the example keeps the clerk's own sheet" {
  set_time_limit(120s)
  tab = open_tab("/")
  tab.type("Dockets", coop.dockets)
  expect tab.is_visible("Made-up records are still in: Lab results, Factory intake.")
  tab.click("Clear the example")
  expect tab.texts(css(".count")) == ["8 dockets", "0 samples", "0 loads"]
}

test "what's pasted is still there after a reload" {
  set_time_limit(120s)
  tab = open_coop()
  tab.reload()
  expect tab.value("Lab results") == coop.samples
  expect tab.texts(css(".count")) == ["8 dockets", "6 samples", "4 loads"]
}

test "loading the example over real work can be undone and redone" {
  set_time_limit(120s)
  tab = open_coop()
  tab.click("Load the example")
  tab.click("Replace them")
  tab.click("Undo")
  expect tab.value("Dockets") == coop.dockets
  tab.click("Redo")
  expect tab.value("Dockets").starts_with("// Example records") and tab.is_disabled("Redo")
}

test "typing in one box is one step to undo" {
  set_time_limit(120s)
  tab = open_coop()
  tab.type("Dockets", "a")
  tab.type("Dockets", "ab")
  tab.click("Undo")
  expect tab.value("Dockets") == coop.dockets and tab.value("Factory intake") == coop.intake
}

test "two tabs share the sheets, and neither can undo the other's work" {
  set_time_limit(120s)
  (first, second) = (open_empty(), open_tab("/"))
  first.type("Dockets", coop.dockets)
  second.type("Lab results", coop.samples)
  expect first.value("Lab results") == coop.samples and second.value("Dockets") == coop.dockets
  expect first.is_disabled("Undo")
}

test "the page goes on working when the browser can't save" {
  set_time_limit(120s)
  tab = open_empty()
  tab.set_storage_full(true)
  tab.type("Dockets", coop.dockets)
  expect tab.texts(css(".count"))[0] == "8 dockets"
  expect tab.screen().contains("saved")
}

test "every stage fits a phone" {
  set_time_limit(120s)
  stage = each(Stage.all)
  tab = open_tab("/?stage={stage.name}")
  tab.resize(390, 800)
  expect tab.texts(css("[aria-selected=true] .strip-title")) == ["{Int(stage) + 1}{stage.title}"]
  expect not tab.overflows_horizontally(css("html"))
}

test "no run of clicks and keys makes a stage panic" {
  set_time_limit(120s)
  coop.open_stage(each(Stage.all)).run_random_steps(30)
}

test "one click on Load the example doesn't lose the clerk's month" {
  set_time_limit(120s)
  tab = coop.open_stage(:paste)
  tab.click("Load the example")
  tab.reload()
  expect tab.value("Dockets") == coop.dockets
}

test "the example asks before it replaces anything of the clerk's, in any box" {
  set_time_limit(120s)
  (sheet, beside) = (each(Sheet.all), each("", "// Example records\n"))
  text = "{beside}{coop.all.text(sheet).lines()[1]}"
  tab = coop.open_stage(:paste, pasted: Sheets {}.with_text(sheet, text))
  tab.click("Load the example")
  expect tab.value(sheet.title) == text
  tab.click("Cancel")
  expect tab.value(sheet.title) == text and tab.is_disabled("Undo")
}
