import test_tabs { css, open_tab }
import ./coop { open_coop, open_empty }

with test_tabs

test "a first visit shows the example, and it stays cleared once it's cleared" {
  tab = open_tab("/")
  expect tab.texts(css(".count")) == ["375 dockets", "369 samples", "101 loads"]
  tab.click("Clear the example")
  tab.reload()
  expect tab.texts(css(".count")) == ["0 dockets", "0 samples", "0 loads"]
  expect not tab.is_visible("Clear the example")
}

test "clearing what's left of the example keeps the clerk's own sheet" {
  tab = open_tab("/")
  tab.type("Dockets", coop.dockets)
  expect tab.is_visible("Made-up records are still in: Lab results, Factory intake.")
  tab.click("Clear the example")
  expect tab.texts(css(".count")) == ["8 dockets", "0 samples", "0 loads"]
}

test "what's pasted is still there after a reload" {
  tab = open_coop()
  tab.reload()
  expect tab.value("Lab results") == coop.samples
  expect tab.texts(css(".count")) == ["8 dockets", "6 samples", "4 loads"]
}

test "loading the example over real work can be undone and redone" {
  tab = open_coop()
  tab.click("Load the example")
  tab.click("Undo")
  expect tab.value("Dockets") == coop.dockets
  tab.click("Redo")
  expect tab.value("Dockets").starts_with("// Example records") and tab.is_disabled("Redo")
}

test "typing in one box is one step to undo" {
  tab = open_coop()
  tab.type("Dockets", "a")
  tab.type("Dockets", "ab")
  tab.click("Undo")
  expect tab.value("Dockets") == coop.dockets and tab.value("Factory intake") == coop.intake
}

test "two tabs share the sheets, and neither can undo the other's work" {
  (first, second) = (open_empty(), open_tab("/"))
  first.type("Dockets", coop.dockets)
  second.type("Lab results", coop.samples)
  expect first.value("Lab results") == coop.samples and second.value("Dockets") == coop.dockets
  expect first.is_disabled("Undo")
}

test "the page goes on working when the browser can't save" {
  tab = open_empty()
  tab.set_storage_full(true)
  tab.type("Dockets", coop.dockets)
  expect tab.texts(css(".count"))[0] == "8 dockets"
  expect tab.screen().contains("saved")
}
