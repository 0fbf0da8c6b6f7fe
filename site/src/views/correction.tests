import test_tabs { css, open_tab, role }
import ../coop { go_to, open_stage, rows }

with test_tabs

// With its own 4.50 and 3.50 for 2,000 L, Ash has (12,000 + 3,900 + 9,000) / 6,000 = 4.15 of fat.
test "a corrected bottle number reaches the statement, and can be undone" {
  tab = open_stage(:statements)
  tab.click("Correct line 7 of Lab results")
  tab.type("Bottle", "15")
  tab.press("enter")
  expect rows(tab, ".farms")[0] == "Ash | 6,000 | 4.15 | 3.42 | 2 | 1 | 0"
  expect rows(tab, ".unmatched").size == 1
  tab.click("Undo")
  expect rows(tab, ".farms")[0] == "Ash | 6,000 | 3.95 | 3.35 | 1 | 2 | 0"
}

test "a correction that won't read isn't saved, and nor is one that's canceled" {
  tab = open_stage(:statements)
  tab.click("Correct line 7 of Lab results")
  tab.type("Fat", "four")
  tab.click("Save")
  expect tab.texts(css("dialog .alert")) == ["“four” isn't a fat percentage."]
  tab.click("Cancel")
  expect tab.is_disabled("Undo")
  tab.click("Correct line 7 of Lab results")
  expect tab.value("Fat") == "4.50"
}

test "a line that's left out stays in the sheet, marked" {
  tab = open_stage(:statements)
  tab.click("Correct line 7 of Lab results")
  tab.click("Leave this line out")
  expect rows(tab, ".unmatched").size == 1
  go_to(tab, :paste)
  expect tab.value("Lab results").ends_with("\n// 2027-03-03 15:00,51,4.50,3.50,")
}

test "a line with a cell too many can be put right" {
  tab = open_stage(:paste, pasted: coop.all.with_text(:intake, "2027-03-01,North,3,490"))
  tab.click("Correct line 1 of Factory intake")
  tab.type("Liters", "3,490")
  tab.type("Extra cell 1", "")
  tab.click("Save")
  expect tab.value("Factory intake") == "2027-03-01,North,\"3,490\""
  expect tab.count(css(".problems li")) == 0
}

test "a figure that a decimal comma has split can be put right, though the extra cell is blank" {
  tab = open_stage(
    :paste,
    pasted: coop.two_tanks.with_text(:samples, "2027-03-01 14:00,7,4.12,3,48,"),
  )
  tab.click("Correct line 1 of Lab results")
  tab.type("Protein", "3.48")
  tab.type("Note", "")
  tab.click("Save")
  expect tab.value("Lab results") == "2027-03-01 14:00,7,4.12,3.48,"
  go_to(tab, :statements)
  expect rows(tab, ".farms") == ["Ash | 1,800 | 4.12 | 3.48 | 1 | 1 | 0"]
}

test "a line that another tab has moved isn't overwritten" {
  (tab, other) = (open_stage(:statements), open_tab("/"))
  tab.click("Correct line 7 of Lab results")
  other.type("Lab results", "\n{coop.samples}")
  tab.click("Save")
  expect tab.has_text(css("dialog .alert"), "This line has changed since you opened it.")
  expect other.value("Lab results") == "\n{coop.samples}"
}
