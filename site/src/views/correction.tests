import test_tabs { css, open_tab, role }
import ../coop { go_to, open_stage, rows }
import ../pasting { ash, headed }

with test_tabs

// With its own 4.50 and 3.50 for 2,000 L, Ash has (12,000 + 3,900 + 9,000) / 6,000 = 4.15 of fat.
test "a corrected bottle number reaches the statement, and can be undone" {
  tab = open_stage(:statements)
  tab.click("Correct line 7 of Lab results")
  tab.type("Bottle", "15")
  tab.press("enter")
  expect rows(tab, ".farms")[0] == "Ash | 6,000 | 4.15 | 3.42 | 2 | 1 | 0"
  expect rows(tab, ".unmatched").size == 1
  tab.click("Undo")
  expect rows(tab, ".farms")[0] == "Ash | 6,000 | 3.95 | 3.35 | 1 | 2 | 0"
}

test "a correction that won't read isn't saved, and nor is one that's canceled" {
  tab = open_stage(:statements)
  tab.click("Correct line 7 of Lab results")
  tab.type("Fat", "four")
  tab.click("Save")
  expect tab.texts(css("dialog .alert")) == ["“four” isn't a fat percentage."]
  tab.click("Cancel")
  expect tab.is_disabled("Undo")
  tab.click("Correct line 7 of Lab results")
  expect tab.value("Fat") == "4.50"
}

test "a line that's left out stays in the sheet, marked" {
  tab = open_stage(:statements)
  tab.click("Correct line 7 of Lab results")
  tab.click("Leave this line out")
  expect rows(tab, ".unmatched").size == 1
  go_to(tab, :paste)
  expect tab.value("Lab results").ends_with("\n// 2027-03-03 15:00,51,4.50,3.50,")
}

test "a line with a cell too many can be put right" {
  tab = open_stage(:paste, pasted: coop.all.with_text(:intake, "2027-03-01,North,3,490"))
  tab.click("Correct line 1 of Factory intake")
  tab.type("Liters", "3,490")
  tab.type("Extra cell 1", "")
  tab.click("Save")
  expect tab.value("Factory intake") == "2027-03-01,North,\"3,490\""
  expect tab.count(css(".problems li")) == 0
}

test "a figure that a decimal comma has split can be put right, though the extra cell is blank" {
  tab = open_stage(
    :paste,
    pasted: coop.two_tanks.with_text(:samples, "2027-03-01 14:00,7,4.12,3,48,"),
  )
  tab.click("Correct line 1 of Lab results")
  tab.type("Protein", "3.48")
  tab.type("Note", "")
  tab.click("Save")
  expect tab.value("Lab results") == "2027-03-01 14:00,7,4.12,3.48,"
  go_to(tab, :statements)
  expect rows(tab, ".farms") == ["Ash | 1,800 | 4.12 | 3.48 | 1 | 1 | 0"]
}

test "a line that another tab has moved isn't overwritten" {
  (tab, other) = (open_stage(:statements), open_tab("/"))
  tab.click("Correct line 7 of Lab results")
  other.type("Lab results", "\n{coop.samples}")
  tab.click("Save")
  expect tab.has_text(css("dialog .alert"), "This line has changed since you opened it.")
  expect other.value("Lab results") == "\n{coop.samples}"
}

test "a test with no time is listed by its date, and still has no time once it's corrected" {
  tab = open_stage(
    :statements,
    pasted: headed(ash, samples: "2027-03-02,98,4.00,3.40,\n2027-03-02 00:00,99,5.00,3.80,"),
  )
  expect rows(tab, ".unmatched") == [
    "2 Mar 00:00 | 99 | 5.00 | 3.80 | No docket names this bottle. | Correct",
    "2 Mar | 98 | 4.00 | 3.40 | No docket names this bottle. | Correct",
  ]
  tab.click("Correct line 2 of Lab results")
  tab.type("Bottle", "7")
  tab.click("Save")
  expect rows(tab, ".farms") == ["Ash | 1,000 | 4.00 | 3.40 | 1 | 0 | 0"]
  go_to(tab, :paste)
  expect tab.value("Lab results").lines()[1] == "2027-03-02,7,4.00,3.40,"
}

test "a test on the day of its collection is matched once the clerk types its time" {
  tab = open_stage(:statements, pasted: headed(ash, samples: "2027-03-01,7,4.00,3.40,"))
  expect rows(tab, ".farms") == ["Ash | 1,000 |  |  | 0 | 0 | 1"]
  tab.click("Correct line 2 of Lab results")
  tab.type(role(:field, "Tested"), "2027-03-01 14:00")
  tab.click("Save")
  expect rows(tab, ".farms") == ["Ash | 1,000 | 4.00 | 3.40 | 1 | 0 | 0"]
}
