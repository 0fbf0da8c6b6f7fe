import test_tabs { css }
import ../coop { go_to, open_stage }

with test_tabs

test "each stage says what it did" {
  tab = open_stage(:statements)
  expect tab.texts(css(".strip-done"))
    == ["18 records", "6 accepted", "4 matched", "2 borrowed", "2 agreed", "8,200.5 L"]
  expect tab.texts(css(".strip-note")) == [
    "none unreadable", "2 set aside", "2 unmatched", "1 untested", "3 in question",
    "on 3 statements",
  ]
}

test "Back and a reload keep to the stage" {
  tab = open_stage(:statements)
  go_to(tab, :paste)
  expect tab.is_visible("Paste the month's records")
  tab.back()
  tab.reload()
  expect tab.is_visible("Statements for March 2027")
}
