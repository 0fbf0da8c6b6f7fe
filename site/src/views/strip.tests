import test_tabs { css }
import ../coop { go_to, open_stage }

with test_tabs

test "each stage says what it did" {
  tab = open_stage(:statements)
  expect tab.texts(css(".strip-done"))
    == ["18 records", "6 accepted", "4 matched", "2 borrowed", "2 agreed", "8,200.5 L"]
  expect tab.texts(css(".strip-note")) == [
    "none unreadable", "2 set aside", "2 unmatched", "1 untested", "3 in question",
    "on 3 statements",
  ]
}

test "Back and a reload keep to the stage" {
  tab = open_stage(:statements)
  go_to(tab, :paste)
  expect tab.is_visible("Paste the month's records")
  tab.back()
  tab.reload()
  expect tab.is_visible("Statements for March 2027")
}

test "Check's step and Statements count a visit's doubtful dockets, until the farm has the tanks" {
  tab = open_stage(:check, pasted: coop.two_tanks)
  tab.type("Tanks at Ash on 1 Mar 06:00", "2")
  go_to(tab, :statements)
  expect tab.texts(css(".strip-note"))[1] == "none set aside"
    and not tab.screen().contains("doubtful")
  tab.click("Undo")
  expect tab.texts(css(".strip-note"))[1] == "2 doubtful"
  expect tab.is_visible("2 dockets are doubtful, and may be paid twice. See Check.")
}

test "on a phone, Check's step has room for both of its counts" {
  tab = open_stage(:check, pasted: coop.two_tanks.with_more(:dockets, "2027-03-02 06:00,N,Ash,0,"))
  tab.resize(390, 800)
  expect tab.texts(css(".strip-note"))[1] == "1 set aside, 2 doubtful"
  expect not tab.overflows_horizontally(css(".strip [aria-selected=true]"))
}
