import test_tabs { css }
import ../coop { go_to, open_stage, rows }
import ../pasting { ash, headed, numbered }
import ../sheets { Sheets }

with test_tabs

test "each docket is listed once, as accepted or with why it isn't" {
  tab = open_stage(:check, pasted: coop.all.with_more(:dockets, "2027-03-21 07:00,South,Birch,0,"))
  expect rows(tab, ".set-aside") == [
    "6 | 2 Mar 06:00 | Ash | North | 1,000 | 3 | Repeats line 5 | Correct",
    "7 | 2 Mar 07:00 | Birch | North | 50,000 | 4 | Over 15,000 L | Correct",
    "10 | 21 Mar 07:00 | Birch | South | 0 |  | Has no liters | Correct",
  ]
  expect rows(tab, ".accepted").map(row => Text(row.cut(' ').0)) == ["2", "3", "4", "5", "8", "9"]
}

test "raising the limit accepts a large docket, until the rule is reset" {
  tab = open_stage(:check)
  tab.type("Largest collection, in liters", "50000")
  tab.press("enter")
  tab.reload()
  expect tab.texts(css(".strip-done"))[5] == "58,200.5 L"
  tab.click("Reset")
  expect tab.value("Largest collection, in liters") == "15000" and tab.is_disabled("Reset")
  expect tab.texts(css(".strip-done"))[5] == "8,200.5 L"
}

test "a limit that makes no sense isn't used" {
  tab = open_stage(:check)
  for typed in ["0", "lots", ""] {
    tab.type("Largest collection, in liters", typed)
    tab.press("tab")
    expect tab.texts(css(".strip-done"))[1] == "6 accepted" and tab.is_disabled("Undo")
  }
}

test "each limit's field turns down a number that's out of its own range, and says so" {
  (label, typed, usual) = each(
    ("Smallest collection, in liters", "-1", "20"),
    ("Largest collection, in liters", "0", "15000"),
  )
  tab = open_stage(:check)
  tab.type(label, typed)
  tab.press("tab")
  expect tab.screen().contains("{label}: This isn't valid.") and tab.value(label) == usual
}

test "with no dockets, the stage leads back to the sheets" {
  tab = open_stage(:check, pasted: Sheets {})
  tab.click("Go to the sheets")
  expect tab.is_visible("Paste the month's records")
}

test "a docket that's pasted with and without its farm's number is paid once" {
  (full, bare) = ("2027-03-01 06:00,N,17,O'Brien,1000,7", "2027-03-01 06:00,N,,O’Brien,1000,7")
  pasted = numbered(each("{full}\n{bare}", "{bare}\n{full}"))
  tab = open_stage(:statements, pasted: pasted.with_text(:samples, "2027-03-01 14:00,7,4.00,3.40,"))
  expect rows(tab, ".farms") == ["O'Brien (17) | 1,000 | 4.00 | 3.40 | 1 | 0 | 0"]
  go_to(tab, :check)
  expect rows(tab, ".set-aside")
    == ["3 | 1 Mar 06:00 | O'Brien (17) | N | 1,000 | 7 | Repeats line 2 | Correct"]
  expect tab.count(css(".doubtful")) == 0
}

const small = Sheets {
  dockets: """
    Collected,Route,Farm,Liters,Bottle
    2027-03-01 06:00,N,Ash,1,240
    2027-03-02 06:00,N,Ash,19.99,2
    2027-03-03 06:00,N,Ash,20,3
    """,
}

test "a docket under the smallest collection is set aside, and its liters are accounted for" {
  tab = open_stage(:statements, pasted: small)
  expect rows(tab, ".farms") == ["Ash | 20 |  |  | 0 | 0 | 1"]
  expect tab.texts(css(".balance dt"))[2] == "Too small"
  expect tab.texts(css(".balance dd")) == ["40.99", "0", "20.99", "0", "0", "20"]
  go_to(tab, :check)
  expect rows(tab, ".set-aside") == [
    "2 | 1 Mar 06:00 | Ash | N | 1 | 240 | Too small: under 20 L | Correct",
    "3 | 2 Mar 06:00 | Ash | N | 19.99 | 2 | Too small: under 20 L | Correct",
  ]
}

test "a smallest collection of 0 turns that rule off, until it's reset" {
  tab = open_stage(:check, pasted: small)
  tab.type("Smallest collection, in liters", "0")
  tab.press("enter")
  tab.reload()
  expect tab.texts(css(".strip-done"))[5] == "40.99 L"
  tab.click("Reset")
  expect tab.value("Smallest collection, in liters") == "20"
  for typed in ["-1", "0.5", ""] {
    tab.type("Smallest collection, in liters", typed)
    tab.press("tab")
    expect tab.texts(css(".strip-done"))[5] == "20 L"
  }
}

test "rules that were saved with no smallest collection or longest visit open with 20 and 45" {
  tab = open_stage(:check, pasted: small)
  saved = `{"largest_collection":9000,"window_hours":30,"turnaround_hours":8,`
    + `"fat":{"low":25,"high":70},"protein":{"low":25,"high":50},"method":"latest",`
    + `"look_back_days":7,"result_count":3,"tolerance":5,"day_begins":0}`
  tab.store(:local, "dockets.rules", saved)
  tab.reload()
  expect tab.value("Smallest collection, in liters") == "20"
  expect tab.value("Longest visit") == "45"
  expect tab.value("Largest collection, in liters") == "9000"
  go_to(tab, :pair)
  expect tab.value("Tested within") == "30"
}

test "the longest visit decides whether two dockets may share a bottle, until it's reset" {
  tab = open_stage(:check, pasted: coop.two_tanks)
  tab.type("Longest visit", "10")
  expect tab.texts(css(".strip-done"))[2] == "1 matched"
  tab.type("Longest visit", "9")
  tab.reload()
  expect tab.is_visible("9 min") and tab.texts(css(".strip-done"))[2] == "0 matched"
  tab.click("Reset")
  expect tab.value("Longest visit") == "45" and tab.texts(css(".strip-done"))[2] == "1 matched"
}

test "a line whose farm or liters won't read is counted, and is set aside with no liters" {
  birch = "2027-03-03 06:00,N,Birch,9oo,9"
  tab = open_stage(:check, pasted: headed("{ash}\n2027-03-02 06:00,N,,900,8\n{birch}\n{birch}"))
  expect tab.texts(css(".strip-done"))[..2] == ["4 records", "1 accepted"]
  expect tab.texts(css(".strip-note"))[..2] == ["3 unreadable", "3 set aside"]
  expect rows(tab, ".set-aside") == [
    "3 | 2 Mar 06:00 | No farm | N | 0 | 8 | Has no liters | Correct",
    "4 | 3 Mar 06:00 | Birch | N | 0 | 9 | Has no liters | Correct",
    "5 | 3 Mar 06:00 | Birch | N | 0 | 9 | Repeats line 4 | Correct",
  ]

  go_to(tab, :paste)
  expect tab.texts(css(".sheet-dockets .count")) == ["4 dockets"]
  expect tab.texts(css(".overview text"))[..2] == ["4 pasted dockets", "3 set aside"]
}

test "such a line is still listed if it has no bottle, or is all that was pasted" {
  tab = open_stage(:check, pasted: headed("2027-03-01 05:00,N,Birch,9oo,"))
  expect rows(tab, ".set-aside") == ["2 | 1 Mar 05:00 | Birch | N | 0 |  | Has no liters | Correct"]
}
