import test_tabs { css }
import ../coop { go_to, open_stage, rows }
import ../pasting { ash, headed }
import ../sheets { Sheets }

with test_tabs

fn reasons(tab: test_tabs.BrowserTab) -> List<Text> { tab.texts(css(".unmatched td.wrap")) }

test "a narrower window leaves late samples unmatched, and a drag is one step to undo" {
  tab = open_stage(:pair)
  tab.type("Tested within", "9")
  expect tab.texts(css(".strip-done"))[2] == "4 matched"
  tab.type("Tested within", "8")
  expect tab.texts(css(".strip-done"))[2] == "0 matched"
  expect reasons(tab)[2] == "Tested 8 h 10 min after it was last filled, at Birch (1 Mar 07:00)."
  tab.click("Undo")
  expect tab.value("Tested within") == "48" and tab.is_disabled("Undo")
}

test "a bottle that comes round too soon is matched once the turnaround is shortened" {
  tab = open_stage(
    :pair,
    pasted: coop.all.with_more(:dockets, "2027-03-01 09:00,South,Cedar,800,2"),
  )
  expect reasons(tab)[0] == "Two dockets name it: Ash (1 Mar 06:00) and Cedar (1 Mar 09:00)."
  tab.type("Bottle turnaround", "3")
  expect reasons(tab).size == 2
  tab.click("Reset")
  expect reasons(tab).size == 3
}

test "a test before any filling, and a second test, are explained" {
  more = "2027-02-28 05:59,1,4,3,\n2027-02-28 16:00,1,4,3,"
  expect reasons(open_stage(:pair, pasted: coop.all.with_more(:samples, more)))[..2] == [
    "Every docket for this bottle is later than the test.",
    "The milk from Ash (28 Feb 06:00) had already been tested.",
  ]
}

test "coming back to a slider begins a new step to undo" {
  tab = open_stage(:pair)
  tab.type("Tested within", "24")
  tab.focus("Find a bottle")
  tab.type("Tested within", "12")
  tab.click("Undo")
  expect tab.value("Tested within") == "24"
}

const early_sample = "2027-03-01 14:00,7,4.00,3.40,"
const late_sample = "2027-03-02 14:00,7,5.50,3.90,"

fn open_statements(dockets: Str, samples: Str) -> test_tabs.BrowserTab {
  open_stage(:statements, pasted: headed(dockets, samples: samples))
}

test "Ash doesn't get Birch's result when Birch's line is left out or won't read" {
  birch = each(
    "// 2027-03-02 06:00,N,Birch,900,7",
    "2027-03-02 06:00,N,Birch,1,240,7",
    "2027-03-02 06:00,N,Birch,9oo,7",
  )
  why = "Line 3 of the dockets (2 Mar 06:00) holds this bottle, but is left out or won't read."

  tab = open_statements("{ash}\n{birch}", late_sample)
  expect rows(tab, ".farms") == ["Ash | 1,000 |  |  | 0 | 0 | 1"]
  expect reasons(tab) == [why]
  expect tab.screen().contains("1 pasted line couldn't be read") != birch.starts_with("//")

  both = open_statements("{ash}\n{birch}", "{late_sample}\n{early_sample}")
  expect rows(both, ".farms") == ["Ash | 1,000 | 4.00 | 3.40 | 1 | 0 | 0"]
  expect rows(both, ".unmatched") == ["2 Mar 14:00 | 7 | 5.50 | 3.90 | {why} | Correct"]
}

test "a line whose time won't read stops every sample of its bottle, even once it's left out" {
  birch = "{each("", "// ")}2027-03-02 dawn,N,Birch,900,7"
  tab = open_statements("{ash}\n{birch}", "{late_sample}\n{early_sample}")
  why = "Line 3 of the dockets holds this bottle, and its time won't read. Correct it or delete it."
  expect rows(tab, ".farms") == ["Ash | 1,000 |  |  | 0 | 0 | 1"]
  expect reasons(tab) == [why, why]
  expect tab.screen().contains("1 pasted line couldn't be read") != birch.starts_with("//")
}

test "a docket that's typed again isn't contested by the line that it replaces" {
  replaced = each("// {ash}", "2027-03-01 06:00,N,Ash,1,100,7", "2027-03-01 06:00,N,Ash,11oo,7")
  again = "2027-03-01 06:00,N,Ash,1100,7"
  tab = open_statements(each("{replaced}\n{again}", "{again}\n{replaced}"), early_sample)
  expect rows(tab, ".farms") == ["Ash | 1,100 | 4.00 | 3.40 | 1 | 0 | 0"]
  expect tab.is_visible("There are no unmatched samples.")
}

test "a test with no time is listed by its date, and still has no time once it's corrected" {
  tab = open_statements(ash, "2027-03-02,98,4.00,3.40,\n2027-03-02 00:00,99,5.00,3.80,")
  expect rows(tab, ".unmatched") == [
    "2 Mar 00:00 | 99 | 5.00 | 3.80 | No docket names this bottle. | Correct",
    "2 Mar | 98 | 4.00 | 3.40 | No docket names this bottle. | Correct",
  ]
  tab.click("Correct line 2 of Lab results")
  tab.type("Bottle", "7")
  tab.click("Save")
  expect rows(tab, ".farms") == ["Ash | 1,000 | 4.00 | 3.40 | 1 | 0 | 0"]
  go_to(tab, :paste)
  expect tab.value("Lab results").lines()[1] == "2027-03-02,7,4.00,3.40,"
}

test "a test on the day of its collection is matched once the clerk types its time" {
  tab = open_statements(ash, "2027-03-01,7,4.00,3.40,")
  expect rows(tab, ".farms") == ["Ash | 1,000 |  |  | 0 | 0 | 1"]
  tab.click("Correct line 2 of Lab results")
  tab.type(test_tabs.role(:field, "Tested"), "2027-03-01 14:00")
  tab.click("Save")
  expect rows(tab, ".farms") == ["Ash | 1,000 | 4.00 | 3.40 | 1 | 0 | 0"]
}

test "a search doesn't find a test by the time that it's only sorted at" {
  tab = open_statements(ash, "2027-03-02,98,4.00,3.40,\n".repeat(26))
  tab.type(css(".unmatched input"), "23:59")
  test_tabs.wait(1s)
  expect reasons(tab).is_empty()
}

test "a line with a semicolon or a stray tab holds its bottle, even once it's left out" {
  set_time_limit(120s)
  birch = "2027-03-02 06:00,N,Birch,900,7"
  dockets = each(
    "Collected,Route,Farm,Liters,Bottle,Note\n{ash},\n{birch},late; gate shut, dog loose",
    "Collected,Route,Farm,Liters,Bottle\n{ash}\n{birch}\t",
  )
  tab = open_stage(:paste, pasted: Sheets { dockets, samples: "2027-03-02 14:00,7,5.00,3.80," })
  expect tab.texts(css(".problems strong")) == ["Line 3:"]
  for is_left_out in [false, true] {
    if is_left_out {
      go_to(tab, :paste)
      tab.click("Correct line 3 of Dockets")
      tab.click("Leave this line out")
    }

    go_to(tab, :statements)
    expect rows(tab, ".farms") == ["Ash | 1,000 |  |  | 0 | 0 | 1"]
    expect reasons(tab)
      == ["Line 3 of the dockets (2 Mar 06:00) holds this bottle, but is left out or won't read."]
  }
}
