import random
import test_tabs { BrowserTab, css, role }
import ../coop { go_to, open_stage, rows }
import ../pasting { ash, headed }
import ../sheets { Sheets }

with test_tabs

test "each docket is listed once, as accepted or with why it isn't" {
  tab = open_stage(:check, pasted: coop.all.with_more(:dockets, "2027-03-21 07:00,South,Birch,0,"))
  expect rows(tab, ".set-aside") == [
    "6 | 2 Mar 06:00 | Ash | North | 1,000 | 3 | Repeats line 5 | Correct",
    "7 | 2 Mar 07:00 | Birch | North | 50,000 | 4 | Over 15,000 L | Correct",
    "10 | 21 Mar 07:00 | Birch | South | 0 |  | Has no liters | Correct",
  ]
  expect rows(tab, ".accepted").map(row => Text(row.cut(' ').0)) == ["2", "3", "4", "5", "8", "9"]
}

test "raising the limit accepts a large docket, until the rule is reset" {
  tab = open_stage(:check)
  tab.type("Largest collection, in liters", "50000")
  tab.press("enter")
  tab.reload()
  expect tab.texts(css(".strip-done"))[5] == "58,200.5 L"
  tab.click("Reset")
  expect tab.value("Largest collection, in liters") == "15000" and tab.is_disabled("Reset")
  expect tab.texts(css(".strip-done"))[5] == "8,200.5 L"
}

test "a limit that makes no sense isn't used" {
  tab = open_stage(:check)
  for typed in ["0", "lots", ""] {
    tab.type("Largest collection, in liters", typed)
    tab.press("tab")
    expect tab.texts(css(".strip-done"))[1] == "6 accepted" and tab.is_disabled("Undo")
  }
}

test "each limit's field turns down a number that's out of its own range, and says so" {
  (label, typed, usual) = each(
    ("Smallest collection, in liters", "-1", "20"),
    ("Largest collection, in liters", "0", "15000"),
  )
  tab = open_stage(:check)
  tab.type(label, typed)
  tab.press("tab")
  expect tab.screen().contains("{label}: This isn't valid.") and tab.value(label) == usual
}

test "with no dockets, the stage leads back to the sheets" {
  tab = open_stage(:check, pasted: Sheets {})
  tab.click("Go to the sheets")
  expect tab.is_visible("Paste the month's records")
}

fn numbered(dockets: Str) -> Sheets {
  Sheets { dockets: "Collected,Route,Farm no,Farm,Liters,Bottle\n{dockets}" }
}

test "a docket under another farm's number is doubtful, and doesn't rename that farm" {
  tab = open_stage(:statements, pasted: numbered("""
    2027-03-01 06:00,N,104,Kelly,900,1
    2027-03-02 06:00,N,104,Murphy,1000,2
    2027-03-03 06:00,N,104,MURPHY,1100,3
    """))
  expect rows(tab, ".farms") == ["Murphy (104) | 3,000 |  |  | 0 | 0 | 3"]
  expect tab.screen().contains("1 docket is doubtful")

  go_to(tab, :check)
  expect rows(tab, ".doubtful")
    == ["2 | 1 Mar 06:00 | Murphy (104) | N | 900 | 1 | Gives the name Kelly | Correct"]
  tab.click(css(".doubtful button", text: "Correct"))
  tab.type("Farm no", "140")
  tab.click("Save")
  expect tab.count(css(".doubtful")) == 0

  go_to(tab, :statements)
  expect rows(tab, ".farms")
    == ["Kelly (140) | 900 |  |  | 0 | 0 | 1", "Murphy (104) | 2,100 |  |  | 0 | 0 | 2"]
  expect not tab.screen().contains("doubtful")
}

test "a docket that's pasted with and without its farm's number is paid once" {
  (full, bare) = ("2027-03-01 06:00,N,17,O'Brien,1000,7", "2027-03-01 06:00,N,,O’Brien,1000,7")
  pasted = numbered(each("{full}\n{bare}", "{bare}\n{full}"))
  tab = open_stage(:statements, pasted: pasted.with_text(:samples, "2027-03-01 14:00,7,4.00,3.40,"))
  expect rows(tab, ".farms") == ["O'Brien (17) | 1,000 | 4.00 | 3.40 | 1 | 0 | 0"]
  go_to(tab, :check)
  expect rows(tab, ".set-aside")
    == ["3 | 1 Mar 06:00 | O'Brien (17) | N | 1,000 | 7 | Repeats line 2 | Correct"]
  expect tab.count(css(".doubtful")) == 0
}

test "a docket with no number stays apart, and is doubtful, if several farms have its name" {
  tab = open_stage(:statements, pasted: numbered("""
    2027-03-01 06:00,N,17,Murphy,1000,1
    2027-03-01 07:00,N,18,Murphy,900,2
    2027-03-01 08:00,N,,Murphy,800,3
    """))
  expect tab.texts(css(".farms .link")) == ["Murphy", "Murphy (17)", "Murphy (18)"]
  go_to(tab, :check)
  expect rows(tab, ".doubtful")
    == ["4 | 1 Mar 08:00 | Murphy | N | 800 | 3 | May be Murphy (17) or Murphy (18) | Correct"]
}

const small = Sheets {
  dockets: """
    Collected,Route,Farm,Liters,Bottle
    2027-03-01 06:00,N,Ash,1,240
    2027-03-02 06:00,N,Ash,19.99,2
    2027-03-03 06:00,N,Ash,20,3
    """,
}

test "a docket under the smallest collection is set aside, and its liters are accounted for" {
  tab = open_stage(:statements, pasted: small)
  expect rows(tab, ".farms") == ["Ash | 20 |  |  | 0 | 0 | 1"]
  expect tab.texts(css(".balance dt"))[2] == "Too small"
  expect tab.texts(css(".balance dd")) == ["40.99", "0", "20.99", "0", "0", "20"]
  go_to(tab, :check)
  expect rows(tab, ".set-aside") == [
    "2 | 1 Mar 06:00 | Ash | N | 1 | 240 | Too small: under 20 L | Correct",
    "3 | 2 Mar 06:00 | Ash | N | 19.99 | 2 | Too small: under 20 L | Correct",
  ]
}

test "a smallest collection of 0 turns that rule off, until it's reset" {
  tab = open_stage(:check, pasted: small)
  tab.type("Smallest collection, in liters", "0")
  tab.press("enter")
  tab.reload()
  expect tab.texts(css(".strip-done"))[5] == "40.99 L"
  tab.click("Reset")
  expect tab.value("Smallest collection, in liters") == "20"
  for typed in ["-1", "0.5", ""] {
    tab.type("Smallest collection, in liters", typed)
    tab.press("tab")
    expect tab.texts(css(".strip-done"))[5] == "20 L"
  }
}

test "rules that were saved with no smallest collection or longest visit open with 20 and 45" {
  tab = open_stage(:check, pasted: small)
  saved = `{"largest_collection":9000,"window_hours":30,"turnaround_hours":8,`
    + `"fat":{"low":25,"high":70},"protein":{"low":25,"high":50},"method":"latest",`
    + `"look_back_days":7,"result_count":3,"tolerance":5,"day_begins":0}`
  tab.store(:local, "dockets.rules", saved)
  tab.reload()
  expect tab.value("Smallest collection, in liters") == "20"
  expect tab.value("Longest visit") == "45"
  expect tab.value("Largest collection, in liters") == "9000"
  go_to(tab, :pair)
  expect tab.value("Tested within") == "30"
}

test "the longest visit decides whether two dockets may share a bottle, until it's reset" {
  tab = open_stage(:check, pasted: coop.two_tanks)
  tab.type("Longest visit", "10")
  expect tab.texts(css(".strip-done"))[2] == "1 matched"
  tab.type("Longest visit", "9")
  tab.reload()
  expect tab.is_visible("9 min") and tab.texts(css(".strip-done"))[2] == "0 matched"
  tab.click("Reset")
  expect tab.value("Longest visit") == "45" and tab.texts(css(".strip-done"))[2] == "1 matched"
}

const export = """
  Collected,Route,Farm,Liters,Bottle
  2027-03-01 06:00,N,Ash,1000,7
  2027-03-02 06:00,N,Ash,900,8
  2027-03-03 06:00,N,Ash,800,9
  """

fn open_export(tab: BrowserTab) {
  go_to(tab, :paste)
  tab.drop_files(css(".sheet-dockets"), ["export.csv"])
  go_to(tab, :check)
}

fn correct(tab: BrowserTab, within: Str, line: Int) {
  tab.click(css("{within} [aria-label='Correct line {line} of Dockets']"))
}

test "opening the dockets' file again doesn't undo corrections without a doubt" {
  set_time_limit(120s)
  tab = open_stage(:paste, pasted: Sheets { samples: "2027-03-02 14:00,8,4.00,3.40," })
  tab.add_file("export.csv", "text/csv", export.bytes)
  open_export(tab)
  correct(tab, ".accepted", 3)
  tab.type(role(:field, "Farm"), "Birch")
  tab.click("Save")
  correct(tab, ".accepted", 4)
  tab.click("Leave this line out")

  open_export(tab)
  expect rows(tab, ".set-aside")
    == ["6 | 1 Mar 06:00 | Ash | N | 1,000 | 7 | Repeats line 2 | Correct"]
  expect tab.texts(css(".strip-note"))[1] == "1 set aside, 3 doubtful"
  expect rows(tab, ".copies") == [
    "3 | 2 Mar 06:00 | Birch | N | 900 | 8 | Same as line 7, which is for Ash | Correct",
    "7 | 2 Mar 06:00 | Ash | N | 900 | 8 | Same as line 3, which is for Birch | Correct",
    "8 | 3 Mar 06:00 | Ash | N | 800 | 9 | Same as line 4, which is left out | Correct",
  ]
  go_to(tab, :statements)
  expect rows(tab, ".farms") == ["Ash | 2,700 |  |  | 0 | 0 | 3", "Birch | 900 |  |  | 0 | 0 | 1"]
  expect tab.screen().contains("3 dockets are doubtful")

  go_to(tab, :check)
  for line in [7, 8] {
    correct(tab, ".copies", line)
    tab.click("Leave this line out")
  }

  go_to(tab, :statements)
  expect not tab.screen().contains("doubtful")
  expect rows(tab, ".farms")
    == ["Ash | 1,000 |  |  | 0 | 0 | 1", "Birch | 900 | 4.00 | 3.40 | 1 | 0 | 0"]
}

// A corrected time is left out, since the page may not notice that.
type Correction = nothing | farm | liters | bottle | left_out

test "whatever was corrected, a file that's opened again pays no more without a doubt" {
  set_time_limit(120s)
  var rng = random.new(each(0..6))
  separator = [",", ";", "\t"][rng.below(3)]
  var corrected = "", exported = "", expected = List<Int>()
  days = 8
  for day in 1..=days {
    var cells: List<Text> = ["2027-03-0{day} 06:00", "N", "Ash", "900", ""]
    if rng.chance(0.5) { cells[4] = "7" }
    exported.add("{cells.join(separator)}\n")
    correction = Correction.all[rng.below(Correction.all.size)]
    match correction {
      :nothing => {}
      :farm => cells[2] = "Birch"
      :liters => cells[3] = "950"
      :bottle => cells[4] = "8"
      :left_out => corrected.add("// ")
    }

    corrected.add("{cells.join(separator)}\n")
    if correction != :nothing { expected.push(days + day) }
    if correction is not (:nothing | :left_out) { expected.push(day) }
  }

  tab = open_stage(:check, pasted: Sheets { dockets: corrected + exported })
  for line in 1..=2 * days {
    button = "[aria-label='Correct line {line} of Dockets']"
    expect tab.count(css(".card:not(.accepted, .set-aside) {button}"))
      == (if expected.has(line) { 1 } else { 0 })
  }

  expect tab.texts(css(".strip-note"))[1].ends_with("{expected.size} doubtful")
}

test "a docket that's the same as two other lines names both, and counts once" {
  tab = open_stage(:check, pasted: Sheets {
    dockets: "// {ash}\n{ash}\n{ash.replace("Ash", "Birch")}\n2027-03-01 06:10,N,Ash,800,8",
  })

  expect tab.texts(css(".copies td.wrap")) == [
    "Same as line 3, which is for Birch, and line 1, which is left out",
    "Same as line 2, which is for Ash",
  ]
  expect tab.texts(css(".strip-note"))[1] == "3 doubtful"
}

test "a line whose farm or liters won't read is counted, and is set aside with no liters" {
  birch = "2027-03-03 06:00,N,Birch,9oo,9"
  tab = open_stage(:check, pasted: headed("{ash}\n2027-03-02 06:00,N,,900,8\n{birch}\n{birch}"))
  expect tab.texts(css(".strip-done"))[..2] == ["4 records", "1 accepted"]
  expect tab.texts(css(".strip-note"))[..2] == ["3 unreadable", "3 set aside"]
  expect rows(tab, ".set-aside") == [
    "3 | 2 Mar 06:00 | No farm | N | 0 | 8 | Has no liters | Correct",
    "4 | 3 Mar 06:00 | Birch | N | 0 | 9 | Has no liters | Correct",
    "5 | 3 Mar 06:00 | Birch | N | 0 | 9 | Repeats line 4 | Correct",
  ]

  go_to(tab, :paste)
  expect tab.texts(css(".sheet-dockets .count")) == ["4 dockets"]
  expect tab.texts(css(".overview text"))[..2] == ["4 pasted dockets", "3 set aside"]
}

test "such a line is still listed if it has no bottle, or is all that was pasted" {
  tab = open_stage(:check, pasted: headed("2027-03-01 05:00,N,Birch,9oo,"))
  expect rows(tab, ".set-aside") == ["2 | 1 Mar 05:00 | Birch | N | 0 |  | Has no liters | Correct"]
}

test "a line whose liters won't read has a say in its farm's heading, until it's left out" {
  tab = open_stage(:statements, pasted: numbered("""
    2027-03-01 06:00,N,104,Kelly,9oo,1
    2027-03-02 06:00,N,104,Murphy,1000,2
    """))
  expect tab.texts(css(".farms .link")) == ["Kelly (104)"]
  expect tab.is_visible("1 docket is doubtful, and may be on the wrong statement. See Check.")

  go_to(tab, :check)
  expect rows(tab, ".doubtful")
    == ["3 | 2 Mar 06:00 | Kelly (104) | N | 1,000 | 2 | Gives the name Murphy | Correct"]
  correct(tab, ".set-aside", 2)
  tab.click("Leave this line out")

  go_to(tab, :statements)
  expect tab.texts(css(".farms .link")) == ["Murphy (104)"]
  expect not tab.screen().contains("doubtful")
}

test "a docket is in each list of doubts that applies to it, and counts once" {
  tab = open_stage(:check, pasted: numbered("""
    2027-02-28 06:00,N,104,Murphy,700,6
    2027-03-01 06:00,N,104,Kelly,1000,7
    2027-03-01 06:10,N,104,Murphy,800,8
    2027-03-01 06:00,N,17,Ash,1000,7
    """))
  expect tab.texts(css(".doubtful td:first-child")) == ["3"]
  expect tab.texts(css(".copies td:first-child")) == ["3", "5"]
  expect tab.texts(css(".crowded li span"))
    == ["Line 3: 1,000 L at 06:00, N, bottle 7", "Line 4: 800 L at 06:10, N, bottle 8"]

  go_to(tab, :statements)
  expect tab.is_visible(
    "3 dockets are doubtful, and may be paid twice or on the wrong statement. See Check."
  )
}

test "dockets that are only the same as another line may be paid twice" {
  tab = open_stage(:statements, pasted: headed("{ash}\n{ash.replace("Ash", "Birch")}"))
  expect tab.is_visible("2 dockets are doubtful, and may be paid twice. See Check.")
}
