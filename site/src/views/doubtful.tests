import random
import test_tabs { BrowserTab, css, role }
import ../coop { go_to, open_stage, rows }
import ../pasting { ash, headed, numbered }
import ../sheets { Sheets }

with test_tabs

fn correct(tab: BrowserTab, within: Str, line: Int) {
  tab.click(css("{within} [aria-label='Correct line {line} of Dockets']"))
}

test "a docket under another farm's number is doubtful, and doesn't rename that farm" {
  tab = open_stage(:statements, pasted: numbered("""
    2027-03-01 06:00,N,104,Kelly,900,1
    2027-03-02 06:00,N,104,Murphy,1000,2
    2027-03-03 06:00,N,104,MURPHY,1100,3
    """))
  expect rows(tab, ".farms") == ["Murphy (104) | 3,000 |  |  | 0 | 0 | 3"]
  expect tab.screen().contains("1 docket is doubtful")

  go_to(tab, :check)
  expect rows(tab, ".doubtful")
    == ["2 | 1 Mar 06:00 | Murphy (104) | N | 900 | 1 | Gives the name Kelly | Correct"]
  tab.click(css(".doubtful button", text: "Correct"))
  tab.type("Farm no", "140")
  tab.click("Save")
  expect tab.count(css(".doubtful")) == 0

  go_to(tab, :statements)
  expect rows(tab, ".farms")
    == ["Kelly (140) | 900 |  |  | 0 | 0 | 1", "Murphy (104) | 2,100 |  |  | 0 | 0 | 2"]
  expect not tab.screen().contains("doubtful")
}

test "a docket with no number stays apart, and is doubtful, if several farms have its name" {
  tab = open_stage(:statements, pasted: numbered("""
    2027-03-01 06:00,N,17,Murphy,1000,1
    2027-03-01 07:00,N,18,Murphy,900,2
    2027-03-01 08:00,N,,Murphy,800,3
    """))
  expect tab.texts(css(".farms .link")) == ["Murphy", "Murphy (17)", "Murphy (18)"]
  go_to(tab, :check)
  expect rows(tab, ".doubtful")
    == ["4 | 1 Mar 08:00 | Murphy | N | 800 | 3 | May be Murphy (17) or Murphy (18) | Correct"]
}

test "a line whose liters won't read has a say in its farm's heading, until it's left out" {
  tab = open_stage(:statements, pasted: numbered("""
    2027-03-01 06:00,N,104,Kelly,9oo,1
    2027-03-02 06:00,N,104,Murphy,1000,2
    """))
  expect tab.texts(css(".farms .link")) == ["Kelly (104)"]
  expect tab.is_visible("1 docket is doubtful, and may be on the wrong statement. See Check.")

  go_to(tab, :check)
  expect rows(tab, ".doubtful")
    == ["3 | 2 Mar 06:00 | Kelly (104) | N | 1,000 | 2 | Gives the name Murphy | Correct"]
  correct(tab, ".set-aside", 2)
  tab.click("Leave this line out")

  go_to(tab, :statements)
  expect tab.texts(css(".farms .link")) == ["Murphy (104)"]
  expect not tab.screen().contains("doubtful")
}

const export = """
  Collected,Route,Farm,Liters,Bottle
  2027-03-01 06:00,N,Ash,1000,7
  2027-03-02 06:00,N,Ash,900,8
  2027-03-03 06:00,N,Ash,800,9
  """

fn open_export(tab: BrowserTab) {
  go_to(tab, :paste)
  tab.drop_files(css(".sheet-dockets"), ["export.csv"])
  go_to(tab, :check)
}

test "opening the dockets' file again doesn't undo corrections without a doubt" {
  set_time_limit(120s)
  tab = open_stage(:paste, pasted: Sheets { samples: "2027-03-02 14:00,8,4.00,3.40," })
  tab.add_file("export.csv", "text/csv", export.bytes)
  open_export(tab)
  correct(tab, ".accepted", 3)
  tab.type(role(:field, "Farm"), "Birch")
  tab.click("Save")
  correct(tab, ".accepted", 4)
  tab.click("Leave this line out")

  open_export(tab)
  expect rows(tab, ".set-aside")
    == ["6 | 1 Mar 06:00 | Ash | N | 1,000 | 7 | Repeats line 2 | Correct"]
  expect tab.texts(css(".strip-note"))[1] == "1 set aside, 3 doubtful"
  expect rows(tab, ".copies") == [
    "3 | 2 Mar 06:00 | Birch | N | 900 | 8 | Same as line 7, which is for Ash | Correct",
    "7 | 2 Mar 06:00 | Ash | N | 900 | 8 | Same as line 3, which is for Birch | Correct",
    "8 | 3 Mar 06:00 | Ash | N | 800 | 9 | Same as line 4, which is left out | Correct",
  ]
  go_to(tab, :statements)
  expect rows(tab, ".farms") == ["Ash | 2,700 |  |  | 0 | 0 | 3", "Birch | 900 |  |  | 0 | 0 | 1"]
  expect tab.screen().contains("3 dockets are doubtful")

  go_to(tab, :check)
  for line in [7, 8] {
    correct(tab, ".copies", line)
    tab.click("Leave this line out")
  }

  go_to(tab, :statements)
  expect not tab.screen().contains("doubtful")
  expect rows(tab, ".farms")
    == ["Ash | 1,000 |  |  | 0 | 0 | 1", "Birch | 900 | 4.00 | 3.40 | 1 | 0 | 0"]
}

// A corrected time is left out, since the page may not notice that.
type Correction = nothing | farm | liters | bottle | left_out

test "whatever was corrected, a file that's opened again pays no more without a doubt" {
  set_time_limit(120s)
  var rng = random.new(each(0..6))
  separator = [",", ";", "\t"][rng.below(3)]
  var corrected = "", exported = "", expected = List<Int>()
  days = 8
  for day in 1..=days {
    var cells: List<Text> = ["2027-03-0{day} 06:00", "N", "Ash", "900", ""]
    if rng.chance(0.5) { cells[4] = "7" }
    exported.add("{cells.join(separator)}\n")
    correction = Correction.all[rng.below(Correction.all.size)]
    match correction {
      :nothing => {}
      :farm => cells[2] = "Birch"
      :liters => cells[3] = "950"
      :bottle => cells[4] = "8"
      :left_out => corrected.add("// ")
    }

    corrected.add("{cells.join(separator)}\n")
    if correction != :nothing { expected.push(days + day) }
    if correction is not (:nothing | :left_out) { expected.push(day) }
  }

  tab = open_stage(:check, pasted: Sheets { dockets: corrected + exported })
  for line in 1..=2 * days {
    button = "[aria-label='Correct line {line} of Dockets']"
    expect tab.count(css(".card:not(.accepted, .set-aside) {button}"))
      == (if expected.has(line) { 1 } else { 0 })
  }

  expect tab.texts(css(".strip-note"))[1].ends_with("{expected.size} doubtful")
}

test "a docket that's the same as two other lines names both, and counts once" {
  tab = open_stage(:check, pasted: Sheets {
    dockets: "// {ash}\n{ash}\n{ash.replace("Ash", "Birch")}\n2027-03-01 06:10,N,Ash,800,8",
  })

  expect tab.texts(css(".copies td.wrap")) == [
    "Same as line 3, which is for Birch, and line 1, which is left out",
    "Same as line 2, which is for Ash",
  ]
  expect tab.texts(css(".strip-note"))[1] == "3 doubtful"
}

test "a docket is in each list of doubts that applies to it, and counts once" {
  tab = open_stage(:check, pasted: numbered("""
    2027-02-28 06:00,N,104,Murphy,700,6
    2027-03-01 06:00,N,104,Kelly,1000,7
    2027-03-01 06:10,N,104,Murphy,800,8
    2027-03-01 06:00,N,17,Ash,1000,7
    """))
  expect tab.texts(css(".doubtful td:first-child")) == ["3"]
  expect tab.texts(css(".copies td:first-child")) == ["3", "5"]
  expect tab.texts(css(".crowded li span"))
    == ["Line 3: 1,000 L at 06:00, N, bottle 7", "Line 4: 800 L at 06:10, N, bottle 8"]

  go_to(tab, :statements)
  expect tab.is_visible(
    "3 dockets are doubtful, and may be paid twice or on the wrong statement. See Check."
  )
}

test "dockets that are only the same as another line may be paid twice" {
  tab = open_stage(:statements, pasted: headed("{ash}\n{ash.replace("Ash", "Birch")}"))
  expect tab.is_visible("2 dockets are doubtful, and may be paid twice. See Check.")
}

test "a docket that's doubtful for two reasons counts once" {
  tab = open_stage(:statements, pasted: Sheets {
    dockets: """
      Collected,Farm no,Farm,Liters,Bottle
      2027-03-01 06:00,104,Murphy,900,1
      2027-03-01 06:10,104,Kelly,800,2
      2027-03-02 06:00,104,Murphy,0,3
      2027-04-01 06:00,104,Ash,700,4
      """,
  })

  expect tab.texts(css(".strip-note"))[1] == "1 set aside, 3 doubtful"
  expect tab.is_visible(
    "3 dockets are doubtful, and may be paid twice or on the wrong statement. See Check."
  )
}
