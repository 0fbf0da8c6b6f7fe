import test_tabs { BrowserTab, css, open_tab, wait }
import ../coop { go_to, open_stage, rows, two_tanks }
import ../sheets { Sheets }

with test_tabs

const first_visit = "Tanks at Ash on 1 Mar 06:00"

fn doubtful(tab: BrowserTab) -> List<Text> { tab.texts(css(".crowded li span")) }

test "a farm's tanks settle the doubt, and outlast Undo and Redo, Reset, a reload and a new paste" {
  set_time_limit(120s)
  tab = open_stage(:check, pasted: two_tanks)
  expect doubtful(tab)
    == ["Line 1: 1,000 L at 06:00, N, bottle 7", "Line 2: 800 L at 06:10, N, bottle 7"]
  tab.type(first_visit, "2")
  expect doubtful(tab).is_empty()
  tab.click("Undo")
  expect doubtful(tab).size == 2 and tab.value(first_visit) == "1"
  tab.click("Redo")
  expect doubtful(tab).is_empty()

  tab.type("Longest visit", "60")
  tab.click("Reset")
  expect doubtful(tab).is_empty()
  tab.reload()
  expect doubtful(tab).is_empty() and tab.value("Tanks at Ash") == "2"

  go_to(tab, :paste)
  tab.click("Clear Dockets")
  tab.click("Clear Lab results")
  tab.paste("Dockets", two_tanks.dockets)
  tab.paste("Lab results", two_tanks.samples)
  go_to(tab, :check)
  expect doubtful(tab).is_empty() and rows(tab, ".accepted").size == 2

  go_to(tab, :paste)
  tab.type("Dockets", "{two_tanks.dockets}\n2027-03-01 06:10,N,Ash,850,7")
  go_to(tab, :check)
  expect doubtful(tab).size == 3 and tab.value(first_visit) == "2"
  go_to(tab, :statements)
  expect rows(tab, ".farms") == ["Ash | 2,650 | 4.00 | 3.40 | 1 | 2 | 0"]
  tab.click("Ash")
  expect rows(tab, ".paper").filter(it => it.ends_with("Tested"))
    == ["1 Mar 06:10 | 7 | 850 | 4.00% | 3.40% | Tested"]
}

test "a visit's dockets are listed together, wherever they were pasted, and can be corrected" {
  tab = open_stage(:check, pasted: Sheets {
    dockets: """
      2027-03-01 06:10,N,Ash,800,7
      2027-03-01 06:05,S,Birch,900,
      2027-03-01 06:00,N,Ash,1000,7
      2027-03-01 06:05,S,Birch,950,
      """,
  })

  expect doubtful(tab) == [
    "Line 3: 1,000 L at 06:00, N, bottle 7",
    "Line 1: 800 L at 06:10, N, bottle 7",
    "Line 2: 900 L at 06:05, S, no bottle",
    "Line 4: 950 L at 06:05, S, no bottle",
  ]
  tab.click(css(".crowded [aria-label='Correct line 2 of Dockets']"))
  tab.click("Leave this line out")
  expect doubtful(tab).map(it => it.first_bytes(6)) == ["Line 3", "Line 1"]
}

test "a farm is listed until it's changed back, even while it has no dockets" {
  tab = open_stage(:check, pasted: two_tanks)
  expect tab.count(css(".several-tanks")) == 0
  tab.type(first_visit, "9")
  go_to(tab, :paste)
  tab.click("Clear Dockets")
  go_to(tab, :check)
  expect tab.value("Tanks at Ash") == "9"
  tab.type("Tanks at Ash", "1")
  expect tab.count(css(".several-tanks")) == 0
}

test "a numbered farm is listed under the heading that it has now" {
  heading = "Date,Farm no,Farm,Liters,Bottle"
  tab = open_stage(:check, pasted: Sheets {
    dockets: "{heading}\n2027-03-01 06:00,17,Ash,900,7\n2027-03-01 06:10,17,Ash,800,7",
  })

  tab.type("Tanks at Ash (17) on 1 Mar 06:00", "2")
  go_to(tab, :paste)
  tab.type("Dockets", "{heading}\n2027-04-01 06:00,017,Ashe,900,7\n2027-04-01 06:10,017,Ashe,800,7")
  go_to(tab, :check)
  expect doubtful(tab).is_empty() and tab.value("Tanks at Ashe (017)") == "2"
}

test "two tabs share the tanks, and neither can undo the other's" {
  first = open_stage(:check, pasted: two_tanks)
  second = open_tab("/?stage=check")
  first.type(first_visit, "2")
  second.type("Tanks at Ash", "3")
  expect first.value("Tanks at Ash") == "3" and first.is_disabled("Undo")
}

test "the lists fit a phone" {
  tab = open_stage(:check, pasted: two_tanks.with_more(:dockets, "2027-03-01 06:10,N,Ash,850,7"))
  tab.type(first_visit, "2")
  tab.resize(390, 800)
  expect not tab.overflows_horizontally(css("html"))
  expect tab.bounding_box(css(".visit-dockets")).width > 280.0
}

test "in a long list, a farm can be found, and one choice settles all of its visits" {
  set_time_limit(120s)
  var dockets = ""
  for day in 1..=31 {
    for tank in ["00,N,Ash", "10,N,Ash", "20,N,Birch", "30,N,Birch"] {
      dockets.add("2027-03-{day.zero_pad(2)} 06:{tank},900,\n")
    }
  }

  tab = open_stage(:check, pasted: Sheets { dockets })
  expect tab.texts(css(".strip-note"))[1] == "124 doubtful"
  tab.type(css(".crowded input[type=search]"), "Birch")
  wait(1s)
  expect tab.count(css(".crowded select[aria-label^='Tanks at Ash']")) == 0
  tab.type("Tanks at Birch on 2 Mar 06:20", "2")
  expect tab.texts(css(".strip-note"))[1] == "62 doubtful" and doubtful(tab).is_empty()
  tab.type(css(".crowded input[type=search]"), "")
  wait(1s)
  expect doubtful(tab)[0] == "Line 1: 900 L at 06:00, N, no bottle"
}
