import test_tabs { css, open_tab }
import ../coop { go_to, open_stage, rows }
import ../navigation { Stage }
import ../sheets { Sheets }

with test_tabs

test "a statement marks each borrowed result, and says where it's from and why" {
  tab = open_stage(:statements)
  tab.click("Ash")
  expect tab.texts(css(".paper dd")) == ["6,000", "3.95%", "3.35%"]
  expect rows(tab, ".paper") == [
    "1 Mar 06:00 | 2 | 3,000 | 4.00% | 3.40% | Tested",
    "2 Mar 06:00 | 3 | 1,000 | 3.90% | 3.30% | Borrowed from 28 Feb, 1 Mar · Sample spoiled or unreadable",
    "3 Mar 06:00 | 15 | 2,000 | 3.90% | 3.30% | Borrowed from 28 Feb, 1 Mar · No sample matched",
  ]
  tab.click("Close")
  expect tab.count(css(".paper")) == 0
}

test "a statement says how its untested liters were counted" {
  tab = open_stage(:statements)
  tab.click("Birch")
  expect rows(tab, ".paper")[1] == "20 Mar 07:00 |  | 700 | — | — | Untested · No bottle"
  expect tab.has_text(css(".small-print"), "The 700 untested liters are in the total")
}

test "the drawings put each result on its scale, and ring the borrowed ones" {
  tab = open_stage(:statements)
  tab.click("Ash")
  expect tab.texts(css(".trend-fat .level")) == ["3.80", "4.10"]
  expect tab.texts(css(".trend-protein .level")) == ["3.20", "3.50"]

  // The scale is 84 high from 92, so 4.00 is two thirds of the way up it and 3.95 is half.
  expect tab.attribute(css(".trend-fat circle:not(.borrowed)"), "cy") == "36"
  expect tab.attribute(css(".trend-fat .average"), "y1") == "50"
  expect tab.count(css(".trend-fat circle.borrowed[cy='64']")) == 2
}

test "all of the month's statements open together" {
  tab = open_stage(:statements)
  tab.click("Open all to print")
  expect tab.texts(css(".paper h2")) == ["Ash", "Birch"]
  tab.press("escape")
  expect tab.count(css(".paper")) == 0
}

test "a statement is in order of time, and its dots are over their days" {
  dockets = "2027-03-31 06:00,North,Ash,900,8\n2027-03-08 06:00,North,Ash,800,9"
  samples = "2027-03-31 15:00,8,4.2,3.4\n2027-03-08 15:00,9,4.1,3.3"
  tab = open_stage(:statements, pasted: Sheets { dockets, samples })
  tab.click("Ash")
  expect tab.texts(css(".paper td:first-child")) == ["8 Mar 06:00", "31 Mar 06:00"]

  // The month's last day is at the right edge.
  expect tab.attribute(css(".trend-fat circle[cx='330']"), "data-tip") == "31 Mar 06:00: 4.20%"
  eighth = tab.attribute(css(".trend-fat .day", text: "8"), "x") else ""
  expect tab.attribute(css(".trend-fat circle[cx='{eighth}']"), "data-tip") == "8 Mar 06:00: 4.10%"
}

test "in print, the statements begin at the top of the page, and none is cut off" {
  set_time_limit(120s)
  tab = open_tab("/?stage=statements")
  tab.click("Open all to print")
  expect tab.is_visible("Print")
  tab.set_printing(true)
  expect not tab.is_visible("Print")

  (all, papers) = (tab.bounding_box(css(".papers")), tab.bounding_boxes(css(".paper")))
  expect all.y == 0.0 and papers.size == 12
  expect papers.all(it => all.y <= it.y and it.y + it.height <= all.y + all.height + 1.0)
}

test "on a phone, a statement still says which results are borrowed" {
  tab = open_stage(:statements)
  tab.resize(390, 800)
  tab.click("Ash")
  expect tab.texts(css(".paper .borrowed td:last-child")).map(it => it.starts_with("Borrowed from"))
    == [true, true]
}

test "the first and the last dates that can be pasted reach a statement" {
  set_time_limit(120s)
  day = each("0000-01-01", "1969-12-31", "9999-12-31")
  tab = open_stage(:paste, pasted: Sheets {
    dockets: "{day} 00:00,North,Ash,900,8\n{day} 23:59,North,Ash,100,",
    samples: "{day} 15:00,8,4.2,3.4",
    intake: "{day},North,1000",
  })

  for stage in Stage.all { go_to(tab, stage) }
  expect rows(tab, ".farms") == ["Ash | 1,000 | 4.20 | 3.40 | 1 | 1 | 0"]
}

test "a statement marks a shared result, and its small print explains visits" {
  tab = open_stage(:statements, pasted: coop.two_tanks)
  expect rows(tab, ".farms") == ["Ash | 1,800 | 4.00 | 3.40 | 1 | 1 | 0"]
  tab.click("Ash")
  expect rows(tab, ".paper") == [
    "1 Mar 06:00 | 7 | 1,000 | 4.00% | 3.40% | Borrowed from the same visit · Same bottle as another tank",
    "1 Mar 06:10 | 7 | 800 | 4.00% | 3.40% | Tested",
  ]
  expect tab.has_text(
    css(".small-print"),
    "Collections within 45 minutes of the first are one visit",
  )
  expect tab.has_text(css(".small-print"), "of the results from the same visit")
}
