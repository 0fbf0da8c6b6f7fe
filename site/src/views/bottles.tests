import test_tabs { css }
import ../coop { open_stage }
import ../pasting { ash, headed }
import ../sheets { Sheets }

with test_tabs

test "the bottles with unmatched samples lead, and each mark is of its kind" {
  tab = open_stage(:pair)
  expect tab.texts(css("[data-bottle] b")) == ["4", "51", "1", "2", "3", "15"]
  for mark in [
    "'51'] .unmatched",
    "'3'] .spoiled",
    "'15'] .never_tested",
    "'1'] .filled",
    "'1'] .tested",
  ] {
    expect tab.count(css("[data-bottle={mark}")) == 1
  }

  expect tab.attribute(css("[data-bottle='2'] .tested"), "data-tip")
    == "1 Mar 15:00. Fat 4.00%, protein 3.40%."
}

test "marks and windows are drawn to the scale of the days" {
  tab = open_stage(:pair)
  track = tab.bounding_box(css("[data-bottle='3'] .track"))
  window = tab.bounding_box(css("[data-bottle='3'] .window"))
  thread = tab.bounding_box(css("[data-bottle='3'] .thread"))
  hour = track.width / (34.0 * 24.0)
  expect (window.x - track.x - 30.0 * hour).abs() <= 1.0
  expect (window.width - 48.0 * hour).abs() <= 1.0
  mark = tab.bounding_box(css("[data-bottle='3'] .spoiled"))
  expect (mark.x + mark.width / 2.0 - track.x - 39.0 * hour).abs() <= 1.0
  expect (thread.width - 9.0 * hour).abs() <= 1.0
}

test "a bottle can be found, and a mark opens its own line" {
  tab = open_stage(:pair)
  tab.type("Find a bottle", "015")
  expect tab.texts(css("[data-bottle] b")) == ["15"]
  tab.click(css("[data-bottle] .mark"))
  expect tab.is_visible("Dockets, line 8")
  tab.click("Cancel")
  tab.type("Find a bottle", "99")
  expect tab.is_visible("No such bottle was used this month.")
}

test "a tank is only drawn as lacking a sample if its bottle's didn't go to another tank" {
  tab = open_stage(:pair, pasted: coop.two_tanks)
  expect tab.count(css(".track .filled")) == 2 and tab.count(css(".track .never_tested")) == 0
  tab.type("Tested within", "7")
  expect tab.count(css(".track .filled")) == 0 and tab.count(css(".track .never_tested")) == 2
}

test "a test with no time is drawn across its day, and doesn't cover that day's docket" {
  tab = open_stage(:pair, pasted: Sheets {
    dockets: "2027-03-01 06:00,N,Ash,1000,7\n2027-03-02 12:00,N,Birch,900,8",
    samples: "2027-03-02,7,4.00,3.40,\n2027-03-02,8,5.00,3.80,",
  })

  mark = css("[data-bottle='7'] .tested")
  expect tab.attribute(mark, "data-tip") == "2 Mar. Fat 4.00%, protein 3.40%."
  (track, bar) = (tab.bounding_box(css("[data-bottle='7'] .track")), tab.bounding_box(mark))
  day = track.width / 34.0
  expect (bar.x - track.x - day).abs() <= 2.0 and (bar.width - day).abs() <= 3.0

  tab.click(css("[data-bottle='8'] .never_tested"))
  expect tab.is_visible("Dockets, line 2")
}

test "a line whose liters won't read is drawn once, among the dockets, and has no sample" {
  birch = "2027-03-01 05:00,N,Birch,9oo,7"
  pasted = headed("{birch}\n{birch}\n{ash}", samples: "2027-03-01 14:00,7,4.00,3.40,")
  tab = open_stage(:pair, pasted: pasted)
  expect tab.count(css(".track .mark")) == 3
  expect tab.attribute(css(".track .never_tested:first-of-type"), "data-tip")
    == "Filled at Birch (1 Mar 05:00), from 0 L."
}
