import test_tabs { BrowserTab, css }
import ../coop { open_stage, rows }

with test_tabs

fn missing(tab: BrowserTab) -> List<Text> { rows(tab, ".missing-tests") }

test "each missing test is listed with its cause and what it was given" {
  expect missing(open_stage(:fill)) == [
    "2 Mar 06:00 | Ash | 1,000 | Sample spoiled or unreadable | 3.90 | 3.30 | Borrowed from 28 Feb, 1 Mar",
    "3 Mar 06:00 | Ash | 2,000 | No sample matched | 3.90 | 3.30 | Borrowed from 28 Feb, 1 Mar",
    "20 Mar 07:00 | Birch | 700 | No bottle |  |  | Untested",
  ]
}

test "each way of borrowing gives its own result" {
  tab = open_stage(:fill)
  tab.type("Borrow", "Latest result")
  expect missing(tab)[0].ends_with("4.00 | 3.40 | Borrowed from 1 Mar")
    and tab.is_disabled("Use at most")
  tab.type("Borrow", "Recent lowest")
  expect missing(tab)[0].ends_with("3.60 | 3.00 | Borrowed from 28 Feb, 1 Mar")
  tab.type("Use at most", "1")
  expect missing(tab)[0].ends_with("4.00 | 3.40 | Borrowed from 1 Mar")
  tab.type("Borrow", "Don't borrow")
  expect missing(tab).all(row => row.ends_with("Untested"))
  expect tab.is_visible("A missing test isn't filled.")
}

test "looking further back finds a farm's own older result, and not a neighbor's" {
  tab = open_stage(:fill)
  tab.type("Look back", "18")
  expect missing(tab)[2].ends_with("Untested")
  tab.type("Look back", "19")
  expect missing(tab)[2].ends_with("5.00 | 3.80 | Borrowed from 1 Mar")
}

test "a result outside the believable range counts as missing" {
  tab = open_stage(:fill)
  tab.type("Believe fat to", "49")
  expect tab.is_visible("2.5% to 4.9%")
  expect missing(tab)[0]
    == "1 Mar 07:00 | Birch | 500.5 | Result out of range (fat 5.00, protein 3.80) |  |  | Untested"
  tab.click("Reset")
  expect tab.value("Believe fat to") == "70" and missing(tab).size == 3
  tab.type("Believe protein from", "31")
  expect missing(tab)[0].ends_with("4.00 | 3.40 | Borrowed from 1 Mar")
}

test "the stage puts the rule that's in use into words" {
  tab = open_stage(:fill)
  tab.type("Look back", "5")
  tab.type("Use at most", "2")
  sharing = "A missing test takes the average, by volume, of the results from the same visit. If there are none,"
  expect tab.is_visible("2 visits")
  expect tab.is_visible(
    "{sharing} it takes the average, by volume, of the farm's latest 2 tested visits in the 5 days before it."
  )
  tab.type("Borrow", "Recent lowest")
  expect tab.is_visible(
    "{sharing} it takes the lowest fat and the lowest protein of the farm's latest 2 tested visits in the 5 days before it."
  )
  tab.type("Borrow", "Latest result")
  expect tab.is_visible(
    "{sharing} it takes the average, by volume, of the farm's latest tested visit in the 5 days before it."
  )
}

test "a tank that shares a bottle and a result is left out and counted, unless borrowing is off" {
  tab = open_stage(:fill, pasted: coop.two_tanks)
  expect tab.texts(css(".missing-tests p")) == [
    "Left out: 1 tank that shares a bottle and a result with another tank of the same visit.",
    "Every other collection this month has its own result.",
  ]
  tab.type("Borrow", "Don't borrow")
  expect missing(tab)
    == ["1 Mar 06:00 | Ash | 1,000 | Same bottle as another tank |  |  | Untested"]
  expect tab.count(css(".left-out")) == 0
}

test "a tank with no bottle, or whose shared bottle was spoiled, is still a missing test" {
  pasted = coop.two_tanks
    .with_more(
      :dockets,
      "2027-03-01 06:20,N,Ash,700,\n2027-03-02 06:00,N,Ash,600,8\n2027-03-02 06:10,N,Ash,500,8",
    )
    .with_more(:samples, "2027-03-02 14:00,8,,,Sour")
  tab = open_stage(:fill, pasted: pasted)
  expect missing(tab) == [
    "1 Mar 06:20 | Ash | 700 | No bottle | 4.00 | 3.40 | Borrowed from the same visit",
    "2 Mar 06:00 | Ash | 600 | Same bottle as another tank | 4.00 | 3.40 | Borrowed from 1 Mar",
    "2 Mar 06:10 | Ash | 500 | Sample spoiled or unreadable | 4.00 | 3.40 | Borrowed from 1 Mar",
  ]
  expect tab.has_text(css(".left-out"), "Left out: 1 tank that")
}
