import test_tabs { css }
import ../coop { open_stage }

with test_tabs

test "each collection is on its farm's row, under its day" {
  tab = open_stage(:fill)
  expect tab.texts(css("[data-farm=Ash] .test")) == ["4.00", "3.90", "3.90"]
  expect tab.texts(css("[data-farm=Ash] [data-day='3'] .borrowed")) == ["3.90"]
  expect tab.texts(css("[data-farm=Birch] [data-day='1'] .own")) == ["5.00"]
  expect tab.texts(css("[data-farm=Birch] [data-day='20'] .untested")) == ["?"]
  tab.type("Find a farm", "bir")
  expect tab.texts(css("[data-farm] b")) == ["Birch"]
}

test "pointing at a borrowed result rings its lenders, until the pointer leaves" {
  // A refused docket comes first, so that dockets and collections are numbered differently.
  tab = open_stage(
    :fill,
    pasted: coop.all.with_text(:dockets, "2027-02-01 06:00,North,Ash,0,\n{coop.dockets}"),
  )
  tab.hover(css("[data-day='3'] .borrowed"))
  expect tab.texts(css(".lender")) == ["4.00"]
  tab.hover(css("h1"))
  expect tab.count(css(".lender")) == 0
}
