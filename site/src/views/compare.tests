import test_tabs { css }
import ../coop { go_to, open_stage, rows }
import ../pasting { ash, headed }

with test_tabs

test "each of the month's runs is compared, with those in question first" {
  tab = open_stage(:compare)
  expect rows(tab, ".runs") == [
    "3 Mar | North | 1 | 2,000 | 1,900 | −100 | −5.00% | Factory got less",
    "2 Mar | North | 1 | 1,000 | 1,500 | +500 | +50.00% | Factory got more",
    "20 Mar | South | 1 | 700 |  |  |  | No intake",
    "1 Mar | North | 2 | 3,500.5 | 3,490 | −10.5 | −0.30% | Agrees",
  ]
  expect tab.texts(css("[data-route] p"))
    == ["1 of 3 days agreed. Net +389.5 L on 6,500.5 L compared.", "0 of 1 day agreed."]
}

test "a bar hangs below the line if the factory got less, and is cut off at the edge" {
  tab = open_stage(:compare)
  (short, over) = (css(".bar.off[data-tip^='3 Mar']"), css(".bar.off[data-tip^='2 Mar']"))
  expect (tab.attribute(short, "y"), tab.attribute(short, "height")) == ("60", "54")
  expect (tab.attribute(over, "y"), tab.attribute(over, "height")) == ("6", "54")
  expect (tab.attribute(over, "x"), tab.attribute(short, "x")) == ("40.5", "50.5")
  expect tab.texts(css(".cut")) == ["+50.00%", "−5.00%"]
  expect tab.attribute(css("[data-route=North] .band"), "height") == "18"
  expect tab.attribute(css("[data-route=South] .gap"), "data-tip") == "20 Mar: No intake"
}

test "a tighter tolerance questions more runs, and leaves the statements alone" {
  tab = open_stage(:compare)
  tab.type("Tolerance", "2")
  expect tab.count(css(".bar.off")) == 3
  expect tab.texts(css(".strip-done"))[4..] == ["1 agreed", "8,200.5 L"]
}

test "a night run is compared with the load that came after midnight" {
  night = coop.all
    .with_text(:dockets, "2027-03-05 23:00,North,Ash,1000,1")
    .with_text(:intake, "2027-03-06 01:00,North,1000")
  tab = open_stage(:compare, pasted: night)
  expect rows(tab, ".runs").size == 2
  tab.type("A route's day begins at", "12")
  expect rows(tab, ".runs") == ["5 Mar | North | 1 | 1,000 | 1,000 | 0 | 0.00% | Agrees"]
}

test "without an intake, the stage says what it needs" {
  tab = open_stage(:compare, pasted: coop.all.with_text(:intake, ""))
  expect tab.is_visible("Paste the factory's intake to check the routes. Statements don't need it.")
}

test "an intake that's pasted twice counts once, and the repeat is listed" {
  intake = "Received,Route,Liters\n2027-03-01 09:00,N,1000\n2027-03-01 09:00,N,1000"
  tab = open_stage(:compare, pasted: headed(ash).with_text(:intake, intake))
  expect rows(tab, ".runs") == ["1 Mar | N | 1 | 1,000 | 1,000 | 0 | 0.00% | Agrees"]
  expect rows(tab, ".repeats") == ["3 | 1 Mar 09:00 | N | 1,000 | Repeats line 2 | Correct"]

  tab.click("Correct line 3 of Factory intake")
  tab.type("Received", "2027-03-01 15:00")
  tab.click("Save")
  expect rows(tab, ".runs")
    == ["1 Mar | N | 1 | 1,000 | 2,000 | +1,000 | +100.00% | Factory got more"]
  expect tab.count(css(".repeats")) == 0
}

test "an intake is a repeat however it's written, but not if it's another route's" {
  tab = open_stage(:compare, pasted: headed(ash).with_text(:intake, """
    Received,Route,Liters
    2027-03-01 09:00,N,1000
    01/03/2027 9:00,n,1000.00
    2027-03-01 09:00,S,1000
    """))
  expect rows(tab, ".runs") == [
    "1 Mar | S | 0 | 0 | 1,000 | +1,000 |  | No dockets",
    "1 Mar | N | 1 | 1,000 | 1,000 | 0 | 0.00% | Agrees",
  ]
  expect tab.texts(css(".repeats th")) == ["Line", "Received", "Route", "Liters", "Why", "Correct"]
  expect rows(tab, ".repeats") == ["3 | 1 Mar 09:00 | N | 1,000 | Repeats line 2 | Correct"]
}
