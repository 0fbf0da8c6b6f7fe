import test_tabs { css }
import ../coop { open_stage, rows }
import ../pasting { ash, headed }
import ../sheets { Sheets }

with test_tabs

// Ash's March: 3,000 L tested at 4.00 and 3.40, and then 1,000 L and 2,000 L that borrow
// (1000 × 3.60 + 3000 × 4.00) / 4000 = 3.90 and (1000 × 3.00 + 3000 × 3.40) / 4000 = 3.30.
// Birch has 500.5 L that were tested, and 700 L too long afterward to borrow.
test "each farm's figures, and the month's, are weighted by volume" {
  tab = open_stage(:statements)
  expect tab.is_visible("Statements for March 2027")
  expect rows(tab, ".farms")
    == ["Ash | 6,000 | 3.95 | 3.35 | 1 | 2 | 0", "Birch | 1,200.5 | 5.00 | 3.80 | 1 | 0 | 1"]
  expect tab.texts(css(".totals dd")) == ["2", "7,200.5", "4.03%", "3.38%"]
  expect tab.texts(css(".balance dd")) == ["59,200.5", "1,000", "0", "50,000", "1,000", "7,200.5"]
}

test "another month can be chosen" {
  tab = open_stage(:statements)
  tab.type("Month", "February 2027")
  expect rows(tab, ".farms") == ["Ash | 1,000 | 3.60 | 3.00 | 1 | 0 | 0"]
  expect tab.texts(css(".balance dd"))[4..] == ["7,200.5", "1,000"]
}

test "unmatched samples are listed with the statements" {
  expect rows(open_stage(:statements), ".unmatched") == [
    "2 Mar 15:10 | 4 | 5.10 | 3.90 | Its docket, from Birch (2 Mar 07:00), was set aside. | Correct",
    "3 Mar 15:00 | 51 | 4.50 | 3.50 | No docket names this bottle. Bottle 15, from Ash (3 Mar 06:00), has no sample. Is this it? | Correct",
  ]
}

test "the statements warn of a line that couldn't be read" {
  warning = "1 pasted line couldn't be read in full"
  expect not open_stage(:statements).screen().contains(warning)
  expect open_stage(:statements, pasted: coop.all.with_more(:dockets, "oops"))
    .screen()
    .contains(warning)
}

test "a lab's note that runs onto a second line costs its result, and both lines are warned of" {
  samples = "2027-03-01 14:00,7,4.90,3.40,\"Arrived warm\nand sour\""
  tab = open_stage(:statements, pasted: headed(ash, samples: samples))
  expect rows(tab, ".farms") == ["Ash | 1,000 |  |  | 0 | 0 | 1"]
  expect tab.screen().contains("2 pasted lines couldn't be read")
}

test "with nothing pasted, the stage says so" {
  tab = open_stage(:statements, pasted: Sheets {})
  expect tab.is_visible("There are no accepted collections to make statements from.")
  expect tab.is_visible("There are no unmatched samples.")
}

test "the busiest month is shown first, even if it isn't the last" {
  tab = open_stage(
    :statements,
    pasted: coop.all.with_more(:dockets, "2027-04-01 06:00,North,Ash,900,8"),
  )
  expect tab.is_visible("Statements for March 2027")
}

// Each farm's liters are 2,000.25 and its number, and each day it gets a different bottle.
test "a month of 300 farms adds up" {
  set_time_limit(120s)
  var dockets = "", samples = ""
  for day in 1..=31 {
    for farm in 0..300 {
      (date, bottle) = ("2027-03-{day.zero_pad(2)}", (farm + day) % 300)
      dockets.add("{date} 06:00,North,Farm {farm},{2000 + farm}.25,{bottle}\n")
      if day % 10 != 0 {
        samples.add("{date} 15:00,{bottle},4.{(farm % 100).zero_pad(2)},3.5\n")
      }
    }
  }

  tab = open_stage(:statements, pasted: Sheets { dockets, samples })
  expect tab.texts(css(".totals dd")) == ["300", "19,992,675", "4.50%", "3.50%"]
  expect rows(tab, ".farms")[7] == "Farm 7 | 62,224.75 | 4.07 | 3.50 | 28 | 3 | 0"
}
