import test_tabs { css, wait }
import ../coop { open_stage, reasons }
import ../pasting { ash, headed }

with test_tabs

test "a test before any filling, and a second test, are explained" {
  more = "2027-02-28 05:59,1,4,3,\n2027-02-28 16:00,1,4,3,"
  expect reasons(open_stage(:pair, pasted: coop.all.with_more(:samples, more)))[..2] == [
    "Every docket for this bottle is later than the test.",
    "The milk from Ash (28 Feb 06:00) had already been tested.",
  ]
}

test "a search doesn't find a test by the time that it's only sorted at" {
  tab = open_stage(
    :statements,
    pasted: headed(ash, samples: "2027-03-02,98,4.00,3.40,\n".repeat(26)),
  )
  tab.type(css(".unmatched input"), "23:59")
  wait(1s)
  expect reasons(tab).is_empty()
}
