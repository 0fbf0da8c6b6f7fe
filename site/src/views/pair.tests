import test_tabs { css }
import ../coop { open_stage, reasons }

with test_tabs

test "a narrower window leaves late samples unmatched, and a drag is one step to undo" {
  tab = open_stage(:pair)
  tab.type("Tested within", "9")
  expect tab.texts(css(".strip-done"))[2] == "4 matched"
  tab.type("Tested within", "8")
  expect tab.texts(css(".strip-done"))[2] == "0 matched"
  expect reasons(tab)[2] == "Tested 8 h 10 min after it was last filled, at Birch (1 Mar 07:00)."
  tab.click("Undo")
  expect tab.value("Tested within") == "48" and tab.is_disabled("Undo")
}

test "a bottle that comes round too soon is matched once the turnaround is shortened" {
  tab = open_stage(
    :pair,
    pasted: coop.all.with_more(:dockets, "2027-03-01 09:00,South,Cedar,800,2"),
  )
  expect reasons(tab)[0] == "Two dockets name it: Ash (1 Mar 06:00) and Cedar (1 Mar 09:00)."
  tab.type("Bottle turnaround", "3")
  expect reasons(tab).size == 2
  tab.click("Reset")
  expect reasons(tab).size == 3
}

test "coming back to a slider begins a new step to undo" {
  tab = open_stage(:pair)
  tab.type("Tested within", "24")
  tab.focus("Find a bottle")
  tab.type("Tested within", "12")
  tab.click("Undo")
  expect tab.value("Tested within") == "24"
}
