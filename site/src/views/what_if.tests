import test_tabs { css }
import ../coop { open_stage, rows }

with test_tabs

// Half of Ash's liters are tested, so each figure is halfway from its own to what's borrowed.
test "each farm's month is worked out under every way of borrowing" {
  tab = open_stage(:fill)
  expect rows(tab, ".what-if") == [
    "Ash | 3.95% | 4.00% | 3.80% | 4.00% | 0.20",
    "Birch | 5.00% | 5.00% | 5.00% | 5.00% | 0.00",
  ]
  tab.click("Protein")
  expect rows(tab, ".what-if")[0] == "Ash | 3.35% | 3.40% | 3.20% | 3.40% | 0.20"
  tab.type("Borrow", "Recent lowest")
  expect tab.texts(css(".in-use")) == ["3.20%", "3.80%"]
}
