import test_tabs { css }
import ../coop { open_stage }

with test_tabs

test "the drawing counts where every docket and sample went" {
  tab = open_stage(:paste, pasted: coop.all.with_more(:samples, "2027-03-09 15:00,99,4,3,"))
  expect tab.texts(css("svg text")) == [
    "8 pasted dockets",
    "7 lab samples",
    "2 set aside",
    "3 with no result",
    "3 met a good sample",
    "1 spoiled or out of range",
    "3 unmatched",
    "1 left untested",
    "2 borrowed a result",
    "6 on statements",
  ]

  // Eight dockets are 64 thick.
  expect (tab.attribute(css("[data-band='borrowed statements']"), "d") else "").contains(" v16 ")
}
