// Follows generated records from pasted text to the files, and compares those with the plain model.
import time { YearMonth }
import ./join/drawn { Drawn, Settings, busy_days }
import ./join/leftovers { unmatched_samples }
import ./join/model { model_of }
import ./join/monthly { statements_for }
import ./pasting { joined }
import ./reading/writing { Style }
import ./takeaways {
  accounts_in, expect_collections_file, expect_statements_file, expect_unmatched_file, pasted,
}

fn expect_files(drawn: Drawn, style: Style) {
  (model, report) = (model_of(drawn), joined(pasted(drawn, style), rules: drawn.rules()))
  expect_unmatched_file(unmatched_file(unmatched_samples(report), report), model)
  for month in ["2027-03", "2027-04"] {
    statements = statements_for(report, YearMonth.parse(month))
    expect_statements_file(statements_file(statements), accounts_in(model, month))
    expect_collections_file(collections_file(statements, report), accounts_in(model, month))
  }
}

test "the files have every accepted liter that was pasted, and mark what's borrowed" (
  drawn: Drawn,
  style: Style,
) {
  expect_files(drawn, style)
}

test "the files are as complete on busy days" (seed: u32, settings: Settings, style: Style) {
  expect_files(busy_days(seed, settings), style)
}
