// What the clerk sees of one month, and takes away. A view can't be claimed about, so all of the
// choosing, sorting and adding up is done here.
import time { YearMonth }
import ./records { Docket, Liters }
import ./report { Report }
import ./rules { Rules }
import ./screening { verdict }
import ./statements { Statement }

// They're in order of their farms' names.
pub fn statements_for(report: Report, month: YearMonth?) -> List<Statement> {
  claim is_permutation(result, report.statements.filter(it => it.month == month))

  report.statements.filter(it => it.month == month).sorted_by(it => it.farm.lower_ascii())
}

// Where the liters on the dockets went.
pub data Balance {
  pasted: Liters,
  repeated: Liters,
  too_small: Liters,
  too_large: Liters,
  elsewhere: Liters,
  this_month: Liters,
}

// Each figure is added up from its own records, and none is found by subtracting the others.
pub fn balance(report: Report, month: YearMonth?) -> Balance {
  claim result.pasted
    == result.repeated + result.too_small + result.too_large + result.elsewhere + result.this_month
  claim result.this_month == statements_for(report, month).sum(it => it.liters)

  proof verdicts_add_up(report.dockets, report.rules)
  proof filter_sum(report.statements, it => it.month == month, it => it.liters.units)
  prove statements_for(report, month).sum(it => it.liters)
    == report.statements.filter(it => it.month == month).sum(it => it.liters)
  prove report.statements.sum(it => it.liters)
    == report.statements.filter(it => it.month == month).sum(it => it.liters)
      + report.statements.filter(it => it.month != month).sum(it => it.liters)
  prove report.dockets.sum(it => it.liters)
    == report.statements.sum(it => it.liters)
      + report.dockets.filter(it => verdict(it, report.rules) == :too_small).sum(it => it.liters)
      + report.dockets.filter(it => verdict(it, report.rules) == :too_large).sum(it => it.liters)
  Balance {
    pasted: report.pasted_liters,
    repeated: report.repeats.sum(it => it.record.liters),
    too_small: report.dockets
      .filter(it => verdict(it, report.rules) == :too_small)
      .sum(it => it.liters),
    too_large: report.dockets
      .filter(it => verdict(it, report.rules) == :too_large)
      .sum(it => it.liters),
    elsewhere: report.statements.filter(it => it.month != month).sum(it => it.liters),
    this_month: statements_for(report, month).sum(it => it.liters),
  }
}

proof fn verdicts_add_up(dockets: [Docket], rules: Rules) {
  claim dockets.sum(it => it.liters.units)
    == dockets.filter(it => verdict(it, rules) == :accepted).sum(it => it.liters.units)
      + dockets.filter(it => verdict(it, rules) == :too_small).sum(it => it.liters.units)
      + dockets.filter(it => verdict(it, rules) == :too_large).sum(it => it.liters.units)

  if dockets.size > 0 { verdicts_add_up(dockets[..dockets.size - 1], rules) }
}
