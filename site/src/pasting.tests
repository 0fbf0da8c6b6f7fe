// Short ways for a test to paste text, and to read back what the reader and the join make of it.
import ./explaining
import ./join/leftovers { unmatched_samples }
import ./join/records { Docket, Quality, with_stubs }
import ./join/report { Report, join }
import ./join/rules { Rules }
import ./reading/cells { DateOrder }
import ./reading/columns { Sheet }
import ./reading/reader { Records }
import ./sheets { Sheets }
import ./wording

pub const ash = "2027-03-01 06:00,N,Ash,1000,7"

// Puts the usual headings over the dockets and the lab results, whose own lines then start at 2.
pub fn headed(dockets: Str, samples: Str = "") -> Sheets {
  Sheets {
    dockets: "Collected,Route,Farm,Liters,Bottle\n{dockets}",
    samples: "Tested,Bottle,Fat,Protein,Note\n{samples}",
  }
}

pub fn numbered(dockets: Str) -> Sheets {
  Sheets { dockets: "Collected,Route,Farm no,Farm,Liters,Bottle\n{dockets}" }
}

pub fn read_one(sheet: Sheet, text: Str, date_order: DateOrder = :day_first) -> Records {
  Sheets { date_order }.with_text(sheet, text).records()
}

pub fn complaints(records: Records) -> List<Text> {
  records.problems.map(it => "{it.line}: {it.message}")
}

// The dockets, and the lines that are listed among them with no liters.
pub fn listed(records: Records) -> List<Docket> { with_stubs(records.dockets, records.holds) }

pub fn joined(pasted: Sheets, rules: Rules = Rules {}) -> Report {
  records = pasted.records()
  join(records.dockets, records.holds, records.samples, rules)
}

// Each collection's liters and result, and where that came from.
pub fn results(report: Report) -> List<Text> {
  report.collections.map(
    it => "{wording.liters(it.docket.liters)} {figures(it.quality())} {explaining.source(it, report)}"
  )
}

pub fn totals(report: Report) -> List<Text> {
  report.statements.map(
    it => "{it.farm} {it.month} {wording.liters(it.liters)} {figures(it.quality)}"
  )
}

// The reason that's given for each unmatched sample.
pub fn unmatched(report: Report) -> List<Text> {
  unmatched_samples(report).map(it => explaining.leftover(it, report))
}

fn figures(quality: Quality?) -> Text { quality.map(it => "{it.fat} {it.protein}") else "- -" }
