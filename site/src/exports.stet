// The files that a clerk takes away, written for a spreadsheet to open.
import csv
import ./explaining
import ./join/collections { Collection }
import ./join/leftovers { Leftover }
import ./join/records { Liters, Quality }
import ./join/report { Report }
import ./join/statements { Statement }
import ./wording

pub fn statements_file(statements: [Statement]) -> Text {
  file(
    "Farm,Month,Liters,Fat %,Protein %,Liters tested,Liters borrowed,Liters untested",
    statements.map(statement => {
      [copy statement.farm, "{statement.month}", "{statement.liters}"].list()
        + figures(statement.quality)
        + [
          "{liters_where(statement, it => it.test is :own(_))}",
          "{liters_where(statement, it => it.test is :borrowed(_, _))}",
          "{liters_where(statement, it => it.test is :missing)}",
        ]
    }),
  )
}

pub fn collections_file(statements: [Statement], report: Report) -> Text {
  file(
    "Farm,Collected,Route,Bottle,Liters,Fat %,Protein %,Result,Why",
    collection_rows(statements, report),
  )
}

// The row has the collection's farm and liters, and is marked just if its result is borrowed.
spec fn shows(row: [Text], collection: Collection) -> Bool {
  row.size == 9
    and row[0] == collection.docket.farm
    and row[4] == "{collection.docket.liters}"
    and row[7].starts_with("Borrowed") == (collection.test is :borrowed(_, _))
}

fn collection_rows(statements: [Statement], report: Report) -> List<List<Text>> {
  spec lines = statements.flat_map(statement => statement.in_time_order())
  claim result.size == lines.size and every at, row in result { shows(row, lines[at]) }

  statements.flat_map(statement => statement.in_time_order()).map(it => collection_row(it, report))
}

fn collection_row(collection: Collection, report: Report) -> List<Text> {
  claim shows(result, collection)

  docket = collection.docket
  [
    copy docket.farm,
    wording.stamp(docket.at),
    copy docket.route,
    copy docket.bottle,
    "{docket.liters}",
  ].list()
    + figures(collection.quality())
    + [
      explaining.source(collection, report),
      if collection.test is :own(_) { "" } else { explaining.gap(collection, report) },
    ]
}

pub fn unmatched_file(unmatched: [Leftover], report: Report) -> Text {
  file("Tested,Bottle,Fat %,Protein %,Why", unmatched.map(leftover => {
    sample = report.samples[leftover.sample]
    [wording.test_stamp(sample.tested), copy sample.bottle].list()
      + figures(sample.quality)
      + [explaining.leftover(leftover, report)]
  }))
}

fn figures(quality: Quality?) -> List<Text> {
  if quality is some(found) { ["{found.fat}", "{found.protein}"] } else { ["", ""] }
}

fn liters_where(statement: Statement, is_wanted: fn(Collection) -> Bool) -> Liters {
  statement.collections.filter(is_wanted).sum(it => it.docket.liters)
}

// Excel needs the mark at the start to read accented names.
fn file(heading: Str, rows: [List<Text>]) -> Text {
  var writer = csv.Writer.for_people(',')
  for row in rows { writer.write_row(row) }
  "\u{feff}{heading}\r\n{writer.take_text()}"
}
