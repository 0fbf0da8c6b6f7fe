// The two ends of the clerk's work, for generated tests: what's pasted, and what the plain model
// says should then be in each file.
import csv
import ./join/drawn { Drawn }
import ./join/model { Account, Entry, Model }
import ./join/records { Quality, TestTime }
import ./reading/writing { Style }
import ./sheets { Sheets }

pub fn pasted(drawn: Drawn, style: Style) -> Sheets {
  Sheets {
    dockets: style.page(drawn, :dockets).text,
    samples: style.page(drawn, :samples).text,
    intake: style.page(drawn, :intake).text,
    date_order: style.date_order(),
  }
}

// The accounts for a month such as "2027-03", in order of their farms.
pub fn accounts_in(model: Model, month: Str) -> List<Account> {
  model.accounts.filter(it => it.month == month).sorted_by(it => it.farm[..])
}

// Drawn records are only in March and April.
fn day(at: Moment) -> Text {
  [_, month, date] =
    "{at}".first_bytes(10).split('-').list().map(it => Text(it)) else panic("that's a date")
  "{date.strip_prefix("0") else date} {if month == "03" { "Mar" } else { "Apr" }}"
}

fn stamp(at: Moment) -> Text { "{at}".first_bytes(16).replace("T", " ") }

fn test_stamp(tested: TestTime) -> Text {
  match tested {
    :at(moment) => stamp(moment)
    :during(date) => "{date.year}-{date.month.zero_pad(2)}-{date.day.zero_pad(2)}"
  }
}

pub fn when(at: Moment) -> Text { "{day(at)} {stamp(at).cut(' ').1 else ""}" }

pub fn mark(entry: Entry) -> Text {
  if entry.quality is none { return "Untested" }
  if entry.lenders.is_empty() { return "Tested" }
  if entry.is_shared { return "Borrowed from the same visit" }
  var days = entry.lenders.map(it => day(it.at))
  days.dedup()
  "Borrowed from {days.join(", ")}"
}

fn figures(quality: Quality?) -> Text { quality.map(it => "{it.fat} | {it.protein}") else " | " }

// The first cells of each row under a file's heading, with bars between them.
fn read_file(file: Str, cells: Int) -> List<Text> {
  rows = csv.rows(file, ',') catch e { panic("the file isn't CSV: {e}") }
  rows[1..].map(row => row[..cells].join(" | "))
}

pub fn expect_statements_file(file: Str, accounts: [Account]) {
  expect read_file(file, 8) == accounts.map(account => {
    shares = ["Tested", "Borrowed", "Untested"].map(word => {
      entries = account.entries.filter(it => mark(it).starts_with(word))
      "{entries.sum(it => it.docket.liters)}"
    })

    "{account.farm} | {account.month} | {account.liters} | {figures(account.quality)} | {shares.join(" | ")}"
  })
}

pub fn expect_collections_file(file: Str, accounts: [Account]) {
  entries = accounts.flat_map(account => account.entries.sorted_by(it => it.docket.at))
  expect read_file(file, 8) == entries.map(entry => {
    docket = entry.docket
    start = "{docket.farm} | {stamp(docket.at)} | {docket.route} | {docket.bottle}"
    "{start} | {docket.liters} | {figures(entry.quality)} | {mark(entry)}"
  })
}

pub fn expect_unmatched_file(file: Str, model: Model) {
  expect read_file(file, 4)
    == model.unmatched.map(it => "{test_stamp(it.tested)} | {it.bottle} | {figures(it.quality)}")
}
