// Follows generated records through the page, from its boxes to the printed sheets, the
// downloads and the runs, and compares those with the plain model.
import json
import test_tabs { BrowserTab, css }
import ../coop { go_to, open_stage, rows }
import ../join/drawn { Settings, busy_days }
import ../join/model { Account, Trip, model_of }
import ../join/records { Liters, Percent }
import ../join/rules { Method }
import ../reading/columns { Sheet }
import ../reading/writing { Style }
import ../sheets { Sheets }
import ../takeaways {
  accounts_in, expect_collections_file, expect_statements_file, expect_unmatched_file, mark, pasted,
  when,
}

with test_tabs

fn liters(amount: Liters) -> Text {
  decimals = ".{(amount.units % 100).zero_pad(2)}".replace(".00", "")
  "{(amount.units / 100).with_commas()}{decimals.strip_suffix("0") else decimals}"
}

fn percent(content: Percent?) -> Text { content.map(it => "{it}%") else "—" }

fn download(tab: BrowserTab, item: Str) -> Text {
  tab.click("Download CSV")
  tab.click(item)
  (tab.downloads().last() else panic("a file was asked for")).text()
}

fn expect_printed(tab: BrowserTab, accounts: [Account]) {
  expect tab.texts(css(".paper h2")) == accounts.map(it => copy it.farm)
  for index, account in accounts {
    paper = ".paper:nth-of-type({index + 1})"
    expect tab.texts(css("{paper} dd"))
      == [liters(account.liters), percent(account.quality?.fat), percent(account.quality?.protein)]

    // The model doesn't know why a test is missing, which follows the dot.
    lines = rows(tab, paper).map(row => Text(row.cut_text(" · ").0))
    expect lines == account.entries.sorted_by(it => it.docket.at).map(entry => {
      (docket, quality) = (entry.docket, entry.quality)
      start = "{when(docket.at)} | {docket.bottle} | {liters(docket.liters)}"
      "{start} | {percent(quality?.fat)} | {percent(quality?.protein)} | {mark(entry)}"
    })

    borrowed = account.entries.count(it => not it.lenders.is_empty())
    expect tab.count(css("{paper} tr.borrowed")) == borrowed
    expect tab.count(css("{paper} .trend-fat circle.borrowed")) == borrowed
  }
}

fn expect_runs(tab: BrowserTab, trips: [Trip]) {
  shown = rows(tab, ".runs").map(row => {
    cells = row.split_text(" | ").list()
    "{cells[1]} {cells[2]} {cells[3]} {cells[7]}"
  })

  expect shown.sorted()
    == trips
      .map(trip => {
        collected = liters(trip.dockets.sum(it => it.liters))
        "{trip.route} {trip.dockets.size} {collected} {trip.outcome}"
      })
      .sorted()
}

test "the sheets and the downloads have every accepted liter, and mark what's borrowed" {
  set_time_limit(120s)
  seed = each(0..6)
  style = Style {
    separator: seed % 3,
    dates: seed / 2,
    numbers: (seed + 1) % 3,
    has_heading: seed % 2 == 0,
    shuffle: u8(seed),
    has_crlf: seed >= 3,
    has_filler: true,
  }

  method = Method.all[seed % 4]
  drawn = busy_days(u32(seed), Settings {
    method,
    window: 1,
    turnaround: 0,
    look_back: 2,
    result_count: seed % 3,
    day_begins: 1,
  })

  (model, sheets) = (model_of(drawn), pasted(drawn, style))

  tab = open_stage(:paste, pasted: Sheets { date_order: sheets.date_order })
  tab.store(:local, "dockets.rules", json.encode(drawn.rules()))
  for sheet in Sheet.all { tab.paste(sheet.title, sheets.text(sheet)) }
  go_to(tab, :statements)
  expect_unmatched_file(download(tab, "The unmatched samples"), model)

  for (month, title) in [("2027-03", "March 2027"), ("2027-04", "April 2027")] {
    accounts = accounts_in(model, month)
    tab.type("Month", title)
    expect_statements_file(download(tab, "One line for each farm"), accounts)
    expect_collections_file(download(tab, "One line for each collection"), accounts)

    tab.click("Open all to print")
    tab.set_printing(true)
    expect_printed(tab, accounts)
    expect tab.texts(css(".paper hgroup p")) == accounts.map(_ => "Milk statement for {title}")
    tab.set_printing(false)
    tab.click("Close")

    go_to(tab, :compare)
    expect_runs(tab, model.trips.filter(it => it.day.starts_with(month)))
    go_to(tab, :statements)
  }
}
