import random
import test_tabs { css }
import ../coop { go_to, open_coop, open_empty, rows }
import ../example
import ../reading/columns { Sheet }
import ../sheets { Sheets }

with test_tabs

test "lines that won't read are listed under their own box" {
  set_time_limit(120s)
  tab = open_empty()
  tab.type("Factory intake", "2027-03-01,North,100\n2027-03-02,North,lots")
  expect tab.texts(css(".sheet-intake li span")) == ["Line 2: “lots” isn't a number of liters."]
  tab.type("Dockets", "x\n".repeat(8))
  expect tab.texts(css(".sheet-dockets li"))[5] == "3 more after these."
}

test "the order of dates can be changed" {
  set_time_limit(120s)
  tab = open_empty()
  tab.type("Factory intake", "3/31/2027,North,100")
  expect tab.count(css(".problems li")) == 1
  tab.type("Order of dates", "Month first (12/31/2026)")
  expect tab.count(css(".problems li")) == 0
}

test "a dropped file goes under what's there, and one that isn't text is refused" {
  set_time_limit(120s)
  tab = open_coop()
  tab.add_file("more.csv", "text/csv", "Route;Date;Liters\r\nSouth;2027-03-20;700\r\n".bytes)
  tab.add_file("book.xlsx", "application/zip", [0x50, 0x4b, 0xff])
  tab.drop_files(css(".sheet-intake"), ["more.csv", "book.xlsx"])
  expect tab.value("Factory intake") == "{coop.intake}\nRoute;Date;Liters\nSouth;2027-03-20;700\n"
  expect tab.texts(css(".count"))[2] == "5 loads"
  expect tab.screen().contains("book.xlsx isn't UTF-8 text.")
}

test "a dropped file replaces the example" {
  set_time_limit(120s)
  tab = open_empty()
  tab.click("Load the example")
  tab.add_file("own.csv", "text/csv", coop.dockets.bytes)
  tab.drop_files(css(".sheet-dockets"), ["own.csv"])
  expect tab.value("Dockets") == coop.dockets
}

test "pasted rows replace the example, but are added to the clerk's own" {
  set_time_limit(120s)
  tab = open_empty()
  tab.click("Load the example")
  tab.paste("Factory intake", coop.intake)
  expect tab.value("Factory intake") == coop.intake
  tab.paste("Factory intake", "\n2027-03-20,South,700\n2027-03-21,South,700\n")
  expect tab.texts(css(".count"))[2] == "6 loads"
}

test "the clerk's own lines outlast the example that they were put in with" {
  set_time_limit(120s)
  own = "Received,Route,Liters\n2027-03-01,North,100\n"
  tab = coop.open_stage(:paste, pasted: Sheets { intake: "// Example records\n{own}" })
  tab.paste("Factory intake", "2027-03-02,North,200\n2027-03-03,North,300\n")
  expect tab.texts(css(".count"))[2] == "3 loads"
}

test "clearing the example keeps a line that was added to it" {
  set_time_limit(120s)
  tab = coop.open_stage(:paste, pasted: example.sheets().with_more(:intake, "2027-03-01,North,100"))
  tab.click("Clear the example")
  expect tab.value("Factory intake") == "Received,Route,Liters\n2027-03-01,North,100\n"
}

test "made-up records are still owned up to once the line above them has gone" {
  set_time_limit(120s)
  samples = example.sheets().samples.replace("// Example records\n", "")
  tab = coop.open_stage(:paste, pasted: Sheets { dockets: coop.dockets, samples })
  expect tab.is_visible("Made-up records are still in: Lab results.")
}

type Riddance = button | paste | file

// Some of the example's lines, as they might be after a look round, with the clerk's among them.
fn mixed(sheet: Sheet, own: [Text], has_mark: Bool, seed: Int) -> Text {
  var rng = random.new(seed)
  all = example.sheets().text(sheet).lines().map(it => Text(it))
  var lines = List.filled_by(4, _ => copy all[2 + rng.below(all.size - 2)])
  lines[0] = "// {lines[0]}"
  if has_mark { lines[1].add("0") }
  for line in own { lines.insert(rng.below(lines.size + 1), line) }
  (all[(if has_mark { 0 } else { 1 })..2].list() + lines).join("\n")
}

test "however the example goes, just its own lines go with it" {
  set_time_limit(120s)
  (sheet, riddance, has_mark) = (each(Sheet.all), each(Riddance.all), each(true, false))
  [heading, a, b, c, d, ..] =
    coop.all.text(sheet).lines().map(it => Text(it)) else panic("it's long")
  (typed, more) = ([a, "// {b}"].list(), [c, d].list())
  text = mixed(sheet, typed, has_mark, Int(sheet) * 3 + Int(riddance))

  tab = coop.open_stage(:paste, pasted: Sheets {}.with_text(sheet, text))
  expect tab.is_visible("Made-up records are still in: {sheet.title}.")
  match riddance {
    :button => tab.click("Clear the example")
    :paste => tab.paste(sheet.title, more.join("\n"))
    :file => {
      tab.add_file("more.csv", "text/csv", more.join("\n").bytes)
      tab.drop_files(css(".sheet-{sheet.name}"), ["more.csv"])
    }
  }

  expect tab.value(sheet.title).lines().map(it => Text(it)).sorted()
    == ([heading].list() + typed + (if riddance == :button { [] } else { more })).sorted()
  expect not tab.is_visible("Clear the example")
}

test "Analysis date and Flag are read, and the columns that aren't are named" {
  set_time_limit(120s)
  (flag, ash, source) = each(
    ("", "Ash | 1,000 | 4.00 | 3.40 | 1 | 0 | 0", "Tested"),
    ("Sour", "Ash | 1,000 |  |  | 0 | 0 | 1", "Untested · Sample spoiled or unreadable"),
  )
  tab = coop.open_stage(:statements, pasted: Sheets {
    dockets: """
      Collected,Route,Farm,Liters,Bottle
      2027-03-01 06:00,N,Ash,1000,7
      2027-03-02 06:00,N,Birch,900,7
      """,
    samples: """
      Date,Analysis date,Bottle,Fat,Protein,SCC,Flag
      2027-03-02 09:00,2027-03-01 14:00,7,4.00,3.40,180,{flag}
      """,
  })

  expect rows(tab, ".farms") == [ash, "Birch | 900 |  |  | 0 | 0 | 1"]
  tab.click("Ash")
  expect tab.texts(css(".paper td:last-child")) == [source]
  tab.click("Close")

  go_to(tab, :paste)
  expect tab.texts(css(".sheet-samples .ignored")) == ["Ignored columns: Date, SCC"]
  expect tab.count(css(".ignored")) == 1
}

test "the time of sampling isn't taken for the time of the test" {
  set_time_limit(120s)
  sampled = each("Sampled", "Taken", "Drawn", "Collected on")
  tab = coop.open_stage(:statements, pasted: Sheets {
    dockets: "2027-03-01 18:00,N,Ash,1000,7\n2027-03-02 17:00,N,Birch,900,7",
    samples: "{sampled},Time,Bottle,Fat,Protein,Tested\n2027-03-01,18:00,7,5.50,3.90,2027-03-02",
  })

  expect rows(tab, ".farms") == ["Ash | 1,000 |  |  | 0 | 0 | 1", "Birch | 900 |  |  | 0 | 0 | 1"]
  [unmatched] = rows(tab, ".unmatched") else panic("there's one sample")
  expect unmatched.starts_with("2 Mar | 7 |") and unmatched.contains("Add the test's time.")
  go_to(tab, :paste)
  expect tab.texts(css(".sheet-samples .ignored")) == ["Ignored columns: {sampled}, Time"]
}
