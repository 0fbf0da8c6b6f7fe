import test_tabs { css }
import ../coop { open_coop, open_empty }

with test_tabs

test "lines that won't read are listed under their own box" {
  set_time_limit(120s)
  tab = open_empty()
  tab.type("Factory intake", "2027-03-01,North,100\n2027-03-02,North,lots")
  expect tab.texts(css(".sheet-intake li span")) == ["Line 2: “lots” isn't a number of liters."]
  tab.type("Dockets", "x\n".repeat(8))
  expect tab.texts(css(".sheet-dockets li"))[5] == "3 more after these."
}

test "the order of dates can be changed" {
  set_time_limit(120s)
  tab = open_empty()
  tab.type("Factory intake", "3/31/2027,North,100")
  expect tab.count(css(".problems li")) == 1
  tab.type("Order of dates", "Month first (12/31/2026)")
  expect tab.count(css(".problems li")) == 0
}

test "a dropped file goes under what's there, and one that isn't text is refused" {
  set_time_limit(120s)
  tab = open_coop()
  tab.add_file("more.csv", "text/csv", "Route;Date;Liters\r\nSouth;2027-03-20;700\r\n".bytes)
  tab.add_file("book.xlsx", "application/zip", [0x50, 0x4b, 0xff])
  tab.drop_files(css(".sheet-intake"), ["more.csv", "book.xlsx"])
  expect tab.value("Factory intake") == "{coop.intake}\nRoute;Date;Liters\nSouth;2027-03-20;700\n"
  expect tab.texts(css(".count"))[2] == "5 loads"
  expect tab.screen().contains("book.xlsx isn't UTF-8 text.")
}

test "a dropped file replaces the example" {
  set_time_limit(120s)
  tab = open_empty()
  tab.click("Load the example")
  tab.add_file("own.csv", "text/csv", coop.dockets.bytes)
  tab.drop_files(css(".sheet-dockets"), ["own.csv"])
  expect tab.value("Dockets") == coop.dockets
}

test "pasted rows replace the example, but are added to the clerk's own" {
  set_time_limit(120s)
  tab = open_empty()
  tab.click("Load the example")
  tab.paste("Factory intake", coop.intake)
  expect tab.value("Factory intake") == coop.intake
  tab.paste("Factory intake", "\n2027-03-20,South,700\n2027-03-21,South,700\n")
  expect tab.texts(css(".count"))[2] == "6 loads"
}
