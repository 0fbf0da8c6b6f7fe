import test_tabs
import ../coop { open_stage }
import ../sheets { Sheets }

with test_tabs

// The file's name, and then its lines.
fn downloaded(item: Str, pasted: Sheets = coop.all) -> List<Text> {
  tab = open_stage(:statements, pasted: pasted)
  tab.click("Download CSV")
  tab.click(item)
  [file] = tab.downloads() else panic("one file was asked for")
  text = file.text().replace("\u{feff}", "")
  [copy file.name].list() + text.lines().map(line => Text(line))
}

test "the file of farms has the month's statements" {
  expect downloaded("One line for each farm") == [
    "statements-2027-03.csv",
    "Farm,Month,Liters,Fat %,Protein %,Liters tested,Liters borrowed,Liters untested",
    "Ash,2027-03,6000.00,3.95,3.35,3000.00,3000.00,0.00",
    "Birch,2027-03,1200.50,5.00,3.80,500.50,0.00,700.00",
  ]
}

test "the file of collections marks what's borrowed" {
  expect downloaded("One line for each collection")[2..] == [
    "Ash,2027-03-01 06:00,North,2,3000.00,4.00,3.40,Tested,",
    "Ash,2027-03-02 06:00,North,3,1000.00,3.90,3.30,\"Borrowed from 28 Feb, 1 Mar\",Sample spoiled or unreadable",
    "Ash,2027-03-03 06:00,North,15,2000.00,3.90,3.30,\"Borrowed from 28 Feb, 1 Mar\",No sample matched",
    "Birch,2027-03-01 07:00,North,1,500.50,5.00,3.80,Tested,",
    "Birch,2027-03-20 07:00,South,,700.00,,,Untested,No bottle",
  ]
}

test "the file of unmatched samples gives their reasons" {
  expect downloaded("The unmatched samples")[3..]
    == ["2027-03-03 15:00,51,4.50,3.50,No docket names this bottle."]
}

test "a farm's name can't run as a formula" {
  pasted = Sheets { dockets: "2027-03-01 06:00,North,=1+1,100,1" }
  expect downloaded("One line for each farm", pasted: pasted)[2].contains("'=1+1")
}

test "a test with no time is downloaded with its date alone" {
  pasted =
    coop.two_tanks.with_text(:samples, "2027-03-02,98,4.00,3.40,\n2027-03-02 00:00,99,5.00,3.80,")
  expect downloaded("The unmatched samples", pasted: pasted)[2..] == [
    "2027-03-02,98,4.00,3.40,No docket names this bottle.",
    "2027-03-02 00:00,99,5.00,3.80,No docket names this bottle.",
  ]
}
