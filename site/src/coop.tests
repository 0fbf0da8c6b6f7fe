// A very small co-op for the page tests, whose figures can be worked out by hand.
import json
import test_tabs { BrowserTab, css, open_blank_tab, open_tab }
import ./navigation { Stage }
import ./sheets { Sheets }

pub const dockets = """
  Collected,Route,Farm,Liters,Bottle
  2027-02-28 06:00,North,Ash,1000,1
  2027-03-01 06:00,North,Ash,3000,2
  2027-03-01 07:00,North,Birch,500.5,1
  2027-03-02 06:00,North,Ash,1000,3
  2027-03-02 06:00,North,Ash,1000,3
  2027-03-02 07:00,North,Birch,50000,4
  2027-03-03 06:00,North,Ash,2000,15
  2027-03-20 07:00,South,Birch,700,
  """

pub const samples = """
  Tested,Bottle,Fat,Protein,Note
  2027-02-28 15:00,1,3.60,3.00,
  2027-03-01 15:00,2,4.00,3.40,
  2027-03-01 15:10,1,5.00,3.80,
  2027-03-02 15:00,3,,,Sour
  2027-03-02 15:10,4,5.10,3.90,
  2027-03-03 15:00,51,4.50,3.50,
  """

pub const intake = """
  Received,Route,Liters
  2027-02-28,North,1000
  2027-03-01 09:00,North,3490
  2027-03-02 09:00,North,1500
  2027-03-03 09:00,North,1900
  """

pub fn open_empty() -> BrowserTab {
  tab = open_tab("/")
  tab.click("Clear the example")
  tab
}

pub fn open_coop() -> BrowserTab {
  tab = open_empty()
  tab.type("Dockets", dockets)
  tab.type("Lab results", samples)
  tab.type("Factory intake", intake)
  tab
}

pub const all = Sheets { dockets, samples, intake }

// One visit to a farm with two tanks, which share a bottle.
pub const two_tanks = Sheets {
  dockets: "2027-03-01 06:00,N,Ash,1000,7\n2027-03-01 06:10,N,Ash,800,7",
  samples: "2027-03-01 14:00,7,4.00,3.40,",
}

// Opens a stage with the sheets already saved.
pub fn open_stage(stage: Stage, pasted: Sheets = all) -> BrowserTab {
  tab = open_blank_tab()
  tab.store(:local, "dockets.sheets", json.encode(pasted))
  tab.visit("/?stage={stage.name}")
  tab
}

pub fn go_to(tab: BrowserTab, stage: Stage) { tab.click(css("[data-stage={stage.name}]")) }

// The body of the table in `within`, with bars between each row's cells.
pub fn rows(tab: BrowserTab, within: Str) -> List<Text> {
  cells = tab.texts(css("{within} tbody tr > *"))
  cells.chunks(tab.count(css("{within} thead th"))).list().map(row => row.join(" | "))
}

// Why each sample is unmatched, as Pair and Statements list them.
pub fn reasons(tab: BrowserTab) -> List<Text> { tab.texts(css(".unmatched td.wrap")) }
