import random
import test_tabs { BrowserTab, css }
import ../coop { go_to, open_stage, reasons, rows }
import ../join/fixtures { hour }
import ../pasting { ash, complaints, headed, joined, read_one, results, unmatched }
import ../sheets { Sheets }
import ./reader { Records }
import ../join/records { Hold }

fn held(text: Str) -> List<Text> { read_one(:dockets, text).holds.map(it => copy it.bottle) }

test "a line that's left out is read by the heading above it, and holds just its own bottle" {
  text = each(
    "\n// 2027-03-01 06:00,North,Ash,900,007,",
    "Bottle,Liters,Farm,Date\n // // #7,900,Ash,2027-03-01 06:00",
    "Farm,Date,Liters,Bottle\n// \"Ash, Upper\",2027-03-01 06:00,900,7",
    "Route\tDate\tFarm\tLiters\tBottle\n// \t2027-03-01 06:00\tAsh\t900\t7",
    "// Bottle,Liters,Farm,Route,Date\n//2027-03-01 06:00,North,Ash; Upper,900,7",
  )
  records = read_one(:dockets, text)
  expect records.left_out.map(it => (it.line, it.at, it.liters, it.bottle))
    == [(2, hour(6), 900, "7")]
  expect Records { ..records, left_out: [] }
    == Records { holds: [Hold { line: 2, at: hour(6), bottle: "7" }] }
}

test "a line holds each bottle that it names if there's no telling which is meant" {
  expect held("{each("", "// ")}2027-03-01 06:00,N,Ash,1,240,{each("7", "7,")}")[3..]
    == ["1", "240", "7"]
  expect held(
    "Date,Farm,Liters,Bottle,Driver\n2027-03-01 06:00,{each("Ash,1,240", "Ash,Upper,900")},7,"
  ).has("7")
  expect held("Date,Farm,Liters,Jar\n2027-03-01 06:00,Ash,900,7").has("7")
  expect held("Date,Farm,Liters,Bottle 1,Bottle 2\n2027-03-01 06:00,Ash,900,7,8") == ["7", "8"]
  expect held(`"2027-03-01 06:00","N","Ash","900","7`) == ["7"]
}

test "a remark holds no bottle, and nor does a line of another sheet" {
  expect held("// Checked by Jo, bottle 7, on Tuesday\n//").is_empty()
  expect read_one(:samples, "// 2027-03-01 14:00,7,4,3.4,\ndawn,7,4,3.4,").holds.is_empty()
}

const separators: List<Text> = [",", ";", "\t"]

const drivers_notes: List<Text> = [
  "",
  "late",
  "late; gate shut, dog loose",
  "a;b;c;d;e",
  "late\tagain",
  `2" hose`,
]

// One of Birch's dockets, with its columns in any order. Some of its separators aren't the sheet's,
// and there may be a stray one at its end.
fn muddled(seed: u32) -> (Text, Text) {
  var rng = random.new(seed)
  var columns: List<(Text, Text)> = [
    ("Collected", "2027-03-01 06:00"),
    ("Route", "N"),
    ("Farm", Text(["Birch", "", "Birch, Upper", "\"Birch; Upper\""][rng.below(4)])),
    ("Liters", Text(["900", "900", "900,5", "9oo"][rng.below(4)])),
    ("Bottle", "7"),
    ("Note", copy drivers_notes[rng.below(drivers_notes.size)]),
  ]
  if rng.chance(0.5) { rng.shuffle(edit columns) }

  usual = separators[rng.below(3)]
  var line = ""
  for at, (_, cell) in columns {
    if at > 0 {
      line.add(if rng.chance(0.8) { usual } else { separators[rng.below(3)] })
    }

    line.add(cell)
  }

  if rng.chance(0.3) { line.add(separators[rng.below(3)]) }
  (columns.map(it => copy it.0).join(usual), line)
}

test "a line that's reported or left out holds its bottle, whatever its separators" (seed: u32) {
  (heading, line) = muddled(seed)
  plain = read_one(:dockets, "{heading}\n{line}")

  // No reader could tell a line that reads as some other docket from that docket.
  if plain.problems.is_empty() and plain.dockets[0].bottle != "7" { return }

  records = read_one(:dockets, "{heading}\n{each("", "// ")}{line}")
  if not records.dockets.is_empty() { return }
  expect records.holds.any(it => it.bottle == "7" and (it.at else hour(6)) == hour(6))
}

test "a stray separator doesn't cost a held line its time, or make it hold another bottle" {
  cells = ["2027-03-01 06:00", "N", "Birch", "900", "7"]
  line = cells.map(it => Text(it)).join(each(",", ";")) + each("\t", "\t\t\t\t", " \t ")
  expect read_one(:dockets, "{each("", "// ")}{line}").holds
    == [Hold { line: 1, at: hour(6), bottle: "7" }]
}

test "a decimal comma between semicolons or tabs doesn't make a line hold a second bottle" {
  start =
    each("// 2027-03-01 06:00;N;Birch, Upper", "2027-03-01 06:00;N;", "2027-03-01 dawn;N;Birch")
  expect held("{start};900,5;7".replace(";", each(";", "\t"))) == ["7"]
}

test "a line that's left out holds a bottle that a wrong separator has joined to another cell" {
  ending = each("900,7", "900,7;late", "900;7,late", "900,5;7\t")
  expect held("Date;Farm;Liters;Bottle;Note\n// 2027-03-01 06:00;Birch;{ending}").has("7")
}

test "a line holds its bottle when a decimal comma has moved that into a blank column" {
  expect held("Date,Farm,Liters,Bottle,Note\n// 2027-03-01 06:00,Birch,900,5,7,") == ["5", "7"]
}

test "the sample of a docket with no farm doesn't go to the farm that had the bottle before" {
  pasted = Sheets {
    dockets: "{ash}\n2027-03-02 06:00,N,,900,7",
    samples: "2027-03-02 15:00,7,5.5,3.9",
  }

  expect complaints(pasted.records()) == ["2: Farm is blank."]
  expect joined(pasted).collections.map(it => it.sample) == [none]
}

const early_sample = "2027-03-01 14:00,7,4.00,3.40,"

test "a line whose liters won't read doesn't contest a later docket, though one of 0 liters does" {
  unread = headed("2027-03-01 05:00,N,Birch,9oo,7\n{ash}", samples: early_sample)
  expect complaints(unread.records()) == ["2: “9oo” isn't a number of liters."]
  expect results(joined(unread)) == ["1,000 4.00 3.40 Tested"]
  expect unmatched(joined(unread)).is_empty()

  empty = headed("2027-03-01 05:00,N,Birch,0,7\n{ash}", samples: early_sample)
  expect complaints(empty.records()).is_empty() and results(joined(empty)) == ["1,000 - - Untested"]
  expect unmatched(joined(empty))
    == ["Two dockets name it: Birch (1 Mar 05:00) and Ash (1 Mar 06:00)."]
}

test "if such a line and a docket of 0 liters repeat each other, the first decides" {
  (first, second, line) =
    each(("9oo", "0", "1,000 4.00 3.40 Tested"), ("0", "9oo", "1,000 - - Untested"))
  birch = "2027-03-01 05:00,N,Birch,{first},7\n2027-03-01 05:00,N,Birch,{second},7"
  expect results(joined(headed("{birch}\n{ash}", samples: early_sample))) == [line]
}

// The line that's named when two lines of 1 March, under Ash's, both stop its sample.
fn named_line(third: Str, fourth: Str) -> Text {
  [why] = unmatched(joined(headed("{ash}\n{third}\n{fourth}", samples: early_sample)))
    else panic("there's one sample")
  why.cut_text(" of the dockets").0
}

test named_line {
  "// 2027-03-01 09:00,N,Elm,900,7", "// 2027-03-01 08:00,N,Oak,900,7" => "Line 4"
  "2027-03-01 09:00,N,Elm,9oo,7", "// 2027-03-01 08:00,N,Oak,900,7"    => "Line 3"
  "2027-03-01 09:00,N,Elm,9oo,7", "2027-03-01 09:00,N,Oak,9oo,7"       => "Line 3"
  "2027-03-01 08:00,N,Elm,9oo,7", "2027-03-01 09:00,N,Oak,9oo,7"       => "Line 4"
  "// 2027-03-01 09:00,N,Elm,900,7", "2027-03-01 08:00,N,Oak,9oo,7"    => "Line 3"
  "2027-03-01 dawn,N,Elm,900,7", "2027-03-01 09:00,N,Oak,9oo,7"        => "Line 3"
}

test "a line that's listed as set aside counts as naming its bottle, even after the test" {
  (birch, why) = each(
    ("2027-03-02 06:00,N,Birch,9oo,7", "Every docket for this bottle is later than the test."),
    ("// 2027-03-02 06:00,N,Birch,900,7", "No docket names this bottle."),
  )
  expect unmatched(joined(headed(birch, samples: early_sample))) == [why]
}

test "a line whose liters won't read holds its bottle with a stray quote, and without it" {
  sample = early_sample.replace(",7,", each(",7,", `,7",`))
  expect unmatched(joined(headed(`2027-03-01 06:00,N,Birch,9oo,7"`, samples: sample)))
    == ["Line 2 of the dockets (1 Mar 06:00) holds this bottle, but is left out or won't read."]
}

const late_sample = "2027-03-02 14:00,7,5.50,3.90,"

fn open_statements(dockets: Str, samples: Str) -> BrowserTab {
  open_stage(:statements, pasted: headed(dockets, samples: samples))
}

test "Ash doesn't get Birch's result when Birch's line is left out or won't read" with test_tabs {
  birch = each(
    "// 2027-03-02 06:00,N,Birch,900,7",
    "2027-03-02 06:00,N,Birch,1,240,7",
    "2027-03-02 06:00,N,Birch,9oo,7",
  )
  why = "Line 3 of the dockets (2 Mar 06:00) holds this bottle, but is left out or won't read."

  tab = open_statements("{ash}\n{birch}", late_sample)
  expect rows(tab, ".farms") == ["Ash | 1,000 |  |  | 0 | 0 | 1"]
  expect reasons(tab) == [why]
  expect tab.screen().contains("1 pasted line couldn't be read") != birch.starts_with("//")

  both = open_statements("{ash}\n{birch}", "{late_sample}\n{early_sample}")
  expect rows(both, ".farms") == ["Ash | 1,000 | 4.00 | 3.40 | 1 | 0 | 0"]
  expect rows(both, ".unmatched") == ["2 Mar 14:00 | 7 | 5.50 | 3.90 | {why} | Correct"]
}

test "a line whose time won't read stops every sample of its bottle, even once it's left out"
    with test_tabs {
  birch = "{each("", "// ")}2027-03-02 dawn,N,Birch,900,7"
  tab = open_statements("{ash}\n{birch}", "{late_sample}\n{early_sample}")
  why = "Line 3 of the dockets holds this bottle, and its time won't read. Correct it or delete it."
  expect rows(tab, ".farms") == ["Ash | 1,000 |  |  | 0 | 0 | 1"]
  expect reasons(tab) == [why, why]
  expect tab.screen().contains("1 pasted line couldn't be read") != birch.starts_with("//")
}

test "a docket that's typed again isn't contested by the line that it replaces" with test_tabs {
  replaced = each("// {ash}", "2027-03-01 06:00,N,Ash,1,100,7", "2027-03-01 06:00,N,Ash,11oo,7")
  again = "2027-03-01 06:00,N,Ash,1100,7"
  tab = open_statements(each("{replaced}\n{again}", "{again}\n{replaced}"), early_sample)
  expect rows(tab, ".farms") == ["Ash | 1,100 | 4.00 | 3.40 | 1 | 0 | 0"]
  expect tab.is_visible("There are no unmatched samples.")
}

test "a line with a semicolon or a stray tab holds its bottle, even once it's left out"
    with test_tabs {
  set_time_limit(120s)
  birch = "2027-03-02 06:00,N,Birch,900,7"
  dockets = each(
    "Collected,Route,Farm,Liters,Bottle,Note\n{ash},\n{birch},late; gate shut, dog loose",
    "Collected,Route,Farm,Liters,Bottle\n{ash}\n{birch}\t",
  )
  tab = open_stage(:paste, pasted: Sheets { dockets, samples: "2027-03-02 14:00,7,5.00,3.80," })
  expect tab.texts(css(".problems strong")) == ["Line 3:"]
  for is_left_out in [false, true] {
    if is_left_out {
      go_to(tab, :paste)
      tab.click("Correct line 3 of Dockets")
      tab.click("Leave this line out")
    }

    go_to(tab, :statements)
    expect rows(tab, ".farms") == ["Ash | 1,000 |  |  | 0 | 0 | 1"]
    expect reasons(tab)
      == ["Line 3 of the dockets (2 Mar 06:00) holds this bottle, but is left out or won't read."]
  }
}
