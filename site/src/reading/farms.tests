// The join's claims take the reader's word for which dockets are the same farm's. Here a co-op's
// farms are written in many ways, and have to come out as just those farms.
import ../join/drawn { Choice, Small }
import ../pasting { read_one }
import ../sheets { Sheets }
import ./reader { read_sheets }

// Some share a name, and some have no number yet.
table Farm     | title: Str | number: Str {
  murphy       | "Murphy"   | "104"
  other_murphy | "Murphy"   | "1040"
  ash          | "Ash"      | "A7"
  birch        | "Birch"    | ""
  cedar        | "Cedar"    | ""
}

data Spelling { farm: Farm, zeros: Small, is_shouted: Bool }
data Habits { noun: Small, suffix: Choice, is_number_first: Bool, no_number: Choice }

fn Habits.heading(self) -> Text {
  noun = ["Farm", "Supplier", "Producer"][@noun]
  @in_order(noun, "{noun} {["No.", "number", "ID", "code", "#"][@suffix]}")
}

fn Habits.write(self, mention: Spelling) -> Text {
  farm = mention.farm
  number = if farm.number.is_empty() {
    Text(["", "-", "n/a", "0", "TBC"][@no_number])
  } else if farm.number.to_int() is none {
    Text(farm.number)
  } else {
    "0".repeat(mention.zeros) + farm.number
  }

  cells = @in_order(farm.title, number)
  if mention.is_shouted { cells.upper_ascii() } else { cells.lower_ascii() }
}

fn Habits.in_order(self, name: Str, number: Str) -> Text {
  if @is_number_first { "{number},{name}" } else { "{name},{number}" }
}

test "two dockets are read as one farm's just if they are" (
  mentions: List<Spelling>,
  habits: Habits,
) {
  lines = mentions.map(it => "2027-03-01 06:00,{habits.write(it)},100,7\n").join("")
  records = read_one(:dockets, "Date,{habits.heading()},Liters,Bottle\n{lines}")
  expect records.problems.is_empty()
  for i, docket in records.dockets {
    expect docket.farm.lower_ascii().starts_with(mentions[i].farm.title.lower_ascii())
    expect records.dockets.map(it => it.farm == docket.farm)
      == mentions.map(it => it.farm == mentions[i].farm)
  }
}

test "zeros in front never make a second farm or route" (number: u16, a: Small, b: Small) {
  (first, second) = ("{"0".repeat(a)}{number}", "{"0".repeat(b)}{number}")
  records = read_sheets(
    "2027-03-01 06:00,{first},{first},100,7\n2027-03-02 06:00,{second},{second},100,7",
    "",
    "2027-03-01 09:00,{second},100",
    :day_first,
  )
  expect records.dockets.map(it => "{it.route} {it.farm}") == ["{first} {first}", "{first} {first}"]
  expect records.intakes.map(it => copy it.route) == [first]
}

// A docket's number and name, which needn't agree.
data Entry { is_104: Bool, name: Choice, is_shouted: Bool }

fn Entry.number(self) -> Int {
  if @is_104 { 104 } else { 17 }
}

fn Entry.written(self) -> Text {
  name = ["Kelly", "Murphy", "Ash", "", "Birch"][@name]
  if @is_shouted { name.upper_ascii() } else { name }
}

test "a number's dockets are one farm's, under the name that most of them give" (
  entries: List<Entry>,
) {
  lines = entries.map(it => "2027-03-01 06:00,{it.number()},{it.written()},100,7\n").join("")
  records = read_one(:dockets, "Date,Farm no,Farm,Liters,Bottle\n{lines}")
  for i, entry in entries {
    named = entries.filter(it => it.is_104 == entry.is_104 and it.written() != "")
    votes = named.map(it => named.count(other => other.name == it.name))
    winner = votes.find_where(count => votes.all(it => it <= count)).map(at => named[at])
    expect records.dockets[i].farm
      == (winner.map(it => "{it.written()} ({entry.number()})") else "{entry.number()}")
    expect records.farm_doubts.any(it => it.docket == records.dockets[i])
      == (entry.written() != "" and winner?.name != entry.name)
  }
}

const spellings = [
  ["Pat O'Brien", "PAT  O’BRIEN", "pat \u{a0}o'brien"],
  ["Ó Sé", "Ó   SÉ", "ó sé"],
  ["Pat OBrien", "PAT OBRIEN", "pat  obrien"],
]

table Number | text: Str {
  blank      | ""
  dash       | "-"
  own        | "17"
  namesakes  | "18"
  unknown    | "n/a"
  zero       | "0"
}

// Each family has numbers of its own, so no docket here has a wrong one.
data Signature { family: Small, spelling: Small, number: Number }

fn Signature.cells(self) -> Text {
  prefix = if @number is :own | :namesakes { "{@family + 1}" } else { "" }
  "{prefix}{@number.text},{spellings[@family][@spelling]}"
}

test "leaving off a number, or typing a name another way, makes no second farm" (
  signatures: List<Signature>,
) {
  lines = signatures.map(it => "2027-03-01 06:00,{it.cells()},100,7\n").join("")
  records = read_one(:dockets, "Date,Farm no,Farm,Liters,Bottle\n{lines}")
  farms = signatures.map(signed => {
    known = [Number.own, :namesakes].filter(
      number => signatures.any(it => it.family == signed.family and it.number == number)
    )
    is_blank = signed.number is :blank | :dash
    number = if not is_blank {
      signed.number
    } else if known is [only] {
      only
    } else {
      Number.blank
    }

    (signed.family, number, is_blank and known.size == 2)
  })

  for i, docket in records.dockets {
    expect records.dockets.map(it => it.farm == docket.farm) == farms.map(it => it == farms[i])
    (_, _, is_doubtful) = farms[i]
    expect records.farm_doubts.any(it => it.docket == docket) == is_doubtful
  }
}

test "a name that only a doubtful docket gives doesn't draw others to that number" {
  lines =
    ["104,Kelly", "104,Murphy", "104,Murphy", ",Kelly"].map(it => "2027-03-01 06:00,{it},100,7\n")
  records = read_one(:dockets, "Date,Farm no,Farm,Liters,Bottle\n{lines.join("")}")
  expect records.dockets[3].farm == "Kelly" and records.farm_doubts.map(it => it.docket.line) == [2]
}

test "a line that's left out has no say in a farm's heading" {
  records = Sheets {
    dockets: """
      Date,Farm no,Farm,Liters,Bottle
      // 2027-03-01 06:00,104,Kelly,900,1
      // 2027-03-01 07:00,,ASH,900,2
      // 2027-03-01 08:00,17,Ash,900,3
      2027-03-02 06:00,104,Murphy,900,1
      2027-03-02 07:00,,Ash,900,2
      """,
  }.records()

  expect records.dockets.map(it => copy it.farm) == ["Murphy (104)", "Ash"]
  expect records.farm_doubts.is_empty()
}

test "farms that share a name are told apart by their numbers" {
  records = read_one(:dockets, """
    Date,Farm no,Farm,Liters,Bottle
    2027-03-01 06:00,104,Murphy,100,1
    2027-03-01 07:00,221,Murphy,100,2
    2027-03-02 06:00,104,J. Murphy,100,3
    """)
  expect records.dockets.map(it => copy it.farm) == ["Murphy (104)", "Murphy (221)", "Murphy (104)"]
}

fn farms(heading: Str, first: Str, second: Str) -> List<Text> {
  records = read_one(:dockets, """
    Date,{heading},Liters,Bottle
    2027-03-01 06:00,{first},100,1
    2027-03-02 06:00,{second},100,2
    """)
  records.dockets.map(it => copy it.farm)
}

test "two farms that have no number yet aren't taken for one" {
  expect farms("Farm no,Farm", "-,Ash", "-,Birch") == ["Ash", "Birch"]
  expect farms("Farm no,Farm", "n/a,Ash", "n/a,Birch") == ["Ash (n/a)", "Birch (n/a)"]
}

test "a farm is still one farm when a spreadsheet has dropped its zeros" {
  expect farms("Farm no,Farm", "0104,Ash", "104,Ash") == ["Ash (0104)", "Ash (0104)"]
}

test "a farm's number counts under its other usual headings" {
  heading = each("Farm,Farm #", "Producer,Producer number")
  expect farms(heading, "Murphy,104", "Murphy,221") == ["Murphy (104)", "Murphy (221)"]
}
