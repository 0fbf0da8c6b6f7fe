test "liters are read with either decimal mark, and with their thousands grouped" {
  expect read_liters(each("1240", "1,240", "1.240", "1 240", "1'240", "1240 L", "1240.00")) == 1240
  expect read_liters(each("1240.5", "1240,5", "1,240.50", "1.240,5")) == 1240.5
  expect read_liters("0") == 0
}

test "liters that could be misread are refused" {
  expect read_liters(
    each("", "12o0", "-5", "1,24,0", "0.500", "1240.500", "1e3", "1000001", "12 5")
  ) is none
}

test "fat and protein are read to two decimals" {
  expect read_content(each("4.13", "4,13", "4.13 %", "4.125", "4.1349")) == 4.13
  expect read_content(each("", "sour", "-1", "100.01")) is none
}

test "a bottle's number doesn't depend on how it was typed" {
  expect read_bottle(each("417", "0417", "#417")) == "417"
  expect read_bottle("b-07") == "B-07"
  expect read_bottle("000") == "0"
  expect read_bottle("-") == ""
}

test "only a whole word says that a sample is spoiled" {
  expect says_spoiled(each("SOUR", "late, sour.", "not cold, spoilt"))
  expect not says_spoiled(each("", "source: tank 2", "cloth filter", "not spoiled"))
}

fn read(cell: Str, order: DateOrder = :day_first) -> Text {
  (day, clock) = read_when(cell, order) else return "refused"
  "{day} {clock.map(it => "{it.hour}h{it.minute}") else "all day"}"
}

test "dates are read in the chosen order, unless the year comes first" {
  expect read(each("2027-03-04 6:05", "2027-03-04T06:05:00", "4/3/2027 06:05", "04.03.27 6:05 AM"))
    == "2027-03-04 6h5"
  expect read("4/3/2027", order: :month_first) == "2027-04-03 all day"
  expect read("2027-03-04", order: :month_first) == "2027-03-04 all day"
}

test "noon and midnight are told apart" {
  expect read("2027-03-04 12:10am") == "2027-03-04 0h10"
  expect read("2027-03-04 12:10 pm") == "2027-03-04 12h10"
  expect read("2027-03-04 1:10 pm") == "2027-03-04 13h10"
}

test "a time that doesn't exist, or that has a zone, is refused" {
  expect read(
    each(
      "2027-02-29",
      "13/13/27",
      "4/3",
      "2027-03-04 24:00",
      "2027-03-04 13:00 pm",
      "2027-03-04T06:05:00Z",
    )
  ) == "refused"
}

test "no cell makes a reader panic" (cell: Text, order: DateOrder) {
  _ = (read_liters(cell), read_content(cell), read_bottle(cell), read_when(cell, order))
}

test "dates are told from other cells, even if they won't read" {
  expect looks_like_date(
    each("13/1/27", "1/13/27", "2027-03-01T06:00Z", "1st March", "Mon 1 Mar 6:00 pm")
  )
  expect not looks_like_date(each("", "180", "4.12", "18:00", "May", "Mon", "May Farm 2", "B12"))
}

// What a laboratory may find wrong, as README.md lists it.
const faults: List<Text> = [
  "spoiled", "spoilt", "spoilage", "sour", "soured", "clotted", "curdled", "frozen", "broken",
  "leaked", "leaking", "reject", "rejected", "void", "invalid", "fail", "failed",
]

// A note is made of these, so that what it means is known without reading it.
type Phrase =
  | harmless(u8)
  | found(u8)
  | denied(first: u8, more: List<u8>)
  | found_after_or(u8)
  | not_valid(u8)

fn fault(choice: u8) -> Text { copy faults[Int(choice) % faults.size] }

fn Phrase.text(self) -> Text {
  match self {
    :harmless(at) => Text(["valid", "late", "no label", "not validated", "warm or late"][at % 5])
    :found(at) => fault(at)
    :not_valid(at) =>
      Text(["not valid", "not_valid", "no not valid", "not sour or not valid"][at % 4])
    :denied(first, more) =>
      "{["no", "not"][more.size % 2]} {([first].list() + more).map(fault).join(" or ")}"
    :found_after_or(at) => "{["no label", "not sour,", "not sour or warm"][at % 3]} or {fault(at)}"
  }
}

test "a note spoils a sample just if it names a fault that it doesn't deny" (
  before: Phrase,
  after: Phrase?,
  is_shouted: Bool,
) {
  phrases = if after is some(second) { [before, second].list() } else { [before].list() }
  note = phrases.map(it => it.text()).join(each(", ", ". ", " - ", " but ", " and ", " "))
  expect says_spoiled(if is_shouted { note.upper_ascii() } else { note })
    == phrases.any(it => it is :found(_) | :found_after_or(_) | :not_valid(_))
}
