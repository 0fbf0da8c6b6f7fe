// Reads single cells as people and spreadsheets write them. Anything doubtful gives none.
import time { Date, TimeOfDay }
import unicode
import ../join/records { Content, Liters, Percent, Volume }

pub table DateOrder | label: Str {
  day_first         | "Day first (31/12/2026)"
  month_first       | "Month first (12/31/2026)"
}

// Liters never have three decimals, so a mark before exactly three digits groups thousands.
pub fn read_liters(cell: Str) -> Volume? {
  lower = unicode.lower(cell)
  number = unicode.trim(lower.strip_suffix("l") else lower)
  plain = number.replace(",", ".").replace(" ", ".").replace("\u{a0}", ".").replace("'", ".")
  var groups = plain.split('.').list()
  if groups.any(group => not is_digits(group)) { return none }

  var decimals = "0"
  if groups.size > 1 and groups[groups.size - 1].size < 3 {
    decimals = try groups.pop()
    if not (number.ends_with(".{decimals}") or number.ends_with(",{decimals}")) { return none }
  }

  if groups.size > 1 and not are_thousands(groups) { return none }

  var whole = ""
  for group in groups { whole.add(group) }
  Volume.of(try Liters.read("{whole}.{decimals}"))
}

fn are_thousands(groups: [Str]) -> Bool {
  groups[0].size <= 3 and not groups[0].starts_with("0") and groups[1..].all(it => it.size == 3)
}

fn is_digits(text: Str) -> Bool { not text.is_empty() and text.bytes.all(it => it.is_digit()) }

type Measured = Decimal(6)

// A laboratory that reports more than two decimals is rounded to two.
pub fn read_content(cell: Str) -> Content? {
  number = (cell.strip_suffix("%") else cell).trim().replace(",", ".")
  Content.of(try Percent.from_decimal(try Measured.read(number), :half_up))
}

pub fn read_bottle(cell: Str) -> Text {
  number = (cell.strip_prefix("#") else cell).trim()
  if number == "-" { "" } else { without_zeros(number).upper_ascii() }
}

// Spreadsheets drop leading zeros, so 0417 and 417 are the same bottle, farm or route.
pub fn without_zeros(cell: Str) -> Str {
  if not is_digits(cell) { return cell }
  var number = cell
  while number.size > 1 and number.strip_prefix("0") is some(rest) { number = rest }

  number
}

// A cell in a column of yes and no.
pub fn is_ticked(cell: Str) -> Bool {
  cell.lower_ascii() is not ("" | "no" | "n" | "false" | "0" | "-" | "n/a" | "none" | "ok")
}

const spoiled_words: List<Text> = [
  "spoiled", "spoilt", "spoilage", "sour", "soured", "clotted", "curdled", "frozen", "broken",
  "leaked", "leaking", "reject", "rejected", "void", "invalid", "fail", "failed",
]

pub fn says_spoiled(note: Str) -> Bool {
  var spaced = ""
  for letter in note.lower_ascii().replace(" -", ",").replace("- ", ",").chars {
    match letter {
      'a'..='z' => spaced.push_char(letter)
      ' ' | '\u{a0}' | '-' | '_' => spaced.push(' ')
      // Any other mark is a word of its own, since "No, sour" doesn't deny that it's sour.
      else => spaced.add(" . ")
    }
  }

  // Whether the next word would be denied, and whether the last was a spoiling word that was.
  var is_denied = false, follows_denied = false, follows_not = false
  for word in spaced.words() {
    is_spoiling = spoiled_words.any(it => it == word)
    if (is_spoiling and not is_denied) or (follows_not and word == "valid") { return true }
    is_denied = word is "not" | "no" or (follows_denied and word == "or")
    follows_denied = is_spoiling
    follows_not = word == "not"
  }

  false
}

// Reads a date, and the time of day if one follows it.
pub fn read_when(cell: Str, order: DateOrder) -> (Date, TimeOfDay?)? {
  (date, clock) = if cell.has('T') { cell.cut('T') } else { cell.cut(' ') }
  day = try read_date(date, order)
  match clock {
    some(written) => (day, try read_time(written.trim()))
    none => (day, none)
  }
}

const months: List<Text> = [
  "january", "february", "march", "april", "may", "june", "july", "august", "september", "october",
  "november", "december",
]

const weekdays: List<Text> = [
  "monday", "tuesday", "wednesday", "thursday", "friday", "saturday", "sunday",
]

// Whether a person would take it for a date, even if it's one that won't read, such as "1 Mar".
pub fn looks_like_date(cell: Str) -> Bool {
  if not cell.bytes.any(it => it.is_digit()) { return false }
  start = cell.cut(' ').0.cut('T').0
  if DateOrder.all.any(order => read_date(start, order) is not none) { return true }

  var spaced = ""
  for letter in cell.lower_ascii().bytes {
    spaced.push(if letter is 'a'..='z' { letter } else { ' ' })
  }

  words = spaced.words().list().filter(it => it.size >= 3 and not is_short_for(it, weekdays))
  words is [only] and is_short_for(only, months)
}

fn is_short_for(word: Str, names: [Text]) -> Bool { names.any(it => it.starts_with(word)) }

fn read_date(text: Str, order: DateOrder) -> Date? {
  plain = text.replace("/", "-").replace(".", "-")
  [a, b, c] = plain.split('-').list() else return none
  (first, second, third) = (try a.parse_digits(10), try b.parse_digits(10), try c.parse_digits(10))
  if a.size == 4 { return Date.of(first, second, third) }

  year = match c.size {
    2 => 2000 + third
    4 => third
    else => return none
  }

  if order == :day_first { Date.of(year, second, first) } else { Date.of(year, first, second) }
}

pub fn read_time(text: Str) -> TimeOfDay? {
  lower = text.lower_ascii()
  if lower.strip_suffix("am") is some(clock) { return read_twelve_hour(clock.trim(), 0) }
  if lower.strip_suffix("pm") is some(clock) { return read_twelve_hour(clock.trim(), 12) }
  read_clock(lower)
}

fn read_twelve_hour(text: Str, from_hour: Int) -> TimeOfDay? {
  clock = try read_clock(text)
  if not (1 <= clock.hour <= 12) { return none }
  TimeOfDay.of(from_hour + clock.hour % 12, clock.minute, clock.second)
}

fn read_clock(text: Str) -> TimeOfDay? {
  TimeOfDay.parse(if text.find(':') == 1 { "0{text}" } else { "{text}" })
}
