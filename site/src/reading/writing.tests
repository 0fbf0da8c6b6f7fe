// Writes records as a clerk might paste them, for generated tests. It calls none of the page's
// code.
import random
import ../join/drawn { Drawn, Small }
import ../join/records { Docket, Intake, Liters, Sample }
import ./cells { DateOrder }
import ./columns { Sheet }

pub data Style {
  separator: Small,
  dates: Small,
  numbers: Small,
  // A sheet with a heading has its columns in an order that depends on `shuffle`.
  has_heading: Bool,
  shuffle: u8,
  has_crlf: Bool,
  has_filler: Bool,
}

// A sheet's text, the number of the line that each record is on, and those that are left out.
pub data Page { text: Text, lines: List<Int>, left_out: List<Int> }

pub fn Style.date_order(self) -> DateOrder {
  if @dates == 2 { :month_first } else { :day_first }
}

// Each record's cells, in the usual order.
pub fn Style.cells(self, drawn: Drawn, sheet: Sheet) -> List<List<Text>> {
  match sheet {
    :dockets => drawn.dockets().map(it => @docket(it))
    :samples => drawn.samples().map(it => @sample(it))
    :intake => drawn.intakes().map(it => @intake(it))
  }
}

fn Style.docket(self, docket: Docket) -> List<Text> {
  bottle = if docket.bottle == "7" {
    ["7", "007", "#7"][docket.line % 3]
  } else {
    docket.bottle[..]
  }

  [@when(docket.at), copy docket.route, copy docket.farm, @liters(docket.liters), Text(bottle)]
}

fn Style.sample(self, sample: Sample) -> List<Text> {
  result: List<Text> = match sample.quality {
    some(found) => [@decimal("{found.fat}"), @decimal("{found.protein}"), ""]
    none => if sample.line % 2 == 0 { ["", "", ""] } else { ["4.10", "3.40", "Sour"] }
  }

  tested = match sample.tested {
    :at(moment) => @when(moment)
    :during(date) => Text(@when(date.start_of_day()).cut(' ').0)
  }

  [tested, sample.bottle.lower_ascii()].list() + result
}

fn Style.intake(self, intake: Intake) -> List<Text> {
  [@when(intake.at), copy intake.route, @liters(intake.liters)]
}

fn Style.when(self, at: Moment) -> Text {
  [year, month, day, hour, minute, ..] = "{at}"
      .replace("T", "-")
      .replace(":", "-")
      .split('-')
      .list()
      .map(it => Text(it))
    else panic("that's a time")
  hours = hour.to_int() else panic("that's a number")
  match @dates {
    0 => "{year}-{month}-{day} {hour}:{minute}"
    1 => "{day}.{month}.{year} {hours}:{minute}"
    else =>
      "{month}/{day}/{year} {(hours + 11) % 12 + 1}:{minute} {if hours < 12 { "AM" } else { "PM" }}"
  }
}

fn Style.decimal(self, plain: Str) -> Text {
  plain.replace(".", if @numbers == 2 { "," } else { "." })
}

fn Style.liters(self, liters: Liters) -> Text {
  (whole, rest) = ((liters.units / 100).with_commas(), (liters.units % 100).zero_pad(2))
  match @numbers {
    0 => "{liters}"
    1 => if rest == "00" { "{whole} L" } else { "{whole}.{rest}" }
    else => "{whole.replace(",", ".")},{rest}"
  }
}

table heading(sheet: Sheet) -> Str {
  :dockets => "Date|Run|Supplier|Volume (L)|Bottle No."
  :samples => "Tested|Vial|Fat %|Protein %|Comment"
  :intake  => "Received|Route|Litres"
}

pub fn Style.write(self, rows: [List<Text>], sheet: Sheet) -> Page {
  names = heading(sheet).split('|').list().map(it => Text(it))
  var order = List.filled_by(names.size, i => i), rng = random.new(@shuffle)
  if @has_heading { rng.shuffle(edit order) }

  var lines = List<Text>(), numbers = List<Int>(), left_out = List<Int>()
  for index, cells in rows {
    if @has_filler and index % 2 == 1 {
      unwanted = order.map(at => if at == 0 { "2027-03-31 06:00" } else { "{at}" })
      lines.push(["", ",,", "// {unwanted.join(",")}"][index % 3])
      if index % 3 == 2 { left_out.push(lines.size) }
    }

    if @has_heading and index % 5 == 0 { lines.push(@line(order.map(at => copy names[at]))) }
    lines.push(@line(order.map(at => copy cells[at]) + cells[names.size..]))
    numbers.push(lines.size)
  }

  Page { text: lines.join(if @has_crlf { "\r\n" } else { "\n" }), lines: numbers, left_out }
}

fn Style.line(self, cells: [Text]) -> Text {
  separator = [",", ";", "\t"][@separator]
  cells.map(cell => if cell.contains(separator) { "\"{cell}\"" } else { copy cell }).join(separator)
}

pub fn Style.page(self, drawn: Drawn, sheet: Sheet) -> Page { @write(@cells(drawn, sheet), sheet) }
