// The three sheets that a clerk pastes, and the headings by which their columns are known.

pub table Sheet | title: Str       | source: Str                | noun: Str {
  dockets       | "Dockets"        | "From the tanker drivers"  | "docket"
  samples       | "Lab results"    | "From the laboratory"      | "sample"
  intake        | "Factory intake" | "From the factory's meter" | "load"
}

// The headings are in lower case, with letters only, and the likeliest comes first. So in a
// laboratory's file that has both, "Tested" is chosen over a plain "Date".
pub table Field | label: Str  | headings: Str {
  collected     | "Collected" | "collected collectedat collectiondate pickup datetime timestamp when date day"
  tested        | "Tested"    | "tested testedat testdate datetested analysed analyzed analysisdate datetime timestamp when date"
  received      | "Received"  | "received receivedat unloaded arrived datetime timestamp when date day"
  clock         | "Time"      | "time"
  route         | "Route"     | "route routeno routename run tanker"
  farm          | "Farm"      | "farm farmname supplier suppliername producer name"
  farm_number   | "Farm no."  | "farmno farmnumber farmid farmcode supplierno suppliernumber supplierid suppliercode producerno producernumber producerid producercode"
  liters        | "Liters"    | "liters litres l volume volumel quantity qty intake"
  bottle        | "Bottle"    | "bottle bottleno bottlenumber bottleid vial sample sampleno sampleid"
  fat           | "Fat"       | "fat butterfat bf fatpct fatpercent"
  protein       | "Protein"   | "protein prot trueprotein proteinpct proteinpercent"
  note          | "Note"      | "status condition note flag flags"
  spoiled       | "Spoiled"   | "spoiled spoilt rejected"
}

// The columns that a sheet is taken to have if it has no heading.
pub fn Sheet.usual_fields(self) -> List<Field> {
  match self {
    :dockets => [:collected, :route, :farm, :liters, :bottle]
    :samples => [:tested, :bottle, :fat, :protein, :note]
    :intake => [:received, :route, :liters]
  }
}

pub fn Sheet.date_field(self) -> Field { @usual_fields()[0] }

// Any sheet's heading may name these two, but just one has a use for each.
table is_used(field: Field, sheet: Sheet) -> Bool {
  :farm_number | :samples or :intake => false
  :spoiled     | :dockets or :intake => false
  _            | _                   => true
}

// A sheet may also give another event's time, as a laboratory's does for the collection.
table own_time_headings(sheet: Sheet) -> Str {
  :dockets => "collectiontime timecollected"
  :samples => "testtime timetested analysistime"
  :intake  => ""
}

// Each field that the sheet has, with all of its columns. There may be several of notes, such as
// Status and Comment, and each of them counts. `ignored` has the columns that nothing is read from.
pub data Layout { names: List<Text>, positions: Map<Field, List<Int>>, ignored: List<Int> }

pub fn usual_layout(sheet: Sheet) -> Layout {
  layout_of(sheet.usual_fields().map(field => Text(field.label)), sheet)
}

// Returns none unless the cells are a heading. "Route 1" and "Farm 7" are a record's cells, so at
// least two columns have to be named without a digit.
pub fn read_heading(cells: [Text], sheet: Sheet) -> Layout? {
  // A line that has a date or a figure is never taken for a heading.
  claim if result is not none {
    every cell in cells { cell.is_empty() or not cell[0].is_digit() }
  }

  if cells.any(cell => cell.bytes.first() is some('0'..='9')) { return none }
  words = cells.filter(cell => not cell.bytes.any(it => it.is_digit()))
  if layout_of(words, sheet).positions.size >= 2 { layout_of(cells, sheet) } else { none }
}

// `dated` has the columns that are known to have dates in them, whatever their headings.
pub fn layout_of(names: [Text], sheet: Sheet, dated: [Int] = []) -> Layout {
  keys = names.map(key_of)
  var positions = Map<Field, List<Int>>()
  for field in sheet.usual_fields() + [:clock, :farm_number, :spoiled] {
    columns = match field {
      :clock => clock_columns(keys, sheet, dated)
      :note => columns_where(keys, key => is_note(key))
      :spoiled => columns_where(keys, key => is_about_sample(key, :spoiled))
      else => columns_headed(field.headings, keys)
    }

    if not columns.is_empty() { positions[field] = columns }
  }

  ignored = List
    .filled_by(names.size, at => Int(at))
    .filter(at => not positions.any((field, columns) => is_used(field, sheet) and columns.has(at)))
  Layout { names, positions, ignored }
}

fn is_note(key: Str) -> Bool {
  ["note", "remark", "comment"].any(word => key.contains(word)) or is_about_sample(key, :note)
}

// "Sample status" counts, but "Antibiotic status" is another test's.
fn is_about_sample(key: Str, field: Field) -> Bool {
  ["", "sample", "bottle", "test", "lab"].any(
    subject => key.strip_prefix(subject) is some(rest) and field.is_headed(rest)
  )
}

// The columns that have the likeliest of these headings.
fn columns_headed(headings: Str, keys: [Text]) -> List<Int> {
  heading = headings.words().list().first_where(it => keys.any(key => key == it)) else return []
  columns_where(keys, key => key == heading)
}

fn columns_where(keys: [Text], is_wanted: fn(Str) -> Bool) -> List<Int> {
  List.filled_by(keys.size, at => Int(at)).filter(at => is_wanted(keys[at]))
}

// A plain "Time" goes with the nearest date, or between two, with the one before it.
fn clock_columns(keys: [Text], sheet: Sheet, dated: [Int]) -> List<Int> {
  named = columns_headed(own_time_headings(sheet), keys)
  if not named.is_empty() { return named }
  plain = columns_headed(Field.clock.headings, keys)
  own = columns_headed(sheet.date_field().headings, keys).first() else return plain
  dates = (columns_where(keys, key => key == keys[own] or is_date(key)) + dated).sorted()
  plain.filter(at => dates.min_by(date => (date - at).abs()) == own)
}

// A "Day" beside a date is the day of the week.
fn is_date(key: Str) -> Bool {
  key.starts_with("date")
    or key.ends_with("date")
    or (key != "day" and [Field.collected, :tested, :received].any(field => field.is_headed(key)))
}

fn Field.is_headed(self, key: Str) -> Bool { @headings.words().list().any(it => it == key) }

// "Farm #" is the farm's number, and "Vial #" is just the vial.
fn key_of(name: Text) -> Text {
  letters = letters_of(name)
  is_numbered = name.has('#') and Field.all.any(field => field.is_headed("{letters}no"))
  if is_numbered { "{letters}no" } else { letters }
}

fn letters_of(name: Text) -> Text {
  var letters = ""
  for letter in name.lower_ascii().chars {
    if letter is 'a'..='z' { letters.push_char(letter) }
  }

  letters
}
