// Turns the rows of the three sheets into records, and says what's wrong with any that won't read.
import time { TimeOfDay }
import unicode
import ../join/records { Docket, Hold, Intake, Sample, Volume }
import ./cells { DateOrder, read_bottle, without_zeros }
import ./columns { Sheet }
import ./farms { FarmKey, Finding, Mention, farm_key, identify }
import ./holds { holds_of }
import ./lines { has_no_record, rows_of }
import ./rows { Row }
import ./splitting { possible_splits }
import ./values {
  filled_bottle, liters, mention, moment, quality, refuse_doubled_columns, refuse_extra_cells,
  test_time, tested_bottle,
}

pub data Problem { sheet: Sheet, line: Int, message: Text }

// A docket that may be another farm's. It counts as any other does.
pub data Doubt { docket: Docket, why: Text }

// What a docket's line that's left out would have said. One with mixed separators may give several.
pub data LeftOut { line: Int, at: Moment, farm: Text, liters: Volume, bottle: Text }

pub data Records {
  dockets: List<Docket> = [],
  holds: List<Hold> = [],
  left_out: List<LeftOut> = [],
  samples: List<Sample> = [],
  intakes: List<Intake> = [],
  problems: List<Problem> = [],
  doubts: List<Doubt> = [],
  // The numbered farms' numbers, by their headings.
  farm_numbers: Map<Text, Text> = Map(),
  ignored: Set<(Sheet, Text)> = Set(),
}

pub fn Records.ignored_columns(self, sheet: Sheet) -> List<Text> {
  @ignored.keys().filter(it => it.0 == sheet).map(it => copy it.1)
}

// Each farm's key, by its heading.
pub fn Records.farm_keys(self) -> Map<Text, FarmKey> {
  Map.of(
    Set.of(@dockets.map(it => copy it.farm)).keys(),
    farm => (copy farm, farm_key(farm, @farm_numbers.get(farm))),
  )
}

type Reader {
  order: DateOrder,
  records: Records = Records {},
  // How each route was first spelled, by a key that ignores case and leading zeros.
  routes: Map<Text, Text> = Map(),
  // The farm that each docket gives, by the docket's position.
  mentions: Map<Int, Mention> = Map(),
  // The same, for each line in `records.left_out`.
  left_out_mentions: List<Mention> = [],
}

// The lines of a sheet that became records.
pub spec fn Records.lines(self, sheet: Sheet) -> [Int] {
  match sheet {
    :dockets => @dockets.map(it => it.line)
    :samples => @samples.map(it => it.line)
    :intake => @intakes.map(it => it.line)
  }
}

spec fn Records.accounts_for(self, sheet: Sheet, line: Int) -> Bool {
  @lines(sheet).has(line) or any it in @problems { it.sheet == sheet and it.line == line }
}

// No line is dropped in silence, since each became a record or has a problem. None became two.
pub spec fn is_read(text: Str, sheet: Sheet, records: Records) -> Bool {
  (every index, line in text.lines() {
    has_no_record(line, sheet) or records.accounts_for(sheet, index + 1)
  })
    and every j, later in records.lines(sheet) {
      every i in 0..j { records.lines(sheet)[i] < later }
    }
}

pub fn read_sheets(dockets: Str, samples: Str, intake: Str, order: DateOrder) -> Records {
  claim is_read(dockets, :dockets, result)
  claim is_read(samples, :samples, result)
  claim is_read(intake, :intake, result)

  var reader = Reader { order }
  reader.read(dockets, :dockets)
  reader.name_farms()
  reader.read(samples, :samples)
  reader.read(intake, :intake)
  reader.records
}

// Reading one sheet leaves the other sheets' records alone, and keeps their problems.
spec fn only_adds_to(sheet: Sheet, after: Records, before: Records) -> Bool {
  (sheet == :dockets or after.dockets == before.dockets)
    and (sheet == :samples or after.samples == before.samples)
    and (sheet == :intake or after.intakes == before.intakes)
    and every it in before.problems { after.problems.has(it) }
}

fn Reader.read(edit self, text: Str, sheet: Sheet) {
  proved require @records.lines(sheet).size == 0
  claim is_read(text, sheet, @records) and only_adds_to(sheet, @records, old @records)

  rows = rows_of(text, sheet)
  for at, row in rows {
    invariant every done in rows[..at] {
      done.is_left_out or @records.accounts_for(sheet, done.line)
    }

    invariant every line in @records.lines(sheet) { at > 0 and line <= rows[at - 1].line }

    if row.is_left_out {
      if sheet == :dockets {
        @records.holds.append(holds_of(row, @order))
        for split in possible_splits(row, @order) { @add_left_out(split) }
      }

      continue
    }

    for name in row.ignored_columns() { _ = @records.ignored.add((sheet, name)) }
    @add(row, sheet) catch e {
      @records.problems.push(Problem { sheet, line: row.line, message: e.message })
      if sheet == :dockets { @records.holds.append(holds_of(row, @order)) }
    }
  }
}

fn Reader.add(edit self, row: Row, sheet: Sheet) {
  claim only_adds_to(sheet, @records, old @records)
  claim @records.lines(sheet) == (old @records).lines(sheet) + [row.line]
    or (fails and @records.lines(sheet) == (old @records).lines(sheet))

  refuse_extra_cells(row)
  match sheet {
    :dockets => @add_docket(row)
    :samples => @add_sample(row)
    :intake => @add_intake(row)
  }
}

// A docket whose farm or liters won't read is kept with no liters, to be listed as set aside.
fn Reader.add_docket(edit self, row: Row) {
  at = moment(row, :collected, @order)
  bottle = filled_bottle(row)
  route = @route(row)
  position = @records.dockets.size
  @records.dockets.push(Docket {
    line: row.line,
    at,
    route,
    farm: "No farm",
    liters: 0,
    bottle,
    is_whole: false,
  })

  @mentions[position] = mention(row)
  refuse_doubled_columns(row)
  @records.dockets[position].liters = liters(row)
  @records.dockets[position].is_whole = true
}

// In the same way, a sample whose result won't read is kept as a spoiled one.
fn Reader.add_sample(edit self, row: Row) {
  (tested, bottle) = (test_time(row, @order), tested_bottle(row))
  found = quality(row) catch e {
    @records.samples.push(Sample { line: row.line, tested, bottle, quality: none })
    fail e
  }

  @records.samples.push(Sample { line: row.line, tested, bottle, quality: found })
}

// An intake with no time is put at the end of its date, whichever hour a route's day begins at.
fn Reader.add_intake(edit self, row: Row) {
  at = moment(row, :received, @order, usual_time: TimeOfDay.of(23, 59, 0))
  refuse_doubled_columns(row)
  route = @route(row)
  @records.intakes.push(Intake { line: row.line, at, route, liters: liters(row) })
}

// A remark, or a line that won't read, is the same as no docket.
fn Reader.add_left_out(edit self, row: Row) {
  (at, farm, volume) = (moment(row, :collected, @order), mention(row), liters(row)) catch _ {
    return
  }

  bottle = read_bottle(row.get(:bottle))
  @records.left_out.push(LeftOut { line: row.line, at, farm: "No farm", liters: volume, bottle })
  @left_out_mentions.push(farm)
}

fn Reader.name_farms(edit self) {
  claim @records.lines(:dockets) == (old @records).lines(:dockets)
  claim only_adds_to(:dockets, @records, old @records)

  findings = identify(@mentions.values(), @left_out_mentions)
  for at, written in @mentions {
    Finding { farm, doubt, number } = findings.get(written) else panic("each mention has a finding")
    @records.dockets[at].farm = farm
    if number is some(known) { @records.farm_numbers[farm] = known }
    if doubt is some(why) {
      @records.doubts.push(Doubt { docket: @records.dockets[at], why })
    }
  }

  for at, written in @left_out_mentions { @records.left_out[at].farm = findings[written].farm }
}

fn Reader.route(edit self, row: Row) -> Text {
  name = row.get(:route)
  if name.is_empty() { return "No route" }
  @routes.get_or_insert(unicode.name_key(without_zeros(name)), name)
}
