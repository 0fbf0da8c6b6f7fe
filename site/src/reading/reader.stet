// Turns the rows of the three sheets into records, and says what's wrong with any that won't read.
import time { TimeOfDay }
import ../doubts { Doubt }
import ../join/records { Docket, Hold, Intake, LeftOut, Sample, with_stubs }
import ./cells { DateOrder }
import ./columns { Sheet }
import ./dockets { DocketLine, are_apart, are_rising, docket_records, read_docket, read_left_out }
import ./farms { FarmKey, farm_key }
import ./lines { has_no_record, rows_of }
import ./route_names { RouteNames }
import ./rows { Row }
import ./values {
  liters, moment, quality, refuse_doubled_columns, refuse_extra_cells, test_time, tested_bottle,
}

pub data Problem { sheet: Sheet, line: Int, message: Text }

pub data Records {
  dockets: List<Docket> = [],
  holds: List<Hold> = [],
  left_out: List<LeftOut> = [],
  samples: List<Sample> = [],
  intakes: List<Intake> = [],
  problems: List<Problem> = [],
  farm_doubts: List<Doubt> = [],
  // The numbered farms' numbers, by their headings.
  farm_numbers: Map<Text, Text> = Map(),
  ignored: Set<(Sheet, Text)> = Set(),
}

pub fn Records.ignored_columns(self, sheet: Sheet) -> List<Text> {
  @ignored.keys().filter(it => it.0 == sheet).map(it => copy it.1)
}

// How many records a sheet is shown to have. A line that's listed with no liters is one of them.
pub fn Records.count(self, sheet: Sheet) -> Int {
  match sheet {
    :dockets => @dockets.size + @holds.count(it => it.stub is not none)
    :samples => @samples.size
    :intake => @intakes.size
  }
}

// Each farm's key, by its heading.
pub fn Records.farm_keys(self) -> Map<Text, FarmKey> {
  Map.of(
    Set.of(with_stubs(@dockets, @holds).map(it => copy it.farm)).keys(),
    farm => (copy farm, farm_key(farm, @farm_numbers.get(farm))),
  )
}

// The lines of a sheet that became records.
pub spec fn Records.lines(self, sheet: Sheet) -> [Int] {
  match sheet {
    :dockets => @dockets.map(it => it.line)
    :samples => @samples.map(it => it.line)
    :intake => @intakes.map(it => it.line)
  }
}

spec fn Records.accounts_for(self, sheet: Sheet, line: Int) -> Bool {
  @lines(sheet).has(line) or any it in @problems { it.sheet == sheet and it.line == line }
}

// No line is dropped in silence, since each became a record or has a problem. None became two.
pub spec fn is_read(text: Str, sheet: Sheet, records: Records) -> Bool {
  (every index, line in text.lines() {
    has_no_record(line, sheet) or records.accounts_for(sheet, index + 1)
  }) and are_rising(records.lines(sheet))
}

pub fn read_sheets(dockets: Str, samples: Str, intake: Str, order: DateOrder) -> Records {
  claim is_read(dockets, :dockets, result)
  claim is_read(samples, :samples, result)
  claim is_read(intake, :intake, result)
  claim are_apart(result.dockets, result.holds)

  var reader = Reader { order }
  reader.read(dockets, :dockets)

  // This comes before the intake is read, so that routes are spelled as the dockets spell them.
  named = docket_records(reader.docket_lines, edit reader.routes)
  reader.read(samples, :samples)
  reader.read(intake, :intake)
  Records {
    dockets: named.dockets,
    holds: named.holds,
    left_out: named.left_out,
    samples: reader.samples,
    intakes: reader.intakes,
    problems: reader.problems,
    farm_doubts: named.farm_doubts,
    farm_numbers: named.farm_numbers,
    ignored: reader.ignored,
  }
}

type Reader {
  order: DateOrder,
  routes: RouteNames = RouteNames(),
  docket_lines: List<DocketLine> = [],
  samples: List<Sample> = [],
  intakes: List<Intake> = [],
  problems: List<Problem> = [],
  ignored: Set<(Sheet, Text)> = Set(),
}

// The lines of a sheet that something was kept from.
spec fn Reader.lines(self, sheet: Sheet) -> [Int] {
  match sheet {
    :dockets => @docket_lines.map(it => it.line)
    :samples => @samples.map(it => it.line)
    :intake => @intakes.map(it => it.line)
  }
}

spec fn Reader.has_record(self, sheet: Sheet, line: Int) -> Bool {
  if sheet != :dockets { return @lines(sheet).has(line) }
  any it in @docket_lines { it.line == line and it.reading is :docket(_) }
}

spec fn Reader.accounts_for(self, sheet: Sheet, line: Int) -> Bool {
  @has_record(sheet, line) or any it in @problems { it.sheet == sheet and it.line == line }
}

// Reading one sheet leaves the other sheets' records alone, and keeps their problems.
spec fn only_adds_to(sheet: Sheet, after: Reader, before: Reader) -> Bool {
  (sheet == :dockets or after.docket_lines == before.docket_lines)
    and (sheet == :samples or after.samples == before.samples)
    and (sheet == :intake or after.intakes == before.intakes)
    and every it in before.problems { after.problems.has(it) }
}

fn Reader.read(edit self, text: Str, sheet: Sheet) {
  proved require @lines(sheet).size == 0
  claim every index, line in text.lines() {
    has_no_record(line, sheet) or @accounts_for(sheet, index + 1)
  }

  claim are_rising(@lines(sheet)) and only_adds_to(sheet, self, old self)

  rows = rows_of(text, sheet)
  for at, row in rows {
    invariant every done in rows[..at] { done.is_left_out or @accounts_for(sheet, done.line) }
    invariant every line in @lines(sheet) { at > 0 and line <= rows[at - 1].line }

    if row.is_left_out {
      if sheet == :dockets {
        @docket_lines.push(DocketLine { line: row.line, reading: read_left_out(row, @order) })
      }

      continue
    }

    for name in row.ignored_columns() { _ = @ignored.add((sheet, name)) }
    @add(row, sheet) catch e {
      @problems.push(Problem { sheet, line: row.line, message: e.message })
    }
  }
}

fn Reader.add(edit self, row: Row, sheet: Sheet) {
  claim only_adds_to(sheet, self, old self)
  claim @lines(sheet) == (old self).lines(sheet) + [row.line]
    or (fails and @lines(sheet) == (old self).lines(sheet))
  claim fails or @has_record(sheet, row.line)
  claim every it in old @docket_lines { @docket_lines.has(it) }

  match sheet {
    :dockets => @add_docket(row)
    :samples => @add_sample(row)
    :intake => @add_intake(row)
  }
}

fn Reader.add_docket(edit self, row: Row) {
  @docket_lines.push(DocketLine { line: row.line, reading: read_docket(row, @order) })
  if @docket_lines.last()?.reading is some(:unreadable(why, _, _)) { fail why }
}

// A sample whose result won't read is kept as a spoiled one.
fn Reader.add_sample(edit self, row: Row) {
  refuse_extra_cells(row)
  (tested, bottle) = (test_time(row, @order), tested_bottle(row))
  found = quality(row) catch e {
    @samples.push(Sample { line: row.line, tested, bottle, quality: none })
    fail e
  }

  @samples.push(Sample { line: row.line, tested, bottle, quality: found })
}

// An intake with no time is put at the end of its date, whichever hour a route's day begins at.
fn Reader.add_intake(edit self, row: Row) {
  refuse_extra_cells(row)
  at = moment(row, :received, @order, usual_time: TimeOfDay.of(23, 59, 0))
  refuse_doubled_columns(row)
  route = @routes.name(row.get(:route))
  @intakes.push(Intake { line: row.line, at, route, liters: liters(row) })
}
