// The dockets are read in two passes. Each line first becomes a draft, and the records are made
// once all have been read, since any line may have a say in which farm another is from.
import ../doubts { Doubt }
import ../join/records { Docket, Hold, LeftOut, Stub, Volume }
import ./cells { DateOrder, read_bottle }
import ./farms { Finding, Mention, identify }
import ./holds { Held, held_by }
import ./route_names { RouteNames }
import ./rows { Row }
import ./splitting { possible_splits }
import ./values {
  Unreadable, filled_bottle, liters, mention, moment, refuse_doubled_columns, refuse_extra_cells,
}

// A docket with its route and its farm as they were written. `farm` is none if that won't read.
pub data Draft { at: Moment, route: Text, farm: Mention?, liters: Volume, bottle: Text }

pub type Reading =
  | docket(Draft)
  // It has a draft, with no liters, if only its farm or its liters won't read.
  | unreadable(Unreadable, Held, Draft?)
  // It has a draft for each way of splitting it that reads as a docket.
  | left_out(Held, List<Draft>)

pub data DocketLine { line: Int, reading: Reading }

pub fn read_docket(row: Row, order: DateOrder) -> Reading {
  (at, bottle) = time_and_bottle(row, order) catch e {
    return :unreadable(e, held_by(row, order), none)
  }

  route = row.get(:route)
  (farm, volume) = farm_and_liters(row) catch e {
    named = some(mention(row)) catch _ { none }
    return :unreadable(e, held_by(row, order), Draft { at, route, farm: named, liters: 0, bottle })
  }

  :docket(Draft { at, route, farm, liters: volume, bottle })
}

fn time_and_bottle(row: Row, order: DateOrder) -> (Moment, Text) {
  refuse_extra_cells(row)
  (moment(row, :collected, order), filled_bottle(row))
}

fn farm_and_liters(row: Row) -> (Mention, Volume) {
  farm = mention(row)
  refuse_doubled_columns(row)
  (farm, liters(row))
}

pub fn read_left_out(row: Row, order: DateOrder) -> Reading {
  // A remark, or a line that won't read, is the same as no docket.
  drafts = possible_splits(row, order).filter_map(split => {
    some(Draft {
      at: moment(split, :collected, order),
      route: split.get(:route),
      farm: mention(split),
      liters: liters(split),
      bottle: read_bottle(split.get(:bottle)),
    }) catch _ {
      none
    }
  })

  :left_out(held_by(row, order), drafts)
}

pub data DocketRecords {
  dockets: List<Docket> = [],
  holds: List<Hold> = [],
  left_out: List<LeftOut> = [],
  farm_doubts: List<Doubt> = [],
  farm_numbers: Map<Text, Text> = Map(),
}

pub spec fn are_rising(lines: [Int]) -> Bool {
  every j, later in lines {
    every i in 0..j { lines[i] < later }
  }
}

// A line that holds a bottle is never a docket too, and only its first hold can have a stub.
pub spec fn are_apart(dockets: [Docket], holds: [Hold]) -> Bool {
  every j, hold in holds {
    (every docket in dockets { docket.line != hold.line })
      and (hold.stub is none or every i in 0..j { holds[i].line < hold.line })
  }
}

pub fn docket_records(lines: [DocketLine], edit routes: RouteNames) -> DocketRecords {
  proved require are_rising(lines.map(it => it.line))
  claim every it in lines {
    if it.reading is :docket(_) { result.dockets.map(docket => docket.line).has(it.line) }
  }

  claim are_rising(result.dockets.map(it => it.line)) and are_apart(result.dockets, result.holds)

  findings = find_farms(lines)
  var records = DocketRecords {}
  for at, it in lines {
    invariant every docket in records.dockets { at > 0 and docket.line <= lines[at - 1].line }
    invariant every hold in records.holds { at > 0 and hold.line <= lines[at - 1].line }

    match it.reading {
      :docket(draft) => {
        finding = finding_for(draft, findings)
        docket = draft.docket(it.line, finding.farm, edit routes)
        records.note_farm(docket, finding)
        records.dockets.push(docket)
      }
      :unreadable(_, held, some(draft)) => {
        finding = finding_for(draft, findings)
        docket = draft.docket(it.line, finding.farm, edit routes)
        records.note_farm(docket, finding)
        records.holds.push(hold_for(docket))
        records.holds += holds_of(held, it.line).filter(hold => hold.bottle != draft.bottle)
      }
      :unreadable(_, held, none) => records.holds += holds_of(held, it.line)
      :left_out(held, drafts) => {
        records.holds += holds_of(held, it.line)
        for draft in drafts {
          records.left_out.push(draft.left_out(it.line, finding_for(draft, findings).farm))
        }
      }
    }
  }

  records
}

fn find_farms(lines: [DocketLine]) -> Map<Mention, Finding> {
  var counted = List<Mention>(), left_out = List<Mention>()
  for it in lines {
    match it.reading {
      :docket(draft) | :unreadable(_, _, some(draft)) => if draft.farm is some(farm) {
        counted.push(farm)
      }
      :unreadable(_, _, none) => {}
      :left_out(_, drafts) => left_out.append(drafts.filter_map(draft => copy draft.farm))
    }
  }

  identify(counted, left_out)
}

const no_farm = Finding { farm: "No farm" }

fn finding_for(draft: Draft, findings: Map<Mention, Finding>) -> read Finding {
  if draft.farm is some(written) { findings[written] } else { no_farm }
}

fn Draft.docket(self, line: Int, farm: Str, edit routes: RouteNames) -> Docket {
  Docket { line, at: @at, route: routes.name(@route), farm, liters: @liters, bottle: @bottle }
}

fn holds_of(held: Held, line: Int) -> List<Hold> {
  held.bottles.map(bottle => Hold { line, at: held.at, bottle })
}

fn hold_for(listed: Docket) -> Hold {
  Docket { line, at, route, farm, bottle, .. } = listed
  Hold { line, at, bottle, stub: Stub { route, farm } }
}

fn Draft.left_out(self, line: Int, farm: Str) -> LeftOut {
  LeftOut { line, at: @at, farm, liters: @liters, bottle: @bottle }
}

fn DocketRecords.note_farm(edit self, docket: Docket, finding: Finding) {
  if finding.number is some(number) { @farm_numbers[docket.farm] = number }
  if finding.doubt is some(why) { @farm_doubts.push(Doubt { docket, cause: :farm(why) }) }
}
