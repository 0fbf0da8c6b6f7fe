// Lays out a month in the life of each bottle. Places are percentages of the way across.
import time { YearMonth }
import ./explaining
import ./join/leftovers { Leftover }
import ./join/records { Docket, TestTime }
import ./join/report { Report }
import ./reading/columns { Sheet }
import ./wording

pub table Kind | label: Str          | sheet: Sheet {
  filled       | "Filled at a farm"  | :dockets
  never_tested | "Filled, no sample" | :dockets
  tested       | "Tested"            | :samples
  spoiled      | "Spoiled"           | :samples
  unmatched    | "Unmatched sample"  | :samples
}

pub data Mark { kind: Kind, place: F64, line: Int, tip: Text, is_all_day: Bool = false }

// From a filling to the end of its window, and to its test if it has one.
pub data Wait { from: F64, window_end: F64, tested: F64? }

pub data Lane { bottle: Text, marks: List<Mark> = [], waits: List<Wait> = [] }

// The month's last collections are tested in the next, so a few more days are shown.
const days_after = 3

pub data Axis { month: YearMonth }

pub fn Axis.days(self) -> Int { @month.last_day().day + days_after }

pub fn Axis.place(self, at: Moment) -> F64 {
  100.0 * F64((at - @month.first_day().start_of_day()) / 1m) / F64(@days() * 24 * 60)
}

// A test with no time is drawn across its day, so this is the middle of that.
fn Axis.place_test(self, tested: TestTime) -> F64 {
  (@place(tested.earliest()) + @place(tested.end())) / 2.0
}

fn is_shown(place: F64) -> Bool { 0.0 <= place < 100.0 }

// Bottles that have an unmatched sample come first.
pub fn lanes(report: Report, unmatched: [Leftover], axis: Axis) -> List<Lane> {
  var by_bottle = Map<Text, Lane>()
  for (docket, sample) in fillings(report) {
    if docket.bottle.is_empty() { continue }
    edit lane = by_bottle.get_or_insert(docket.bottle, Lane { bottle: docket.bottle })
    lane.add_filling(docket, sample, report, axis)
  }

  strays = Map.of(unmatched, it => (it.sample, it))
  for position, sample in report.samples {
    edit lane = by_bottle.get_or_insert(sample.bottle, Lane { bottle: sample.bottle })
    lane.add_test(position, strays.get(position), report, axis)
  }

  by_bottle.values()
    .filter(lane => not lane.marks.is_empty())
    .sorted_by(
      lane => (not lane.marks.any(it => it.kind == :unmatched), lane.bottle.size, lane.bottle[..])
    )
}

// Each docket and the sample of its milk, in the order that they were pasted. A stub never has one.
fn fillings(report: Report) -> List<(Docket, Size?)> {
  var all = List.filled_by(report.dockets.size, at => {
    (report.dockets[at], report.pairing.matches[at] else report.shared_bottles.get(at))
  })

  for stub in report.stubs { all.push((stub, none)) }
  all.sorted_by(it => it.0.line)
}

fn Lane.add_filling(edit self, docket: Docket, sample: Size?, report: Report, axis: Axis) {
  (from, window_end) = (axis.place(docket.at), axis.place(docket.at + report.rules.window()))
  tested = sample.map(s => axis.place_test(report.samples[s].tested))
  if from < 100.0 and window_end > 0.0 { @waits.push(Wait { from, window_end, tested }) }
  if not is_shown(from) { return }

  kind: Kind = if tested is none { :never_tested } else { :filled }
  tip = "Filled at {explaining.farm_and_time(docket)}, from {wording.liters(docket.liters)} L."
  @marks.push(Mark { kind, place: from, line: docket.line, tip })
}

fn Lane.add_test(edit self, position: Size, stray: Leftover?, report: Report, axis: Axis) {
  sample = report.samples[position]
  place = axis.place_test(sample.tested)
  if not is_shown(place) { return }

  (kind, outcome) = if stray is some(leftover) {
    (Kind.unmatched, explaining.leftover(leftover, report))
  } else if sample.quality is some(found) {
    (Kind.tested, "Fat {found.fat}%, protein {found.protein}%.")
  } else {
    (Kind.spoiled, "Spoiled or unreadable.")
  }

  @marks.push(Mark {
    kind,
    place,
    line: sample.line,
    tip: "{wording.test_when(sample.tested)}. {outcome}",
    is_all_day: sample.tested is :during(_),
  })
}
