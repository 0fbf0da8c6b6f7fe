// Sentences that say why the join did what it did.
import time
import ./join/collections { Collection }
import ./join/leftovers { Leftover }
import ./join/records { Docket, LeftOut }
import ./join/report { Report }
import ./join/rules { Limits, Rules }
import ./join/statements { Statement }
import ./wording

// Why a collection has no result of its own.
pub fn gap(collection: Collection, report: Report) -> Text {
  if collection.docket.bottle.is_empty() { return "No bottle" }
  if report.shares_bottle(collection) { return "Same bottle as another tank" }
  matched = collection.sample else return "No sample matched"
  match report.samples[matched].quality {
    some(found) => "Result out of range (fat {found.fat}, protein {found.protein})"
    none => "Sample spoiled or unreadable"
  }
}

// Where a collection's result came from.
pub fn source(collection: Collection, report: Report) -> Text {
  // This is the mark on a printed statement, and in the file of collections.
  claim result.starts_with("Borrowed") == (collection.test is :borrowed(_, _))
  claim (result == "Tested") == (collection.test is :own(_))
  claim if report.is_shared(collection) { result == "Borrowed from the same visit" }

  match collection.test {
    :own(_) => "Tested"
    :borrowed(_, _) if report.is_shared(collection) => "Borrowed from the same visit"
    :borrowed(_, lenders) => {
      days = lenders.map(at => wording.day(time.date(report.collections[at].docket.at)))
      "Borrowed from {Set.of(days).keys().join(", ")}"
    }
    :missing => "Untested"
  }
}

pub fn leftover(unmatched: Leftover, report: Report) -> Text {
  tested = report.samples[unmatched.sample].tested
  match unmatched.reason {
    :unknown_bottle => "No docket names this bottle."
    :filled_later => "Every docket for this bottle is later than the test."
    :too_old(at) => {
      docket = report.dockets[at]
      lead = if tested is :at(_) { "Tested" } else { "The day of its test ended" }
      "{lead} {wording.span(tested.end() - docket.at)} after it was last filled, at {farm_and_time(docket)}."
    }
    :contested(first_tank, rival) => "Two dockets name it: {farm_and_time(report.dockets[rival])} and {farm_and_time(report.dockets[first_tank])}."
    :held(hold) => match hold.at {
      some(at) => "Line {hold.line} of the dockets ({wording.when(at)}) holds this bottle, but is left out or won't read."
      none => "Line {hold.line} of the dockets holds this bottle, and its time won't read. Correct it or delete it."
    }
    :same_day(at) => "It was filled that day, at {farm_and_time(report.dockets[at])}, which may have been after the test. Add the test's time."
    :tested_again(at) =>
      "The milk from {farm_and_time(report.dockets[at])} had already been tested."
    :docket_refused(at) => "Its docket, from {farm_and_time(report.dockets[at])}, was set aside."
  }
}

// Names the lines that a doubtful docket may be a copy of.
pub fn same_as(other_farms: Docket?, left_out: LeftOut?) -> Text {
  var lines = List<Text>()
  if other_farms is some(it) { lines.push("line {it.line}, which is for {it.farm}") }
  if left_out is some(it) { lines.push("line {it.line}, which is left out") }
  "Same as {lines.join(", and ")}"
}

pub fn farm_and_time(docket: Docket) -> Text { "{docket.farm} ({wording.when(docket.at)})" }

pub fn borrowing(rules: Rules) -> Text {
  days = rules.look_back_days.with_noun("day", "days")
  visits = if rules.result_count == 1 or rules.method == :latest {
    "latest tested visit"
  } else {
    "latest {rules.result_count} tested visits"
  }

  figure = match rules.method {
    :average | :latest => "the average, by volume,"
    :lowest => "the lowest fat and the lowest protein"
    :never_borrow => return "A missing test isn't filled."
  }

  "A missing test takes the average, by volume, of the results from the same visit. "
    + "If there are none, it takes {figure} of the farm's {visits} in the {days} before it."
}

pub fn small_print(statement: Statement, rules: Rules) -> Text {
  untested = statement.collections.filter(it => it.test is :missing).sum(it => it.docket.liters)
  minutes = rules.longest_visit_minutes.with_noun("minute", "minutes")
  text = "Fat and protein are weighted by liters. "
    + "Collections within {minutes} of the first are one visit, and may share a bottle. {borrowing(rules)}"
  if untested == 0 { return text }
  "{text} The {wording.liters(untested)} untested liters are in the total, but not in the fat or the protein."
}

pub fn limits(range: Limits) -> Text {
  "{wording.tenths(range.low)} to {wording.tenths(range.high)}"
}
