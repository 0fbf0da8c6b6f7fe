// The Check stage decides which dockets count as collections. Compare screens the intakes in
// the same way.
import ./records { Docket, Hold, Intake, Volume, stubs_of, with_stubs }
import ./rules { Rules }

pub type Verdict = accepted | no_liters | too_small | too_large

// A docket or an intake that was entered a second time, and the line that it repeats.
pub data Repeat<T> { record: T, first_line: Int }

pub data Screening { dockets: List<Docket>, stubs: List<Docket>, repeats: List<Repeat<Docket>> }

// Two dockets that agree on all of these record the same collection.
data Identity { at: Moment, farm: Text, liters: Volume, bottle: Text }

fn identity(docket: Docket) -> Identity {
  Identity { at: docket.at, farm: docket.farm, liters: docket.liters, bottle: docket.bottle }
}

pub spec fn is_same_collection(a: Docket, b: Docket) -> Bool {
  a.at == b.at and a.farm == b.farm and a.liters == b.liters and a.bottle == b.bottle
}

spec fn are_all_different(dockets: [Docket]) -> Bool {
  every j in 0..dockets.size {
    every i in 0..j { not is_same_collection(dockets[i], dockets[j]) }
  }
}

// Keeps the first line for each collection. A stub and a docket of no liters can repeat each other,
// so the two are screened together.
pub fn screen_dockets(pasted: [Docket], holds: [Hold]) -> Screening {
  // No collection is counted twice, none is lost, and none is made up.
  claim are_all_different(result.dockets + result.stubs)
  claim every docket in pasted + stubs_of(holds) {
    any kept in result.dockets + result.stubs { is_same_collection(kept, docket) }
  }

  claim every kept in result.dockets { pasted.has(kept) }
  claim every kept in result.stubs { stubs_of(holds).has(kept) and kept.liters == 0 }
  claim pasted.size + stubs_of(holds).size
    == result.dockets.size + result.stubs.size + result.repeats.size
  claim pasted.sum(it => it.liters)
    == result.dockets.sum(it => it.liters) + result.repeats.sum(it => it.record.liters)

  all_stubs = Set.of(stubs_of(holds))
  var dockets = List<Docket>(), stubs = List<Docket>(), repeats = List<Repeat<Docket>>()
  var first_lines = Map<Identity, Int>()
  listed = with_stubs(pasted, holds)
  for at, docket in listed {
    // Each collection that has been seen has a key, and each key has a line that was kept.
    invariant every done in listed[..at] { first_lines.has(identity(done)) }
    invariant every key, _ in first_lines {
      any kept in dockets + stubs { identity(kept) == key }
    }

    // So no two of the kept lines are the same collection.
    invariant every kept in dockets + stubs { first_lines.has(identity(kept)) }
    invariant are_all_different(dockets) and are_all_different(stubs)
    invariant every a in dockets {
      every b in stubs { not is_same_collection(a, b) }
    }

    invariant at == dockets.size + stubs.size + repeats.size
    invariant listed[..at].sum(it => it.liters)
      == dockets.sum(it => it.liters) + repeats.sum(it => it.record.liters)

    if first_lines.get(identity(docket)) is some(first_line) {
      repeats.push(Repeat { record: docket, first_line })
      continue
    }

    first_lines[identity(docket)] = docket.line
    if docket.liters == 0 and all_stubs.has(docket) {
      stubs.push(docket)
    } else {
      dockets.push(docket)
    }
  }

  Screening { dockets, stubs, repeats }
}

pub fn verdict(docket: Docket, rules: Rules) -> Verdict {
  claim (result == :accepted)
    == (docket.liters > 0
      and rules.smallest_collection * 100 <= docket.liters.units <= rules.largest_collection * 100)

  if docket.liters == 0 { return :no_liters }
  if docket.liters.units < rules.smallest_collection * 100 { return :too_small }
  if docket.liters.units > rules.largest_collection * 100 { :too_large } else { :accepted }
}

spec fn is_same_load(a: Intake, b: Intake) -> Bool {
  a.route == b.route and a.at == b.at and a.liters == b.liters
}

pub spec fn has_no_repeats(intakes: [Intake]) -> Bool {
  every j in 0..intakes.size {
    every i in 0..j { not is_same_load(intakes[i], intakes[j]) }
  }
}

pub data Loads { intakes: List<Intake>, repeats: List<Repeat<Intake>> }

// Keeps the first intake for each load, in the order that they were pasted.
pub fn screen_intakes(pasted: [Intake]) -> Loads {
  // No load is counted twice, none is lost, and none is made up.
  claim has_no_repeats(result.intakes)
  claim every intake in pasted {
    any kept in result.intakes { is_same_load(kept, intake) }
  }

  claim every kept in result.intakes { pasted.has(kept) }
  claim pasted.size == result.intakes.size + result.repeats.size

  var intakes = List<Intake>(), repeats = List<Repeat<Intake>>()
  var seen = Map<(Text, Moment, Volume), Size>()
  for intake in pasted {
    invariant every key, first in seen { first < intakes.size and load_of(intakes[first]) == key }

    if seen.get(load_of(intake)) is some(first) {
      repeats.push(Repeat { record: intake, first_line: intakes[first].line })
    } else {
      seen[load_of(intake)] = intakes.size
      intakes.push(intake)
    }
  }

  Loads { intakes, repeats }
}

fn load_of(intake: Intake) -> (Text, Moment, Volume) { (intake.route, intake.at, intake.liters) }
