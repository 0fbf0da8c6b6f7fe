// Dockets that may be wrong, and why. The join is never told, so they're paid as any others are.
import ./join/collections { Collection }
import ./join/records { Docket, LeftOut }
import ./reading/farms { FarmKey }
import ./tanks { Tanks }

pub type Cause =
  // Its number and its name leave it unclear which farm it's from. The reader finds these.
  | farm(why: Text)
  // It may be an old copy of a line that the clerk has corrected or left out, as when a file is
  // opened again. At least one of the two is given.
  | same_as(other_farms: Docket?, left_out: LeftOut?)
  // Its visit has more collections than its farm has tanks.
  | crowded(visit: Moment)

// A docket that's doubtful for several causes has a doubt for each.
pub data Doubt { docket: Docket, cause: Cause }

pub fn count_dockets(doubts: [Doubt]) -> Int { Set.of(doubts.map(it => it.docket.line)).size }

pub table Harm    | label: Str {
  paid_twice      | "paid twice"
  wrong_statement | "on the wrong statement"
}

table harm(cause: Cause) -> Harm {
  :farm(_)                      => :wrong_statement
  :same_as(_, _) or :crowded(_) => :paid_twice
}

pub fn possible_harms(doubts: [Doubt]) -> List<Harm> {
  Harm.all.filter(wanted => doubts.any(it => harm(it.cause) == wanted))
}

spec fn is_other_farms(other: Docket, docket: Docket) -> Bool {
  other.farm != docket.farm
    and other.at == docket.at
    and other.liters == docket.liters
    and other.bottle == docket.bottle
}

spec fn is_left_out_above(other: LeftOut, docket: Docket) -> Bool {
  other.line < docket.line
    and other.farm == docket.farm
    and other.at == docket.at
    and other.liters == docket.liters
    and other.bottle == docket.bottle
}

pub fn copy_doubts(accepted: [Docket], left_out: [LeftOut]) -> List<Doubt> {
  // No such docket is paid without a doubt...
  claim every docket in accepted {
    if accepted.any(it => is_other_farms(it, docket))
        or left_out.any(it => is_left_out_above(it, docket)) {
      any it in result { it.docket == docket }
    }
  }

  // ...and each doubt names a line that gives cause for it.
  claim every it in result {
    accepted.has(it.docket)
      and it.cause is :same_as(other_farms, above)
      and (other_farms is not none or above is not none)
      and (if other_farms is some(other) {
        accepted.has(other) and is_other_farms(other, it.docket)
      })
      and if above is some(other) { left_out.has(other) and is_left_out_above(other, it.docket) }
  }

  paid = accepted.group_by(it => (it.at, it.liters, copy it.bottle))
  unpaid = left_out.group_by(it => (it.at, it.liters, copy it.bottle))
  var doubts = List<Doubt>()
  for docket in accepted {
    milk = (docket.at, docket.liters, copy docket.bottle)
    other_farms = paid[milk].first_where(it => it.farm != docket.farm)
    above = unpaid.get(milk)?.first_where(it => it.farm == docket.farm and it.line < docket.line)
    if other_farms is not none or above is not none {
      doubts.push(Doubt { docket, cause: :same_as(other_farms, above) })
    }
  }

  doubts
}

// `keys` has each farm's key, by its heading.
pub fn crowding_doubts(
  collections: [Collection],
  keys: Map<Text, FarmKey>,
  tanks: Tanks,
) -> List<Doubt> {
  claim every it in collections {
    result.has(Doubt { docket: it.docket, cause: :crowded(it.visit) })
      == (collections.count(
        other => other.docket.farm == it.docket.farm and other.visit == it.visit
      ) > tanks.count(keys[it.docket.farm]))
  }

  visits = collections.group_by(it => (copy it.docket.farm, it.visit))
  prove every it in collections {
    visits[(it.docket.farm, it.visit)].size
      == collections.count(other => other.docket.farm == it.docket.farm and other.visit == it.visit)
  }

  var doubts = List<Doubt>()
  for (farm, start), visit in visits {
    invariant every it in collections {
      doubts.has(Doubt { docket: it.docket, cause: :crowded(it.visit) })
        == (not _rest.has((it.docket.farm, it.visit))
          and visits[(it.docket.farm, it.visit)].size > tanks.count(keys[it.docket.farm]))
    }

    invariant every it in collections {
      _rest.has((it.docket.farm, it.visit)) or keys.has(it.docket.farm)
    }

    if visit.size > tanks.count(keys[farm]) {
      doubts += visit.map(it => Doubt { docket: it.docket, cause: :crowded(start) })
    }
  }

  doubts
}

// The dockets of each visit that has more of them than tanks.
pub fn crowded_visits(doubts: [Doubt]) -> List<List<Docket>> {
  var visits = Map<(Text, Moment), List<Docket>>()
  for it in doubts {
    if it.cause is :crowded(visit) {
      visits.get_or_insert((it.docket.farm, visit), []).push(it.docket)
    }
  }

  visits.values()
}
