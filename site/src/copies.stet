// Accepted dockets that may be old copies of a line that the clerk has corrected or left out, as
// when a file is opened again. The join is never told, so they're paid as any others are.
import ./join/records { Docket }
import ./reading/dockets { LeftOut }

// At least one of the two reasons is given.
pub data Suspect { docket: Docket, other_farms: Docket?, left_out: LeftOut? }

spec fn is_other_farms(other: Docket, docket: Docket) -> Bool {
  other.farm != docket.farm
    and other.at == docket.at
    and other.liters == docket.liters
    and other.bottle == docket.bottle
}

spec fn is_left_out_above(other: LeftOut, docket: Docket) -> Bool {
  other.line < docket.line
    and other.farm == docket.farm
    and other.at == docket.at
    and other.liters == docket.liters
    and other.bottle == docket.bottle
}

pub fn suspected_copies(accepted: [Docket], left_out: [LeftOut]) -> List<Suspect> {
  // No such docket is paid without a doubt...
  claim every docket in accepted {
    if accepted.any(it => is_other_farms(it, docket))
        or left_out.any(it => is_left_out_above(it, docket)) {
      any it in result { it.docket == docket }
    }
  }

  // ...and each doubt names a line that gives cause for it.
  claim every it in result {
    accepted.has(it.docket)
      and (it.other_farms is not none or it.left_out is not none)
      and (if it.other_farms is some(other) {
        accepted.has(other) and is_other_farms(other, it.docket)
      })
      and if it.left_out is some(other) {
        left_out.has(other) and is_left_out_above(other, it.docket)
      }
  }

  paid = accepted.group_by(it => (it.at, it.liters, copy it.bottle))
  unpaid = left_out.group_by(it => (it.at, it.liters, copy it.bottle))
  var suspects = List<Suspect>()
  for docket in accepted {
    milk = (docket.at, docket.liters, copy docket.bottle)
    suspect = Suspect {
      docket,
      other_farms: paid[milk].first_where(it => it.farm != docket.farm),
      left_out: unpaid.get(milk)
        ?.first_where(it => it.farm == docket.farm and it.line < docket.line),
    }

    if suspect.other_farms is not none or suspect.left_out is not none { suspects.push(suspect) }
  }

  suspects
}
