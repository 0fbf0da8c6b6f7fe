// The samples that no accepted collection was matched with, and why.
import ./records { Hold }
import ./report { Report }

// Each number is a position among the report's dockets.
pub type Reason =
  | unknown_bottle
  | filled_later
  | too_old(Size)
  | contested(first_tank: Size, rival: Size)
  | held(Hold)
  | same_day(Size)
  | tested_again(Size)
  | docket_refused(Size)

// `sample` is a position among the report's samples.
pub data Leftover { sample: Size, reason: Reason }

pub fn unmatched_samples(report: Report) -> List<Leftover> {
  // Every sample is either matched with a collection or listed here, and never both.
  claim every s in 0..report.samples.size {
    result.any(it => it.sample == s) != report.collections.any(it => it.sample == s)
  }

  var is_matched = List.filled(report.samples.size, false)
  for at, collection in report.collections {
    invariant every s, flag in is_matched {
      flag == report.collections[..at].any(it => it.sample == s)
    }

    if collection.sample is some(s) { is_matched[s] = true }
  }

  var leftovers = List<Leftover>()
  for s in 0..report.samples.size {
    invariant every it in leftovers { it.sample < s and not is_matched[it.sample] }

    if not is_matched[s] {
      leftovers.push(Leftover { sample: s, reason: reason(report, s) })
    }
  }

  leftovers
}

fn reason(report: Report, sample: Size) -> Reason {
  match report.pairing.origins[sample] {
    :docket(at) if report.pairing.matches[at] == sample => :docket_refused(at)
    :docket(at) => :tested_again(at)
    :too_old(at) => :too_old(at)
    :contested(first_tank, rival) => :contested(first_tank, rival)
    :held(hold) => :held(hold)
    :same_day(at) if has_earlier_test(report, at, sample) => :tested_again(at)
    :same_day(at) => :same_day(at)
    :filled_later => :filled_later
    :unknown_bottle => :unknown_bottle
  }
}

fn has_earlier_test(report: Report, docket: Size, sample: Size) -> Bool {
  report.pairing.matches[docket] is some(first)
    and report.samples[first].tested.is_before(report.samples[sample].tested)
}
