// Guesses at a miswritten bottle number. A guess is only shown, and never acted on.
import ./join/records { Docket, Sample }
import ./join/report { Report }

// The one collection in the sample's window that has no sample and nearly its number, if there's
// just one.
pub fn likely_docket(sample: Sample, report: Report) -> Docket? {
  (earliest, end) = (sample.tested.earliest(), sample.tested.end())
  [only] = report.collections.filter(it => {
    it.sample is none
      and it.docket.at <= earliest
      and end - it.docket.at <= report.rules.window()
      and is_one_slip_apart(it.docket.bottle, sample.bottle)
      and not report.shares_bottle(it)
  }) else return none

  only.docket
}

// One character is wrong, or two neighbors have changed places.
fn is_one_slip_apart(a: [u8], b: [u8]) -> Bool {
  if a.size != b.size { return false }
  same_start = a.common_prefix(b).size
  match a.size - same_start - a[same_start..].common_suffix(b[same_start..]).size {
    1 => true
    2 => a[same_start] == b[same_start + 1] and a[same_start + 1] == b[same_start]
    else => false
  }
}
