// The Pair stage matches samples with dockets. Bottles are reused, so a number alone says little:
// a bottle holds the milk that was last put in it, and only its first test is of that milk.
//
// Dockets and samples are named by their positions in the lists that were given, and `visits` has
// the start of each docket's visit.
import ./positions { positions_by_name, positions_of }
import ./records { Docket, Hold, Sample }
import ./rules { Rules }

// Whose milk was in a bottle when it was tested.
pub type Origin =
  | docket(Size)
  | too_old(Size)
  // The first tank of the last visit to name the bottle, and a docket that named it too close to
  // that.
  | contested(first_tank: Size, rival: Size)
  | held(Hold)
  // The test has no time, and this docket named the bottle on its date, before it or after.
  | same_day(Size)
  | filled_later
  | unknown_bottle

pub data Pairing {
  // For each sample, where it came from.
  origins: List<Origin>,
  // For each docket, the first sample that came from it.
  matches: List<Size?>,
}

// Whether the test can't have been made before `filled`, whatever its time of day.
pub spec fn surely_follows(sample: Sample, filled: Moment) -> Bool {
  match sample.tested {
    :at(moment) => filled <= moment
    :during(date) => filled <= date.start_of_day()
  }
}

// Whether the test may have been made at `filled`, or after it.
pub spec fn may_follow(sample: Sample, filled: Moment) -> Bool {
  match sample.tested {
    :at(moment) => filled <= moment
    :during(_) => filled.micros() < counted_to(sample)
  }
}

// The test's time in microseconds, or if it has none, the midnight that ends its date.
spec fn counted_to(sample: Sample) -> Int {
  match sample.tested {
    :at(moment) => moment.micros()
    :during(date) => date.start_of_day().micros() + 24h.micros()
  }
}

spec fn may_have_filled(docket: Docket, sample: Sample) -> Bool {
  docket.bottle == sample.bottle and may_follow(sample, docket.at)
}

// A docket that's in no visit only goes with itself.
spec fn go_together(a: Int, b: Int, dockets: [Docket], visits: [Moment?]) -> Bool {
  a == b
    or (visits.get(a) is some(some(start))
      and visits.get(b) == some(some(start))
      and dockets.get(a)?.farm == dockets.get(b)?.farm)
}

// The whole rule for when a sample is of a docket's milk. It shares nothing with the code, so that
// one slip can't change both.
pub spec fn belongs(
  sample: Sample,
  dockets: [Docket],
  visits: [Moment?],
  holds: [Hold],
  at: Int,
  rules: Rules,
) -> Bool {
  0 <= at < dockets.size
    and dockets[at].bottle == sample.bottle
    and surely_follows(sample, dockets[at].at)
    and counted_to(sample) - dockets[at].at.micros() <= rules.window_hours * 1h.micros()
    and (every hold in holds {
      if hold.bottle == sample.bottle {
        hold.at is some(filled) and (filled <= dockets[at].at or not may_follow(sample, filled))
      }
    })
    and every other, rival in dockets {
      if other != at and rival.bottle == sample.bottle and may_follow(sample, rival.at) {
        if go_together(other, at, dockets, visits) {
          (rival.at, rival.liters, at) < (dockets[at].at, dockets[at].liters, other)
        } else {
          every mate, tank in dockets {
            if go_together(mate, at, dockets, visits) and may_have_filled(tank, sample) {
              rival.at < tank.at
                and tank.at.micros() - rival.at.micros() >= rules.turnaround_hours * 1h.micros()
            }
          }
        }
      }
    }
}

// Leaving out a test's time never gives it to the wrong docket. Whenever on its date it was really
// made, it would have belonged to the same one.
pub proof fn any_time_would_agree(
  sample: Sample,
  really: Moment,
  dockets: [Docket],
  visits: [Moment?],
  holds: [Hold],
  at: Int,
  rules: Rules,
) {
  require sample.tested is :during(date)
    and 0 <= really.micros() - date.start_of_day().micros() < 24h.micros()
  require belongs(sample, dockets, visits, holds, at, rules)
  claim belongs(Sample { ..sample, tested: :at(really) }, dockets, visits, holds, at, rules)
}

// The earlier of two tests stands, or if they're of the same time, the one that was pasted first.
// One that has no time comes after all that have one on its date, and before the next day's 00:00.
pub spec fn stands_over(first: Int, other: Int, samples: [Sample]) -> Bool {
  0 <= first < samples.size
    and 0 <= other < samples.size
    and (counted_to(samples[first]) < counted_to(samples[other])
      or (counted_to(samples[first]) == counted_to(samples[other])
        and samples[first].tested is :during(_)
        and samples[other].tested is :at(_))
      or (samples[first].tested == samples[other].tested and first <= other))
}

// Whether `other` could be in the bottle in place of `tank`. Dockets of the same time always
// clash.
fn is_rival(other: Docket, tank: Docket, rules: Rules) -> Bool {
  other.at >= tank.at or tank.at - other.at < rules.turnaround()
}

fn is_same_visit(a: Size, b: Size, dockets: [Docket], visits: [Moment?]) -> Bool {
  a == b
    or (visits[a] is not none and visits[a] == visits[b] and dockets[a].farm == dockets[b].farm)
}

// `filled` is when a docket last named the bottle before the test, if any did.
fn may_have_refilled(hold: Hold, filled: Moment?, tested: Moment) -> Bool {
  at = hold.at else return true
  at <= tested and not (filled is some(last) and at <= last)
}

pub fn pair(
  dockets: [Docket],
  visits: [Moment?],
  holds: [Hold],
  samples: [Sample],
  rules: Rules,
) -> Pairing {
  claim result.matches.size == dockets.size and result.origins.size == samples.size
  claim every at, found in result.matches {
    if found is some(s) {
      s < samples.size and belongs(samples[s], dockets, visits, holds, at, rules)
    }
  }

  // A docket that has samples is matched with the earliest of them.
  claim every s, sample in samples {
    every at in 0..dockets.size {
      if belongs(sample, dockets, visits, holds, at, rules) {
        result.matches[at] is some(first) and stands_over(first, s, samples)
      }
    }
  }

  // No sample is matched with two dockets.
  claim every j in 0..dockets.size {
    every i in 0..j {
      result.matches[i] is none or result.matches[i] != result.matches[j]
    }
  }

  origins = trace_all(dockets, visits, holds, samples, rules)
  matches = first_samples(origins, samples, dockets.size)
  Pairing { origins, matches }
}

fn trace_all(
  dockets: [Docket],
  visits: [Moment?],
  holds: [Hold],
  samples: [Sample],
  rules: Rules,
) -> List<Origin> {
  claim result.size == samples.size
  claim every s, origin in result {
    if origin is :docket(at) { belongs(samples[s], dockets, visits, holds, at, rules) }
  }

  claim every s, sample in samples {
    every at in 0..dockets.size {
      if belongs(sample, dockets, visits, holds, at, rules) { result[s] == :docket(at) }
    }
  }

  uses = positions_by_name(dockets.map(docket => docket.bottle))
  holders = positions_by_name(holds.map(hold => hold.bottle))
  var origins = List<Origin>()
  for sample in samples {
    (own_uses, own_holders) =
      (positions_of(uses, sample.bottle), positions_of(holders, sample.bottle))
    origins.push(trace_bottle(sample, dockets, visits, own_uses, holds, own_holders, rules))
  }

  origins
}

// `uses` has the dockets that name the sample's bottle, and `holders` has the holds that do.
fn trace_bottle(
  sample: Sample,
  dockets: [Docket],
  visits: [Moment?],
  uses: [Size],
  holds: [Hold],
  holders: [Size],
  rules: Rules,
) -> Origin {
  proved require every at in uses { at < dockets.size and dockets[at].bottle == sample.bottle }
  proved require every at, docket in dockets {
    if docket.bottle == sample.bottle { uses.has(at) }
  }

  proved require every at in holders { at < holds.size and holds[at].bottle == sample.bottle }
  proved require every at, hold in holds {
    if hold.bottle == sample.bottle { holders.has(at) }
  }

  claim if result is :docket(at) { belongs(sample, dockets, visits, holds, at, rules) }
  claim every at in 0..dockets.size {
    if belongs(sample, dockets, visits, holds, at, rules) { result == :docket(at) }
  }

  tested_by = sample.tested.latest()
  earlier = uses.filter(at => dockets[at].at <= tested_by)
  latest = earlier.max_by(at => dockets[at].at)
  filled = latest.map(at => dockets[at].at)
  stops = holders.filter(at => may_have_refilled(holds[at], filled, tested_by))
  if not stops.is_empty() { return :held(hold_to_name(holds, stops, tested_by)) }

  last = latest else {
    is_listed = not uses.is_empty() or holders.any(at => holds[at].stub is not none)
    return if is_listed { :filled_later } else { :unknown_bottle }
  }

  tanks = earlier.filter(at => is_same_visit(at, last, dockets, visits))
  matched =
    tanks.max_by(at => (dockets[at].at, dockets[at].liters, -at)) else panic("the last is one")
  if dockets[matched].at > sample.tested.earliest() { return :same_day(matched) }
  if sample.tested.end() - dockets[matched].at > rules.window() { return :too_old(matched) }

  // A docket that would contest any of the tanks contests the first.
  first = tanks.min_by(at => dockets[at].at) else panic("the last is one")
  rival = earlier.last_where(at => {
    is_rival(dockets[at], dockets[first], rules) and not is_same_visit(at, last, dockets, visits)
  })

  if rival is some(other) { :contested(first, other) } else { :docket(matched) }
}

// Each of `stops` stops the sample, so this only chooses the line to point the clerk to. That's the
// latest that Check lists, or the last pasted of any that may be later still.
fn hold_to_name(holds: [Hold], stops: [Size], tested_by: Moment) -> Hold {
  listed = stops.filter(at => holds[at].stub is not none)
  latest = listed.filter_map(at => holds[at].at).max()
  named = stops.last_where(at => may_have_refilled(holds[at], latest, tested_by))
    else listed.first_where(at => holds[at].at == latest)
  holds[named else panic("something stops it")]
}

fn first_samples(origins: [Origin], samples: [Sample], docket_count: Size) -> List<Size?> {
  proved require origins.size == samples.size
  proved require every origin in origins {
    if origin is :docket(at) { at < docket_count }
  }

  claim result.size == docket_count
  claim every at, found in result {
    if found is some(s) { s < samples.size and origins[s] == :docket(at) }
  }

  claim every s, origin in origins {
    if origin is :docket(at) { result[at] is some(first) and stands_over(first, s, samples) }
  }

  var matches = List<Size?>.filled(docket_count, none)
  for s, origin in origins {
    :docket(at) = origin else continue
    if matches[at] is some(first) and not samples[s].tested.is_before(samples[first].tested) {
      continue
    }

    matches[at] = s
  }

  matches
}
