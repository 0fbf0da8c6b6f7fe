// The second stage pairs samples with dockets. Bottles are reused, so a number alone says little:
// a bottle holds the milk that was last put in it, and only its first test is of that milk.
//
// Dockets and samples are named by their positions in the lists that were given.
import ./positions { positions_by_name }
import ./records { Docket, Sample }
import ./rules { Rules }

// Whose milk was in a bottle when it was tested.
pub type Origin =
  | docket(Size)
  | too_old(Size)
  // The last docket to name the bottle, and another that named it too shortly before.
  | contested(Size, Size)
  | filled_later
  | unknown_bottle

pub data Pairing {
  // For each sample, where it came from.
  origins: List<Origin>,
  // For each docket, the first sample that came from it.
  matches: List<Size?>,
}

// The whole rule for when a sample is of a docket's milk. It shares nothing with the code, so that
// one slip can't change both.
pub spec fn belongs(sample: Sample, dockets: [Docket], at: Int, rules: Rules) -> Bool {
  0 <= at < dockets.size
    and dockets[at].bottle == sample.bottle
    and 0 <= sample.tested.micros() - dockets[at].at.micros() <= rules.window_hours * 1h.micros()
    and every other, rival in dockets {
      if other != at and rival.bottle == sample.bottle and rival.at <= sample.tested {
        rival.at < dockets[at].at
          and dockets[at].at.micros() - rival.at.micros() >= rules.turnaround_hours * 1h.micros()
      }
    }
}

// The earlier of two tests stands, or if they're of the same time, the one that was pasted first.
pub spec fn stands_over(first: Int, other: Int, samples: [Sample]) -> Bool {
  0 <= first < samples.size
    and 0 <= other < samples.size
    and (samples[first].tested < samples[other].tested
      or (samples[first].tested == samples[other].tested and first <= other))
}

// Whether `other` could be in the bottle in place of `last`. Dockets of the same time always
// clash.
fn is_rival(other: Docket, last: Docket, rules: Rules) -> Bool {
  other.at >= last.at or last.at - other.at < rules.turnaround()
}

pub fn pair(dockets: [Docket], samples: [Sample], rules: Rules) -> Pairing {
  claim result.matches.size == dockets.size and result.origins.size == samples.size
  claim every at, found in result.matches {
    if found is some(s) { s < samples.size and belongs(samples[s], dockets, at, rules) }
  }

  // A docket that has samples is matched with the earliest of them.
  claim every s, sample in samples {
    every at in 0..dockets.size {
      if belongs(sample, dockets, at, rules) {
        result.matches[at] is some(first) and stands_over(first, s, samples)
      }
    }
  }

  // No sample is matched with two dockets.
  claim every j in 0..dockets.size {
    every i in 0..j {
      result.matches[i] is none or result.matches[i] != result.matches[j]
    }
  }

  origins = trace_all(dockets, samples, rules)
  matches = first_samples(origins, samples, dockets.size)
  Pairing { origins, matches }
}

fn trace_all(dockets: [Docket], samples: [Sample], rules: Rules) -> List<Origin> {
  claim result.size == samples.size
  claim every s, origin in result {
    if origin is :docket(at) { belongs(samples[s], dockets, at, rules) }
  }

  claim every s, sample in samples {
    every at in 0..dockets.size {
      if belongs(sample, dockets, at, rules) { result[s] == :docket(at) }
    }
  }

  uses = positions_by_name(dockets.map(docket => docket.bottle))
  var origins = List<Origin>()
  for sample in samples {
    origins.push(match uses.get(sample.bottle) {
      some(positions) => trace_bottle(sample, dockets, positions, rules)
      none => :unknown_bottle
    })
  }

  origins
}

// `uses` has the dockets that name the sample's bottle.
fn trace_bottle(sample: Sample, dockets: [Docket], uses: [Size], rules: Rules) -> Origin {
  proved require every at in uses { at < dockets.size and dockets[at].bottle == sample.bottle }
  proved require every at, docket in dockets {
    if docket.bottle == sample.bottle { uses.has(at) }
  }

  claim if result is :docket(at) { belongs(sample, dockets, at, rules) }
  claim every at in 0..dockets.size {
    if belongs(sample, dockets, at, rules) { result == :docket(at) }
  }

  earlier = uses.filter(at => dockets[at].at <= sample.tested)
  last = earlier.max_by(at => dockets[at].at) else return :filled_later
  if sample.tested - dockets[last].at > rules.window() { return :too_old(last) }

  match earlier.last_where(at => at != last and is_rival(dockets[at], dockets[last], rules)) {
    some(rival) => :contested(last, rival)
    none => :docket(last)
  }
}

fn first_samples(origins: [Origin], samples: [Sample], docket_count: Size) -> List<Size?> {
  proved require origins.size == samples.size
  proved require every origin in origins {
    if origin is :docket(at) { at < docket_count }
  }

  claim result.size == docket_count
  claim every at, found in result {
    if found is some(s) { s < samples.size and origins[s] == :docket(at) }
  }

  claim every s, origin in origins {
    if origin is :docket(at) { result[at] is some(first) and stands_over(first, s, samples) }
  }

  var matches = List<Size?>.filled(docket_count, none)
  for s, origin in origins {
    :docket(at) = origin else continue
    if matches[at] is some(first) and samples[first].tested <= samples[s].tested { continue }
    matches[at] = s
  }

  matches
}
