// A tanker empties a farm's tanks one after another, and each gets its own docket. Those make one
// visit, which is known by its farm and by the time that it started.
import ./records { Docket }
import ./rules { Rules }
import ./screening { verdict }

// The whole rule for visits, where `visits` has the start of each docket's. Only one way of
// dividing the dockets meets it.
pub spec fn are_visits(visits: [Moment?], dockets: [Docket], rules: Rules) -> Bool {
  visits.size == dockets.size
    and (every at, docket in dockets {
      (visits[at] is not none) == (verdict(docket, rules) == :accepted)
    })
    and are_anchored(visits, dockets, rules)
    and are_apart(visits, dockets, rules)
}

// A visit starts with one of the farm's collections, and lasts no longer than the longest.
spec fn are_anchored(visits: [Moment?], dockets: [Docket], rules: Rules) -> Bool {
  every at, docket in dockets {
    if visits[at] is some(start) {
      0 <= docket.at.micros() - start.micros() <= rules.longest_visit_minutes * 1m.micros()
        and has_opener(visits, dockets, docket.farm, start)
    }
  }
}

spec fn has_opener(visits: [Moment?], dockets: [Docket], farm: Str, start: Moment) -> Bool {
  any at, docket in dockets {
    docket.farm == farm and docket.at == start and visits[at] == start
  }
}

// The farm's next visit doesn't start until that time is over.
spec fn are_apart(visits: [Moment?], dockets: [Docket], rules: Rules) -> Bool {
  every a in 0..dockets.size {
    every b in 0..dockets.size {
      if dockets[a].farm == dockets[b].farm and visits[a] is some(one) and visits[b] is some(next) {
        next <= one or next.micros() - one.micros() > rules.longest_visit_minutes * 1m.micros()
      }
    }
  }
}

// For each docket, when its visit started. One that's set aside is in no visit.
pub fn find_visits(dockets: [Docket], rules: Rules) -> List<Moment?> {
  claim are_visits(result, dockets, rules)

  in_order = List.filled_by(dockets.size, at => at).sorted_by(at => dockets[at].at)
  var visits = List<Moment?>.filled(dockets.size, none)
  var latest_starts = Map<Text, Moment>()
  for done, at in in_order {
    invariant every i, it in dockets {
      (visits[i] is not none) == (in_order[..done].has(i) and verdict(it, rules) == :accepted)
    }

    invariant every farm, start in latest_starts {
      has_opener(visits, dockets, farm, start)
        and every later in in_order[done..] { start <= dockets[later].at }
    }

    invariant every i, it in dockets {
      if visits[i] is some(start) {
        latest_starts.get(it.farm) is some(latest) and start <= latest
      }
    }

    invariant are_anchored(visits, dockets, rules) and are_apart(visits, dockets, rules)

    docket = dockets[at]
    if verdict(docket, rules) != :accepted { continue }
    edit start = latest_starts.get_or_insert(docket.farm, docket.at)
    if docket.at - start > rules.longest_visit() { start = docket.at }
    visits[at] = start
  }

  visits
}
