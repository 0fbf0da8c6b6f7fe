// Runs Check, Pair, Fill and Statements in order. Compare, in routes.stet, only reads their answer.
// The brief's rules are claimed here, of what comes out at the end.
import ./collections { Collection, accept, shared_bottles, uses_its_sample }
import ./filling { fill, is_settled }
import ./pairing { Pairing, may_follow, pair, surely_follows }
import ./records { Docket, Hold, Liters, Sample }
import ./rules { Rules, VisitMinutes }
import ./screening { Repeat, screen_dockets, verdict }
import ./statements { Statement, draw_up, has_one_each, is_complete, same_liters }
import ./visits { find_visits }

pub type Report {
  pub readonly rules: Rules,
  pub readonly pasted_liters: Liters,
  // The dockets that are left once repeats have been removed, whether accepted or not.
  pub readonly dockets: List<Docket>,
  // The lines that are only listed as dockets, and the repeats of either kind.
  pub readonly stubs: List<Docket>,
  pub readonly repeats: List<Repeat<Docket>>,
  pub readonly holds: List<Hold>,
  pub readonly samples: List<Sample>,
  pub readonly pairing: Pairing,
  pub readonly collections: List<Collection>,
  // The sample that went to another tank, by the position of each docket that shared its bottle.
  pub readonly shared_bottles: Map<Size, Size>,
  pub readonly statements: List<Statement>,
}
  // A sample matches at most one collection...
  claim every j in 0..@collections.size {
    every i in 0..j {
      @collections[i].sample is none or @collections[i].sample != @collections[j].sample
    }
  }
  // ...and never one that was made after it was tested, or that may have been.
  claim every it in @collections {
    if it.sample is some(s) {
      s < @samples.size
        and @samples[s].bottle == it.docket.bottle
        and surely_follows(@samples[s], it.docket.at)
    }
  }
  // Nor does it match a collection whose bottle may have been filled again before the test.
  claim every it in @collections {
    if it.sample is some(s) {
      every other in @dockets {
        not (other.bottle == it.docket.bottle
          and it.docket.at < other.at
          and may_follow(@samples[s], other.at))
      }
    }
  }
  // That's so even if the line that may have filled it is left out, or won't read.
  claim every it in @collections {
    if it.sample is some(s) {
      every hold in @holds {
        if hold.bottle == it.docket.bottle {
          hold.at is some(filled)
            and not (it.docket.at < filled and may_follow(@samples[s], filled))
        }
      }
    }
  }
  // A result that isn't marked as borrowed is what the laboratory found in that very sample.
  claim every it in @collections {
    if it.test is :own(quality) { it.sample is some(s) and @samples[s].quality == quality }
  }
  // A believable result is always used, and no other is.
  claim every it in @collections { uses_its_sample(it, @samples, @rules) }
  // Borrowed results come only from the same farm's measured ones, of that visit or earlier.
  claim every it in @collections {
    if it.test is :borrowed(_, lenders) {
      lenders.size > 0 and every at in lenders {
        at < @collections.size
          and @collections[at].docket.farm == it.docket.farm
          and (@collections[at].visit == it.visit or @collections[at].docket.at < it.docket.at)
          and @collections[at].test is :own(_)
      }
    }
  }
  // So a result never comes from further ahead than one visit can last.
  claim every it in @collections {
    if it.test is :borrowed(_, lenders) {
      every at in lenders {
        at < @collections.size
          and @collections[at].docket.at.micros() - it.docket.at.micros()
            <= @rules.longest_visit_minutes * 1m.micros()
      }
    }
  }
  // Their figures are worked out from those lenders alone, and no gap is left that could be filled.
  claim every it in @collections { is_settled(it, @collections, @rules) }
  // No liter is lost in removing the repeats.
  claim @pasted_liters == @dockets.sum(it => it.liters) + @repeats.sum(it => it.record.liters)
  // Statement liters add up exactly to the accepted collections.
  claim @statements.sum(it => it.liters)
    == @dockets.filter(it => verdict(it, @rules) == :accepted).sum(it => it.liters)
  // No farm is paid on liters that are too few or too many to believe.
  claim every it in @collections {
    @rules.smallest_collection * 100 <= it.docket.liters.units <= @rules.largest_collection * 100
  }
  // Each collection is on one statement, which is its own farm's for its own month.
  claim has_one_each(@statements, @collections)
  claim every statement in @statements {
    is_complete(statement, @collections)
      and statement.collections.size > 0
      and every it in statement.collections { it.docket.farm == statement.farm }
  }
  // The collections are the accepted dockets, each with the sample that pairing found for it.
  claim @collections.map(it => it.docket) == @dockets.filter(it => verdict(it, @rules) == :accepted)
  claim every it in @collections {
    @dockets.get(it.position) == it.docket and @pairing.matches.get(it.position) == some(it.sample)
  }

pub fn join(pasted: [Docket], holds: [Hold], samples: [Sample], rules: Rules) -> Report {
  claim result.pasted_liters == pasted.sum(it => it.liters)
  claim result.dockets == screen_dockets(pasted, holds).dockets
  claim result.stubs == screen_dockets(pasted, holds).stubs
  claim result.repeats == screen_dockets(pasted, holds).repeats
  claim result.pairing
    == pair(result.dockets, find_visits(result.dockets, rules), holds, samples, rules)
  claim every it in result.collections {
    find_visits(result.dockets, rules).get(it.position) == some(some(it.visit))
  }

  // No pasted docket refilled a matched bottle, even one that was dropped as a repeat of a stub.
  claim every it in result.collections {
    if it.sample is some(s) {
      every other in pasted {
        not (other.bottle == it.docket.bottle
          and it.docket.at < other.at
          and may_follow(samples[s], other.at))
      }
    }
  }

  claim result.holds == holds and result.samples == samples and result.rules == rules

  screening = screen_dockets(pasted, holds)
  visits = find_visits(screening.dockets, rules)
  pairing = pair(screening.dockets, visits, holds, samples, rules)
  accepted = accept(screening.dockets, visits, samples, pairing.matches, rules)
  collections = fill(accepted, rules)
  statements = draw_up(collections)
  Report {
    rules,
    pasted_liters: pasted.sum(it => it.liters),
    dockets: screening.dockets,
    stubs: screening.stubs,
    repeats: screening.repeats,
    holds,
    samples,
    pairing,
    collections,
    shared_bottles: shared_bottles(collections, samples),
    statements,
  }
}

// The longest visit never changes a statement's liters. Nor can a farm's tanks, which `join` isn't
// given.
pub proof fn visits_change_no_liters(usual: Report, other: Report, minutes: VisitMinutes) {
  require other.dockets == usual.dockets
  require other.rules == Rules { ..usual.rules, longest_visit_minutes: minutes }
  claim every statement in usual.statements {
    any it in other.statements {
      it.farm == statement.farm and it.month == statement.month and it.liters == statement.liters
    }
  }

  same_liters(usual.statements, usual.collections, other.statements, other.collections)
}

pub fn Report.set_aside_count(self) -> Int {
  @dockets.size + @stubs.size + @repeats.size - @collections.size
}

// Whether its result was borrowed from its own visit.
pub fn Report.is_shared(self, collection: Collection) -> Bool {
  collection.test is :borrowed(_, lenders)
    and lenders.all(at => @collections[at].is_same_visit(collection))
}

// Whether its bottle's sample went to another tank of its visit.
pub fn Report.shares_bottle(self, collection: Collection) -> Bool {
  @shared_bottles.has(collection.position)
}
