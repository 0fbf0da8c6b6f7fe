// The Fill stage fills each missing test from its own visit, or else from the farm's recent ones.
//
// The spec functions here are the rules. They share nothing with the code, so that one slip can't
// change both.
import ./blending { Portion, blend, is_average }
import ./collections { Collection }
import ./positions { positions_by_name }
import ./records { Content, Quality }
import ./rules { Method, ResultCount, Rules }

// Whose result is shared within a visit.
pub spec fn is_sharer(lender: Collection, borrower: Collection) -> Bool {
  lender.test is :own(_)
    and lender.docket.farm == borrower.docket.farm
    and lender.visit == borrower.visit
}

// Whether `chosen` has every sharer, each once, and nothing else.
pub spec fn are_sharers(chosen: [Size], borrower: Collection, all: [Collection]) -> Bool {
  (every at in chosen { at < all.size and is_sharer(all[at], borrower) })
    and (every j in 0..chosen.size {
      every i in 0..j { chosen[i] != chosen[j] }
    })
    and every at, other in all {
      if is_sharer(other, borrower) { chosen.has(at) }
    }
}

// Whose result may be borrowed, if the visit has none to share.
pub spec fn is_lender(lender: Collection, borrower: Collection, rules: Rules) -> Bool {
  age = borrower.docket.at.micros() - lender.docket.at.micros()
  lender.test is :own(_)
    and lender.docket.farm == borrower.docket.farm
    and 0 < age <= rules.look_back_days * 24h.micros()
}

// Whether `chosen` has each lender of the most recent visits once, from as many visits as are
// wanted and there are.
pub spec fn are_latest(
  chosen: [Size],
  borrower: Collection,
  all: [Collection],
  rules: Rules,
) -> Bool {
  wanted = if rules.method == :latest { 1 } else { rules.result_count }
  (every at in chosen { at < all.size and is_lender(all[at], borrower, rules) })
    and visit_count(chosen, all) <= wanted
    and (every j in 0..chosen.size {
      every i in 0..j { chosen[i] != chosen[j] }
    })
    and every other, passed_over in all {
      if is_lender(passed_over, borrower, rules) and not chosen.has(other) {
        visit_count(chosen, all) == wanted
          and every at in chosen { passed_over.visit < all[at].visit }
      }
    }
}

spec fn visit_count(chosen: [Size], all: [Collection]) -> Int {
  SpecSet.of(chosen.map(at => all[at].visit)).size()
}

spec fn is_lowest(lowest: Content, portions: [Portion], content: fn(Quality) -> Content) -> Bool {
  (any it in portions { content(it.quality) == lowest })
    and every it in portions { lowest <= content(it.quality) }
}

// What each way of borrowing makes of the lenders' milk.
pub spec fn is_worked_out(quality: Quality, portions: [Portion], method: Method) -> Bool {
  match method {
    :average | :latest => is_average(quality.fat, portions, it => it.fat)
      and is_average(quality.protein, portions, it => it.protein)
    :lowest => is_lowest(quality.fat, portions, it => it.fat)
      and is_lowest(quality.protein, portions, it => it.protein)
    :never_borrow => false
  }
}

// A borrowed result is the average of its visit's if there are any, and otherwise is worked out
// from the latest lenders alone. A test is only left missing if there's nothing to borrow.
pub spec fn is_settled(collection: Collection, all: [Collection], rules: Rules) -> Bool {
  opaque
  match collection.test {
    :own(_) => true
    :borrowed(quality, lenders) => lenders.size > 0
      and rules.method != :never_borrow
      and if any other in all { is_sharer(other, collection) } {
        are_sharers(lenders, collection, all)
          and is_worked_out(quality, lenders.filter_map(at => all[at].portion()), :average)
      } else {
        are_latest(lenders, collection, all, rules)
          and is_worked_out(quality, lenders.filter_map(at => all[at].portion()), rules.method)
      }
    :missing => rules.method == :never_borrow or every other in all {
      not is_sharer(other, collection) and not is_lender(other, collection, rules)
    }
  }
}

// Filling changes nothing but a missing test, and marks what it puts there as borrowed.
pub spec fn is_filled(after: Collection, before: Collection) -> Bool {
  after == before
    or (before.test is :missing
      and after.test is :borrowed(_, _)
      and after == Collection { ..before, test: after.test })
}

pub fn fill(collections: [Collection], rules: Rules) -> List<Collection> {
  proved require every it in collections { it.docket.liters > 0 and it.test is not :borrowed(_, _) }
  claim result.size == collections.size
  claim every at, after in result { is_filled(after, collections[at]) }
  claim every after in result { is_settled(after, result, rules) }

  farms = positions_by_name(collections.map(it => it.docket.farm))
  var filled = List<Collection>()
  for at, collection in collections {
    invariant filled.size == at
    invariant every i, after in filled {
      is_filled(after, collections[i]) and is_settled(after, collections, rules)
    }

    same_farm = farms.get(collection.docket.farm) else panic("every farm is in the index")
    filled.push(fill_one(collection, collections, same_farm, rules))
  }

  prove every after in filled { is_settled(after, filled, rules) } by {
    lenders_are_unchanged(after, collections, filled, rules)
  }

  filled
}

// Filling changes no measured result, so the lenders are the same before it and after.
proof fn lenders_are_unchanged(
  collection: Collection,
  before: [Collection],
  after: [Collection],
  rules: Rules,
) {
  require after.size == before.size and every at, it in after { is_filled(it, before[at]) }
  require is_settled(collection, before, rules)
  claim is_settled(collection, after, rules)

  if collection.test is :borrowed(_, lenders) {
    prove every at in lenders { after[at].portion() == before[at].portion() }
    prove identical(lenders.map(at => after[at].visit), lenders.map(at => before[at].visit))
    prove identical(
      lenders.filter_map(at => after[at].portion()),
      lenders.filter_map(at => before[at].portion()),
    )
  }
}

// Whether `positions` has all of the borrower's farm's collections, in order.
spec fn has_whole_farm(positions: [Size], borrower: Collection, all: [Collection]) -> Bool {
  (every at in positions { at < all.size })
    and (every j in 0..positions.size {
      every i in 0..j { positions[i] < positions[j] }
    })
    and every at, it in all {
      if it.docket.farm == borrower.docket.farm { positions.has(at) }
    }
}

fn fill_one(
  collection: Collection,
  all: [Collection],
  same_farm: [Size],
  rules: Rules,
) -> Collection {
  proved require has_whole_farm(same_farm, collection, all)
  proved require every it in all { it.docket.liters > 0 }
  proved require collection.test is not :borrowed(_, _)
  claim is_filled(result, collection) and is_settled(result, all, rules)

  if collection.test is not :missing or rules.method == :never_borrow { return collection }
  sharers = sharers_with(collection, all, same_farm)
  (lenders, method) = if sharers.is_empty() {
    (recent_lenders(collection, all, same_farm, rules), rules.method)
  } else {
    (sharers, Method.average)
  }

  quality = combine(lenders.filter_map(at => all[at].portion()), method) else return collection
  Collection { ..collection, test: :borrowed(quality, lenders) }
}

fn sharers_with(borrower: Collection, all: [Collection], same_farm: [Size]) -> List<Size> {
  proved require has_whole_farm(same_farm, borrower, all)
  claim are_sharers(result, borrower, all)

  same_farm.filter(at => all[at].test is :own(_) and all[at].is_same_visit(borrower))
}

// They're listed from the oldest to the newest.
fn recent_lenders(
  borrower: Collection,
  all: [Collection],
  same_farm: [Size],
  rules: Rules,
) -> List<Size> {
  proved require has_whole_farm(same_farm, borrower, all)
  claim are_latest(result, borrower, all, rules)

  var lenders = same_farm.filter(at => may_lend(all[at], borrower, rules))
  lenders.sort_by(at => all[at].docket.at)
  latest = latest_visits(
    lenders.map(at => all[at].visit),
    if rules.method == :latest { 1 } else { rules.result_count },
  )
  chosen = lenders.filter(at => latest.has(all[at].visit))
  prove every other, it in all {
    if is_lender(it, borrower, rules) {
      lenders.has(other)
        and lenders.map(at => all[at].visit).has(it.visit)
        and chosen.has(other) == latest.has(it.visit)
    }
  }

  prove every at in chosen { latest.has(all[at].visit) }
  prove lenders.all_distinct(at => at)
  prove chosen.all_distinct(at => at)
  proof count_is_size(chosen.map(at => all[at].visit), latest)
  chosen
}

// The `wanted` latest of the visits that started at `starts`, or all of them if there are fewer.
fn latest_visits(starts: [Moment], wanted: ResultCount) -> List<Moment> {
  claim result.size <= wanted and result.all_distinct(it => it)
  claim every it in result { starts.has(it) }
  claim every start in starts {
    result.has(start) or (result.size == wanted and every it in result { start < it })
  }

  var visits = starts.sorted()
  visits.dedup()
  visits.last_items(wanted).list()
}

proof fn count_is_size(starts: [Moment], visits: [Moment]) {
  require visits.all_distinct(it => it)
  require (every it in starts { visits.has(it) }) and every it in visits { starts.has(it) }
  claim SpecSet.of(starts).size() == visits.size

  pigeonhole(visits, it => it, SpecSet.of(starts).keys())
  pigeonhole(SpecSet.of(starts).keys(), it => it, visits)
}

// Only a farm's own measured results are lent, so a borrowed one is never borrowed again.
fn may_lend(lender: Collection, borrower: Collection, rules: Rules) -> Bool {
  claim result == is_lender(lender, borrower, rules)

  lender.test is :own(_)
    and lender.docket.farm == borrower.docket.farm
    and lender.docket.at < borrower.docket.at
    and borrower.docket.at - lender.docket.at <= rules.look_back()
}

// This is given only the lenders' milk, so nothing else can get into a borrowed result.
fn combine(portions: [Portion], method: Method) -> Quality? {
  proved require every it in portions { it.liters > 0 }
  claim (result is none) == (portions.is_empty() or method == :never_borrow)
  claim if result is some(quality) { is_worked_out(quality, portions, method) }

  match method {
    :average | :latest => blend(portions)
    :lowest => Quality {
      fat: try portions.map(it => it.quality.fat).min(),
      protein: try portions.map(it => it.quality.protein).min(),
    }
    :never_borrow => none
  }
}
