// The third stage fills each missing test from the same farm's recent results.
import ./blending { Portion, blend }
import ./collections { Collection }
import ./positions { positions_by_name }
import ./records { Quality }
import ./rules { Method, Rules }

// The whole rule for whose result may be borrowed. It shares nothing with `may_lend`, so that one
// slip can't change both.
pub spec fn is_lender(lender: Collection, borrower: Collection, rules: Rules) -> Bool {
  age = borrower.docket.at.micros() - lender.docket.at.micros()
  lender.test is :own(_)
    and lender.docket.farm == borrower.docket.farm
    and 0 < age <= rules.look_back_days * 24h.micros()
}

// Only a farm's own measured results are lent, so a borrowed one is never borrowed again.
fn may_lend(lender: Collection, borrower: Collection, rules: Rules) -> Bool {
  claim result == is_lender(lender, borrower, rules)

  lender.test is :own(_)
    and lender.docket.farm == borrower.docket.farm
    and lender.docket.at < borrower.docket.at
    and borrower.docket.at - lender.docket.at <= rules.look_back()
}

// The whole rule for what filling may do to a collection.
pub spec fn is_filled(
  after: Collection,
  before: Collection,
  all: [Collection],
  rules: Rules,
) -> Bool {
  after == before
    or (before.test is :missing
      and after == Collection { ..before, test: after.test }
      and after.test is :borrowed(quality, lenders)
      and 1 <= lenders.size <= rules.result_count
      and (every at in lenders { at < all.size and is_lender(all[at], before, rules) })
      and combine(lenders.filter_map(at => all[at].portion()), rules.method) == quality)
}

pub fn fill(collections: [Collection], rules: Rules) -> List<Collection> {
  claim result.size == collections.size
  claim every at, after in result { is_filled(after, collections[at], collections, rules) }

  farms = positions_by_name(collections.map(it => it.docket.farm))
  var filled = List<Collection>()
  for collection in collections {
    same_farm = farms.get(collection.docket.farm) else panic("every farm is in the index")
    filled.push(fill_one(collection, collections, same_farm, rules))
  }

  filled
}

fn fill_one(
  collection: Collection,
  all: [Collection],
  same_farm: [Size],
  rules: Rules,
) -> Collection {
  proved require every at in same_farm { at < all.size }
  claim is_filled(result, collection, all, rules)

  if collection.test is not :missing { return collection }
  lenders = recent_lenders(collection, all, same_farm, rules)
  quality =
    combine(lenders.filter_map(at => all[at].portion()), rules.method) else return collection
  Collection { ..collection, test: :borrowed(quality, lenders) }
}

// They're listed from the oldest to the newest.
fn recent_lenders(
  borrower: Collection,
  all: [Collection],
  same_farm: [Size],
  rules: Rules,
) -> List<Size> {
  proved require every at in same_farm { at < all.size }
  claim result.size <= rules.result_count
  claim every at in result { at < all.size and is_lender(all[at], borrower, rules) }

  var lenders = same_farm.filter(at => may_lend(all[at], borrower, rules))
  lenders.sort_by(at => all[at].docket.at)
  lenders.last_items(if rules.method == :latest { 1 } else { rules.result_count }).list()
}

// This is given only the lenders' milk, so nothing else can get into a borrowed result.
pub fn combine(portions: [Portion], method: Method) -> Quality? {
  match method {
    :average | :latest => blend(portions)
    :lowest => Quality {
      fat: try portions.map(it => it.quality.fat).min(),
      protein: try portions.map(it => it.quality.protein).min(),
    }
    :never_borrow => none
  }
}
