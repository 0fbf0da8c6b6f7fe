// The Statements stage adds up each farm's month.
import time { YearMonth }
import ./blending { blend }
import ./collections { Collection }
import ./records { Liters, Quality }

pub type Statement {
  pub readonly farm: Text,
  pub readonly month: YearMonth,
  pub readonly collections: List<Collection>,
  pub readonly liters: Liters,
  // Liters that have no result count in `liters`, but can't count here.
  pub readonly quality: Quality?,
}
  claim @liters == @collections.sum(it => it.docket.liters)
  claim @quality == blend(@collections.filter_map(it => it.portion()))

// The lines of the statement, as they're printed and as they go in a file.
pub fn Statement.in_time_order(self) -> List<Collection> {
  claim is_permutation(result, @collections)
  claim result.sum(it => it.docket.liters) == @liters
  claim every i in 1..result.size { result[i - 1].docket.at <= result[i].docket.at }

  @collections.sorted_by(it => it.docket.at)
}

fn month_of(collection: Collection) -> YearMonth { time.date(collection.docket.at).year_month() }

// Which statement a collection goes on.
data Heading { farm: Text, month: YearMonth }

fn heading(collection: Collection) -> Heading {
  claim every of: Heading { (result == of) == goes_on(collection, of.farm, of.month) }

  Heading { farm: collection.docket.farm, month: month_of(collection) }
}

fn Statement.new(of: Heading, collections: [Collection]) -> Statement {
  claim result.farm == of.farm and result.month == of.month
  claim identical(result.collections, collections)

  Statement {
    farm: of.farm,
    month: of.month,
    collections,
    liters: collections.sum(it => it.docket.liters),
    quality: blend(collections.filter_map(it => it.portion())),
  }
}

// The rule for which statement a collection goes on. It shares nothing with `heading`, so that one
// slip can't change both.
pub spec fn goes_on(collection: Collection, farm: Str, month: YearMonth) -> Bool {
  day = time.date(collection.docket.at)
  collection.docket.farm == farm and day.year == month.year and day.month == month.month
}

// The statement has all of its farm's collections for its month, and no others.
pub spec fn is_complete(statement: Statement, collections: [Collection]) -> Bool {
  identical(
    statement.collections,
    collections.filter(it => goes_on(it, statement.farm, statement.month)),
  )
}

// Each collection has a statement to go on, and no farm has two for one month.
pub spec fn has_one_each(statements: [Statement], collections: [Collection]) -> Bool {
  (every it in collections {
    any statement in statements { goes_on(it, statement.farm, statement.month) }
  })
    and every j, later in statements {
      every i in 0..j {
        statements[i].farm != later.farm or statements[i].month != later.month
      }
    }
}

// A statement's collections stay in the order that they were given in.
pub fn draw_up(collections: [Collection]) -> List<Statement> {
  claim result.sum(it => it.liters) == collections.sum(it => it.docket.liters)
  claim every statement in result { is_complete(statement, collections) }
  claim every statement in result { statement.collections.size > 0 }
  claim has_one_each(result, collections)

  // The groups are made by hand so that the invariants can follow each liter into one of them.
  var groups = Map<Heading, List<Collection>>()
  for at, collection in collections {
    invariant every of, group in groups {
      identical(group, collections[..at].filter(it => goes_on(it, of.farm, of.month)))
    }

    invariant every _, group in groups { group.size > 0 }
    invariant every done in collections[..at] { groups.has(heading(done)) }
    invariant groups.values().sum(total) == total(collections[..at])

    groups.get_or_insert(heading(collection), []).push(collection)
  }

  groups.map((of, group) => Statement(of, group))
}

spec fn total(collections: [Collection]) -> Int { collections.sum(it => it.docket.liters.units) }

// A statement's liters depend on the dockets alone, whatever their samples and results.
pub proof fn same_liters(
  statements: [Statement],
  collections: [Collection],
  others: [Statement],
  retested: [Collection],
) {
  require collections.map(it => it.docket) == retested.map(it => it.docket)
  require every it in statements { is_complete(it, collections) and it.collections.size > 0 }
  require has_one_each(others, retested) and every it in others { is_complete(it, retested) }
  claim every statement in statements {
    any it in others {
      it.farm == statement.farm and it.month == statement.month and it.liters == statement.liters
    }
  } by {
    same_total(collections, retested, statement.farm, statement.month)
  }
}

proof fn same_total(a: [Collection], b: [Collection], farm: Str, month: YearMonth) {
  require a.size == b.size and every at, it in a { it.docket == b[at].docket }
  claim total(a.filter(it => goes_on(it, farm, month)))
    == total(b.filter(it => goes_on(it, farm, month)))

  if a.size > 0 { same_total(a[..a.size - 1], b[..b.size - 1], farm, month) }
}
