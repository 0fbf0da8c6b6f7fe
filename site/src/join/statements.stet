// The last stage adds up each farm's month.
import time { YearMonth }
import ./blending { blend }
import ./collections { Collection }
import ./records { Liters, Quality }

pub type Statement {
  pub readonly farm: Text,
  pub readonly month: YearMonth,
  pub readonly collections: List<Collection>,
  pub readonly liters: Liters,
  // Liters that have no result count in `liters`, but can't count here.
  pub readonly quality: Quality?,
}
  claim @liters == @collections.sum(it => it.docket.liters)
  claim @quality == blend(@collections.filter_map(it => it.portion()))

pub fn month_of(collection: Collection) -> YearMonth {
  time.date(collection.docket.at).year_month()
}

// Which statement a collection goes on.
pub data Heading { farm: Text, month: YearMonth }

pub fn heading(collection: Collection) -> Heading {
  Heading { farm: collection.docket.farm, month: month_of(collection) }
}

fn Statement.new(of: Heading, collections: [Collection]) -> Statement {
  claim result.farm == of.farm and result.month == of.month
  claim identical(result.collections, collections)

  Statement {
    farm: of.farm,
    month: of.month,
    collections,
    liters: collections.sum(it => it.docket.liters),
    quality: blend(collections.filter_map(it => it.portion())),
  }
}

// The statement has all of its farm's collections for its month, and no others.
pub spec fn is_complete(statement: Statement, collections: [Collection]) -> Bool {
  own = Heading { farm: statement.farm, month: statement.month }
  identical(statement.collections, collections.filter(it => heading(it) == own))
}

// A statement's collections stay in the order that they were given in.
pub fn draw_up(collections: [Collection]) -> List<Statement> {
  claim result.sum(it => it.liters) == collections.sum(it => it.docket.liters)
  claim every statement in result { is_complete(statement, collections) }

  // The groups are made by hand so that the invariants can follow each liter into one of them.
  var groups = Map<Heading, List<Collection>>()
  for at, collection in collections {
    invariant every of, group in groups {
      identical(group, collections[..at].filter(it => heading(it) == of))
    }

    invariant every done in collections[..at] { groups.has(heading(done)) }
    invariant groups.values().sum(total) == total(collections[..at])

    groups.get_or_insert(heading(collection), []).push(collection)
  }

  groups.map((of, group) => Statement(of, group))
}

spec fn total(collections: [Collection]) -> Int { collections.sum(it => it.docket.liters.units) }
