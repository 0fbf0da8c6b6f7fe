// What the drivers, the laboratory and the factory write down. Each record keeps the number of the
// pasted line that it came from. Times are as the clock on the wall showed them, with no zone.
import time { Date }

pub type Liters = Decimal(2)
pub type Percent = Decimal(2)

// The liters on one line. No tanker comes near the limit, which keeps every total in range.
pub type Volume = Liters where 0 <= it <= 1_000_000

// How much of the milk is fat, or protein.
pub type Content = Percent where 0 <= it <= 100

pub data Quality { fat: Content, protein: Content }

// A driver's record of one collection. `bottle` is empty if no sample was drawn.
pub data Docket { line: Int, at: Moment, route: Text, farm: Text, liters: Volume, bottle: Text }

// A line of the dockets that's left out or won't read, but still says that a bottle was filled.
// It's never a Docket too. `at` is none if its time won't read, and a line has a hold for each
// bottle that it may name.
pub data Hold { line: Int, at: Moment?, bottle: Text, stub: Stub? = none }

// What else is known of a line if only its farm or its liters won't read. It goes with the hold for
// the line's own Bottle cell, even if that's blank.
pub data Stub { route: Text, farm: Text }

// The page lists and draws such lines as dockets that have no liters.
pub fn stubs_of(holds: [Hold]) -> List<Docket> {
  claim every it in result {
    it.liters == 0 and any hold in holds { hold.at == it.at and hold.bottle == it.bottle }
  }

  holds.filter_map(hold => {
    Stub { route, farm } = try hold.stub
    some(Docket { line: hold.line, at: try hold.at, route, farm, liters: 0, bottle: hold.bottle })
  })
}

// The dockets and the stubs together, in the order that they were pasted.
pub fn with_stubs(dockets: [Docket], holds: [Hold]) -> List<Docket> {
  claim is_permutation(result, dockets + stubs_of(holds))
  claim result.sum(it => it.liters) == dockets.sum(it => it.liters)

  (dockets.list() + stubs_of(holds)).sorted_by(it => it.line)
}

// What a docket's line that's left out would have said. One with mixed separators may give several.
pub data LeftOut { line: Int, at: Moment, farm: Text, liters: Volume, bottle: Text }

// When a sample was tested, as far as its line says.
pub type TestTime = at(Moment) | during(Date)

// The first and the last moments at which the test may have been made.
pub fn TestTime.earliest(self) -> Moment {
  match self {
    :at(moment) => moment
    :during(date) => date.start_of_day()
  }
}

pub fn TestTime.latest(self) -> Moment {
  if self is :at(moment) { moment } else { @end() - 1us }
}

// What the window is counted to. For a date, that's the midnight which ends it.
pub fn TestTime.end(self) -> Moment {
  if self is :at(moment) { moment } else { @earliest() + 24h }
}

// On one date, the tests that have a time come before those that don't.
pub fn TestTime.is_before(self, other: TestTime) -> Bool {
  (@latest(), self is :during(_)) < (other.latest(), other is :during(_))
}

// The laboratory's report on one bottle. `quality` is none if the sample was spoiled.
pub data Sample { line: Int, tested: TestTime, bottle: Text, quality: Quality? }

// What the factory's meter read when a route's tanker unloaded.
pub data Intake { line: Int, at: Moment, route: Text, liters: Volume }
