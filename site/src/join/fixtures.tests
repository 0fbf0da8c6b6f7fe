// Short ways to write records in tests. Times are hours after the start of 1 March 2027.
import time
import ./collections { Collection }
import ./records { Content, Docket, Quality, Sample, Volume }

pub fn hour(hours: Int) -> Moment {
  (time.parse("2027-03-01T00:00:00Z") else panic("that's a time")) + 1h * hours
}

pub fn docket(hours: Int, farm: Str, bottle: Str, liters: Volume = 1000, line: Int = 0) -> Docket {
  Docket { line, at: hour(hours), route: "North", farm, liters, bottle }
}

// One of Ash's dockets, so many minutes after 06:00.
pub fn tank(minutes: Int, bottle: Str, liters: Volume = 1000) -> Docket {
  Docket { ..docket(6, "Ash", bottle, liters: liters), at: hour(6) + 1m * minutes }
}

pub fn sample(hours: Int, bottle: Str, fat: Content = 4, protein: Content = 3.5) -> Sample {
  Sample { line: 0, tested: :at(hour(hours)), bottle, quality: Quality { fat, protein } }
}

// A sample that was tested on the given day of March, and has no time.
pub fn dated(day: Int, bottle: Str) -> Sample {
  Sample { ..sample(0, bottle), tested: :during(time.date(hour(24 * (day - 1)))) }
}

pub fn spoiled(hours: Int, bottle: Str) -> Sample {
  Sample { line: 0, tested: :at(hour(hours)), bottle, quality: none }
}

// A collection on the given day of March, at 06:00. It's untested if it has no `fat`.
pub fn collection(
  day: Int,
  farm: Str,
  fat: Content?,
  protein: Content = 3.5,
  liters: Volume = 1000,
) -> Collection {
  Collection {
    position: 0,
    docket: docket(24 * (day - 1) + 6, farm, "", liters: liters),
    visit: hour(24 * (day - 1) + 6),
    sample: none,
    test: if fat is some(it) { :own(Quality { fat: it, protein }) } else { :missing },
  }
}
