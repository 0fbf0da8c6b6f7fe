// The settings that a clerk can adjust, in the order of the stages that use them.
import json { Json }
import ./records { Quality }

pub type TankLiters = Int where 1 <= it <= 1_000_000, "Give a whole number from 1 to 1,000,000."
pub type LeastLiters = Int where 0 <= it <= 1_000_000, "Give a whole number from 0 to 1,000,000."
pub type VisitMinutes = Int where 0 <= it <= 180
pub type WindowHours = Int where 1 <= it <= 168
pub type TurnaroundHours = Int where 0 <= it <= 24
pub type LookBackDays = Int where 1 <= it <= 60
pub type ResultCount = Int where 1 <= it <= 10
pub type HourOfDay = Int where 0 <= it <= 23

// Tenths of a percent, which is the step that the sliders move by.
pub type Tenths = Int where 0 <= it <= 150

pub data Limits { low: Tenths, high: Tenths }

pub table Method | label: Str {
  average        | "Recent average"
  latest         | "Latest result"
  lowest         | "Recent lowest"
  never_borrow   | "Don't borrow"
}

pub data Rules {
  smallest_collection: LeastLiters = 20,
  largest_collection: TankLiters = 15_000,
  // The longest time from a visit's first collection to its last.
  longest_visit_minutes: VisitMinutes = 45,
  // The longest time from a collection to its test.
  window_hours: WindowHours = 48,
  // The shortest time in which a bottle can be tested, washed and filled again.
  turnaround_hours: TurnaroundHours = 8,
  fat: Limits = Limits { low: 25, high: 70 },
  protein: Limits = Limits { low: 25, high: 50 },
  method: Method = :average,
  look_back_days: LookBackDays = 7,
  // How many visits' results may be borrowed.
  result_count: ResultCount = 3,
  tolerance: Tenths = 5,
  // A route that runs through midnight needs its day to begin at some other hour.
  day_begins: HourOfDay = 0,
}

pub Rules is Json

pub fn Rules.longest_visit(self) -> Duration { 1m * @longest_visit_minutes }
pub fn Rules.window(self) -> Duration { 1h * @window_hours }
pub fn Rules.turnaround(self) -> Duration { 1h * @turnaround_hours }
pub fn Rules.look_back(self) -> Duration { 24h * @look_back_days }

pub fn Rules.believes(self, quality: Quality) -> Bool {
  @fat.low * 10 <= quality.fat.units <= @fat.high * 10
    and @protein.low * 10 <= quality.protein.units <= @protein.high * 10
}
