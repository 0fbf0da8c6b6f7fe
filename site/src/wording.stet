// How figures and times are written, on the page and in its files.
import time { Date, YearMonth }
import ./join/records { Liters, Percent, TestTime }

// Liters are never rounded, but a whole number is shown without its decimals.
pub fn liters(amount: Liters) -> Text {
  (whole, hundredths) = (amount.units.abs() / 100, amount.units.abs() % 100)
  decimals = if hundredths == 0 {
    ""
  } else if hundredths % 10 == 0 {
    ".{hundredths / 10}"
  } else {
    ".{hundredths.zero_pad(2)}"
  }

  "{if amount < 0 { "−" } else { "" }}{whole.with_commas()}{decimals}"
}

pub fn percent(content: Percent?) -> Text {
  if content is some(it) { "{it}%" } else { "—" }
}

pub fn signed_liters(amount: Liters) -> Text {
  if amount > 0 { "+{liters(amount)}" } else { liters(amount) }
}

pub fn signed_percent(share: Percent) -> Text {
  if share < 0 { "−{share.abs()}%" } else if share > 0 { "+{share}%" } else { "{share}%" }
}

pub fn tenths(count: Int) -> Text { "{count / 10}.{count % 10}%" }

pub fn month(of: YearMonth) -> Text { "{time.month_names[of.month - 1]} {of.year}" }

pub fn day(date: Date) -> Text {
  "{date.day} {time.month_names[date.month - 1].first_bytes(3)}"
}

pub fn clock(at: Moment) -> Text {
  shown = time.time_of_day(at)
  "{shown.hour.zero_pad(2)}:{shown.minute.zero_pad(2)}"
}

pub fn when(at: Moment) -> Text { "{day(time.date(at))} {clock(at)}" }

// A time as it's written in a file, with its year.
pub fn stamp(at: Moment) -> Text { "{time.date(at)} {clock(at)}" }

pub fn test_when(tested: TestTime) -> Text {
  match tested {
    :at(moment) => when(moment)
    :during(date) => day(date)
  }
}

pub fn test_stamp(tested: TestTime) -> Text {
  match tested {
    :at(moment) => stamp(moment)
    :during(date) => "{date}"
  }
}

pub fn span(length: Duration) -> Text {
  minutes = length / 1m
  if minutes < 60 { return "{minutes} min" }
  if minutes >= 10 * 24 * 60 { return "{minutes / (24 * 60)} days" }
  if minutes % 60 == 0 { "{minutes / 60} h" } else { "{minutes / 60} h {minutes % 60} min" }
}

expect [liters(1240), liters(1240.5), liters(0.05), liters(-0.5)]
  == ["1,240", "1,240.5", "0.05", "−0.5"]

expect [span(59m), span(48h), span(2885m), span(250h)]
  == ["59 min", "48 h", "48 h 5 min", "10 days"]
