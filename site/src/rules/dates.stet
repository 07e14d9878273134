// The ways in which a factory stamps a date into a code.
import json { Json }
import time { Date }

// A stamp has two digits for the year, so it can only name a day of this century.
const century = 2000

pub table DateStyle | pattern: Str | hint: Str {
  year_month_day    | "YYMMDD"     | "year, month, day"
  day_month_year    | "DDMMYY"     | "day, month, year"
  month_day_year    | "MMDDYY"     | "month, day, year"
  day_of_year       | "YYDDD"      | "year, day of the year"
}

pub DateStyle is Json

pub fn can_stamp(date: Date) -> Bool { century <= date.year < century + 100 }

pub fn DateStyle.stamp(self, date: Date) -> Text {
  (year, month, day) = ((date.year % 100).zero_pad(2), date.month.zero_pad(2), date.day.zero_pad(2))
  match self {
    :year_month_day => "{year}{month}{day}"
    :day_month_year => "{day}{month}{year}"
    :month_day_year => "{month}{day}{year}"
    :day_of_year => "{year}{date.day_of_year().zero_pad(3)}"
  }
}

// Returns none unless the stamp names a real day.
pub fn DateStyle.read(self, stamp: Str) -> Date? {
  if stamp.size != @pattern.size { return none }
  digits = Int(try stamp.parse_digits(10))
  (left, middle, right) = (digits / 10_000, digits / 100 % 100, digits % 100)
  match self {
    :year_month_day => Date.of(century + left, middle, right)
    :day_month_year => Date.of(century + right, middle, left)
    :month_day_year => Date.of(century + right, left, middle)
    :day_of_year => nth_day(century + digits / 1000, digits % 1000)
  }
}

fn nth_day(year: Int, day: Int) -> Date? {
  date = try (try Date.of(year, 1, 1)).plus_days(day - 1)
  if date.year == year { date } else { none }
}

// Nobody can turn "day 117" into a date in their head, so that style gives both.
pub fn DateStyle.in_words(self, date: Date) -> Text {
  words = "{date.day} {time.month_names[date.month - 1].first_bytes(3)} {date.year}"
  if self == :day_of_year { "{words} (day {date.day_of_year()})" } else { words }
}
