// The ways in which a factory stamps a date into a code.
import json { Json }
import time { Date }
import ./padding { digits_print_back, is_digits, padding_joins, padding_reads_back }

// A stamp has two digits for the year, so it can only name a day of this century.
const century = 2000

pub table DateStyle | pattern: Str | hint: Str {
  year_month_day    | "YYMMDD"     | "year, month, day"
  day_month_year    | "DDMMYY"     | "day, month, year"
  month_day_year    | "MMDDYY"     | "month, day, year"
  day_of_year       | "YYDDD"      | "year, day of the year"
}

pub DateStyle is Json

pub fn can_stamp(date: Date) -> Bool {
  claim result == (2000 <= date.year <= 2099)

  century <= date.year < century + 100
}

spec fn place_in_year(date: Date) -> Int {
  claim 1 <= result <= 366

  time.epoch_day(date) - time.epoch_day(Date { year: date.year, month: 1, day: 1 }) + 1
}

// What each style's pattern means, written without the functions below.
spec fn stamped_number(style: DateStyle, date: Date) -> Int {
  (yy, mm, dd) = (date.year % 100, date.month, date.day)
  match style {
    :year_month_day => yy * 10_000 + mm * 100 + dd
    :day_month_year => dd * 10_000 + mm * 100 + yy
    :month_day_year => mm * 10_000 + dd * 100 + yy
    :day_of_year => yy * 1000 + place_in_year(date)
  }
}

pub spec fn stamp_width(style: DateStyle) -> Int {
  if style == :day_of_year { 5 } else { 6 }
}

pub spec fn stamp_of(style: DateStyle, date: Date) -> [u8] {
  opaque

  claim result.size == stamp_width(style)
      and is_digits(result)
      and result.parse_digits(10) == some(stamped_number(style, date)) by {
    padding_reads_back(stamped_number(style, date), stamp_width(style))
  }

  zero_padded(stamped_number(style, date), stamp_width(style))
}

pub fn DateStyle.stamp(self, date: Date) -> Text {
  claim result == stamp_of(self, date)

  proof parts_make_the_stamp(self, date)
  (year, month, day) = ((date.year % 100).zero_pad(2), date.month.zero_pad(2), date.day.zero_pad(2))
  match self {
    :year_month_day => "{year}{month}{day}"
    :day_month_year => "{day}{month}{year}"
    :month_day_year => "{month}{day}{year}"
    :day_of_year => "{year}{date.day_of_year().zero_pad(3)}"
  }
}

// Returns none unless the stamp names a real day.
pub fn DateStyle.read(self, stamp: Str) -> Date? {
  claim if result is some(date) { can_stamp(date) and stamp == stamp_of(self, date) }
  claim every date: Date {
    if can_stamp(date) and stamp == stamp_of(self, date) { result == date }
  }

  if stamp.size != @pattern.size { return none }
  digits = Int(try stamp.parse_digits(10))
  proof digits_print_back(stamp)
  (left, middle, right) = (digits / 10_000, digits / 100 % 100, digits % 100)
  match self {
    :year_month_day => Date.of(century + left, middle, right)
    :day_month_year => Date.of(century + right, middle, left)
    :month_day_year => Date.of(century + right, left, middle)
    :day_of_year => nth_day(century + digits / 1000, digits % 1000)
  }
}

fn nth_day(year: Int, day: Int) -> Date? {
  claim if result is some(found) { found.year == year and place_in_year(found) == day }
  claim every other: Date {
    if other.year == year and place_in_year(other) == day { result == other }
  }

  date = try (try Date.of(year, 1, 1)).plus_days(day - 1)
  if date.year == year { date } else { none }
}

// Nobody can turn "day 117" into a date in their head, so that style gives both.
pub fn DateStyle.in_words(self, date: Date) -> Text {
  words = "{date.day} {time.month_names[date.month - 1].first_bytes(3)} {date.year}"
  if self == :day_of_year { "{words} (day {date.day_of_year()})" } else { words }
}

proof fn parts_make_the_stamp(style: DateStyle, date: Date) {
  spec yy = date.year % 100
  claim stamp_of(style, date) == match style {
    :year_month_day => zero_padded(yy, 2) + zero_padded(date.month, 2) + zero_padded(date.day, 2)
    :day_month_year => zero_padded(date.day, 2) + zero_padded(date.month, 2) + zero_padded(yy, 2)
    :month_day_year => zero_padded(date.month, 2) + zero_padded(date.day, 2) + zero_padded(yy, 2)
    :day_of_year => zero_padded(yy, 2) + zero_padded(place_in_year(date), 3)
  }

  match style {
    :year_month_day => pairs_join(yy, date.month, date.day)
    :day_month_year => pairs_join(date.day, date.month, yy)
    :month_day_year => pairs_join(date.month, date.day, yy)
    :day_of_year => padding_joins(yy, 2, place_in_year(date), 3)
  }
}

proof fn pairs_join(left: Int, middle: Int, right: Int) {
  require 0 <= left < 100 and 0 <= middle < 100 and 0 <= right < 100
  claim zero_padded(left, 2) + zero_padded(middle, 2) + zero_padded(right, 2)
    == zero_padded(left * 10_000 + middle * 100 + right, 6)

  padding_joins(left, 2, middle, 2)
  padding_joins(left * 100 + middle, 4, right, 2)
}
