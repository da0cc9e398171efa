// Days are saved, sent and counted as numbers. Only forms and labels use dates.
import time

// A number of days since January 1, 1970.
pub type Day = Int

// The limits catch a year that was typed as 27 or 20277.
pub type TypedDate = time.Date where 2000 <= it.year <= 2999, "Check the year."

pub fn date_of(day: Day) -> time.Date { time.Date.from_day_number(day) }

pub fn is_weekend(day: Day) -> Bool {
  (day + 3).floor_mod(7) >= 5  // Day 0 was a Thursday.
}

test "the weekend is Saturday and Sunday" (day: u16) {
  expect is_weekend(day) == (date_of(day).weekday() >= 6)
}
