// Days as a teacher would write them.
import locale
import ../../share/days { Day, date_of }
import ../../share/slots { Slot }

// As in "Mar 4".
pub fn short_day(day: Day) -> Text { locale.date(date_of(day), :month_and_day) }

// As in "Thu, Mar 4".
pub fn day_label(day: Day) -> Text {
  "{locale.date(date_of(day), :short_weekday)}, {short_day(day)}"
}

// As in "Mar 4 – Mar 9". The year is added unless it's all in this one, and each day has its own if
// they differ.
pub fn span_label(first: Day, last: Day, today: Day) -> Text {
  is_this_year = [first, last].all(day => date_of(day).year == date_of(today).year)
  end = if is_this_year { short_day(last) } else { locale.date(date_of(last)) }
  is_one_year = date_of(first).year == date_of(last).year
  start = if is_one_year { short_day(first) } else { locale.date(date_of(first)) }
  if first == last { end } else { "{start} – {end}" }
}

// As in "Thu, Mar 4, 9:00 to 10:30". The year is added unless it's this one.
pub fn slot_label(slot: Slot, today: Day) -> Text {
  weekday = locale.date(date_of(slot.day), :short_weekday)
  "{weekday}, {span_label(slot.day, slot.day, today)}, {slot.times()}"
}

// Says how far ahead a day is, as in "tomorrow" or "in 12 days".
pub fn from_today(day: Day, today: Day) -> Text {
  match day - today {
    0 => "today"
    1 => "tomorrow"
    else => "in {day - today} days"
  }
}
