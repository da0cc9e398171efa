import messages

with Intl = messages.English {}

// The years that a reader takes from a label. One that's left out is the next that's written, or
// else this one.
fn years_read(label: Str, today: Day) -> (Int, Int) {
  (start, end) = label.cut_text(" – ")
  last = year_in(end else start) else date_of(today).year
  (year_in(start) else last, last)
}

fn year_in(part: Str) -> Int? { try part.cut(',').1?.trim().to_int() }

test "a span's label gives the right year for both of its days" (
  start: u16,
  length: u16,
  now: u16,
) {
  // These are within a few years of each other, so that they often share one.
  (first, today) = (20_000 + Int(start % 1000), 20_000 + Int(now % 1000))
  last = first + Int(length % 800)
  expect years_read(span_label(first, last, today), today)
    == (date_of(first).year, date_of(last).year)
}
