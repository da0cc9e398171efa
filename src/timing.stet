// Whether there's time for a letter and a reply before the circus arrives. This is worked out
// backward from the arrival, so the answer is a set of deadlines that doesn't depend on today.
import ../share/days { Day, is_weekend }
import ./post { Post }
import ./route { Route, earlier_is_no_worse }

// It includes both of its days. The id lets a form tell its rows apart.
pub data Holiday { id: Int, first: Day, last: Day } where first <= last

fn is_holiday(holidays: [Holiday], day: Day) -> Bool {
  holidays.any(holiday => holiday.first <= day <= holiday.last)
}

fn is_school_day(holidays: [Holiday], day: Day) -> Bool {
  not is_weekend(day) and not is_holiday(holidays, day)
}

// Whether holidays leave no school day from `first` to `last`. A weekend alone doesn't count.
pub fn is_all_holiday(holidays: [Holiday], first: Day, last: Day) -> Bool {
  (any day in first..=last { is_holiday(holidays, day) })
    and every day in first..=last { not is_school_day(holidays, day) }
}

// The latest that each step can happen.
pub data Deadlines { mail_letter: Day, class_reads: Day, mail_reply: Day, pupil_reads: Day }

// Nobody plans further back than this before a visit.
const longest_lead = 366

// Returns none if no reply could reach the circus in time, however early the pupil wrote.
pub fn deadlines(route: Route, post: Post, holidays: [Holiday], arrival: Day) -> Deadlines? {
  // The letter has its full time in the mail, and the class has all of its days to write.
  claim if result is some(by) {
    by.mail_letter + post.mailing_days <= by.class_reads
      and school_days(holidays, by.class_reads, by.mail_reply) == post.writing_days
  }

  // The reply is sent where any letter would be, and the pupil has it before they meet.
  claim if result is some(by) {
    route.collected_on(by.mail_reply + post.mailing_days, post.spare_days) == by.pupil_reads
      and by.pupil_reads < arrival
  }

  // A reply that's mailed on its deadline has an address. The circus is there on or after the day
  // that it's due, and both of those come before the visit.
  claim if result is some(by) {
    route.stop_for_letter(by.mail_reply + post.mailing_days, post.spare_days) is some(stop)
      and by.mail_reply + post.mailing_days <= stop.leaves
      and by.mail_reply + post.mailing_days < arrival
      and stop.arrives < arrival
  }

  // Nor is a reply that's mailed any earlier ever sent where the pupil would have it too late.
  claim if result is some(by) {
    every due: Day {
      if due <= by.mail_reply + post.mailing_days
          and route.stop_for_letter(due, post.spare_days) is some(stop) {
        stop.arrives < arrival
      }
    }
  }

  // A class is never expected to read or mail anything during its holidays.
  claim if result is some(by) {
    every holiday in holidays {
      not (holiday.first <= by.class_reads <= holiday.last)
        and not (holiday.first <= by.mail_reply <= holiday.last)
    }
  }

  // Nobody is told to write so late that the post couldn't get there and back.
  claim if result is some(by) { by.mail_letter + 2 * post.mailing_days < arrival }

  earliest = arrival - longest_lead
  for mail_reply in reverse earliest..arrival {
    if not is_school_day(holidays, mail_reply) { continue }
    pupil_reads = route.collected_on(mail_reply + post.mailing_days, post.spare_days) else continue
    if pupil_reads >= arrival { continue }
    class_reads = try start_of_writing(holidays, post.writing_days, earliest, mail_reply)
    mail_letter = class_reads - post.mailing_days
    prove every due: Day {
      if due <= mail_reply + post.mailing_days
          and route.stop_for_letter(due, post.spare_days) is some(stop) {
        stop.arrives < arrival
      }
    } by {
      earlier_is_no_worse(route, due, mail_reply + post.mailing_days, post.spare_days)
    }

    return Deadlines { mail_letter, class_reads, mail_reply, pupil_reads }
  }

  none
}

// The latest day from which there are `needed` school days, up to and including `last`.
fn start_of_writing(holidays: [Holiday], needed: Int, earliest: Day, last: Day) -> Day? {
  claim if result is some(start) {
    start <= last
      and is_school_day(holidays, start)
      and school_days(holidays, start, last) == needed
  }

  var found = 0
  for day in reverse earliest..=last {
    invariant found == school_days(holidays, day + 1, last)

    if not is_school_day(holidays, day) { continue }
    found += 1
    if found == needed { return day }
  }

  none
}

// Counts the school days from `first` to `last`, including both.
spec fn school_days(holidays: [Holiday], first: Int, last: Int) -> Int {
  if first > last { return 0 }
  is_open = (first + 3).floor_mod(7) < 5
    and every off in holidays { first < off.first or first > off.last }
  (if is_open { 1 } else { 0 }) + school_days(holidays, first + 1, last)
}
