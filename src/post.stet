// What the circus teacher states about the post, from which every date is worked out.
import time
import tzdata
import ../share/days { Day }

pub type CircusName = Text
  where not it.is_blank() and it.char_count() <= 60, "Enter a name of up to 60 characters."

pub type DayCount = Int where 1 <= it <= 30, "Enter from 1 to 30 days."

pub type SpareDays = Int where 0 <= it <= 7, "Enter from 0 to 7 days."

pub data Post {
  circus_name: CircusName = "The Circus",
  mailing_days: DayCount = 4,  // calendar days, in either direction
  writing_days: DayCount = 3,  // the school days that a class needs for its reply
  zone: Text = "UTC",
  spare_days: SpareDays = 0,  // how late a letter may be, and still find the circus at its stop
}

// Everyone shares the circus's day, so that two teachers never get different answers.
pub fn Post.today(self, now: Moment) -> Day {
  (tzdata.load(@zone)?.to_local(now).date else time.date(now)).day_number()
}
