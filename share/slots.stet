// When a meeting is. Its times are the circus's, so they're never converted for a reader.
import json { Json }
import ./days { Day }

// A number of minutes since midnight, from 7:00 to 21:00.
pub type Minute = Int where 7 * 60 <= it <= 21 * 60

pub data Slot { day: Day, starts: Minute, ends: Minute } where starts < ends
pub Slot is Json

// The circus teacher goes along to every meeting, and needs this long between two of them.
const minutes_between = 30

pub fn Slot.is_too_near(self, other: Slot) -> Bool {
  @day == other.day
    and @starts < other.ends + minutes_between
    and other.starts < @ends + minutes_between
}

// Slots are listed in order of this.
pub fn Slot.start(self) -> (Day, Minute) { (@day, @starts) }

// As in "9:00 to 10:30".
pub fn Slot.times(self) -> Text { "{on_the_clock(@starts)} to {on_the_clock(@ends)}" }

fn on_the_clock(minute: Minute) -> Text { "{minute / 60}:{(minute % 60).zero_pad(2)}" }

expect Slot { day: 0, starts: 425, ends: 1260 }.times() == "7:05 to 21:00"
