// Whether a letter is in time for the visit, going by the tour as it is now. The server says of
// each letter whether it's late or may miss the circus, and the page goes by the best of each
// side's.
import ./days { Day }

pub data Journey {
  due: Day,
  is_received: Bool,
  stop_arrives: Day?,  // when the circus reaches the stop that it was sent to, if there is one
  is_stranded: Bool,   // The circus will no longer collect it there.
}

// It can't be read before `visit`, the day that the circus reaches the class's town.
pub fn Journey.is_late(self, visit: Day) -> Bool {
  not @is_received and (@due >= visit or (@stop_arrives is some(day) and day >= visit))
}

pub fn Journey.may_miss(self) -> Bool { not @is_received and @is_stranded }

// The best comes first.
pub type Timeliness = in_time | may_miss | late

pub table of_letter(is_late: Bool, may_miss: Bool) -> Timeliness {
  true  | _     => :late
  false | true  => :may_miss
  false | false => :in_time
}

// One letter in time is enough for a side. It's none if they haven't written.
pub fn of_side(letters: [Timeliness]) -> Timeliness? { letters.min_by(it => Int(it)) }
