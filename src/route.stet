// The circus's route, and the stop that a letter should be sent to.
import ../share/days { Day }
import ./post { SpareDays }

pub type Town = Text
  where not it.is_blank() and it.char_count() <= 60, "Enter a town of up to 60 characters."

// It's blank for a stop that takes no mail.
pub type StopAddress = Text where it.char_count() <= 300, "Keep the address to 300 characters."

// The circus is there on the day that it arrives, the day that it leaves, and those between.
pub data Stop { id: Text, town: Town, arrives: Day, leaves: Day, address: StopAddress }
  where arrives <= leaves

pub fn Stop.takes_mail(self) -> Bool { not @address.is_blank() }

pub fn Stop.includes(self, day: Day) -> Bool { @arrives <= day <= @leaves }

// How late a letter that's due on `due` may be, and still find the circus here.
pub fn Stop.days_to_spare(self, due: Day) -> Int { @leaves - due }

// The circus may leave one town and reach the next on the same day.
pub fn Stop.is_before(self, other: Stop) -> Bool {
  @arrives < other.arrives and @leaves <= other.arrives
}

pub data Route { stops: List<Stop> = [] } where are_in_order(stops)

fn are_in_order(stops: [Stop]) -> Bool {
  claim result == every i in 1..stops.size { stops[i - 1].is_before(stops[i]) }

  for i in 1..stops.size {
    if not stops[i - 1].is_before(stops[i]) { return false }
  }

  true
}

// The circus is never in two towns at once: it has left each stop by the day that it reaches any
// later one. This doesn't call `is_before`, or a mistake there would change the rule too.
pub proof fn stops_never_overlap(route: Route, earlier: Int, later: Int) {
  require 0 <= earlier < later < route.stops.size
  claim route.stops[earlier].leaves <= route.stops[later].arrives
  decreases later

  if later - 1 > earlier { stops_never_overlap(route, earlier, later - 1) }
}

pub fn Route.find(self, id: Str) -> Stop? { @stops.first_where(stop => stop.id == id) }

pub spec fn Route.has_stop(self, id: Str) -> Bool {
  any stop in @stops { stop.id == id }
}

// Returns another stop whose dates rule this one out, if there is one.
pub fn Route.clash_with(self, stop: Stop) -> Stop? {
  @stops.first_where(other => {
    other.id != stop.id and not other.is_before(stop) and not stop.is_before(other)
  })
}

// Adds the stop, or replaces the one that has its id. It mustn't clash with another.
pub fn Route.with_stop(self, stop: Stop) -> Route {
  claim result.stops.has(stop)
  claim every other in @stops { other.id == stop.id or result.stops.has(other) }

  var stops = @stops.filter(other => other.id != stop.id)
  stops.push(stop)
  stops.sort_by(other => other.arrives)
  Route { stops }
}

pub fn Route.without_stop(self, id: Str) -> Route {
  Route { stops: @stops.filter(stop => stop.id != id) }
}

// ## Directing a letter

// The spec's rule: the circus is at the stop on the day that the letter is due, or else it's the
// very next one that the circus reaches.
spec fn Route.allows(self, stop: Stop, due: Day) -> Bool {
  stop.arrives <= due <= stop.leaves
    or (due < stop.arrives and every other in @stops { not (due < other.arrives < stop.arrives) })
}

// Returns the stop for a letter that the post should deliver on `due`, but may be `spare` days
// late.
pub fn Route.stop_for_letter(self, due: Day, spare: SpareDays) -> Stop? {
  // Whatever the days to spare, it keeps to the spec's rule, and to an address that the circus
  // hasn't left.
  claim if result is some(stop) {
    @stops.has(stop) and @allows(stop, due) and due <= stop.leaves and not stop.address.is_blank()
  }

  // With none to spare nothing changes, and no number takes an address away or gives one.
  claim if spare == 0 { result == @usual_stop(due) }
  claim (result is none) == (@usual_stop(due) is none)

  // It's only sent on from a stop where it has too few days, to a later one where it has more.
  claim if result is some(stop) and @usual_stop(due) is some(first) {
    stop == first
      or (first.arrives < stop.arrives
        and first.leaves < due + spare
        and first.leaves < stop.leaves)
  }

  // It's only left with too few if the rule allows no stop that would give it more.
  claim if result is some(stop) and stop.leaves < due + spare {
    every other in @stops {
      not (other.takes_mail() and @allows(other, due) and stop.leaves < other.leaves)
    }
  }

  usual = try @usual_stop(due)
  if usual.days_to_spare(due) >= spare { return usual }

  // A stop further on might give it more still, but the spec's rule allows only the next.
  next = @next_after(due) else return usual
  if next.takes_mail() and next.leaves > usual.leaves { next } else { usual }
}

// Asking for more days to spare never leaves a letter with fewer.
pub proof fn more_days_are_no_worse(route: Route, due: Day, fewer: SpareDays, more: SpareDays) {
  require fewer <= more
  claim if route.stop_for_letter(due, fewer) is some(before) {
    route.stop_for_letter(due, more) is some(after) and before.leaves <= after.leaves
  }
}

// A letter never waits for a stop that the circus reaches after it has a later letter.
pub proof fn earlier_is_no_worse(route: Route, earlier: Day, later: Day, spare: SpareDays) {
  claim if earlier <= later
      and route.stop_for_letter(earlier, spare) is some(first)
      and route.stop_for_letter(later, spare) is some(second) {
    first.arrives <= max(later, second.arrives)
  }

  prove every j in 0..route.stops.size {
    every i in 0..j { route.stops[i].leaves <= route.stops[j].arrives }
  } by {
    stops_never_overlap(route, i, j)
  }
}

// Returns the stop for a letter that needs no days to spare.
pub fn Route.usual_stop(self, due: Day) -> Stop? {
  claim if result is some(stop) {
    @stops.has(stop) and stop.takes_mail() and @allows(stop, due)
  }

  // A letter never chases a circus that has already left.
  claim if result is some(stop) { due <= stop.leaves }

  // Nor is it sent to a blank address. The other claims share `takes_mail` with the code.
  claim if result is some(stop) { not stop.address.is_blank() }

  // A teacher is only told to wait if the rule leaves nowhere to send it.
  claim if result is none {
    every stop in @stops { not (stop.takes_mail() and @allows(stop, due)) }
  }

  // On its last day in a town, the circus may be gone before the post comes, so that's a last
  // resort.
  settled = @stops.first_where(stop => stop.takes_mail() and stop.arrives <= due < stop.leaves)
  if settled is not none { return settled }
  if @next_after(due) is some(next) and next.takes_mail() { return next }
  @stops.first_where(stop => stop.takes_mail() and stop.leaves == due)
}

// The first stop that the circus reaches after `day`.
fn Route.next_after(self, day: Day) -> Stop? { @stops.first_where(stop => stop.arrives > day) }

// The day that the circus has a letter in its hands. One that comes early waits for it.
pub fn Route.collected_on(self, due: Day, spare: SpareDays) -> Day? {
  claim if result is some(day) {
    due <= day
      and @stop_for_letter(due, spare) is some(sent_to)
      and sent_to.arrives <= day <= sent_to.leaves
  }

  stop = try @stop_for_letter(due, spare)
  max(due, stop.arrives)
}

// The first day after `due` on which a letter could be delivered somewhere.
pub fn Route.next_open_day(self, due: Day) -> Day? {
  // Where a letter goes only opens up on a day that the circus arrives somewhere.
  arrivals = @stops.map(stop => stop.arrives)
  arrivals.first_where(day => day > due and @usual_stop(day) is not none)
}

// Whether a letter that was sent to a stop will still find the circus, now that the tour may have
// changed.
pub fn Route.still_collects(self, sent_to: Stop, due: Day) -> Bool {
  @find(sent_to.id) is some(stop) and stop.address == sent_to.address and due <= stop.leaves
}
