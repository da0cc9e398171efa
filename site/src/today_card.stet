// Where the circus is today, and where it's going next.
import ../../src/tour { Tour, Visit }
import ./big_top { BigTop }
import ./dates { day_label, from_today }

pub view TodayCard(tour: Tour) {
  live visits = tour.stops.map(stop => stop.visit)
  live here = @visits.last_where(visit => visit.arrives <= tour.today <= visit.leaves)
  live next = @visits.first_where(visit => visit.arrives > tour.today)

  <div class="ticket">
    <BigTop/>
    <div>
      <small>"Today, {day_label(tour.today)}"</small>
      <strong>{whereabouts(@here, @next)}</strong>
      if @next is some(visit) {
        <a href="/tour">"Next: {visit.town}, {from_today(visit.arrives, tour.today)}"</a>
      }
    </div>
  </div>
}

fn whereabouts(here: Visit?, next: Visit?) -> Text {
  if here is some(visit) { return "The circus is in {visit.town}" }
  if next is none { "No stops are announced" } else { "The circus is on the road" }
}
