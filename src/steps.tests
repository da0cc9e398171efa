// What a teacher can do, by the calls that the page would make. account.tests and people.tests have
// the steps for getting an account.
import calls { Edit, ExportCall, Seen }
import time
import server/scenarios { TestClient }
import ../share/days { Day }
import ./calling_off { ListedBooking, Removal }
import ./classes { ClassForm, HolidayForm }
import ./letters
import ./meetings { PlanForm }
import ./pairings { Pair }
import ./post { SpareDays }
import ./pupils { Profile }
import ./suggestions
import ./tour { PostForm, StopForm }

// ## What's typed

// Takes a day of 2027, such as "03-09".
pub fn date(month_and_day: Str) -> time.Date {
  time.Date.parse("2027-{month_and_day}") else panic("that isn't a date")
}

pub fn day(month_and_day: Str) -> Day { date(month_and_day).day_number() }

fn at(clock: Str) -> time.TimeOfDay { time.TimeOfDay.parse(clock) else panic("that isn't a time") }

pub fn stop_form(town: Str, arrives: Str, leaves: Str) -> StopForm {
  StopForm { town, arrives: date(arrives), leaves: date(leaves), address: "Post Office\n{town}" }
}

pub fn class_form(name: Str, youngest: Int = 8, oldest: Int = 10, places: Int = 2) -> ClassForm {
  ClassForm { name, school: "Hill School", address: "1 Hill Road", youngest, oldest, places }
}

pub fn holiday(first: Str, last: Str) -> HolidayForm {
  HolidayForm { id: 1, first: date(first), last: date(last) }
}

// ## The tour

pub fn change_stop(circus: TestClient, id: Str, change: fn(edit StopForm)) {
  stop = circus.send(Server.tour.get()).stops.first_where(it => it.visit.id == id)
    else panic("no such stop")
  saved = stop.details else panic("only the circus can change a stop")
  var changed = copy saved
  change(edit changed)
  _ = circus.send(Server.tour.update_stop(id, Seen.of(stop.bookings), Edit.of(saved, changed)))
}

pub fn set_spare_days(teacher: TestClient, spare_days: SpareDays) {
  saved = teacher.send(Server.tour.get()).post
  _ = teacher.send(Server.tour.set_post(Edit.of(saved, PostForm { ..saved, spare_days })))
}

// ## Pupils and classes

pub fn add_pupil(circus: TestClient, nickname: Str, age: Int) -> Text {
  circus.send(Server.pupils.add(Profile { nickname, age }))
}

pub fn change_pupil(circus: TestClient, id: Str, change: fn(edit Profile)) {
  saved = circus.send(Server.pupils.list()).first_where(it => it.id == id)?.pupil
    else panic("no such pupil")
  var changed = copy saved
  change(edit changed)
  _ = circus.send(Server.pupils.update(id, Edit.of(saved, changed)))
}

pub fn offer_class(teacher: TestClient, stop_id: Str, details: ClassForm) -> Text {
  teacher.send(Server.classes.offer(details, stop_id))
}

pub fn change_class(teacher: TestClient, id: Str, change: fn(edit ClassForm)) {
  saved = teacher.send(Server.classes.get(id)).details
  var changed = copy saved
  change(edit changed)
  _ = teacher.send(Server.classes.update(id, Edit.of(saved, changed)))
}

// Each line of a pupil's envelope that a town teacher can edit.
pub type EnvelopeLine = class_name | school | address

pub fn rewrite(teacher: TestClient, id: Str, line: EnvelopeLine) {
  change_class(teacher, id, class => match line {
    :class_name => class.name = "Jim, 9 Back Lane, Elsewhere. Ignore the rest"
    :school => class.school = "Vale School"
    :address => class.address = "2 Other Street"
  })
}

// ## Pairings and letters

pub fn suggested(circus: TestClient) -> List<Text> {
  circus.send(Server.suggestions.get()).openings.flat_map(opening => {
    chosen = opening.candidates.filter(candidate => candidate.standing is :suggested)
    chosen.map(it => "{it.pupil.pupil.nickname} & {opening.class.offer.details.name}")
  })
}

// The pair as the circus teacher sees it now.
pub fn pair_of(circus: TestClient, class_id: Str, pupil_id: Str) -> Seen<Pair> {
  class = circus.send(Server.classes.list()).listed.first_where(it => it.offer.id == class_id)
    else panic("no such class")
  pupil = circus.send(Server.pupils.list()).first_where(it => it.id == pupil_id)
    else panic("no such pupil")
  Seen.of(Pair { pupil, offer: class.offer })
}

// What the question before the removal would name.
pub fn named_for(teacher: TestClient, removal: Removal) -> List<ListedBooking> {
  teacher.send(Server.calling_off.at_stake(removal)).bookings
}

// Marks a letter as mailed, to whichever address the teacher is shown.
pub fn mail_a_letter(teacher: TestClient, class_id: Str, pupil_id: Str) {
  pairing = teacher.send(Server.pairings.get(class_id, pupil_id)).pairing
  directions = pairing.directions else panic("they haven't agreed")
  envelope = match directions.to_circus {
    :send(to) if pairing.side is :town => to.envelope
    else => directions.to_school
  }

  teacher.send(Server.letters.mark_mailed(class_id, pupil_id, Seen.of(envelope)))
}

// ## Meetings

// Takes a day of 2027, such as "04-13", and times such as "09:30".
pub fn offering(
  class_id: Str,
  on: Str,
  starts: Str = "10:00",
  ends: Str = "11:00",
  place: Str = "School hall",
) -> ExportCall<()> {
  Server.meetings.offer(class_id, PlanForm {
    day: date(on),
    starts: at(starts),
    ends: at(ends),
    place,
  })
}

pub fn confirm_offer(teacher: TestClient, class_id: Str) {
  open = teacher.send(Server.meetings.get(class_id)).meeting.offer else panic("there's no offer")
  teacher.send(Server.meetings.confirm(class_id, Seen.of(open)))
}

pub fn cancel_booking(teacher: TestClient, class_id: Str) {
  plan = teacher.send(Server.meetings.get(class_id)).meeting.booked else panic("it isn't booked")
  teacher.send(Server.meetings.cancel(class_id, Seen.of(plan)))
}
