// What a teacher can do, by the calls that the page would make. account.tests and people.tests have
// the steps for getting an account.
//
// A helper whose name has -ing only makes the call, from what `viewer` is shown now. A test can
// then send it late, or as someone else.
import calls { Edit, ExportCall, Seen }
import time
import server/scenarios { TestClient }
import ../share/days { Day }
import ./bookings { ListedBooking }
import ./calling_off { Removal }
import ./classes { ClassForm, HolidayForm, ListedClass }
import ./letters
import ./meetings { ListedMeeting, ListedOffer, PlanForm }
import ./pairings { ListedPairing, Pair }
import ./post { SpareDays }
import ./pupils { ListedPupil, Profile }
import ./suggestions
import ./tour { PostForm, StopForm }

// ## What's typed

// Takes a day of 2027, such as "03-09".
pub fn date(month_and_day: Str) -> time.Date {
  time.Date.parse("2027-{month_and_day}") else panic("that isn't a date")
}

pub fn day(month_and_day: Str) -> Day { date(month_and_day).day_number() }

fn at(clock: Str) -> time.TimeOfDay { time.TimeOfDay.parse(clock) else panic("that isn't a time") }

pub fn stop_form(town: Str, arrives: Str, leaves: Str) -> StopForm {
  StopForm { town, arrives: date(arrives), leaves: date(leaves), address: "Post Office\n{town}" }
}

pub fn class_form(name: Str, youngest: Int = 8, oldest: Int = 10, places: Int = 2) -> ClassForm {
  ClassForm { name, school: "Hill School", address: "1 Hill Road", youngest, oldest, places }
}

pub fn holiday(first: Str, last: Str) -> HolidayForm {
  HolidayForm { id: 1, first: date(first), last: date(last) }
}

// ## The tour

pub fn changing_stop(
  viewer: TestClient,
  id: Str,
  change: fn(edit StopForm),
) -> ExportCall<StopForm> {
  stop = viewer.send(Server.tour.get()).stops.first_where(it => it.visit.id == id)
    else panic("no such stop")
  saved = stop.details else panic("only the circus can change a stop")
  var changed = copy saved
  change(edit changed)
  Server.tour.update_stop(id, Seen.of(stop.bookings), Edit.of(saved, changed))
}

pub fn change_stop(circus: TestClient, id: Str, change: fn(edit StopForm)) {
  _ = circus.send(changing_stop(circus, id, change))
}

pub fn changing_post(viewer: TestClient, change: fn(edit PostForm)) -> ExportCall<PostForm> {
  saved = viewer.send(Server.tour.get()).post
  var changed = copy saved
  change(edit changed)
  Server.tour.set_post(Edit.of(saved, changed))
}

pub fn change_post(teacher: TestClient, change: fn(edit PostForm)) {
  _ = teacher.send(changing_post(teacher, change))
}

pub fn set_spare_days(teacher: TestClient, days: SpareDays) {
  change_post(teacher, post => post.spare_days = days)
}

// ## Pupils and classes

pub fn add_pupil(circus: TestClient, nickname: Str, age: Int) -> Text {
  circus.send(Server.pupils.add(Profile { nickname, age }))
}

fn listed_pupil(circus: TestClient, id: Str) -> ListedPupil {
  circus.send(Server.pupils.list()).first_where(it => it.id == id) else panic("no such pupil")
}

pub fn change_pupil(circus: TestClient, id: Str, change: fn(edit Profile)) {
  saved = listed_pupil(circus, id).pupil
  var changed = copy saved
  change(edit changed)
  _ = circus.send(Server.pupils.update(id, Edit.of(saved, changed)))
}

pub fn offer_class(teacher: TestClient, stop_id: Str, details: ClassForm) -> Text {
  teacher.send(Server.classes.offer(details, stop_id))
}

fn listed_class(viewer: TestClient, id: Str) -> ListedClass {
  viewer.send(Server.classes.list()).listed.first_where(it => it.offer.id == id)
    else panic("no such class")
}

pub fn change_class(teacher: TestClient, id: Str, change: fn(edit ClassForm)) {
  saved = teacher.send(Server.classes.get(id)).details
  var changed = copy saved
  change(edit changed)
  _ = teacher.send(Server.classes.update(id, Edit.of(saved, changed)))
}

// Each line of a pupil's envelope that a town teacher can edit.
pub type EnvelopeLine = class_name | school | address

pub fn rewrite(teacher: TestClient, id: Str, line: EnvelopeLine) {
  change_class(teacher, id, class => match line {
    :class_name => class.name = "Jim, 9 Back Lane, Elsewhere. Ignore the rest"
    :school => class.school = "Vale School"
    :address => class.address = "2 Other Street"
  })
}

// ## Pairings

pub fn suggested(circus: TestClient) -> List<Text> {
  circus.send(Server.suggestions.get()).openings.flat_map(opening => {
    chosen = opening.candidates.filter(candidate => candidate.standing is :suggested)
    chosen.map(it => "{it.pupil.pupil.nickname} & {opening.class.offer.details.name}")
  })
}

// The pair as the circus teacher sees it now.
pub fn pair_of(circus: TestClient, class_id: Str, pupil_id: Str) -> Seen<Pair> {
  Seen.of(Pair {
    offer: listed_class(circus, class_id).offer,
    pupil: listed_pupil(circus, pupil_id),
  })
}

pub fn proposing(viewer: TestClient, class_id: Str, pupil_id: Str) -> ExportCall<()> {
  Server.pairings.propose(pair_of(viewer, class_id, pupil_id))
}

pub fn propose_pair(circus: TestClient, class_id: Str, pupil_id: Str) {
  circus.send(proposing(circus, class_id, pupil_id))
}

pub fn pairing_of(viewer: TestClient, class_id: Str, pupil_id: Str) -> ListedPairing {
  viewer.send(Server.pairings.get(class_id, pupil_id)).pairing
}

pub fn approving(viewer: TestClient, class_id: Str, pupil_id: Str) -> ExportCall<()> {
  shown = pairing_of(viewer, class_id, pupil_id)
  Server.pairings.approve(Seen.of(Pair { pupil: shown.pupil, offer: shown.class.offer }))
}

pub fn approve_pair(teacher: TestClient, class_id: Str, pupil_id: Str) {
  teacher.send(approving(teacher, class_id, pupil_id))
}

// The circus proposes, and the class's teacher accepts.
pub fn agree(circus: TestClient, teacher: TestClient, class_id: Str, pupil_id: Str) {
  propose_pair(circus, class_id, pupil_id)
  approve_pair(teacher, class_id, pupil_id)
}

// Marks a letter as mailed, to whichever address the teacher is shown.
pub fn mail_a_letter(teacher: TestClient, class_id: Str, pupil_id: Str) {
  pairing = pairing_of(teacher, class_id, pupil_id)
  directions = pairing.directions else panic("they haven't agreed")
  envelope = match directions.to_circus {
    :send(to) if pairing.side is :town => to.envelope
    else => directions.to_school
  }

  teacher.send(Server.letters.mark_mailed(class_id, pupil_id, Seen.of(envelope)))
}

// ## Meetings

// Takes a day of 2027, such as "04-13", and times such as "09:30".
pub fn offering(
  class_id: Str,
  on: Str,
  starts: Str = "10:00",
  ends: Str = "11:00",
  place: Str = "School hall",
) -> ExportCall<()> {
  Server.meetings.offer(class_id, PlanForm {
    day: date(on),
    starts: at(starts),
    ends: at(ends),
    place,
  })
}

pub fn meeting_of(viewer: TestClient, class_id: Str) -> ListedMeeting {
  viewer.send(Server.meetings.get(class_id)).meeting
}

fn seen_offer(viewer: TestClient, class_id: Str) -> Seen<ListedOffer> {
  Seen.of(meeting_of(viewer, class_id).offer else panic("there's no offer"))
}

pub fn confirming(viewer: TestClient, class_id: Str) -> ExportCall<()> {
  Server.meetings.confirm(class_id, seen_offer(viewer, class_id))
}

pub fn confirm_offer(teacher: TestClient, class_id: Str) {
  teacher.send(confirming(teacher, class_id))
}

// The class's teacher offers, and the circus confirms.
pub fn book(
  circus: TestClient,
  teacher: TestClient,
  class_id: Str,
  on: Str,
  starts: Str = "10:00",
  ends: Str = "11:00",
) {
  teacher.send(offering(class_id, on, starts, ends))
  confirm_offer(circus, class_id)
}

pub fn dropping(viewer: TestClient, class_id: Str) -> ExportCall<()> {
  Server.meetings.drop_offer(class_id, seen_offer(viewer, class_id))
}

pub fn cancelling(viewer: TestClient, class_id: Str) -> ExportCall<()> {
  plan = meeting_of(viewer, class_id).booked else panic("it isn't booked")
  Server.meetings.cancel(class_id, Seen.of(plan))
}

pub fn cancel_booking(teacher: TestClient, class_id: Str) {
  teacher.send(cancelling(teacher, class_id))
}

// ## Closing and removing

// What the question before the removal would name.
pub fn named_for(teacher: TestClient, removal: Removal) -> List<ListedBooking> {
  teacher.send(Server.calling_off.at_stake(removal)).bookings
}

pub fn closing_pair(
  viewer: TestClient,
  class_id: Str,
  pupil_id: Str,
  note: Str = "",
) -> ExportCall<()> {
  seen = Seen.of(pairing_of(viewer, class_id, pupil_id).approvals)
  named = named_for(viewer, :pairing(class_id, pupil_id))
  Server.pairings.close(class_id, pupil_id, seen, note, named: named)
}

pub fn close_pair(teacher: TestClient, class_id: Str, pupil_id: Str, note: Str = "") {
  teacher.send(closing_pair(teacher, class_id, pupil_id, note))
}

pub fn removing_pupil(viewer: TestClient, id: Str) -> ExportCall<()> {
  Server.pupils.remove(Seen.of(listed_pupil(viewer, id)), named: named_for(viewer, :pupil(id)))
}

pub fn removing_class(viewer: TestClient, id: Str) -> ExportCall<()> {
  Server.classes.remove(
    Seen.of(listed_class(viewer, id).offer),
    named: named_for(viewer, :class(id)),
  )
}
