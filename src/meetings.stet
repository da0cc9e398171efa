// Arranging the day that a class meets its pen pals. One side offers, and the other confirms.
import calls { Seen }
import fields
import time
import server/backend { Now, Tx, User }
import server/store
import ../share/days { Day, TypedDate }
import ../share/slots { Minute, Slot }
import ./access
import ./classes { Offer }
import ./notices
import ./pupils { ListedPupil, Profile }
import ./state { Booking, Class, MeetingOffer, Place, Plan, Side, State, Tally }

// Each of these is emailed, so this keeps one class from flooding the circus.
const max_daily_offers = 5

// What a teacher is looking at when they answer an offer.
pub data ListedOffer { plan: Plan, by: Side }

fn ListedOffer.new(open: MeetingOffer) -> ListedOffer {
  ListedOffer { plan: open.plan, by: open.by }
}

pub data ListedMeeting {
  class: Offer,
  side: Side,                 // the reader's
  pupils: List<ListedPupil>,  // those whose pairings are agreed now
  booked: Plan?,              // It's on hold while there are no pupils.
  offer: ListedOffer?,
  hindrance: Text?,  // why the offer can't be confirmed
}

pub ListedMeeting is fields.Fields

pub fn ListedMeeting.new(
  db: State,
  user: User,
  class_id: Str,
  class: Class,
  today: Day,
) -> ListedMeeting {
  open = db.offers.get(class_id)
  found = if open is some(it) {
    hindrance(db, user, class_id, class, it.plan.slot, today)
  } else {
    none
  }

  ListedMeeting {
    class: Offer(db, class_id, class),
    side: class.side_of(user.id),
    pupils: agreed_pupils(db, user, class_id, class),
    booked: db.bookings.get(class_id)?.plan,
    offer: open.map(it => ListedOffer(it)),
    hindrance: found.map(it => Text(explain(it))),
  }
}

fn agreed_pupils(db: State, user: User, class_id: Str, class: Class) -> List<ListedPupil> {
  db.pairings.all().under(class_id).to_list().filter_map((((_, id), pairing)) => {
    pupil = access.pupil_for(db, user, class_id, id) else panic("a teacher may see their pen pals")
    if not pairing.is_agreed(class, db.terms_for(class, pupil.nickname)) { return none }
    ListedPupil { id, pupil: Profile(pupil) }
  })
}

// `taken` is none if no offer can be made.
pub data OneMeeting { today: Day, meeting: ListedMeeting, taken: List<Slot>? }

export query get(user: User, now: Now, db: State, class_id: Text) -> OneMeeting {
  (class, today) = (access.class(db, user, class_id), db.post.today(now))
  (meeting, stop) = (ListedMeeting(db, user, class_id, class, today), db.stop_of(class))
  if meeting.pupils.is_empty() or stop.leaves < today {
    return OneMeeting { today, meeting, taken: none }
  }

  taken = taken_slots(db.bookings, class_id, max(today, stop.arrives), stop.leaves)
  OneMeeting { today, meeting, taken }
}

type BookingTable = store.Table<Text, Booking, store.InMemory, state.BookingIndexes>

// The other classes' bookings on these days, in order. This is all that a town teacher learns of
// them.
fn taken_slots(bookings: BookingTable, class_id: Str, first: Day, last: Day) -> List<Slot> {
  bookings
    .all_by(it => it.day)
    .from(first)
    .through(last)
    .to_list()
    .filter(((other_id, _)) => other_id != class_id)
    .map(((_, booking)) => booking.plan.slot)
    .sorted_by(slot => (slot.day, slot.starts))
}

// ## Offering

type Hindrance = no_pen_pal | day_passed | outside_stop | clash

table explain(hindrance: Hindrance) -> Str {
  :no_pen_pal   => "Nothing can be offered or confirmed until the class has an agreed pen pal."
  :day_passed   => "That day has already passed."
  :outside_stop => "The circus isn't in town on that day."
  :clash        => "Another meeting is booked then, or less than 30 minutes away."
}

// Returns why this slot can't be offered or confirmed for the class today, or none if it can.
fn hindrance(db: State, user: User, id: Str, class: Class, slot: Slot, today: Day) -> Hindrance? {
  if agreed_pupils(db, user, id, class).is_empty() { return :no_pen_pal }
  if slot.day < today { return :day_passed }
  if not db.stop_of(class).includes(slot.day) { return :outside_stop }
  is_taken = db.bookings
    .all_with_key(it => it.day, slot.day)
    .to_list()
    .any(((other_id, other)) => { other_id != id and slot.is_too_near(other.plan.slot) })

  if is_taken { :clash } else { none }
}

fn check_slot(db: State, user: User, id: Str, class: Class, slot: Slot, today: Day) {
  if hindrance(db, user, id, class, slot, today) is some(found) {
    fail calls.invalid(explain(found))
  }
}

pub data PlanForm { day: TypedDate, starts: time.TimeOfDay, ends: time.TimeOfDay, place: Place }

// This replaces the class's open offer, whichever side made it.
export mutation offer(user: User, edit db: State, edit tx: Tx, class_id: Text, details: PlanForm) {
  class = access.class(db, user, class_id)
  (plan, by, today) = (plan_from(details), class.side_of(user.id), db.post.today(tx.now))
  check_slot(db, user, class_id, class, plan.slot, today)
  if by is :town {
    earlier = class.offers_made.count_on(today)
    if earlier >= max_daily_offers {
      fail calls.invalid(
        "You've made {max_daily_offers} offers for this class today. Please make the next tomorrow."
      )
    }

    db.classes.put(class_id, Class {
      ..class,
      offers_made: Tally { on: today, count: earlier + 1 },
    })
  }

  db.offers.put(class_id, MeetingOffer { plan, by })
  notices.tell_of_meeting(edit tx, :offered, class, offer: plan.slot)
}

fn plan_from(details: PlanForm) -> Plan {
  (starts, ends) = (minute_from(details.starts), minute_from(details.ends))
  if ends <= starts {
    fail calls.invalid("The end has to be after the start.", field: "ends")
  }

  Plan { slot: Slot { day: details.day.day_number(), starts, ends }, place: details.place }
}

// Seconds would never be shown, so the other side couldn't agree to them.
fn minute_from(typed: time.TimeOfDay) -> Minute {
  ms = typed.ms_since_midnight()
  if ms % 60_000 != 0 { fail calls.invalid("Give the times in whole minutes.") }
  Minute.of(ms / 60_000) else fail calls.invalid("Choose times from 7:00 to 21:00.")
}

// ## Answering

// This replaces the class's booking, if it has one.
export mutation confirm(
  user: User,
  edit db: State,
  edit tx: Tx,
  class_id: Text,
  seen: Seen<ListedOffer>,
) {
  class = access.class(db, user, class_id)
  MeetingOffer { plan, by } = offer_as_seen(db, class_id, seen)
  if by == class.side_of(user.id) {
    fail calls.forbidden("Only the other side can confirm this offer.")
  }

  check_slot(db, user, class_id, class, plan.slot, db.post.today(tx.now))
  db.offers.remove(class_id)
  db.bookings.put(class_id, Booking { plan })
  notices.tell_of_meeting(edit tx, :booked, class, booking: plan.slot)
}

export mutation drop_offer(
  user: User,
  edit db: State,
  edit tx: Tx,
  class_id: Text,
  seen: Seen<ListedOffer>,
) {
  class = access.class(db, user, class_id)
  open = offer_as_seen(db, class_id, seen)
  db.offers.remove(class_id)
  notices.tell_of_meeting(edit tx, :offer_dropped, class, offer: open.plan.slot)
}

fn offer_as_seen(db: State, class_id: Str, seen: Seen<ListedOffer>) -> MeetingOffer {
  open = db.offers.get(class_id) else fail calls.not_found("That offer is no longer open.")
  seen.check_unchanged(ListedOffer(open))
  open
}

export mutation cancel(user: User, edit db: State, edit tx: Tx, class_id: Text, seen: Seen<Plan>) {
  class = access.class(db, user, class_id)
  booking = db.bookings.get(class_id) else fail calls.not_found("That meeting is no longer booked.")
  seen.check_unchanged(booking.plan)
  db.bookings.remove(class_id)
  notices.tell_of_meeting(edit tx, :cancelled, class, booking: booking.plan.slot)
}
