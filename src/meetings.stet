// Arranging the day that a class meets its pen pals. One side offers, and the other confirms.
import calls { Seen }
import fields
import time
import server/backend { Now, Tx, User }
import server/private_rows
import ../share/days { Day, TypedDate }
import ../share/slots { Minute, Slot }
import ./access
import ./classes { ShownClass }
import ./notices
import ./pupils { ListedPupil, Profile }
import ./route { Stop }
import ./state {
  Booking, BookingTable, Class, MeetingOffer, PairingTable, Place, Plan, Side, State, Tally, Terms,
}

// Each of these is emailed, so this keeps one class from flooding the circus.
const max_daily_offers = 5

// What a teacher is looking at when they answer an offer.
pub data ListedOffer { plan: Plan, by: Side }

fn ListedOffer.new(open: MeetingOffer) -> ListedOffer {
  ListedOffer { plan: open.plan, by: open.by }
}

pub data ListedMeeting {
  class: ShownClass,
  side: Side,                 // the reader's
  pupils: List<ListedPupil>,  // those whose pairings are agreed now
  booked: Plan?,              // It's on hold while there are no pupils.
  offer: ListedOffer?,
  hindrance: Text?,  // why the offer can't be confirmed
}

pub ListedMeeting is fields.Fields

pub fn ListedMeeting.new(
  db: State,
  user: User,
  class_id: Str,
  class: Class,
  today: Day,
) -> ListedMeeting {
  claim if succeeds { result.class.id == class_id }
  claim if succeeds and db.classes.row(class_id) == class { is_true_to(db, result) }

  (pupils, open) = (agreed_pupils(db, user, class_id, class), db.offers.get(class_id))
  found = if open is some(it) {
    hindrance(db.bookings, class_id, db.stop_of(class), not pupils.is_empty(), it.plan.slot, today)
  } else {
    none
  }

  ListedMeeting {
    class: ShownClass(db, class_id, class),
    side: class.side_of(user.id),
    pupils,
    booked: db.bookings.get(class_id)?.plan,
    offer: open.map(it => ListedOffer(it)),
    hindrance: found.map(it => Text(explain(it))),
  }
}

fn agreed_pupils(db: State, user: User, class_id: Str, class: Class) -> List<ListedPupil> {
  claim if db.classes.row(class_id) == class { are_the_agreed(db, class_id, result) }

  ids = paired_ids(db.pairings, class_id)
  those_found(ids.map(id => pupil_if_agreed(db, user, class_id, class, id)))
}

fn paired_ids(pairings: PairingTable, class_id: Str) -> List<Text> {
  claim every id: Text {
    if pairings.row((class_id, id)) is not none { result.has(id) }
  }

  pairings.keys_in(:under(class_id)).map(((_, id)) => copy id)
}

fn pupil_if_agreed(db: State, user: User, class_id: Str, class: Class, id: Str) -> ListedPupil? {
  claim if result is some(it) { it.id == id }
  claim if db.classes.row(class_id) == class {
    result?.pupil.nickname == agreed_nickname(db, class_id, id)
  }

  pairing = try db.pairings.get((class_id, id))
  pupil = access.pupil_for(db, user, class_id, id) else panic("a teacher may see their pen pals")
  if not pairing.is_agreed(class, db.terms_for(class, pupil.nickname)) { return none }
  ListedPupil { id, pupil: Profile(pupil) }
}

// This isn't given the pupils' table, so privacy.stet's proof needn't look inside its loop.
fn those_found(found: [ListedPupil?]) -> List<ListedPupil> {
  claim every it in result { found.has(some(it)) }
  claim every it in found {
    if it is some(pupil) { result.has(pupil) }
  }

  found.filter_map(it => copy it)
}

// The meeting is the class's own, and lists just the pupils whose pairings are agreed now.
pub spec fn is_true_to(db: State, listed: ListedMeeting) -> Bool {
  class_id = listed.class.id
  listed.booked == db.bookings.row(class_id)?.plan
    and listed.offer?.plan == db.offers.row(class_id)?.plan
    and are_the_agreed(db, class_id, listed.pupils)
}

spec fn are_the_agreed(db: State, class_id: Text, pupils: [ListedPupil]) -> Bool {
  (every it in pupils { agreed_nickname(db, class_id, it.id) == it.pupil.nickname })
    and every id: Text {
      if agreed_nickname(db, class_id, id) is not none {
        any it in pupils { it.id == id }
      }
    }
}

// It's none unless the saved rows have that pairing as agreed.
spec fn agreed_nickname(db: State, class_id: Text, pupil_id: Text) -> state.Nickname? {
  (class, pairing) = (try db.classes.row(class_id), try db.pairings.row((class_id, pupil_id)))
  stored = try db.pupils.row(pupil_id)
  (pupil, stop) =
    (try stored.read(private_rows.read_as(state.circus)), try db.route.find(class.stop_id))
  terms = Terms { nickname: pupil.nickname, town: stop.town }
  if pairing.is_agreed(class, terms) { pupil.nickname } else { none }
}

// `taken` is none if no offer can be made.
pub data OneMeeting { today: Day, meeting: ListedMeeting, taken: List<Slot>? }

export query get(user: User, now: Now, db: State, class_id: Text) -> OneMeeting {
  claim if succeeds {
    result.meeting.class.id == class_id and access.may_see_class(db, user, class_id)
  }

  claim if succeeds { is_true_to(db, result.meeting) }

  (class, today) = (access.class(db, user, class_id), db.post.today(now))
  meeting = ListedMeeting(db, user, class_id, class, today)
  OneMeeting { today, taken: taken_slots(db.bookings, meeting, today), meeting }
}

// The other classes' bookings for the rest of the stop, in order. This is all that a town teacher
// learns of them.
fn taken_slots(bookings: BookingTable, meeting: ListedMeeting, today: Day) -> List<Slot>? {
  visit = meeting.class.visit
  if meeting.pupils.is_empty() or visit.leaves < today { return none }
  bookings
    .all_by(it => it.day)
    .from(max(today, visit.arrives))
    .through(visit.leaves)
    .to_list()
    .filter(((other_id, _)) => other_id != meeting.class.id)
    .map(((_, booking)) => booking.plan.slot)
    .sorted_by(slot => slot.start())
}

// ## Offering

type Hindrance = no_pen_pal | day_passed | outside_stop | clash

table explain(hindrance: Hindrance) -> Str {
  :no_pen_pal   => "Nothing can be offered or confirmed until the class has an agreed pen pal."
  :day_passed   => "That day has already passed."
  :outside_stop => "The circus isn't in town on that day."
  :clash        => "Another meeting is booked then, or less than 30 minutes away."
}

// Returns why this slot can't be offered or confirmed for the class today, or none if it can.
fn hindrance(
  bookings: BookingTable,
  class_id: Str,
  stop: Stop,
  has_pen_pal: Bool,
  slot: Slot,
  today: Day,
) -> Hindrance? {
  if not has_pen_pal { return :no_pen_pal }
  if slot.day < today { return :day_passed }
  if not stop.includes(slot.day) { return :outside_stop }
  is_taken = bookings
    .all_with_key(it => it.day, slot.day)
    .to_list()
    .any(((other_id, other)) => { other_id != class_id and slot.is_too_near(other.plan.slot) })

  if is_taken { :clash } else { none }
}

fn check_slot(db: State, user: User, id: Str, class: Class, slot: Slot, today: Day) {
  claim if succeeds and db.classes.row(id) == class {
    today <= slot.day
      and db.is_in_town(id, slot.day)
      and db.is_free(id, slot)
      and db.has_accepted_pairing(id)
      and any pupil_id: Text { agreed_nickname(db, id, pupil_id) is not none }
  }

  pupils = agreed_pupils(db, user, id, class)
  if hindrance(db.bookings, id, db.stop_of(class), not pupils.is_empty(), slot, today)
      is some(found) {
    fail calls.invalid(explain(found))
  }

  prove agreed_nickname(db, id, pupils[0].id) is not none or db.classes.row(id) != class
}

pub data PlanForm { day: TypedDate, starts: time.TimeOfDay, ends: time.TimeOfDay, place: Place }

// This replaces the class's open offer, whichever side made it.
export mutation offer(user: User, edit db: State, edit tx: Tx, class_id: Text, details: PlanForm) {
  class = access.class(db, user, class_id)
  (plan, by, today) = (plan_from(details), class.side_of(user.id), db.post.today(tx.now))
  check_slot(db, user, class_id, class, plan.slot, today)
  if by is :town {
    earlier = class.offers_made.count_on(today)
    if earlier >= max_daily_offers {
      fail calls.invalid(
        "You've made {max_daily_offers} offers for this class today. Please make the next tomorrow."
      )
    }

    db.classes.put(class_id, Class {
      ..class,
      offers_made: Tally { on: today, count: earlier + 1 },
    })
  }

  db.offers.put(class_id, MeetingOffer { plan, by })
  notices.tell_of_meeting(edit db, edit tx, :offered(plan.slot), class)
}

fn plan_from(details: PlanForm) -> Plan {
  (starts, ends) = (minute_from(details.starts), minute_from(details.ends))
  if ends <= starts {
    fail calls.invalid("The end has to be after the start.", field: "ends")
  }

  Plan { slot: Slot { day: details.day.day_number(), starts, ends }, place: details.place }
}

// Seconds would never be shown, so the other side couldn't agree to them.
fn minute_from(typed: time.TimeOfDay) -> Minute {
  ms = typed.ms_since_midnight()
  if ms % 60_000 != 0 { fail calls.invalid("Give the times in whole minutes.") }
  Minute.of(ms / 60_000) else fail calls.invalid("Choose times from 7:00 to 21:00.")
}

// ## Answering

// This replaces the class's booking, if it has one.
export mutation confirm(
  user: User,
  edit db: State,
  edit tx: Tx,
  class_id: Text,
  seen: Seen<ListedOffer>,
) {
  class = access.class(db, user, class_id)
  MeetingOffer { plan, by } = offer_as_seen(db, class_id, seen)
  if by == class.side_of(user.id) {
    fail calls.forbidden("Only the other side can confirm this offer.")
  }

  check_slot(db, user, class_id, class, plan.slot, db.post.today(tx.now))
  db.offers.remove(class_id)
  db.bookings.put(class_id, Booking { plan })
  notices.tell_of_meeting(edit db, edit tx, :booked(plan.slot), class)
}

export mutation drop_offer(
  user: User,
  edit db: State,
  edit tx: Tx,
  class_id: Text,
  seen: Seen<ListedOffer>,
) {
  class = access.class(db, user, class_id)
  open = offer_as_seen(db, class_id, seen)
  db.offers.remove(class_id)
  notices.tell_of_meeting(edit db, edit tx, :offer_dropped(open.plan.slot), class)
}

fn offer_as_seen(db: State, class_id: Str, seen: Seen<ListedOffer>) -> MeetingOffer {
  open = db.offers.get(class_id) else fail calls.not_found("That offer is no longer open.")
  seen.check_unchanged(ListedOffer(open))
  open
}

export mutation cancel(user: User, edit db: State, edit tx: Tx, class_id: Text, seen: Seen<Plan>) {
  class = access.class(db, user, class_id)
  booking = db.bookings.get(class_id) else fail calls.not_found("That meeting is no longer booked.")
  seen.check_unchanged(booking.plan)
  db.bookings.remove(class_id)
  notices.tell_of_meeting(edit db, edit tx, :cancelled(booking.plan.slot), class)
}
