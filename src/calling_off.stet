// A booking or an offer is called off when a change leaves it with no day or no pen pal. Its row is
// removed, so undoing the change doesn't bring it back.
import calls
import server/backend { Now, Tx, User }
import ../share/days { Day }
import ../share/slots { Slot }
import ./access
import ./bookings { ListedBooking }
import ./notices
import ./route { Stop }
import ./state { Class, PairingTable, State }

type Cause = no_pen_pal | new_dates(Stop)

fn Cause.rules_out(self, slot: Slot) -> Bool {
  match self {
    :no_pen_pal => true
    :new_dates(stop) => not stop.includes(slot.day)
  }
}

// For when one of the class's pairings has closed.
pub fn after_closing(edit db: State, edit tx: Tx, class_id: Str, class: Class) {
  claim keeps_all_but_meetings(db, old db)
  claim every id: Text {
    if id == class_id and not db.has_accepted_pairing(id) {
      db.bookings.row(id) is none and db.offers.row(id) is none
    } else {
      is_untouched(db, old db, id)
    }
  }

  if has_accepted_anyone(db.pairings, class_id) { return }
  call_off(edit db, edit tx, class_id, class, :no_pen_pal)
}

// A lapsed acceptance still counts.
fn has_accepted_anyone(pairings: PairingTable, class_id: Str, besides: Str? = none) -> Bool {
  pairings.keys_in(:under(class_id))
    .any(key => key.1 != besides and pairings.get(key)?.was_accepted() == true)
}

// For when the stop has been saved, perhaps with new dates.
pub fn after_saving(edit db: State, edit tx: Tx, stop: Stop) {
  claim keeps_all_but_meetings(db, old db)
  claim every id: Text {
    if db.classes.row(id)?.stop_id == stop.id {
      keeps_what_outlasts(db, old db, id, :new_dates(stop))
    } else {
      is_untouched(db, old db, id)
    }
  }

  ids = db.classes.all_with_key(it => it.stop, stop.id).keys()
  for done, class_id in ids {
    invariant keeps_all_but_meetings(db, old db)
    invariant every id: Text {
      if ids[..done].has(id) {
        keeps_what_outlasts(db, old db, id, :new_dates(stop))
      } else {
        is_untouched(db, old db, id)
      }
    }

    class = db.classes.get(class_id) else panic("its key was just found")
    call_off(edit db, edit tx, class_id, class, :new_dates(stop))
  }
}

// The booking and the offer share one email, which leaves out a day that has passed.
fn call_off(edit db: State, edit tx: Tx, class_id: Str, class: Class, cause: Cause) {
  claim keeps_all_but_meetings(db, old db)
  claim keeps_what_outlasts(db, old db, class_id, cause)
  claim every id: Text { id == class_id or is_untouched(db, old db, id) }

  today = db.post.today(tx.now)
  var booking: Slot? = none, offer: Slot? = none
  if db.bookings.get(class_id)?.plan.slot is some(slot) and cause.rules_out(slot) {
    db.bookings.remove(class_id)
    if today <= slot.day { booking = slot }
  }

  if db.offers.get(class_id)?.plan.slot is some(slot) and cause.rules_out(slot) {
    db.offers.remove(class_id)
    if today <= slot.day { offer = slot }
  }

  if booking is not none or offer is not none {
    notices.tell_of_meeting(edit db, edit tx, :called_off(booking, offer), class)
  }
}

// Their emails may be added too.
spec fn keeps_all_but_meetings(db: State, before: State) -> Bool {
  identical(db, State { ..before, offers: db.offers, bookings: db.bookings, outbox: db.outbox })
}

spec fn is_untouched(db: State, before: State, id: Text) -> Bool {
  identical(db.bookings.row(id), before.bookings.row(id))
    and identical(db.offers.row(id), before.offers.row(id))
}

// The class's booking and its offer are each as they were if they outlast the cause, or else gone.
spec fn keeps_what_outlasts(db: State, before: State, id: Text, cause: Cause) -> Bool {
  (booking, offer) = (before.bookings.row(id), before.offers.row(id))
  identical(db.bookings.row(id), if outlasts(booking?.plan.slot, cause) { booking } else { none })
    and identical(db.offers.row(id), if outlasts(offer?.plan.slot, cause) { offer } else { none })
}

// This doesn't call `Cause.rules_out`, or a mistake there would change the claims too.
spec fn outlasts(slot: Slot?, cause: Cause) -> Bool {
  slot is some(when) and cause is :new_dates(stop) and stop.arrives <= when.day <= stop.leaves
}

// ## Asking first

// What a teacher is about to end, remove or disable, by its ids.
pub type Removal =
  | pairing(class_id: Text, pupil_id: Text)
  | pupil(Text)
  | class(Text)
  | teacher(Text)

pub data AtStake { today: Day, bookings: List<ListedBooking> }

// The bookings from today on that the removal would call off, with the earliest first.
export query at_stake(user: User, now: Now, db: State, removal: Removal) -> AtStake {
  claim if succeeds {
    every booking in result.bookings { access.may_see_class(db, user, booking.class_id) }
  }

  today = db.post.today(now)
  AtStake { today, bookings: lost_by(db, user, removal, today) }
}

// Call this before the removal. `named` is the bookings that its question named, and one may have
// been made or moved since.
pub fn check_named(db: State, user: User, now: Moment, removal: Removal, named: [ListedBooking]) {
  if not lost_by(db, user, removal, db.post.today(now)).all(booking => named.has(booking)) {
    fail calls.invalid("The bookings that this would call off have changed. Please look again.")
  }
}

fn lost_by(db: State, user: User, removal: Removal, today: Day) -> List<ListedBooking> {
  var class_ids = List<Text>()
  for class_id, class in access.classes(db, user) {
    slot = db.bookings.get(class_id)?.plan.slot else continue
    is_lost = match removal {
      :pairing(id, pupil_id) =>
        id == class_id and not has_accepted_anyone(db.pairings, id, besides: pupil_id)
      :pupil(id) => not has_accepted_anyone(db.pairings, class_id, besides: id)
      :class(id) => id == class_id
      :teacher(id) => id == class.teacher_id
    }

    if is_lost and today <= slot.day { class_ids.push(class_id) }
  }

  bookings.of_classes(db.classes, db.bookings, class_ids)
}
