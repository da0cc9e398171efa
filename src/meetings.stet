// Arranging the day that a class meets its pen pals. One side offers, and the other confirms.
import calls { Seen }
import time
import server/backend { Now, Tx, User }
import ../share/days { Day, TypedDate }
import ../share/slots { Minute, Slot }
import ./access
import ./classes { Offer }
import ./pupils { ListedPupil, Profile }
import ./state { Class, MeetingOffer, Place, Plan, Side, State, Tally }

// Each of these is emailed, so this keeps one class from flooding the circus.
const max_daily_offers = 5

// What a teacher is looking at when they answer an offer.
pub data ListedOffer { plan: Plan, by: Side }

fn ListedOffer.new(open: MeetingOffer) -> ListedOffer {
  ListedOffer { plan: open.plan, by: open.by }
}

pub data ListedMeeting {
  class: Offer,
  side: Side,                 // the reader's
  pupils: List<ListedPupil>,  // those whose pairings are agreed now
  offer: ListedOffer?,
}

fn ListedMeeting.new(db: State, user: User, class_id: Str, class: Class) -> ListedMeeting {
  ListedMeeting {
    class: Offer(db, class_id, class),
    side: class.side_of(user.id),
    pupils: agreed_pupils(db, user, class_id, class),
    offer: db.offers.get(class_id).map(open => ListedOffer(open)),
  }
}

fn agreed_pupils(db: State, user: User, class_id: Str, class: Class) -> List<ListedPupil> {
  db.pairings.all().under(class_id).to_list().filter_map((((_, id), pairing)) => {
    pupil = access.pupil_for(db, user, class_id, id) else panic("a teacher may see their pen pals")
    if not pairing.is_agreed(class, db.terms_for(class, pupil.nickname)) { return none }
    ListedPupil { id, pupil: Profile(pupil) }
  })
}

pub data OneMeeting { today: Day, meeting: ListedMeeting }

export query get(user: User, now: Now, db: State, class_id: Text) -> OneMeeting {
  meeting = ListedMeeting(db, user, class_id, access.class(db, user, class_id))
  OneMeeting { today: db.post.today(now), meeting }
}

// ## Offering

type Hindrance = no_pen_pal | day_passed | outside_stop

table explain(hindrance: Hindrance) -> Str {
  :no_pen_pal   => "Nothing can be offered or confirmed until the class has an agreed pen pal."
  :day_passed   => "That day has already passed."
  :outside_stop => "The circus isn't in town on that day."
}

// Returns why the class can't be offered this slot today, or none if it can.
fn hindrance(db: State, user: User, id: Str, class: Class, slot: Slot, today: Day) -> Hindrance? {
  if agreed_pupils(db, user, id, class).is_empty() { return :no_pen_pal }
  if slot.day < today { return :day_passed }
  if not db.stop_of(class).includes(slot.day) { return :outside_stop }
  none
}

fn check_slot(db: State, user: User, id: Str, class: Class, slot: Slot, today: Day) {
  if hindrance(db, user, id, class, slot, today) is some(found) {
    fail calls.invalid(explain(found))
  }
}

pub data PlanForm { day: TypedDate, starts: time.TimeOfDay, ends: time.TimeOfDay, place: Place }

// This replaces the class's open offer, whichever side made it.
export mutation offer(user: User, edit db: State, edit tx: Tx, class_id: Text, details: PlanForm) {
  class = access.class(db, user, class_id)
  (plan, by, today) = (plan_from(details), class.side_of(user.id), db.post.today(tx.now))
  check_slot(db, user, class_id, class, plan.slot, today)
  if by is :town {
    earlier = class.offers_made.count_on(today)
    if earlier >= max_daily_offers {
      fail calls.invalid(
        "You've made {max_daily_offers} offers for this class today. Please make the next tomorrow."
      )
    }

    db.classes.put(class_id, Class {
      ..class,
      offers_made: Tally { on: today, count: earlier + 1 },
    })
  }

  db.offers.put(class_id, MeetingOffer { plan, by })
}

fn plan_from(details: PlanForm) -> Plan {
  (starts, ends) = (minute_from(details.starts), minute_from(details.ends))
  if ends <= starts {
    fail calls.invalid("The end has to be after the start.", field: "ends")
  }

  Plan { slot: Slot { day: details.day.day_number(), starts, ends }, place: details.place }
}

// Seconds would never be shown, so the other side couldn't agree to them.
fn minute_from(typed: time.TimeOfDay) -> Minute {
  ms = typed.ms_since_midnight()
  if ms % 60_000 != 0 { fail calls.invalid("Give the times in whole minutes.") }
  Minute.of(ms / 60_000) else fail calls.invalid("Choose times from 7:00 to 21:00.")
}

export mutation drop_offer(user: User, edit db: State, class_id: Text, seen: Seen<ListedOffer>) {
  _ = access.class(db, user, class_id)
  _ = offer_as_seen(db, class_id, seen)
  db.offers.remove(class_id)
}

fn offer_as_seen(db: State, class_id: Str, seen: Seen<ListedOffer>) -> MeetingOffer {
  open = db.offers.get(class_id) else fail calls.not_found("That offer is no longer open.")
  seen.check_unchanged(ListedOffer(open))
  open
}
