// A booking or an offer is called off when a change leaves it with no day or no pen pal. Its row is
// removed, so undoing the change doesn't bring it back.
import server/backend { Tx }
import ../share/slots { Slot }
import ./notices
import ./route { Stop }
import ./state { Class, State }

// For when one of the class's pairings has closed. A lapsed acceptance still counts.
pub fn after_closing(edit db: State, edit tx: Tx, class_id: Str, class: Class) {
  if db.pairings.all().under(class_id).values().any(pairing => pairing.is_accepted) { return }
  call_off(edit db, edit tx, class_id, class, unless_during: none)
}

// For when the stop has been saved, perhaps with new dates.
pub fn after_saving(edit db: State, edit tx: Tx, stop: Stop) {
  for (class_id, class) in db.classes.all_with_key(it => it.stop, stop.id).to_list() {
    call_off(edit db, edit tx, class_id, class, unless_during: stop)
  }
}

// The booking and the offer share one email, which leaves out a day that has passed.
fn call_off(edit db: State, edit tx: Tx, class_id: Str, class: Class, unless_during: Stop?) {
  today = db.post.today(tx.now)
  var booking: Slot? = none, offer: Slot? = none
  if db.bookings.get(class_id)?.plan.slot is some(slot)
      and unless_during?.includes(slot.day) != true {
    db.bookings.remove(class_id)
    if today <= slot.day { booking = slot }
  }

  if db.offers.get(class_id)?.plan.slot is some(slot)
      and unless_during?.includes(slot.day) != true {
    db.offers.remove(class_id)
    if today <= slot.day { offer = slot }
  }

  if booking is not none or offer is not none {
    notices.tell_of_meeting(edit tx, :called_off, class, booking: booking, offer: offer)
  }
}
