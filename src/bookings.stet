// Bookings as a teacher is shown them before a change that may call them off.
import ../share/slots { Slot }
import ./state { BookingTable, ClassTable }

pub data ListedBooking { key class_id: Text, class_name: Text, slot: Slot }

// Gives those that these classes have, with the earliest first. This isn't given the pupils, so
// privacy.stet's proof needn't look inside its loops.
pub fn of_classes(
  classes: ClassTable,
  bookings: BookingTable,
  class_ids: [Text],
) -> List<ListedBooking> {
  claim every booking in result { class_ids.has(booking.class_id) }

  var listed = class_ids.filter_map(class_id => {
    slot = try bookings.get(class_id)?.plan.slot
    class = classes.get(class_id) else panic("a booking's class exists")
    ListedBooking { class_id, class_name: class.name, slot }
  })

  listed.sort_by(booking => booking.slot.start())
  listed
}
