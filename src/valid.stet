// What's true of all the rows together. Only proofs use these. `State.rules` proves that every
// change keeps them true, and `State.invariants` that a server only starts if they're true.
part of state

pub spec fn State.is_valid(self) -> Bool {
  @is_within_places()
    and @has_every_stop()
    and @has_every_party()
    and @has_every_pairing()
    and @has_meetings_in_town()
    and @has_bookings_apart()
    and @has_someone_at_meetings()
}

// Each class's stop is on the tour.
spec fn State.has_every_stop(self) -> Bool {
  every id: Text {
    if @classes.row(id) is some(class) { @route.has_stop(class.stop_id) }
  }
}

// Each pairing's class and pupil are on their lists.
spec fn State.has_every_party(self) -> Bool {
  every key: PairKey {
    if @pairings.row(key) is not none {
      @classes.row(key.0) is not none and @pupils.row(key.1) is not none
    }
  }
}

// Each letter's pairing is open.
spec fn State.has_every_pairing(self) -> Bool {
  every key: LetterKey {
    if @letters.row(key) is not none { @pairings.row((key.0, key.1)) is not none }
  }
}

// Each offer and booking is within its stop's dates.
spec fn State.has_meetings_in_town(self) -> Bool {
  every id: Text { @meets_in_town(id) }
}

spec fn State.meets_in_town(self, class_id: Text) -> Bool {
  (if @offers.row(class_id) is some(it) { @is_in_town(class_id, it.plan.slot.day) })
    and if @bookings.row(class_id) is some(it) { @is_in_town(class_id, it.plan.slot.day) }
}

pub spec fn State.is_in_town(self, class_id: Text, day: Day) -> Bool {
  class = @classes.row(class_id) else return false
  any stop in @route.stops {
    stop.id == class.stop_id and stop.arrives <= day <= stop.leaves
  }
}

// There are at least 30 minutes between any two bookings.
spec fn State.has_bookings_apart(self) -> Bool {
  every id: Text {
    if @bookings.row(id) is some(booking) { @is_free(id, booking.plan.slot) }
  }
}

pub spec fn State.is_free(self, class_id: Text, slot: Slot) -> Bool {
  every id: Text {
    if id != class_id and @bookings.row(id)?.plan.slot is some(other) {
      other.day != slot.day or other.ends + 30 <= slot.starts or slot.ends + 30 <= other.starts
    }
  }
}

// Each offer and booking is for a class that has an accepted pairing, though that may have lapsed.
spec fn State.has_someone_at_meetings(self) -> Bool {
  every id: Text {
    if @offers.row(id) is not none or @bookings.row(id) is not none { @has_accepted_pairing(id) }
  }
}

pub spec fn State.has_accepted_pairing(self, class_id: Text) -> Bool {
  any pupil_id: Text { is_accepted(@pairings.row((class_id, pupil_id))) }
}

spec fn State.is_within_places(self) -> Bool {
  every id: Text { @fits_its_places(id) }
}

// A class that has been removed has no places.
spec fn State.fits_its_places(self, class_id: Text) -> Bool {
  @pairings.count_in(:under(class_id)) <= (@classes.row(class_id)?.places else 0)
}

pub proof fn new_state_is_valid() { claim State {}.is_valid() }

// A start only tests the class of each pairing. That's enough, since any other class has none.
proof fn paired_classes_are_enough(db: State) {
  require every key: PairKey { db.pairings.row(key) is none or db.fits_its_places(key.0) }
  claim db.is_within_places()

  prove every id: Text { db.fits_its_places(id) } by {
    keys = db.pairings.keys_in(:under(id))
    if keys.size > 0 {
      prove keys[0].0 == id and db.pairings.row(keys[0]) is not none
    }
  }
}
