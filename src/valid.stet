// What's true of all the rows together. Only proofs use these. `State.rules` proves that every
// change keeps them true, and `State.invariants` that a server only starts if they're true.
part of state

pub spec fn State.is_valid(self) -> Bool { @is_within_places() }

pub spec fn State.is_within_places(self) -> Bool {
  every id: Text { @fits_its_places(id) }
}

// A class that has been removed has no places.
spec fn State.fits_its_places(self, class_id: Text) -> Bool {
  @pairings.count_in(:under(class_id)) <= (@classes.row(class_id)?.places else 0)
}

pub proof fn new_state_is_valid() { claim State {}.is_valid() }

// A start only tests the class of each pairing. That's enough, since any other class has none.
proof fn paired_classes_are_enough(db: State) {
  require every key: PairKey { db.pairings.row(key) is none or db.fits_its_places(key.0) }
  claim db.is_within_places()

  prove every id: Text { db.fits_its_places(id) } by {
    keys = db.pairings.keys_in(:under(id))
    if keys.size > 0 {
      prove keys[0].0 == id and db.pairings.row(keys[0]) is not none
    }
  }
}
