// What each of the rules in state.stet tests. Most compare the State `before` a change with the one
// `after` it.
part of state

// The side that the user is on for this class, if any. This doesn't call `Class.side_of`, or a
// mistake there would change the rules along with the code.
fn acting_side(db: State, class_id: Str, user_id: Str, is_circus: Bool) -> Side? {
  class = try db.classes.get(class_id)
  if class.teacher_id == user_id { return :town }
  if is_circus { :circus } else { none }
}

fn pupil_in(db: State, pupil_id: Str, reader: Reader) -> Pupil? {
  stored = try db.pupils.get(pupil_id)
  stored.read(reader)
}

// This doesn't call `State.terms_for`, for the same reason.
fn present_terms(db: State, class: Class, pupil_id: Str, reader: Reader) -> Terms? {
  (pupil, stop) = (try pupil_in(db, pupil_id, reader), try db.route.find(class.stop_id))
  Terms { nickname: pupil.nickname, town: stop.town }
}

// Nor does this call `Pairing.was_accepted`. A lapsed acceptance counts.
fn is_accepted(row: Pairing?) -> Bool {
  row is some(pairing) and pairing.acceptance is not :awaited
}

// ## Classes

fn only_own_classes(before: State, after: State, user_id: Str, is_circus: Bool) -> Bool {
  after.classes.all_changes(before.classes, (_, was, now) => {
    was_theirs = was is none or was?.teacher_id == user_id
    if now is some(class) {
      was_theirs and class.teacher_id == user_id
    } else {
      was_theirs or is_circus
    }
  })
}

// Its pairings were approved for that stop.
fn classes_keep_stops(before: State, after: State) -> Bool {
  after.classes.all_changes(before.classes, (_, was, now) => {
    (some(earlier), some(class)) = (was, now) else return true
    class.stop_id == earlier.stop_id
  })
}

fn classes_have_stops(before: State, after: State) -> Bool {
  is_on_tour = after.classes.all_new_values(
    before.classes,
    class => class.stop_id,
    id => after.route.find(id) is not none,
  )

  is_on_tour and before.route.stops.all(stop => {
    after.route.find(stop.id) is not none or after.classes.count_by(it => it.stop, stop.id) == 0
  })
}

// ## Pairings

fn circus_approves(before: State, after: State, user_id: Str, is_circus: Bool) -> Bool {
  after.pairings.all_changes(before.pairings, ((class_id, _), was, now) => {
    pairing = now else return true
    class = after.classes.get(class_id) else return false
    was?.approval == pairing.approval
      or (is_circus
        and class.teacher_id != user_id
        and pairing.approval is :given(approved)
        and approved.class_name == class.name
        and approved.school == class.school)
  })
}

fn town_accepts(before: State, after: State, user_id: Str, reader: Reader) -> Bool {
  after.pairings.all_changes(before.pairings, ((class_id, pupil_id), was, now) => {
    pairing = now else return true
    if pairing.acceptance == (was?.acceptance else :awaited) { return true }
    class = after.classes.get(class_id) else return false
    terms = present_terms(after, class, pupil_id, reader) else return false
    class.teacher_id == user_id and pairing.acceptance == :given(terms)
  })
}

fn matches_are_good(before: State, after: State, today: Day, reader: Reader) -> Bool {
  after.pairings.all_changes(before.pairings, ((class_id, pupil_id), was, now) => {
    pairing = now else return true
    if pairing.acceptance == was?.acceptance { return true }
    class = after.classes.get(class_id) else return false
    pupil = pupil_in(after, pupil_id, reader) else return false
    if is_accepted(was) and is_accepted(now) { return class.youngest <= pupil.age <= class.oldest }
    before.obstacle(class, pupil.age, today) is none  // It's proposed, or first accepted.
  })
}

fn only_own_pairings(before: State, after: State, user_id: Str) -> Bool {
  after.pairings.all_changes(before.pairings, ((class_id, _), _, _) => {
    before.classes.get(class_id)?.teacher_id == user_id
  })
}

// While they're at the circus, they're the town teacher's contact, and get the pairing's emails.
fn proposers_are_named(before: State, after: State, user_id: Str) -> Bool {
  after.pairings.all_changes(before.pairings, (_, was, now) => {
    pairing = now else return true
    earlier = was else return pairing.proposer_id == user_id
    pairing.proposer_id == earlier.proposer_id
  })
}

fn within_places(before: State, after: State) -> Bool {
  after.pairings.all_changes(before.pairings, ((id, _), _, _) => has_room(after, id))
    and after.classes.all_changes(before.classes, (id, _, _) => has_room(after, id))
}

// A class that has been removed has no places.
fn has_room(db: State, class_id: Str) -> Bool {
  db.pairings.count_under(class_id) <= (db.classes.get(class_id)?.places else 0)
}

fn pairings_have_pupils(before: State, after: State) -> Bool {
  is_listed = after.pairings.all_changes(before.pairings, ((_, id), _, now) => {
    now is none or after.pupils.has(id)
  })

  is_listed and after.pupils.all_changes(before.pupils, (id, _, now) => {
    now is not none or after.pairings.count_by(it => it.pupil, id) == 0
  })
}

// ## Closures

// Without its closure, a pair that was declined would be suggested again.
fn closures_last(before: State, after: State) -> Bool {
  after.pairings.all_changes(
    before.pairings,
    (key, _, now) => now is not none or after.closures.has(key),
  )
    and after.closures.all_changes(
      before.closures,
      (key, _, now) => now is not none or after.pairings.has(key),
    )
}

fn is_closing(before: State, after: State, key: PairKey) -> Bool {
  before.pairings.has(key) and not after.pairings.has(key)
}

// A closure is shown to whichever town teacher it names.
fn closures_are_true(before: State, after: State, user_id: Str, is_circus: Bool) -> Bool {
  after.closures.all_changes(before.closures, (key, was, now) => {
    closure = now else return true
    if not is_closing(before, after, key) { return was is not none }  // The next rule has edits.
    before.classes.get(key.0)?.teacher_id == closure.teacher_id
      and acting_side(before, key.0, user_id, is_circus) == closure.by
  })
}

// This doesn't call closing.stet for how long one is listed, or a mistake there would change the
// rule too.
fn closures_only_lose_notes(before: State, after: State, today: Day) -> Bool {
  after.closures.all_changes(before.closures, (key, was, now) => {
    (some(earlier), some(closure)) = (was, now) else return true
    is_closing(before, after, key)
      or (closure == Closure { ..earlier, note: "" } and today > earlier.on + 30)
  })
}

// ## Letters

fn letters_follow_agreement(before: State, after: State, reader: Reader) -> Bool {
  after.letters.all_changes(before.letters, ((class_id, pupil_id, _), was, now) => {
    if was is not none or now is none { return true }
    class = after.classes.get(class_id) else return false
    terms = present_terms(after, class, pupil_id, reader) else return false
    after.pairings.get((class_id, pupil_id)) is some(pairing) and pairing.is_agreed(class, terms)
  })
}

fn senders_record(before: State, after: State, user_id: Str, is_circus: Bool, today: Day) -> Bool {
  after.letters.all_changes(before.letters, ((class_id, _, _), was, now) => {
    (none, some(letter)) = (was, now) else return true
    acting_side(before, class_id, user_id, is_circus) == letter.sender
      and letter.mailed == today
      and not letter.is_received
  })
}

fn receivers_tick(before: State, after: State, user_id: Str, is_circus: Bool) -> Bool {
  after.letters.all_changes(before.letters, ((class_id, _, _), was, now) => {
    (some(earlier), some(letter)) = (was, now) else return true
    side = acting_side(before, class_id, user_id, is_circus) else return false
    side != earlier.sender and letter == Letter { ..earlier, is_received: letter.is_received }
  })
}

// A pairing's letters also go when it's closed, and another rule says who may do that.
fn senders_undo(before: State, after: State, user_id: Str, is_circus: Bool) -> Bool {
  after.letters.all_changes(before.letters, ((class_id, pupil_id, _), was, now) => {
    (some(letter), none) = (was, now) else return true
    not after.pairings.has((class_id, pupil_id))
      or (acting_side(before, class_id, user_id, is_circus) == letter.sender
        and not letter.is_received)
  })
}

fn letters_are_directed(before: State, after: State, today: Day) -> Bool {
  after.letters.all_new_values(
    before.letters,
    letter => (letter.sender, letter.due, letter.stop),
    ((sender, due, stop)) => {
      if due != today + after.post.mailing_days { return false }
      if sender is :circus { return stop is none }
      stop is not none and stop == after.route.stop_for_letter(due, after.post.spare_days)
    },
  )
}

fn letters_have_pairings(before: State, after: State) -> Bool {
  is_open = after.letters.all_changes(before.letters, ((class_id, pupil_id, _), _, now) => {
    now is none or after.pairings.has((class_id, pupil_id))
  })

  is_open and after.pairings.all_changes(before.pairings, (key, _, now) => {
    now is not none or after.letters.count_under(key) == 0
  })
}

// ## Meetings

fn offers_are_true(before: State, after: State, user_id: Str, is_circus: Bool) -> Bool {
  after.offers.all_changes(before.offers, (class_id, _, now) => {
    side = acting_side(before, class_id, user_id, is_circus)
    if now is some(offer) { side == offer.by } else { is_circus or side is not none }
  })
}

// A class keeps its teacher, who is never on the circus's side of it. So these are two people.
fn bookings_are_agreed(before: State, after: State, user_id: Str, is_circus: Bool) -> Bool {
  after.bookings.all_changes(before.bookings, (class_id, _, now) => {
    side = acting_side(before, class_id, user_id, is_circus)
    booking = now else return is_circus or side is not none
    offer = before.offers.get(class_id) else return false
    side is not none
      and side != offer.by
      and booking.plan == offer.plan
      and not after.offers.has(class_id)
  })
}

fn plans_are_good(before: State, after: State, today: Day, reader: Reader) -> Bool {
  after.offers.all_changes(before.offers, (class_id, _, now) => {
    offer = now else return true
    may_arrange(before, class_id, offer.plan.slot, today, reader)
  })
    and after.bookings.all_changes(before.bookings, (class_id, _, now) => {
      booking = now else return true
      may_arrange(before, class_id, booking.plan.slot, today, reader)
    })
}

fn may_arrange(db: State, class_id: Str, slot: Slot, today: Day, reader: Reader) -> Bool {
  today <= slot.day and has_agreed_pairing(db, class_id, reader) and is_clear(db, class_id, slot)
}

fn has_agreed_pairing(db: State, class_id: Str, reader: Reader) -> Bool {
  claim result == any pupil_id: Text { is_agreed_in(db, class_id, pupil_id, reader) }

  db.pairings.keys_in(:under(class_id))
    .any(((_, pupil_id)) => is_agreed_in(db, class_id, pupil_id, reader))
}

fn is_agreed_in(db: State, class_id: Str, pupil_id: Str, reader: Reader) -> Bool {
  class = db.classes.get(class_id) else return false
  terms = present_terms(db, class, pupil_id, reader) else return false
  db.pairings.get((class_id, pupil_id)) is some(pairing) and pairing.is_agreed(class, terms)
}

fn bookings_are_apart(before: State, after: State) -> Bool {
  after.bookings.all_changes(before.bookings, (class_id, _, now) => {
    booking = now else return true
    is_clear(after, class_id, booking.plan.slot)
  })
}

// This doesn't call `Slot.is_too_near`, or a mistake there would change the rules too.
fn is_clear(db: State, class_id: Str, slot: Slot) -> Bool {
  claim result == db.is_free(class_id, slot)

  db.bookings.all_with_key(it => it.day, slot.day).to_list().all(((other_id, booking)) => {
    other = booking.plan.slot
    other_id == class_id or other.ends + 30 <= slot.starts or slot.ends + 30 <= other.starts
  })
}

fn meetings_fit_stops(before: State, after: State) -> Bool {
  if after.route != before.route {
    return after.offers.all().keys().all(id => fits_its_stop(after, id))
      and after.bookings.all().keys().all(id => fits_its_stop(after, id))
  }

  after.offers.all_changes(before.offers, (id, _, _) => fits_its_stop(after, id))
    and after.bookings.all_changes(before.bookings, (id, _, _) => fits_its_stop(after, id))
}

fn fits_its_stop(db: State, class_id: Str) -> Bool {
  claim if result { db.meets_in_town(class_id) }

  (db.offers.get(class_id) is not some(offer) or is_stop_day(db, class_id, offer.plan.slot.day))
    and (db.bookings.get(class_id) is not some(booking)
      or is_stop_day(db, class_id, booking.plan.slot.day))
}

// This doesn't call `Stop.includes`, for the same reason.
fn is_stop_day(db: State, class_id: Str, day: Day) -> Bool {
  class = db.classes.get(class_id) else return false
  db.route.find(class.stop_id) is some(stop) and stop.arrives <= day <= stop.leaves
}

fn meetings_have_pen_pals(before: State, after: State) -> Bool {
  after.offers.all_changes(before.offers, (id, _, _) => has_someone_to_meet(after, id))
    and after.bookings.all_changes(before.bookings, (id, _, _) => has_someone_to_meet(after, id))
    and after.pairings.all_changes(
      before.pairings,
      ((id, _), _, _) => has_someone_to_meet(after, id),
    )
}

// A class with no offer and no booking needs nobody.
fn has_someone_to_meet(db: State, class_id: Str) -> Bool {
  claim if result and (db.offers.has(class_id) or db.bookings.has(class_id)) {
    db.has_accepted_pairing(class_id)
  }

  not (db.offers.has(class_id) or db.bookings.has(class_id))
    or db.pairings.keys_in(:under(class_id)).any(key => is_accepted(db.pairings.get(key)))
}

// ## All the rows

fn has_valid_rows(db: State) -> Bool {
  claim if result {
    db.has_every_stop() and db.has_every_party() and db.has_every_pairing()
  }

  claim if result { db.is_within_places() }

  for class in db.classes.all().values() {
    if db.route.find(class.stop_id) is none { return false }
  }

  for (class_id, pupil_id) in db.pairings.all().keys() {
    if not (db.classes.has(class_id) and db.pupils.has(pupil_id) and has_room(db, class_id)) {
      return false
    }
  }

  for (class_id, pupil_id, _) in db.letters.all().keys() {
    if not db.pairings.has((class_id, pupil_id)) { return false }
  }

  proof paired_classes_are_enough(db)
  true
}

fn has_valid_meetings(db: State) -> Bool {
  claim if result { db.has_meetings_in_town() }
  claim if result { db.has_bookings_apart() }
  claim if result { db.has_someone_at_meetings() }

  for class_id in db.offers.all().keys() {
    if not (fits_its_stop(db, class_id) and has_someone_to_meet(db, class_id)) { return false }
  }

  for (class_id, booking) in db.bookings.all().to_list() {
    if not (fits_its_stop(db, class_id) and has_someone_to_meet(db, class_id)) { return false }
    if not is_clear(db, class_id, booking.plan.slot) { return false }
  }

  true
}
