// Closing a pairing removes it, so the town teacher no longer sees the pupil. It leaves a closure,
// which tells both teachers what happened and keeps the pair from being suggested again.
import server/backend { Now, Tx, User }
import server/jobs
import ../share/days { Day }
import ./access
import ./calling_off
import ./notices
import ./state { database, Closure, LetterKey, Note, PairKey, Side, State }

const days_listed = 30

fn is_listed(closure: Closure, today: Day) -> Bool { closure.on >= today - days_listed }

pub data ListedClosure { nickname: Text?, class_name: Text, by: Side, on: Day, note: Text }

// Gives the newest first.
export query recent(user: User, now: Now, db: State) -> List<ListedClosure> {
  // A rule keeps each note for this long, so none is erased while it's listed.
  claim if succeeds {
    every closure in result { db.post.today(now) <= closure.on + 30 }
  }

  today = db.post.today(now)
  lately = access.closures(db, user).filter(((_, closure)) => is_listed(closure, today))
  listed = lately.map((((class_id, pupil_id), closure)) => {
    Closure { class_name, by, on, note, .. } = closure
    nickname = access.pupil_for(db, user, class_id, pupil_id).map(pupil => Text(pupil.nickname))
    ListedClosure { nickname, class_name, by, on, note }
  })

  listed.sorted_by(closure => -closure.on)
}

// A note can name a child. This looks every hour, since the day begins by the circus's time zone,
// which can change. It goes on until the server stops.
pub fn keep_erasing_notes() { jobs.every(database, "erase notes", 1h, erase_old_notes) }

fn erase_old_notes(edit db: State, edit tx: Tx) {
  // Every note that's past its 30 days is erased, and nothing else changes.
  claim identical(db, State { ..old db, closures: db.closures })
  claim every key: PairKey {
    db.closures.row(key) == as_kept((old db).closures.row(key), db.post.today(tx.now))
  }

  today = db.post.today(tx.now)
  for (key, closure) in db.closures.all().to_list() {
    if not closure.note.is_empty() and not is_listed(closure, today) {
      db.closures.put(key, Closure { ..closure, note: "" })
    }
  }
}

spec fn as_kept(row: Closure?, today: Day) -> Closure? {
  closure = try row
  if today <= closure.on + 30 { closure } else { Closure { ..closure, note: "" } }
}

pub fn close_pairing(edit db: State, edit tx: Tx, class_id: Str, pupil_id: Str, note: Note) {
  claim db.pairings.row((class_id, pupil_id)) is none
  claim differs_only_by_closing(db, old db)
  claim if (old db).is_valid() { db.is_valid() }

  class = db.classes.get(class_id) else panic("a pairing's class exists")
  pairing = db.pairings.get((class_id, pupil_id)) else panic("only an open pairing is closed")
  by = class.side_of(tx.user_id)
  on = db.post.today(tx.now)
  closure = Closure { teacher_id: class.teacher_id, class_name: class.name, by, on, note }
  _ = db.letters.remove_range(:under((class_id, pupil_id)))
  db.pairings.remove((class_id, pupil_id))
  db.closures.put((class_id, pupil_id), closure)
  notices.tell(edit db, edit tx, pairing.teacher_facing(by, class), :closed, class)
  calling_off.after_closing(edit db, edit tx, class_id, class)
}

// Pairings, offers and bookings have only been removed, which can't break a rule about how they
// begin. A letter has only gone, and a closure only been written, where a pairing has closed.
spec fn differs_only_by_closing(db: State, before: State) -> Bool {
  (every key: PairKey {
    db.pairings.row(key) is none or identical(db.pairings.row(key), before.pairings.row(key))
  })
    and (every key: LetterKey {
      identical(db.letters.row(key), before.letters.row(key))
        or (db.letters.row(key) is none and db.pairings.row((key.0, key.1)) is none)
    })
    and (every key: PairKey {
      identical(db.closures.row(key), before.closures.row(key))
        or (before.pairings.row(key) is not none and db.pairings.row(key) is none)
    })
    and (every id: Text {
      db.offers.row(id) is none or identical(db.offers.row(id), before.offers.row(id))
    })
    and every id: Text {
      db.bookings.row(id) is none or identical(db.bookings.row(id), before.bookings.row(id))
    }
}

pub fn remove_classes_of(edit db: State, edit tx: Tx, teacher_id: Str) {
  for class_id in db.classes.all_with_key(it => it.teacher, teacher_id).keys() {
    invariant differs_only_by_closing(db, old db)
    invariant if (old db).is_valid() { db.is_valid() }

    remove_class(edit db, edit tx, class_id)
  }
}

pub fn remove_class(edit db: State, edit tx: Tx, class_id: Str) {
  claim differs_only_by_closing(db, old db)
  claim if (old db).is_valid() { db.is_valid() }

  keys = db.pairings.keys_in(:under(class_id))
  for done, (_, pupil_id) in keys {
    invariant differs_only_by_closing(db, old db)
    invariant if (old db).is_valid() { db.is_valid() }
    invariant db.pairings.count_in(:under(class_id)) == keys.size - done

    close_pairing(edit db, edit tx, class_id, pupil_id, "The class was taken off the list.")
  }

  db.classes.remove(class_id)
}

pub fn remove_pupil(edit db: State, edit tx: Tx, pupil_id: Str) {
  claim every key: PairKey { key.1 != pupil_id or db.pairings.row(key) is none }

  keys = db.pairings.all_with_key(it => it.pupil, pupil_id).keys()
  for done, (class_id, _) in keys {
    invariant differs_only_by_closing(db, old db)
    invariant if (old db).is_valid() { db.is_valid() }
    invariant every i in 0..done { db.pairings.row(keys[i]) is none }

    close_pairing(edit db, edit tx, class_id, pupil_id, "The pupil is no longer taking part.")
  }

  db.pupils.remove(pupil_id)
}
