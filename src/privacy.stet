// Proves that a town teacher's screens give nothing away about a pupil who isn't proposed for their
// class, even by a count or a refusal. Nothing calls this code. It has a function for each query
// that reads the saved data and that a town teacher may call, so add one for a new query.
import server/backend { Now, User }
import server/members { Member }
import server/private_rows { Private }
import ./access
import ./account
import ./calling_off { Removal }
import ./classes
import ./closing
import ./contacts
import ./meetings
import ./pairings
import ./roles { Role }
import ./schedule
import ./state { PairKey, Pupil, State }
import ./tour

// Adds, changes or removes a pupil.
pub data Secret { pupil_id: Text, pupil: Pupil? }

type Kept = ProofOnly<Bool>

pub fn by_name(edit db: State, user: User, secret: Secret) -> Kept {
  claim result

  is_kept(edit db, user, secret, saved => account.my_name(user, saved))
}

pub fn by_tour(edit db: State, user: User, now: Now, secret: Secret) -> Kept {
  claim result

  is_kept(edit db, user, secret, saved => tour.get(user, now, saved))
}

pub fn by_classes(edit db: State, user: User, now: Now, secret: Secret) -> Kept {
  claim result

  is_kept(edit db, user, secret, saved => classes.list(user, now, saved))
}

pub fn by_class(edit db: State, user: User, id: Text, secret: Secret) -> Kept {
  claim result

  is_kept(edit db, user, secret, saved => classes.get(user, saved, id))
}

pub fn by_pairings(edit db: State, user: User, now: Now, secret: Secret) -> Kept {
  claim result

  spec was = db
  kept = is_kept(edit db, user, secret, saved => pairings.list(user, now, saved))

  // The proof first compares the pairings one by one.
  prove every party: access.Party {
    if pairings.ListedPairing(was, user, party, db.post.today(now)) returns before {
      if pairings.ListedPairing(db, user, party, db.post.today(now)) returns after {
        may_know(db, user, secret.pupil_id) or identical(before, after)
      }
    }
  }

  kept
}

pub fn by_pairing(edit db: State, user: User, now: Now, key: PairKey, secret: Secret) -> Kept {
  claim result

  is_kept(edit db, user, secret, saved => pairings.get(user, now, saved, key.0, key.1))
}

pub fn by_contact(
  edit db: State,
  everyone: [Member],
  user: User,
  key: PairKey,
  secret: Secret,
) -> Kept {
  claim result

  is_kept(edit db, user, secret, saved => contacts.for_pairing(saved, everyone, user, key.0, key.1))
}

pub fn by_closures(edit db: State, user: User, now: Now, secret: Secret) -> Kept {
  claim result

  is_kept(edit db, user, secret, saved => closing.recent(user, now, saved))
}

pub fn by_meeting(edit db: State, user: User, now: Now, id: Text, secret: Secret) -> Kept {
  claim result

  is_kept(edit db, user, secret, saved => meetings.get(user, now, saved, id))
}

pub fn by_waiting_offers(edit db: State, user: User, now: Now, secret: Secret) -> Kept {
  claim result

  spec was = db
  kept = is_kept(edit db, user, secret, saved => schedule.waiting(user, now, saved))

  // Each meeting in the list has a list of its own, so the proof first compares them one by one.
  prove every id: Text {
    every class: state.Class {
      if meetings.ListedMeeting(was, user, id, class, db.post.today(now)) returns before {
        if meetings.ListedMeeting(db, user, id, class, db.post.today(now)) returns after {
          may_know(db, user, secret.pupil_id) or identical(before, after)
        }
      }
    }
  }

  kept
}

pub fn by_bookings_at_stake(
  edit db: State,
  user: User,
  now: Now,
  removal: Removal,
  secret: Secret,
) -> Kept {
  claim result

  is_kept(edit db, user, secret, saved => calling_off.at_stake(user, now, saved, removal))
}

// Whether the query ends the same way before and after the secret changes, unless the user may know
// it. `fails nothing` makes sure that refusals are caught and compared too.
fn is_kept<T: Owned, E>(
  edit db: State,
  user: User,
  secret: Secret,
  ask: fn(State) -> T fails E,
) -> Kept fails nothing {
  before = outcome(() => ask(db))
  match secret.pupil {
    some(pupil) => db.pupils.put(secret.pupil_id, Private(state.circus, pupil))
    none => db.pupils.remove(secret.pupil_id)
  }

  after = outcome(() => ask(db))
  proof_only(may_know(db, user, secret.pupil_id) or identical(before, after))
}

// This doesn't call access.stet, or a mistake there would change the rule along with the code.
spec fn may_know(db: State, user: User, pupil_id: Text) -> Bool {
  user.role >= Role.circus_teacher.rank() or any class_id: Text {
    db.pairings.row((class_id, pupil_id)) is not none
      and db.classes.row(class_id)?.teacher_id == user.id
  }
}

type Outcome<T, E> = replied(T) | refused(E)

fn outcome<T, E>(reply: fn() -> T fails E) -> Outcome<T, E> {
  :replied(reply() catch refusal { return :refused(refusal) })
}
