// A pairing of a pupil with a class, from its proposal until either teacher closes it.
import calls { Seen }
import server/backend { Now, Staff, Tx, User }
import server/private_rows
import ../share/days { Day }
import ./access { Party }
import ./bookings { ListedBooking }
import ./calling_off
import ./classes { ListedClass, ShownClass }
import ./closing
import ./envelopes { Directions }
import ./letters { ListedLetter }
import ./notices
import ./pupils { ListedPupil, Profile }
import ./route { Route }
import ./state { Class, Note, Obstacle, Pairing, Side, State, Terms }

// What a teacher is looking at when they approve. If any of it has changed, they're asked again.
// `offer` is the class, under the name that open tabs use.
pub data Pair { pupil: ListedPupil, offer: ShownClass }

// A pairing whose acceptance has lapsed is still under way, and may have letters.
pub type TownAnswer = awaited | given | lapsed

pub data Approvals { circus: Bool, town: TownAnswer }

pub data ListedPairing {
  key id: Text,
  pupil: ListedPupil,
  class: ListedClass,
  side: Side,  // the reader's
  approvals: Approvals,
  obstacle: Text?,        // why a proposal can no longer be accepted
  approved_name: Text?,   // the class's name that the circus last approved, if that was saved
  earlier_school: Text?,  // the school that it approved, if that has changed since
  accepted: Terms?,       // what the town teacher last accepted, if that was saved
  directions: Directions?,
  letters: List<ListedLetter>,
}

pub fn ListedPairing.new(db: State, user: User, party: Party, today: Day) -> ListedPairing {
  // Letters are never stopped unless one of the teachers is shown that their approval is missing.
  claim (result.directions is not none)
    == (result.approvals.circus and result.approvals.town is :given)
  claim (result.approvals.town is not :awaited) == (party.pairing.acceptance is not :awaited)

  (class, pairing, pupil) = (party.class, party.pairing, pupil_of(db, user, party))
  school = pairing.approval.school()
  obstacle = if pairing.was_accepted() { none } else { db.obstacle(class, pupil.pupil.age, today) }
  ListedPairing {
    id: "{party.class_id}/{party.pupil_id}",
    pupil,
    class: ListedClass(db, user.id, party.class_id, class),
    side: party.side,
    approvals: approvals_of(db, party, pupil),
    obstacle: obstacle.map(found => Text(explain(found))),
    approved_name: pairing.approval.class_name().map(name => Text(name)),
    earlier_school: if school == class.school { none } else { "{school.name}, {school.address}" },
    accepted: pairing.acceptance.terms(),
    directions: envelopes.directions(db, party, pupil.pupil.nickname, today),
    letters: letters.listed(db, party),
  }
}

fn approvals_of(db: State, party: Party, pupil: ListedPupil) -> Approvals {
  Approvals {
    circus: party.pairing.has_circus_approval(party.class),
    town: if party.pairing.has_acceptance(db.terms_for(party.class, pupil.pupil.nickname)) {
      :given
    } else if party.pairing.was_accepted() {
      :lapsed
    } else {
      :awaited
    },
  }
}

fn pupil_of(db: State, user: User, party: Party) -> ListedPupil {
  ListedPupil { id: party.pupil_id, pupil: Profile(access.paired_pupil(db, user, party)) }
}

table explain(obstacle: Obstacle) -> Str {
  :age  => "The pupil's age isn't in the class's range."
  :time => "There isn't time for a letter and a reply before the circus arrives."
}

// The reader has a part in the pairing. It only has envelopes if its saved row is agreed. The
// pupil's has the lines that were approved, and the class's is for the nickname that was accepted,
// at the stop that takes a letter mailed today.
spec fn is_fit_to_show(db: State, user: User, now: Moment, listed: ListedPairing) -> Bool {
  class_id = listed.class.offer.id
  class = db.classes.row(class_id) else return false
  pairing = db.pairings.row((class_id, listed.pupil.id)) else return false
  stored = db.pupils.row(listed.pupil.id) else return false
  pupil = stored.read(private_rows.read_as(state.circus)) else return false
  stop = db.route.find(class.stop_id) else return false
  terms = Terms { nickname: pupil.nickname, town: stop.town }
  due = db.post.today(now) + db.post.mailing_days
  access.may_see_class(db, user, class_id)
    and (listed.directions is not none) == pairing.is_agreed(class, terms)
    and (if listed.directions?.to_school is some(to) {
      pairing.approval is :given(approved)
        and to.name == approved.class_name
        and to.care_of == approved.school.name
        and to.address == approved.school.address
    })
    and if listed.directions?.to_circus is some(:send(to)) {
      pairing.acceptance is :given(accepted)
        and accepted.nickname == to.envelope.name
        and db.route.stop_for_letter(due, db.post.spare_days)?.address == to.envelope.address
    }
}

pub data Pairings { today: Day, listed: List<ListedPairing> }

// Gives them in the order that they'll meet.
export query list(user: User, now: Now, db: State) -> Pairings {
  claim if succeeds {
    every listed in result.listed { is_fit_to_show(db, user, now, listed) }
  }

  today = db.post.today(now)
  parties = in_meeting_order(db.route, access.parties(db, user))
  Pairings { today, listed: parties.map(party => ListedPairing(db, user, party, today)) }
}

// This isn't given the pupils, so privacy.stet's proof needn't look inside the sort.
fn in_meeting_order(route: Route, take parties: List<Party>) -> List<Party> {
  parties.sort_by(
    party => route.find(party.class.stop_id)?.arrives else panic("a class's stop is on the tour")
  )
  parties
}

pub data OnePairing { today: Day, pairing: ListedPairing }

export query get(user: User, now: Now, db: State, class_id: Text, pupil_id: Text) -> OnePairing {
  claim if succeeds { is_fit_to_show(db, user, now, result.pairing) }

  (party, today) = (access.party(db, user, class_id, pupil_id), db.post.today(now))
  OnePairing { today, pairing: ListedPairing(db, user, party, today) }
}

// Proposing is the circus teacher's approval.
export mutation propose(staff: Staff, edit db: State, edit tx: Tx, seen: Seen<Pair>) {
  (class_id, pupil_id) = (seen.value.offer.id, seen.value.pupil.id)
  class = access.class_to_propose_to(db, tx.user_id, class_id)
  pupil = access.pupil(db, staff, pupil_id)
  seen.check_unchanged(Pair {
    pupil: ListedPupil { id: pupil_id, pupil: Profile(pupil) },
    offer: ShownClass(db, class_id, class),
  })

  if db.pairings.has((class_id, pupil_id)) {
    fail calls.invalid("{pupil.nickname} has already been proposed to {class.name}.")
  }

  if db.pairings.count_under(class_id) >= class.places {
    fail calls.invalid("{class.name} has no places left.")
  }

  check_fit(db, class, pupil.age, db.post.today(tx.now))
  pairing = Pairing {
    proposer_id: tx.user_id,
    approval: :given(class.addressee()),
    acceptance: :awaited,
  }

  db.pairings.insert((class_id, pupil_id), pairing)
  db.closures.remove((class_id, pupil_id))
  notices.tell(edit db, edit tx, class.teacher_id, :proposed, class)
}

// The town teacher accepts a proposal, or a nickname or a town that has changed. Or the circus
// teacher approves an envelope that has.
export mutation approve(user: User, edit db: State, edit tx: Tx, seen: Seen<Pair>) {
  party = access.party(db, user, seen.value.offer.id, seen.value.pupil.id)
  pupil = pupil_of(db, user, party)
  seen.check_unchanged(Pair { pupil, offer: ShownClass(db, party.class_id, party.class) })

  var pairing = party.pairing
  if party.side is :circus {
    if pairing.has_circus_approval(party.class) { return }
    pairing.approval = :given(party.class.addressee())
  } else {
    terms = db.terms_for(party.class, pupil.pupil.nickname)
    if pairing.has_acceptance(terms) { return }

    // Only the first is held to the deadline, so that a corrected spelling can't end a friendship.
    if not pairing.was_accepted() {
      check_fit(db, party.class, pupil.pupil.age, db.post.today(tx.now))
    } else if not party.class.takes_age(pupil.pupil.age) {
      fail calls.invalid(explain(:age))
    }

    pairing.acceptance = :given(terms)
  }

  db.pairings.put((party.class_id, party.pupil_id), pairing)
  notices.tell(
    edit db,
    edit tx,
    pairing.teacher_facing(party.side, party.class),
    :approved,
    party.class,
  )
}

fn check_fit(db: State, class: Class, age: Int, today: Day) {
  if db.obstacle(class, age, today) is some(found) { fail calls.invalid(explain(found)) }
}

// Declines, withdraws or ends a pairing. Someone who meant to withdraw a proposal is asked again if
// it has been accepted meanwhile.
export mutation close(
  user: User,
  edit db: State,
  edit tx: Tx,
  class_id: Text,
  pupil_id: Text,
  seen: Seen<Approvals>,
  note: Note,
  named: List<ListedBooking> = [],
) {
  party = access.party(db, user, class_id, pupil_id)
  seen.check_unchanged(approvals_of(db, party, pupil_of(db, user, party)))
  calling_off.check_named(db, user, tx.now, :pairing(class_id, pupil_id), named)
  closing.close_pairing(edit db, edit tx, class_id, pupil_id, note)
}
