// A pairing of a pupil with a class, from its proposal until either teacher closes it.
import calls { Seen }
import server/backend { Now, Staff, Tx, User }
import ../share/days { Day }
import ./access { Party }
import ./classes { ListedClass, Offer }
import ./closing
import ./envelopes { Directions }
import ./letters { ListedLetter }
import ./notices
import ./pupils { ListedPupil, Profile }
import ./route { Route }
import ./state { Addressee, Class, Note, Obstacle, Pairing, Side, State }

// What a teacher is looking at when they approve. If any of it has changed, they're asked again.
pub data Pair { pupil: ListedPupil, offer: Offer }

pub data Approvals { circus: Bool, town: Bool }

pub data ListedPairing {
  key id: Text,
  pupil: ListedPupil,
  class: ListedClass,
  side: Side,  // the reader's
  approvals: Approvals,
  obstacle: Text?,        // why a proposal can no longer be accepted
  earlier_name: Text?,    // the class's name that the circus approved, if it has changed since
  earlier_school: Text?,  // the same for its school
  directions: Directions?,
  letters: List<ListedLetter>,
}

pub fn ListedPairing.new(db: State, user: User, party: Party, today: Day) -> ListedPairing {
  // Letters are never stopped unless one of the teachers is shown that their approval is missing.
  claim (result.directions is not none) == (result.approvals.circus and result.approvals.town)
  claim result.approvals.town == party.pairing.is_accepted

  (class, pairing, pupil) = (party.class, party.pairing, pupil_of(db, user, party))
  approvals = approvals_of(party)
  Addressee { class_name, school } = pairing.approved(class)
  obstacle = if approvals.town { none } else { db.obstacle(class, pupil.pupil.age, today) }
  ListedPairing {
    id: "{party.class_id}/{party.pupil_id}",
    pupil,
    class: ListedClass(db, user.id, party.class_id, class),
    side: party.side,
    approvals,
    obstacle: obstacle.map(found => Text(explain(found))),
    earlier_name: if class_name == class.name { none } else { class_name },
    earlier_school: if school == class.school { none } else { "{school.name}, {school.address}" },
    directions: envelopes.directions(db, party, pupil.pupil.nickname, today),
    letters: letters.listed(db, party),
  }
}

fn approvals_of(party: Party) -> Approvals {
  Approvals {
    circus: party.pairing.has_circus_approval(party.class),
    town: party.pairing.is_accepted,
  }
}

fn pupil_of(db: State, user: User, party: Party) -> ListedPupil {
  ListedPupil { id: party.pupil_id, pupil: Profile(access.paired_pupil(db, user, party)) }
}

table explain(obstacle: Obstacle) -> Str {
  :age  => "The pupil's age isn't in the class's range."
  :time => "There isn't time for a letter and a reply before the circus arrives."
}

// The reader has a part in the pairing. It only has envelopes if its saved row is agreed. The
// pupil's has the lines that were approved, and the class's is for the stop that takes a letter
// mailed today.
spec fn is_fit_to_show(db: State, user: User, now: Moment, listed: ListedPairing) -> Bool {
  class_id = listed.class.offer.id
  class = db.classes.row(class_id) else return false
  pairing = db.pairings.row((class_id, listed.pupil.id)) else return false
  Addressee { class_name, school } = pairing.approved(class)
  access.may_see_class(db, user, class_id)
    and (listed.directions is not none) == pairing.is_agreed(class)
    and (if listed.directions?.to_school is some(to) {
      to.name == class_name and to.care_of == school.name and to.address == school.address
    })
    and if listed.directions?.to_circus is some(:send(to)) {
      db.route.stop_for_letter(db.post.today(now) + db.post.mailing_days)?.address
        == to.envelope.address
    }
}

pub data Pairings { today: Day, listed: List<ListedPairing> }

// Gives them in the order that they'll meet.
export query list(user: User, now: Now, db: State) -> Pairings {
  claim if succeeds {
    every listed in result.listed { is_fit_to_show(db, user, now, listed) }
  }

  today = db.post.today(now)
  parties = in_meeting_order(db.route, access.parties(db, user))
  Pairings { today, listed: parties.map(party => ListedPairing(db, user, party, today)) }
}

// This isn't given the pupils, so privacy.stet's proof needn't look inside the sort.
fn in_meeting_order(route: Route, take parties: List<Party>) -> List<Party> {
  parties.sort_by(
    party => route.find(party.class.stop_id)?.arrives else panic("a class's stop is on the tour")
  )
  parties
}

pub data OnePairing { today: Day, pairing: ListedPairing }

export query get(user: User, now: Now, db: State, class_id: Text, pupil_id: Text) -> OnePairing {
  claim if succeeds { is_fit_to_show(db, user, now, result.pairing) }

  (party, today) = (access.party(db, user, class_id, pupil_id), db.post.today(now))
  OnePairing { today, pairing: ListedPairing(db, user, party, today) }
}

// Proposing is the circus teacher's approval.
export mutation propose(staff: Staff, edit db: State, edit tx: Tx, seen: Seen<Pair>) {
  (class_id, pupil_id) = (seen.value.offer.id, seen.value.pupil.id)
  class = access.class_to_propose_to(db, tx.user_id, class_id)
  pupil = access.pupil(db, staff, pupil_id)
  seen.check_unchanged(Pair {
    pupil: ListedPupil { id: pupil_id, pupil: Profile(pupil) },
    offer: Offer(db, class_id, class),
  })

  if db.pairings.has((class_id, pupil_id)) {
    fail calls.invalid("{pupil.nickname} has already been proposed to {class.name}.")
  }

  if db.pairings.count_under(class_id) >= class.places {
    fail calls.invalid("{class.name} has no places left.")
  }

  check_fit(db, class, pupil.age, db.post.today(tx.now))
  pairing = Pairing {
    proposer_id: tx.user_id,
    approved_school: class.school,
    approved_name: class.name,
  }

  db.pairings.insert((class_id, pupil_id), pairing)
  db.closures.remove((class_id, pupil_id))
  notices.tell(edit tx, class.teacher_id, :proposed, class)
}

// The town teacher accepts a proposal, or the circus teacher approves an envelope that has changed.
export mutation approve(user: User, edit db: State, edit tx: Tx, seen: Seen<Pair>) {
  party = access.party(db, user, seen.value.offer.id, seen.value.pupil.id)
  pupil = pupil_of(db, user, party)
  seen.check_unchanged(Pair { pupil, offer: Offer(db, party.class_id, party.class) })

  var pairing = party.pairing
  if party.side is :circus {
    if pairing.has_circus_approval(party.class) { return }
    pairing.approved_name = party.class.name
    pairing.approved_school = party.class.school
  } else {
    if pairing.is_accepted { return }
    check_fit(db, party.class, pupil.pupil.age, db.post.today(tx.now))
    pairing.is_accepted = true
  }

  db.pairings.put((party.class_id, party.pupil_id), pairing)
  notices.tell(edit tx, pairing.teacher_facing(party.side, party.class), :approved, party.class)
}

fn check_fit(db: State, class: Class, age: Int, today: Day) {
  if db.obstacle(class, age, today) is some(found) { fail calls.invalid(explain(found)) }
}

// Declines, withdraws or ends a pairing. Someone who meant to withdraw a proposal is asked again if
// it has been accepted meanwhile.
export mutation close(
  user: User,
  edit db: State,
  edit tx: Tx,
  class_id: Text,
  pupil_id: Text,
  seen: Seen<Approvals>,
  note: Note,
) {
  party = access.party(db, user, class_id, pupil_id)
  seen.check_unchanged(approvals_of(party))
  closing.close_pairing(edit db, edit tx, class_id, pupil_id, note)
}
