// The record of letters that have been mailed. It never has what they say.
import calls { Seen }
import server/backend { Tx, User }
import ../share/days { Day }
import ../share/timeliness { Journey }
import ./access { Party }
import ./envelopes { Envelope }
import ./state { Letter, LetterKey, Side, State }

pub data ListedLetter {
  key id: Text,
  sender: Side,
  mailed: Day,
  due: Day,
  town: Text?,  // none for a letter to the school
  is_received: Bool,
  may_miss: Bool,  // The tour has changed under it.
  is_late: Bool,   // It can't be read before the circus reaches the class's town.
}

// Gives the oldest first.
pub fn listed(db: State, party: Party) -> List<ListedLetter> {
  arrival = db.stop_of(party.class).arrives
  db.letters.all().under((party.class_id, party.pupil_id)).map(row => {
    Letter { sender, mailed, due, stop, is_received } = row.value()
    journey = Journey {
      due,
      is_received,
      stop_arrives: if stop is some(sent_to) { db.route.find(sent_to.id)?.arrives } else { none },
      is_stranded: stop is some(sent_to) and not db.route.still_collects(sent_to, due),
    }

    ListedLetter {
      id: row.key().2,
      sender,
      mailed,
      due,
      town: stop.map(sent_to => Text(sent_to.town)),
      is_received,
      may_miss: journey.may_miss(),
      is_late: journey.is_late(arrival),
    }
  })
}

// `seen` is what the teacher copied onto the letter, which may be from yesterday's screen.
export mutation mark_mailed(
  user: User,
  edit db: State,
  edit tx: Tx,
  class_id: Text,
  pupil_id: Text,
  seen: Seen<Envelope>,
) {
  party = access.party(db, user, class_id, pupil_id)
  today = db.post.today(tx.now)
  seen.check_unchanged(
    todays_envelope(db, user, party, today),
    message: "The address has changed since you saw it. Please check your envelope against it.",
  )

  key = key_of(party, "{today}-{party.side.name}")
  if db.letters.has(key) {
    fail calls.invalid("You've already marked a letter as mailed today.")
  }

  delivery = db.delivery_for(today)
  stop = if party.side is :town { delivery.stop } else { none }
  db.letters.insert(key, Letter { sender: party.side, mailed: today, due: delivery.due, stop })
}

fn todays_envelope(db: State, user: User, party: Party, today: Day) -> Envelope {
  nickname = access.paired_pupil(db, user, party).nickname
  directions = envelopes.directions(db, party, nickname, today)
    else fail calls.invalid("Both teachers have to approve before a letter is mailed.")
  if party.side is :circus { return directions.to_school }
  :send(to) =
    directions.to_circus else fail calls.invalid("No stop can take a letter that's mailed today.")
  to.envelope
}

export mutation set_received(
  user: User,
  edit db: State,
  class_id: Text,
  pupil_id: Text,
  id: Text,
  is_received: Bool,
) {
  party = access.party(db, user, class_id, pupil_id)
  letter = saved_letter(db, party, id)
  if letter.sender == party.side {
    fail calls.forbidden("Only the other teacher can say whether it has arrived.")
  }

  db.letters.put(key_of(party, id), Letter { ..letter, is_received })
}

// For a letter that was marked as mailed by mistake.
export mutation take_back(user: User, edit db: State, class_id: Text, pupil_id: Text, id: Text) {
  party = access.party(db, user, class_id, pupil_id)
  letter = saved_letter(db, party, id)
  if letter.sender != party.side { fail calls.forbidden("Only its sender can undo a letter.") }
  if letter.is_received { fail calls.invalid("That letter has already arrived.") }
  db.letters.remove(key_of(party, id))
}

fn key_of(party: Party, id: Str) -> LetterKey { (party.class_id, party.pupil_id, id) }

fn saved_letter(db: State, party: Party, id: Str) -> Letter {
  db.letters.get(key_of(party, id)) else fail calls.not_found("That letter is no longer listed.")
}
