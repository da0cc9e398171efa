// Where a letter that's mailed today should be sent, in each direction.
import ../share/days { Day }
import ./access { Party }
import ./route { Stop }
import ./state { Nickname, State }

pub data Envelope { name: Text, care_of: Text, address: Text }

// Why the letter goes to this stop.
pub type Arrival = circus_is_there | waits_for_circus | last_day | sent_on

pub data ToStop {
  envelope: Envelope,
  town: Text,
  collected: Day,
  arrival: Arrival,
  too_few_days: Int?,  // its days to spare there, if the circus asks for more
}

pub data Wait { until: Day, town: Text }

pub type ToCircus = send(ToStop) | wait(Wait) | nowhere

pub data Directions { to_circus: ToCircus, to_school: Envelope, due: Day }

// This is the only way for a town teacher to see a stop's address.
pub fn directions(db: State, party: Party, nickname: Nickname, today: Day) -> Directions? {
  // Both teachers are given directions once both have approved, and not before.
  claim (result is not none)
    == party.pairing.is_agreed(party.class, db.terms_for(party.class, nickname))

  // A pupil's envelope has no line but those that the circus teacher approved.
  claim if result is some(found) {
    party.pairing.approval is :given(approved)
      and approved.class_name == found.to_school.name
      and approved.school.name == found.to_school.care_of
      and approved.school.address == found.to_school.address
  }

  // The class's letter goes to the stop for the day that the mailing time has passed.
  claim if result is some(found) {
    match db.route.stop_for_letter(today + db.post.mailing_days, db.post.spare_days) {
      some(stop) => found.to_circus is :send(to)
        and to.envelope.name == nickname
        and to.envelope.care_of == db.post.circus_name
        and to.envelope.address == stop.address
        and to.town == stop.town
      none => found.to_circus is not :send(_)
    }
  }

  // The teacher is told exactly when it's sent on, and exactly when it has too few days to spare.
  claim if result is some(found) and found.to_circus is :send(to) {
    found.due == today + db.post.mailing_days
      and db.route.stop_for_letter(found.due, db.post.spare_days) is some(stop)
      and (to.arrival is :sent_on) == (db.route.usual_stop(found.due) != stop)
      and (to.too_few_days is none) == (found.due + db.post.spare_days <= stop.leaves)
      and if to.too_few_days is some(days) { found.due + days == stop.leaves }
  }

  if not party.pairing.is_agreed(party.class, db.terms_for(party.class, nickname)) { return none }
  (class, delivery) = (party.class, db.delivery_for(today))
  to_school = Envelope {
    name: class.name,
    care_of: class.school.name,
    address: class.school.address,
  }

  to_circus = if delivery.stop is some(stop) {
    ToCircus.send(to_stop(db, stop, nickname, delivery.due))
  } else {
    wait_after(db, delivery.due)
  }

  Directions { to_circus, to_school, due: delivery.due }
}

fn to_stop(db: State, stop: Stop, nickname: Str, due: Day) -> ToStop {
  days = stop.days_to_spare(due)
  ToStop {
    envelope: Envelope { name: nickname, care_of: db.post.circus_name, address: stop.address },
    town: stop.town,
    collected: max(due, stop.arrives),
    arrival: if db.route.usual_stop(due) != stop {
      :sent_on
    } else if due < stop.arrives {
      :waits_for_circus
    } else if due < stop.leaves {
      :circus_is_there
    } else {
      :last_day
    },
    too_few_days: if days < db.post.spare_days { days } else { none },
  }
}

fn wait_after(db: State, due: Day) -> ToCircus {
  open_day = db.route.next_open_day(due) else return :nowhere
  stop = db.route.stop_for_letter(open_day, db.post.spare_days) else panic("an open day has a stop")
  :wait(Wait { until: open_day - db.post.mailing_days, town: stop.town })
}
