// Suggests a class for each pupil who has no pen pal to meet yet.
import server/backend { Now, Staff }
import ../share/days { Day }
import ./access
import ./classes { ListedClass }
import ./matching { Vacancy }
import ./pupils { ListedPupil, Profile }
import ./state { Class, State }

// Why a pupil who fits a class is or isn't suggested for it. They're listed in this order.
pub type Standing = suggested | waiting | has_pen_pal | closed_before

pub data Candidate { pupil: ListedPupil, standing: Standing }

// A class that has a place left, and time to write.
pub data Opening { class: ListedClass, places_left: Int, candidates: List<Candidate> }

pub type Reason = no_class_of_that_age | no_time | no_place

pub data LeftOut { pupil: ListedPupil, reason: Reason }

pub data Suggestions { today: Day, openings: List<Opening>, left_out: List<LeftOut> }

// The class has a place left and time to write, and each pupil is of its ages and new to it.
spec fn is_sound(db: State, opening: Opening, today: Day) -> Bool {
  id = opening.class.offer.id
  class = db.classes.row(id) else return false
  db.pairings.count_in(:under(id)) < class.places
    and db.has_time(class, today)
    and every it in opening.candidates { fits(db, id, class, it.pupil) }
}

spec fn fits(db: State, id: Str, class: Class, listed: ListedPupil) -> Bool {
  class.youngest <= listed.pupil.age <= class.oldest and db.pairings.row((id, listed.id)) is none
}

export query get(staff: Staff, now: Now, db: State) -> Suggestions {
  claim if succeeds {
    every opening in result.openings { is_sound(db, opening, db.post.today(now)) }
  }

  today = db.post.today(now)
  pupils = access.pupils(db, staff).map((id, pupil) => ListedPupil { id, pupil: Profile(pupil) })
  is_waiting = pupils.map(pupil => not has_pen_pal_ahead(db, pupil, today))
  in_time = classes_in_time(db, today)
  open = in_time.filter(((id, class)) => db.pairings.count_under(id) < class.places)
  vacancies = open.map(((id, class)) => vacancy_in(db, id, class, pupils, is_waiting))
  class_of = matching.share_out(vacancies, pupils.size)

  var found = Suggestions { today, openings: [], left_out: [] }
  for place, (id, class) in open {
    invariant every opening in found.openings { is_sound(db, opening, today) }

    candidates = candidates_for(db, id, class, pupils, is_waiting, i => class_of[i] == place)
    found.openings.push(Opening {
      class: ListedClass(db, staff.id, id, class),
      places_left: class.places - vacancies[place].taken,
      candidates,
    })
  }

  for i, pupil in pupils {
    if is_waiting[i] and class_of[i] is none {
      found.left_out.push(LeftOut {
        pupil,
        reason: reason_for(db, in_time, pupil.pupil.age, today),
      })
    }
  }

  found
}

// Every pupil of the right age who isn't already paired with the class.
fn candidates_for(
  db: State,
  id: Str,
  class: Class,
  pupils: [ListedPupil],
  is_waiting: [Bool],
  is_suggested: fn(Int) -> Bool,
) -> List<Candidate> {
  claim every it in result { fits(db, id, class, it.pupil) }

  var candidates = List<Candidate>()
  for i, pupil in pupils {
    if not class.takes_age(pupil.pupil.age) or db.pairings.has((id, pupil.id)) { continue }
    standing = standing_of(is_suggested(i), db.closures.has((id, pupil.id)), is_waiting[i])
    candidates.push(Candidate { pupil, standing })
  }

  candidates.sorted_by(candidate => Int(candidate.standing))
}

table standing_of(is_suggested: Bool, was_closed: Bool, is_waiting: Bool) -> Standing {
  true | _    | _     => :suggested
  _    | true | _     => :closed_before
  _    | _    | true  => :waiting
  _    | _    | false => :has_pen_pal
}

// The classes that there's still time to write to, with the nearest deadline first.
fn classes_in_time(db: State, today: Day) -> List<(Text, Class)> {
  claim every (id, class) in result { db.classes.row(id) == class and db.has_time(class, today) }

  in_time = db.classes.all().to_list().filter(((_, class)) => db.has_time(class, today))
  in_time.sorted_by(
    ((_, class)) => db.deadlines_for(class)?.mail_letter
      else panic("a class that has time has deadlines")
  )
}

// A pair that one of the teachers has closed is never suggested again.
fn vacancy_in(
  db: State,
  id: Str,
  class: Class,
  pupils: [ListedPupil],
  is_waiting: [Bool],
) -> Vacancy {
  var fitting = List<Int>()
  for i, pupil in pupils {
    is_new_pair = not db.pairings.has((id, pupil.id)) and not db.closures.has((id, pupil.id))
    if is_waiting[i] and is_new_pair and class.takes_age(pupil.pupil.age) { fitting.push(i) }
  }

  Vacancy { taken: db.pairings.count_under(id), places: class.places, pupils: fitting }
}

// A proposal counts for as long as it can still be accepted.
fn has_pen_pal_ahead(db: State, pupil: ListedPupil, today: Day) -> Bool {
  db.pairings.all_with_key(it => it.pupil, pupil.id).to_list().any((((class_id, _), pairing)) => {
    class = db.classes.get(class_id) else panic("a pairing's class exists")
    if pairing.was_accepted() { return today <= db.stop_of(class).leaves }
    db.obstacle(class, pupil.pupil.age, today) is none
  })
}

fn reason_for(db: State, in_time: [(Text, Class)], age: Int, today: Day) -> Reason {
  if in_time.any(((_, class)) => class.takes_age(age)) { return :no_place }
  has_class_ahead = db.classes.all()
    .values()
    .any(class => { class.takes_age(age) and today < db.stop_of(class).arrives })

  if has_class_ahead { :no_time } else { :no_class_of_that_age }
}
