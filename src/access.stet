// Who may see and do what. Queries and mutations get their rows from these functions, and don't
// test the user themselves.
import calls
import server/backend { Staff, User }
import server/members { Member }
import server/private_rows { Private }
import ./roles { Role }
import ./state { Class, Closure, PairKey, Pairing, PairingTable, Pupil, Side, State }

pub fn is_circus(user: User) -> Bool { user.role >= Role.circus_teacher.rank() }

// What the queries claim of each class that they show. It doesn't call `is_circus`, or a mistake
// there would change the rule along with the code.
pub spec fn may_see_class(db: State, user: User, id: Text) -> Bool {
  user.role >= Role.circus_teacher.rank() or db.classes.row(id)?.teacher_id == user.id
}

// ## Pupils

// Only the circus has a `Staff` to pass.
pub fn read_pupil(_staff: Staff, stored: Private<Pupil>) -> Pupil {
  stored.read(private_rows.read_as(state.circus)) else panic("every pupil is the circus's")
}

pub fn pupil(db: State, staff: Staff, id: Str) -> Pupil {
  stored = db.pupils.get(id) else fail calls.not_found("That pupil is no longer on the list.")
  read_pupil(staff, stored)
}

// Every pupil, by id.
pub fn pupils(db: State, staff: Staff) -> Map<Text, Pupil> {
  var found = Map<Text, Pupil>()
  for row in db.pupils.all() { found[row.key()] = read_pupil(staff, row.value()) }
  found
}

// This is the only way for a town teacher to see a pupil.
pub fn pupil_for(db: State, user: User, class_id: Str, pupil_id: Str) -> Pupil? {
  // The pupil has to be proposed for a class of their own, or paired with it.
  claim if result is not none and user.role < Role.circus_teacher.rank() {
    db.pairings.row((class_id, pupil_id)) is not none
      and db.classes.row(class_id)?.teacher_id == user.id
  }

  // It's that pupil whom they're given, and not another.
  claim if result is some(found) {
    db.pupils.row(pupil_id) is some(row) and row.read(private_rows.read_as(state.circus)) == found
  }

  is_theirs =
    db.pairings.has((class_id, pupil_id)) and db.classes.get(class_id)?.teacher_id == user.id
  if not is_theirs and not is_circus(user) { return none }
  stored = try db.pupils.get(pupil_id)
  stored.read(private_rows.read_as(state.circus))
}

// ## Classes

pub fn check_may_offer(user: User) {
  if is_circus(user) {
    fail calls.forbidden("Classes are offered by town teachers, not the circus.")
  }
}

// The classes that the user may see, by id.
pub fn classes(db: State, user: User) -> Map<Text, Class> {
  claim every id, _ in result { may_see_class(db, user, id) }
  claim every id, class in result { db.classes.row(id) == class }

  if is_circus(user) { return db.classes.all().to_map() }
  db.classes.all_with_key(it => it.teacher, user.id).to_map()
}

// A class that the user may see and remove.
pub fn class(db: State, user: User, id: Str) -> Class {
  claim if succeeds { is_circus(user) or result.teacher_id == user.id }

  if db.classes.get(id) is some(found) and (is_circus(user) or found.teacher_id == user.id) {
    return found
  }

  fail calls.not_found("That class is no longer on the list.")
}

pub fn own_class(db: State, user: User, id: Str) -> Class {
  found = class(db, user, id)
  if found.teacher_id != user.id {
    fail calls.forbidden("Only its own teacher can change a class.")
  }

  found
}

pub fn class_to_propose_to(db: State, proposer_id: Str, id: Str) -> Class {
  found = db.classes.get(id) else fail calls.not_found("That class is no longer on the list.")
  if found.teacher_id == proposer_id {
    fail calls.forbidden("That's your own class, so another circus teacher has to propose to it.")
  }

  found
}

// Whether someone may be emailed about a class that's taught by `teacher_id`. An address that has
// only been invited may have been mistyped.
pub fn may_hear_of_class(member: Member, teacher_id: Str) -> Bool {
  if member.disabled or member.invited { return false }
  member.id == teacher_id or member.role >= Role.circus_teacher.rank()
}

// Whether someone is on the circus's side for a class that's taught by `teacher_id`.
pub fn speaks_for_circus(member: Member, teacher_id: Str) -> Bool {
  member.id != teacher_id and may_hear_of_class(member, teacher_id)
}

// ## Pairings

// A pairing, and the side of it that the user is on. Only this module can make one.
pub check Party {
  pub readonly class_id: Text,
  pub readonly pupil_id: Text,
  pub readonly class: Class,
  pub readonly pairing: Pairing,
  pub readonly side: Side,
}

spec fn is_party(db: State, user: User, found: Party) -> Bool {
  db.classes.row(found.class_id) == found.class
    and db.pairings.row((found.class_id, found.pupil_id)) == found.pairing
    and (user.role >= Role.circus_teacher.rank() or found.class.teacher_id == user.id)
}

pub fn party(db: State, user: User, class_id: Str, pupil_id: Str) -> Party {
  claim if succeeds {
    result.class_id == class_id and result.pupil_id == pupil_id and is_party(db, user, result)
  }

  if db.classes.get(class_id) is some(found)
      and (is_circus(user) or found.teacher_id == user.id)
      and db.pairings.get((class_id, pupil_id)) is some(pairing) {
    return Party { class_id, pupil_id, side: found.side_of(user.id), class: found, pairing }
  }

  fail calls.not_found("That pairing has been closed.")
}

pub fn paired_pupil(db: State, user: User, party: Party) -> Pupil {
  pupil_for(db, user, party.class_id, party.pupil_id) else panic("a party may see its pupil")
}

// Every pairing that the user has a part in.
pub fn parties(db: State, user: User) -> List<Party> {
  claim every found in result { is_party(db, user, found) }

  parties_in(classes(db, user), db.pairings, user)
}

// This isn't given the pupils, so privacy.stet's proof needn't look inside its loops.
fn parties_in(visible: Map<Text, Class>, pairings: PairingTable, user: User) -> List<Party> {
  claim are_from(result, visible, pairings)

  var found = List<Party>()
  for class_id, class in visible {
    invariant are_from(found, visible, pairings)

    for ((_, pupil_id), pairing) in pairings.all().under(class_id).to_list() {
      invariant are_from(found, visible, pairings)

      found.push(Party { class_id, pupil_id, class, pairing, side: class.side_of(user.id) })
    }
  }

  found
}

spec fn are_from(found: [Party], visible: Map<Text, Class>, pairings: PairingTable) -> Bool {
  every it in found {
    visible.get(it.class_id) == it.class and pairings.row((it.class_id, it.pupil_id)) == it.pairing
  }
}

pub fn closures(db: State, user: User) -> List<(PairKey, Closure)> {
  claim every (_, closure) in result {
    user.role >= Role.circus_teacher.rank() or closure.teacher_id == user.id
  }

  db.closures.all()
    .to_list()
    .filter(((_, closure)) => is_circus(user) or closure.teacher_id == user.id)
}
