// Who may see and do what. Queries and mutations get their rows from these functions, and don't
// test the user themselves.
import calls
import server/backend { Staff, User }
import server/private_rows { Private }
import ./roles { Role }
import ./state { Class, Pupil, State }

pub fn is_circus(user: User) -> Bool { user.role >= Role.circus_teacher.rank() }

// ## Pupils

// Only the circus has a `Staff` to pass.
pub fn read_pupil(_staff: Staff, stored: Private<Pupil>) -> Pupil {
  stored.read(private_rows.read_as(state.circus)) else panic("every pupil is the circus's")
}

pub fn pupil(db: State, staff: Staff, id: Str) -> Pupil {
  stored = db.pupils.get(id) else fail calls.not_found("That pupil is no longer on the list.")
  read_pupil(staff, stored)
}

// Every pupil, by id.
pub fn pupils(db: State, staff: Staff) -> Map<Text, Pupil> {
  var found = Map<Text, Pupil>()
  for row in db.pupils.all() { found[row.key()] = read_pupil(staff, row.value()) }
  found
}

// ## Classes

pub fn check_may_offer(user: User) {
  if is_circus(user) {
    fail calls.forbidden("Classes are offered by town teachers, not the circus.")
  }
}

// The classes that the user may see, by id.
pub fn classes(db: State, user: User) -> Map<Text, Class> {
  if is_circus(user) { return db.classes.all().to_map() }
  db.classes.all_with_key(it => it.teacher, user.id).to_map()
}

// A class that the user may see and remove.
pub fn class(db: State, user: User, id: Str) -> Class {
  claim if succeeds { is_circus(user) or result.teacher_id == user.id }

  if db.classes.get(id) is some(found) and (is_circus(user) or found.teacher_id == user.id) {
    return found
  }

  fail calls.not_found("That class is no longer on the list.")
}

pub fn own_class(db: State, user: User, id: Str) -> Class {
  found = class(db, user, id)
  if found.teacher_id != user.id {
    fail calls.forbidden("Only its own teacher can change a class.")
  }

  found
}
