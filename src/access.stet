// Who may see and do what. Queries and mutations get their rows from these functions, and don't
// test the user themselves.
import calls
import server/backend { Staff, User }
import server/private_rows { Private }
import ./roles { Role }
import ./state { Pupil, State }

pub fn is_circus(user: User) -> Bool { user.role >= Role.circus_teacher.rank() }

// ## Pupils

// Only the circus has a `Staff` to pass.
pub fn read_pupil(_staff: Staff, stored: Private<Pupil>) -> Pupil {
  stored.read(private_rows.read_as(state.circus)) else panic("every pupil is the circus's")
}

pub fn pupil(db: State, staff: Staff, id: Str) -> Pupil {
  stored = db.pupils.get(id) else fail calls.not_found("That pupil is no longer on the list.")
  read_pupil(staff, stored)
}

// Every pupil, by id.
pub fn pupils(db: State, staff: Staff) -> Map<Text, Pupil> {
  var found = Map<Text, Pupil>()
  for row in db.pupils.all() { found[row.key()] = read_pupil(staff, row.value()) }
  found
}
