// The circus teacher's list of pupils.
import calls { Edit, Seen }
import fields
import unicode
import server/backend { Staff, Tx, User }
import server/private_rows { Private }
import ./access
import ./bookings { ListedBooking }
import ./calling_off
import ./closing
import ./lapses
import ./state { Age, Nickname, Pupil, State }

// What a teacher is shown of a pupil.
pub data Profile { nickname: Nickname, age: Age }
pub Profile is fields.Fields

pub fn Profile.new(pupil: Pupil) -> Profile { Profile { nickname: pupil.nickname, age: pupil.age } }

pub data ListedPupil { key id: Text, pupil: Profile }
pub ListedPupil is fields.Fields

export query list(staff: Staff, db: State) -> List<ListedPupil> {
  access.pupils(db, staff).map((id, pupil) => ListedPupil { id, pupil: Profile(pupil) })
}

export mutation add(staff: Staff, edit db: State, edit tx: Tx, profile: Profile) -> Text {
  id = tx.new_id()
  save(edit db, staff, id, profile)
  id
}

export mutation update(
  staff: Staff,
  edit db: State,
  edit tx: Tx,
  id: Text,
  change: Edit<Profile>,
) -> Profile {
  saved = access.pupil(db, staff, id)
  profile = change.over(Profile(saved))
  if profile.nickname != saved.nickname {
    keys = db.pairings.all_with_key(it => it.pupil, id).keys()
    lapses.ask_to_accept_again(edit db, edit tx, staff, keys)
  }

  save(edit db, staff, id, profile)
  profile
}

export mutation remove(
  staff: Staff,
  edit db: State,
  edit tx: Tx,
  seen: Seen<ListedPupil>,
  named: List<ListedBooking> = [],
) {
  id = seen.value.id
  seen.check_unchanged(ListedPupil { id, pupil: Profile(access.pupil(db, staff, id)) })
  calling_off.check_named(db, User.of_staff(staff), tx.now, :pupil(id), named)
  closing.remove_pupil(edit db, edit tx, id)
}

fn save(edit db: State, staff: Staff, id: Str, profile: Profile) {
  check_nickname_is_free(db, staff, id, profile.nickname)
  db.pupils.put(id, Private(state.circus, Pupil { nickname: profile.nickname, age: profile.age }))
}

// An envelope has only the nickname to say whom it's for.
fn check_nickname_is_free(db: State, staff: Staff, id: Str, nickname: Str) {
  wanted = as_read(nickname)
  for other_id, other in access.pupils(db, staff) {
    if other_id != id and as_read(other.nickname) == wanted {
      fail calls.invalid("Another pupil already has that nickname.", field: "nickname")
    }
  }
}

// A reader can't count spaces, or see some of the characters that come with pasted text.
fn as_read(nickname: Str) -> Text {
  visible = unicode.split_where(nickname, unicode.is_default_ignorable).join("")
  unicode.name_key(unicode.words(visible).join(" "))
}
