// The rows that the server saves.
part of state

// A form shows the message that follows each `where`.
pub type UserName = Text
  where not it.is_blank() and it.char_count() <= 100, "Enter a name of up to 100 characters."

pub type Nickname = Text
  where not it.is_blank() and it.char_count() <= 30, "Enter a nickname of up to 30 characters."

pub type Age = Int where 4 <= it <= 19, "Enter an age from 4 to 19."

// This is all that's ever saved about a child.
pub data Pupil { nickname: Nickname, age: Age }

// The owner of every pupil's row.
pub const circus = "circus"

pub type ClassName = Text
  where not it.is_blank() and it.char_count() <= 60, "Enter a name of up to 60 characters."

pub type SchoolName = Text
  where not it.is_blank() and it.char_count() <= 100, "Enter a name of up to 100 characters."

pub type SchoolAddress = Text
  where not it.is_blank() and it.char_count() <= 300, "Enter an address of up to 300 characters."

pub type Places = Int where 1 <= it <= 30, "Enter a number from 1 to 30."
pub type Note = Text where it.char_count() <= 300, "Keep it to 300 characters."

pub const max_holidays = 20

pub data School { name: SchoolName, address: SchoolAddress }

pub data Class {
  teacher_id: Text,
  email: Text,  // the teacher's, so that the circus can check who they are
  stop_id: Text,
  name: ClassName,
  school: School,
  youngest: Age,
  oldest: Age,
  places: Places,
  holidays: List<Holiday>,
  about: Note,
} where youngest <= oldest and holidays.size <= max_holidays

pub fn Class.takes_age(self, age: Int) -> Bool { @youngest <= age <= @oldest }

pub data ClassIndexes { teacher: store.Index<Text>, stop: store.Index<Text> }

pub ClassIndexes is store.Indexes<Text, Class> {
  fn add_keys(edit self, _id: Text, class: Class) {
    @teacher.add(class.teacher_id)
    @stop.add(class.stop_id)
  }
}

pub type Side = circus | town

// A class's own teacher is always on the town's side, even if they later join the circus. So nobody
// can approve for both.
pub fn Class.side_of(self, user_id: Str) -> Side {
  if @teacher_id == user_id { :town } else { :circus }
}

// A class's id and a pupil's.
pub type PairKey = (Text, Text)

// The circus's approval is of a particular school, so it lapses if the class's school changes.
pub data Pairing {
  proposer_id: Text,
  proposer_email: Text,
  approved_school: School,
  is_accepted: Bool = false,  // by the town teacher
}

pub fn Pairing.is_agreed(self, class: Class) -> Bool {
  @is_accepted and @approved_school == class.school
}

// The id of the teacher on the other side from `side`.
pub fn Pairing.teacher_facing(self, side: Side, class: Class) -> Text {
  if side is :town { @proposer_id } else { class.teacher_id }
}

pub data PairingIndexes { pupil: store.Index<Text> }

pub PairingIndexes is store.Indexes<PairKey, Pairing> {
  fn add_keys(edit self, key: PairKey, _pairing: Pairing) { @pupil.add(key.1) }
}

// It has the class's name and teacher, since the class may have been removed.
pub data Closure { teacher_id: Text, class_name: Text, by: Side, on: Day, note: Note }

// A pairing's key, and then an id that has the day and the sender.
pub type LetterKey = (Text, Text, Text)

// `stop` is the one that it was sent to, as that was then. A letter to the school has none.
pub data Letter { sender: Side, mailed: Day, due: Day, stop: Stop?, is_received: Bool = false }
