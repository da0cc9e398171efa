// The rows that the server saves.
part of state

// A form shows the message that follows each `where`.
pub type UserName = Text
  where not it.is_blank() and it.char_count() <= 100, "Enter a name of up to 100 characters."

pub type Nickname = Text
  where not it.is_blank() and it.char_count() <= 30, "Enter a nickname of up to 30 characters."

pub type Age = Int where 4 <= it <= 19, "Enter an age from 4 to 19."

// This is all that's ever saved about a child.
pub data Pupil { nickname: Nickname, age: Age }

// The owner of every pupil's row.
pub const circus = "circus"

pub type ClassName = Text
  where not it.is_blank() and it.char_count() <= 60, "Enter a name of up to 60 characters."

pub type SchoolName = Text
  where not it.is_blank() and it.char_count() <= 100, "Enter a name of up to 100 characters."

pub type SchoolAddress = Text
  where not it.is_blank() and it.char_count() <= 300, "Enter an address of up to 300 characters."

pub type Places = Int where 1 <= it <= 30, "Enter a number from 1 to 30."
pub type Note = Text where it.char_count() <= 300, "Keep it to 300 characters."

pub const max_holidays = 20

pub data School { name: SchoolName, address: SchoolAddress }

// How many times something happened on the last day that it did.
pub data Tally { on: Day = 0, count: Int = 0 }

pub fn Tally.count_on(self, day: Day) -> Int {
  if @on == day { @count } else { 0 }
}

pub data Class {
  teacher_id: Text,
  email: Text,  // the teacher's, so that the circus can check who they are
  stop_id: Text,
  name: ClassName,
  school: School,
  youngest: Age,
  oldest: Age,
  places: Places,
  holidays: List<Holiday>,
  about: Note,
  lapses: Tally = Tally {},       // the edits that have undone the circus's approval
  offers_made: Tally = Tally {},  // the meetings that its teacher has offered
} where youngest <= oldest and holidays.size <= max_holidays

pub Class is Bytes { removed = ["renamed_from"] }

// Every line of a pupil's envelope.
pub data Addressee { class_name: ClassName, school: School }

pub fn Class.addressee(self) -> Addressee { Addressee { class_name: @name, school: @school } }

pub fn Class.takes_age(self, age: Int) -> Bool { @youngest <= age <= @oldest }

pub data ClassIndexes { teacher: store.Index<Text>, stop: store.Index<Text> }

pub ClassIndexes is store.Indexes<Text, Class> {
  fn add_keys(edit self, _id: Text, class: Class) {
    @teacher.add(class.teacher_id)
    @stop.add(class.stop_id)
  }
}

pub type Side = circus | town

// A class's own teacher is always on the town's side, even if they later join the circus. So nobody
// can approve for both.
pub fn Class.side_of(self, user_id: Str) -> Side {
  if @teacher_id == user_id { :town } else { :circus }
}

// A class's id and a pupil's.
pub type PairKey = (Text, Text)

// What a town teacher accepts: whom the class writes to, and where they'll meet.
pub data Terms { nickname: Nickname, town: Town }

// The circus's approval is of a particular envelope, and lapses while the class's is different.
pub type Approval =
  | given(Addressee)
  | unnamed(School)  // The first release didn't record the class's name, so this has lapsed.

pub fn Approval.class_name(self) -> ClassName? {
  if self is :given(addressee) { addressee.class_name } else { none }
}

pub fn Approval.school(self) -> read School {
  match self {
    :given(addressee) => addressee.school
    :unnamed(school) => school
  }
}

// The town teacher's acceptance is of particular terms, and lapses while they're different.
pub type Acceptance =
  | awaited
  | given(Terms)
  | unrecorded  // Earlier releases didn't record the terms, so this has lapsed.

pub fn Acceptance.terms(self) -> read Terms? {
  if self is :given(terms) { terms } else { none }
}

pub data Pairing { proposer_id: Text, approval: Approval, acceptance: Acceptance }

pub Pairing is Bytes {
  version = 2
  fn upgrade(take old: PairingV1) -> Pairing { old.upgraded() }
}

pub fn Pairing.has_circus_approval(self, class: Class) -> Bool {
  @approval is :given(to) and to.class_name == class.name and to.school == class.school
}

pub fn Pairing.has_acceptance(self, terms: Terms) -> Bool { @acceptance.terms() == terms }

// Whether the town teacher has accepted it, even if that has lapsed since.
pub fn Pairing.was_accepted(self) -> Bool { @acceptance is not :awaited }

pub fn Pairing.is_agreed(self, class: Class, terms: Terms) -> Bool {
  // The rules and the mutations both call this, so only this claim would notice a mistake in it.
  claim result
    == (@acceptance is :given(accepted)
      and accepted.nickname == terms.nickname
      and accepted.town == terms.town
      and @approval is :given(approved)
      and approved.class_name == class.name
      and approved.school.name == class.school.name
      and approved.school.address == class.school.address)

  @has_acceptance(terms) and @has_circus_approval(class)
}

// The id of the teacher on the other side from `side`.
pub fn Pairing.teacher_facing(self, side: Side, class: Class) -> Text {
  if side is :town { @proposer_id } else { class.teacher_id }
}

pub data PairingIndexes { pupil: store.Index<Text> }

pub PairingIndexes is store.Indexes<PairKey, Pairing> {
  fn add_keys(edit self, key: PairKey, _pairing: Pairing) { @pupil.add(key.1) }
}

// It has the class's name and teacher, since the class may have been removed.
pub data Closure { teacher_id: Text, class_name: Text, by: Side, on: Day, note: Note }

// A pairing's key, and then an id that has the day and the sender.
pub type LetterKey = (Text, Text, Text)

// `stop` is the one that it was sent to, as that was then. A letter to the school has none.
pub data Letter { sender: Side, mailed: Day, due: Day, stop: Stop?, is_received: Bool = false }

pub type Place = Text
  where not unicode.trim(it).is_empty() and it.char_count() <= 100,
    "Enter a place of up to 100 characters."

// What both sides agree to. It has no pupils, since those are whoever is agreed at the time.
pub data Plan { slot: Slot, place: Place }

// A plan that waits for the other side to confirm it.
pub data MeetingOffer { plan: Plan, by: Side }

// A plan that one side offered and the other confirmed.
pub data Booking { plan: Plan }

pub data BookingIndexes { day: store.Index<Day> }

pub BookingIndexes is store.Indexes<Text, Booking> {
  fn add_keys(edit self, _class_id: Text, booking: Booking) { @day.add(booking.plan.slot.day) }
}

// A notice in the outbox. It's given up if it has waited too long.
pub data QueuedNotice { notice: Notice, since: Moment }
