// What the server saves, and the rules that every change has to follow. Rows are held in memory,
// and each change is synced to a log on disk before the reply is sent.
import server/members
import server/private_rows { Private }
import server/saved_state
import server/store
import ../share/days { Day }
import ./post { Post }
import ./roles { Role }
import ./route { Route, Stop }
import ./timing { Deadlines, Holiday }

// A form shows the message that follows each `where`.
pub type UserName = Text
  where not it.is_blank() and it.char_count() <= 100, "Enter a name of up to 100 characters."

pub type Nickname = Text
  where not it.is_blank() and it.char_count() <= 30, "Enter a nickname of up to 30 characters."

pub type Age = Int where 4 <= it <= 19, "Enter an age from 4 to 19."

// This is all that's ever saved about a child.
pub data Pupil { nickname: Nickname, age: Age }

// The owner of every pupil's row.
pub const circus = "circus"

pub type ClassName = Text
  where not it.is_blank() and it.char_count() <= 60, "Enter a name of up to 60 characters."

pub type SchoolName = Text
  where not it.is_blank() and it.char_count() <= 100, "Enter a name of up to 100 characters."

pub type SchoolAddress = Text
  where not it.is_blank() and it.char_count() <= 300, "Enter an address of up to 300 characters."

pub type Places = Int where 1 <= it <= 30, "Enter a number from 1 to 30."
pub type Note = Text where it.char_count() <= 300, "Keep it to 300 characters."

pub const max_holidays = 20

pub data School { name: SchoolName, address: SchoolAddress }

pub data Class {
  teacher_id: Text,
  email: Text,  // the teacher's, so that the circus can check who they are
  stop_id: Text,
  name: ClassName,
  school: School,
  youngest: Age,
  oldest: Age,
  places: Places,
  holidays: List<Holiday>,
  about: Note,
} where youngest <= oldest and holidays.size <= max_holidays

pub fn Class.takes_age(self, age: Int) -> Bool { @youngest <= age <= @oldest }

pub data ClassIndexes { teacher: store.Index<Text>, stop: store.Index<Text> }

pub ClassIndexes is store.Indexes<Text, Class> {
  fn add_keys(edit self, _id: Text, class: Class) {
    @teacher.add(class.teacher_id)
    @stop.add(class.stop_id)
  }
}

pub type Side = circus | town

// A class's own teacher is always on the town's side, even if they later join the circus. So nobody
// can approve for both.
pub fn Class.side_of(self, user_id: Str) -> Side {
  if @teacher_id == user_id { :town } else { :circus }
}

// A class's id and a pupil's.
pub type PairKey = (Text, Text)

// The circus's approval is of a particular school, so it lapses if the class's school changes.
pub data Pairing {
  proposer_id: Text,
  proposer_email: Text,
  approved_school: School,
  is_accepted: Bool = false,  // by the town teacher
}

pub fn Pairing.is_agreed(self, class: Class) -> Bool {
  @is_accepted and @approved_school == class.school
}

// The id of the teacher on the other side from `side`.
pub fn Pairing.teacher_facing(self, side: Side, class: Class) -> Text {
  if side is :town { @proposer_id } else { class.teacher_id }
}

pub data PairingIndexes { pupil: store.Index<Text> }

pub PairingIndexes is store.Indexes<PairKey, Pairing> {
  fn add_keys(edit self, key: PairKey, _pairing: Pairing) { @pupil.add(key.1) }
}

// It has the class's name and teacher, since the class may have been removed.
pub data Closure { teacher_id: Text, class_name: Text, by: Side, on: Day, note: Note }

// A pairing's key, and then an id that has the day and the sender.
pub type LetterKey = (Text, Text, Text)

// `stop` is the one that it was sent to, as that was then. A letter to the school has none.
pub data Letter { sender: Side, mailed: Day, due: Day, stop: Stop?, is_received: Bool = false }

pub type State {
  pub names: store.Table<Text, UserName> = store.Table(),  // by user id
  pub pupils: store.Table<Text, Private<Pupil>> = store.Table(),
  pub classes: store.Table<Text, Class, store.InMemory, ClassIndexes> = store.Table(),
  pub pairings: store.Table<PairKey, Pairing, store.InMemory, PairingIndexes> = store.Table(),
  pub closures: store.Table<PairKey, Closure> = store.Table(),
  pub letters: store.Table<LetterKey, Letter> = store.Table(),
  pub route: Route = Route {},
  pub post: Post = Post {},
}

pub State is store.Tables

pub fn State.stop_of(self, class: Class) -> Stop {
  @route.find(class.stop_id) else panic("a class's stop is on the tour")
}

pub fn State.deadlines_for(self, class: Class) -> Deadlines? {
  timing.deadlines(@route, @post, class.holidays, @stop_of(class).arrives)
}

pub type Obstacle = age | time

// Returns why a pupil of this age can't start writing to the class today, or none if they can.
pub fn State.obstacle(self, class: Class, age: Int, today: Day) -> Obstacle? {
  if not class.takes_age(age) { return :age }
  if @has_time(class, today) { none } else { :time }
}

pub fn State.has_time(self, class: Class, today: Day) -> Bool {
  @deadlines_for(class) is some(by) and today <= by.mail_letter
}

pub const database = saved_state.Database<State>.new()

// Users sign in with an email address that they've shown is theirs. Their session is in a cookie.
pub const store_options: saved_state.Options = saved_state.Options {
  members: members.Options {
    token_transport: :cookie,
    names: :confirmed_emails,
    top_role: Role.admin.rank(),  // so that an admin who leaves can be removed by another
  },
}

pub State is saved_state.Stored {
  keeps_members = true
  keeps_jobs = true
  staff_role = Role.circus_teacher.rank()  // The lowest rank for an export that takes `Staff`.

  // This runs after every change. If a rule is broken, nothing is saved.
  fn rules(before: State, after: State, edit tx: saved_state.Tx) {
    State { names, pupils, classes, pairings, closures: _, letters, route, post } = after
    is_circus = tx.role >= Role.circus_teacher.rank()

    only_own_name = names.all_changes(before.names, (member_id, _, _) => member_id == tx.user_id)
    tx.guard_rule("only the circus can set someone else's name", only_own_name or is_circus)

    kept_pupils = tx.keeps_rule(
      "only the circus changes its pupils",
      is_circus or pupils.all_changes(before.pupils, (_, _, _) => false),
    )
    proved require kept_pupils

    is_same_tour = route == before.route and post == before.post
    kept_tour = tx.keeps_rule("only the circus changes its tour", is_circus or is_same_tour)
    proved require kept_tour

    only_own_classes = classes.all_changes(before.classes, (_, old_class, new_class) => {
      (old_class is none
          or old_class?.teacher_id == tx.user_id
          or (is_circus and new_class is none))
        and (new_class is none or new_class?.teacher_id == tx.user_id)
    })

    kept_classes = tx.keeps_rule(
      "only its teacher changes a class, though the circus may remove it",
      only_own_classes,
    )
    proved require kept_classes

    circus_approves = pairings.all_changes(before.pairings, ((class_id, _), was, now) => {
      school = now?.approved_school else return true
      class = classes.get(class_id) else return false
      was?.approved_school == school
        or (is_circus and class.teacher_id != tx.user_id and class.school == school)
    })

    kept_circus_approves =
      tx.keeps_rule("only a circus teacher approves for the circus", circus_approves)
    proved require kept_circus_approves

    town_approves = pairings.all_changes(before.pairings, ((class_id, _), was, now) => {
      now?.is_accepted != true
        or was?.is_accepted == true
        or classes.get(class_id)?.teacher_id == tx.user_id
    })

    kept_town_approves = tx.keeps_rule("only a class's teacher accepts for it", town_approves)
    proved require kept_town_approves

    only_own_closings = pairings.all_changes(before.pairings, ((class_id, _), _, _) => {
      is_circus or before.classes.get(class_id)?.teacher_id == tx.user_id
    })

    kept_own_closings =
      tx.keeps_rule("only its teachers change or close a pairing", only_own_closings)
    proved require kept_own_closings

    is_good_match = pairings.all_changes(before.pairings, ((class_id, pupil_id), was, now) => {
      if now is none or was?.is_accepted == now?.is_accepted { return true }
      class = classes.get(class_id) else return false
      stored = pupils.get(pupil_id) else return false
      pupil = stored.read(private_rows.read_as(circus)) else return false
      before.obstacle(class, pupil.age, post.today(tx.now)) is none
    })

    kept_good_match =
      tx.keeps_rule("a pairing needs the right age, and time to write", is_good_match)
    proved require kept_good_match

    is_agreed_first = letters.all_changes(before.letters, ((class_id, pupil_id, _), was, now) => {
      if was is not none or now is none { return true }
      class = classes.get(class_id) else return false
      pairings.get((class_id, pupil_id)) is some(pairing) and pairing.is_agreed(class)
    })

    kept_agreed_first =
      tx.keeps_rule("no letter is mailed until both teachers approve", is_agreed_first)
    proved require kept_agreed_first

    is_directed = letters.all_new_values(
      before.letters,
      letter => (letter.sender, letter.due, letter.stop),
      ((sender, due, stop)) => {
        due == post.today(tx.now) + post.mailing_days
          and (sender is :circus or (stop is not none and stop == route.stop_for_letter(due)))
      },
    )

    kept_directed = tx.keeps_rule("a letter goes to the stop for the day it's due", is_directed)
    proved require kept_directed
  }

  // These are true of all the rows, and are also tested when a new release starts.
  fn invariants(before: State, after: State, edit checks: saved_state.Checks) {
    State { pupils, classes, pairings, route, .. } = after
    has_stop = classes.all_new_values(
      before.classes,
      class => class.stop_id,
      id => route.find(id) is not none,
    )
    stop_is_kept = before.route.stops.all(stop => {
      route.find(stop.id) is not none or classes.count_by(it => it.stop, stop.id) == 0
    })

    checks.guard_rule("a class's stop is on the tour", has_stop and stop_is_kept)

    within_places = pairings.all_changes(before.pairings, ((id, _), _, _) => after.has_room(id))
      and classes.all_changes(before.classes, (id, _, _) => after.has_room(id))
    checks.guard_rule("a class has no more pairings than places", within_places)

    has_pupil = pairings.all_changes(
      before.pairings,
      ((_, id), _, now) => now is none or pupils.has(id),
    )
      and pupils.all_changes(before.pupils, (id, _, now) => {
        now is not none or pairings.count_by(it => it.pupil, id) == 0
      })

    checks.guard_rule("a pairing's pupil is on the list", has_pupil)
  }
}

// A class that has been removed has no places.
fn State.has_room(self, class_id: Str) -> Bool {
  @pairings.count_under(class_id) <= (@classes.get(class_id)?.places else 0)
}
