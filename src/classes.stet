// The classes that town teachers offer as pen pals.
import calls { Edit, Seen }
import server/backend { Now, Tx, User }
import ../share/days { Day, TypedDate, date_of }
import ./access
import ./account
import ./bookings { ListedBooking }
import ./calling_off
import ./closing
import ./lapses
import ./notices
import ./state { Note, Age, Class, ClassName, Places, School, SchoolAddress, SchoolName, State }
import ./timing { Deadlines, Holiday }
import ./tour { Visit }

// Anyone can join, so this keeps one account from burying the real offers.
const max_classes_each = 20

pub data HolidayForm { key id: Int, first: TypedDate, last: TypedDate }

pub data ClassForm {
  name: ClassName,
  school: SchoolName,
  address: SchoolAddress,
  youngest: Age,
  oldest: Age,
  places: Places = 2,
  holidays: List<HolidayForm> = [],
  about: Note = "",
}

fn ClassForm.new(class: Class) -> ClassForm {
  ClassForm {
    name: class.name,
    school: class.school.name,
    address: class.school.address,
    youngest: class.youngest,
    oldest: class.oldest,
    places: class.places,
    holidays: class.holidays.map(holiday => {
      HolidayForm { id: holiday.id, first: date_of(holiday.first), last: date_of(holiday.last) }
    }),
    about: class.about,
  }
}

// A class as a teacher is shown it, which a decision about it is checked against.
pub data ShownClass { key id: Text, visit: Visit, details: ClassForm }

pub fn ShownClass.new(db: State, id: Str, class: Class) -> ShownClass {
  ShownClass { id, visit: Visit(db.stop_of(class)), details: ClassForm(class) }
}

pub data ListedClass {
  offer: ShownClass,  // This isn't a meeting's offer. It keeps the name that open tabs use.
  teacher: Text,
  email: Text,
  places_taken: Int,
  deadlines: Deadlines?,
  is_visit_in_holidays: Bool,
  is_mine: Bool,
}

pub fn ListedClass.new(db: State, user_id: Str, id: Str, class: Class) -> ListedClass {
  claim result.offer.id == id

  stop = db.stop_of(class)
  ListedClass {
    offer: ShownClass(db, id, class),
    teacher: account.name_of(db, class.teacher_id),
    email: class.email,
    places_taken: db.pairings.count_under(id),
    deadlines: db.deadlines_for(class),
    is_visit_in_holidays: timing.is_all_holiday(class.holidays, stop.arrives, stop.leaves),
    is_mine: class.teacher_id == user_id,
  }
}

pub data Classes { today: Day, listed: List<ListedClass> }

// Gives them in the order that the circus reaches them.
export query list(user: User, now: Now, db: State) -> Classes {
  claim if succeeds {
    every class in result.listed { access.may_see_class(db, user, class.offer.id) }
  }

  var listed = access.classes(db, user).map((id, class) => ListedClass(db, user.id, id, class))
  listed.sort_by(class => class.offer.visit.arrives)
  Classes { today: db.post.today(now), listed }
}

export query get(user: User, db: State, id: Text) -> ShownClass {
  claim if succeeds { db.classes.row(result.id)?.teacher_id == user.id }

  ShownClass(db, id, access.own_class(db, user, id))
}

export mutation offer(
  user: User,
  edit db: State,
  edit tx: Tx,
  details: ClassForm,
  stop_id: Text,
) -> Text {
  access.check_may_offer(user)
  if tour.saved_stop(db, stop_id).arrives <= db.post.today(tx.now) {
    fail calls.invalid("The circus has already reached that town.", field: "stop_id")
  }

  if db.classes.count_by(it => it.teacher, user.id) >= max_classes_each {
    fail calls.invalid("You've offered {max_classes_each} classes. Remove an old one first.")
  }

  id = tx.new_id()
  email = tx.members.get(user.id)?.name else fail calls.refusal(:signed_out)
  db.classes.insert(id, class_from(details, tx.user_id, email, stop_id))
  id
}

export mutation update(
  user: User,
  edit db: State,
  edit tx: Tx,
  id: Text,
  change: Edit<ClassForm>,
) -> ClassForm {
  saved = access.own_class(db, user, id)
  details = change.over(ClassForm(saved))
  if details.places < db.pairings.count_under(id) {
    fail calls.invalid("The class has more pairings than that. Close one first.", field: "places")
  }

  var changed = class_from(details, saved.teacher_id, saved.email, saved.stop_id)
  changed.lapses = saved.lapses
  changed.offers_made = saved.offers_made
  if changed.addressee() != saved.addressee() {
    changed.lapses = lapses.ask_to_approve_again(edit db, edit tx, id, saved)
  }

  db.classes.put(id, changed)
  details
}

export mutation remove(
  user: User,
  edit db: State,
  edit tx: Tx,
  seen: Seen<ShownClass>,
  named: List<ListedBooking> = [],
) {
  id = seen.value.id
  class = access.class(db, user, id)
  seen.check_unchanged(ShownClass(db, id, class))
  calling_off.check_named(db, user, tx.now, :class(id), named)
  closing.remove_class(edit db, edit tx, id)
  if class.side_of(user.id) is :circus {
    notices.tell(edit db, edit tx, class.teacher_id, :class_removed, class)
  }
}

fn class_from(details: ClassForm, teacher_id: Str, email: Str, stop_id: Str) -> Class {
  if details.oldest < details.youngest {
    fail calls.invalid("The oldest can't be younger than the youngest.", field: "oldest")
  }

  if details.holidays.size > state.max_holidays {
    fail calls.invalid("List up to {state.max_holidays} holidays: those before the visit matter.")
  }

  Class {
    teacher_id,
    email,
    stop_id,
    name: details.name,
    school: School { name: details.school, address: details.address },
    youngest: details.youngest,
    oldest: details.oldest,
    places: details.places,
    holidays: details.holidays.map(holiday => holiday_from(holiday)),
    about: details.about,
  }
}

fn holiday_from(typed: HolidayForm) -> Holiday {
  (first, last) = (typed.first.day_number(), typed.last.day_number())
  if last < first { fail calls.invalid("A holiday can't end before it begins.") }
  Holiday { id: typed.id, first, last }
}
