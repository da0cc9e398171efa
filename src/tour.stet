// The tour: its stops, and how long the post takes.
import calls { Edit, Seen }
import tzdata
import server/backend { Now, Staff, Tx, User }
import ../share/days { Day, TypedDate, date_of }
import ./access
import ./bookings { ListedBooking }
import ./calling_off
import ./lapses
import ./news { Stay }
import ./notices
import ./post { CircusName, DayCount, Post, SpareDays }
import ./roles { Role }
import ./route { Stop, StopAddress, Town }
import ./state { PairKey, State }

// What every teacher may know about a stop.
pub data Visit { key id: Text, town: Town, arrives: Day, leaves: Day }

pub fn Visit.new(stop: Stop) -> Visit {
  Visit { id: stop.id, town: stop.town, arrives: stop.arrives, leaves: stop.leaves }
}

pub data StopForm { town: Town, arrives: TypedDate, leaves: TypedDate, address: StopAddress }

fn StopForm.new(stop: Stop) -> StopForm {
  StopForm {
    town: stop.town,
    arrives: date_of(stop.arrives),
    leaves: date_of(stop.leaves),
    address: stop.address,
  }
}

pub data PostForm {
  circus_name: CircusName,
  mailing_days: DayCount,
  spare_days: SpareDays,
  writing_days: DayCount,
  zone: Text?,  // The page's picker needs an optional, but none is refused.
}

fn PostForm.new(saved: Post) -> PostForm {
  Post { circus_name, mailing_days, spare_days, writing_days, zone } = saved
  PostForm { circus_name, mailing_days, spare_days, writing_days, zone }
}

// Only the circus is sent `details` and `bookings`, or told which stop `gets_todays_mail`, or
// whether its town `is_accepted` by any class.
pub data ListedStop {
  visit: Visit,
  details: StopForm?,
  gets_todays_mail: Bool,
  is_accepted: Bool,
  bookings: List<ListedBooking>,
}

pub data Tour { today: Day, post: PostForm, stops: List<ListedStop> }

export query get(user: User, now: Now, db: State) -> Tour {
  claim if succeeds and user.role < Role.circus_teacher.rank() {
    every stop in result.stops {
      stop.details is none
        and not stop.gets_todays_mail
        and not stop.is_accepted
        and stop.bookings.is_empty()
    }
  }

  today = db.post.today(now)
  is_circus = access.is_circus(user)
  mail_stop = db.delivery_for(today).stop
  stops = db.route.stops.map(stop => ListedStop {
    visit: Visit(stop),
    details: if is_circus { StopForm(stop) } else { none },
    gets_todays_mail: is_circus and mail_stop?.id == stop.id,
    is_accepted: is_circus and is_town_accepted(db, stop),
    bookings: if is_circus { bookings_at(db, stop.id) } else { [] },
  })

  Tour { today, post: PostForm(db.post), stops }
}

fn classes_at(db: State, stop_id: Str) -> List<Text> {
  db.classes.all_with_key(it => it.stop, stop_id).keys()
}

fn is_town_accepted(db: State, stop: Stop) -> Bool {
  classes_at(db, stop.id).any(class_id => {
    db.pairings.all()
      .under(class_id)
      .values()
      .any(pairing => pairing.acceptance.terms()?.town == stop.town)
  })
}

fn bookings_at(db: State, stop_id: Str) -> List<ListedBooking> {
  bookings.of_classes(db.classes, db.bookings, classes_at(db, stop_id))
}

export mutation add_stop(_: Staff, edit db: State, edit tx: Tx, details: StopForm) -> Text {
  if details.leaves.day_number() < db.post.today(tx.now) {
    fail calls.invalid("That day has already passed.", field: "leaves")
  }

  id = tx.new_id()
  save_stop(edit db, edit tx, id, details)
  id
}

// `seen` is the bookings that the form went by when it said which would be called off.
export mutation update_stop(
  staff: Staff,
  edit db: State,
  edit tx: Tx,
  id: Text,
  seen: Seen<List<ListedBooking>>,
  change: Edit<StopForm>,
) -> StopForm {
  saved = saved_stop(db, id)
  details = change.over(StopForm(saved))
  seen.check_unchanged(
    bookings_at(db, id),
    message: "This stop's bookings have changed. Please check whether any would be called off.",
  )

  if details.town != saved.town {
    lapses.ask_to_accept_again(edit db, edit tx, staff, pairings_at(db, id))
  }

  announce_new_dates(edit db, edit tx, saved, details)
  save_stop(edit db, edit tx, id, details)
  details
}

fn pairings_at(db: State, stop_id: Str) -> List<PairKey> {
  classes_at(db, stop_id).flat_map(class_id => db.pairings.keys_in(:under(class_id)))
}

// Tells the teacher of each class there that has a pairing or a proposal, once.
fn announce_new_dates(edit db: State, edit tx: Tx, saved: Stop, details: StopForm) {
  was = Stay { arrives: saved.arrives, leaves: saved.leaves }
  now = Stay { arrives: details.arrives.day_number(), leaves: details.leaves.day_number() }
  if now == was or max(was.leaves, now.leaves) < db.post.today(tx.now) { return }
  for (class_id, class) in db.classes.all_with_key(it => it.stop, saved.id).to_list() {
    if db.pairings.count_under(class_id) > 0 {
      notices.tell(edit db, edit tx, class.teacher_id, :visit_moved(was, now), class)
    }
  }
}

export mutation remove_stop(_: Staff, edit db: State, seen: Seen<Visit>) {
  id = seen.value.id
  seen.check_unchanged(Visit(saved_stop(db, id)))
  if db.classes.count_by(it => it.stop, id) > 0 {
    fail calls.invalid(
      "Classes are offered in that town. Take those off the list first, under Classes."
    )
  }

  db.route = db.route.without_stop(id)
}

pub fn saved_stop(db: State, id: Str) -> Stop {
  db.route.find(id) else fail calls.not_found("That stop is no longer on the tour.")
}

fn save_stop(edit db: State, edit tx: Tx, id: Str, details: StopForm) {
  (arrives, leaves) = (details.arrives.day_number(), details.leaves.day_number())
  if leaves < arrives {
    fail calls.invalid("The circus can't leave before it arrives.", field: "leaves")
  }

  // A mistyped year would otherwise send every letter here.
  if leaves - arrives > 366 {
    fail calls.invalid("That's a stay of over a year. Check the dates.", field: "leaves")
  }

  stop = Stop { id, town: details.town, arrives, leaves, address: details.address }
  if db.route.clash_with(stop) is some(other) {
    fail calls.invalid("Those dates overlap with the stop in {other.town}.")
  }

  db.route = db.route.with_stop(stop)
  calling_off.after_saving(edit db, edit tx, stop)
}

export query zones(_: Staff) -> List<Text> { tzdata.names() }

export mutation set_post(_: Staff, edit db: State, change: Edit<PostForm>) -> PostForm {
  // No pairing, meeting or mailed letter is touched.
  claim identical(db, State { ..old db, post: db.post })

  PostForm { circus_name, mailing_days, spare_days, writing_days, zone } =
    change.over(PostForm(db.post))
  known_zone = tzdata.names().first_where(name => name == zone)
    else fail calls.invalid("Choose a time zone from the list.")
  db.post = Post { circus_name, mailing_days, spare_days, writing_days, zone: known_zone }
  PostForm(db.post)
}
