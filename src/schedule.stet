// The lists of meetings: the offers that wait for a teacher's answer, and the circus's schedule.
import server/backend { Now, Staff, User }
import server/store
import ../share/days { Day }
import ./access
import ./meetings { ListedMeeting, is_true_to }
import ./state { Class, MeetingOffer, State }

pub data OffersToAnswer { today: Day, listed: List<ListedMeeting> }

// Gives the soonest first. An offer whose day has passed no longer waits for anything.
export query waiting(user: User, now: Now, db: State) -> OffersToAnswer {
  claim if succeeds {
    every meeting in result.listed {
      access.may_see_class(db, user, meeting.class.id) and is_true_to(db, meeting)
    }
  }

  today = db.post.today(now)
  classes = with_offers_to_answer(access.classes(db, user), db.offers, user, today)
  OffersToAnswer {
    today,
    listed: classes.map(((id, class)) => ListedMeeting(db, user, id, class, today)),
  }
}

// This isn't given the pupils, so privacy.stet's proof needn't look inside its loops.
fn with_offers_to_answer(
  classes: Map<Text, Class>,
  offers: store.Table<Text, MeetingOffer>,
  user: User,
  today: Day,
) -> List<(Text, Class)> {
  claim every (id, class) in result { classes.get(id) == class }

  var found = List<(Text, Class)>()
  for id, class in classes {
    invariant every (earlier, it) in found { classes.get(earlier) == it }

    open = offers.get(id) else continue
    if open.by != class.side_of(user.id) and today <= open.plan.slot.day {
      found.push((copy id, copy class))
    }
  }

  found.sort_by(((id, _)) => offers.get(id)?.plan.slot.start() else panic("it has an offer"))
  found
}

pub data Schedule { today: Day, booked: List<ListedMeeting>, to_arrange: List<ListedMeeting> }

export query get(staff: Staff, now: Now, db: State) -> Schedule {
  claim if succeeds {
    (every meeting in result.booked { is_true_to(db, meeting) })
      and every meeting in result.to_arrange { is_true_to(db, meeting) }
  }

  (user, today) = (User.of_staff(staff), db.post.today(now))
  var listed = List<ListedMeeting>()
  for id, class in access.classes(db, user) {
    invariant every meeting in listed { is_true_to(db, meeting) }

    if today <= db.stop_of(class).leaves { listed.push(ListedMeeting(db, user, id, class, today)) }
  }

  Schedule { today, booked: booked_from(listed, today), to_arrange: still_to_arrange(listed) }
}

// Gives them in order of day and time.
fn booked_from(listed: [ListedMeeting], today: Day) -> List<ListedMeeting> {
  claim every meeting in result {
    any it in listed { identical(it, meeting) }
  }

  var booked = listed.filter(meeting => meeting.booked is some(plan) and today <= plan.slot.day)
  booked.sort_by(meeting => meeting.booked?.slot.start() else panic("it's booked"))
  booked
}

// Gives the soonest first.
fn still_to_arrange(listed: [ListedMeeting]) -> List<ListedMeeting> {
  claim every meeting in result {
    any it in listed { identical(it, meeting) }
  }

  listed
    .filter(meeting => meeting.booked is none and not meeting.pupils.is_empty())
    .sorted_by(meeting => meeting.class.visit.arrives)
}
