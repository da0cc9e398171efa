// The lists of meetings: the offers that wait for a teacher's answer, and the circus's schedule.
import server/backend { Now, Staff, User }
import ../share/days { Day }
import ./access
import ./meetings { ListedMeeting }
import ./state { State }

pub data Waiting { today: Day, listed: List<ListedMeeting> }

// Gives the soonest first. An offer whose day has passed no longer waits for anything.
export query waiting(user: User, now: Now, db: State) -> Waiting {
  today = db.post.today(now)
  unanswered = access.classes(db, user).filter((id, class) => {
    db.offers.get(id) is some(open)
      and open.by != class.side_of(user.id)
      and today <= open.plan.slot.day
  })

  listed = unanswered.map((id, class) => ListedMeeting(db, user, id, class, today))
  Waiting { today, listed: by_offered_time(listed) }
}

fn by_offered_time(take listed: List<ListedMeeting>) -> List<ListedMeeting> {
  listed.sort_by(meeting => {
    slot = meeting.offer?.plan.slot else panic("it has an offer")
    (slot.day, slot.starts)
  })

  listed
}

pub data Schedule { today: Day, booked: List<ListedMeeting>, to_arrange: List<ListedMeeting> }

export query get(staff: Staff, now: Now, db: State) -> Schedule {
  (user, today) = (User.of_staff(staff), db.post.today(now))
  ahead = access.classes(db, user).filter((_, class) => today <= db.stop_of(class).leaves)
  listed = ahead.map((id, class) => ListedMeeting(db, user, id, class, today))

  var booked = listed.filter(meeting => meeting.booked is some(plan) and today <= plan.slot.day)
  booked.sort_by(meeting => {
    slot = meeting.booked?.slot else panic("it's booked")
    (slot.day, slot.starts)
  })

  var to_arrange =
    listed.filter(meeting => meeting.booked is none and not meeting.pupils.is_empty())
  to_arrange.sort_by(meeting => meeting.class.visit.arrives)
  Schedule { today, booked, to_arrange }
}
