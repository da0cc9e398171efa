// Whom to tell when a teacher has acted, since a deadline won't wait for the other one to look.
import server/backend { Tx }
import ./access
import ./news { MeetingNews, News, Notice }
import ./outbox
import ./state { Class, State }

pub fn tell(edit db: State, edit tx: Tx, user_id: Str, news: News, class: Class) {
  outbox.add(edit db, edit tx, notice_for(user_id, news, class), tx.now)
}

// Tells the other side from the user's, which at the circus is every teacher but the class's own.
pub fn tell_of_meeting(edit db: State, edit tx: Tx, news: MeetingNews, class: Class) {
  notice = notice_for(class.teacher_id, :meeting(news), class)
  match class.side_of(tx.user_id) {
    :circus => outbox.add(edit db, edit tx, notice, tx.now)
    :town => tell_the_circus(edit db, edit tx, class.teacher_id, notice)
  }
}

fn notice_for(user_id: Str, news: News, class: Class) -> Notice {
  Notice { user_id, news, class_name: class.name, teacher_id: class.teacher_id }
}

fn tell_the_circus(edit db: State, edit tx: Tx, teacher_id: Str, notice: Notice) {
  for member in tx.members.list().items {
    if access.speaks_for_circus(member, teacher_id) {
      outbox.add(edit db, edit tx, Notice { ..notice, user_id: member.id }, tx.now)
    }
  }
}

// If a notice was for someone who has left the circus, those who are still there get it.
pub fn pass_on(edit db: State, edit tx: Tx, notice: Notice) {
  teacher_id = notice.teacher_id else return
  if notice.user_id == teacher_id { return }

  // They each have their own notice of a meeting already.
  if notice.news is not :meeting(_) { tell_the_circus(edit db, edit tx, teacher_id, notice) }
}
