// Emails that tell a teacher when the other one has acted, since a deadline won't wait for them to
// look. They never name a pupil, or a meeting's place.
import error
import logging
import smtp
import server/backend { Tx }
import server/jobs
import server/mail
import server/members { Member }
import ./access
import ./mail_settings { Mailer }
import ./news { MeetingNews, News, Notice }
import ./outbox
import ./roles { Role }
import ./state { database, Class, State }

pub fn tell(edit db: State, edit tx: Tx, user_id: Str, news: News, class: Class) {
  outbox.add(edit db, edit tx, notice_for(user_id, news, class), tx.now)
}

// Tells the other side from the user's, which at the circus is every teacher but the class's own.
pub fn tell_of_meeting(edit db: State, edit tx: Tx, news: MeetingNews, class: Class) {
  notice = notice_for(class.teacher_id, :meeting(news), class)
  match class.side_of(tx.user_id) {
    :circus => outbox.add(edit db, edit tx, notice, tx.now)
    :town => tell_the_circus(edit db, edit tx, class.teacher_id, notice)
  }
}

fn notice_for(user_id: Str, news: News, class: Class) -> Notice {
  Notice { user_id, news, class_name: class.name, teacher_id: class.teacher_id }
}

fn tell_the_circus(edit db: State, edit tx: Tx, teacher_id: Str, notice: Notice) {
  for member in tx.members.list().items {
    if access.speaks_for_circus(member, teacher_id) {
      outbox.add(edit db, edit tx, Notice { ..notice, user_id: member.id }, tx.now)
    }
  }
}

pub type Outcome = sent | may_not_hear | given_up

// Fails if it's worth another try. A role can change while a notice waits, so this looks at each.
pub fn try_to_send(mailer: Mailer, site_url: Href, key: Str, notice: Notice) -> Outcome {
  member = database.members().get(notice.user_id) else return :may_not_hear
  teacher_id = notice.teacher_id else return :may_not_hear
  if not access.may_hear_of_class(member, teacher_id) { return :may_not_hear }
  send(mailer, site_url, key, member, notice)
}

pub fn give_up(reason: error.Error) -> Outcome {
  logging.error("gave up on an email about a class: {reason}")
  :given_up
}

// If a notice was for someone who has left the circus, those who are still there get it.
pub fn pass_on(edit db: State, edit tx: Tx, notice: Notice) {
  teacher_id = notice.teacher_id else return
  if notice.user_id == teacher_id { return }

  // They each have their own notice of a meeting already.
  if notice.news is not :meeting(_) { tell_the_circus(edit db, edit tx, teacher_id, notice) }
}

fn send(mailer: Mailer, site_url: Href, key: Str, member: Member, notice: Notice) -> Outcome {
  // News of a class only goes to its own teacher or to the circus, and never to a disabled account.
  proved require not member.disabled
  proved require notice.teacher_id is some(teacher_id)
    and (member.id == teacher_id or member.role >= Role.circus_teacher.rank())

  address = smtp.Address.parse_international(member.name)
    else return give_up(error.other("an account's name isn't an email address"))
  message = smtp.Mail {
    sender: smtp.Mailbox { name: "Pen Pals Down the Road", address: mailer.sender },
    to: [smtp.Mailbox { name: "", address }],
    subject: notice.news.subject(),
    text: notice.text(site_url),
  }

  with mail.Transport = mailer.relay {
    verdict = mail.try_send(key, message)
    if verdict is :give_up(refusal, _) { return give_up(refusal) }
    jobs.require_sent(verdict)
  }

  :sent
}
