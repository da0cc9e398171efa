// Emails that tell a teacher when the other one has acted, since a deadline won't wait for them to
// look. They never name a pupil, or a meeting's place.
import error
import json { Json }
import logging
import smtp
import zone
import server/backend { Tx }
import server/jobs
import server/mail
import server/members { Member }
import ../share/days { Day, date_of }
import ../share/slots { Slot }
import ./access
import ./mail_settings { Mailer }
import ./outbox
import ./roles { Role }
import ./state { database, Class, State }

pub table News   | subject: Str                             | sentence: Str {
  proposed       | "A pen pal is waiting for your answer"   | "The circus teacher has proposed a pen pal. Please accept or decline soon, while there's time to write."
  approved       | "A pairing has been approved"            | "The other teacher has approved a pairing."
  school_changed | "A school's address needs your approval" | "The class's name, or its school's name or address, has changed. Letters wait until you approve it."
  terms_changed  | "A pen pal needs accepting again"        | "A pen pal's nickname, or the town where you'll meet, has changed. Letters wait until you accept again."
  closed         | "A pairing has been closed"              | "The other teacher has closed a pairing, so please send it no more letters."
  class_removed  | "Your class was taken off the list"      | "The circus teacher has taken this class off the list of pen pals."
  offered        | "A meeting is waiting for your answer"   | "The other teacher has offered a meeting. Please confirm it, or offer another."
  booked         | "A meeting is booked"                    | "The other teacher has confirmed the offer, so the meeting is booked."
  offer_dropped  | "An offer to meet was dropped"           | "The other teacher has dropped the offer to meet."
  cancelled      | "A meeting was cancelled"                | "The other teacher has cancelled the booking."
  called_off     | "A meeting was called off"               | "This is called off, because the stop's dates have changed or the class has no pen pal left."
  visit_moved    | "The circus's visit has moved"           | "The circus has changed its dates in your town. Please look at your deadlines, since they follow its dates."
}

pub News is Json

pub data Stay { arrives: Day, leaves: Day }
pub Stay is Json

// `teacher_id` is the class's teacher. The first release's notices don't say who that is, and are
// dropped.
pub data Notice {
  user_id: Text,
  news: News,
  class_name: Text,
  teacher_id: Text? = none,
  booking: Slot? = none,
  offer: Slot? = none,
  old_stay: Stay? = none,
  new_stay: Stay? = none,
}

pub Notice is Json { is_saved = true }

// It takes no text, so a pupil's name can't be passed to it.
pub fn tell(edit db: State, edit tx: Tx, user_id: Str, news: News, class: Class) {
  notice = Notice { user_id, news, class_name: class.name, teacher_id: class.teacher_id }
  outbox.add(edit db, edit tx, notice, tx.now)
}

pub fn tell_of_move(edit db: State, edit tx: Tx, class: Class, old_stay: Stay, new_stay: Stay) {
  (teacher_id, class_name) = (class.teacher_id, class.name)
  notice = Notice {
    user_id: teacher_id,
    news: :visit_moved,
    class_name,
    teacher_id,
    old_stay,
    new_stay,
  }

  outbox.add(edit db, edit tx, notice, tx.now)
}

// Tells the other side from the user's, which at the circus is every teacher but the class's own.
// It takes no place, since that can name a pupil.
pub fn tell_of_meeting(
  edit db: State,
  edit tx: Tx,
  news: News,
  class: Class,
  booking: Slot? = none,
  offer: Slot? = none,
) {
  teacher_id = class.teacher_id
  notice = Notice { user_id: teacher_id, news, class_name: class.name, teacher_id, booking, offer }
  match class.side_of(tx.user_id) {
    :circus => outbox.add(edit db, edit tx, notice, tx.now)
    :town => tell_the_circus(edit db, edit tx, teacher_id, notice)
  }
}

fn tell_the_circus(edit db: State, edit tx: Tx, teacher_id: Str, notice: Notice) {
  for member in tx.members.list().items {
    if access.speaks_for_circus(member, teacher_id) {
      outbox.add(edit db, edit tx, Notice { ..notice, user_id: member.id }, tx.now)
    }
  }
}

pub type Outcome = sent | may_not_hear | given_up

// Fails if it's worth another try. A role can change while a notice waits, so this looks at each.
pub fn try_to_send(mailer: Mailer, site_url: Href, key: Str, notice: Notice) -> Outcome {
  member = database.members().get(notice.user_id) else return :may_not_hear
  teacher_id = notice.teacher_id else return :may_not_hear
  if not access.may_hear_of_class(member, teacher_id) { return :may_not_hear }
  send(mailer, site_url, key, member, notice)
}

pub fn give_up(reason: error.Error) -> Outcome {
  logging.error("gave up on an email about a class: {reason}")
  :given_up
}

// If a notice was for someone who has left the circus, those who are still there get it.
pub fn pass_on(edit db: State, edit tx: Tx, notice: Notice) {
  teacher_id = notice.teacher_id else return
  if notice.user_id == teacher_id { return }

  // They each have their own notice of a meeting already.
  if notice.booking is none and notice.offer is none {
    tell_the_circus(edit db, edit tx, teacher_id, notice)
  }
}

fn send(mailer: Mailer, site_url: Href, key: Str, member: Member, notice: Notice) -> Outcome {
  // News of a class only goes to its own teacher or to the circus, and never to a disabled account.
  proved require not member.disabled
  proved require notice.teacher_id is some(teacher_id)
    and (member.id == teacher_id or member.role >= Role.circus_teacher.rank())

  Notice { news, class_name, .. } = notice
  times = line_for("The booking", notice.booking)
    + line_for("The offer", notice.offer)
    + dates_line("The old dates", notice.old_stay)
    + dates_line("The new dates", notice.new_stay)
  address = smtp.Address.parse_international(member.name)
    else return give_up(error.other("an account's name isn't an email address"))
  message = smtp.Mail {
    sender: smtp.Mailbox { name: "Pen Pals Down the Road", address: mailer.sender },
    to: [smtp.Mailbox { name: "", address }],
    subject: news.subject,
    text: "About {class_name}\n\n{news.sentence}\n{times}\n{site_url}\n",
  }

  with mail.Transport = mailer.relay {
    verdict = mail.try_send(key, message)
    if verdict is :give_up(refusal, _) { return give_up(refusal) }
    jobs.require_sent(verdict)
  }

  :sent
}

fn line_for(label: Str, slot: Slot?) -> Text {
  when = slot else return ""
  "{label}: {zone.format("%A, %B %-d, %Y", date_of(when.day).start_of_day())}, {when.times()}\n"
}

fn dates_line(label: Str, stay: Stay?) -> Text {
  Stay { arrives, leaves } = stay else return ""
  "{label}: {in_full(arrives)} to {in_full(leaves)}\n"
}

fn in_full(day: Day) -> Text { zone.format("%B %-d, %Y", date_of(day).start_of_day()) }
