// Hands the outbox's notices to the mail relay.
import error
import logging
import smtp
import server/backend { Tx }
import server/jobs { Queue }
import server/mail
import server/members { Member }
import ./access
import ./mail_settings { Mailer }
import ./news { Notice }
import ./notices
import ./outbox { Lines }
import ./roles { Role }
import ./state { database, State }

const longest_wait = 72h

type Outcome = sent | may_not_hear | given_up

// Sends notices until the server stops. `account_mail.send_links` logs what's wrong with the
// settings.
pub fn send_all() {
  (mailer, site_url) = (mail_settings.mailer(), mail_settings.site_url()) catch _ { return }

  // It's notices that are given up, since a line would be stuck without its job.
  options = jobs.Options { give_up: :not_ever }
  Lines {}.run(
    database,
    :one_peer,
    job => try_first(mailer, site_url, job.value),
    move_up,
    options: options,
  )
}

// If this fails, it's called again later.
fn try_first(mailer: Mailer, site_url: Href, user_id: Str) -> Outcome {
  (id, queued) = outbox.first_for(database.state(), user_id) else panic("an empty line has no job")
  try_to_send(mailer, site_url, id, queued.notice) catch failure {
    if Clock.now() - queued.since < longest_wait { fail failure }
    give_up(failure)
  }
}

fn move_up(edit db: State, edit tx: Tx, user_id: Text, outcome: Outcome) {
  notice = outbox.remove_first(edit db, edit tx, user_id)
  if outcome is :may_not_hear { notices.pass_on(edit db, edit tx, notice) }
}

// Fails if it's worth another try. A role can change while a notice waits, so this looks at each.
fn try_to_send(mailer: Mailer, site_url: Href, key: Str, notice: Notice) -> Outcome {
  member = database.members().get(notice.user_id) else return :may_not_hear
  teacher_id = notice.teacher_id else return :may_not_hear
  if not access.may_hear_of_class(member, teacher_id) { return :may_not_hear }
  send(mailer, site_url, key, member, notice)
}

fn send(mailer: Mailer, site_url: Href, key: Str, member: Member, notice: Notice) -> Outcome {
  // News of a class only goes to its own teacher or to the circus, and never to a disabled account.
  proved require not member.disabled
  proved require notice.teacher_id is some(teacher_id)
    and (member.id == teacher_id or member.role >= Role.circus_teacher.rank())

  address = smtp.Address.parse_international(member.name)
    else return give_up(error.other("an account's name isn't an email address"))
  message = smtp.Mail {
    sender: smtp.Mailbox { name: "Pen Pals Down the Road", address: mailer.sender },
    to: [smtp.Mailbox { name: "", address }],
    subject: notice.news.subject(),
    text: notice.text(site_url),
  }

  with mail.Transport = mailer.relay {
    verdict = mail.try_send(key, message)
    if verdict is :give_up(refusal, _) { return give_up(refusal) }
    jobs.require_sent(verdict)
  }

  :sent
}

fn give_up(reason: error.Error) -> Outcome {
  logging.error("gave up on an email about a class: {reason}")
  :given_up
}
