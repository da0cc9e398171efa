// Emails that tell a teacher when the other one has acted, since a deadline won't wait for them to
// look. They never name a pupil.
import json { Json }
import smtp
import server/backend { Tx }
import server/jobs
import server/mail
import ./mail_settings { Mailer }
import ./state { database }

pub table News   | subject: Str                             | sentence: Str {
  proposed       | "A pen pal is waiting for your answer"   | "The circus teacher has proposed a pen pal. Please accept or decline soon, while there's time to write."
  approved       | "A pairing has been approved"            | "The other teacher has approved a pairing."
  school_changed | "A school's address needs your approval" | "The class's name, or its school's name or address, has changed. Letters wait until you approve it."
  closed         | "A pairing has been closed"              | "The other teacher has closed a pairing, so please send it no more letters."
  class_removed  | "Your class was taken off the list"      | "The circus teacher has taken this class off the list of pen pals."
}

News is Json

data Notice { user_id: Text, news: News, class_name: Text }
Notice is Json { is_saved = true }

data Notices {}

Notices is jobs.Queue {
  name = "notices"
  Value = Notice
}

// It's saved with the change that it's about, and sent afterward.
pub fn tell(edit tx: Tx, user_id: Str, news: News, class_name: Str) {
  Notices {}.add(edit tx, user_id, Notice { user_id, news, class_name })
}

// Sends notices until the server stops. `account_mail.send_links` logs what's wrong with the
// settings.
pub fn send_all() {
  (mailer, site_url) = (mail_settings.mailer(), mail_settings.site_url()) catch _ { return }
  Notices {}.run_calls(database, :one_peer, job => send(mailer, site_url, job))
}

fn send(mailer: Mailer, site_url: Href, job: jobs.Job<Notice>) {
  Notice { user_id, news, class_name } = job.value
  member = database.members().get(user_id) else return
  if member.disabled { return }
  address = smtp.Address.parse_international(member.name) else return
  message = smtp.Mail {
    sender: smtp.Mailbox { name: "Pen Pals Down the Road", address: mailer.sender },
    to: [smtp.Mailbox { name: "", address }],
    subject: news.subject,
    text: "About {class_name}\n\n{news.sentence}\n\n{site_url}\n",
  }

  with mail.Transport = mailer.relay {
    jobs.require_sent(mail.try_send(job.idempotency_key, message))
  }
}
