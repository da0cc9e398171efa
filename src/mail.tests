// Reading the emails about classes that the relay has taken. Reading any checks that it names no
// pupil or place of the tests'. account.tests reads the codes and links that let someone in.
import server/scenarios { Checkpoint, checkpoint, wait }

// `to` is a name, such as "ann".
pub data Email { to: Text, subject: Text, body: Text, message_id: Text }

// Its subject, with the day and times of any meeting.
fn Email.summary(self) -> Text {
  (
    [copy @subject]
      + @body.lines().filter(line => line.contains(", 2027, ")).map(line => Text(line))
  ).join(". ")
}

// They're in order of their readers' names, and each reader's are in the order that they came.
pub data Mail { emails: List<Email> }

pub fn mail_since(since: Checkpoint) -> Mail {
  emails = since.outgoing_calls("MAIL").map(call => Email {
    to: call.text.cut('@').0.strip_prefix("MAIL ") else panic("it begins with its recipient"),
    subject: call.header("subject"),
    body: call.body,
    message_id: call.header("message-id"),
  })

  for email in emails {
    words = "{email.subject} {email.body}".replace("Monday", "")
    expect not ["Pip", "Mo", "Dot", "Juno", "Zed", "Hall", "hall"].any(it => words.contains(it))
  }

  Mail { emails: emails.sorted_by(email => email.to[..]) }
}

// Waits for the emails that are on their way, so that they aren't counted.
pub fn after_all_mail() -> Checkpoint {
  wait(10s)
  checkpoint()
}

// The emails that the step causes.
pub fn mail_from(step: fn()) -> Mail {
  since = after_all_mail()
  step()
  wait(10s)
  mail_since(since)
}

pub fn Mail.to(self, name: Str) -> Mail { Mail { emails: @emails.filter(it => it.to == name) } }

pub fn Mail.readers(self) -> List<Text> { @emails.map(it => copy it.to) }

pub fn Mail.summaries(self) -> List<Text> { @emails.map(it => it.summary()) }

// As in "ann: A pairing has been closed".
pub fn Mail.by_reader(self) -> List<Text> { @emails.map(it => "{it.to}: {it.summary()}") }

// As in "ann: About Owls".
pub fn Mail.classes(self) -> List<Text> { @emails.map(it => "{it.to}: {it.body.lines()[0]}") }
