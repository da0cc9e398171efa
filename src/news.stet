// What an email about a class says. News holds no text, so it can't name a pupil or a meeting's
// place.
import bytes { Bytes }
import json { Json }
import zone
import ../share/days { Day, date_of }
import ../share/slots { Slot }
import ./earlier_releases { NoticeV1 }

pub type News =
  | proposed
  | approved
  | envelope_changed
  | terms_changed
  | closed
  | class_removed
  | visit_moved(was: Stay, now: Stay)
  | meeting(MeetingNews)

pub data Stay { arrives: Day, leaves: Day }

pub type MeetingNews =
  | offered(Slot)
  | booked(Slot)
  | offer_dropped(Slot)
  | cancelled(Slot)
  | called_off(booking: Slot?, offer: Slot?)  // It has one of these, or both.

// Some news for one person. `teacher_id` is the class's teacher. The first release's notices don't
// say who that is, and are dropped.
pub data Notice { user_id: Text, news: News, class_name: Text, teacher_id: Text? }

// The outbox saves it as bytes, and earlier releases saved it in a job, as JSON.
pub Notice is Bytes, Json {
  is_saved = true
  version = 2
  fn upgrade(take old: NoticeV1) -> Notice { old.upgraded() }
}

pub fn Notice.text(self, site_url: Href) -> Text {
  "About {@class_name}\n\n{@news.sentence()}\n{@news.dates()}\n{site_url}\n"
}

pub table News.subject(self) -> Str {
  :proposed                   => "A pen pal is waiting for your answer"
  :approved                   => "A pairing has been approved"
  :envelope_changed           => "A school's address needs your approval"
  :terms_changed              => "A pen pal needs accepting again"
  :closed                     => "A pairing has been closed"
  :class_removed              => "Your class was taken off the list"
  :visit_moved(_, _)          => "The circus's visit has moved"
  :meeting(:offered(_))       => "A meeting is waiting for your answer"
  :meeting(:booked(_))        => "A meeting is booked"
  :meeting(:offer_dropped(_)) => "An offer to meet was dropped"
  :meeting(:cancelled(_))     => "A meeting was cancelled"
  :meeting(:called_off(_, _)) => "A meeting was called off"
}

table News.sentence(self) -> Str {
  :proposed                   => "The circus teacher has proposed a pen pal. Please accept or decline soon, while there's time to write."
  :approved                   => "The other teacher has approved a pairing."
  :envelope_changed           => "The class's name, or its school's name or address, has changed. Letters wait until you approve it."
  :terms_changed              => "A pen pal's nickname, or the town where you'll meet, has changed. Letters wait until you accept again."
  :closed                     => "The other teacher has closed a pairing, so please send it no more letters."
  :class_removed              => "The circus teacher has taken this class off the list of pen pals."
  :visit_moved(_, _)          => "The circus has changed its dates in your town. Please look at your deadlines, since they follow its dates."
  :meeting(:offered(_))       => "The other teacher has offered a meeting. Please confirm it, or offer another."
  :meeting(:booked(_))        => "The other teacher has confirmed the offer, so the meeting is booked."
  :meeting(:offer_dropped(_)) => "The other teacher has dropped the offer to meet."
  :meeting(:cancelled(_))     => "The other teacher has cancelled the booking."
  :meeting(:called_off(_, _)) => "This is called off, because the stop's dates have changed or the class has no pen pal left."
}

// The lines that follow the sentence.
fn News.dates(self) -> Text {
  match self {
    :proposed | :approved | :envelope_changed | :terms_changed | :closed | :class_removed => ""
    :visit_moved(was, now) => stay_line("The old dates", was) + stay_line("The new dates", now)
    :meeting(:offered(slot) | :offer_dropped(slot)) => slot_line("The offer", slot)
    :meeting(:booked(slot) | :cancelled(slot)) => slot_line("The booking", slot)
    :meeting(:called_off(booking, offer)) =>
      slot_line("The booking", booking) + slot_line("The offer", offer)
  }
}

fn slot_line(label: Str, slot: Slot?) -> Text {
  when = slot else return ""
  "{label}: {zone.format("%A, %B %-d, %Y", date_of(when.day).start_of_day())}, {when.times()}\n"
}

fn stay_line(label: Str, stay: Stay) -> Text {
  "{label}: {in_full(stay.arrives)} to {in_full(stay.leaves)}\n"
}

fn in_full(day: Day) -> Text { zone.format("%B %-d, %Y", date_of(day).start_of_day()) }
