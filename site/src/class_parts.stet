// The ways that a class is described, on every screen that shows one.
import icons { Icon }
import locale
import ../../share/days { Day }
import ../../src/classes { ClassForm, ListedClass }
import ./dates { day_label, from_today, span_label }

pub fn ages_label(details: ClassForm) -> Text {
  if details.youngest == details.oldest { return "Age {details.youngest}" }
  "Ages {details.youngest}–{details.oldest}"
}

fn holidays_label(details: ClassForm, today: Day) -> Text {
  if details.holidays.is_empty() { return "No holidays listed" }
  spans = details.holidays.sorted_by(holiday => holiday.first).map(holiday => {
    span_label(holiday.first.day_number(), holiday.last.day_number(), today)
  })

  "Holidays: {locale.list(spans)}"
}

// What the circus teacher needs to know before she trusts a class with a pupil.
pub view ClassFacts(listed: ListedClass, today: Day) {
  live details = listed.offer.details
  live visit = listed.offer.visit

  <ul class="icon-list">
    <li>
      <Icon name={icons.map_pin}/>
      "In {@visit.town} {span_label(@visit.arrives, @visit.leaves, today)}"
    </li>
    <li><Icon name={icons.school}/>"{@details.school}, {@details.address.lines().join(", ")}"</li>
    <li><Icon name={icons.user}/>"{listed.teacher}, {listed.email}"</li>
    <li><Icon name={icons.calendar_off}/>{holidays_label(@details, today)}</li>
  </ul>
  if not @details.about.is_blank() { <p class="about">"“{@details.about}”"</p> }
  if listed.is_visit_in_holidays and today <= @visit.leaves {
    <p class="alert warning">
      "The school is on holiday for the whole visit, so they'd have to meet outside school."
    </p>
  }
}

// Says whether a pairing that began today would have time, and why not.
pub view TimeLeft(listed: ListedClass, today: Day) {
  live visit = listed.offer.visit

  if today >= @visit.arrives {
    <p class="time-left muted">"The circus has already reached {@visit.town}."</p>
  } else if listed.deadlines is some(by) {
    if today <= by.mail_letter {
      <p class="time-left" class.warning={by.mail_letter - today <= 3}>
        "The first letter has to be mailed by {day_label(by.mail_letter)} ({from_today(by.mail_letter, today)})."
      </p>
    } else {
      <p class="time-left danger">
        "Too late for new pen pals. For a reply to reach the circus by {day_label(by.pupil_reads)}, the first letter had to be mailed by {day_label(by.mail_letter)}."
      </p>
    }
  } else {
    <p class="time-left danger">
      "No reply could arrive in time. That takes an earlier stop with an address for mail, and some school days before it."
    </p>
  }
}
