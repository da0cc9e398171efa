// The envelope to copy for a letter that's mailed today.
import icons { Icon }
import widgets/toasts
import ../../share/days { Day, date_of }
import ../../src/classes { HolidayForm }
import ../../src/envelopes { Directions, Envelope, ToCircus, ToStop }
import ../../src/pairings { ListedPairing }
import ./dates { day_label, short_day }
import ./letter_list { MailedButton }

// Says where the class's letter should go, in one line.
pub fn summary_of(to_circus: ToCircus) -> Text {
  match to_circus {
    :send(to) => "A letter to the circus goes to {to.town} if it's mailed today."
    :wait(wait) => "No stop can take a letter that's mailed today. From {day_label(wait.until)}, it can go to {wait.town}."
    :nowhere => "No stop ahead takes mail yet, so keep any letter until the circus adds one."
  }
}

fn reason_for(to: ToStop, due: Day) -> Text {
  match to.arrival {
    :circus_is_there => "It's due on {day_label(due)}, when the circus will be in {to.town}."
    :waits_for_circus => "It's due on {day_label(due)}, and will wait in {to.town} until the circus arrives on {day_label(to.collected)}."
    :last_day => "It's due on {day_label(due)}, the circus's last day in {to.town}, so catch today's earliest post."
    :sent_on => "It's due on {day_label(due)}, and was sent on to {to.town} in case the post is late. It will wait there until the circus arrives on {day_label(to.collected)}."
  }
}

fn warning_of(days_to_spare: Int) -> Text {
  how_few: Text = if days_to_spare == 0 {
    "no days"
  } else {
    "only {days_to_spare.with_noun("day", "days")}"
  }

  "It has {how_few} to spare, so it may miss the circus if the post is late."
}

fn at_the_school(holidays: [HolidayForm], due: Day) -> Text {
  is_away = holidays.any(holiday => holiday.first <= date_of(due) <= holiday.last)
  remark = if is_away { ", in its holidays, so it will wait there to be read" } else { "" }
  "It's due at the school on {day_label(due)}{remark}."
}

pub view TodaysEnvelope(pairing: ListedPairing, directions: Directions, today: Day) {
  if pairing.side is :circus {
    <EnvelopeCard envelope={directions.to_school} today={today}/>
    <p class="reason">{at_the_school(pairing.class.offer.details.holidays, directions.due)}</p>
    <EnvelopeButtons pairing={pairing} envelope={directions.to_school} today={today}/>
    <p class="muted direction">{summary_of(directions.to_circus)}</p>
  } else if directions.to_circus is :send(to) {
    <EnvelopeCard envelope={to.envelope} today={today}/>
    <p class="reason">
      "{reason_for(to, directions.due)} "
      if to.too_few_days is some(days) { <strong class="warning">"{warning_of(days)} "</strong> }
      "The circus moves, so look here again for each letter."
    </p>
    <EnvelopeButtons pairing={pairing} envelope={to.envelope} today={today}/>
  } else {
    <p class="alert warning direction">{summary_of(directions.to_circus)}</p>
  }
}

fn lines_of(envelope: Envelope) -> List<Text> {
  var lines: List<Text> = [copy envelope.name, "c/o {envelope.care_of}"]
  for line in envelope.address.lines() {
    if not line.is_blank() { lines.push(line.trim()) }
  }

  lines
}

view EnvelopeCard(envelope: Envelope, today: Day) {
  <div class="envelope">
    <div class="franking">
      <p class="postmark">"Mail on" <strong>{short_day(today)}</strong></p>
      <div class="stamp"><Icon name={icons.ferris_wheel}/></div>
    </div>
    <address>
      for i, line in lines_of(envelope) key i { <div>{line}</div> }
    </address>
  </div>
}

view EnvelopeButtons(pairing: ListedPairing, envelope: Envelope, today: Day) {
  <div class="row">
    <MailedButton pairing={pairing} envelope={envelope} today={today}/>
    <button
      on.click={
        if await Clipboard.write(lines_of(envelope).join("\n")) {
          toasts.show("The address is copied.")
        } else {
          toasts.show("Your browser wouldn't copy it. Select the address instead.", kind: :error)
        }
      }
    >
      <Icon name={icons.clipboard}/>
      "Copy address"
    </button>
    <button on.click={Window.print()}><Icon name={icons.printer}/>"Print"</button>
  </div>
}
