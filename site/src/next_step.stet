// The line that says how a pairing's first letter and its reply are getting on.
import ../../share/days { Day }
import ../../share/timeliness { Timeliness }
import ../../src/letters { ListedLetter }
import ../../src/pairings { ListedPairing }
import ../../src/state { Side }
import ./dates { day_label }

// The day that the class is due its first letter, if one has been mailed and none has arrived.
fn first_letter_due(letters: [ListedLetter]) -> Day? {
  sent = letters.filter(letter => letter.sender is :circus)
  if sent.any(letter => letter.is_received) { none } else { sent.map(letter => letter.due).min() }
}

fn best_from(sender: Side, letters: [ListedLetter]) -> Timeliness? {
  sent = letters.filter(letter => letter.sender == sender)
  timeliness.of_side(sent.map(letter => timeliness.of_letter(letter.is_late, letter.may_miss)))
}

// Says what's next in the first exchange of an accepted pairing, going by the letters that are
// listed. The deadlines don't wait while a new address, nickname or town does.
pub view NextStep(pairing: ListedPairing, today: Day) {
  live from_pupil = best_from(:circus, pairing.letters)
  live from_class = best_from(:town, pairing.letters)
  live awaited = first_letter_due(pairing.letters)

  if pairing.approvals.town is :awaited or today >= pairing.class.offer.visit.arrives { return }
  if @from_pupil is some(letter) and @from_class is some(reply) {
    <BothHaveWritten pairing={pairing} today={today} from_pupil={letter} from_class={reply}/>
  } else if pairing.class.deadlines is some(by) {
    (what, deadline) = if @from_pupil is not none {
      (Text("The class's reply"), by.mail_reply)
    } else {
      ("{pairing.pupil.pupil.nickname}'s first letter", by.mail_letter)
    }

    if today > deadline {
      <p class="next-step danger">
        "{what} should have been mailed by {day_label(deadline)}. They may meet before the reply comes."
      </p>
    } else if @awaited is some(due) and due > by.class_reads {
      verb = if today <= due { "isn't" } else { "wasn't" }
      <p class="next-step danger">
        "{what} should be mailed by {day_label(deadline)}, but {pairing.pupil.pupil.nickname}'s letter {verb} due until {day_label(due)}. They may meet before the reply comes."
      </p>
    } else {
      <p class="next-step">"{what} should be mailed by {day_label(deadline)}."</p>
    }
  } else {
    <p class="next-step danger">
      "The dates have changed, and a reply can no longer arrive before they meet."
    </p>
  }
}

view BothHaveWritten(
  pairing: ListedPairing,
  today: Day,
  from_pupil: Timeliness,
  from_class: Timeliness,
) {
  if from_pupil is :in_time and from_class is :in_time {
    <p class="next-step success">"Both sides have written."</p>
  } else {
    <p class="next-step danger">
      if warning_of(pairing.pupil.pupil.nickname, from_pupil) is some(warning) { "{warning} " }
      if warning_of("The class", from_class) is some(warning) {
        "{warning} "
        if pairing.class.deadlines is some(by) and today <= by.mail_reply {
          "Another should be mailed by {day_label(by.mail_reply)}."
        }
      }
    </p>
  }
}

fn warning_of(writer: Str, best: Timeliness) -> Text? {
  match best {
    :in_time => none
    :may_miss => "{writer}'s letter may miss the circus."
    :late => "{writer}'s letter is late, so they may meet before it comes."
  }
}
