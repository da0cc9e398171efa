// The letters of a pairing, and the buttons that keep track of them.
import calls
import icons { Icon }
import widgets/toasts
import ../../share/days { Day }
import ../../src/envelopes { Envelope }
import ../../src/letters { ListedLetter }
import ../../src/pairings { ListedPairing }
import ./dates { day_label, short_day }

pub view MailedButton(pairing: ListedPairing, envelope: Envelope, today: Day) {
  live decision = calls.deciding_on(envelope)

  if pairing.letters.any(letter => letter.mailed == today and letter.sender == pairing.side) {
    <span class="badge success">"Mailed today"</span>
  } else {
    <button
      class="primary"
      on.click={
        await Server.letters.mark_mailed(pairing.class.offer.id, pairing.pupil.id, @decision.seen)
        toasts.show("The letter is on its way.", kind: :success)
      }
    >
      <Icon name={icons.send}/>
      "I've mailed it"
    </button>
  }
}

pub view LetterRow(pairing: ListedPairing, letter: ListedLetter) {
  live nickname = pairing.pupil.pupil.nickname
  live class_name = pairing.class.offer.details.name
  live title = if letter.sender is :circus {
    "{@nickname} to {@class_name}"
  } else {
    "{@class_name} to {@nickname}"
  }

  live label = "{@title}, {short_day(letter.mailed)}"
  live ids = (copy pairing.class.offer.id, copy pairing.pupil.id)

  <li class="letter">
    <Icon name={if letter.is_received { icons.mail_open } else { icons.mail }}/>
    <div>
      <strong>{@title}</strong>
      <small>
        "Mailed {day_label(letter.mailed)} to {letter.town else "the school"}"
        if not letter.is_received { ", due {day_label(letter.due)}" }
      </small>
      if letter.may_miss {
        <p class="danger may-miss">"The tour has changed since, so this may miss the circus."</p>
      }
    </div>
    if letter.sender != pairing.side {
      <button
        class.ghost={letter.is_received}
        aria-label="{if letter.is_received { "Not arrived" } else { "Arrived" }}: {@label}"
        on.click={
          await Server.letters.set_received(@ids.0, @ids.1, letter.id, not letter.is_received)
        }
      >
        if letter.is_received { "Undo" } else { "It has arrived" }
      </button>
    } else if not letter.is_received {
      <button
        class="ghost"
        aria-label="Undo: {@label}"
        on.click={await Server.letters.take_back(@ids.0, @ids.1, letter.id)}
      >
        "Undo"
      </button>
    }
    if letter.is_received { <span class="badge success">"Arrived"</span> }
  </li>
}

// The letters that are on their way to the reader, with the nearest first.
pub view IncomingLetters(pairings: List<ListedPairing>) {
  live incoming = pairings
    .flat_map(pairing => pairing.letters.map(letter => (copy pairing, copy letter)))
    .filter(((pairing, letter)) => letter.sender != pairing.side and not letter.is_received)
    .sorted_by(((_, letter)) => letter.due)

  if not @incoming.is_empty() {
    <div class="stack stage">
      <h2>"In the mail to you"</h2>
      <ul class="list">
        for (pairing, letter) in @incoming key "{pairing.id}/{letter.id}" {
          <LetterRow pairing={pairing} letter={letter}/>
        }
      </ul>
    </div>
  }
}
