// Where a pairing stands, and what its teachers can do about it.
import calls
import widgets/dialog
import widgets/toasts
import ../../share/days { Day }
import ../../src/calling_off { AtStake }
import ../../src/pairings { ListedPairing, Pair }
import ./dates { day_label, from_today }
import ./removing { warning_of }

// The first screen has a section for each of these, in this order.
pub table Stage    | heading: Str {
  yours_to_answer  | "Waiting for your answer"
  agreed           | "Agreed"
  theirs_to_answer | "Waiting for the other teacher"
  blocked          | "Can't go ahead"
  met              | "After the visit"
}

pub fn stage_of(pairing: ListedPairing, today: Day) -> Stage {
  (circus, town) = (pairing.approvals.circus, pairing.approvals.town is :given)
  (mine, theirs) = if pairing.side is :circus { (circus, town) } else { (town, circus) }

  if pairing.obstacle is not none { return :blocked }
  if not mine { return :yours_to_answer }
  if not theirs { return :theirs_to_answer }
  if pairing.class.offer.visit.leaves < today { :met } else { :agreed }
}

pub fn title_of(pairing: ListedPairing) -> Text {
  "{pairing.pupil.pupil.nickname} & {pairing.class.offer.details.name}"
}

// Every circus teacher can read a town teacher's note.
fn reader_of_note(pairing: ListedPairing) -> Text {
  if pairing.side is :circus { pairing.class.teacher } else { "the circus" }
}

// Says what's holding up a pairing that isn't agreed.
pub view Holdup(pairing: ListedPairing, today: Day) {
  live details = pairing.class.offer.details

  if pairing.obstacle is some(reason) {
    <p class="holdup danger">{reason}</p>
  } else if not pairing.approvals.circus {
    <p class="holdup alert warning">
      if pairing.approved_name is none {
        "The class's name, “{@details.name}”, needs confirming after an upgrade. "
      } else if pairing.approved_name is some(earlier) and earlier != @details.name {
        "The class's name has changed from “{earlier}” to “{@details.name}”. "
      }
      if pairing.earlier_school is some(earlier) {
        "The school has changed from “{earlier.lines().join(", ")}” to “{@details.school}, {@details.address.lines().join(", ")}”. "
      }
      "Letters wait until the circus teacher approves that."
    </p>
  } else if pairing.approvals.town is :awaited and pairing.class.deadlines is some(by) {
    who = if pairing.side is :town {
      "Please answer"
    } else {
      "{pairing.class.teacher} has to answer"
    }
    <p class="holdup">
      "{who} by {day_label(by.mail_letter)} ({from_today(by.mail_letter, today)}), the last day for mailing the first letter."
    </p>
  }
  if pairing.approvals.town is :lapsed {
    is_mine = pairing.side is :town
    <p class="holdup alert warning">
      if pairing.accepted is some(terms) {
        "{if is_mine { "You" } else { "The town teacher" }} accepted “{terms.nickname}” for “{terms.town}”, and it's now “{pairing.pupil.pupil.nickname}” for “{pairing.class.offer.visit.town}”. "
      } else {
        "The nickname and the town need confirming after an upgrade. "
      }
      "Letters wait until {if is_mine { "you accept" } else { "the town teacher accepts" }} again."
    </p>
  }
}

// A birthday or an edit doesn't undo an agreed pairing, but both teachers should know.
pub view AgeWarning(pairing: ListedPairing) {
  live pupil = pairing.pupil.pupil
  live details = pairing.class.offer.details

  if pairing.approvals.town is not :awaited
      and not (@details.youngest <= @pupil.age <= @details.oldest) {
    <p class="alert warning">
      "{@pupil.nickname} is {@pupil.age}, which is now outside the class's ages."
    </p>
  }
}

pub view ApproveButton(pairing: ListedPairing) {
  live decision = calls.deciding_on(Pair { pupil: pairing.pupil, offer: pairing.class.offer })
  live verb = if pairing.side is :town { "Accept" } else { "Approve" }

  <button
    class="primary"
    aria-label="{@verb} {title_of(pairing)}"
    on.click={
      title = title_of(pairing)
      await Server.pairings.approve(@decision.seen)
      toasts.show("You've approved {title}.", kind: :success)
    }
  >
    {@verb}
  </button>
}

fn closing_verb(pairing: ListedPairing) -> Str {
  if pairing.approvals.town is not :awaited {
    "End"
  } else if pairing.side is :town {
    "Decline"
  } else {
    "Withdraw"
  }
}

fn look_up_bookings(pairing: ListedPairing) -> AtStake {
  await Server.calling_off.at_stake(:pairing(pairing.class.offer.id, pairing.pupil.id))
}

pub view CloseButton(pairing: ListedPairing, on.start: AtStake) {
  <button
    aria-label="{closing_verb(pairing)} {title_of(pairing)}"
    on.click={await on.start(await look_up_bookings(pairing))}
  >
    if pairing.approvals.town is not :awaited {
      "End this pairing"
    } else {
      {closing_verb(pairing)}
    }
  </button>
}

// A screen draws this itself, so that it stays open if the pairing moves to another section.
pub view CloseDialog(pairing: ListedPairing, at_stake: AtStake, on.cancel, on.closed) {
  live decision = calls.deciding_on(pairing.approvals)

  // This only changes with a refusal, so that no booking slips into it unread.
  var shown = at_stake

  <dialog.Dialog aria-label="Close a pairing" on.close={on.cancel()}>
    <form
      key={pairing.id}
      on.submit={
        await Server.pairings.close(
          pairing.class.offer.id,
          pairing.pupil.id,
          @decision.seen,
          form,
          named: @shown.bookings,
        ) catch refusal {
          if refusal.kind is :invalid { @shown = await look_up_bookings(pairing) }
          fail refusal
        }

        await on.closed()
      }
    >
      <h2>"{closing_verb(pairing)} {title_of(pairing)}?"</h2>
      if pairing.approvals.town is not :awaited {
        <p>"Its addresses and its list of letters will be gone, for both of you."</p>
      }
      if warning_of(@shown) is some(warning) { <p class="alert warning">{warning}</p> }
      <div>
        <label>
          "A note for {reader_of_note(pairing)} (optional)"
          <textarea name="note" rows="2"></textarea>
        </label>
      </div>
      <footer>
        <button type="button" on.click={on.cancel()}>"Keep it"</button>
        <button class="danger">"{closing_verb(pairing)} it"</button>
      </footer>
    </form>
  </dialog.Dialog>
}
