// A class's booking and its open offer, and what its teachers can do about them.
import calls
import icons { Icon }
import locale
import unicode
import widgets/dialog
import widgets/toasts
import ../../share/days { Day, date_of, is_weekend }
import ../../src/classes { ClassForm }
import ../../src/meetings { ListedMeeting, ListedOffer }
import ../../src/pupils { ListedPupil }
import ../../src/state { Plan }
import ./dates { slot_label }

pub fn in_order(pupils: [ListedPupil]) -> List<ListedPupil> {
  pupils.sorted_by(it => unicode.name_key(it.pupil.nickname))
}

pub view MeetingFacts(meeting: ListedMeeting, today: Day) {
  if meeting.booked is some(plan) { <Booked meeting={meeting} plan={plan} today={today}/> }
  if meeting.offer is some(offer) {
    <Offered meeting={meeting} offer={offer} today={today}/>
  }
  if meeting.booked is none and meeting.offer is none {
    <p class="muted">"Nothing has been arranged yet."</p>
  }
  if not meeting.pupils.is_empty() {
    nicknames = in_order(meeting.pupils).map(it => Text(it.pupil.nickname))
    <p class="coming">"The class meets {locale.list(nicknames)}."</p>
  }
}

view Booked(meeting: ListedMeeting, plan: Plan, today: Day) {
  live decision = calls.deciding_on(plan)
  live name = meeting.class.details.name

  <div class="stack plan booked">
    if meeting.pupils.is_empty() {
      <span class="badge warning">"On hold"</span>
    } else {
      <span class="badge success">"Booked"</span>
    }
    <PlanFacts plan={plan} class={meeting.class.details} today={today}/>
    if meeting.pupils.is_empty() {
      <p class="muted">"It keeps its time, and is booked again as soon as a pairing is agreed."</p>
    }
    <div class="row">
      <button
        aria-label="Cancel the booking for {@name}"
        on.click={
          (question, detail) =
            ("Cancel the meeting for {@name}?", "Its time will be free for others.")
          if await dialog.confirm(
            question,
            detail,
            accept: "Cancel it",
            decline: "Keep it",
            is_destructive: true,
          ) {
            await Server.meetings.cancel(meeting.class.id, @decision.seen)
          }
        }
      >
        "Cancel the booking"
      </button>
    </div>
  </div>
}

view Offered(meeting: ListedMeeting, offer: ListedOffer, today: Day) {
  live decision = calls.deciding_on(offer)
  live name = meeting.class.details.name

  <div class="stack plan offered">
    <span class="badge airmail">
      if offer.by is :circus { "Offered by the circus" } else { "Offered by the class" }
    </span>
    <PlanFacts plan={offer.plan} class={meeting.class.details} today={today}/>
    if meeting.hindrance is some(reason) {
      <p class="danger">{reason}</p>
    } else if offer.by == meeting.side {
      <p class="muted">"It waits for the other teacher, and holds no time until it's confirmed."</p>
    } else if meeting.booked is not none {
      <p class="muted">"Confirming it replaces the booking."</p>
    }
    <div class="row">
      if offer.by != meeting.side and meeting.hindrance is none {
        <button
          class="primary"
          aria-label="Confirm the offer for {@name}"
          on.click={
            await Server.meetings.confirm(meeting.class.id, @decision.seen)
            toasts.show("The meeting is booked.", kind: :success)
          }
        >
          "Confirm"
        </button>
      }
      <button
        aria-label="Drop the offer for {@name}"
        on.click={await Server.meetings.drop_offer(meeting.class.id, @decision.seen)}
      >
        "Drop the offer"
      </button>
    </div>
  </div>
}

view PlanFacts(plan: Plan, class: ClassForm, today: Day) {
  <ul class="icon-list">
    <li><Icon name={icons.calendar}/><strong>{slot_label(plan.slot, today)}</strong></li>
    <li><Icon name={icons.map_pin}/>{plan.place}</li>
  </ul>
  <NoSchool class={class} day={plan.slot.day}/>
}

// This goes by the class's holidays as they are now, so it covers one that's added later.
pub view NoSchool(class: ClassForm, day: Day) {
  if class.holidays.any(holiday => holiday.first <= date_of(day) <= holiday.last) {
    <p class="warning no-school">"There's no school that day: it's in the holidays."</p>
  } else if is_weekend(day) {
    <p class="warning no-school">"There's no school that day: it's the weekend."</p>
  }
}
