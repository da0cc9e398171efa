// A class's meeting on its pairings' screens, with the form for offering one.
import editing { Draft }
import widgets/dialog
import ../../share/days { Day, date_of }
import ../../share/slots { Slot }
import ../../src/meetings { ListedMeeting, OneMeeting, PlanForm }
import ./dates { slot_label, span_label }
import ./layout { DialogButtons, Field }
import ./meeting_parts { MeetingFacts, NoSchool }

pub view MeetingCard(found: OneMeeting) {
  live meeting = found.meeting
  var is_offering = false

  <div class="card stack meeting-card">
    <h2>"The meeting"</h2>
    <MeetingFacts meeting={@meeting} today={found.today}/>
    if found.taken is some(taken) {
      <div class="row">
        <button on.click={@is_offering = true}>
          if @meeting.booked is none and @meeting.offer is none {
            "Offer a meeting"
          } else {
            "Offer another time"
          }
        </button>
      </div>
      if @is_offering {
        <OfferDialog
          meeting={@meeting}
          taken={taken}
          today={found.today}
          on.close={@is_offering = false}
        />
      }
    } else if found.today <= @meeting.class.visit.leaves and @meeting.offer is none {
      <p class="muted">"A meeting can be offered once the class has an agreed pen pal."</p>
    }
  </div>
}

view OfferDialog(meeting: ListedMeeting, taken: List<Slot>, today: Day, on.close) {
  live visit = meeting.class.visit
  var draft = Draft<PlanForm>.blank()

  <dialog.Dialog aria-label="A new offer" on.close={on.close()}>
    <form
      edits={edit @draft}
      key={meeting.class.id}
      on.submit={
        await Server.meetings.offer(meeting.class.id, form)
        on.close()
      }
    >
      <h2>"A meeting for {meeting.class.details.name}"</h2>
      <p class="muted">
        "The circus is in {@visit.town} {span_label(@visit.arrives, @visit.leaves, today)}. Times are the circus's, from 7:00 to 21:00."
        if meeting.offer is not none { " This replaces the open offer." }
        if meeting.booked is not none { " The booking stands until this is confirmed." }
      </p>
      if not taken.is_empty() {
        <div class="taken">
          <strong>"These times are taken. Leave 30 minutes on each side."</strong>
          <ul>
            for i, slot in taken key i { <li>{slot_label(slot, today)}</li> }
          </ul>
        </div>
      }
      <Field
        label="Day"
        type="date"
        min="{date_of(max(today, @visit.arrives))}"
        max="{date_of(@visit.leaves)}"
        value={edit @draft.day}
        required
      />
      if @draft.day.value() is some(day) {
        <NoSchool class={meeting.class.details} day={day.day_number()}/>
      }
      <div class="pair">
        <Field label="Starts" type="time" value={edit @draft.starts} required/>
        <Field label="Ends" type="time" value={edit @draft.ends} required/>
      </div>
      <Field label="Place" value={edit @draft.place} required autocomplete="off"/>
      <DialogButtons accept="Send the offer" on.cancel={on.close()}/>
    </form>
  </dialog.Dialog>
}
