// One pairing: where to send today's letter, and who is on the other end.
import icons { Icon }
import router
import ../../src/calling_off { AtStake }
import ../../src/contacts
import ../../src/meetings
import ../../src/pairings
import ../../src/tour
import ./class_parts { ClassFacts }
import ./dates { day_label, from_today }
import ./envelope_card { TodaysEnvelope }
import ./layout { Shell }
import ./letter_list { LetterRow }
import ./meeting_card { MeetingCard }
import ./next_step { NextStep }
import ./pairing_parts {
  AgeWarning, ApproveButton, CloseButton, CloseDialog, Holdup, stage_of, title_of,
}
import ./timeline { Timeline }

view PairingScreen(class_id: Text, pupil_id: Text) at "/pen-pals/{class_id}/{pupil_id}" in Shell {
  live found = await Server.pairings.get(class_id, pupil_id)
  live contact = await Server.contacts.at_circus(class_id, pupil_id)
  live meeting = await Server.meetings.get(class_id)
  live tour = await Server.tour.get()
  live pairing = @found.pairing
  live today = @found.today
  live visit = @pairing.class.offer.visit
  live stage = stage_of(@pairing, @today)
  var closing: AtStake? = none

  <title>{title_of(@pairing)}</title>
  <header>
    <hgroup>
      <h1>{title_of(@pairing)}</h1>
      <p>
        "{@pairing.pupil.pupil.nickname} is {@pairing.pupil.pupil.age}. "
        if @today < @visit.arrives {
          "The circus reaches {@visit.town} on {day_label(@visit.arrives)}, {from_today(@visit.arrives, @today)}."
        } else if @today <= @visit.leaves {
          "The circus is in {@visit.town} until {day_label(@visit.leaves)}. Time to meet!"
        } else {
          "The circus has left {@visit.town}, but the letters can go on."
        }
      </p>
    </hgroup>
  </header>
  <AgeWarning pairing={@pairing}/>
  <div class="with-aside">
    <div class="stack pairing-main">
      if @pairing.directions is some(directions) {
        <div class="stack todays-letter">
          <h2>"Mailing a letter today?"</h2>
          <NextStep pairing={@pairing} today={@today}/>
          <TodaysEnvelope pairing={@pairing} directions={directions} today={@today}/>
        </div>
      } else {
        <div class="card stack">
          <h2>{@stage.heading}</h2>
          <NextStep pairing={@pairing} today={@today}/>
          <Holdup pairing={@pairing} today={@today}/>
          <p class="muted">
            "The address for letters appears here once both teachers have approved."
          </p>
          if @stage is :yours_to_answer {
            <div class="row"><ApproveButton pairing={@pairing}/></div>
          }
        </div>
      }
      <MeetingCard found={@meeting}/>
      if @today < @visit.arrives and @pairing.class.deadlines is some(by) {
        <div class="stack">
          <h2>"Time for a letter and a reply"</h2>
          <Timeline
            pairing={@pairing}
            by={by}
            stops={@tour.stops.map(stop => stop.visit)}
            today={@today}
          />
        </div>
      }
      if not @pairing.letters.is_empty() {
        <div class="stack">
          <h2>"Letters"</h2>
          <ul class="list">
            for letter in @pairing.letters.reversed() {
              <LetterRow pairing={@pairing} letter={letter}/>
            }
          </ul>
        </div>
      }
    </div>
    <aside class="card stack">
      <h2>{@pairing.class.offer.details.name}</h2>
      <ClassFacts listed={@pairing.class} today={@today}/>
      if @contact is some(contact) {
        <h2>"At the circus"</h2>
        <ul class="icon-list contact">
          <li><Icon name={icons.user}/>"{contact.name}, {contact.email}"</li>
        </ul>
      }
      <CloseButton pairing={@pairing} on.start={@closing = value}/>
    </aside>
  </div>
  if @closing is some(at_stake) {
    <CloseDialog
      key={@pairing.id}
      pairing={@pairing}
      at_stake={at_stake}
      on.cancel={@closing = none}
      on.closed={router.push("/")}
    />
  }
}
