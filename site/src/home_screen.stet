// The first screen: a teacher's pairings, beginning with those that need an answer.
import icons { Icon }
import ../../share/days { Day }
import ../../src/account
import ../../src/calling_off { AtStake }
import ../../src/closing { ListedClosure }
import ../../src/meetings { ListedMeeting }
import ../../src/pairings { ListedPairing }
import ../../src/schedule
import ../../src/tour
import ./dates { short_day, span_label }
import ./envelope_card { summary_of }
import ./first_steps { FirstSteps }
import ./layout { Shell }
import ./letter_list { IncomingLetters }
import ./meeting_parts { MeetingFacts }
import ./next_step { NextStep }
import ./pairing_parts {
  AgeWarning, ApproveButton, CloseButton, CloseDialog, Holdup, Stage, stage_of, title_of,
}
import ./today_card { TodayCard }

view HomeScreen() at "/" in Shell {
  live found = await Server.pairings.list()
  live offers = await Server.schedule.waiting()
  live closures = await Server.closing.recent()
  live is_circus = await Server.account.is_circus()
  live tour = await Server.tour.get()
  var closing: (Text, AtStake)? = none  // a pairing's id, and what would go with it

  <title>"Pen pals"</title>
  <h1>"Pen pals"</h1>
  <div class="with-aside">
    <div class="stack stages">
      if @found.listed.is_empty() { <FirstSteps is_circus={@is_circus}/> }
      if not @offers.listed.is_empty() {
        <div class="stack stage waiting-offers">
          <h2>"Meetings waiting for your answer"</h2>
          <div class="cards">
            for meeting in @offers.listed key meeting.class.id {
              <OfferCard meeting={meeting} today={@offers.today}/>
            }
          </div>
        </div>
      }
      for stage in Stage.all key stage {
        here = @found.listed.filter(pairing => stage_of(pairing, @found.today) == stage)
        if here.is_empty() { continue }
        <div class="stack stage" data-stage={stage.name}>
          <h2>{stage.heading}</h2>
          <div class="cards">
            for pairing in here {
              <PairingCard
                pairing={pairing}
                today={@found.today}
                on.close={@closing = (pairing.id, value)}
              />
            }
          </div>
        </div>
      }
    </div>
    <aside class="stack stages">
      <TodayCard tour={@tour}/>
      <IncomingLetters pairings={@found.listed}/>
      if not @closures.is_empty() { <Closures closures={@closures}/> }
    </aside>
  </div>
  if @closing is some((id, at_stake))
      and @found.listed.first_where(it => it.id == id) is some(pairing) {
    <CloseDialog
      key={id}
      pairing={pairing}
      at_stake={at_stake}
      on.cancel={@closing = none}
      on.closed={@closing = none}
    />
  }
}

view OfferCard(meeting: ListedMeeting, today: Day) {
  live title = "{meeting.class.details.name} in {meeting.class.visit.town}"

  <article class="card stack needs-you">
    <div class="card-title">
      <hgroup>
        <h3>
          if meeting.pupils.first() is some(pupil) {
            <a href="/pen-pals/{meeting.class.id}/{pupil.id}">{@title}</a>
          } else {
            {@title}
          }
        </h3>
        <p>{meeting.class.details.school}</p>
      </hgroup>
    </div>
    <MeetingFacts meeting={meeting} today={today}/>
  </article>
}

fn initial_of(nickname: Str) -> Text {
  for letter in nickname.trim().chars { return "{letter}" }
  ""
}

view PairingCard(pairing: ListedPairing, today: Day, on.close: AtStake) {
  live visit = pairing.class.offer.visit
  live stage = stage_of(pairing, today)
  live screen: Href = "/pen-pals/{pairing.class.offer.id}/{pairing.pupil.id}"

  <article class="card stack pairing-card" class.needs-you={@stage is :yours_to_answer}>
    <div class="card-title">
      <hgroup>
        <h3><a href={@screen}>{title_of(pairing)}</a></h3>
        <p>"Age {pairing.pupil.pupil.age} · {pairing.class.offer.details.school}"</p>
      </hgroup>
      <div class="initial" aria-hidden="true">{initial_of(pairing.pupil.pupil.nickname)}</div>
    </div>
    <ul class="icon-list">
      <li>
        <Icon name={icons.map_pin}/>
        "In {@visit.town} {span_label(@visit.arrives, @visit.leaves, today)}"
      </li>
      if pairing.directions is some(directions) {
        <li class="direction"><Icon name={icons.mailbox}/>{summary_of(directions.to_circus)}</li>
      }
    </ul>
    <NextStep pairing={pairing} today={today}/>
    <AgeWarning pairing={pairing}/>
    <Holdup pairing={pairing} today={today}/>
    <div class="row card-buttons">
      if @stage is :yours_to_answer { <ApproveButton pairing={pairing}/> }
      if pairing.directions is not none {
        <a class="button" href={@screen} aria-label="Letters for {title_of(pairing)}">
          <Icon name={icons.mail}/>
          "Address a letter"
        </a>
      } else {
        <CloseButton pairing={pairing} on.start={on.close(value)}/>
      }
    </div>
  </article>
}

view Closures(closures: List<ListedClosure>) {
  <div class="stack stage">
    <h2>"Closed lately"</h2>
    <ul class="list closures">
      for i, closure in closures key i {
        <li>
          <div>
            "{closure.nickname else "A pupil"} & {closure.class_name}"
            <small>
              "Closed by the {closure.by.name} teacher on {short_day(closure.on)}"
              if not closure.note.is_blank() { ": “{closure.note}”" }
            </small>
          </div>
        </li>
      }
    </ul>
  </div>
}
