// The deadlines for the first letter and its reply, drawn against the tour and the holidays.
import ../../share/days { Day }
import ../../src/letters { ListedLetter }
import ../../src/pairings { ListedPairing }
import ../../src/state { Side }
import ../../src/timing { Deadlines }
import ../../src/tour { Visit }
import ./dates { day_label, short_day }

// The days that the drawing covers, including both.
data Scale { first: Day, last: Day }

// It begins today, unless that would squeeze the deadlines into a corner or leave them out.
fn Scale.new(by: Deadlines, visit: Visit, today: Day) -> Scale {
  Scale { first: today.clamp(by.mail_letter - 21, by.mail_letter), last: visit.arrives + 6 }
}

fn Scale.percent(self, days: Int) -> F64 { F64(days) * 100.0 / F64(@last - @first + 1) }

pub view Timeline(pairing: ListedPairing, by: Deadlines, stops: List<Visit>, today: Day) {
  live class = pairing.class.offer
  live scale = Scale(by, @class.visit, today)

  <div class="timeline" role="img" aria-label="The deadlines below, drawn on a calendar">
    <span>"Circus"</span>
    <div class="lane stops">
      for stop in stops {
        <Bar
          scale={@scale}
          first={stop.arrives}
          last={stop.leaves}
          label={stop.town}
          class.meeting={stop.id == @class.visit.id}
        />
      }
    </div>
    <span>"Letters"</span>
    <div class="lane letters">
      <Bar scale={@scale} first={by.mail_letter} last={by.class_reads - 1} label="Letter"/>
      <Bar
        scale={@scale}
        first={by.class_reads}
        last={by.mail_reply}
        label="Writing"
        class="writing"
      />
      <Bar scale={@scale} first={by.mail_reply + 1} last={by.pupil_reads} label="Reply"/>
    </div>
    <span>"Holidays"</span>
    <div class="lane holidays">
      for i, holiday in @class.details.holidays key i {
        <Bar
          scale={@scale}
          first={holiday.first.day_number()}
          last={holiday.last.day_number()}
          label="No school"
        />
      }
    </div>
    <span></span>
    <div class="axis">
      <span>{short_day(@scale.first)}</span><span>{short_day(@scale.last)}</span>
    </div>
    if today <= @scale.last and today >= @scale.first {
      <div class="now"><div style.left="{@scale.percent(today - @scale.first)}%">"Today"</div></div>
    }
  </div>
  <DeadlineList pairing={pairing} by={by}/>
}

view Bar(scale: Scale, first: Day, last: Day, label: Str, ...div) {
  live start = max(first, scale.first)
  live length = min(last, scale.last) - @start + 1

  if @length > 0 {
    <div
      style.left="{scale.percent(@start - scale.first)}%"
      style.width="{scale.percent(@length)}%"
      class.too-narrow={scale.percent(@length) < 6.0}
      title="{label}: {short_day(first)} – {short_day(last)}"
      ...
    >
      {label}
    </div>
  }
}

view DeadlineList(pairing: ListedPairing, by: Deadlines) {
  live nickname = pairing.pupil.pupil.nickname
  live visit = pairing.class.offer.visit

  <dl class="deadlines">
    <div><dt>"{@nickname} mails a letter by"</dt><dd>{day_label(by.mail_letter)}</dd></div>
    <div><dt>"The class has it by"</dt><dd>{day_label(by.class_reads)}</dd></div>
    <div><dt>"They mail a reply by"</dt><dd>{day_label(by.mail_reply)}</dd></div>
    <div><dt>"{@nickname} has it by"</dt><dd>{day_label(by.pupil_reads)}</dd></div>
    <div><dt>"The circus arrives"</dt><dd>{day_label(@visit.arrives)}</dd></div>
  </dl>
}

// The day that the class is due its first letter, if one has been mailed and none has arrived.
fn first_letter_due(letters: [ListedLetter]) -> Day? {
  sent = letters.filter(letter => letter.sender is :circus)
  if sent.any(letter => letter.is_received) { none } else { sent.map(letter => letter.due).min() }
}

// Says what's next in the first exchange of an accepted pairing, going by the letters that are
// listed. The deadlines don't wait while a new address, nickname or town does.
pub view NextStep(pairing: ListedPairing, today: Day) {
  live has_letter = pairing.letters.any(letter => letter.sender is :circus)
  live awaited = first_letter_due(pairing.letters)
  live has_reply = pairing.letters.any(letter => letter.sender is :town)

  if pairing.approvals.town is :awaited or today >= pairing.class.offer.visit.arrives { return }
  if @has_letter and @has_reply {
    <BothHaveWritten pairing={pairing} today={today}/>
  } else if pairing.class.deadlines is some(by) {
    (what, deadline) = if @has_letter {
      (Text("The class's reply"), by.mail_reply)
    } else {
      ("{pairing.pupil.pupil.nickname}'s first letter", by.mail_letter)
    }

    if today > deadline {
      <p class="next-step danger">
        "{what} should have been mailed by {day_label(deadline)}. They may meet before the reply comes."
      </p>
    } else if @awaited is some(due) and due > by.class_reads {
      verb = if today <= due { "isn't" } else { "wasn't" }
      <p class="next-step danger">
        "{what} should be mailed by {day_label(deadline)}, but {pairing.pupil.pupil.nickname}'s letter {verb} due until {day_label(due)}. They may meet before the reply comes."
      </p>
    } else {
      <p class="next-step">"{what} should be mailed by {day_label(deadline)}."</p>
    }
  } else {
    <p class="next-step danger">
      "The dates have changed, and a reply can no longer arrive before they meet."
    </p>
  }
}

// Says what's wrong with the best of one side's letters, or none if any is in time.
fn trouble_with(letters: [ListedLetter], sender: Side) -> Str? {
  not_late = letters.filter(letter => letter.sender == sender and not letter.is_late)
  if not_late.is_empty() { return "is late, so they may meet before it comes" }
  if not_late.all(letter => letter.may_miss) { "may miss the circus" } else { none }
}

view BothHaveWritten(pairing: ListedPairing, today: Day) {
  live pupils_trouble = trouble_with(pairing.letters, :circus)
  live class_trouble = trouble_with(pairing.letters, :town)

  if @pupils_trouble is none and @class_trouble is none {
    <p class="next-step success">"Both sides have written."</p>
  } else {
    <p class="next-step danger">
      if @pupils_trouble is some(trouble) { "{pairing.pupil.pupil.nickname}'s letter {trouble}. " }
      if @class_trouble is some(trouble) {
        "The class's letter {trouble}. "
        if pairing.class.deadlines is some(by) and today <= by.mail_reply {
          "Another should be mailed by {day_label(by.mail_reply)}."
        }
      }
    </p>
  }
}
