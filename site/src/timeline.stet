// The deadlines for the first letter and its reply, drawn against the tour and the holidays.
import ../../share/days { Day }
import ../../src/pairings { ListedPairing }
import ../../src/timing { Deadlines }
import ../../src/tour { Visit }
import ./dates { day_label, short_day }

// The days that the drawing covers, including both.
data Scale { first: Day, last: Day }

// It begins today, unless that would squeeze the deadlines into a corner or leave them out.
fn Scale.new(by: Deadlines, visit: Visit, today: Day) -> Scale {
  Scale { first: today.clamp(by.mail_letter - 21, by.mail_letter), last: visit.arrives + 6 }
}

fn Scale.percent(self, days: Int) -> F64 { F64(days) * 100.0 / F64(@last - @first + 1) }

pub view Timeline(pairing: ListedPairing, by: Deadlines, stops: List<Visit>, today: Day) {
  live class = pairing.class.offer
  live scale = Scale(by, @class.visit, today)

  <div class="timeline" role="img" aria-label="The deadlines below, drawn on a calendar">
    <span>"Circus"</span>
    <div class="lane stops">
      for stop in stops {
        <Bar
          scale={@scale}
          first={stop.arrives}
          last={stop.leaves}
          label={stop.town}
          class.meeting={stop.id == @class.visit.id}
        />
      }
    </div>
    <span>"Letters"</span>
    <div class="lane letters">
      <Bar scale={@scale} first={by.mail_letter} last={by.class_reads - 1} label="Letter"/>
      <Bar
        scale={@scale}
        first={by.class_reads}
        last={by.mail_reply}
        label="Writing"
        class="writing"
      />
      <Bar scale={@scale} first={by.mail_reply + 1} last={by.pupil_reads} label="Reply"/>
    </div>
    <span>"Holidays"</span>
    <div class="lane holidays">
      for i, holiday in @class.details.holidays key i {
        <Bar
          scale={@scale}
          first={holiday.first.day_number()}
          last={holiday.last.day_number()}
          label="No school"
        />
      }
    </div>
    <span></span>
    <div class="axis">
      <span>{short_day(@scale.first)}</span><span>{short_day(@scale.last)}</span>
    </div>
    if today <= @scale.last and today >= @scale.first {
      <div class="now"><div style.left="{@scale.percent(today - @scale.first)}%">"Today"</div></div>
    }
  </div>
  <DeadlineList pairing={pairing} by={by}/>
}

view Bar(scale: Scale, first: Day, last: Day, label: Str, ...div) {
  live start = max(first, scale.first)
  live length = min(last, scale.last) - @start + 1

  if @length > 0 {
    <div
      style.left="{scale.percent(@start - scale.first)}%"
      style.width="{scale.percent(@length)}%"
      class.too-narrow={scale.percent(@length) < 6.0}
      title="{label}: {short_day(first)} – {short_day(last)}"
      ...
    >
      {label}
    </div>
  }
}

view DeadlineList(pairing: ListedPairing, by: Deadlines) {
  live nickname = pairing.pupil.pupil.nickname
  live visit = pairing.class.offer.visit

  <dl class="deadlines">
    <div><dt>"{@nickname} mails a letter by"</dt><dd>{day_label(by.mail_letter)}</dd></div>
    <div><dt>"The class has it by"</dt><dd>{day_label(by.class_reads)}</dd></div>
    <div><dt>"They mail a reply by"</dt><dd>{day_label(by.mail_reply)}</dd></div>
    <div><dt>"{@nickname} has it by"</dt><dd>{day_label(by.pupil_reads)}</dd></div>
    <div><dt>"The circus arrives"</dt><dd>{day_label(@visit.arrives)}</dd></div>
  </dl>
}
