// The circus's meetings from today on, and the classes that are still to arrange.
import icons { Icon }
import extra/data_table
import ../../share/days { Day }
import ../../src/meetings { ListedMeeting }
import ../../src/schedule
import ./dates { slot_label, span_label }
import ./layout { Shell }
import ./meeting_parts { NoSchool, in_order }

view ScheduleScreen() at "/schedule" in Shell {
  live found = await Server.schedule.get()

  <title>"Schedule"</title>
  <header>
    <hgroup><h1>"Schedule"</h1><p>"The meetings from today on. Times are the circus's."</p></hgroup>
    <button class="screen-only" on.click={Window.print()}>
      <Icon name={icons.printer}/>"Print"
    </button>
  </header>
  <Bookings booked={@found.booked} today={@found.today}/>
  <div class="stack stage">
    <h2>"Still to arrange"</h2>
    if @found.to_arrange.is_empty() {
      <p class="empty">"No class is waiting for a meeting."</p>
    } else {
      <ul class="list to-arrange">
        for meeting in @found.to_arrange key meeting.class.id {
          <ToArrange meeting={meeting} today={@found.today}/>
        }
      </ul>
    }
  </div>
}

fn plain_column(field: Str, label: Str) -> data_table.Column {
  data_table.column(field, label, sortable: false, cell_class: "wrap", has_data: false)
}

view Bookings(booked: List<ListedMeeting>, today: Day) {
  live columns = [
    plain_column("when", "When"),
    plain_column("class_name", "Class"),
    plain_column("school", "School"),
    plain_column("place", "Place"),
    plain_column("nicknames", "Pupils"),
  ]

  // It's all on one page, since a list that's only drawn where it's in view wouldn't print whole.
  live query = data_table.Query { page_size: max(booked.size, 1) }
  live table = data_table.table(booked, meeting => meeting.class.id, @columns, @query)

  <data_table.Table
    table={@table}
    label="Meetings"
    class="schedule"
    empty="No meetings are booked yet."
  >
    view cell(meeting, field) {
      plan = meeting.booked else return
      details = meeting.class.details
      match field {
        "when" => <div>
          <strong>{slot_label(plan.slot, today)}</strong>
          <NoSchool class={details} day={plan.slot.day}/>
        </div>
        "class_name" => "{details.name}"
        "school" => "{details.school}, {meeting.class.visit.town}"
        "place" => "{plan.place}"
        else => <Pupils meeting={meeting}/>
      }
    }
  </data_table.Table>
}

// Each name leads to that pairing's screen, where the meeting is arranged.
view Pupils(meeting: ListedMeeting) {
  <span class="nicknames">
    if meeting.pupils.is_empty() { <span class="badge warning">"On hold"</span> }
    for i, it in in_order(meeting.pupils) {
      if i > 0 { ", " }
      <a href="/pen-pals/{meeting.class.id}/{it.id}">{it.pupil.nickname}</a>
    }
  </span>
}

view ToArrange(meeting: ListedMeeting, today: Day) {
  live visit = meeting.class.visit

  <li>
    <div>
      <span><strong>{meeting.class.details.name}</strong>" with "<Pupils meeting={meeting}/></span>
      <small>
        "{meeting.class.details.school} · {@visit.town}, {span_label(@visit.arrives, @visit.leaves, today)}"
      </small>
      if meeting.offer is some(offer) {
        <small>
          "The {if offer.by is :circus { "circus" } else { "class" }} has offered {slot_label(offer.plan.slot, today)}."
        </small>
      }
    </div>
  </li>
}
