// The tour. Every teacher sees its towns and dates, and the circus can change it.
import calls
import icons { Icon }
import widgets/dialog
import ../../share/days { Day }
import ../../src/account
import ../../src/tour { ListedStop, PostForm, Visit }
import ./dates { from_today, span_label }
import ./layout { Shell }
import ./tour_forms { NewStopDialog, PostEditor, StopEditor }

view TourScreen() at "/tour" in Shell {
  live tour = await Server.tour.get()
  live is_circus = await Server.account.is_circus()
  live ahead = @tour.stops.filter(stop => stop.visit.leaves >= @tour.today)
  live behind = @tour.stops.filter(stop => stop.visit.leaves < @tour.today)
  var is_adding = false

  <title>"Tour"</title>
  <header>
    <hgroup><h1>"The tour"</h1><p>"Where {@tour.post.circus_name} will be, and when."</p></hgroup>
    if @is_circus {
      <button class="primary" on.click={@is_adding = true}>
        <Icon name={icons.plus}/>"Add a stop"
      </button>
    }
  </header>
  <div class="with-aside">
    <div class="stack">
      if @ahead.is_empty() {
        <p class="empty">
          if @is_circus {
            "Start with where you are now, even if that's winter quarters, so that replies can reach you."
          } else {
            "The circus hasn't announced any towns yet."
          }
        </p>
      }
      <Road stops={@ahead} today={@tour.today}/>
      if not @behind.is_empty() {
        <details>
          <summary>{@behind.size.with_noun("earlier stop", "earlier stops")}</summary>
          <Road stops={@behind} today={@tour.today}/>
        </details>
      }
    </div>
    <PostCard post={@tour.post} may_edit={@is_circus}/>
  </div>
  if @is_adding { <NewStopDialog on.close={@is_adding = false}/> }
}

view Road(stops: List<ListedStop>, today: Day) {
  <ol class="road">
    for stop in stops key stop.visit.id { <StopRow stop={stop} today={today}/> }
  </ol>
}

view StopRow(stop: ListedStop, today: Day) {
  live visit = stop.visit
  live is_here = @visit.arrives <= today <= @visit.leaves
  var is_editing = false

  <li class.here={@is_here}>
    <div>
      <div class="row">
        <h2>{@visit.town}</h2>
        if @is_here { <span class="badge primary">"Here now"</span> }
        if stop.gets_todays_mail {
          <span class="badge airmail">"Letters mailed today go here"</span>
        }
      </div>
      <p class="dates">
        {span_label(@visit.arrives, @visit.leaves, today)}
        if today < @visit.arrives {
          <span class="muted">" · {from_today(@visit.arrives, today)}"</span>
        }
      </p>
      if stop.details is some(details) {
        <p class="muted stop-address">
          if details.address.is_blank() {
            "Takes no mail"
          } else {
            {details.address.lines().join(", ")}
          }
        </p>
      }
    </div>
    if stop.details is some(details) {
      <button class="ghost icon" aria-label="Edit {@visit.town}" on.click={@is_editing = true}>
        <Icon name={icons.pencil}/>
      </button>
      <RemoveStopButton visit={@visit}/>
      if @is_editing {
        <StopEditor
          id={@visit.id}
          details={details}
          is_accepted={stop.is_accepted}
          bookings={stop.bookings}
          today={today}
          on.close={@is_editing = false}
        />
      }
    }
  </li>
}

view RemoveStopButton(visit: Visit) {
  live decision = calls.deciding_on(visit)

  <button
    class="ghost icon"
    aria-label="Remove {visit.town}"
    on.click={
      question = "Take {visit.town} off the tour?"
      if await dialog.confirm(question, accept: "Remove", is_destructive: true) {
        await Server.tour.remove_stop(@decision.seen)
      }
    }
  >
    <Icon name={icons.trash}/>
  </button>
}

view PostCard(post: PostForm, may_edit: Bool) {
  var is_editing = false

  <aside class="card stack">
    <h2>"The post"</h2>
    <dl class="facts">
      <div><dt>"A letter takes"</dt><dd>{post.mailing_days.with_noun("day", "days")}</dd></div>
      <div><dt>"Days to spare"</dt><dd>{post.spare_days.with_noun("day", "days")}</dd></div>
      <div>
        <dt>"A class replies in"</dt>
        <dd>{post.writing_days.with_noun("school day", "school days")}</dd>
      </div>
      <div><dt>"Time zone"</dt><dd>{post.zone else ""}</dd></div>
    </dl>
    <p class="muted">
      "A letter goes to the stop where the circus will be when it's due. If the circus is packing up or on the road that day, it goes to the next stop and waits there."
      if post.spare_days > 0 {
        " One with too few days to spare before the circus leaves is sent on too, if the next stop takes mail and gives it more."
      }
    </p>
    if may_edit {
      <button on.click={@is_editing = true}>"Change name and times"</button>
    }
  </aside>
  if @is_editing { <PostEditor post={post} on.close={@is_editing = false}/> }
}
