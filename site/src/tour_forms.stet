// The dialogs in which the circus changes its tour.
import calls
import editing { Draft }
import text_search
import widgets/combobox { Option }
import widgets/dialog
import ../../share/days { Day, date_of }
import ../../src/bookings { ListedBooking }
import ../../src/tour { PostForm, StopForm }
import ./dates { slot_label }
import ./layout { DialogButtons, Field }

pub view NewStopDialog(on.close) {
  var draft = Draft<StopForm>.blank()

  <dialog.Dialog aria-label="New stop" on.close={on.close()}>
    <form
      edits={edit @draft}
      key={1}
      on.submit={
        _ = await Server.tour.add_stop(form)
        on.close()
      }
    >
      <h2>"A new stop"</h2>
      <StopFields stop={edit @draft}/>
      <DialogButtons on.cancel={on.close()}/>
    </form>
  </dialog.Dialog>
}

pub view StopEditor(
  id: Text,
  details: StopForm,
  is_accepted: Bool,
  bookings: List<ListedBooking>,
  today: Day,
  on.close,
) {
  var draft = Draft.of(details)
  live decision = calls.deciding_on(bookings)
  live left_out = bookings.filter(booking => {
    day = date_of(booking.slot.day)
    (@draft.arrives.value() is some(arrives) and day < arrives)
      or (@draft.leaves.value() is some(leaves) and leaves < day)
  })

  <dialog.Dialog aria-label="Edit a stop" on.close={on.close()}>
    <form
      edits={edit @draft}
      key={id}
      on.submit={
        await Server.tour.update_stop(id, @decision.seen, form)
        on.close()
      }
    >
      <h2>"The stop in {details.town}"</h2>
      <p class="muted">
        "Any classes stay with this stop, and their deadlines follow its dates. For a different town, add a new stop instead."
      </p>
      if is_accepted {
        <p class="alert warning">
          "A class has accepted a pen pal for “{details.town}”. A new town, even a new spelling, has to be accepted again, and letters wait until then."
        </p>
      }
      <StopFields stop={edit @draft}/>
      if not @left_out.is_empty() {
        <div class="alert warning calling-off" role="status">
          <div>
            "Saving these dates calls off:"
            <ul>
              for booking in @left_out {
                <li>"{booking.class_name}, {slot_label(booking.slot, today)}"</li>
              }
            </ul>
            "Changing the dates back won't undo that."
          </div>
        </div>
      }
      <DialogButtons on.cancel={on.close()}/>
    </form>
  </dialog.Dialog>
}

view StopFields(edit stop: Draft<StopForm>) {
  <Field label="Town" value={edit @stop.town} required autocomplete="off"/>
  <div class="pair">
    <Field label="Arrives" type="date" value={edit @stop.arrives} required/>
    <Field label="Leaves" type="date" value={edit @stop.leaves} required/>
  </div>
  <div>
    <label>"Address for mail" <textarea rows="3" value={edit @stop.address}></textarea></label>
    <small class="hint">
      "A place that will hold letters until you come. Leave it blank if this stop takes no mail."
    </small>
  </div>
}

pub view PostEditor(post: PostForm, on.close) {
  var draft = Draft.of(post)

  <dialog.Dialog aria-label="Name and times" on.close={on.close()}>
    <form
      edits={edit @draft}
      key={1}
      on.submit={
        await Server.tour.set_post(form)
        on.close()
      }
    >
      <h2>"Name and times"</h2>
      <Field
        label="The circus's name"
        hint="It goes on every envelope."
        value={edit @draft.circus_name}
        required
      />
      <div class="pair">
        <Field
          label="Days in the mail"
          hint="Allow for weekends."
          inputmode="numeric"
          value={edit @draft.mailing_days}
          required
        />
        <Field
          label="Days to spare"
          hint="In case a letter to the circus is late. From 0 to 7."
          inputmode="numeric"
          value={edit @draft.spare_days}
          required
        />
      </div>
      <Field
        label="School days to reply"
        inputmode="numeric"
        value={edit @draft.writing_days}
        required
      />
      <ZoneField zone={edit @draft.zone} saved={post.zone}/>
      <DialogButtons on.cancel={on.close()}/>
    </form>
  </dialog.Dialog>
}

fn zone_option(name: Str) -> Option { Option { value: name, label: name.replace("_", " ") } }

view ZoneField(edit zone: Draft<Text?>, saved: Text?) {
  live names = Server.tour.zones()
  var typed = ""
  live options = @names.map(all => {
    all.map(name => zone_option(name)).filter(option => text_search.contains(option.label, @typed))
  })

  <div>
    <label>
      "The circus's time zone"
      <combobox.SelectField
        value={edit @zone}
        options={@options}
        saved={saved.map(name => zone_option(name))}
        on.search={@typed = value}
        required
      />
    </label>
    <small class="hint">
      "Type a large city nearby. Each day's addresses change at its midnight."
    </small>
  </div>
}
