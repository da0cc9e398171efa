// The dialogs in which the circus changes its tour.
import editing { Draft }
import locale
import widgets/dialog
import ../../src/tour { PostForm, StopForm }
import ./layout { DialogButtons, Field }

pub view NewStopDialog(on.close) {
  var draft = Draft<StopForm>.blank()

  <dialog.Dialog aria-label="New stop" on.close={on.close()}>
    <form
      edits={edit @draft}
      key={1}
      on.submit={
        _ = await Server.tour.add_stop(form)
        on.close()
      }
    >
      <h2>"A new stop"</h2>
      <StopFields stop={edit @draft}/>
      <DialogButtons on.cancel={on.close()}/>
    </form>
  </dialog.Dialog>
}

pub view StopEditor(id: Text, details: StopForm, on.close) {
  var draft = Draft.of(details)

  <dialog.Dialog aria-label="Edit a stop" on.close={on.close()}>
    <form
      edits={edit @draft}
      key={id}
      on.submit={
        await Server.tour.update_stop(id, form)
        on.close()
      }
    >
      <h2>"The stop in {details.town}"</h2>
      <StopFields stop={edit @draft}/>
      <DialogButtons on.cancel={on.close()}/>
    </form>
  </dialog.Dialog>
}

view StopFields(edit stop: Draft<StopForm>) {
  <Field label="Town" value={edit @stop.town} required autocomplete="off"/>
  <div class="pair">
    <Field label="Arrives" type="date" value={edit @stop.arrives} required/>
    <Field label="Leaves" type="date" value={edit @stop.leaves} required/>
  </div>
  <div>
    <label>"Address for mail" <textarea rows="3" value={edit @stop.address}></textarea></label>
    <small class="hint">
      "A place that will hold letters until you come. Leave it blank if this stop takes no mail."
    </small>
  </div>
}

pub view PostEditor(post: PostForm, on.close) {
  live zones = Server.tour.zones()
  var draft = Draft.of(post)

  <dialog.Dialog aria-label="Name and times" on.close={on.close()}>
    <form
      edits={edit @draft}
      key={1}
      on.submit={
        await Server.tour.set_post(form)
        on.close()
      }
    >
      <h2>"Name and times"</h2>
      <Field
        label="The circus's name"
        hint="It goes on every envelope."
        value={edit @draft.circus_name}
        required
      />
      <div class="pair">
        <Field
          label="Days in the mail"
          hint="Allow for weekends."
          inputmode="numeric"
          value={edit @draft.mailing_days}
          required
        />
        <Field
          label="School days to reply"
          inputmode="numeric"
          value={edit @draft.writing_days}
          required
        />
      </div>
      <label>
        "The circus's time zone"
        <select value={edit @draft.zone}>
          for zone in (@zones else [copy post.zone]) { <option value={zone}>{zone}</option> }
        </select>
      </label>
      if locale.zone_name() is some(own) and own != @draft.zone.text() {
        <button type="button" class="link" on.click={@draft.zone.set(own)}>"Use {own}"</button>
      }
      <DialogButtons on.cancel={on.close()}/>
    </form>
  </dialog.Dialog>
}
