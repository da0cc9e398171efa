// The circus teacher's list of pupils.
import calls
import editing { Draft }
import icons { Icon }
import extra/data_table
import widgets/dialog
import ../../src/pairings { ListedPairing }
import ../../src/pupils { ListedPupil }
import ./layout { DialogButtons, Field, Shell }
import ./removing { confirm_removal }

view PupilsScreen() at "/pupils" in Shell {
  live listed = await Server.pupils.list()
  live paired = await Server.pairings.list()
  live columns = [
    data_table.column("pupil.nickname", "Nickname", width: 260),
    data_table.column("pupil.age", "Age", width: 90),
    data_table.column("pen_pals", "Pen pals", cell_class: "wrap", has_data: false),
    data_table.actions_column("Changes", width: 112),
  ]
  live table = data_table.table(
    @listed,
    row => row.id,
    @columns,
    default_sort: "pupil.nickname",
    is_paged: false,
  )
  var edited_id: Text? = none

  <title>"Pupils"</title>
  <header>
    <hgroup>
      <h1>"Pupils"</h1>
      <p>
        "Use nicknames, never real names. A town teacher only sees the pupils you propose to them."
      </p>
    </hgroup>
  </header>
  <NewPupilForm/>
  <data_table.Table table={@table} label="Pupils" empty="No pupils yet. Add the first one above.">
    view cell(row, field) {
      match field {
        "pen_pals" => <PenPals
          pairings={@paired.listed.filter(pairing => pairing.pupil.id == row.id)}
        />
        "actions" => <div class="row-buttons">
          <PupilButtons row={row} on.edit={@edited_id = row.id}/>
        </div>
        else => "{@table.cell_text(row, field)}"
      }
    }
  </data_table.Table>
  if @listed.first_where(row => row.id == @edited_id) is some(row) {
    is_accepted = @paired.listed.any(pairing => {
      pairing.pupil.id == row.id and pairing.accepted?.nickname == row.pupil.nickname
    })

    <PupilEditor row={row} is_accepted={is_accepted} on.close={@edited_id = none}/>
  }
}

view PenPals(pairings: List<ListedPairing>) {
  <div class="row pen-pals">
    if pairings.is_empty() { <span class="muted">"None yet"</span> }
    for pairing in pairings {
      class = pairing.class.offer
      <a href="/pen-pals/{class.id}/{pairing.pupil.id}">
        "{class.details.name}, {class.visit.town}"
        if pairing.directions is none { " (not agreed)" }
      </a>
    }
  </div>
}

view NewPupilForm() {
  <form
    class="card inline-form"
    on.submit={
      _ = await Server.pupils.add(form)
      form.reset()
      Window.focus("new-nickname")
    }
  >
    <Field label="Nickname" name="nickname" id="new-nickname" required autocomplete="off"/>
    <Field label="Age" name="age" inputmode="numeric" required autocomplete="off"/>
    <button class="primary">"Add pupil"</button>
  </form>
}

view PupilButtons(row: ListedPupil, on.edit) {
  live nickname = row.pupil.nickname
  live decision = calls.deciding_on(row)

  <button class="ghost icon" aria-label="Edit {@nickname}" on.click={on.edit()}>
    <Icon name={icons.pencil}/>
  </button>
  <button
    class="ghost icon"
    aria-label="Remove {@nickname}"
    on.click={
      detail = "Any pairings that they have will be closed."
      if await confirm_removal(:pupil(row.id), "Remove {@nickname}?", detail) is some(named) {
        await Server.pupils.remove(@decision.seen, named: named)
      }
    }
  >
    <Icon name={icons.trash}/>
  </button>
}

view PupilEditor(row: ListedPupil, is_accepted: Bool, on.close) {
  var draft = Draft.of(row.pupil)

  <dialog.Dialog aria-label="Edit a pupil" on.close={on.close()}>
    <form
      edits={edit @draft}
      key={row.id}
      on.submit={
        await Server.pupils.update(row.id, form)
        on.close()
      }
    >
      <h2>"Edit {row.pupil.nickname}"</h2>
      if is_accepted {
        <p class="alert warning">
          "A class has accepted “{row.pupil.nickname}”. A new nickname, even a new spelling, has to be accepted again, and letters wait until then."
        </p>
      }
      <Field label="Their nickname" value={edit @draft.nickname} required/>
      <Field label="Their age" value={edit @draft.age} inputmode="numeric" required/>
      <DialogButtons on.cancel={on.close()}/>
    </form>
  </dialog.Dialog>
}
