// The screens on which a town teacher offers a class, and changes it.
import editing { Draft }
import icons { Icon }
import router
import ../../src/classes { ClassForm }
import ../../src/tour
import ./dates { span_label }
import ./layout { DialogButtons, Field, Shell }

view NewClassScreen() at "/classes/new" in Shell {
  live tour = await Server.tour.get()
  live ahead = @tour.stops.map(stop => stop.visit).filter(visit => visit.arrives > @tour.today)
  var draft = Draft<ClassForm>.blank()

  <title>"Offer a class"</title>
  <h1>"Offer a class"</h1>
  if @ahead.is_empty() {
    <p class="empty">"The circus hasn't announced any more towns yet. Please look again soon."</p>
  } else {
    <form
      class="card long-form"
      edits={edit @draft}
      key={1}
      on.submit={
        _ = await Server.classes.offer(form)
        router.push("/classes")
      }
    >
      <div>
        <label>
          "Your town"
          <select name="stop_id" required>
            <option value="">"Choose a stop on the tour"</option>
            for visit in @ahead {
              <option value={visit.id}>
                "{visit.town}, {span_label(visit.arrives, visit.leaves, @tour.today)}"
              </option>
            }
          </select>
        </label>
      </div>
      <ClassFields details={edit @draft}/>
      <DialogButtons accept="Offer this class" on.cancel={router.push("/classes")}/>
    </form>
  }
}

view EditClassScreen(id: Text) at "/classes/{id}/edit" in Shell {
  live class = await Server.classes.get(id)
  var draft = Draft.of(@class.details)

  <title>"Edit a class"</title>
  <h1>"{@class.details.name} in {@class.visit.town}"</h1>
  <form
    class="card long-form"
    edits={edit @draft}
    key={id}
    on.submit={
      await Server.classes.update(id, form)
      router.push("/classes")
    }
  >
    <ClassFields details={edit @draft}/>
    <DialogButtons on.cancel={router.push("/classes")}/>
  </form>
}

view ClassFields(edit details: Draft<ClassForm>) {
  <div class="pair">
    <Field label="Class" value={edit @details.name} required/>
    <Field label="School" value={edit @details.school} required/>
  </div>
  <div>
    <label>
      "School's address"
      <textarea rows="3" value={edit @details.address} required></textarea>
    </label>
    <small class="hint">
      "If you change the class's name, the school or its address later, the circus teacher has to approve it again."
    </small>
  </div>
  <div class="pair triple">
    <Field label="Youngest age" inputmode="numeric" value={edit @details.youngest} required/>
    <Field label="Oldest age" inputmode="numeric" value={edit @details.oldest} required/>
    <Field label="Pen pals wanted" inputmode="numeric" value={edit @details.places} required/>
  </div>
  <HolidayFields details={edit @details}/>
  <div>
    <label>
      "A word about the class (optional)"
      <textarea rows="2" value={edit @details.about}></textarea>
    </label>
    <small class="hint">"What they're curious about. Please leave out children's names."</small>
  </div>
}

view HolidayFields(edit details: Draft<ClassForm>) {
  <fieldset class="stack holidays-field">
    <legend>"School holidays"</legend>
    <small class="hint">
      "Add any up to the end of the visit. We won't count on your class in those, or at weekends."
    </small>
    for i, holiday in @details.holidays {
      <div class="holiday-row">
        <Field label="First day off" type="date" value={edit @details.holidays[i].first} required/>
        <Field label="Last day off" type="date" value={edit @details.holidays[i].last} required/>
        <button
          type="button"
          class="ghost icon"
          aria-label="Remove holiday {i + 1}"
          on.click={_ = @details.holidays.remove(i)}
        >
          <Icon name={icons.x}/>
        </button>
      </div>
    }
    <div>
      <button type="button" on.click={@details.holidays.add().id.set(Random.below(1 << 50))}>
        <Icon name={icons.plus}/>
        "Add a holiday"
      </button>
    </div>
  </fieldset>
}
