// The classes on offer. The circus sees them all, and a town teacher sees their own.
import calls
import icons { Icon }
import ../../share/days { Day }
import ../../src/account
import ../../src/classes { ListedClass, ShownClass }
import ./class_parts { ClassFacts, TimeLeft, ages_label }
import ./layout { Shell }
import ./removing { confirm_removal }

view ClassesScreen() at "/classes" in Shell {
  live found = await Server.classes.list()
  live is_circus = await Server.account.is_circus()
  live ahead = @found.listed.filter(listed => listed.offer.visit.leaves >= @found.today)
  live behind = @found.listed.filter(listed => listed.offer.visit.leaves < @found.today)

  <title>"Classes"</title>
  <header>
    if @is_circus {
      <hgroup>
        <h1>"Classes down the road"</h1>
        <p>"Anyone can offer a class, so check with the school before you propose a pupil."</p>
      </hgroup>
    } else {
      <hgroup>
        <h1>"Your classes"</h1><p>"Only you and the circus's teachers can see these."</p>
      </hgroup>
      <a class="button primary" href="/classes/new"><Icon name={icons.plus}/>"Offer a class"</a>
    }
  </header>
  if @ahead.is_empty() {
    <p class="empty">
      if @is_circus {
        "No classes yet. Send this site's address to the schools on your tour, and their teachers can join."
      } else {
        "Offer a class, and the circus teacher will propose pen pals for it."
      }
    </p>
  }
  <ClassCards classes={@ahead} today={@found.today}/>
  if not @behind.is_empty() {
    <details>
      <summary>
        {@behind.size.with_noun("class in an earlier town", "classes in earlier towns")}
      </summary>
      <ClassCards classes={@behind} today={@found.today}/>
    </details>
  }
}

view ClassCards(classes: List<ListedClass>, today: Day) {
  <div class="cards">
    for listed in classes key listed.offer.id { <ClassCard listed={listed} today={today}/> }
  </div>
}

view ClassCard(listed: ListedClass, today: Day) {
  live details = listed.offer.details

  <article class="card stack class-card">
    <div class="card-title">
      <hgroup>
        <h2>{@details.name}</h2>
        <p>
          "{ages_label(@details)} · {listed.places_taken} of {@details.places.with_noun("place", "places")} taken"
        </p>
      </hgroup>
      if listed.is_mine {
        <a
          class="button ghost icon"
          href="/classes/{listed.offer.id}/edit"
          aria-label="Edit {@details.name}"
        >
          <Icon name={icons.pencil}/>
        </a>
      }
      <RemoveClassButton class={listed.offer}/>
    </div>
    <ClassFacts listed={listed} today={today}/>
    <TimeLeft listed={listed} today={today}/>
  </article>
}

view RemoveClassButton(class: ShownClass) {
  live decision = calls.deciding_on(class)

  <button
    class="ghost icon"
    aria-label="Remove {class.details.name}"
    on.click={
      question = "Take {class.details.name} off the list?"
      detail = "Any pairings that it has will be closed."
      if await confirm_removal(:class(class.id), question, detail) is some(named) {
        await Server.classes.remove(@decision.seen, named: named)
      }
    }
  >
    <Icon name={icons.trash}/>
  </button>
}
