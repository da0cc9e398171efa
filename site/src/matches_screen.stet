// The pairings that the circus teacher could propose today.
import avatar { Avatar }
import calls
import widgets/toasts
import ../../share/days { Day }
import ../../src/classes { ShownClass }
import ../../src/pairings { Pair }
import ../../src/suggestions { Candidate, LeftOut, Opening, Reason, Standing }
import ./class_parts { ClassFacts, TimeLeft, ages_label }
import ./layout { Shell }

view MatchesScreen() at "/matches" in Shell {
  live found = await Server.suggestions.get()
  live openings = @found.openings
    .filter(opening => not opening.candidates.is_empty())
    .sorted_by(opening => not opening.candidates.any(candidate => candidate.standing is :suggested))

  <title>"Matches"</title>
  <header>
    <hgroup>
      <h1>"Matches"</h1>
      <p>
        "Each of these leaves time for a letter and a reply. Anyone can offer a class, so check with the school before you propose."
      </p>
    </hgroup>
  </header>
  if @openings.is_empty() {
    <p class="empty">
      <span>
        "No class can take one of your pupils right now. "
        <a href="/classes">"See the classes and their deadlines"</a>
      </span>
    </p>
  }
  for opening in @openings key opening.class.offer.id {
    <OpeningCard opening={opening} today={@found.today}/>
  }
  if not @found.left_out.is_empty() { <LeftOutList left_out={@found.left_out}/> }
}

view OpeningCard(opening: Opening, today: Day) {
  live class = opening.class.offer
  live suggested = opening.candidates.filter(candidate => candidate.standing is :suggested)
  live others = opening.candidates.filter(candidate => candidate.standing is not :suggested)

  <article class="card opening">
    <div class="stack">
      <div class="card-title">
        <hgroup>
          <h2>{@class.details.name}</h2>
          <p>
            "{ages_label(@class.details)} · {opening.places_left.with_noun("place", "places")} left"
          </p>
        </hgroup>
      </div>
      <ClassFacts listed={opening.class} today={today}/>
      <TimeLeft listed={opening.class} today={today}/>
    </div>
    <div class="stack">
      <h3>"Suggested"</h3>
      if @suggested.is_empty() {
        <p class="muted">"Nobody, though you can still choose a pupil yourself."</p>
      } else {
        <Candidates candidates={@suggested} class={@class}/>
      }
      if not @others.is_empty() {
        <details>
          <summary>
            "{@others.size.with_noun("other pupil", "other pupils")} of the right age"
          </summary>
          <Candidates candidates={@others} class={@class}/>
        </details>
      }
    </div>
  </article>
}

view Candidates(candidates: List<Candidate>, class: ShownClass) {
  <ul class="list candidates">
    for candidate in candidates key candidate.pupil.id {
      <CandidateRow candidate={candidate} class={class}/>
    }
  </ul>
}

table remark_on(standing: Standing) -> Str {
  :suggested     => ""
  :waiting       => " · has no pen pal yet"
  :has_pen_pal   => " · already has a pairing"
  :closed_before => " · this pairing was closed before"
}

view CandidateRow(candidate: Candidate, class: ShownClass) {
  live pupil = candidate.pupil.pupil
  live decision = calls.deciding_on(Pair { pupil: candidate.pupil, offer: class })

  <li data-standing={candidate.standing.name}>
    <Avatar name={@pupil.nickname}/>
    <div>
      <strong>{@pupil.nickname}</strong>
      <small>"Age {@pupil.age}{remark_on(candidate.standing)}"</small>
    </div>
    <button
      class.primary={candidate.standing is :suggested}
      aria-label="Propose {@pupil.nickname} to {class.details.name}"
      on.click={
        done = "You've proposed {@pupil.nickname} to {class.details.name}."
        await Server.pairings.propose(@decision.seen)
        toasts.show(done, kind: :success)
      }
    >
      "Propose"
    </button>
  </li>
}

table explain(reason: Reason) -> Str {
  :no_class_of_that_age => "No class ahead takes that age."
  :no_time              => "There isn't time to write to any class of that age."
  :no_place             => "The classes of that age are spoken for, or have been tried before."
}

view LeftOutList(left_out: List<LeftOut>) {
  <div class="stack stage">
    <h2>"No suggestion yet"</h2>
    <ul class="list left-out">
      for entry in left_out key entry.pupil.id {
        <li>
          <Avatar name={entry.pupil.pupil.nickname}/>
          <div>
            <strong>{entry.pupil.pupil.nickname}</strong>
            <small>"Age {entry.pupil.pupil.age} · {explain(entry.reason)}"</small>
          </div>
        </li>
      }
    </ul>
  </div>
}
