// What a teacher sees until they have a pairing.
import icons { Icon }
import ../../src/classes
import ../../src/pupils
import ../../src/tour

pub view FirstSteps(is_circus: Bool) {
  live offered = Server.classes.list()

  if @offered is some(found) {
    <ol class="card first-steps">
      if is_circus {
        <CircusSteps has_classes={not found.listed.is_empty()}/>
      } else {
        <TownSteps has_classes={not found.listed.is_empty()}/>
      }
    </ol>
  }
}

view CircusSteps(has_classes: Bool) {
  live tour = Server.tour.get()
  live listed = Server.pupils.list()

  <Step is_done={(@tour?.stops.size else 0) > 0}>
    <a href="/tour">"Enter the tour"</a>
    <small>"Its towns and dates, where mail can reach you, and how long a letter takes."</small>
  </Step>
  <Step is_done={(@listed?.size else 0) > 0}>
    <a href="/pupils">"List your pupils"</a>
    <small>"Just a nickname and an age for each."</small>
  </Step>
  <Step is_done={has_classes}>
    <a href="/classes">"Gather some classes"</a>
    <small>
      "Send this site's address to the schools ahead. Their teachers join by themselves."
    </small>
  </Step>
  <Step is_done={false}>
    <a href="/matches">"Propose pairings"</a>
    <small>"We suggest those that leave time for a letter and a reply."</small>
  </Step>
}

view TownSteps(has_classes: Bool) {
  <Step is_done={has_classes}>
    <a href="/classes/new">"Offer your class"</a>
    <small>"Choose your town on the tour, and give the children's ages and your holidays."</small>
  </Step>
  <Step is_done={false}>
    <span>"Wait for a proposal"</span>
    <small>"We'll email you when the circus teacher proposes a pupil, to accept or decline."</small>
  </Step>
  <Step is_done={false}>
    <span>"Write back"</span>
    <small>"Each day, we'll show you which stop to send a letter to."</small>
  </Step>
}

view Step(is_done: Bool, children: view()) {
  <li class.done={is_done}>
    <Icon name={if is_done { icons.circle_check } else { icons.circle_dashed }}/>
    <div>children()</div>
    if is_done { <span class="sr-only">"Done"</span> }
  </li>
}
