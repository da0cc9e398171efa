// What the teachers are told about the first letter and its reply.
import calls { Seen }
import test_tabs { css }
import server/scenarios { TestClient, checkpoint, wait }
import ../share/days { Day, date_of }
import ./cast { Setting, agreed, mailing, on_weekly_tour }
import ./classes { HolidayForm }
import ./letters
import ./mail { mail_since }
import ./main { play }
import ./pairings
import ./screens { glance }
import ./steps { change_class, change_stop, day, mail_a_letter, pairing_of, rewrite }
import ./tour

with scenarios, test_tabs

test "a first letter that's mailed too late doesn't end the warning" {
  play(() => {
    scene = agreed()
    wait(24h * 21)
    mail_a_letter(scene.rosa, scene.owls, scene.pip)
    tab = each(copy scene.rosa, copy scene.ann).open_tab(each("/", scene.screen()))
    expect tab.texts(css(".next-step.danger")) == [
      "The class's reply should be mailed by Tue, Mar 23, but Pip's letter isn't due until Fri, Mar 26. They may meet before the reply comes.",
    ]
  })
}

test "a first letter is in time on the day of its deadline, and not on the day after" {
  play(() => {
    (scene, (days, warnings)) = (agreed(), each((14, 0), (15, 1)))
    wait(24h * days)
    mail_a_letter(scene.rosa, scene.owls, scene.pip)
    expect scene.ann.open_tab("/").count(css(".next-step.danger")) == warnings
  })
}

test "the deadline is still shown while a new address waits for approval" {
  play(() => {
    scene = agreed()
    rewrite(scene.ann, scene.owls, :address)
    wait(24h * 15)
    tab = each(copy scene.rosa, copy scene.ann).open_tab(each("/", scene.screen()))
    expect tab.texts(css(".next-step.danger")) == [
      "Pip's first letter should have been mailed by Mon, Mar 15. They may meet before the reply comes.",
    ]
  })
}

// ## Against a plain model

type DayOfMarch = Int where 1 <= it <= 29

// What has happened by the day that the teachers look. The class hasn't replied.
data Story {
  today: DayOfMarch,
  mailed: DayOfMarch?,  // Pip's letter, unless that's after today
  has_arrived: Bool,
  week_off: DayOfMarch?,  // It's entered after the letter is mailed.
  is_readdressed: Bool,
}

fn march(day_of_month: Int) -> Day { day("03-01") + day_of_month - 1 }

// Follows the letter forward. A reply that's mailed after March 23 misses Corfe.
fn can_be_answered(story: Story, mailed: Int?) -> Bool {
  due = if mailed is not none and story.has_arrived { 1 } else { (mailed else story.today) + 4 }
  var days_spent = 0
  for date in due..=23 {
    if date % 7 is 6 | 0 or (story.week_off is some(first) and first <= date < first + 7) {
      continue
    }

    days_spent += 1
    if days_spent >= 3 and date >= story.today { return true }
  }

  false
}

test "both teachers are warned exactly when no reply can come before the visit" (story: Story) {
  set_time_limit(2m)
  play(() => {
    scene = agreed()
    mailed = if story.mailed is some(date) and date <= story.today { story.mailed } else { none }
    if mailed is some(date) {
      wait(24h * (date - 1), jumps: 1)
      mail_a_letter(scene.rosa, scene.owls, scene.pip)
      id = copy pairing_of(scene.ann, scene.owls, scene.pip).letters[0].id
      scene.ann.send(Server.letters.set_received(scene.owls, scene.pip, id, story.has_arrived))
    }

    wait(24h * (story.today - (mailed else 1)), jumps: 1)
    if story.week_off is some(first) {
      off = HolidayForm { id: 1, first: date_of(march(first)), last: date_of(march(first + 6)) }
      change_class(scene.ann, scene.owls, class => class.holidays = [off])
    }

    if story.is_readdressed { rewrite(scene.ann, scene.owls, :address) }
    for (teacher, screen) in [(copy scene.rosa, Text("/")), (copy scene.ann, scene.screen())] {
      tab = teacher.open_tab(screen)
      expect tab.count(css(".next-step")) == 1
      expect tab.is_visible(css(".next-step.danger")) == not can_be_answered(story, mailed)
    }
  })
}

// ## Once both sides have written

const good_news: List<Text> = ["Both sides have written."]

// The line that both teachers have, on their first screens and on the pairing's. Anything but the
// good news has to look like a warning.
fn next_step(scene: Setting) -> List<Text> {
  words = glance(scene.ann, "/", ".next-step")
  look = if words == good_news { ".next-step.success" } else { ".next-step.danger" }
  expect glance(scene.rosa, "/", look) == words
  expect glance(scene.ann, scene.screen(), look) == words
  expect glance(scene.rosa, scene.screen(), look) == words
  words
}

fn tick_off(scene: Setting, teacher: TestClient, mailed: Day) {
  pairing = pairing_of(teacher, scene.owls, scene.pip)
  letter = pairing.letters.first_where(it => it.sender != pairing.side and it.mailed == mailed)
    else panic("no letter was mailed then")
  teacher.send(Server.letters.set_received(scene.owls, scene.pip, letter.id, true))
}

test "a reply that goes to the class's own town is late, though it's due before the visit" {
  play(() => {
    scene = on_weekly_tour()
    mail_a_letter(scene.rosa, scene.owls, scene.pip)
    (date, town, words) = each<(Int, Str, List<Text>)>(
      (17, "Corfe", good_news),
      (18, "Dunmore", ["The class's letter is late, so they may meet before it comes."]),
    )
    wait(24h * (date - 1), jumps: 1)
    scene.ann.send(mailing(scene, town))
    expect next_step(scene) == words
  })
}

test "a pupil's letter that's due on the day of the visit is late, until it's ticked off" {
  play(() => {
    scene = on_weekly_tour()
    mail_a_letter(scene.ann, scene.owls, scene.pip)
    (date, words) = each<(Int, List<Text>)>(
      (18, good_news),
      (19, ["Pip's letter is late, so they may meet before it comes."]),
    )
    wait(24h * (date - 1), jumps: 1)
    mail_a_letter(scene.rosa, scene.owls, scene.pip)
    expect next_step(scene) == words
    wait(24h * (22 - date), jumps: 1)
    expect next_step(scene) == words
    tick_off(scene, scene.ann, march(date))
    expect next_step(scene) == good_news
  })
}

test "a reply whose stop is cut short may miss the circus, until it comes or another is mailed" {
  play(() => {
    scene = on_weekly_tour()
    mail_a_letter(scene.rosa, scene.owls, scene.pip)
    wait(24h * 8, jumps: 1)
    scene.ann.send(mailing(scene, "Bramley"))
    since = checkpoint()
    change_stop(scene.rosa, scene.stops.bramley, stop => stop.leaves = date_of(march(11)))
    expect next_step(scene)
      == ["The class's letter may miss the circus. Another should be mailed by Wed, Mar 17."]

    wait(24h, jumps: 1)
    if each(true, false) {
      scene.ann.send(mailing(scene, "Corfe"))
    } else {
      tick_off(scene, scene.rosa, march(9))
    }

    expect next_step(scene) == good_news and mail_since(since).emails.is_empty()
  })
}

// ## Against a plain model, once both have written

type MailDay = Int where 1 <= it <= 22

data Mailed { on: MailDay, is_from_class: Bool, is_ticked: Bool }

type MoreMail = List<Mailed> where it.size <= 2

// Each is done to the stop that the class's first letter went to, apart from the last two.
type Upset = cut_short | readdressed | removed | put_off | visit_sooner | visit_later
type Upsets = List<Upset> where it.size <= 2

// The days of March, and beyond, that the circus is at a stop. It has none once it's removed.
data Stay { days: List<Int>, has_same_address: Bool = true }

fn stay_from(first: Int, last: Int) -> List<Int> {
  List.filled_by(last - first + 1, i => first + i)
}

// On the weekly tour, as a position in it.
fn sent_to(letter: Mailed) -> Int { [8, 15, 22].count(last_day => letter.on + 4 >= last_day) }

// Looks for a day before the visit on which its reader has it.
fn is_in_time(letter: Mailed, tour: [Stay]) -> Bool {
  stay = tour[sent_to(letter)]
  letter.is_ticked or any date in letter.on + 4..tour[3].days[0] {
    not letter.is_from_class or (stay.has_same_address and stay.days.has(date))
  }
}

// Whether it's due before the visit, and isn't waiting at a stop that comes no sooner.
fn has_a_chance(letter: Mailed, tour: [Stay]) -> Bool {
  arrival = tour[3].days[0]
  letter.on + 4 < arrival
    and not (tour[sent_to(letter)].days.first() is some(first) and first >= arrival)
}

fn words_for(letters: [Mailed], tour: [Stay], deadline: Str?) -> Text {
  (replies, pips) =
    (letters.filter(it => it.is_from_class), letters.filter(it => not it.is_from_class))
  var sentences = List<Text>()
  if not pips.any(it => is_in_time(it, tour)) {
    sentences.push("Pip's letter is late, so they may meet before it comes.")
  }

  if not replies.any(it => is_in_time(it, tour)) {
    sentences.push(
      if replies.any(it => has_a_chance(it, tour)) {
        "The class's letter may miss the circus."
      } else {
        "The class's letter is late, so they may meet before it comes."
      }
    )

    if deadline is some(label) { sentences.push("Another should be mailed by {label}.") }
  }

  if sentences.is_empty() { good_news[0] } else { sentences.join(" ") }
}

// Changes the server's tour and the model's. The visit can't be removed or put off, so it's made
// later.
fn upset_tour(scene: Setting, edit tour: List<Stay>, upset: Upset, at: Int) {
  ids = [scene.stops.ashby, scene.stops.bramley, scene.stops.corfe, scene.stops.dunmore]
  var after = copy tour
  match upset {
    :cut_short => after[at].days.truncate(3)
    :readdressed => after[at].has_same_address = false
    :removed if at < 3 => after[at].days = []
    :put_off if at < 3 => after[at].days = stay_from(50, 56)
    :visit_sooner => {
      after[2].days = []
      after[3].days = stay_from(16, 22)
    }
    else => after[3].days = stay_from(30, 36)
  }

  for i, stay in after {
    if tour[i].days.is_empty() or stay == tour[i] { continue }
    if stay.days.is_empty() {
      listed = scene.rosa.send(Server.tour.get()).stops.first_where(it => it.visit.id == ids[i])
      scene.rosa.send(Server.tour.remove_stop(Seen.of(listed?.visit else panic("it's listed"))))
    } else {
      change_stop(scene.rosa, ids[i], stop => {
        stop.arrives = date_of(march(stay.days[0]))
        stop.leaves = date_of(march(stay.days[stay.days.size - 1]))
        if not stay.has_same_address { stop.address = "The Mill" }
      })
    }

    tour[i] = stay
  }
}

// The reply's deadline as the pairing's screen lists it, unless that has passed.
fn reply_deadline(scene: Setting) -> Text? {
  found = scene.ann.send(Server.pairings.get(scene.owls, scene.pip))
  if found.today > (try found.pairing.class.deadlines).mail_reply { return none }
  copy glance(scene.ann, scene.screen(), ".deadlines dd")[2]
}

test "both teachers have good news exactly when each side has a letter in time" (
  pip_writes: MailDay,
  class_writes: MailDay,
  more: MoreMail,
  upsets: Upsets,
) {
  set_time_limit(3m)
  reply = Mailed { on: class_writes, is_from_class: true, is_ticked: false }
  var letters = [Mailed { on: pip_writes, is_from_class: false, is_ticked: false }, reply].list()
  for letter in more {
    letters.retain(it => it.on != letter.on or it.is_from_class != letter.is_from_class)
    letters.push(letter)
  }

  letters.sort_by(letter => letter.on)
  play(() => {
    scene = on_weekly_tour()
    var today = 1
    for letter in letters {
      wait(24h * (letter.on - today), jumps: 1)
      today = letter.on
      (sender, reader) = if letter.is_from_class {
        (scene.ann, scene.rosa)
      } else {
        (scene.rosa, scene.ann)
      }

      mail_a_letter(sender, scene.owls, scene.pip)
      if letter.is_ticked { tick_off(scene, reader, march(today)) }
    }

    var tour = [(1, 8), (9, 15), (16, 22), (23, 29)].map(((first, last)) => Stay {
      days: stay_from(first, last),
    })

    for step in 0..=upsets.size {
      if step > 0 {
        upset_tour(scene, edit tour, upsets[step - 1], sent_to(reply))
      }

      words = words_for(letters, tour, reply_deadline(scene))
      expect next_step(scene) == if today < tour[3].days[0] { [words] } else { [] }
    }
  })
}
