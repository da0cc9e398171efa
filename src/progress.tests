// What the teachers are told about the first letter and its reply.
import test_tabs { css }
import server/scenarios { TestClient, checkpoint, wait }
import ../share/days { Day, date_of }
import ./cast { day }
import ./classes { HolidayForm, change_class, rewrite }
import ./letters { mail_a_letter, mailing }
import ./main { play }
import ./pairings { Setting, agreed }
import ./spare_days { glance, on_weekly_tour }
import ./tour { change_stop }

with scenarios, test_tabs

test "a first letter that's mailed too late doesn't end the warning" {
  play(() => {
    scene = agreed()
    wait(24h * 21)
    mail_a_letter(scene.rosa, scene.owls, scene.pip)
    tab = each(copy scene.rosa, copy scene.ann).open_tab(each("/", scene.screen()))
    expect tab.texts(css(".next-step.danger")) == [
      "The class's reply should be mailed by Tue, Mar 23, but Pip's letter isn't due until Fri, Mar 26. They may meet before the reply comes.",
    ]
  })
}

test "a first letter is in time on the day of its deadline, and not on the day after" {
  play(() => {
    (scene, (days, warnings)) = (agreed(), each((14, 0), (15, 1)))
    wait(24h * days)
    mail_a_letter(scene.rosa, scene.owls, scene.pip)
    expect scene.ann.open_tab("/").count(css(".next-step.danger")) == warnings
  })
}

test "the deadline is still shown while a new address waits for approval" {
  play(() => {
    scene = agreed()
    rewrite(scene.ann, scene.owls, :address)
    wait(24h * 15)
    tab = each(copy scene.rosa, copy scene.ann).open_tab(each("/", scene.screen()))
    expect tab.texts(css(".next-step.danger")) == [
      "Pip's first letter should have been mailed by Mon, Mar 15. They may meet before the reply comes.",
    ]
  })
}

// ## Against a plain model

type DayOfMarch = Int where 1 <= it <= 29

// What has happened by the day that the teachers look. The class hasn't replied.
data Story {
  today: DayOfMarch,
  mailed: DayOfMarch?,  // Pip's letter, unless that's after today
  has_arrived: Bool,
  week_off: DayOfMarch?,  // It's entered after the letter is mailed.
  is_readdressed: Bool,
}

fn march(day_of_month: Int) -> Day { day("03-01") + day_of_month - 1 }

// Follows the letter forward. A reply that's mailed after March 23 misses Corfe.
fn can_be_answered(story: Story, mailed: Int?) -> Bool {
  due = if mailed is not none and story.has_arrived { 1 } else { (mailed else story.today) + 4 }
  var days_spent = 0
  for date in due..=23 {
    if date % 7 is 6 | 0 or (story.week_off is some(first) and first <= date < first + 7) {
      continue
    }

    days_spent += 1
    if days_spent >= 3 and date >= story.today { return true }
  }

  false
}

test "both teachers are warned exactly when no reply can come before the visit" (story: Story) {
  set_time_limit(2m)
  play(() => {
    scene = agreed()
    mailed = if story.mailed is some(date) and date <= story.today { story.mailed } else { none }
    if mailed is some(date) {
      wait(24h * (date - 1), jumps: 1)
      mail_a_letter(scene.rosa, scene.owls, scene.pip)
      id = copy scene.ann.send(Server.pairings.get(scene.owls, scene.pip)).pairing.letters[0].id
      scene.ann.send(Server.letters.set_received(scene.owls, scene.pip, id, story.has_arrived))
    }

    wait(24h * (story.today - (mailed else 1)), jumps: 1)
    if story.week_off is some(first) {
      off = HolidayForm { id: 1, first: date_of(march(first)), last: date_of(march(first + 6)) }
      change_class(scene.ann, scene.owls, class => class.holidays = [off])
    }

    if story.is_readdressed { rewrite(scene.ann, scene.owls, :address) }
    for (teacher, screen) in [(copy scene.rosa, Text("/")), (copy scene.ann, scene.screen())] {
      tab = teacher.open_tab(screen)
      expect tab.count(css(".next-step")) == 1
      expect tab.is_visible(css(".next-step.danger")) == not can_be_answered(story, mailed)
    }
  })
}

// ## Once both sides have written

const good_news: List<Text> = ["Both sides have written."]

// The line that both teachers have, on their first screens and on the pairing's. Anything but the
// good news has to look like a warning.
fn next_step(scene: Setting) -> List<Text> {
  words = glance(scene.ann, "/", ".next-step")
  look = if words == good_news { ".next-step.success" } else { ".next-step.danger" }
  expect glance(scene.rosa, "/", look) == words
  expect glance(scene.ann, scene.screen(), look) == words
  expect glance(scene.rosa, scene.screen(), look) == words
  words
}

fn tick_off(scene: Setting, teacher: TestClient, mailed: Day) {
  pairing = teacher.send(Server.pairings.get(scene.owls, scene.pip)).pairing
  letter = pairing.letters.first_where(it => it.sender != pairing.side and it.mailed == mailed)
    else panic("no letter was mailed then")
  teacher.send(Server.letters.set_received(scene.owls, scene.pip, letter.id, true))
}

test "a reply that goes to the class's own town is late, though it's due before the visit" {
  play(() => {
    scene = on_weekly_tour()
    mail_a_letter(scene.rosa, scene.owls, scene.pip)
    (date, town, words) = each<(Int, Str, List<Text>)>(
      (17, "Corfe", good_news),
      (18, "Dunmore", ["The class's letter is late, so they may meet before it comes."]),
    )
    wait(24h * (date - 1), jumps: 1)
    scene.ann.send(mailing(scene, town))
    expect next_step(scene) == words
  })
}

test "a pupil's letter that's due on the day of the visit is late, until it's ticked off" {
  play(() => {
    scene = on_weekly_tour()
    mail_a_letter(scene.ann, scene.owls, scene.pip)
    (date, words) = each<(Int, List<Text>)>(
      (18, good_news),
      (19, ["Pip's letter is late, so they may meet before it comes."]),
    )
    wait(24h * (date - 1), jumps: 1)
    mail_a_letter(scene.rosa, scene.owls, scene.pip)
    expect next_step(scene) == words
    wait(24h * (22 - date), jumps: 1)
    expect next_step(scene) == words
    tick_off(scene, scene.ann, march(date))
    expect next_step(scene) == good_news
  })
}

test "a reply whose stop is cut short may miss the circus, until it comes or another is mailed" {
  play(() => {
    scene = on_weekly_tour()
    mail_a_letter(scene.rosa, scene.owls, scene.pip)
    wait(24h * 8, jumps: 1)
    scene.ann.send(mailing(scene, "Bramley"))
    since = checkpoint()
    change_stop(scene.rosa, scene.stops.bramley, stop => stop.leaves = date_of(march(11)))
    expect next_step(scene)
      == ["The class's letter may miss the circus. Another should be mailed by Wed, Mar 17."]

    wait(24h, jumps: 1)
    if each(true, false) {
      scene.ann.send(mailing(scene, "Corfe"))
    } else {
      tick_off(scene, scene.rosa, march(9))
    }

    expect next_step(scene) == good_news and since.outgoing_calls("MAIL").is_empty()
  })
}
