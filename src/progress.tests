// What the teachers are told about the first letter and its reply.
import test_tabs { css }
import server/scenarios { wait }
import ../share/days { Day, date_of }
import ./cast { day }
import ./classes { HolidayForm, change_class, rewrite }
import ./letters { mail_a_letter }
import ./main { play }
import ./pairings { agreed }

with scenarios, test_tabs

test "a first letter that's mailed too late doesn't end the warning" {
  play(() => {
    scene = agreed()
    wait(24h * 21)
    mail_a_letter(scene.rosa, scene.owls, scene.pip)
    tab = each(copy scene.rosa, copy scene.ann).open_tab(each("/", scene.screen()))
    expect tab.texts(css(".next-step.danger")) == [
      "The class's reply should be mailed by Tue, Mar 23, but Pip's letter isn't due until Fri, Mar 26. They may meet before the reply comes.",
    ]
  })
}

test "a first letter is in time on the day of its deadline, and not on the day after" {
  play(() => {
    (scene, (days, warnings)) = (agreed(), each((14, 0), (15, 1)))
    wait(24h * days)
    mail_a_letter(scene.rosa, scene.owls, scene.pip)
    expect scene.ann.open_tab("/").count(css(".next-step.danger")) == warnings
  })
}

test "the deadline is still shown while a new address waits for approval" {
  play(() => {
    scene = agreed()
    rewrite(scene.ann, scene.owls, :address)
    wait(24h * 15)
    tab = each(copy scene.rosa, copy scene.ann).open_tab(each("/", scene.screen()))
    expect tab.texts(css(".next-step.danger")) == [
      "Pip's first letter should have been mailed by Mon, Mar 15. They may meet before the reply comes.",
    ]
  })
}

// ## Against a plain model

type DayOfMarch = Int where 1 <= it <= 29

// What has happened by the day that the teachers look. The class hasn't replied.
data Story {
  today: DayOfMarch,
  mailed: DayOfMarch?,  // Pip's letter, unless that's after today
  has_arrived: Bool,
  week_off: DayOfMarch?,  // It's entered after the letter is mailed.
  is_readdressed: Bool,
}

fn march(day_of_month: Int) -> Day { day("03-01") + day_of_month - 1 }

// Follows the letter forward. A reply that's mailed after March 23 misses Corfe.
fn can_be_answered(story: Story, mailed: Int?) -> Bool {
  due = if mailed is not none and story.has_arrived { 1 } else { (mailed else story.today) + 4 }
  var days_spent = 0
  for date in due..=23 {
    if date % 7 is 6 | 0 or (story.week_off is some(first) and first <= date < first + 7) {
      continue
    }

    days_spent += 1
    if days_spent >= 3 and date >= story.today { return true }
  }

  false
}

test "both teachers are warned exactly when no reply can come before the visit" (story: Story) {
  set_time_limit(2m)
  play(() => {
    scene = agreed()
    mailed = if story.mailed is some(date) and date <= story.today { story.mailed } else { none }
    if mailed is some(date) {
      wait(24h * (date - 1), jumps: 1)
      mail_a_letter(scene.rosa, scene.owls, scene.pip)
      id = copy scene.ann.send(Server.pairings.get(scene.owls, scene.pip)).pairing.letters[0].id
      scene.ann.send(Server.letters.set_received(scene.owls, scene.pip, id, story.has_arrived))
    }

    wait(24h * (story.today - (mailed else 1)), jumps: 1)
    if story.week_off is some(first) {
      off = HolidayForm { id: 1, first: date_of(march(first)), last: date_of(march(first + 6)) }
      change_class(scene.ann, scene.owls, class => class.holidays = [off])
    }

    if story.is_readdressed { rewrite(scene.ann, scene.owls, :address) }
    for (teacher, screen) in [(copy scene.rosa, Text("/")), (copy scene.ann, scene.screen())] {
      tab = teacher.open_tab(screen)
      expect tab.count(css(".next-step")) == 1
      expect tab.is_visible(css(".next-step.danger")) == not can_be_answered(story, mailed)
    }
  })
}
