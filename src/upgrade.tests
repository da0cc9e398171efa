// This release on the data folder that two earlier ones left, in a scene like these:
// - On March 1, the first release agreed Pip with Ann's Owls in Dunmore, and recorded her letter.
//   It closed Dot's proposal with a note. Then the Owls were renamed "Jim, 9 Back Lane".
// - On March 2, the last release that didn't record acceptances agreed Mo with Ann's Wrens.
// The mail relay was down from Pip's acceptance on, so three notices are waiting.
import test_tabs { css }
import server/scenarios { checkpoint, count_files_containing, set_peer, start, stored_rows, wait }
import ../share/days { date_of }
import ./account { signed_in }
import ./classes
import ./mail { mail_since }
import ./main { play_on_disk }
import ./notices { expect_every_kind_of_email }
import ./pairings { Approvals }
import ./schedule
import ./steps { approve_pair, book, offering, pairing_of }

with scenarios, test_tabs

const state_0: [u8] = embed "../test/old_data/state.0"
const state_1: [u8] = embed "../test/old_data/state.1"
const state_end: [u8] = embed "../test/old_data/state.end"

// The scene begins on March 3, with the server stopped.
fn play_on_old_data(scene: fn()) {
  files: [(Str, [u8])] = [
    ("data/state.0", state_0),
    ("data/state.1", state_1),
    ("data/state.end", state_end),
  ]
  play_on_disk(autostart: false, files: files, () => {
    wait(50h)
    scene()
  })
}

test "a name that the circus never approved isn't put on an envelope, even once Ann has accepted" {
  play_on_old_data(() => {
    start([])
    (rosa, ann) = (signed_in("admin"), signed_in("ann"))
    pip = copy rosa.send(Server.pairings.list()).listed[0]
    (class_id, pupil_id) = (pip.class.offer.id, pip.pupil.id)
    approve_pair(ann, class_id, pupil_id)
    shown = pairing_of(rosa, class_id, pupil_id)
    expect shown.directions?.to_school.name is none
  })
}

test "the first release's pairing keeps its letter, and needs both teachers to confirm it" {
  play_on_old_data(() => {
    start([])
    (rosa, ann) = (signed_in("admin").open_tab("/"), signed_in("ann").open_tab("/"))
    for (tab, who_accepts) in [(copy rosa, "the town teacher accepts"), (copy ann, "you accept")] {
      tab.click("Pip & Jim, 9 Back Lane")
      expect tab.count(css(".letter")) == 1 and tab.count(css("address")) == 0
      expect tab.texts(css(".holdup")) == [
        "The class's name, “Jim, 9 Back Lane”, needs confirming after an upgrade. Letters wait until the circus teacher approves that.",
        "The nickname and the town need confirming after an upgrade. Letters wait until {who_accepts} again.",
      ]
    }

    (first, second) = each((copy rosa, copy ann), (copy ann, copy rosa))
    first.click(css("main button.primary"))
    second.reload()
    for tab in [copy rosa, copy ann] {
      expect tab.count(css(".holdup")) == 1 and tab.count(css("address")) == 0
    }

    second.click(css("main button.primary"))
    first.reload()
    expect rosa.texts(css("address div")) == ["Jim, 9 Back Lane", "c/o Hill School", "1 Hill Road"]
    expect ann.texts(css("address div")) == ["Pip", "c/o The Circus", "Post Office", "Ashby"]
  })
}

test "a later release's pairing needs only the town teacher, who isn't held to the deadline" {
  play_on_old_data(() => {
    wait(24h * each(0, 22))
    start([])
    ann = signed_in("ann")
    expect ann.send(Server.pairings.list()).listed[1].approvals
      == Approvals { circus: true, town: :lapsed }
    tab = ann.open_tab("/")
    tab.click("Accept Mo & Wrens")
    expect tab.texts(css("[data-stage=agreed] h3")) == ["Mo & Wrens"]
  })
}

test "an upgrade mails nobody, and drops just the notice that doesn't say whose class it's about" {
  play_on_old_data(() => {
    since = checkpoint()
    set_peer("smtp", :down)
    start([])
    wait(1m)
    expect stored_rows("outbox").size == 2
    set_peer("smtp", :ok)
    wait(2h)
    expect mail_since(since).classes() == ["admin: About Wrens", "ann: About Wrens"]
  })
}

test "a note that an earlier release kept too long is erased too" {
  play_on_old_data(() => {
    wait(24h * 90)
    start([])
    expect count_files_containing("Dot is in hospital") > 0
    wait(24h)
    expect count_files_containing("Dot is in hospital") == 0 and stored_rows("closures").size == 1
  })
}

test "a class that an earlier release saved can be booked, once it has an agreed pen pal" {
  play_on_old_data(() => {
    start([])
    (rosa, ann) = (signed_in("admin"), signed_in("ann"))
    mo = copy ann.send(Server.pairings.list()).listed[1]
    (wrens, on) = (mo.class.offer.id, "{date_of(mo.class.offer.visit.arrives)}"[5..])
    expect ann.send(offering(wrens, on)) fails e and e.message.contains("agreed pen pal")
    approve_pair(ann, wrens, mo.pupil.id)
    book(rosa, ann, wrens, on)
    expect rosa.send(Server.schedule.get()).booked.map(it => copy it.pupils) == [[mo.pupil]]
  })
}

// ## The last release without days to spare
// It saved the scene that spare_days.tests starts from, with a name and a time zone for the circus.

const tour_0: [u8] = embed "../test/old_tour/state.0"
const tour_1: [u8] = embed "../test/old_tour/state.1"

test "a tour that's already saved has 0 days to spare, and its letters go where they did" {
  files: [(Str, [u8])] = [("data/state.0", tour_0), ("data/state.1", tour_1)]
  play_on_disk(autostart: false, files: files, () => {
    (days, town) = each((2, "Ashby"), (3, "Bramley"))
    wait(24h * days)
    start([])
    ann = signed_in("ann").open_tab("/tour")
    expect ann.texts(css(".facts dd")) == ["4 days", "0 days", "3 school days", "Europe/London"]
    ann.click("Pen pals")
    expect ann.texts(css("[data-stage=agreed] h3")) == ["Pip & Owls"]
    ann.click("Pip & Owls")
    expect ann.texts(css("address div")) == ["Pip", "c/o Circus Marlowe", "Post Office", town]
  })
}

// ## The last release that sent emails in any order
// From the same scene, Ann's meeting was booked for 10:00, and the relay refused that email for
// good. While the relay was down, the meeting was moved to 14:00 and cancelled. The cancellation is
// next to be tried.

const mail_0: [u8] = embed "../test/old_mail/state.0"
const mail_1: [u8] = embed "../test/old_mail/state.1"

test "emails that an earlier release left waiting go in order, and ahead of newer ones" {
  files: [(Str, [u8])] = [("data/state.0", mail_0), ("data/state.1", mail_1)]
  play_on_disk(autostart: false, files: files, () => {
    wait(6m)
    since = checkpoint()
    set_peer("smtp", :down)
    start([])
    rosa = signed_in("admin")
    owls = copy rosa.send(Server.classes.list()).listed[0].offer.id

    // A scene's own keys are the ones that the saved scene used.
    rosa.with_header("idempotency-key", "after-the-upgrade").send(offering(owls, "03-25"))

    // Every start takes over the old jobs, so restart to see that none is taken twice, and that the
    // line keeps its order.
    start([])
    set_peer("smtp", :ok)
    wait(15m)
    expect mail_since(since).to("ann").summaries() == [
      "A meeting is booked. The booking: Wednesday, March 24, 2027, 14:00 to 15:00",
      "A meeting was cancelled. The booking: Wednesday, March 24, 2027, 14:00 to 15:00",
      "A meeting is waiting for your answer. The offer: Thursday, March 25, 2027, 10:00 to 11:00",
    ]

    expect mail_since(since).to("admin").summaries().size == 1
    expect stored_rows("kit_jobs").is_empty() and stored_rows("outbox").is_empty()
  })
}

// ## The last release whose pairings and notices had loose fields

const pairings_0: [u8] = embed "../test/old_pairings/state.0"
const pairings_1: [u8] = embed "../test/old_pairings/state.1"

// On the weekly tour, Pip's letter was mailed and the Owls were booked. Mo was proposed, and Dot
// accepted and then renamed. With the relay down, the visit was cut short and a meeting offered.
test "each pairing keeps what its teachers had approved, and the waiting emails go" {
  files: [(Str, [u8])] = [("data/state.0", pairings_0), ("data/state.1", pairings_1)]
  play_on_disk(autostart: false, files: files, () => {
    wait(1h)
    since = checkpoint()
    start([])
    ann = signed_in("ann").open_tab("/")
    expect ann.texts(css("[data-stage=agreed] h3")) == ["Pip & Owls"]
    expect ann.texts(css("[data-stage=yours_to_answer] h3")) == ["Mo & Owls", "Dotty & Owls"]
    expect ann.texts(css(".holdup")) == [
      "Please answer by Thu, Mar 11 (in 10 days), the last day for mailing the first letter.",
      "You accepted “Dot” for “Dunmore”, and it's now “Dotty” for “Dunmore”. Letters wait until you accept again.",
    ]

    ann.click("Pip & Owls")
    expect ann.texts(css(".letter small")) == ["Mailed Mon, Mar 1 to the school, due Fri, Mar 5"]
    expect ann.texts(css(".booked strong")) == ["Wed, Mar 24, 10:00 to 11:00"]
    wait(10s)
    expect mail_since(since).to("ann").summaries() == [
      "The circus's visit has moved",
      "A meeting is waiting for your answer. The offer: Thursday, March 25, 2027, 10:00 to 11:00",
    ]
    expect mail_since(since).emails[0].body.lines()[3..5] == [
      "The old dates: March 23, 2027 to March 29, 2027",
      "The new dates: March 23, 2027 to March 28, 2027",
    ]
  })
}

const outbox_0: [u8] = embed "../test/old_outbox/state.0"
const outbox_1: [u8] = embed "../test/old_outbox/state.1"

// It took the steps of notices.tests's last test, with the relay down.
test "every kind of email that was left waiting is sent as it would have been" {
  files: [(Str, [u8])] = [("data/state.0", outbox_0), ("data/state.1", outbox_1)]
  play_on_disk(autostart: false, files: files, () => {
    wait(1h)
    since = checkpoint()
    start([])
    wait(10s)
    expect_every_kind_of_email(since)
  })
}
