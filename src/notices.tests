import server/scenarios { Checkpoint, checkpoint, kill, set_peer, start, wait }
import ./cast { Setting, agreed, on_weekly_tour, proposed_by_cy, send_away, set_up }
import ./mail { after_all_mail, mail_from, mail_since }
import ./main { play }
import ./pairings
import ./people { id_of }
import ./steps {
  EnvelopeLine, add_pupil, agree, approve_pair, book, cancel_booking, change_class, change_pupil,
  change_stop, class_form, close_pair, confirm_offer, date, dropping, offer_class, offering,
  pairing_of, propose_pair, removing_class, rewrite,
}

with scenarios

// The step causes one email, which goes to `name`, is about the Owls and has these words.
fn expect_told(name: Str, words: Str, step: fn()) {
  mail = mail_from(step)
  expect mail.classes() == ["{name}: About Owls"] and mail.emails[0].body.contains(words)
}

test "each step of a pairing is mailed to the other teacher, without the pupil's name" {
  play(() => {
    scene = set_up()
    expect_told("ann", "proposed", () => propose_pair(scene.rosa, scene.owls, scene.pip))
    expect_told("admin", "approved", () => approve_pair(scene.ann, scene.owls, scene.pip))
    expect_told("admin", "has changed", () => {
      rewrite(scene.ann, scene.owls, each(:school, :address))
      change_class(scene.ann, scene.owls, class => class.about = "We've moved.")
    })

    expect_told("ann", "approved", () => {
      approve_pair(scene.rosa, scene.owls, scene.pip)
      approve_pair(scene.rosa, scene.owls, scene.pip)
    })

    expect_told("admin", "closed", () => close_pair(scene.ann, scene.owls, scene.pip))
    removal = removing_class(scene.rosa, scene.owls)
    expect_told("ann", "off the list", () => scene.rosa.send(removal))
  })
}

test "a class's new name is mailed to the circus, under the name that it knows" {
  play(() => {
    scene = agreed()
    mail = mail_from(() => rewrite(scene.ann, scene.owls, :class_name))
    expect mail.classes() == ["admin: About Owls"]
    expect mail.emails[0].body.contains("has changed") and not mail.emails[0].body.contains("Jim")
  })
}

// ## How many

// Gives up at the first refusal, and returns its message.
fn rename_and_back(scene: Setting, times: Int) -> Text? {
  for _ in 0..times {
    for name in ["Larks", "Owls"] {
      change_class(scene.ann, scene.owls, class => class.name = name) catch e { return e.message }
    }
  }

  none
}

test "a town teacher can't flood the circus by renaming a class back and forth" {
  play(() => {
    scene = agreed()
    since = after_all_mail()
    refusal = rename_and_back(scene, 50)
    wait(10m)
    expect mail_since(since).emails.size == 5
    expect refusal is some(message) and message.contains("tomorrow")
  })
}

test "a school that moves can readdress all 20 of a teacher's classes, and correct a typo in each" {
  play(() => {
    scene = set_up()
    others =
      List.filled_by(19, _ => offer_class(scene.ann, scene.stops.dunmore, class_form("Owls")))
    for id in others + [scene.owls] {
      propose_pair(scene.rosa, id, scene.pip)
      for address in ["2 Otter Street", "2 Other Street"] {
        change_class(scene.ann, id, class => class.address = address)
        approve_pair(scene.rosa, id, scene.pip)
      }
    }

    expect scene.ann.send(Server.pairings.list()).listed.count(it => it.approvals.circus) == 20
  })
}

type Move = rewrite(EnvelopeLine) | restore | describe | accept | crash
type Moves = List<Move> where it.size <= 4

fn make_move(scene: Setting, move: Move) {
  match move {
    :rewrite(line) => rewrite(scene.ann, scene.owls, line)
    :restore => change_class(scene.ann, scene.owls, class => class = class_form("Owls"))
    :describe => change_class(scene.ann, scene.owls, class => class.about = "We like ponies.")
    :accept => approve_pair(scene.ann, scene.owls, scene.pip)
    :crash => {
      wait(10s)  // An email that's on its way may be sent twice.
      kill()
      start([])
    }
  }
}

fn is_approved(scene: Setting) -> Bool {
  pairing_of(scene.ann, scene.owls, scene.pip).approvals.circus
}

test "the circus hears of every lapse, and a class causes at most five a day" (drawn: Moves) {
  set_time_limit(3m)
  play(() => {
    (scene, moves) = (agreed(), drawn + [Move.restore])
    for _ in 0..2 {
      wait(24h, jumps: 1)
      since = checkpoint()
      var lapses = 0
      for _ in 0..6 {
        for move in moves {
          was_approved = is_approved(scene)
          make_move(scene, move) catch _ {
            expect lapses == 5 and was_approved and move is :rewrite(_)
          }

          if was_approved and not is_approved(scene) { lapses += 1 }
        }
      }

      wait(1m)
      expect lapses <= 5 and mail_since(since).emails.size == lapses
    }
  })
}

// ## Who is told

fn act_for_the_class(scene: Setting) {
  match each("accept", "decline", "move") {
    "accept" => approve_pair(scene.ann, scene.owls, scene.pip)
    "decline" => close_pair(scene.ann, scene.owls, scene.pip)
    else => rewrite(scene.ann, scene.owls, :address)
  }
}

test "of the circus's teachers, only the one who proposed a pairing hears of it" {
  play(() => {
    ((scene, _), since) = (proposed_by_cy(), checkpoint())
    act_for_the_class(scene)
    wait(10s)
    expect mail_since(since).readers() == ["cy"]
  })
}

test "once its proposer has left the circus, a pairing's news goes to the others" {
  play(() => {
    ((scene, cy_id), since) = (proposed_by_cy(), checkpoint())
    send_away(scene, cy_id)
    act_for_the_class(scene)
    wait(10s)
    expect mail_since(since).readers() == ["admin", "di"]
  })
}

test "news that was waiting to be sent doesn't follow a teacher out of the circus" {
  play(() => {
    (scene, cy_id) = proposed_by_cy()
    set_peer("smtp", :down)
    approve_pair(scene.ann, scene.owls, scene.pip)
    wait(10s)
    send_away(scene, cy_id)
    since = checkpoint()
    set_peer("smtp", :ok)
    wait(15m)
    expect mail_since(since).readers() == ["admin", "di"]
  })
}

test "news that's passed on isn't sent to a disabled or invited teacher, or to the class's own" {
  play(() => {
    (scene, cy_id) = proposed_by_cy()
    scene.rosa.send(Server.people.invite("Flo", "flo@example.com", :circus_teacher))
    since = after_all_mail()
    scene.rosa.send(Server.people.set_role(cy_id, :town_teacher))
    scene.rosa.send(Server.people.set_disabled(id_of(scene.rosa, "di"), true))
    scene.rosa.send(Server.people.set_role(id_of(scene.rosa, "ann"), :circus_teacher))
    approve_pair(scene.ann, scene.owls, scene.pip)
    wait(10s)
    expect mail_since(since).readers() == ["admin"]
  })
}

test "a town teacher who is disabled hears nothing of the pairings that this closes" {
  play(() => {
    ((scene, _), since) = (proposed_by_cy(), checkpoint())
    scene.rosa.send(Server.people.set_disabled(id_of(scene.rosa, "ann"), true))
    wait(10s)
    expect mail_since(since).readers().is_empty()
  })
}

// ## Word for word

table Wording | subject: Str                             | sentence: Str {
  proposed    | "A pen pal is waiting for your answer"   | "The circus teacher has proposed a pen pal. Please accept or decline soon, while there's time to write."
  approved    | "A pairing has been approved"            | "The other teacher has approved a pairing."
  readdressed | "A school's address needs your approval" | "The class's name, or its school's name or address, has changed. Letters wait until you approve it."
  renamed     | "A pen pal needs accepting again"        | "A pen pal's nickname, or the town where you'll meet, has changed. Letters wait until you accept again."
  closed      | "A pairing has been closed"              | "The other teacher has closed a pairing, so please send it no more letters."
  removed     | "Your class was taken off the list"      | "The circus teacher has taken this class off the list of pen pals."
  offered     | "A meeting is waiting for your answer"   | "The other teacher has offered a meeting. Please confirm it, or offer another."
  booked      | "A meeting is booked"                    | "The other teacher has confirmed the offer, so the meeting is booked."
  dropped     | "An offer to meet was dropped"           | "The other teacher has dropped the offer to meet."
  cancelled   | "A meeting was cancelled"                | "The other teacher has cancelled the booking."
  called_off  | "A meeting was called off"               | "This is called off, because the stop's dates have changed or the class has no pen pal left."
  moved       | "The circus's visit has moved"           | "The circus has changed its dates in your town. Please look at your deadlines, since they follow its dates."
}

fn the_booking(on: Str) -> Text { "The booking: {on}, 2027, 10:00 to 11:00\n" }
fn the_offer(on: Str) -> Text { "The offer: {on}, 2027, 10:00 to 11:00\n" }

fn last_days(was: Int, now: Int) -> Text {
  "The old dates: March 23, 2027 to March {was}, 2027\nThe new dates: March 23, 2027 to March {now}, 2027\n"
}

// Each expected email has its wording, and the lines that follow its sentence.
fn expect_emails(since: Checkpoint, name: Str, expected: [(Wording, Text)]) {
  sent = mail_since(since).to(name).emails
  expect sent.map(email => copy email.subject) == expected.map(it => Text(it.0.subject))
  expect sent.map(email => copy email.body)
    == expected.map(((it, lines)) => "About Owls\n\n{it.sentence}\n{lines}\nhttps://app.example\n")
}

// What the next test's steps send. upgrade.tests expects the same of an earlier release's.
pub fn expect_every_kind_of_email(since: Checkpoint) {
  expect_emails(since, "admin", [
    (:approved, ""),
    (:offered, the_offer("Wednesday, March 24")),
    (:booked, the_booking("Monday, March 29")),
    (:offered, the_offer("Thursday, March 25")),
    (:offered, the_offer("Friday, March 26")),
    (:readdressed, ""),
  ])
  expect_emails(since, "ann", [
    (:proposed, ""),
    (:renamed, ""),
    (:offered, the_offer("Tuesday, March 23")),
    (:dropped, the_offer("Tuesday, March 23")),
    (:booked, the_booking("Wednesday, March 24")),
    (:cancelled, the_booking("Wednesday, March 24")),
    (:offered, the_offer("Monday, March 29")),
    (:offered, the_offer("Sunday, March 28")),
    (:moved, last_days(29, 28)),
    (:called_off, the_booking("Monday, March 29")),
    (:moved, last_days(28, 27)),
    (:called_off, the_offer("Sunday, March 28")),
    (:booked, the_booking("Thursday, March 25")),
    (:closed, ""),
    (:closed, ""),
    (:called_off, the_booking("Thursday, March 25") + the_offer("Friday, March 26")),
    (:removed, ""),
  ])
}

test "every kind of email has its own words, and just its own dates and times" {
  play(() => {
    scene = on_weekly_tour()
    (rosa, ann, owls) = (scene.rosa, scene.ann, scene.owls)
    since = after_all_mail()
    mo = add_pupil(rosa, "Mo", 9)
    agree(rosa, ann, owls, mo)
    change_pupil(rosa, mo, pupil => pupil.nickname = "Moe")

    rosa.send(offering(owls, "03-23"))
    rosa.send(dropping(rosa, owls))
    book(rosa, ann, owls, "03-24")
    cancel_booking(rosa, owls)

    rosa.send(offering(owls, "03-29"))
    confirm_offer(ann, owls)
    rosa.send(offering(owls, "03-28"))
    for leaves in ["03-28", "03-27"] {
      change_stop(rosa, scene.stops.dunmore, stop => stop.leaves = date(leaves))
    }

    book(rosa, ann, owls, "03-25")
    ann.send(offering(owls, "03-26"))
    rewrite(ann, owls, :address)
    rosa.send(removing_class(rosa, owls))
    wait(10s)
    expect_every_kind_of_email(since)
  })
}
