import tasks
import test_tabs { BrowserTab, css }
import server/scenarios { TestClient, count_files_containing, stored_rows, wait }
import ./account { signed_in }
import ./cast { Dunmore, Setting, in_dunmore, on_weekly_tour, with_owls_booked }
import ./classes
import ./mail { mail_from }
import ./main { play }
import ./people { id_of }
import ./schedule
import ./steps {
  add_pupil, agree, approve_pair, book, change_pupil, change_stop, changing_stop, class_form,
  close_pair, confirm_offer, confirming, date, day, meeting_of, named_for, offer_class, offering,
  propose_pair, removing_class, removing_pupil,
}

with scenarios

const called_off = "A meeting was called off"
const the_booking = "The booking: Tuesday, April 13, 2027, 10:00 to 11:00"
const the_offer = "The offer: Thursday, April 15, 2027, 10:00 to 11:00"

const ann_moved = "ann: The circus's visit has moved"
const bo_moved = "bo: The circus's visit has moved"

fn move_dunmore(scene: Dunmore, arrives: Str, leaves: Str) {
  change_stop(scene.rosa, scene.stop_id, stop => {
    stop.arrives = date(arrives)
    stop.leaves = date(leaves)
  })
}

fn is_hall_saved() -> Bool { stored_rows().any(row => row.value.contains("School hall")) }

test "new dates call off just the bookings that they leave out, and the old dates don't undo that" {
  play(() => {
    scene = with_owls_booked()
    book(scene.rosa, scene.bo, scene.larks, "04-14")
    expect mail_from(() => move_dunmore(scene, "04-13", "04-14")).by_reader()
      == [ann_moved, bo_moved]
    expect mail_from(() => move_dunmore(scene, "04-14", "04-17")).by_reader()
      == [ann_moved, "ann: {called_off}. {the_booking}", bo_moved]
    expect scene.pupils(scene.owls) == ["Mo", "Pip"] and scene.pupils(scene.larks) == ["Dot"]
    move_dunmore(scene, "04-12", "04-17")
    expect scene.booked_day(scene.owls) is none and scene.booked_day(scene.larks) == day("04-14")
  })
}

test "a booking and an offer are each called off by their own day, and share one email" {
  play(() => {
    scene = with_owls_booked()
    scene.rosa.send(offering(scene.owls, "04-15"))
    (arrives, leaves, lost) = each(
      ("04-14", "04-17", Text(the_booking)),
      ("04-12", "04-14", Text(the_offer)),
      ("04-14", "04-14", "{the_booking}. {the_offer}"),
    )
    expect mail_from(() => move_dunmore(scene, arrives, leaves)).by_reader()
      == [ann_moved, "ann: {called_off}. {lost}", bo_moved]
    meeting = meeting_of(scene.rosa, scene.owls)
    expect (meeting.booked is none) == lost.contains(the_booking)
    expect (meeting.offer is none) == lost.contains(the_offer)
  })
}

test "nobody is told of a meeting whose day has passed" {
  play(() => {
    var scene = with_owls_booked()
    scene.rosa.send(offering(scene.owls, "04-15"))
    (days, lost) = each((43, "{the_booking}. {the_offer}"), (45, Text(the_offer)), (46, ""))
    wait(24h * days, jumps: 1)  // That's until April 13, 15 or 16.
    scene.rosa = signed_in("admin")
    var told: List<Text> = [ann_moved, bo_moved]
    if not lost.is_empty() { told.insert(1, "ann: {called_off}. {lost}") }
    expect mail_from(() => move_dunmore(scene, "04-17", "04-17")).by_reader() == told
    expect not is_hall_saved()
  })
}

test "ending the last accepted pairing calls the meeting off, and nothing of it stays saved" {
  play(() => {
    scene = with_owls_booked()
    propose_pair(scene.rosa, scene.owls, add_pupil(scene.rosa, "Zed", 9))
    closed: Text = "admin: A pairing has been closed"
    expect mail_from(() => close_pair(scene.ann, scene.owls, scene.pip)).by_reader() == [closed]
    expect scene.pupils(scene.owls) == ["Mo"] and scene.booked_day(scene.owls) == day("04-13")
    expect is_hall_saved()

    expect mail_from(() => close_pair(scene.ann, scene.owls, scene.mo)).by_reader().sorted()
      == ["admin: {called_off}. {the_booking}", closed]
    expect not is_hall_saved()
    scene.bo.send(offering(scene.larks, "04-13", place: "The gym"))
    wait(24h)
    expect count_files_containing("School hall") == 0
  })
}

test "a lapsed pairing keeps the meeting, until its pupil is removed" {
  play(() => {
    scene = with_owls_booked()
    change_pupil(scene.rosa, scene.pip, pupil => pupil.nickname = "Pippa")
    close_pair(scene.rosa, scene.owls, scene.mo)
    expect scene.pupils(scene.owls) == [] and scene.booked_day(scene.owls) == day("04-13")
    removal = removing_pupil(scene.rosa, scene.pip)
    expect mail_from(() => scene.rosa.send(removal)).by_reader().sorted()
      == ["ann: {called_off}. {the_booking}", "ann: A pairing has been closed"]
  })
}

test "removing a class calls its meeting off with one email, though none to a disabled teacher" {
  play(() => {
    scene = with_owls_booked()
    scene.ann.send(offering(scene.owls, "04-15"))
    named = named_for(scene.ann, :class(scene.owls))
    removal = removing_class(scene.ann, scene.owls)
    (teacher, call, told) = each(
      (copy scene.ann, copy removal, "admin"),
      (copy scene.rosa, copy removal, "ann"),
      (
        copy scene.rosa,
        Server.people.set_disabled(id_of(scene.rosa, "ann"), true, named: named),
        "",
      ),
    )
    expect mail_from(() => teacher.send(call)).by_reader().filter(mail => mail.contains(called_off))
      == if told.is_empty() {
        List<Text>()
      } else {
        ["{told}: {called_off}. {the_booking}. {the_offer}"]
      }

    expect not is_hall_saved()
  })
}

test "a confirmation that races with new dates, or with the last pairing's end, leaves no booking" {
  play(() => {
    scene = in_dunmore()
    close_pair(scene.ann, scene.owls, scene.mo)
    scene.rosa.send(offering(scene.owls, "04-13"))
    (confirmation, is_moved) = (confirming(scene.rosa, scene.owls), each(true, false))
    simulate(only: [], () => {
      _ = tasks.all(
        () => scene.ann.post_call(confirmation),
        // If the confirmation came after she looked, she's stopped and looks again.
        () => if is_moved {
          move_dunmore(scene, "04-14", "04-17") catch e {
            expect e.code == "changed_elsewhere"
            move_dunmore(scene, "04-14", "04-17")
          }
        } else {
          close_pair(scene.rosa, scene.owls, scene.pip) catch e {
            expect e.message.contains("would call off have changed")
            close_pair(scene.rosa, scene.owls, scene.pip)
          }
        },
      )
      expect not is_hall_saved()
    })
  })
}

test "the stop's form names the bookings that its new dates would call off" with test_tabs {
  play(() => {
    scene = with_owls_booked()
    book(scene.rosa, scene.bo, scene.larks, "04-14")
    tab = scene.rosa.open_tab("/tour")
    tab.click("Edit Dunmore")
    expect tab.count(css(".calling-off")) == 0
    tab.type("Leaves", "2027-04-13")
    expect tab.texts(css(".calling-off li")) == ["Larks, Wed, Apr 14, 10:00 to 11:00"]
    tab.type("Leaves", "2027-04-14")
    tab.type("Arrives", "2027-04-14")
    expect tab.texts(css(".calling-off li")) == ["Owls, Tue, Apr 13, 10:00 to 11:00"]
    expect scene.booked_day(scene.owls) == day("04-13")
    tab.click("Save")

    move_dunmore(scene, "04-12", "04-17")
    expect scene.rosa.send(Server.schedule.get()).to_arrange.map(it => copy it.class.id)
      == [scene.owls]
  })
}

test "new dates don't call off a booking that was made after the form was read" with test_tabs {
  play(() => {
    scene = in_dunmore()
    tab = scene.rosa.open_tab("/tour")
    tab.click("Edit Dunmore")
    tab.type("Arrives", "2027-04-14")
    stale_save = changing_stop(scene.rosa, scene.stop_id, stop => stop.arrives = date("04-14"))
    book(scene.rosa, scene.ann, scene.owls, "04-13")
    expect scene.rosa.send(stale_save) fails e and e.code == "changed_elsewhere"

    wait(5s)
    tab.click("Save")
    expect scene.booked_day(scene.owls) == day("04-13") and tab.count(css(".calling-off li")) == 1
    tab.click("Save")
    expect scene.booked_day(scene.owls) is none
  })
}

// ## The questions that come first

// Presses the button and returns what its question says, with the tab that it's open in.
fn ask(teacher: TestClient, screen: Str, button: Str) -> (BrowserTab, Text) {
  tab = teacher.open_tab(screen)
  tab.click(button)
  words = tab.texts(css("dialog p")).join(" ")
  (tab, words)
}

fn question(teacher: TestClient, screen: Str, button: Str) -> Text {
  (tab, words) = ask(teacher, screen, button)
  tab.close()
  words
}

const ending = "Its addresses and its list of letters will be gone, for both of you."
const pupil_goes = "Any pairings that they have will be closed."
const class_goes = "Any pairings that it has will be closed."
const disabling = "Any classes of theirs will be taken off the list, and their pairings closed."
const owls_lose = " This calls off the meeting for Owls (Wed, Mar 24, 10:00 to 11:00)."

fn expect_questions(scene: Setting, about_pip: Str, about_owls: Str) {
  for teacher in [copy scene.rosa, copy scene.ann] {
    expect question(teacher, scene.screen(), "End Pip & Owls") == ending + about_pip
    expect question(teacher, "/classes", "Remove Owls") == class_goes + about_owls
  }

  expect question(scene.rosa, "/pupils", "Remove Pip") == pupil_goes + about_pip
  expect question(scene.rosa, "/people", "Disable ann@example.com") == disabling + about_owls
}

// The Owls are booked for March 24, and Mo is proposed but not accepted. Returns Mo's id too.
fn booked_with_mo_proposed() -> (Setting, Text) {
  scene = on_weekly_tour()
  mo = add_pupil(scene.rosa, "Mo", 9)
  propose_pair(scene.rosa, scene.owls, mo)
  book(scene.rosa, scene.ann, scene.owls, "03-24")
  (scene, mo)
}

test "a question names the booking that it would call off, and no other" with test_tabs {
  set_time_limit(2m)
  play(() => {
    (scene, mo) = booked_with_mo_proposed()
    expect_questions(scene, owls_lose, owls_lose)
    expect question(scene.ann, "/", "Decline Mo & Owls") == ""
    expect question(scene.rosa, "/pupils", "Remove Mo") == pupil_goes

    approve_pair(scene.ann, scene.owls, mo)
    expect_questions(scene, "", owls_lose)
    change_pupil(scene.rosa, mo, pupil => pupil.nickname = "Moe")
    expect_questions(scene, "", owls_lose)
  })
}

test "a booking is named on its own day, and not after" with test_tabs {
  set_time_limit(2m)
  play(() => {
    (scene, _) = booked_with_mo_proposed()
    wait(24h * 23, jumps: 1)
    expect_questions(scene, owls_lose, owls_lose)
    wait(24h, jumps: 1)
    expect_questions(scene, "", "")
  })
}

// Pip is agreed with Ann's Wrens too. On March 24 they meet in the morning, and the Owls after
// them.
fn with_two_bookings() -> Setting {
  scene = on_weekly_tour()
  wrens = offer_class(scene.ann, scene.stops.dunmore, class_form("Wrens"))
  agree(scene.rosa, scene.ann, wrens, scene.pip)
  book(scene.rosa, scene.ann, scene.owls, "03-24", "14:00", "15:00")
  book(scene.rosa, scene.ann, wrens, "03-24", "09:00", "10:00")
  scene
}

test "disabling a teacher names her bookings in order, and enabling her brings no class back"
    with test_tabs {
  play(() => {
    (tab, words) = ask(with_two_bookings().rosa, "/people", "Disable ann@example.com")
    expect words
      == "{disabling} This calls off the meetings for Wrens (Wed, Mar 24, 9:00 to 10:00) and Owls (Wed, Mar 24, 14:00 to 15:00)."
    tab.click(css("dialog button.danger"))
    tab.click("Enable ann@example.com")
    expect signed_in("ann").send(Server.classes.list()).listed.is_empty()
  })
}

test "the stop's form names its bookings in order, and a save's emails go one kind at a time"
    with test_tabs {
  play(() => {
    tab = with_two_bookings().rosa.open_tab("/tour")
    tab.click("Edit Dunmore")
    tab.type("Arrives", "2027-03-25")
    expect tab.texts(css(".calling-off li"))
      == ["Wrens, Wed, Mar 24, 9:00 to 10:00", "Owls, Wed, Mar 24, 14:00 to 15:00"]
    tab.type("Town", "Dunmore East")
    expect mail_from(() => tab.click("Save")).by_reader() == [
      "ann: A pen pal needs accepting again",
      "ann: A pen pal needs accepting again",
      ann_moved,
      ann_moved,
      "ann: {called_off}. The booking: Wednesday, March 24, 2027, 14:00 to 15:00",
      "ann: {called_off}. The booking: Wednesday, March 24, 2027, 9:00 to 10:00",
    ]
  })
}

// Ann teaches the Owls and the Wrens, and Bo the Larks.
table Group | title: Str | teacher: Str | on: Str | label: Str {
  owls      | "Owls"     | "ann"        | "04-15" | "Thu, Apr 15"
  larks     | "Larks"    | "bo"         | "04-13" | "Tue, Apr 13"
  wrens     | "Wrens"    | "ann"        | "04-14" | "Wed, Apr 14"
}

table Pupil | nickname: Str {
  pip       | "Pip"
  mo        | "Mo"
}

// Pip is accepted by every class, and this is where Mo stands with one.
type Standing = unpaired | proposed | accepted

type Removing = end(Group, Pupil) | pupil(Pupil) | class(Group) | teacher(Group)
type Removings = List<Removing> where 1 <= it.size <= 3

data Paired { scene: Dunmore, class_ids: List<Text> }

fn with_every_class_booked(mo_with: [Standing]) -> Paired {
  scene = in_dunmore()
  close_pair(scene.rosa, scene.owls, scene.mo)
  scene.rosa.send(removing_pupil(scene.rosa, scene.dot))
  class_ids =
    [scene.owls, scene.larks, offer_class(scene.ann, scene.stop_id, class_form("Wrens"))].list()
  for class in Group.all {
    (id, teacher) = (class_ids[Int(class)], if class is :larks { scene.bo } else { scene.ann })
    if class is not :owls { agree(scene.rosa, teacher, id, scene.pip) }
    if mo_with[Int(class)] is not :unpaired { propose_pair(scene.rosa, id, scene.mo) }
    if mo_with[Int(class)] is :accepted { approve_pair(teacher, id, scene.mo) }
    book(scene.rosa, teacher, id, class.on)
  }

  Paired { scene, class_ids }
}

// The screen and the button that ask the question.
fn Paired.way_to(self, removing: Removing) -> (Text, Text) {
  match removing {
    :end(class, pupil) => (
      "/pen-pals/{@class_ids[Int(class)]}/{if pupil is :pip { @scene.pip } else { @scene.mo }}",
      "aside > button",
    )
    :pupil(pupil) => ("/pupils", "[aria-label='Remove {pupil.nickname}']")
    :class(class) => ("/classes", "[aria-label='Remove {class.title}']")
    :teacher(class) => ("/people", "[aria-label='Disable {class.teacher}@example.com']")
  }
}

// The classes that have a booking from today on.
fn on_the_schedule(rosa: TestClient) -> List<Group> {
  titles = rosa.send(Server.schedule.get()).booked.map(it => Text(it.class.details.name))
  Group.all.filter(class => titles.has(class.title))
}

test "a question names exactly the bookings that then leave the schedule" (
  mo_with: (Standing, Standing, Standing),
  is_lapsed: Bool,
  is_april_14: Bool,
  removings: Removings,
) with test_tabs {
  set_time_limit(2m)
  play(() => {
    paired = with_every_class_booked([mo_with.0, mo_with.1, mo_with.2])
    if is_lapsed {
      change_stop(paired.scene.rosa, paired.scene.stop_id, stop => stop.town = "Dun")
    }

    if is_april_14 { wait(24h * 44, jumps: 1) }
    rosa = signed_in("admin")
    for removing in removings {
      (screen, button) = paired.way_to(removing)
      (tab, before) = (rosa.open_tab(screen), on_the_schedule(rosa))
      if tab.count(css(button)) == 1 {
        tab.click(css(button))
        words = tab.texts(css("dialog p")).join(" ")
        tab.click(css("dialog button.danger"))
        expect tab.count(css(button)) == 0
        lost = before.filter(class => not on_the_schedule(rosa).has(class))
        expect Group.all.filter(it => words.contains("{it.title} ({it.label}, 10:00 to 11:00)"))
          == lost
        expect words.contains("calls off") == not lost.is_empty()
      }

      tab.close()
    }
  })
}

test "nothing calls off a booking that was made after its question was read" with test_tabs {
  set_time_limit(2m)
  play(() => {
    scene = on_weekly_tour()
    scene.ann.send(offering(scene.owls, "03-24"))
    (screen, button) = each(
      (scene.screen(), "End Pip & Owls"),
      (Text("/pupils"), "Remove Pip"),
      (Text("/classes"), "Remove Owls"),
      (Text("/people"), "Disable ann@example.com"),
    )
    (tab, words) = ask(scene.rosa, screen, button)
    expect not words.contains("calls off")
    confirm_offer(scene.rosa, scene.owls)
    wait(each(0s, 5s))
    tab.click(css("dialog button.danger"))
    expect is_hall_saved() and tab.has_text(css("body"), "changed")

    if tab.count(css("dialog[open]")) == 0 { tab.click(button) }
    expect tab.texts(css("dialog p")).any(it => it.ends_with(owls_lose.trim()))
    tab.click(css("dialog button.danger"))
    expect not is_hall_saved()
  })
}

test "a town teacher's question names no other teacher's booking" {
  play(() => {
    scene = with_owls_booked()
    close_pair(scene.ann, scene.owls, scene.mo)
    removal = each(
      Removal.pairing(scene.owls, scene.pip),
      :pupil(scene.pip),
      :class(scene.owls),
      :teacher(id_of(scene.rosa, "ann")),
    )
    expect named_for(scene.ann, removal).size == 1 and named_for(scene.bo, removal).is_empty()
  })
}
