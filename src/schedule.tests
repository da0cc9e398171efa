import test_tabs { BrowserTab, css }
import server/scenarios { wait }
import ./account { signed_in }
import ./cast { Dunmore, in_dunmore, with_owls_booked }
import ./main { play }
import ./people { id_of }
import ./steps {
  agree, book, change_class, class_form, confirm_offer, meeting_of, offer_class, offering,
  propose_pair, stop_form,
}
import ./tour

with scenarios, test_tabs

// Another of Ann's classes, which is agreed with Pip.
fn add_class(scene: Dunmore, stop_id: Str, name: Str) -> Text {
  id = offer_class(scene.ann, stop_id, class_form(name))
  agree(scene.rosa, scene.ann, id, scene.pip)
  id
}

fn waiting_in(tab: BrowserTab) -> List<Text> { tab.texts(css(".waiting-offers h3")) }

test "an offer is on the first screen of the side that has to answer it, until its day has passed" {
  play(() => {
    scene = in_dunmore()
    wrens = add_class(scene, scene.stop_id, "Wrens")
    scene.ann.send(offering(scene.owls, "04-14"))
    scene.bo.send(offering(scene.larks, "04-13"))
    scene.rosa.send(offering(wrens, "04-15"))
    expect waiting_in(scene.rosa.open_tab("/")) == ["Larks in Dunmore", "Owls in Dunmore"]
    expect waiting_in(scene.bo.open_tab("/")) == []

    ann = scene.ann.open_tab("/")
    expect waiting_in(ann) == ["Wrens in Dunmore"]
    ann.click("Confirm the offer for Wrens")
    expect waiting_in(ann) == [] and meeting_of(scene.rosa, wrens).booked is not none

    scene.rosa.send(Server.people.set_role(id_of(scene.rosa, "ann"), :circus_teacher))
    ann.reload()
    expect waiting_in(ann) == ["Larks in Dunmore"]
    ann.close()
    wait(24h * 44, jumps: 1)  // That's until April 14.
    expect signed_in("admin").send(Server.schedule.waiting()).listed.map(it => copy it.class.id)
      == [scene.owls]
  })
}

test "an offer whose time has been taken says so, and leads to where another can be made" {
  play(() => {
    scene = in_dunmore()
    scene.rosa.send(offering(scene.larks, "04-13"))
    book(scene.rosa, scene.ann, scene.owls, "04-13")
    bo = scene.bo.open_tab("/")
    expect bo.is_visible("Another meeting is booked then, or less than 30 minutes away.")
    expect not bo.is_visible("Confirm the offer for Larks")
    bo.click("Larks in Dunmore")
    expect bo.is_visible("Offer another time")
  })
}

test "the schedule has the Owls once they're booked, and then only the Larks are to arrange" {
  play(() => {
    scene = in_dunmore()
    scene.ann.send(offering(scene.owls, "04-13", place: "Hall, ask for Pip"))
    tab = scene.rosa.open_tab("/schedule")
    expect tab.is_visible("No meetings are booked yet.")
    expect tab.texts(css(".to-arrange strong")) == ["Owls", "Larks"]
    confirm_offer(scene.rosa, scene.owls)
    tab.reload()
    expect tab.texts(css(".schedule tbody td")) == [
      "Tue, Apr 13, 10:00 to 11:00",
      "Owls",
      "Hill School, Dunmore",
      "Hall, ask for Pip",
      "Mo, Pip",
    ]
    expect tab.texts(css(".to-arrange strong")) == ["Larks"]

    change_class(scene.ann, scene.owls, class => class.name = "Wrens")
    tab.reload()
    expect tab.texts(css(".schedule .nicknames")) == ["On hold"]
    expect scene.bo.send(Server.schedule.get()) fails e and e.kind is :forbidden
  })
}

fn names(listed: [ListedMeeting]) -> List<Text> { listed.map(it => Text(it.class.details.name)) }

test "the schedule is in order from today on, and a class is to arrange until its stop is over" {
  play(() => {
    scene = with_owls_booked()
    book(scene.rosa, scene.bo, scene.larks, "04-13", "08:00", "09:00")
    book(scene.rosa, scene.ann, add_class(scene, scene.stop_id, "Wrens"), "04-12", "15:00", "16:00")
    _ = add_class(scene, scene.stop_id, "Gulls")
    _ = add_class(
      scene,
      scene.rosa.send(Server.tour.add_stop(stop_form("Corfe", "04-05", "04-12"))),
      "Rooks",
    )
    propose_pair(
      scene.rosa,
      offer_class(scene.bo, scene.stop_id, class_form("Only proposed")),
      scene.pip,
    )

    wait(24h * 42, jumps: 1)  // That's until April 12.
    rosa = signed_in("admin")
    found = rosa.send(Server.schedule.get())
    expect names(found.booked) == ["Wrens", "Larks", "Owls"]
    expect names(found.to_arrange) == ["Rooks", "Gulls"]
    wait(24h, jumps: 1)
    later = rosa.send(Server.schedule.get())
    expect names(later.booked) == ["Larks", "Owls"] and names(later.to_arrange) == ["Gulls"]
  })
}

// It has more meetings than fit on a screen, on a sheet of paper, or on a table's usual page.
pub fn long_schedule() -> Dunmore {
  scene = in_dunmore()
  for i in 0..30 {
    teacher = if i % 2 == 0 { copy scene.ann } else { copy scene.bo }
    id = offer_class(teacher, scene.stop_id, class_form("Class {i}"))
    agree(scene.rosa, teacher, id, scene.pip)
    hour = 10 + 2 * (i % 5)
    teacher.send(
      offering(
        id,
        "04-{12 + i / 5}",
        "{hour}:00",
        "{hour + 1}:00",
        if i == 1 { "W".repeat(100) } else { "School hall" },
      )
    )
    confirm_offer(scene.rosa, id)
  }

  scene
}

test "a long schedule prints whole, and fits a phone" {
  set_time_limit(2m)
  play(() => {
    tab = long_schedule().rosa.open_tab("/schedule")
    tab.resize(360, 740)
    expect not tab.overflows_horizontally(css("html"))
      and not tab.overflows_horizontally(css(".schedule"))
    tab.resize(720, 1000)
    tab.set_printing(true)
    expect tab.count(css(".schedule .nicknames")) == 30 and tab.is_visible("Class 29")
    expect not tab.overflows_horizontally(css(".schedule")) and not tab.is_visible("Print")
  })
}
