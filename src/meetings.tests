// Meetings, by the calls that the page would make, or that anyone could.
import calls { ExportCall }
import tasks
import server/scenarios { TestClient, kill, set_peer, start, wait }
import ./account { signed_in }
import ./cast { in_dunmore, with_owls_booked }
import ./mail { mail_from }
import ./main { play }
import ./people { id_of, invited }
import ./roles { Role }
import ./steps {
  agree, approve_pair, book, cancel_booking, cancelling, change_class, change_pupil, class_form,
  confirm_offer, confirming, day, dropping, meeting_of, offer_class, offering, propose_pair,
  stop_form,
}
import ./tour

with scenarios

fn refusal(teacher: TestClient, call: ExportCall<()>) -> Text {
  teacher.send(call) catch e { return e.message }
  "It wasn't refused."
}

test "an offer is within the stop's dates, from 7:00 to 21:00, and ends after it starts" {
  play(() => {
    scene = in_dunmore()
    for (on, starts, ends, reason) in [
      ("04-11", "10:00", "11:00", "isn't in town"),
      ("04-18", "10:00", "11:00", "isn't in town"),
      ("04-13", "11:00", "11:00", "after the start"),
      ("04-13", "11:00", "10:00", "after the start"),
      ("04-13", "06:59", "08:00", "7:00 to 21:00"),
      ("04-13", "20:00", "21:01", "7:00 to 21:00"),
      ("04-13", "10:00", "11:00:30", "whole minutes"),
    ] {
      for teacher in [copy scene.ann, copy scene.rosa] {
        expect refusal(teacher, offering(scene.owls, on, starts, ends)).contains(reason)
      }
    }

    expect meeting_of(scene.rosa, scene.owls).offer is none
    on = each("04-12", "04-17")
    scene.ann.send(offering(scene.owls, on, "07:00", "21:00"))
    expect meeting_of(scene.rosa, scene.owls).offer?.plan.slot
      == Slot { day: day(on), starts: 420, ends: 1260 }
  })
}

test "a place is up to 100 characters, and isn't blank" {
  expect Place.of(each("", "  ", "\u{a0}", "a".repeat(101))) is none
  expect Place.of("é".repeat(100)) is not none
}

test "a class that has only a proposal can't be offered a meeting" {
  play(() => {
    scene = in_dunmore()
    wrens = offer_class(scene.ann, scene.stop_id, class_form("Wrens"))
    propose_pair(scene.rosa, wrens, scene.pip)
    expect refusal(each(copy scene.ann, copy scene.rosa), offering(wrens, "04-13"))
      .contains("agreed pen pal")
  })
}

test "a new offer from either side replaces the open one, and either side can drop it" {
  play(() => {
    scene = in_dunmore()
    scene.ann.send(offering(scene.owls, "04-13"))
    stale_drop = dropping(scene.rosa, scene.owls)
    scene.rosa.send(offering(scene.owls, "04-14"))
    expect meeting_of(scene.rosa, scene.owls).offer.map(it => (it.by, it.plan.slot.day))
      == (Side.circus, day("04-14"))
    expect scene.ann.send(stale_drop) fails e and e.code == "changed_elsewhere"
    for call in [dropping(scene.rosa, scene.owls), offering(scene.owls, "04-15")] {
      expect scene.bo.send(call) fails e and e.kind is :not_found
    }

    each(copy scene.ann, copy scene.rosa).send(dropping(scene.rosa, scene.owls))
    expect meeting_of(scene.rosa, scene.owls).offer is none
  })
}

test "a town teacher makes five offers a day for each class, and nothing resets the count" {
  play(() => {
    scene = in_dunmore()
    wrens = offer_class(scene.ann, scene.stop_id, class_form("Wrens"))
    agree(scene.rosa, scene.ann, wrens, scene.pip)
    for _ in 0..2 {
      expect scene.ann.send(offering(scene.owls, "04-11")) fails _  // This one doesn't count.
      for _ in 0..5 { scene.ann.send(offering(scene.owls, "04-13")) }
      for _ in 0..6 { scene.rosa.send(offering(scene.owls, "04-14")) }
      scene.ann.send(dropping(scene.rosa, scene.owls))
      change_class(scene.ann, scene.owls, class => class.about += "We like ponies. ")
      expect refusal(scene.ann, offering(scene.owls, "04-13")).contains("tomorrow")
      scene.ann.send(offering(wrens, "04-13"))
      wait(24h, jumps: 1)
      scene.rosa.send(Server.people.set_role(id_of(scene.rosa, "ann"), :circus_teacher))
    }
  })
}

test "a meeting can be offered and confirmed for today, and not for yesterday" {
  play(() => {
    var scene = in_dunmore()
    scene.ann.send(offering(scene.owls, "04-13"))
    wait(24h * 44, jumps: 1)  // That's until April 14.
    ann = signed_in("ann")
    scene.rosa = signed_in("admin")
    expect refusal(scene.rosa, confirming(scene.rosa, scene.owls)).contains("already passed")
    expect refusal(ann, offering(scene.owls, "04-13")).contains("already passed")
    book(scene.rosa, ann, scene.owls, "04-14", "07:00", "08:00")
    expect scene.booked_day(scene.owls) == day("04-14")
  })
}

// ## Booking

test "only the other side confirms an offer, even if its maker has joined the circus" {
  play(() => {
    (scene, (cy, _)) = (in_dunmore(), invited("cy", :circus_teacher))
    scene.rosa.send(offering(scene.larks, "04-14"))
    expect cy.send(confirming(scene.rosa, scene.larks)) fails e and e.kind is :forbidden

    scene.ann.send(offering(scene.owls, "04-13"))
    expect scene.bo.send(Server.meetings.get(scene.owls)) fails e and e.kind is :not_found
    expect scene.bo.send(confirming(scene.rosa, scene.owls)) fails e and e.kind is :not_found
    for role in [Role.town_teacher, :circus_teacher] {
      scene.rosa.send(Server.people.set_role(id_of(scene.rosa, "ann"), role))
      expect scene.ann.send(confirming(scene.rosa, scene.owls)) fails e and e.kind is :forbidden
    }

    confirm_offer(scene.rosa, scene.owls)
    kill()
    start([])
    expect scene.booked_day(scene.owls) == day("04-13")
      and meeting_of(scene.rosa, scene.owls).offer is none
  })
}

test "a confirmation is stopped if the day, a time or the place isn't what was shown" {
  play(() => {
    scene = in_dunmore()
    scene.ann.send(offering(scene.owls, "04-13"))
    stale = confirming(scene.rosa, scene.owls)
    scene.ann.send(
      each(
        offering(scene.owls, "04-14"),
        offering(scene.owls, "04-13", starts: "10:01"),
        offering(scene.owls, "04-13", ends: "11:01"),
        offering(scene.owls, "04-13", place: "My house"),
      )
    )
    expect scene.rosa.send(stale) fails e and e.code == "changed_elsewhere"
  })
}

test "a booking stands until a newer offer is confirmed, or either side cancels it" {
  play(() => {
    scene = with_owls_booked()
    stale_cancel = cancelling(scene.rosa, scene.owls)
    scene.rosa.send(offering(scene.owls, "04-13", "10:30", "11:30"))
    scene.ann.send(dropping(scene.rosa, scene.owls))
    scene.rosa.send(offering(scene.owls, "04-14"))
    expect scene.booked_day(scene.owls) == day("04-13")
    confirm_offer(scene.ann, scene.owls)
    expect scene.booked_day(scene.owls) == day("04-14")
    scene.bo.send(offering(scene.larks, "04-13"))

    expect scene.rosa.send(stale_cancel) fails e and e.code == "changed_elsewhere"
    expect scene.bo.send(cancelling(scene.rosa, scene.owls)) fails e and e.kind is :not_found
    scene.rosa.send(offering(scene.owls, "04-15"))
    each(copy scene.ann, copy scene.rosa).send(cancelling(scene.rosa, scene.owls))
    expect scene.booked_day(scene.owls) is none
      and meeting_of(scene.rosa, scene.owls).offer is not none
  })
}

test "an offer is refused within 30 minutes of another class's booking" {
  play(() => {
    scene = with_owls_booked()
    for (starts, ends) in [
      ("11:29", "12:00"), ("09:00", "09:31"), ("08:00", "13:00"), ("10:15", "10:45"),
    ] {
      expect refusal(scene.bo, offering(scene.larks, "04-13", starts, ends)).contains("30 minutes")
    }

    (starts, ends) = each(("11:30", "12:00"), ("09:00", "09:30"))
    book(scene.rosa, scene.bo, scene.larks, "04-13", starts, ends)
  })
}

test "if two offers for one time are confirmed at once, one is booked and the other stays open" {
  play(() => {
    scene = in_dunmore()
    scene.ann.send(offering(scene.owls, "04-13"))
    scene.bo.send(offering(scene.larks, "04-13"))
    ids = [copy scene.owls, copy scene.larks]
    confirmations = ids.map(id => confirming(scene.rosa, id))
    simulate(only: [], () => {
      replies = tasks.map_index(2, i => scene.rosa.post_call(confirmations[i]))
      expect replies.count(reply => reply.status() == 200) == 1
      expect replies.count(reply => reply.contains("30 minutes")) == 1
      for i, id in ids {
        (meeting, won) = (meeting_of(scene.rosa, id), replies[i].status() == 200)
        expect (meeting.booked is not none) == won and (meeting.offer is none) == won
      }
    })
  })
}

fn taken(teacher: TestClient, class_id: Str) -> List<Slot>? {
  teacher.send(Server.meetings.get(class_id)).taken
}

test "a teacher who can make an offer sees the times that are taken during her stop, in any town" {
  play(() => {
    scene = with_owls_booked()
    eden = scene.rosa.send(Server.tour.add_stop(stop_form("Eden", "04-17", "04-20")))
    for (on, starts, ends) in [
      ("04-18", "08:00", "09:00"), ("04-17", "15:00", "16:00"), ("04-17", "08:00", "09:00"),
    ] {
      class_id = offer_class(scene.ann, eden, class_form("Wrens"))
      propose_pair(scene.rosa, class_id, scene.pip)
      expect taken(scene.ann, class_id) is none
      approve_pair(scene.ann, class_id, scene.pip)
      book(scene.rosa, scene.ann, class_id, on, starts, ends)
    }

    in_eden =
      [(480, 540), (900, 960)].map(((starts, ends)) => Slot { day: day("04-17"), starts, ends })
    expect taken(scene.ann, scene.owls) == in_eden
    expect taken(scene.bo, scene.larks)
      == [Slot { day: day("04-13"), starts: 600, ends: 660 }] + in_eden
    expect refusal(scene.bo, offering(scene.larks, "04-17", "09:15", "10:00"))
      .contains("30 minutes")
    wait(24h * 47, jumps: 1)  // That's until April 17.
    expect taken(signed_in("bo"), scene.larks) == in_eden
    wait(24h, jumps: 1)
    expect taken(signed_in("bo"), scene.larks) is none
  })
}

test "a meeting is for those who are agreed now, and keeps its time while there are none" {
  play(() => {
    scene = with_owls_booked()
    scene.rosa.send(offering(scene.owls, "04-15"))
    change_pupil(scene.rosa, scene.pip, pupil => pupil.nickname = "Pippa")
    expect scene.pupils(scene.owls) == ["Mo"]

    change_class(scene.ann, scene.owls, class => class.name = "Wrens")
    expect scene.pupils(scene.owls) == [] and taken(scene.ann, scene.owls) is none
    for call in [offering(scene.owls, "04-14"), confirming(scene.rosa, scene.owls)] {
      expect refusal(scene.ann, call).contains("agreed pen pal")
    }

    expect refusal(scene.bo, offering(scene.larks, "04-13")).contains("30 minutes")
    for id in [copy scene.pip, copy scene.mo] { approve_pair(scene.rosa, scene.owls, id) }
    expect scene.pupils(scene.owls) == ["Mo"]
    approve_pair(scene.ann, scene.owls, scene.pip)
    agree(scene.rosa, scene.ann, scene.owls, scene.dot)
    expect scene.pupils(scene.owls) == ["Dot", "Mo", "Pippa"]
    expect scene.booked_day(scene.owls) == day("04-13")
  })
}

// ## Emails

test "each step of a meeting is mailed to the other side, with its day and times" {
  play(() => {
    scene = in_dunmore()
    (one, other, to_one, to_other) = each(
      (copy scene.ann, copy scene.rosa, "ann", "admin"),
      (copy scene.rosa, copy scene.ann, "admin", "ann"),
    )
    when = "Tuesday, April 13, 2027, 10:00 to 11:00"
    proposal = offering(scene.owls, "04-13", place: "Hall, ask for Pip")
    expect mail_from(() => one.send(proposal)).by_reader()
      == ["{to_other}: A meeting is waiting for your answer. The offer: {when}"]
    expect mail_from(() => other.send(confirming(scene.rosa, scene.owls))).by_reader()
      == ["{to_one}: A meeting is booked. The booking: {when}"]
    expect mail_from(() => one.send(cancelling(scene.rosa, scene.owls))).by_reader()
      == ["{to_other}: A meeting was cancelled. The booking: {when}"]
    each(copy one, copy other).send(proposal)
    expect mail_from(() => one.send(dropping(scene.rosa, scene.owls))).by_reader()
      == ["{to_other}: An offer to meet was dropped. The offer: {when}"]
    expect mail_from(() => _ = refusal(one, offering(scene.owls, "04-11"))).by_reader() == []
  })
}

test "the circus's emails go once to each of its teachers but the class's own" {
  play(() => {
    (scene, (cy, cy_id)) = (in_dunmore(), invited("cy", :circus_teacher))
    _ = invited("di", :circus_teacher)
    scene.rosa.send(Server.people.set_role(id_of(scene.rosa, "ann"), :circus_teacher))
    expect mail_from(() => scene.ann.send(offering(scene.owls, "04-13"))).readers()
      == ["admin", "cy", "di"]
    expect mail_from(() => confirm_offer(cy, scene.owls)).readers() == ["ann"]

    // Cy leaves while her email is waiting, and it isn't passed on to those who have their own.
    set_peer("smtp", :down)
    cancel_booking(scene.ann, scene.owls)
    sent = mail_from(() => {
      scene.rosa.send(Server.people.set_role(cy_id, :town_teacher))
      set_peer("smtp", :ok)
      wait(15m)
    })

    expect sent.readers() == ["admin", "di"]
  })
}
