// Meetings, by the calls that the page would make, or that anyone could.
import calls { ExportCall }
import server/scenarios { TestClient, wait }
import ./account { joined, signed_in }
import ./cast { date, day, stop_form }
import ./classes { change_class, class_form, offer_class }
import ./main { play }
import ./pairings { pair_of }
import ./people { id_of }
import ./pupils { add_pupil }
import ./tour

with scenarios

// The circus is in Ashby for March, and in Dunmore from Monday, April 12 to Saturday, April 17. Pip
// and Mo are agreed with Ann's Owls there, and Dot with Bo's Larks. Rosa is the circus teacher.
pub data Dunmore {
  rosa: TestClient,
  ann: TestClient,
  bo: TestClient,
  stop_id: Text,
  owls: Text,
  larks: Text,
  pip: Text,
  mo: Text,
  dot: Text,
}

pub fn in_dunmore() -> Dunmore {
  (rosa, ann, bo) = (signed_in("admin"), joined("ann"), joined("bo"))
  _ = rosa.send(Server.tour.add_stop(stop_form("Ashby", "03-01", "03-31")))
  stop_id = rosa.send(Server.tour.add_stop(stop_form("Dunmore", "04-12", "04-17")))
  scene = Dunmore {
    owls: offer_class(ann, stop_id, class_form("Owls", places: 3)),
    larks: offer_class(bo, stop_id, class_form("Larks", places: 3)),
    pip: add_pupil(rosa, "Pip", 9),
    mo: add_pupil(rosa, "Mo", 9),
    dot: add_pupil(rosa, "Dot", 9),
    rosa,
    ann,
    bo,
    stop_id,
  }

  scene.agree(scene.ann, scene.owls, scene.pip)
  scene.agree(scene.ann, scene.owls, scene.mo)
  scene.agree(scene.bo, scene.larks, scene.dot)
  scene
}

pub fn Dunmore.propose(self, class_id: Str, pupil_id: Str) {
  @rosa.send(Server.pairings.propose(pair_of(@rosa, class_id, pupil_id)))
}

pub fn Dunmore.approve(self, teacher: TestClient, class_id: Str, pupil_id: Str) {
  teacher.send(Server.pairings.approve(pair_of(@rosa, class_id, pupil_id)))
}

pub fn Dunmore.agree(self, teacher: TestClient, class_id: Str, pupil_id: Str) {
  @propose(class_id, pupil_id)
  @approve(teacher, class_id, pupil_id)
}

// The class's meeting as the circus teacher sees it now.
pub fn Dunmore.meeting(self, class_id: Str) -> ListedMeeting {
  @rosa.send(Server.meetings.get(class_id)).meeting
}

fn Dunmore.seen_offer(self, class_id: Str) -> Seen<ListedOffer> {
  Seen.of(@meeting(class_id).offer else panic("there's no offer"))
}

pub fn Dunmore.dropping(self, class_id: Str) -> ExportCall<()> {
  Server.meetings.drop_offer(class_id, @seen_offer(class_id))
}

// Takes a day of 2027, such as "04-13", and times such as "09:30".
pub fn offering(
  class_id: Str,
  on: Str,
  starts: Str = "10:00",
  ends: Str = "11:00",
  place: Str = "School hall",
) -> ExportCall<()> {
  Server.meetings.offer(class_id, PlanForm {
    day: date(on),
    starts: at(starts),
    ends: at(ends),
    place,
  })
}

fn at(clock: Str) -> time.TimeOfDay { time.TimeOfDay.parse(clock) else panic("that isn't a time") }

fn refusal(teacher: TestClient, call: ExportCall<()>) -> Text {
  teacher.send(call) catch e { return e.message }
  "It wasn't refused."
}

test "an offer is within the stop's dates, from 7:00 to 21:00, and ends after it starts" {
  play(() => {
    scene = in_dunmore()
    for (on, starts, ends, reason) in [
      ("04-11", "10:00", "11:00", "isn't in town"),
      ("04-18", "10:00", "11:00", "isn't in town"),
      ("04-13", "11:00", "11:00", "after the start"),
      ("04-13", "11:00", "10:00", "after the start"),
      ("04-13", "06:59", "08:00", "7:00 to 21:00"),
      ("04-13", "20:00", "21:01", "7:00 to 21:00"),
      ("04-13", "10:00", "11:00:30", "whole minutes"),
    ] {
      for teacher in [copy scene.ann, copy scene.rosa] {
        expect refusal(teacher, offering(scene.owls, on, starts, ends)).contains(reason)
      }
    }

    expect scene.meeting(scene.owls).offer is none
    on = each("04-12", "04-17")
    scene.ann.send(offering(scene.owls, on, "07:00", "21:00"))
    expect scene.meeting(scene.owls).offer?.plan.slot
      == Slot { day: day(on), starts: 420, ends: 1260 }
  })
}

test "a place is up to 100 characters, and isn't blank" {
  expect Place.of(each("", "  ", "\u{a0}", "a".repeat(101))) is none
  expect Place.of("é".repeat(100)) is not none
}

test "a class that has only a proposal can't be offered a meeting" {
  play(() => {
    scene = in_dunmore()
    wrens = offer_class(scene.ann, scene.stop_id, class_form("Wrens"))
    scene.propose(wrens, scene.pip)
    expect refusal(each(copy scene.ann, copy scene.rosa), offering(wrens, "04-13"))
      .contains("agreed pen pal")
  })
}

test "a new offer from either side replaces the open one, and either side can drop it" {
  play(() => {
    scene = in_dunmore()
    scene.ann.send(offering(scene.owls, "04-13"))
    stale_drop = scene.dropping(scene.owls)
    scene.rosa.send(offering(scene.owls, "04-14"))
    expect scene.meeting(scene.owls).offer.map(it => (it.by, it.plan.slot.day))
      == (Side.circus, day("04-14"))
    expect scene.ann.send(stale_drop) fails e and e.code == "changed_elsewhere"
    for call in [scene.dropping(scene.owls), offering(scene.owls, "04-15")] {
      expect scene.bo.send(call) fails e and e.kind is :not_found
    }

    each(copy scene.ann, copy scene.rosa).send(scene.dropping(scene.owls))
    expect scene.meeting(scene.owls).offer is none
  })
}

test "a town teacher makes five offers a day for each class, and nothing resets the count" {
  play(() => {
    scene = in_dunmore()
    wrens = offer_class(scene.ann, scene.stop_id, class_form("Wrens"))
    scene.agree(scene.ann, wrens, scene.pip)
    for _ in 0..2 {
      expect scene.ann.send(offering(scene.owls, "04-11")) fails _  // This one doesn't count.
      for _ in 0..5 { scene.ann.send(offering(scene.owls, "04-13")) }
      for _ in 0..6 { scene.rosa.send(offering(scene.owls, "04-14")) }
      scene.ann.send(scene.dropping(scene.owls))
      change_class(scene.ann, scene.owls, class => class.about += "We like ponies. ")
      expect refusal(scene.ann, offering(scene.owls, "04-13")).contains("tomorrow")
      scene.ann.send(offering(wrens, "04-13"))
      wait(24h, jumps: 1)
      scene.rosa.send(Server.people.set_role(id_of(scene.rosa, "ann"), :circus_teacher))
    }
  })
}

test "an offer can be for today, and not for yesterday" {
  play(() => {
    scene = in_dunmore()
    wait(24h * 44, jumps: 1)  // That's until April 14.
    ann = signed_in("ann")
    expect refusal(ann, offering(scene.owls, "04-13")).contains("already passed")
    ann.send(offering(scene.owls, "04-14", "07:00", "08:00"))
  })
}
