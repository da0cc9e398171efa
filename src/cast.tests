// The people and the tours that most scenes start from. A scene begins on Monday, March 1, 2027.
import calls { ExportCall, Seen }
import server/scenarios { TestClient, wait }
import ../share/days { Day }
import ./account { joined, signed_in }
import ./envelopes { Envelope }
import ./letters
import ./people { invited }
import ./steps {
  add_pupil, agree, approve_pair, book, change_stop, class_form, meeting_of, offer_class,
  propose_pair, stop_form,
}
import ./tour

pub data Stops { ashby: Text, bramley: Text, corfe: Text, dunmore: Text }

// Letters take four days, and a class needs three school days to reply.
pub fn add_tour(circus: TestClient) -> Stops {
  Stops {
    ashby: circus.send(Server.tour.add_stop(stop_form("Ashby", "02-25", "03-03"))),
    bramley: circus.send(Server.tour.add_stop(stop_form("Bramley", "03-05", "03-14"))),
    corfe: circus.send(Server.tour.add_stop(stop_form("Corfe", "03-17", "03-28"))),
    dunmore: circus.send(Server.tour.add_stop(stop_form("Dunmore", "04-01", "04-11"))),
  }
}

// ## One class and one pupil

// Rosa teaches Pip, who is 9, at the circus. Ann teaches the Owls in Dunmore, who are 8 to 10 and
// have two places. Their first letter has to be mailed by March 15.
pub data Setting { rosa: TestClient, ann: TestClient, stops: Stops, owls: Text, pip: Text }

pub fn set_up() -> Setting {
  (rosa, ann) = (signed_in("admin"), joined("ann"))
  stops = add_tour(rosa)
  owls = offer_class(ann, stops.dunmore, class_form("Owls"))
  Setting { pip: add_pupil(rosa, "Pip", 9), rosa, ann, stops, owls }
}

pub fn Setting.screen(self) -> Text { "/pen-pals/{@owls}/{@pip}" }

pub fn mailing(scene: Setting, town: Str = "Bramley") -> ExportCall<()> {
  envelope = Envelope { name: "Pip", care_of: "The Circus", address: "Post Office\n{town}" }
  Server.letters.mark_mailed(scene.owls, scene.pip, Seen.of(envelope))
}

pub fn proposed() -> Setting {
  scene = set_up()
  propose_pair(scene.rosa, scene.owls, scene.pip)
  scene
}

pub fn agreed() -> Setting {
  scene = proposed()
  approve_pair(scene.ann, scene.owls, scene.pip)
  scene
}

// The same, but the tour is just Ashby, for all of March, and Dunmore, from April 12 to 17. So the
// first letter has to be mailed by March 20.
pub fn agreed_on_short_tour() -> Setting {
  scene = set_up()
  for stop in scene.rosa.send(Server.tour.get()).stops[1..3] {
    scene.rosa.send(Server.tour.remove_stop(Seen.of(stop.visit)))
  }

  (ashby, dunmore) = (stop_form("Ashby", "03-01", "03-31"), stop_form("Dunmore", "04-12", "04-17"))
  change_stop(scene.rosa, scene.stops.ashby, stop => stop = ashby)
  change_stop(scene.rosa, scene.stops.dunmore, stop => stop = dunmore)
  agree(scene.rosa, scene.ann, scene.owls, scene.pip)
  scene
}

// The circus leaves each town on a Monday, and reaches the next on Tuesday. Pip is agreed with
// Ann's Owls in Dunmore, who have three places.
pub fn on_weekly_tour() -> Setting {
  (rosa, ann) = (signed_in("admin"), joined("ann"))
  stops = Stops {
    ashby: rosa.send(Server.tour.add_stop(stop_form("Ashby", "03-01", "03-08"))),
    bramley: rosa.send(Server.tour.add_stop(stop_form("Bramley", "03-09", "03-15"))),
    corfe: rosa.send(Server.tour.add_stop(stop_form("Corfe", "03-16", "03-22"))),
    dunmore: rosa.send(Server.tour.add_stop(stop_form("Dunmore", "03-23", "03-29"))),
  }

  owls = offer_class(ann, stops.dunmore, class_form("Owls", places: 3))
  scene = Setting { pip: add_pupil(rosa, "Pip", 9), rosa, ann, stops, owls }
  agree(scene.rosa, scene.ann, scene.owls, scene.pip)
  scene
}

// Cy and Di teach at the circus too, and it's Cy who proposes Pip. Ed is another town teacher.
pub fn proposed_by_cy() -> (Setting, Text) {
  (scene, (cy, cy_id)) = (set_up(), invited("cy", :circus_teacher))
  _ = (invited("di", :circus_teacher), invited("ed"))
  propose_pair(cy, scene.owls, scene.pip)
  wait(10s)
  (scene, cy_id)
}

pub fn send_away(scene: Setting, id: Str) {
  scene.rosa.send(
    each(Server.people.set_role(id, :town_teacher), Server.people.set_disabled(id, true))
  )
}

// ## Two classes that are ready to meet

// The circus is in Ashby for March, and in Dunmore from Monday, April 12 to Saturday, April 17. Pip
// and Mo are agreed with Ann's Owls there, and Dot with Bo's Larks. Rosa is the circus teacher.
pub data Dunmore {
  rosa: TestClient,
  ann: TestClient,
  bo: TestClient,
  stop_id: Text,
  owls: Text,
  larks: Text,
  pip: Text,
  mo: Text,
  dot: Text,
}

pub fn in_dunmore() -> Dunmore {
  (rosa, ann, bo) = (signed_in("admin"), joined("ann"), joined("bo"))
  _ = rosa.send(Server.tour.add_stop(stop_form("Ashby", "03-01", "03-31")))
  stop_id = rosa.send(Server.tour.add_stop(stop_form("Dunmore", "04-12", "04-17")))
  scene = Dunmore {
    owls: offer_class(ann, stop_id, class_form("Owls", places: 3)),
    larks: offer_class(bo, stop_id, class_form("Larks", places: 3)),
    pip: add_pupil(rosa, "Pip", 9),
    mo: add_pupil(rosa, "Mo", 9),
    dot: add_pupil(rosa, "Dot", 9),
    rosa,
    ann,
    bo,
    stop_id,
  }

  agree(scene.rosa, scene.ann, scene.owls, scene.pip)
  agree(scene.rosa, scene.ann, scene.owls, scene.mo)
  agree(scene.rosa, scene.bo, scene.larks, scene.dot)
  scene
}

// The Owls are booked for April 13, from 10:00 to 11:00, in the school hall.
pub fn with_owls_booked() -> Dunmore {
  scene = in_dunmore()
  book(scene.rosa, scene.ann, scene.owls, "04-13")
  scene
}

pub fn Dunmore.booked_day(self, class_id: Str) -> Day? {
  meeting_of(@rosa, class_id).booked?.slot.day
}

pub fn Dunmore.pupils(self, class_id: Str) -> List<Text> {
  meeting_of(@rosa, class_id).pupils.map(it => Text(it.pupil.nickname)).sorted()
}
