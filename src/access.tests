import calls { Edit, Seen }
import server/access_test { Customer }
import server/scenarios { TestClient, anonymous }
import server/two_worlds
import ./account { joined, signed_in }
import ./cast { add_tour, agreed, in_dunmore, mailing, proposed }
import ./contacts
import ./letters
import ./main { play }
import ./meetings
import ./pairings
import ./people { invited }
import ./pupils { Profile }
import ./steps {
  add_pupil, agree, book, cancel_booking, change_stop, changing_stop, class_form, close_pair,
  closing_pair, confirm_offer, dropping, mail_a_letter, offer_class, offering, pair_of, pairing_of,
  propose_pair, removing_class, removing_pupil, stop_form,
}
import ./tour

// This fails if a user can see or change what's another's, or use what's only for staff. It finds
// each export by itself, and what the app is meant to share is listed here.
test "each route keeps users apart" with scenarios {
  set_time_limit(5m)
  access_test.run(play_on_tour, set_up_users, [
    :shared("/_calls/account/join"),
    :shared("/_calls/reset/*"),
    :shared("/_calls/tour/get"),
  ])
}

// ## Secrets
// Each of these plays a scene twice, changing only a secret, and fails if any route then sends an
// outsider something different.

// The test can't make up a valid age, so the outsiders try these calls in the scene.
fn try_to_edit_pupils(outsider: TestClient, id: Str, guess: Profile) {
  expect outsider.send(Server.pupils.add(guess)) fails e and e.kind is :forbidden
  expect outsider.send(Server.pupils.update(id, Edit.of(guess, guess))) fails e
    and e.kind is :forbidden
}

// Nor can it make up a meeting. This leaves the class with no offer and no booking.
fn try_a_meeting(outsider: TestClient, circus: TestClient, class_id: Str, on: Str) {
  circus.send(offering(class_id, on))
  confirm_offer(outsider, class_id)
  cancel_booking(outsider, class_id)
  outsider.send(offering(class_id, on))
  outsider.send(dropping(outsider, class_id))
}

test "a town teacher can't tell anything about a pupil who isn't proposed to them" with scenarios {
  set_time_limit(5m)
  two_worlds.run(play, worlds => {
    (scene, bo) = (agreed(), joined("bo"))
    foxes = offer_class(bo, scene.stops.dunmore, class_form("Foxes"))
    (id, dot) = (add_pupil(scene.rosa, "Dot", 9), Profile { nickname: "Dot", age: 9 })
    propose_pair(scene.rosa, foxes, id)

    // Ann has declined Dot, so she still has a closure for that pair.
    propose_pair(scene.rosa, scene.owls, id)
    close_pair(scene.ann, scene.owls, id)
    _ = worlds.secretly_either(
      owner: scene.rosa,
      outsiders: [scene.ann, anonymous()],
      () => scene.rosa.post_call(Server.pupils.update(id, Edit.of(dot, dot))),
      () => scene.rosa.post_call(Server.pupils.update(id, Edit.of(dot, Profile {
        nickname: "Juno",
        age: 16,
      }))),
    )
    try_to_edit_pupils(scene.ann, id, dot)
    for class_id in [copy scene.owls, foxes] {
      expect scene.ann.send(Server.pairings.get(class_id, id)) fails e and e.kind is :not_found
      expect scene.ann.send(Server.contacts.at_circus(class_id, id)) fails e
        and e.kind is :not_found
    }

    scene.ann.send(mailing(scene))
    try_a_meeting(scene.ann, scene.rosa, scene.owls, "04-06")
  })
}

test "a town teacher can't tell a stop's address before they've accepted" with scenarios {
  set_time_limit(5m)
  two_worlds.run(
    play,
    worlds => {
      scene = proposed()
      moved = ["The Library", "The Mill"].map(address => {
        changing_stop(scene.rosa, scene.stops.bramley, stop => stop.address = address)
      })

      _ = worlds.secretly_either(
        owner: scene.rosa,
        outsiders: [scene.ann, anonymous()],
        () => scene.rosa.post_call(moved[0]),
        () => scene.rosa.post_call(moved[1]),
      )
      try_to_edit_pupils(scene.ann, scene.pip, Profile { nickname: "Pip", age: 9 })
      expect pairing_of(scene.ann, scene.owls, scene.pip).directions is none
      expect scene.ann.send(mailing(scene)) fails e and e.message.contains("Both teachers")
      expect scene.ann.send(offering(scene.owls, "04-06")) fails e and e.message.contains("agreed")
    },
    except: ["POST /_calls/pairings/approve"],
  )
}

test "a town teacher can't tell that their pen pal is proposed to another's class" with scenarios {
  set_time_limit(5m)
  two_worlds.run(play, worlds => {
    (scene, bo) = (agreed(), joined("bo"))
    foxes = offer_class(bo, scene.stops.dunmore, class_form("Foxes"))
    pair = pair_of(scene.rosa, foxes, scene.pip)
    _ = worlds.secretly(
      owner: scene.rosa,
      outsiders: [scene.ann, anonymous()],
      () => scene.rosa.post_call(Server.pairings.propose(pair)),
    )
    try_to_edit_pupils(scene.ann, scene.pip, pair.value.pupil.pupil)
    expect scene.ann.send(Server.pairings.get(foxes, scene.pip)) fails e and e.kind is :not_found
    expect scene.ann.send(Server.contacts.at_circus(foxes, scene.pip)) fails e
      and e.kind is :not_found
    expect scene.ann.send(Server.pairings.approve(pair)) fails e and e.kind is :not_found
    scene.ann.send(mailing(scene))
    try_a_meeting(scene.ann, scene.rosa, scene.owls, "04-06")
  })
}

test "a town teacher can't tell whose booking a taken time is, or where, or what's on offer"
    with scenarios {
  set_time_limit(5m)
  two_worlds.run(play, worlds => {
    scene = in_dunmore()
    wrens = offer_class(scene.ann, scene.stop_id, class_form("Wrens"))
    agree(scene.rosa, scene.ann, wrens, scene.pip)
    _ = worlds.secretly_either(
      owner: scene.ann,
      outsiders: [scene.bo, anonymous()],
      () => {
        book(scene.rosa, scene.ann, scene.owls, "04-13")
        scene.ann.post_call(offering(scene.owls, "04-14"))
      },
      () => {
        scene.ann.send(offering(wrens, "04-13", place: "The gym"))
        confirm_offer(scene.rosa, wrens)
        scene.ann.post_call(offering(wrens, "04-15"))
      },
    )
    try_to_edit_pupils(scene.bo, scene.dot, Profile { nickname: "Dot", age: 9 })
    expect scene.bo.send(offering(scene.larks, "04-13")) fails e
      and e.message.contains("30 minutes")
    try_a_meeting(scene.bo, scene.rosa, scene.larks, "04-14")
    propose_pair(scene.rosa, scene.larks, scene.mo)
    close_pair(scene.bo, scene.larks, scene.mo)
  })
}

test "a town teacher can't tell another's email address" with scenarios {
  set_time_limit(5m)
  two_worlds.run(play, worlds => {
    (admin, (bo, _)) = (signed_in("admin"), invited("bo"))
    _ = worlds.secretly_either(
      owner: admin,
      outsiders: [bo, anonymous()],
      () => admin.post_call(Server.people.invite("Ann", "ann@example.com", :town_teacher)),
      () => admin.post_call(Server.people.invite("Ann", "amy@example.com", :town_teacher)),
    )
    try_to_edit_pupils(bo, "", Profile { nickname: "Pip", age: 9 })
    stop = stop_form("Eden", "05-01", "05-02")
    expect bo.send(Server.tour.update_stop("", Seen.of([]), Edit.of(stop, stop))) fails e
      and e.kind is :forbidden
  })
}

// ## The users for the first test

const only_for_the_circus: List<Text> = [
  "/_calls/people/*", "/_calls/pupils/*", "/_calls/tour/add_stop", "/_calls/tour/update_stop",
  "/_calls/tour/remove_stop", "/_calls/tour/zones", "/_calls/tour/set_post",
  "/_calls/pairings/propose", "/_calls/suggestions/*", "/_calls/schedule/get",
]

// List what a lower role may use after `except`, so that a route that's added later is refused too.
const only_for_admins = """
  /_calls/people/* except /_calls/people/list /_calls/people/invite /_calls/people/withdraw
  /_calls/people/set_disabled
  """

// The tour is the same for everyone, so it's entered before there are any users.
fn play_on_tour(scene: fn()) {
  play(() => {
    _ = add_tour(signed_in("admin"))
    scene()
  })
}

// It's at the first free hour, and the class is left with an offer from the circus too.
fn book_a_meeting(teacher: TestClient, circus: TestClient, class_id: Str) {
  hour = 10 + 2 * (teacher.send(Server.meetings.get(class_id)).taken?.size else 0)
  proposal = offering(class_id, "04-06", "{hour}:00", "{hour + 1}:00")
  teacher.send(proposal)
  circus.send(proposal)
  confirm_offer(teacher, class_id)
  circus.send(proposal)
}

// The test can't make up the bookings that a removal has to name, so these are sent for a spare
// class.
fn try_removals(teacher: TestClient, circus: TestClient, stop_id: Str, name: Str) {
  class_id = offer_class(teacher, stop_id, class_form("Spare class of {name}"))
  pupil_id = add_pupil(circus, "Spare pal of {name}", 9)
  for is_last in [false, true] {
    agree(circus, teacher, class_id, pupil_id)
    book_a_meeting(teacher, circus, class_id)
    teacher.send(
      if is_last {
        removing_class(teacher, class_id)
      } else {
        closing_pair(teacher, class_id, pupil_id)
      }
    )
  }

  circus.send(removing_pupil(circus, pupil_id))
}

// This is called for each of two users, on one server. If the test can't make an export work, it
// prints a line to add here, and a release waits for that.
fn set_up_users(name: Str) -> Customer {
  (user, signed_out, admin) = (joined(name), joined("old-{name}"), signed_in("admin"))
  expect signed_out.post("/_calls/sign_out", "").status() == 204

  // Every circus teacher is emailed about every class's meeting. With a user's name in their
  // address, that would be taken for a mail to that user.
  initial = name.first_bytes(1)
  ((clerk, _), (leaver, leaver_id)) =
    (invited("clerk-{initial}", :circus_teacher), invited("left-{initial}", :circus_teacher))
  stop_id = copy admin.send(Server.tour.get()).stops[3].visit.id
  class_id = offer_class(user, stop_id, class_form("Class of {name}"))
  pupil_id = add_pupil(admin, "Pal of {name}", 9)
  agree(admin, user, class_id, pupil_id)
  mail_a_letter(user, class_id, pupil_id)
  mail_a_letter(admin, class_id, pupil_id)
  sent = pairing_of(user, class_id, pupil_id).letters
  user.send(Server.letters.set_received(class_id, pupil_id, sent[0].id, true))
  user.send(Server.letters.take_back(class_id, pupil_id, sent[1].id))
  mail_a_letter(user, class_id, pupil_id)
  try_a_meeting(user, admin, class_id, "04-07")
  book_a_meeting(user, admin, class_id)
  try_removals(user, admin, stop_id, name)
  change_stop(
    admin,
    admin.send(Server.tour.get()).stops[0].visit.id,
    stop => stop.address = "The Mill",
  )
  Customer {
    people: [user],
    staff: [copy admin, copy clerk],  // They may see every user's data.
    staff_only: only_for_the_circus,
    refused: [(signed_out, "/_calls/account/my_name"), (clerk, only_for_admins)],
    leavers: [(leaver, admin.new_call(Server.people.set_disabled(leaver_id, true)))],
  }
}
