import server/access_test { Customer }
import server/scenarios { anonymous }
import server/two_worlds
import ./account { joined, signed_in }
import ./cast { add_tour }
import ./classes { class_form, offer_class }
import ./letters { mail_a_letter }
import ./main { play }
import ./pairings { pair_of }
import ./people { invited }
import ./pupils { add_pupil }
import ./tour

// This fails if a user can see or change what's another's, or use what's only for staff. It finds
// each export by itself, and what the app is meant to share is listed here.
test "each route keeps users apart" with scenarios {
  set_time_limit(5m)
  access_test.run(play_on_tour, set_up_users, [
    :shared("/_calls/account/join"),
    :shared("/_calls/reset/*"),
    :shared("/_calls/tour/get"),
  ])
}

// The test above lets a `:shared` route send anything. This one plays a scene twice, changing only
// a secret, and fails if any route then sends an outsider something different. Copy it for each
// thing that your app hides, such as a private title or a bid.
test "only staff can tell what a member's email address is" with scenarios {
  set_time_limit(5m)
  two_worlds.run(play, worlds => {
    (admin, (bo, _)) = (signed_in("admin"), invited("bo"))
    _ = worlds.secretly_either(
      owner: admin,
      outsiders: [bo, anonymous()],
      () => admin.post_call(Server.people.invite("Ann", "ann@example.com", :town_teacher)),
      () => admin.post_call(Server.people.invite("Ann", "amy@example.com", :town_teacher)),
    )
  })
}

const only_for_the_circus: List<Text> = [
  "/_calls/people/*", "/_calls/pupils/*", "/_calls/tour/add_stop", "/_calls/tour/update_stop",
  "/_calls/tour/remove_stop", "/_calls/tour/zones", "/_calls/tour/set_post",
  "/_calls/pairings/propose", "/_calls/suggestions/*",
]

// List what a lower role may use after `except`, so that a route that's added later is refused too.
const only_for_admins = """
  /_calls/people/* except /_calls/people/list /_calls/people/invite /_calls/people/withdraw
  /_calls/people/set_disabled
  """

// The tour is the same for everyone, so it's entered before there are any users.
fn play_on_tour(scene: fn()) {
  play(() => {
    _ = add_tour(signed_in("admin"))
    scene()
  })
}

// This is called for each of two users, on one server. If the test can't make an export work, it
// prints a line to add here, and a release waits for that.
fn set_up_users(name: Str) -> Customer {
  (user, signed_out, admin) = (joined(name), joined("old-{name}"), signed_in("admin"))
  expect signed_out.post("/_calls/sign_out", "").status() == 204
  ((clerk, _), (leaver, leaver_id)) =
    (invited("clerk-{name}", :circus_teacher), invited("left-{name}", :circus_teacher))
  stop_id = copy admin.send(Server.tour.get()).stops[3].visit.id
  class_id = offer_class(user, stop_id, class_form("Class of {name}"))
  pair = pair_of(admin, class_id, add_pupil(admin, "Pal of {name}", 9))
  admin.send(Server.pairings.propose(pair))
  user.send(Server.pairings.approve(pair))
  pupil_id = pair.value.pupil.id
  mail_a_letter(user, class_id, pupil_id)
  mail_a_letter(admin, class_id, pupil_id)
  sent = user.send(Server.pairings.get(class_id, pupil_id)).pairing.letters
  user.send(Server.letters.set_received(class_id, pupil_id, sent[0].id, true))
  user.send(Server.letters.take_back(class_id, pupil_id, sent[1].id))
  mail_a_letter(user, class_id, pupil_id)
  Customer {
    people: [user],
    staff: [copy admin, copy clerk],  // They may see every user's data.
    staff_only: only_for_the_circus,
    refused: [(signed_out, "/_calls/account/my_name"), (clerk, only_for_admins)],
    leavers: [(leaver, admin.new_call(Server.people.set_disabled(leaver_id, true)))],
  }
}
