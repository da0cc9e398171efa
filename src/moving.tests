// The email that tells a class's teacher when the visit moves.
import calls { Seen }
import server/scenarios { checkpoint, wait }
import ./cast { date }
import ./classes { class_form, offer_class }
import ./main { play }
import ./meetings { mail_from }
import ./pairings { Approvals }
import ./pupils { add_pupil }
import ./spare_days { on_weekly_tour }
import ./tour { change_stop }

with scenarios

test "a teacher is told once for each paired class when the visit moves, and not of other edits" {
  play(() => {
    scene = on_weekly_tour()
    scene.rosa.send(scene.proposal(add_pupil(scene.rosa, "Mo", 9)))
    _ = offer_class(scene.ann, scene.stops.dunmore, class_form("Larks"))
    wait(10s)
    since = checkpoint()
    corfe = copy scene.rosa.send(Server.tour.get()).stops[2].visit
    scene.rosa.send(Server.tour.remove_stop(Seen.of(corfe)))
    change_stop(scene.rosa, scene.stops.dunmore, stop => {
      stop.arrives = date("03-16")
      stop.leaves = date("03-22")
    })

    wait(10s)
    expect since.outgoing_calls("MAIL").size == 1
    mail = copy since.outgoing_calls("MAIL ann@example.com")[0]
    expect mail.header("subject") == "The circus's visit has moved"
    expect mail.body.lines() == [
      "About Owls",
      "",
      "The circus has changed its dates in your town. Please look at your deadlines, since they follow its dates.",
      "The old dates: Tuesday, March 23, 2027 to Monday, March 29, 2027",
      "The new dates: Tuesday, March 16, 2027 to Monday, March 22, 2027",
      "",
      "https://app.example",
    ]

    expect scene.ann.send(Server.pairings.get(scene.owls, scene.pip)).pairing.approvals
      == Approvals { circus: true, town: :given }
    expect mail_from(() => {
      change_stop(scene.rosa, scene.stops.dunmore, _ => {})
      change_stop(scene.rosa, scene.stops.dunmore, stop => stop.address = "The Mill")
      change_stop(scene.rosa, scene.stops.ashby, stop => stop.leaves = date("03-07"))
    }) == []
  })
}
