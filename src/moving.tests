// The email that tells a class's teacher when the visit moves.
import calls { Seen }
import server/scenarios { checkpoint, wait }
import ./account { signed_in }
import ./cast { in_dunmore, on_weekly_tour }
import ./mail { after_all_mail, mail_from, mail_since }
import ./main { play }
import ./pairings { Approvals }
import ./steps {
  add_pupil, agree, change_pupil, change_stop, class_form, date, offer_class, pairing_of,
  propose_pair, stop_form,
}
import ./tour

with scenarios

test "a teacher is told once for each paired class when the visit moves, and not of other edits" {
  play(() => {
    scene = on_weekly_tour()
    propose_pair(scene.rosa, scene.owls, add_pupil(scene.rosa, "Mo", 9))
    _ = offer_class(scene.ann, scene.stops.dunmore, class_form("Larks"))
    since = after_all_mail()
    corfe = copy scene.rosa.send(Server.tour.get()).stops[2].visit
    scene.rosa.send(Server.tour.remove_stop(Seen.of(corfe)))
    change_stop(scene.rosa, scene.stops.dunmore, stop => {
      stop.arrives = date("03-16")
      stop.leaves = date("03-22")
    })

    wait(10s)
    mail = mail_since(since)
    expect mail.by_reader() == ["ann: The circus's visit has moved"]
    expect mail.emails[0].body.lines() == [
      "About Owls",
      "",
      "The circus has changed its dates in your town. Please look at your deadlines, since they follow its dates.",
      "The old dates: March 23, 2027 to March 29, 2027",
      "The new dates: March 16, 2027 to March 22, 2027",
      "",
      "https://app.example",
    ]

    expect pairing_of(scene.ann, scene.owls, scene.pip).approvals
      == Approvals { circus: true, town: :given }
    expect mail_from(() => {
      change_stop(scene.rosa, scene.stops.dunmore, _ => {})
      change_stop(scene.rosa, scene.stops.dunmore, stop => stop.address = "The Mill")
      change_stop(scene.rosa, scene.stops.ashby, stop => stop.leaves = date("03-07"))
    }).by_reader() == []
  })
}

test "once the visit is over, new dates are only news if the old or the new last day is to come" {
  play(() => {
    scene = on_weekly_tour()
    wait(10s)
    wait(24h * 29, jumps: 1)  // That's until March 30.
    rosa = signed_in("admin")
    for (leaves, is_news) in [("03-28", false), ("03-30", true), ("03-29", true)] {
      sent = mail_from(() => change_stop(rosa, scene.stops.dunmore, it => it.leaves = date(leaves)))
        .by_reader()
      expect sent == if is_news { ["ann: The circus's visit has moved"] } else { [] }
    }
  })
}

// ## Any edits, on any day

type DayOfApril = Int where 12 <= it <= 17

// A date that's none is left as it is.
data Redating { arrives: DayOfApril?, leaves: DayOfApril?, is_renamed: Bool }
type Redatings = List<Redating> where 1 <= it.size <= 5

// The Owls have two pen pals, the Wrens only a proposal, and Bo's Foxes nobody. His Larks have one
// who has to be accepted again, and his Gulls are paired in another town.
test "each paired class hears of every change to its dates, unless old and new are both over" (
  today: DayOfApril,
  edits: Redatings,
) {
  set_time_limit(2m)
  play(() => {
    scene = in_dunmore()
    propose_pair(scene.rosa, offer_class(scene.ann, scene.stop_id, class_form("Wrens")), scene.pip)
    _ = offer_class(scene.bo, scene.stop_id, class_form("Foxes"))
    fowey = scene.rosa.send(Server.tour.add_stop(stop_form("Fowey", "05-01", "05-09")))
    agree(scene.rosa, scene.bo, offer_class(scene.bo, fowey, class_form("Gulls")), scene.mo)
    change_pupil(scene.rosa, scene.dot, pupil => pupil.nickname = "Dotty")
    wait(10s)
    wait(24h * (30 + today), jumps: 1)
    rosa = signed_in("admin")

    var was: (DayOfApril, DayOfApril) = (12, 17)
    for change in edits {
      now = (change.arrives else was.0, change.leaves else was.1)
      since = checkpoint()
      is_saved = now.0 <= now.1
      change_stop(rosa, scene.stop_id, stop => {
        (stop.arrives, stop.leaves) = (date("04-{now.0}"), date("04-{now.1}"))
        if change.is_renamed { stop.town = "{stop.town}!" }
      }) catch _ {
        expect not is_saved
      }

      wait(10s)
      is_news = is_saved and now != was and not (was.1 < today and now.1 < today)
      dates = "The old dates: April {was.0}, 2027 to April {was.1}, 2027. The new dates: April {now.0}, 2027 to April {now.1}, 2027"
      moves = mail_since(since).emails
        .filter(it => it.subject == "The circus's visit has moved")
        .map(it => "{it.to}: {[0, 3, 4].map(i => it.body.lines()[i]).join(". ")}")
      told = ["ann: About Owls", "ann: About Wrens", "bo: About Larks"]
      expect moves == if is_news { told.map(it => "{it}. {dates}") } else { [] }

      if is_saved { was = now }
    }
  })
}
