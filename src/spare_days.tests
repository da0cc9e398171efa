// The margin that the circus leaves for late post.
import calls { Edit }
import test_tabs { css }
import server/scenarios { TestClient, kill, start }
import ./account { joined, signed_in }
import ./cast { Stops, stop_form }
import ./classes { class_form, offer_class }
import ./main { play }
import ./pairings { Setting }
import ./post { SpareDays }
import ./pupils { add_pupil }
import ./tour { PostForm }

with scenarios, test_tabs

// The circus leaves each town on a Monday, and reaches the next on Tuesday. Pip is agreed with
// Ann's Owls in Dunmore, who have three places.
fn on_weekly_tour() -> Setting {
  (rosa, ann) = (signed_in("admin"), joined("ann"))
  stops = Stops {
    ashby: rosa.send(Server.tour.add_stop(stop_form("Ashby", "03-01", "03-08"))),
    bramley: rosa.send(Server.tour.add_stop(stop_form("Bramley", "03-09", "03-15"))),
    corfe: rosa.send(Server.tour.add_stop(stop_form("Corfe", "03-16", "03-22"))),
    dunmore: rosa.send(Server.tour.add_stop(stop_form("Dunmore", "03-23", "03-29"))),
  }

  owls = offer_class(ann, stops.dunmore, class_form("Owls", places: 3))
  scene = Setting { pip: add_pupil(rosa, "Pip", 9), rosa, ann, stops, owls }
  scene.rosa.send(scene.proposal(scene.pip))
  scene.ann.send(scene.approval())
  scene
}

pub fn set_spare_days(teacher: TestClient, spare_days: SpareDays) {
  saved = teacher.send(Server.tour.get()).post
  _ = teacher.send(Server.tour.set_post(Edit.of(saved, PostForm { ..saved, spare_days })))
}

test "the circus sets from 0 to 7 days to spare, which a town teacher sees and can't change" {
  play(() => {
    scene = on_weekly_tour()
    rosa = scene.rosa.open_tab("/tour")
    rosa.click("Change name and times")
    expect rosa.value("Days to spare") == "0"
    for typed in ["-1", "8", "1.5"] {
      rosa.type("Days to spare", typed)
      rosa.click("Save")
      expect rosa.attribute("Days to spare", "aria-invalid") == "true"
      expect scene.rosa.send(Server.tour.get()).post.spare_days == 0
    }

    rosa.type("Days to spare", "7")
    rosa.click("Save")
    rosa.close()
    kill()
    start([])
    expect set_spare_days(scene.ann, 2) fails e and e.kind is :forbidden
    ann = scene.ann.open_tab("/tour")
    expect ann.texts(css(".facts > :nth-child(2) > *")) == ["Days to spare", "7 days"]
    expect not ann.is_visible("Change name and times")
  })
}

test "the server refuses a number of days that the form wouldn't send" {
  play(() => {
    rosa = signed_in("admin")
    saved = rosa.send(Server.tour.get()).post
    var call =
      rosa.new_call(Server.tour.set_post(Edit.of(saved, PostForm { ..saved, spare_days: 7 })))
    (sent, status, kept) = each(("-1", 400, 0), ("8", 400, 0), ("1.5", 400, 0), ("6", 200, 6))
    call.body = call.body.replace(`"spare_days":7`, `"spare_days":` + sent)
    expect call.send().status() == status
    expect rosa.send(Server.tour.get()).post.spare_days == kept
  })
}
