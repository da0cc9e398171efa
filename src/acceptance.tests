// A town teacher's acceptance is of one nickname and one town.
import tasks
import test_tabs { css }
import server/scenarios { TestClient, wait }
import ./account { joined }
import ./cast { Setting, agreed_on_short_tour, proposed }
import ./classes
import ./mail { mail_from }
import ./main { play }
import ./pairings
import ./pupils { Profile }
import ./steps {
  add_pupil, agree, approve_pair, approving, change_class, change_pupil, change_stop, class_form,
  closing_pair, date, mail_a_letter, offer_class, propose_pair, stop_form,
}
import ./tour

with scenarios, test_tabs

// The nicknames of the pupils for whom this teacher has an envelope.
fn pen_pals(teacher: TestClient) -> List<Text> {
  listed = teacher.send(Server.pairings.list()).listed
  listed.filter(it => it.directions is not none).map(it => Text(it.pupil.pupil.nickname))
}

fn retype_pip(scene: Setting, nickname: Str, age: Int = 9) {
  change_pupil(scene.rosa, scene.pip, pupil => pupil = Profile { nickname, age })
}

fn retype_dunmore(scene: Setting, town: Str) {
  change_stop(scene.rosa, scene.stops.dunmore, stop => stop.town = town)
}

test "a class isn't told to write to a child, or for a town, that its teacher never accepted" {
  play(() => {
    scene = agreed_on_short_tour()
    if each(true, false) {
      retype_pip(scene, each("Juno", "pip", "Pip "), 10)
    } else {
      retype_dunmore(scene, each("Zennor", "DUNMORE"))
    }

    expect pen_pals(scene.ann) == [] and pen_pals(scene.rosa) == []
  })
}

test "after a new nickname, both see the old one, and the letters wait until it's accepted" {
  play(() => {
    scene = agreed_on_short_tour()
    mail_a_letter(scene.ann, scene.owls, scene.pip)
    expect mail_from(() => retype_pip(scene, "Juno", 10)).classes() == ["ann: About Owls"]

    (rosa, ann) = (scene.rosa.open_tab(scene.screen()), scene.ann.open_tab(scene.screen()))
    for tab in [copy rosa, copy ann] {
      expect tab.count(css("address")) == 0 and tab.count(css(".letter")) == 1
    }

    expect rosa.texts(css(".holdup")) == [
      "The town teacher accepted “Pip” for “Dunmore”, and it's now “Juno” for “Dunmore”. Letters wait until the town teacher accepts again.",
    ]
    expect ann.texts(css(".holdup")) == [
      "You accepted “Pip” for “Dunmore”, and it's now “Juno” for “Dunmore”. Letters wait until you accept again.",
    ]

    expect not rosa.is_visible("Approve Juno & Owls")
    rosa.click("Arrived: Owls to Juno, Mar 1")
    expect rosa.texts(css(".letter .badge")) == ["Arrived"]
    ann.click("Accept Juno & Owls")
    expect ann.texts(css("address div")) == ["Juno", "c/o The Circus", "Post Office", "Ashby"]
    expect ann.count(css(".holdup")) == 0
  })
}

test "a nickname that's changed back needs no accepting, and only its first change is mailed" {
  play(() => {
    scene = agreed_on_short_tour()
    mail = mail_from(() => {
      for nickname in ["Juno", "Zed", "Pip"] { retype_pip(scene, nickname) }
    })

    expect pen_pals(scene.ann) == ["Pip"] and mail.classes() == ["ann: About Owls"]
  })
}

test "each edit mails each class whose acceptance it undoes, with no daily limit" {
  play(() => {
    scene = agreed_on_short_tour()
    wrens = offer_class(scene.ann, scene.stops.dunmore, class_form("Wrens"))
    agree(scene.rosa, scene.ann, wrens, scene.pip)
    for _ in 0..6 {
      mail = mail_from(() => {
        for nickname in ["Juno", "Pip"] { retype_pip(scene, nickname) }
        for town in ["Zennor", "Dunmore"] { retype_dunmore(scene, town) }
      })

      expect mail.classes().sorted()
        == ["ann: About Owls", "ann: About Owls", "ann: About Wrens", "ann: About Wrens"]
    }
  })
}

test "an edit that's refused is mailed to nobody" {
  play(() => {
    scene = agreed_on_short_tour()
    mail = mail_from(() => {
      _ = add_pupil(scene.rosa, "Juno", 9)
      expect retype_pip(scene, "Juno") fails e and e.message.contains("already has")
      overlapping = stop_form("Zennor", "03-20", "04-17")
      expect change_stop(scene.rosa, scene.stops.dunmore, stop => stop = overlapping) fails e
        and e.message.contains("overlap")
    })

    expect pen_pals(scene.ann) == ["Pip"] and mail.classes() == []
  })
}

test "after a new town, each accepted pairing there is accepted again by itself" {
  play(() => {
    (scene, bo) = (agreed_on_short_tour(), joined("bo"))
    (mo, dot) = (add_pupil(scene.rosa, "Mo", 8), add_pupil(scene.rosa, "Dot", 9))
    agree(scene.rosa, scene.ann, scene.owls, mo)
    larks = offer_class(bo, scene.stops.dunmore, class_form("Larks"))
    propose_pair(scene.rosa, larks, dot)
    mail = mail_from(() => retype_dunmore(scene, "Zennor"))
    expect pen_pals(scene.rosa) == [] and mail.classes() == ["ann: About Owls"]

    bo.open_tab("/").click("Accept Dot & Larks")
    expect pen_pals(bo) == ["Dot"]
    ann = scene.ann.open_tab("/")
    ann.click("Accept Pip & Owls")
    expect pen_pals(scene.ann) == ["Pip"]
    expect ann.texts(css("[data-stage=yours_to_answer] h3")) == ["Mo & Owls"]
    expect ann.has_text(css(".holdup"), "“Mo” for “Dunmore”, and it's now “Mo” for “Zennor”")
  })
}

test "a new age, new dates, a new mailing address or another stop's new town lapses nothing" {
  play(() => {
    scene = agreed_on_short_tour()
    mail = mail_from(() => {
      retype_pip(scene, "Pip", 10)
      change_stop(scene.rosa, scene.stops.dunmore, stop => {
        stop.address = "The Mill"
        stop.leaves = date("04-18")
      })

      change_stop(scene.rosa, scene.stops.ashby, stop => stop.town = "Ashby Magna")
    })

    expect pen_pals(scene.ann) == ["Pip"] and mail.classes() == ["ann: About Owls"]
    expect mail.summaries() == ["The circus's visit has moved"]
  })
}

test "after the deadline a teacher can accept again, with a warning, but not for the first time" {
  play(() => {
    scene = agreed_on_short_tour()
    mo = add_pupil(scene.rosa, "Mo", 8)
    propose_pair(scene.rosa, scene.owls, mo)
    wait(24h * 24)
    retype_pip(scene, "Pippa")

    warning = "Pippa's first letter should have been mailed by Sat, Mar 20. They may meet before the reply comes."
    ann = scene.ann.open_tab("/")
    expect ann.is_visible(warning) and scene.rosa.open_tab("/").is_visible(warning)
    ann.click("Accept Pippa & Owls")
    expect pen_pals(scene.ann) == ["Pippa"] and ann.is_visible(warning)
    expect scene.ann.send(approving(scene.rosa, scene.owls, mo)) fails e
      and e.message.contains("There isn't time")
  })
}

test "if both approvals lapse, each is given by itself, and accepting needs the age to fit" {
  play(() => {
    scene = agreed_on_short_tour()
    retype_pip(scene, "Juno", 15)
    change_class(scene.ann, scene.owls, class => class.name = "Larks")

    rosa = scene.rosa.open_tab("/")
    expect rosa.count(css(".holdup")) == 2
    rosa.click("Approve Juno & Larks")
    expect rosa.count(css(".holdup")) == 1 and pen_pals(scene.rosa) == []

    ann = scene.ann.open_tab("/")
    expect ann.is_visible("Juno is 15, which is now outside the class's ages.")
    ann.click("Accept Juno & Larks")
    expect ann.has_text(css("body"), "The pupil's age isn't in the class's range.")
    expect pen_pals(scene.ann) == []

    change_class(scene.ann, scene.owls, class => class.oldest = 15)
    approve_pair(scene.ann, scene.owls, scene.pip)
    expect pen_pals(scene.ann) == ["Juno"] and pen_pals(scene.rosa) == ["Juno"]
  })
}

test "a lapsed pairing keeps its place and its pupil, until the town teacher ends it" {
  play(() => {
    scene = agreed_on_short_tour()
    far = scene.rosa.send(Server.tour.add_stop(stop_form("Fowey", "05-12", "05-20")))
    _ = offer_class(scene.ann, far, class_form("Wrens"))
    wait(24h * 24)  // A proposal would no longer count.
    retype_pip(scene, "Juno")

    (matches, ann) = (scene.rosa.open_tab("/matches"), scene.ann.open_tab("/"))
    expect matches.count(css("[data-standing=suggested]")) == 0
    expect scene.ann.send(Server.classes.list()).listed[0].places_taken == 1
    ann.click("End Juno & Owls")
    expect ann.is_visible("Its addresses and its list of letters will be gone, for both of you.")
    ann.click("End it")
    matches.reload()
    expect matches.texts(css("[data-standing=suggested] strong")) == ["Juno"]
  })
}

test "a withdrawal is stopped if the proposal has since been accepted, and that has lapsed" {
  play(() => {
    scene = proposed()
    withdrawal = closing_pair(scene.rosa, scene.owls, scene.pip)
    approve_pair(scene.ann, scene.owls, scene.pip)
    retype_pip(scene, "Juno")
    expect scene.rosa.send(withdrawal) fails e and e.code == "changed_elsewhere"
  })
}

test "an acceptance that races with an edit is never taken for one of what was typed" {
  play(() => {
    scene = agreed_on_short_tour()
    retype_pip(scene, "Juno")
    (approval, is_of_pupil) = (approving(scene.rosa, scene.owls, scene.pip), each(true, false))
    simulate(only: [], () => {
      _ = tasks.all(
        () => scene.ann.post_call(approval),
        () => if is_of_pupil { retype_pip(scene, "Zed") } else { retype_dunmore(scene, "Zennor") },
      )
      expect pen_pals(scene.ann) == []
    })
  })
}

// Opens the form for a pupil or a stop.
fn is_warned(scene: Setting, screen: Str, name: Str) -> Bool {
  tab = scene.rosa.open_tab(screen)
  tab.click("Edit {name}")
  tab.has_text(css("dialog"), "has to be accepted again")
}

test "the forms warn before saving, if a class has accepted the nickname or the town that's there" {
  set_time_limit(120s)
  play(() => {
    scene = proposed()
    _ = add_pupil(scene.rosa, "Dot", 9)
    expect not is_warned(scene, "/pupils", "Pip") and not is_warned(scene, "/tour", "Dunmore")

    approve_pair(scene.ann, scene.owls, scene.pip)
    expect is_warned(scene, "/pupils", "Pip") and is_warned(scene, "/tour", "Dunmore")
    expect not is_warned(scene, "/pupils", "Dot") and not is_warned(scene, "/tour", "Corfe")

    if each(true, false) {
      retype_pip(scene, "Juno")
      expect not is_warned(scene, "/pupils", "Juno") and is_warned(scene, "/tour", "Dunmore")
    } else {
      retype_dunmore(scene, "Zennor")
      expect is_warned(scene, "/pupils", "Pip") and not is_warned(scene, "/tour", "Zennor")
    }
  })
}
