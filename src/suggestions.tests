import test_tabs { css }
import server/scenarios { wait }
import ./account { joined, signed_in }
import ./cast { agreed, proposed, set_up }
import ./main { play }
import ./steps {
  add_pupil, class_form, close_pair, offer_class, propose_pair, stop_form, suggested,
}
import ./tour

with scenarios

test "the screen suggests what fits, says why the rest are left out, and proposes" with test_tabs {
  play(() => {
    (scene, bo) = (set_up(), joined("bo"))
    _ = offer_class(bo, scene.stops.corfe, class_form("Foxes", 9, 12, places: 1))
    _ = offer_class(bo, scene.stops.bramley, class_form("Larks", 5, 9))
    for (nickname, age) in [("Bean", 12), ("Sprat", 12), ("Dot", 6), ("Juno", 16)] {
      _ = add_pupil(scene.rosa, nickname, age)
    }

    tab = scene.rosa.open_tab("/matches")
    expect tab.texts(css(".opening hgroup > *"))
      == ["Foxes", "Ages 9–12 · 1 place left", "Owls", "Ages 8–10 · 2 places left"]
    expect tab.texts(css("[data-standing=suggested] strong")) == ["Bean", "Pip"]
    expect tab.texts(css(".left-out strong")) == ["Sprat", "Dot", "Juno"]
    expect tab.texts(css(".left-out small")) == [
      "Age 12 · The classes of that age are spoken for, or have been tried before.",
      "Age 6 · There isn't time to write to any class of that age.",
      "Age 16 · No class ahead takes that age.",
    ]

    tab.click("2 other pupils of the right age")
    expect tab.texts(css("details strong")) == ["Pip", "Sprat"]
    expect tab.texts(css("details small"))[1] == "Age 12 · has no pen pal yet"

    tab.click("Propose Bean to Foxes")
    expect tab.texts(css(".opening h2")) == ["Owls"]
    expect bo.open_tab("/").texts(css(".pairing-card h3")) == ["Bean & Foxes"]

    propose_pair(scene.rosa, scene.owls, add_pupil(scene.rosa, "Mo", 10))
    tab.reload()
    expect tab.is_visible("Ages 8–10 · 1 place left")
  })
}

test "a suggestion stands until the day of its deadline" {
  play(() => {
    scene = set_up()
    wait(24h * 14)
    expect suggested(scene.rosa) == ["Pip & Owls"]
    wait(24h)
    expect suggested(scene.rosa).is_empty()
  })
}

test "a pair that was declined isn't suggested again, but another class is" {
  play(() => {
    scene = proposed()
    _ = offer_class(scene.ann, scene.stops.dunmore, class_form("Wrens"))
    expect suggested(scene.rosa).is_empty()
    close_pair(scene.ann, scene.owls, scene.pip)
    expect suggested(scene.rosa) == ["Pip & Wrens"]
  })
}

test "a pupil is suggested again once a proposal has lapsed, or the visit is over" {
  play(() => {
    is_agreed = each(true, false)
    scene = if is_agreed { agreed() } else { proposed() }
    _ = scene.rosa.send(Server.tour.add_stop(stop_form("Eden", "04-14", "05-10")))
    far = scene.rosa.send(Server.tour.add_stop(stop_form("Fowey", "05-12", "05-20")))
    _ = offer_class(scene.ann, far, class_form("Wrens"))

    wait(24h * if is_agreed { 41 } else { 14 })  // That's until April 11 or March 15.
    expect suggested(signed_in("admin")).is_empty()
    wait(24h)
    expect suggested(signed_in("admin")) == ["Pip & Wrens"]
  })
}
