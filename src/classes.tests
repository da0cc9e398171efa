import test_tabs { css }
import time
import server/scenarios
import ./account { joined, signed_in }
import ./cast { add_tour, on_weekly_tour }
import ./main { play }
import ./steps { change_class, class_form, date, holiday, offer_class }

with scenarios

test "a town teacher offers a class, and its holiday moves the deadline" with test_tabs {
  play(() => {
    _ = add_tour(signed_in("admin"))
    tab = joined("ann").open_tab("/classes")
    tab.click("Offer a class")
    expect tab.texts(css("option")).map(text => Text(text.cut(',').0))
      == ["Choose a stop on the tour", "Bramley", "Corfe", "Dunmore"]
    tab.type("Your town", "Dunmore, Apr 1 – Apr 11")
    tab.type("Class", "Owls")
    tab.type("School", "Hill School")
    tab.type("School's address", "1 Hill Road\nDunmore")
    tab.type("Youngest age", "8")
    tab.type("Oldest age", "7")
    tab.click("Offer this class")
    expect tab.is_visible("The oldest can't be younger than the youngest.")
    tab.type("Oldest age", "10")
    tab.click("Offer this class")
    expect tab.texts(css(".time-left"))
      == ["The first letter has to be mailed by Mon, Mar 15 (in 14 days)."]

    tab.click("Edit Owls")
    tab.click("Add a holiday")
    tab.type("First day off", "2027-03-15")
    tab.type("Last day off", "2027-03-12")
    tab.click("Save")
    expect tab.is_visible("A holiday can't end before it begins.")
    tab.type("Last day off", "2027-03-22")
    tab.click("Save")
    expect tab.texts(css(".icon-list li")) == [
      "In Dunmore Apr 1 – Apr 11",
      "Hill School, 1 Hill Road, Dunmore",
      "ann, ann@example.com",
      "Holidays: Mar 15 – Mar 22",
    ]
    expect tab.has_text(css(".time-left"), "by Sun, Mar 7 (in 6 days).")
  })
}

test "the circus sees every class in the tour's order, and what's wrong with any" with test_tabs {
  play(() => {
    rosa = signed_in("admin")
    stops = add_tour(rosa)
    away = ClassForm { ..class_form("Owls"), holidays: [holiday("04-01", "04-09")] }
    _ = offer_class(joined("ann"), stops.dunmore, away)
    _ = offer_class(joined("bo"), stops.bramley, class_form("Foxes"))
    tab = rosa.open_tab("/classes")
    expect tab.texts(css(".class-card h2")) == ["Foxes", "Owls"]
    expect tab.texts(css(".time-left.danger")) == [
      "Too late for new pen pals. For a reply to reach the circus by Tue, Mar 2, the first letter had to be mailed by Sat, Feb 20.",
    ]
    expect tab.texts(css(".class-card:has(.alert) h2")) == ["Owls"]
    expect not tab.is_visible("Edit Owls")

    tab.click("Remove Foxes")
    tab.click("Remove")
    expect tab.texts(css(".class-card h2")) == ["Owls"]
  })
}

test "a holiday that begins in the wrong year shows that year" with test_tabs {
  play(() => {
    ann = joined("ann")
    first = time.Date.parse("2026-03-15") else panic("that's a date")
    mistyped = ClassForm {
      ..class_form("Owls"),
      holidays: [HolidayForm { id: 1, first, last: date("03-22") }],
    }

    _ = offer_class(ann, add_tour(signed_in("admin")).dunmore, mistyped)
    expect ann.open_tab("/classes").texts(css(".icon-list li"))[3]
      == "Holidays: Mar 15, 2026 – Mar 22, 2027"
  })
}

test "a class can have 20 holidays, which stay if a 21st is refused" {
  play(() => {
    scene = on_weekly_tour()
    days_off =
      List.filled_by(21, i => HolidayForm { ..holiday("05-{10 + i}", "05-{10 + i}"), id: i })
    change_class(scene.ann, scene.owls, class => class.holidays = days_off[..20])
    expect change_class(scene.ann, scene.owls, class => class.holidays = copy days_off) fails e
      and e.message == "List up to 20 holidays: those before the visit matter."
    expect scene.ann.send(Server.classes.get(scene.owls)).details.holidays == days_off[..20]
  })
}

test "a class is only for its own teacher to see or change" {
  play(() => {
    (rosa, ann, bo) = (signed_in("admin"), joined("ann"), joined("bo"))
    id = offer_class(ann, add_tour(rosa).dunmore, class_form("Owls"))
    seen = ann.send(Server.classes.get(id))
    renaming = Server.classes.update(id, Edit.of(seen.details, class_form("Rats")))
    expect bo.send(Server.classes.list()).listed.is_empty()
    expect bo.send(Server.classes.remove(Seen.of(seen))) fails e and e.kind is :not_found
    expect bo.send(renaming) fails e and e.kind is :not_found
    expect rosa.send(renaming) fails e and e.kind is :forbidden
  })
}

test "an offer is refused from the circus, for a town it has reached, and past the limit" {
  play(() => {
    (rosa, ann, owls) = (signed_in("admin"), joined("ann"), class_form("Owls"))
    stops = add_tour(rosa)
    expect offer_class(rosa, stops.corfe, owls) fails e and e.kind is :forbidden
    expect offer_class(ann, stops.ashby, owls) fails e and e.message.contains("already reached")
    expect offer_class(ann, "nowhere", owls) fails e and e.message.contains("no longer on the tour")
    for _ in 0..20 { _ = offer_class(ann, stops.corfe, owls) }
    expect offer_class(ann, stops.corfe, owls) fails e and e.message.contains("Remove an old one")
  })
}

test "a stop can't be removed from under its classes" {
  play(() => {
    (rosa, ann) = (signed_in("admin"), joined("ann"))
    id = offer_class(ann, add_tour(rosa).dunmore, class_form("Owls"))
    seen = ann.send(Server.classes.get(id))
    removing = Server.tour.remove_stop(Seen.of(seen.visit))
    expect rosa.send(removing) fails e and e.message.contains("Take those off the list")
    rosa.send(Server.classes.remove(Seen.of(seen)))
    rosa.send(removing)
  })
}
