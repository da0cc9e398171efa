// A season that's well under way, with every kind of pairing in it.
import test_tabs { BrowserTab, css }
import server/scenarios { TestClient, wait }
import ./account { joined }
import ./cast { add_tour }
import ./classes { ClassForm }
import ./main { play }
import ./people { invited }
import ./steps {
  add_pupil, approve_pair, book, change_post, class_form, close_pair, holiday, mail_a_letter,
  offer_class, offering, propose_pair, stop_form,
}
import ./tour { StopForm }

with scenarios

// `pip_and_owls` is the address of that pairing's screen.
pub data Season { rosa: TestClient, hannah: TestClient, pip_and_owls: Text }

// It ends on March 3.
pub fn busy_season() -> Season {
  ((rosa, _), hannah, omar) = (invited("Rosa", :circus_teacher), joined("Hannah"), joined("Omar"))
  change_post(rosa, post => post.circus_name = "Circus Marlowe")
  stops = add_tour(rosa)
  _ = rosa.send(Server.tour.add_stop(StopForm {
    ..stop_form("Edenbridge", "04-13", "04-15"),
    address: "",
  }))

  fowey = rosa.send(Server.tour.add_stop(stop_form("Fowey", "04-17", "04-25")))

  owls = offer_class(hannah, stops.dunmore, ClassForm {
    ..class_form("Owl Class", places: 3),
    school: "St Brigid's Primary School",
    address: "14 Chapel Lane\nDunmore DN4 2QT",
    holidays: [holiday("03-15", "03-19")],
    about: "We're reading about acrobats, and want to know how you do homework in a caravan.",
  })

  _ = offer_class(hannah, stops.dunmore, class_form("Wren Class", 5, 7))
  _ = offer_class(omar, stops.bramley, class_form("Year 9", 13, 14))
  gulls = offer_class(omar, fowey, ClassForm {
    ..class_form("Year 7 Gulls", 10, 12),
    holidays: [holiday("04-12", "04-23")],
  })

  ids = [
    ("Pip", 9), ("Sprat", 8), ("Juno", 11), ("Mo", 10), ("Dot", 6), ("Bean", 12), ("Ziggy", 14),
  ].map(((nickname, age)) => add_pupil(rosa, nickname, age))
  for (class, pupil) in [(copy owls, 0), (copy owls, 1), (copy owls, 3), (copy gulls, 2)] {
    propose_pair(rosa, class, ids[pupil])
  }

  approve_pair(hannah, owls, ids[0])
  approve_pair(omar, gulls, ids[2])
  close_pair(hannah, owls, ids[3], "Two is plenty for us this term.")
  mail_a_letter(rosa, owls, ids[0])
  mail_a_letter(omar, gulls, ids[2])
  book(rosa, hannah, owls, "04-06")
  rosa.send(offering(owls, "04-10", "14:00", "15:30", "The big top"))
  omar.send(offering(gulls, "04-20"))
  wait(48h)
  Season { rosa, hannah, pip_and_owls: "/pen-pals/{owls}/{ids[0]}" }
}

// Each bar of a lane, with its first day and its length, as they'd be measured on the screen.
fn bars(tab: BrowserTab, lane: Str, days_shown: F64) -> List<(Text, Int, Int)> {
  whole = tab.bounding_box(css(".lane.{lane}"))
  labels = tab.texts(css(".lane.{lane} > div"))
  var found = List<(Text, Int, Int)>()
  for i, bar in tab.bounding_boxes(css(".lane.{lane} > div")) {
    in_days = [bar.x - whole.x, bar.width].map(
      pixels => (pixels * days_shown / whole.width).round().to_int_clamped(-99, 99)
    )
    found.push((copy labels[i], in_days[0], in_days[1]))
  }

  found
}

test "a pairing's deadlines are listed, and drawn on the right days" with test_tabs {
  play(() => {
    season = busy_season()
    tab = season.hannah.open_tab(season.pip_and_owls)
    expect tab.texts(css(".deadlines dd"))
      == ["Mon, Mar 8", "Fri, Mar 12", "Tue, Mar 23", "Sat, Mar 27", "Thu, Apr 1"]
    expect tab.texts(css(".axis span")) == ["Mar 3", "Apr 7"]
    expect bars(tab, "stops", 36.0)
      == [("Ashby", 0, 1), ("Bramley", 2, 10), ("Corfe", 14, 12), ("Dunmore", 29, 7)]
    expect bars(tab, "letters", 36.0) == [("Letter", 5, 4), ("Writing", 9, 12), ("Reply", 21, 4)]
    expect bars(tab, "holidays", 36.0) == [("No school", 12, 5)]
  })
}

test "the drawing marks today, and a class's last day still counts" with test_tabs {
  play(() => {
    season = busy_season()
    wait(24h * 12)
    tab = season.hannah.open_tab(season.pip_and_owls)
    expect tab.texts(css(".axis span")) == ["Mar 8", "Apr 7"]
    (whole, marker) = (tab.bounding_box(css(".lane.stops")), tab.bounding_box(css(".now > div")))
    expect ((marker.x - whole.x) * 31.0 / whole.width).round() == 7.0
    tab.click("Classes")
    expect tab.is_visible("The first letter has to be mailed by Mon, Mar 15 (today).")
    tab.click("Pen pals")
    expect tab.is_visible("The circus is on the road")
  })
}

test "an agreed pairing says what should be mailed next" with test_tabs {
  play(() => {
    season = busy_season()
    expect season.rosa.open_tab("/").texts(css(".next-step")) == [
      "The class's reply should be mailed by Tue, Mar 23.",
      "Juno's first letter should be mailed by Thu, Apr 1.",
    ]
  })
}

test "the reply is overdue from the day after its deadline, and is late once it's mailed"
    with test_tabs {
  play(() => {
    season = busy_season()
    wait(24h * 20 + 14h + 59m)
    tab = season.hannah.open_tab(season.pip_and_owls)
    expect tab.is_visible("The class's reply should be mailed by Tue, Mar 23.")
    wait(2m)
    expect tab.has_text(css(".next-step"), "should have been mailed by Tue, Mar 23.")

    // The stop changed at midnight too, so her first press is stopped for her to check it.
    tab.click("I've mailed it")
    expect tab.has_text(css("body"), "changed since") and not tab.is_visible("Mailed today")
    tab.click("I've mailed it")
    expect tab.is_visible("The class's letter is late, so they may meet before it comes.")
  })
}

test "the lists say where the circus is, whose places are taken, and who writes to whom"
    with test_tabs {
  play(() => {
    tab = busy_season().rosa.open_tab("/")
    expect tab.texts(css(".ticket div > *"))
      == ["Today, Wed, Mar 3", "The circus is in Ashby", "Next: Bramley, in 2 days"]
    tab.click("Classes")
    expect tab.texts(css(".class-card hgroup p"))[..2]
      == ["Ages 13–14 · 0 of 2 places taken", "Ages 8–10 · 2 of 3 places taken"]
    tab.click("Pupils")
    expect tab.texts(css("tbody td:first-child"))
      == ["Bean", "Dot", "Juno", "Mo", "Pip", "Sprat", "Ziggy"]
    expect tab.texts(css(".pen-pals"))[2..6] == [
      "Year 7 Gulls, Fowey",
      "None yet",
      "Owl Class, Dunmore",
      "Owl Class, Dunmore (not agreed)",
    ]
  })
}

test "each link in the bar opens its screen, and is then marked" with test_tabs {
  play(() => {
    tab = busy_season().rosa.open_tab("/account")
    for name in ["Pen pals", "Matches", "Schedule", "Classes", "Pupils", "Tour"] {
      tab.click(css("nav a", text: name))
      expect tab.title() == name and tab.texts(css("nav [aria-current]")) == [name]
    }
  })
}

test "nothing that a teacher presses at random breaks the page" with test_tabs {
  set_time_limit(5m)
  play(() => {
    season = busy_season()
    teacher = each(copy season.rosa, copy season.hannah)
    teacher.open_tab(each("/", "/classes", copy season.pip_and_owls)).run_random_steps(40)
  })
}

test "every screen fits a phone" with test_tabs {
  play(() => {
    season = busy_season()
    expect_to_fit(season.rosa, ["/", "/matches", "/schedule", "/classes", "/pupils", "/tour"])
    expect_to_fit(season.hannah, ["/", "/classes", "/classes/new", "/tour", season.pip_and_owls])
  })
}

test "the circus's links stay clear of the rest of the bar at any width" with test_tabs {
  play(() => {
    tab = busy_season().rosa.open_tab("/schedule")
    for width in [770, 900, 930, 1150, 1160] {
      tab.resize(width, 600)
      (last, brand) = (tab.bounding_box(css("nav > :last-child")), tab.bounding_box(css(".brand")))
      expect last.x + last.width <= tab.bounding_box(css(".account-link")).x and brand.height < 40.0
    }
  })
}

fn expect_to_fit(teacher: TestClient, screens: [Str]) {
  tab = teacher.open_tab("/")
  tab.resize(360, 740)
  for screen in screens {
    tab.visit(screen)
    expect not tab.overflows_horizontally(css("html"))
  }
}
