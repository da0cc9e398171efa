import test_tabs { BrowserTab, css }
import server/scenarios { wait }
import ./account { joined, signed_in }
import ./cast { add_tour, on_weekly_tour }
import ./main { play }
import ./steps { change_post, day, stop_form }

with scenarios

fn add_by_form(tab: BrowserTab, town: Str, arrives: Str, leaves: Str) {
  tab.type("Town", town)
  tab.type("Arrives", arrives)
  tab.type("Leaves", leaves)
  tab.click("Save")
}

fn mail_town(tab: BrowserTab) -> List<Text> { tab.texts(css(".road li:has(.airmail) h2")) }

test "the tour is listed in order, with where the circus is and where mail goes" with test_tabs {
  play(() => {
    rosa = signed_in("admin")
    _ = add_tour(rosa)
    tab = rosa.open_tab("/tour")
    tab.click("Add a stop")
    add_by_form(tab, "Cross", "2027-03-29", "2027-03-29")
    expect tab.texts(css(".road h2")) == ["Ashby", "Bramley", "Corfe", "Cross", "Dunmore"]
    expect tab.texts(css(".road .dates"))[..2] == ["Feb 25 – Mar 3", "Mar 5 – Mar 14 · in 4 days"]
    expect tab.texts(css(".stop-address"))[2..4] == ["Post Office, Corfe", "Takes no mail"]
    expect tab.texts(css(".road .here h2")) == ["Ashby"] and mail_town(tab) == ["Bramley"]

    tab.click("Change name and times")
    tab.type("Days in the mail", "13")
    tab.type("The circus's time zone", "new y")
    tab.click("America/New York")
    tab.click("Save")
    expect tab.texts(css(".facts dd")) == ["13 days", "0 days", "3 school days", "America/New_York"]
    expect mail_town(tab) == ["Corfe"]

    tab.click("Edit Dunmore")
    tab.type("Leaves", "2028-01-05")
    tab.click("Save")
    expect tab.texts(css(".road .dates"))[4] == "Apr 1, 2027 – Jan 5, 2028 · in 31 days"

    tab.click("Remove Corfe")
    tab.click("Remove")
    expect tab.texts(css(".road h2")) == ["Ashby", "Bramley", "Cross", "Dunmore"]
  })
}

test "impossible dates are explained" with test_tabs {
  play(() => {
    rosa = signed_in("admin")
    _ = add_tour(rosa)
    tab = rosa.open_tab("/tour")
    tab.click("Add a stop")
    add_by_form(tab, "Cross", "2027-03-10", "2027-03-16")
    expect tab.is_visible("Those dates overlap with the stop in Bramley.")
    add_by_form(tab, "Cross", "2027-05-10", "2027-05-09")
    expect tab.is_visible("The circus can't leave before it arrives.")
    add_by_form(tab, "Cross", "2026-05-10", "2026-05-12")
    expect tab.is_visible("That day has already passed.")
    add_by_form(tab, "Cross", "2027-05-10", "3027-05-12")
    expect tab.is_visible("Check the year.")
    add_by_form(tab, "Cross", "2027-05-10", "2072-05-12")
    expect tab.is_visible("That's a stay of over a year. Check the dates.")
  })
}

test "a stop can last until the same day of the next year, and no longer" with test_tabs {
  play(() => {
    tab = on_weekly_tour().rosa.open_tab("/tour")
    tab.click("Edit Dunmore")
    tab.type("Leaves", "2028-03-24")
    tab.click("Save")
    expect tab.is_visible("That's a stay of over a year. Check the dates.")
    tab.type("Leaves", "2028-03-23")
    tab.click("Save")
    expect tab.texts(css(".road .dates"))[3] == "Mar 23, 2027 – Mar 23, 2028 · in 22 days"
  })
}

test "a town teacher sees the towns but no addresses, and can't change them" with test_tabs {
  play(() => {
    _ = add_tour(signed_in("admin"))
    ann = joined("ann")
    tab = ann.open_tab("/tour")
    expect tab.count(css(".road li")) == 4 and mail_town(tab).is_empty()
    expect not tab.received_text().contains("Post Office") and not tab.is_visible("Add a stop")
    expect ann.send(Server.tour.add_stop(stop_form("Eden", "05-01", "05-02"))) fails e
      and e.kind is :forbidden
  })
}

test "the day changes at midnight in the circus's time zone" {
  play(() => {
    rosa = signed_in("admin")
    expect change_post(rosa, post => post.zone = "Mars") fails _
    change_post(rosa, post => post.zone = "Asia/Tokyo")
    wait(5h + 58m)
    expect rosa.send(Server.tour.get()).today == day("03-01")
    wait(2m)
    expect rosa.send(Server.tour.get()).today == day("03-02")
  })
}
