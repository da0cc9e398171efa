// What both teachers are shown of a meeting.
import test_tabs { BrowserTab, css }
import server/scenarios { wait }
import ./cast { Dunmore, in_dunmore, with_owls_booked }
import ./main { play }
import ./steps { change_class, change_pupil, day, holiday, offering }

with scenarios, test_tabs

fn owls_screen(scene: Dunmore) -> Text { "/pen-pals/{scene.owls}/{scene.mo}" }

fn send_offer(tab: BrowserTab, on: Str, starts: Str, ends: Str, place: Str) {
  tab.type("Day", "2027-{on}")
  tab.type("Starts", starts)
  tab.type("Ends", ends)
  tab.type("Place", place)
  tab.click("Send the offer")
}

// The booking and then the offer, each with its badge, its time and its place.
fn plans(tab: BrowserTab) -> List<Text> { tab.texts(css(".plan .badge, .plan li")) }

test "one teacher offers a meeting, and the other confirms it and later cancels it" {
  play(() => {
    scene = in_dunmore()
    ann = scene.ann.open_tab(owls_screen(scene))
    expect ann.is_visible("Nothing has been arranged yet.")
    ann.click("Offer a meeting")
    send_offer(ann, "04-13", "11:00", "11:00", "Hall")
    expect ann.is_visible("The end has to be after the start.")
    send_offer(ann, "04-13", "09:05", "11:00", "  ")
    expect ann.is_visible("Enter a place of up to 100 characters.")
    send_offer(ann, "04-13", "09:05", "11:00", "Hall")
    expect plans(ann) == ["Offered by the class", "Tue, Apr 13, 9:05 to 11:00", "Hall"]
    expect not ann.is_visible("Confirm the offer for Owls")

    rosa = scene.rosa.open_tab(owls_screen(scene))
    rosa.click("Confirm the offer for Owls")
    wait(5s)
    for tab in [copy ann, copy rosa] {
      expect plans(tab) == ["Booked", "Tue, Apr 13, 9:05 to 11:00", "Hall"]
      expect tab.is_visible("The class meets Mo and Pip.") and tab.count(css(".no-school")) == 0
    }

    rosa.click("Cancel the booking for Owls")
    rosa.click("Cancel it")
    expect plans(rosa) == []
  })
}

test "both sides are warned of a weekend, and of a holiday that's added later" {
  play(() => {
    scene = with_owls_booked()
    (ann, rosa) = (scene.ann.open_tab(owls_screen(scene)), scene.rosa.open_tab(owls_screen(scene)))
    weekend: Text = "There's no school that day: it's the weekend."
    ann.click("Offer another time")
    ann.type("Day", "2027-04-17")
    expect ann.texts(css("dialog .no-school")) == [weekend]
    send_offer(ann, "04-17", "07:00", "21:00", "The big top")
    change_class(scene.ann, scene.owls, class => class.holidays = [holiday("04-13", "04-13")])
    wait(5s)
    for tab in [copy ann, copy rosa] {
      expect tab.texts(css(".booked .no-school"))
        == ["There's no school that day: it's in the holidays."]
      expect tab.texts(css(".offered .no-school")) == [weekend]
    }

    rosa.click("Drop the offer for Owls")
    expect plans(rosa) == ["Booked", "Tue, Apr 13, 10:00 to 11:00", "School hall"]
  })
}

test "a town teacher sees that a time is taken, and isn't sent whose it is or where" {
  play(() => {
    scene = with_owls_booked()
    bo = scene.bo.open_tab("/")
    for link in ["Tour", "Pen pals", "Dot & Larks", "Offer a meeting"] { bo.click(link) }
    expect bo.texts(css(".taken li")) == ["Tue, Apr 13, 10:00 to 11:00"]
    send_offer(bo, "04-13", "11:29", "12:00", "The gym")
    expect bo.is_visible("Another meeting is booked then, or less than 30 minutes away.")
    for secret in ["Owls", "\"ann", "Pip", "\"Mo\"", "School hall", scene.owls, scene.pip] {
      expect not bo.received_text().contains(secret)
    }
  })
}

test "a confirmation is stopped if the offer changed under the teacher's eyes" {
  play(() => {
    scene = with_owls_booked()
    scene.rosa.send(offering(scene.owls, "04-13", "10:30", "11:30"))
    ann = scene.ann.open_tab(owls_screen(scene))
    expect ann.is_visible("Confirming it replaces the booking.")
    scene.rosa.send(offering(scene.owls, "04-14"))
    wait(each(0s, 5s))
    ann.click("Confirm the offer for Owls")
    expect scene.booked_day(scene.owls) == day("04-13")
    expect ann.texts(css(".offered strong")) == ["Wed, Apr 14, 10:00 to 11:00"]
    ann.click("Confirm the offer for Owls")
    expect plans(ann) == ["Booked", "Wed, Apr 14, 10:00 to 11:00", "School hall"]
  })
}

test "a meeting that's on hold lists nobody, and nothing can be offered or confirmed" {
  play(() => {
    scene = with_owls_booked()
    scene.rosa.send(offering(scene.owls, "04-14"))
    change_pupil(scene.rosa, scene.pip, pupil => pupil.nickname = "Pippa")
    ann = scene.ann.open_tab(owls_screen(scene))
    expect ann.texts(css(".coming")) == ["The class meets Mo."]
    change_class(scene.ann, scene.owls, class => class.name = "Wrens")
    ann.reload()
    expect plans(ann)[0] == "On hold" and ann.count(css(".coming")) == 0
    expect ann.texts(css(".meeting-card button")) == ["Cancel the booking", "Drop the offer"]
  })
}
