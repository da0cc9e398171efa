// The margin that the circus leaves for late post.
import tasks
import test_tabs { css }
import server/scenarios { checkpoint, kill, start, stored_rows, wait }
import ./account { signed_in }
import ./cast { Setting, mailing, on_weekly_tour }
import ./mail { mail_since }
import ./main { play }
import ./screens { envelope_on, glance }
import ./steps {
  add_pupil, book, change_stop, changing_post, date, mail_a_letter, offering, pairing_of, proposing,
  set_spare_days, stop_form, suggested,
}
import ./tour

with scenarios, test_tabs

// The town on Ann's envelope, which has to be the one that the circus's tour marks.
fn mail_town(scene: Setting) -> Text {
  town = copy glance(scene.ann, scene.screen(), "address div")[3]
  expect glance(scene.rosa, "/tour", ".road li:has(.airmail) h2") == [copy town]
  town
}

// The words under Ann's envelope, without the sentence that they always end with.
fn reason_shown(scene: Setting) -> Text {
  words = copy glance(scene.ann, scene.screen(), ".reason")[0]
  words.strip_suffix(" The circus moves, so look here again for each letter.")
    else panic("that sentence is missing")
}

test "the circus sets from 0 to 7 days to spare, which a town teacher sees and can't change" {
  play(() => {
    scene = on_weekly_tour()
    rosa = scene.rosa.open_tab("/tour")
    rosa.click("Change name and times")
    expect rosa.value("Days to spare") == "0"
    for typed in ["-1", "8", "1.5"] {
      rosa.type("Days to spare", typed)
      rosa.click("Save")
      expect rosa.attribute("Days to spare", "aria-invalid") == "true"
      expect scene.rosa.send(Server.tour.get()).post.spare_days == 0
    }

    rosa.type("Days to spare", "7")
    rosa.click("Save")
    rosa.close()
    kill()
    start([])
    expect set_spare_days(scene.ann, 2) fails e and e.kind is :forbidden
    ann = scene.ann.open_tab("/tour")
    expect ann.texts(css(".facts > :nth-child(2) > *")) == ["Days to spare", "7 days"]
    expect not ann.is_visible("Change name and times")
    expect mail_town(scene) == "Bramley"
  })
}

test "the server refuses a number of days that the form wouldn't send" {
  play(() => {
    rosa = signed_in("admin")
    var call = rosa.new_call(changing_post(rosa, post => post.spare_days = 7))
    (sent, status, kept) = each(("-1", 400, 0), ("8", 400, 0), ("1.5", 400, 0), ("6", 200, 6))
    call.body = call.body.replace(`"spare_days":7`, `"spare_days":` + sent)
    expect call.send().status() == status
    expect rosa.send(Server.tour.get()).post.spare_days == kept
  })
}

test "a letter that's due on the Sunday goes on to the next stop, and Pip's is as before" {
  play(() => {
    scene = on_weekly_tour()
    set_spare_days(scene.rosa, 2)
    wait(24h)
    expect mail_town(scene) == "Ashby"
    expect reason_shown(scene) == "It's due on Sat, Mar 6, when the circus will be in Ashby."
    wait(24h)
    expect mail_town(scene) == "Bramley"
    expect reason_shown(scene)
      == "It's due on Sun, Mar 7, and was sent on to Bramley in case the post is late. It will wait there until the circus arrives on Tue, Mar 9."

    rosa = scene.rosa.open_tab(scene.screen())
    expect envelope_on(rosa) == ["Owls", "c/o Hill School", "1 Hill Road"]
    expect rosa.texts(css(".reason")) == ["It's due at the school on Sun, Mar 7."]
    scene.ann.send(mailing(scene, "Bramley"))
    expect scene.rosa.open_tab("/").texts(css(".letter small"))
      == ["Mailed Wed, Mar 3 to Bramley, due Sun, Mar 7"]
  })
}

test "the days that a letter waits for the circus count too" {
  play(() => {
    scene = on_weekly_tour()
    change_stop(scene.rosa, scene.stops.bramley, it => it = stop_form("Bramley", "03-12", "03-12"))
    set_spare_days(scene.rosa, 3)
    wait(48h)
    expect mail_town(scene) == "Bramley"
    expect reason_shown(scene).ends_with("until the circus arrives on Fri, Mar 12.")

    // Corfe would give this one enough, but it isn't the next stop.
    wait(24h * 3)
    expect mail_town(scene) == "Bramley"
    expect reason_shown(scene)
      == "It's due on Wed, Mar 10, and will wait in Bramley until the circus arrives on Fri, Mar 12. It has only 2 days to spare, so it may miss the circus if the post is late."
  })
}

test "a letter that would go to the next stop anyway isn't said to be sent on" {
  play(() => {
    scene = on_weekly_tour()
    set_spare_days(scene.rosa, each(0, 2))
    wait(24h * 3)
    expect reason_shown(scene)
      == "It's due on Mon, Mar 8, and will wait in Bramley until the circus arrives on Tue, Mar 9."
  })
}

test "a letter to the last stop keeps its address, with a warning of how few days it has" {
  play(() => {
    scene = on_weekly_tour()
    set_spare_days(scene.rosa, 2)
    wait(24h * 22)
    for words in [
      "It's due on Sat, Mar 27, when the circus will be in Dunmore.",
      "It's due on Sun, Mar 28, when the circus will be in Dunmore. It has only 1 day to spare, so it may miss the circus if the post is late.",
      "It's due on Mon, Mar 29, the circus's last day in Dunmore, so catch today's earliest post. It has no days to spare, so it may miss the circus if the post is late.",
    ] {
      expect mail_town(scene) == "Dunmore" and reason_shown(scene) == words
      wait(24h)
    }

    expect scene.ann.open_tab(scene.screen())
      .has_text(css(".direction"), "No stop ahead takes mail")
  })
}

test "deadlines, suggestions and warnings follow the days to spare" {
  play(() => {
    scene = on_weekly_tour()
    mo = add_pupil(scene.rosa, "Mo", 9)
    wait(24h * 8)
    ann = scene.ann.open_tab(scene.screen())
    expect ann.texts(css(".deadlines dd"))
      == ["Thu, Mar 11", "Mon, Mar 15", "Wed, Mar 17", "Sun, Mar 21", "Tue, Mar 23"]
    expect suggested(scene.rosa) == ["Mo & Owls"] and not ann.is_visible(css(".next-step.danger"))

    set_spare_days(scene.rosa, 2)
    ann.reload()
    expect ann.texts(css(".deadlines dd"))
      == ["Mon, Mar 8", "Fri, Mar 12", "Tue, Mar 16", "Sat, Mar 20", "Tue, Mar 23"]
    expect ann.has_text(css(".next-step.danger"), "should have been mailed by Mon, Mar 8.")
    expect suggested(scene.rosa).is_empty()
    expect scene.rosa.send(proposing(scene.rosa, scene.owls, mo)) fails e
      and e.message.contains("isn't time")
    expect scene.ann.open_tab("/").texts(css("[data-stage=agreed] h3")) == ["Pip & Owls"]
  })
}

test "a letter is sent on for more days to spare, even if they're still too few" {
  play(() => {
    scene = on_weekly_tour()
    change_stop(scene.rosa, scene.stops.bramley, stop => stop.leaves = date("03-11"))
    wait(48h)
    sent_on = "It's due on Sun, Mar 7, and was sent on to Bramley in case the post is late. It will wait there until the circus arrives on Tue, Mar 9."
    for days in 0..=7 {
      set_spare_days(scene.rosa, days)
      expect (mail_town(scene), reason_shown(scene)) == match days {
        0..=1 => ("Ashby", "It's due on Sun, Mar 7, when the circus will be in Ashby.")
        2..=4 => ("Bramley", sent_on)
        else => (
          "Bramley",
          "{sent_on} It has only 4 days to spare, so it may miss the circus if the post is late.",
        )
      }
    }

    set_spare_days(scene.rosa, 2)
    change_stop(scene.rosa, scene.stops.bramley, stop => stop.address = "")
    expect mail_town(scene) == "Ashby" and reason_shown(scene).contains("only 1 day to spare")
  })
}

test "a reply's deadline comes before the days on which it's sent on to a short visit" {
  play(() => {
    scene = on_weekly_tour()
    change_stop(scene.rosa, scene.stops.dunmore, stop => stop.leaves = date("03-23"))
    set_spare_days(scene.rosa, 3)
    expect glance(scene.ann, scene.screen(), ".deadlines dd")
      == ["Sun, Mar 7", "Thu, Mar 11", "Mon, Mar 15", "Fri, Mar 19", "Tue, Mar 23"]

    mail_a_letter(scene.rosa, scene.owls, scene.pip)
    wait(24h * 14)
    overdue = "should have been mailed by Mon, Mar 15. They may meet before the reply comes."
    for (town, ending) in [
      ("Corfe", "should be mailed by Mon, Mar 15."),
      ("Dunmore", overdue),
      ("Dunmore", overdue),
    ] {
      words: Text = "The class's reply {ending}"
      expect mail_town(scene) == town
      expect glance(scene.ann, scene.screen(), ".next-step") == [copy words]
      expect glance(scene.rosa, "/", ".next-step") == [words]
      wait(24h)
    }
  })
}

test "changing the days to spare undoes no pairing or meeting, and emails nobody" {
  play(() => {
    scene = on_weekly_tour()
    book(scene.rosa, scene.ann, scene.owls, "03-24")
    scene.rosa.send(offering(scene.owls, "03-29"))
    wait(24h * 8)

    tables = ["pairings", "bookings", "offers"]
    (rows, since) = (tables.flat_map(name => stored_rows(name)), checkpoint())
    set_spare_days(scene.rosa, each(2, 7))
    wait(1h)
    expect rows.size == 3 and tables.flat_map(name => stored_rows(name)) == rows
    expect mail_since(since).emails.is_empty()
  })
}

test "a letter that's already mailed keeps its stop, and isn't said to be in danger" {
  play(() => {
    scene = on_weekly_tour()
    wait(48h)
    scene.ann.send(mailing(scene, "Ashby"))
    set_spare_days(scene.rosa, 2)
    tab = each(copy scene.rosa, copy scene.ann).open_tab(scene.screen())
    expect tab.texts(css(".letter small")) == ["Mailed Wed, Mar 3 to Ashby, due Sun, Mar 7"]
    expect tab.count(css(".may-miss")) == 0
  })
}

test "a letter isn't recorded from a screen that shows the stop from before the change" {
  play(() => {
    scene = on_weekly_tour()
    wait(48h)
    ann = scene.ann.open_tab(scene.screen())
    expect envelope_on(ann)[3] == "Ashby"
    set_spare_days(scene.rosa, 2)
    expect scene.ann.send(mailing(scene, "Ashby")) fails e
      and e.message.contains("address has changed")
    ann.click("I've mailed it")
    expect ann.has_text(css("body"), "changed since") and stored_rows("letters").is_empty()
  })
}

test "if Ann mails as the days to spare change, her letter is listed at her stop or not at all" {
  play(() => {
    scene = on_weekly_tour()
    wait(48h)
    racing = [
      scene.ann.new_call(mailing(scene, "Ashby")),
      scene.rosa.new_call(changing_post(scene.rosa, post => post.spare_days = 2)),
    ]

    simulate(only: [], () => {
      went_through = tasks.map_index(2, i => racing[i].send().status() == 200)
      expect went_through[1]
      listed = pairing_of(scene.ann, scene.owls, scene.pip).letters
      expect listed.filter_map(letter => copy letter.town)
        == if went_through[0] { ["Ashby"] } else { [] }
    })
  })
}
