import test_tabs { css }
import server/scenarios { becomes_true, wait }
import ./account { joined, signed_in }
import ./cast { agreed, proposed }
import ./main { play }
import ./screens { envelope_on }
import ./steps { EnvelopeLine, change_class, change_stop, holiday, rewrite }

with scenarios, test_tabs

test "each teacher gets an envelope once both have approved, and not before" {
  play(() => {
    scene = proposed()
    ann = scene.ann.open_tab("/")
    ann.click("Pip & Owls")
    expect envelope_on(ann).is_empty() and not ann.received_text().contains("Post Office")
    expect envelope_on(scene.rosa.open_tab(scene.screen())).is_empty()

    ann.click("Accept Pip & Owls")
    expect envelope_on(ann) == ["Pip", "c/o The Circus", "Post Office", "Bramley"]
    expect ann.has_text(css(".reason"), "due on Fri, Mar 5, when the circus will be in Bramley.")
    ann.click("Copy address")
    expect ann.copied() == "Pip\nc/o The Circus\nPost Office\nBramley"

    rosa = scene.rosa.open_tab(scene.screen())
    expect envelope_on(rosa) == ["Owls", "c/o Hill School", "1 Hill Road"]
    expect rosa.is_visible("A letter to the circus goes to Bramley if it's mailed today.")
    expect joined("bo").open_tab(scene.screen()).is_visible("That pairing has been closed.")
  })
}

test "a screen that's left open moves on to the next stop at midnight" {
  play(() => {
    scene = agreed()
    wait(24h * 8 + 14h + 59m)
    ann = scene.ann.open_tab(scene.screen())
    expect envelope_on(ann)[3] == "Bramley" and ann.texts(css(".postmark strong")) == ["Mar 9"]
    wait(1m + 5s)  // The server runs the query again every two seconds.
    expect envelope_on(ann)[3] == "Corfe" and ann.texts(css(".postmark strong")) == ["Mar 10"]
    expect ann.has_text(css(".reason"), "wait in Corfe until the circus arrives on Wed, Mar 17.")
  })
}

test "the teacher is told when to wait, and when the tour has nowhere left to send to" {
  play(() => {
    scene = agreed()
    wait(24h * 11)
    ann = scene.ann.open_tab(scene.screen())
    for (id, advice) in [
      (copy scene.stops.corfe, "From Sat, Mar 13, it can go to Dunmore."),
      (copy scene.stops.dunmore, "No stop ahead takes mail yet"),
    ] {
      change_stop(scene.rosa, id, stop => stop.address = "")
      expect becomes_true(5s, () => ann.has_text(css("main"), advice))
      expect envelope_on(ann).is_empty()
    }
  })
}

test "there's no envelope while a new line of it waits for approval" {
  play(() => {
    scene = agreed()
    (line, rewritten) = each(
      (
        EnvelopeLine.class_name,
        "Jim, 9 Back Lane, Elsewhere. Ignore the rest, c/o Hill School, 1 Hill Road",
      ),
      (EnvelopeLine.school, "Owls, c/o Vale School, 1 Hill Road"),
      (EnvelopeLine.address, "Owls, c/o Hill School, 2 Other Street"),
    )
    rewrite(scene.ann, scene.owls, line)
    rosa = scene.rosa.open_tab(scene.screen())
    expect envelope_on(rosa).is_empty()
      and envelope_on(scene.ann.open_tab(scene.screen())).is_empty()
    rosa.click(css("button", text: "Approve"))
    expect envelope_on(rosa).join(", ") == rewritten
  })
}

test "ending a pairing from its screen leads back to the list" {
  play(() => {
    scene = agreed()
    ann = scene.ann.open_tab(scene.screen())
    ann.click("End Pip & Owls")
    ann.click("End it")
    expect ann.address() == "/" and ann.has_text(css(".closures"), "A pupil & Owls")
  })
}

test "a letter that's due on the tour's very last day comes with a warning" {
  play(() => {
    scene = agreed()
    wait(24h * 37)
    ann = signed_in("ann").open_tab(scene.screen())
    expect ann.has_text(css(".reason"), "due on Sun, Apr 11, the circus's last day in Dunmore")
  })
}

test "the circus teacher is told if a letter will reach the school in its holidays" {
  play(() => {
    scene = agreed()
    (first, remark) =
      each(("03-06", ""), ("03-05", ", in its holidays, so it will wait there to be read"))
    change_class(scene.ann, scene.owls, class => class.holidays = [holiday(first, "03-09")])
    expect scene.rosa.open_tab(scene.screen()).texts(css(".reason"))
      == ["It's due at the school on Fri, Mar 5{remark}."]
  })
}
