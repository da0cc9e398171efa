// Answering and closing pairings, through the page.
import test_tabs { BrowserTab, css }
import server/scenarios { becomes_true, wait }
import ./account { signed_in }
import ./cast { agreed, on_weekly_tour, proposed, set_up }
import ./main { play }
import ./steps {
  EnvelopeLine, add_pupil, approve_pair, change_class, change_pupil, close_pair, propose_pair,
  removing_class, removing_pupil, rewrite,
}

with scenarios, test_tabs

fn titles(tab: BrowserTab, stage: Str) -> List<Text> { tab.texts(css("[data-stage={stage}] h3")) }

test "each teacher is shown what's left to do before the first pairing" {
  play(() => {
    scene = set_up()
    expect scene.ann.open_tab("/").texts(css(".done a")) == ["Offer your class"]
    expect scene.rosa.open_tab("/").texts(css(".done a"))
      == ["Enter the tour", "List your pupils", "Gather some classes"]
  })
}

test "the town teacher accepts, even if the reply is lost, and the circus sees it" {
  play(() => {
    scene = proposed()
    (rosa, ann) = (scene.rosa.open_tab("/"), scene.ann.open_tab("/"))
    expect titles(rosa, "theirs_to_answer") == ["Pip & Owls"]
    expect titles(ann, "yours_to_answer") == ["Pip & Owls"]
      and ann.is_visible("Age 9 · Hill School")
    expect ann.has_text(css(".holdup"), "Please answer by Mon, Mar 15 (in 14 days)")
    expect not rosa.is_visible("Approve Pip & Owls")

    ann.set_network(each(:ok, :lost_reply(1)))
    ann.click("Accept Pip & Owls")
    expect becomes_true(20s, () => titles(ann, "agreed") == ["Pip & Owls"])
    expect becomes_true(5s, () => titles(rosa, "agreed") == ["Pip & Owls"])
  })
}

test "the town teacher declines with a note, which the circus teacher reads" {
  play(() => {
    scene = proposed()
    ann = scene.ann.open_tab("/")
    ann.click("Decline Pip & Owls")
    ann.type("A note for the circus (optional)", "We have exams.")
    ann.click("Decline it")
    expect ann.has_text(css(".closures"), "A pupil & Owls") and not ann.screen().contains("Pip")

    rosa = scene.rosa.open_tab("/")
    expect rosa.has_text(css(".closures"), "Pip & Owls")
    expect rosa.is_visible("Closed by the town teacher on Mar 1: “We have exams.”")
  })
}

test "a withdrawal stops to ask again if the proposal has just been accepted" {
  play(() => {
    scene = proposed()
    rosa = scene.rosa.open_tab("/")
    rosa.click("Withdraw Pip & Owls")
    rosa.set_network(:late_request(2s))
    rosa.click("Withdraw it")
    approve_pair(scene.ann, scene.owls, scene.pip)
    expect becomes_true(10s, () => rosa.has_text(css("body"), "changed since"))
    expect rosa.is_visible("End Pip & Owls?")
      and titles(scene.ann.open_tab("/"), "agreed").size == 1
  })
}

test "a proposal that has run out of time says so, and can only be closed" {
  play(() => {
    scene = proposed()
    wait(24h * 15)
    ann = scene.ann.open_tab("/")
    expect titles(ann, "blocked") == ["Pip & Owls"] and ann.has_text(css(".holdup"), "isn't time")
    expect ann.is_visible("Decline Pip & Owls") and not ann.is_visible("Accept Pip & Owls")
  })
}

test "the circus teacher is shown a school's old and new addresses, and approves the new one" {
  play(() => {
    scene = agreed()
    (line, rewritten) = each(
      (EnvelopeLine.school, "Vale School, 1 Hill Road"),
      (EnvelopeLine.address, "Hill School, 2 Other Street"),
    )
    rewrite(scene.ann, scene.owls, line)
    rosa = scene.rosa.open_tab("/")
    expect rosa.has_text(css(".holdup"), "from “Hill School, 1 Hill Road” to “{rewritten}”")
    rosa.click("Approve Pip & Owls")
    expect titles(rosa, "agreed") == ["Pip & Owls"]
  })
}

test "the circus teacher is shown a class's old and new names, and changing back needs no approval" {
  play(() => {
    scene = agreed()
    change_class(scene.ann, scene.owls, class => class.name = "Larks")
    expect scene.rosa.open_tab("/").texts(css(".holdup")) == [
      "The class's name has changed from “Owls” to “Larks”. Letters wait until the circus teacher approves that.",
    ]
    change_class(scene.ann, scene.owls, class => class.name = "Owls")
    expect titles(scene.rosa.open_tab("/"), "agreed") == ["Pip & Owls"]
  })
}

test "a birthday doesn't undo an agreed pairing, but the town teacher is told" {
  play(() => {
    (scene, age) = (agreed(), each(10, 11))
    change_pupil(scene.rosa, scene.pip, pupil => pupil.age = age)
    ann = scene.ann.open_tab("/")
    expect titles(ann, "agreed") == ["Pip & Owls"]
    expect ann.is_visible("Pip is {age}, which is now outside the class's ages.") == (age == 11)
  })
}

test "a pairing stays agreed through the visit, and is then listed apart" {
  play(() => {
    _ = agreed()
    (days, stage) = each((41, "agreed"), (42, "met"))  // The circus leaves on April 11.
    wait(24h * days)
    expect titles(signed_in("ann").open_tab("/"), stage) == ["Pip & Owls"]
  })
}

test "a closed pairing is listed for 30 days" {
  play(() => {
    scene = proposed()
    close_pair(scene.ann, scene.owls, scene.pip)
    (days, listed) = each((30, 1), (31, 0))
    wait(24h * days)
    expect signed_in("ann").open_tab("/").count(css(".closures li")) == listed
  })
}

test "closures are listed newest first, each with who closed it and why" {
  play(() => {
    scene = on_weekly_tour()
    (mo, dot) = (add_pupil(scene.rosa, "Mo", 9), add_pupil(scene.rosa, "Dot", 9))
    propose_pair(scene.rosa, scene.owls, mo)
    propose_pair(scene.rosa, scene.owls, dot)
    close_pair(scene.ann, scene.owls, mo)
    wait(24h)
    scene.rosa.send(removing_pupil(scene.rosa, dot))
    wait(24h)
    scene.ann.send(removing_class(scene.ann, scene.owls))

    rosa = scene.rosa.open_tab("/")
    expect rosa.texts(css(".closures li")).map(text => Text(text.cut_text("Closed").0.trim()))
      == ["Pip & Owls", "A pupil & Owls", "Mo & Owls"]
    expect rosa.texts(css(".closures small")) == [
      "Closed by the town teacher on Mar 3: “The class was taken off the list.”",
      "Closed by the circus teacher on Mar 2: “The pupil is no longer taking part.”",
      "Closed by the town teacher on Mar 1",
    ]
  })
}
