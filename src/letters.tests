import calls { ExportCall }
import test_tabs { css }
import server/scenarios { TestClient, becomes_true, kill, start_build, stored_rows, wait }
import ./account { joined, signed_in }
import ./cast { agreed, mailing, proposed }
import ./closing
import ./main { play }
import ./pairings
import ./people { id_of }
import ./steps {
  approve_pair, change_stop, close_pair, mail_a_letter, propose_pair, removing_class,
  removing_pupil, stop_form,
}
import ./tour { StopForm }

with scenarios

fn letters_of(teacher: TestClient) -> List<ListedLetter> {
  teacher.send(Server.pairings.list()).listed.flat_map(pairing => copy pairing.letters)
}

test "a letter and its reply are followed from one teacher to the other" with test_tabs {
  play(() => {
    scene = agreed()
    rosa = scene.rosa.open_tab(scene.screen())
    rosa.set_network(each(:ok, :lost_reply(1)))
    rosa.click("I've mailed it")
    expect becomes_true(20s, () => rosa.is_visible("Mailed today"))
    rosa.close()

    wait(24h * 9)
    ann = scene.ann.open_tab("/")
    expect ann.texts(css(".letter small")) == ["Mailed Mon, Mar 1 to the school, due Fri, Mar 5"]
    ann.click("Arrived: Pip to Owls, Mar 1")
    expect ann.count(css(".letter")) == 0
    ann.visit(scene.screen())
    ann.click("I've mailed it")
    expect ann.texts(css(".letter strong")) == ["Owls to Pip", "Pip to Owls"]
    expect scene.rosa.open_tab("/").texts(css(".letter small"))
      == ["Mailed Wed, Mar 10 to Corfe, due Sun, Mar 14"]

    ann.click("Undo: Owls to Pip, Mar 10")
    expect ann.texts(css(".letter strong")) == ["Pip to Owls"]
  })
}

test "a letter is refused before both approve, to yesterday's stop, and twice in a day" {
  play(() => {
    scene = proposed()
    expect scene.ann.send(mailing(scene)) fails e and e.message.contains("Both teachers")
    approve_pair(scene.ann, scene.owls, scene.pip)
    wait(24h * 9)
    expect scene.ann.send(mailing(scene, "Bramley")) fails e
      and e.message.contains("address has changed")
    scene.ann.send(mailing(scene, "Corfe"))
    expect scene.ann.send(mailing(scene, "Corfe")) fails e and e.message.contains("already marked")
  })
}

test "no letter is mailed once the tour has nowhere to take it" {
  play(() => {
    scene = agreed()
    wait(24h * 20)
    scene.ann.send(mailing(scene, "Corfe"))
    wait(24h * 18)
    expect signed_in("ann").send(mailing(scene, "Dunmore")) fails e
      and e.message.contains("No stop can")
  })
}

test "only its receiver ticks a letter off, and only its sender undoes it" {
  play(() => {
    scene = agreed()
    scene.ann.send(mailing(scene))
    id = copy letters_of(scene.ann)[0].id
    ticking = Server.letters.set_received(scene.owls, scene.pip, id, true)
    undoing = Server.letters.take_back(scene.owls, scene.pip, id)
    expect joined("bo").send(each(copy ticking, copy undoing, mailing(scene))) fails e
      and e.kind is :not_found
    expect scene.ann.send(ticking) fails e and e.kind is :forbidden
    expect scene.rosa.send(undoing) fails e and e.kind is :forbidden
    scene.rosa.send(ticking)
    expect scene.ann.send(undoing) fails e and e.message.contains("already arrived")
  })
}

test "both teachers are warned if the tour changes under a letter" with test_tabs {
  play(() => {
    scene = agreed()
    wait(24h * 5)
    scene.ann.send(mailing(scene))  // It's due on March 10.
    (now, warnings) = each(
      (stop_form("Bramley", "03-05", "03-10"), 0),
      (stop_form("Bramley", "03-05", "03-09"), 1),
      (StopForm { ..stop_form("Bramley", "03-05", "03-14"), address: "The Library" }, 1),
    )
    change_stop(scene.rosa, scene.stops.bramley, stop => stop = copy now)
    expect scene.rosa.open_tab("/").count(css(".may-miss")) == warnings
    expect scene.ann.open_tab(scene.screen()).count(css(".may-miss")) == warnings
  })
}

test "a letter to a stop that's then removed is still listed, with a warning" {
  play(() => {
    scene = agreed()
    scene.ann.send(mailing(scene))
    bramley = copy scene.rosa.send(Server.tour.get()).stops[1].visit
    scene.rosa.send(Server.tour.remove_stop(Seen.of(bramley)))
    start_another_release()
    [letter] = letters_of(scene.ann) else panic("one letter was mailed")
    expect letter.town == "Bramley" and letter.may_miss
  })
}

test "no letter is left behind by a pupil, a class or a teacher who goes" {
  play(() => {
    scene = agreed()
    scene.ann.send(mailing(scene))
    mail_a_letter(scene.rosa, scene.owls, scene.pip)
    expect stored_rows("letters").size == 2

    (removing, nickname) = each<(ExportCall<()>, Text?)>(
      (removing_pupil(scene.rosa, scene.pip), none),
      (removing_class(scene.rosa, scene.owls), some("Pip")),
      (Server.people.set_disabled(id_of(scene.rosa, "ann"), true), some("Pip")),
    )
    scene.rosa.send(removing)
    start_another_release()
    expect stored_rows("letters").is_empty() and stored_rows("pairings").is_empty()

    // The closure stays, with its own copy of the class's name, and none of the pupil's.
    [closure] = scene.rosa.send(Server.closing.recent()) else panic("one pairing was closed")
    expect closure.class_name == "Owls" and closure.nickname == nickname
  })
}

// A new release tests all the rows as it starts.
fn start_another_release() {
  kill()
  start_build(1, [])
}

test "a pairing's letters go when it's closed" {
  play(() => {
    scene = agreed()
    scene.ann.send(mailing(scene))
    close_pair(scene.ann, scene.owls, scene.pip)
    propose_pair(scene.rosa, scene.owls, scene.pip)
    expect letters_of(scene.ann).is_empty()
  })
}
