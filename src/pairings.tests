// Pairings, by the calls that the page would make, or that anyone could.
import tasks
import server/scenarios { TestClient, kill, start, wait }
import ./account { joined }
import ./cast { agreed, proposed, set_up }
import ./main { play }
import ./people { invited }
import ./steps {
  add_pupil, approve_pair, approving, change_class, change_pupil, change_stop, class_form,
  close_pair, closing_pair, date, holiday, offer_class, propose_pair, proposing, removing_class,
  removing_pupil, rewrite,
}

with scenarios

fn approvals(teacher: TestClient) -> List<Approvals> {
  teacher.send(Server.pairings.list()).listed.map(pairing => pairing.approvals)
}

test "each teacher can only approve for their own side" {
  play(() => {
    scene = proposed()
    approve_pair(scene.rosa, scene.owls, scene.pip)
    expect joined("bo").send(approving(scene.rosa, scene.owls, scene.pip)) fails e
      and e.kind is :not_found
    expect scene.ann.send(proposing(scene.rosa, scene.owls, scene.pip)) fails e
      and e.kind is :forbidden
    expect approvals(scene.ann) == [Approvals { circus: true, town: :awaited }]
    approve_pair(scene.ann, scene.owls, scene.pip)
    expect approvals(scene.rosa) == [Approvals { circus: true, town: :given }]
  })
}

test "a town teacher who joins the circus can't approve for both sides" {
  play(() => {
    (scene, (bo, bo_id)) = (set_up(), invited("bo"))
    foxes = offer_class(bo, scene.stops.dunmore, class_form("Foxes"))
    scene.rosa.send(Server.people.set_role(bo_id, :circus_teacher))
    expect bo.send(proposing(bo, foxes, scene.pip)) fails e and e.message.contains("your own class")
  })
}

test "a pupil is proposed once, and only within the class's ages" {
  play(() => {
    scene = proposed()
    expect scene.rosa.send(proposing(scene.rosa, scene.owls, scene.pip)) fails e
      and e.message.contains("already")
    expect scene.rosa.send(
      proposing(scene.rosa, scene.owls, add_pupil(scene.rosa, "Bean", each(7, 11)))
    ) fails e and e.message.contains("age isn't in the class's range")
    propose_pair(scene.rosa, scene.owls, add_pupil(scene.rosa, "Dot", each(8, 10)))
  })
}

test "a pairing can begin on the day of its deadline, and not on the day after" {
  play(() => {
    scene = set_up()
    wait(24h * 14)
    propose_pair(scene.rosa, scene.owls, scene.pip)
    wait(24h)
    for (teacher, call) in [
      (copy scene.ann, approving(scene.rosa, scene.owls, scene.pip)),
      (copy scene.rosa, proposing(scene.rosa, scene.owls, add_pupil(scene.rosa, "Dot", 9))),
    ] {
      expect teacher.send(call) fails e and e.message.contains("There isn't time")
    }
  })
}

test "an approval is refused if the class, the pupil or the visit changed after it was shown" {
  play(() => {
    scene = proposed()
    (stale_approval, stale_proposal) = (
      approving(scene.rosa, scene.owls, scene.pip),
      proposing(scene.rosa, scene.owls, add_pupil(scene.rosa, "Dot", 9)),
    )
    if each(true, false) {
      change_stop(scene.rosa, scene.stops.dunmore, stop => stop.arrives = date("04-02"))
    } else {
      change_class(scene.ann, scene.owls, class => class.address = "2 Other Street")
    }

    expect scene.ann.send(stale_approval) fails e and e.code == "changed_elsewhere"
    expect scene.rosa.send(stale_proposal) fails e and e.code == "changed_elsewhere"

    before_birthday = approving(scene.rosa, scene.owls, scene.pip)
    change_pupil(scene.rosa, scene.pip, pupil => pupil.age = 10)
    expect scene.ann.send(before_birthday) fails e and e.code == "changed_elsewhere"
  })
}

// The proofs only know what was saved as approved, and not what she was looking at.
test "the circus can't approve a line of the envelope that it hasn't been shown" {
  play(() => {
    scene = agreed()
    change_class(scene.ann, scene.owls, class => class.address = "3 Hill Road")
    stale_approval = approving(scene.rosa, scene.owls, scene.pip)
    rewrite(scene.ann, scene.owls, each(:class_name, :school, :address))
    expect scene.rosa.send(stale_approval) fails e and e.code == "changed_elsewhere"
    expect approvals(scene.rosa) == [Approvals { circus: false, town: :given }]
  })
}

test "a holiday that's added after the proposal can leave no time to accept it" {
  play(() => {
    scene = proposed()
    change_class(scene.ann, scene.owls, class => class.holidays = [holiday("03-01", "03-22")])
    expect scene.ann.send(approving(scene.rosa, scene.owls, scene.pip)) fails e
      and e.message.contains("There isn't time")
  })
}

test "a new line on the envelope needs the circus's approval again, and other edits don't" {
  play(() => {
    scene = agreed()
    change_class(scene.ann, scene.owls, class => class.about = "We like ponies.")
    expect approvals(scene.rosa)[0].circus
    rewrite(scene.ann, scene.owls, each(:class_name, :school, :address))
    approve_pair(scene.ann, scene.owls, scene.pip)
    expect approvals(scene.rosa) == [Approvals { circus: false, town: :given }]
    approve_pair(scene.rosa, scene.owls, scene.pip)
    expect approvals(scene.rosa) == [Approvals { circus: true, town: :given }]
  })
}

test "five proposals race for two places, which can't then be taken away" {
  play(() => {
    scene = set_up()
    proposals = ["A", "B", "C", "D", "E"].map(
      name => proposing(scene.rosa, scene.owls, add_pupil(scene.rosa, name, 9))
    )
    simulate(only: [], () => {
      replies = tasks.map_index(proposals.size, i => scene.rosa.post_call(proposals[i]))
      expect replies.count(reply => reply.status() == 200) == 2
      expect replies.count(reply => reply.contains("no places left")) == 3
    })

    expect change_class(scene.ann, scene.owls, class => class.places = 1) fails e
      and e.message.contains("Close one first")
  })
}

test "if one teacher accepts as the other withdraws, just one of them succeeds" {
  play(() => {
    scene = proposed()
    racing = [
      (copy scene.ann, approving(scene.rosa, scene.owls, scene.pip)),
      (copy scene.rosa, closing_pair(scene.rosa, scene.owls, scene.pip)),
    ]
    simulate(only: [], () => {
      went_through = tasks.map_index(2, i => racing[i].0.post_call(racing[i].1).status() == 200)
      expect went_through[0] != went_through[1]
      expect approvals(scene.ann).size == if went_through[0] { 1 } else { 0 }
    })
  })
}

test "however a pairing is closed, the town teacher is told and no longer sees the pupil" {
  play(() => {
    scene = agreed()
    stale_approval = approving(scene.rosa, scene.owls, scene.pip)
    expect joined("bo").send(closing_pair(scene.rosa, scene.owls, scene.pip)) fails e
      and e.kind is :not_found
    (teacher, call, side) = each(
      (copy scene.ann, closing_pair(scene.rosa, scene.owls, scene.pip), Side.town),
      (copy scene.rosa, closing_pair(scene.rosa, scene.owls, scene.pip), Side.circus),
      (copy scene.rosa, removing_pupil(scene.rosa, scene.pip), Side.circus),
      (copy scene.ann, removing_class(scene.rosa, scene.owls), Side.town),
    )
    teacher.send(call)
    expect approvals(scene.ann).is_empty() and approvals(scene.rosa).is_empty()
    expect scene.ann.send(Server.closing.recent()).map(it => (it.by, it.nickname)) == [(side, none)]
    expect scene.ann.send(stale_approval) fails e and e.kind is :not_found
  })
}

test "pairings are listed in the order that they'll meet" {
  play(() => {
    scene = proposed()
    foxes = offer_class(scene.ann, scene.stops.corfe, class_form("Foxes"))
    propose_pair(scene.rosa, foxes, scene.pip)
    listed = scene.ann.send(Server.pairings.list()).listed
    expect listed.map(pairing => pairing.class.offer.visit.town) == ["Corfe", "Dunmore"]
  })
}

test "a pair that's proposed again needs the town teacher's approval again" {
  play(() => {
    scene = agreed()
    close_pair(scene.ann, scene.owls, scene.pip)
    propose_pair(scene.rosa, scene.owls, scene.pip)
    expect approvals(scene.ann) == [Approvals { circus: true, town: :awaited }]
    expect scene.ann.send(Server.closing.recent()).is_empty()
  })
}

test "a proposal that's sent again after a crash is saved once" {
  play(() => {
    scene = set_up()
    (same_call, proposal) =
      (scene.rosa.with_header("idempotency-key", "k"), proposing(scene.rosa, scene.owls, scene.pip))
    _ = simulate(() => same_call.post_call(proposal))
    kill()
    start([])
    same_call.send(proposal)
    expect approvals(scene.ann) == [Approvals { circus: true, town: :awaited }]
  })
}
