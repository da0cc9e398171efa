import calls { Seen }
import server/scenarios { checkpoint, last_as_reply, wait }
import ./classes { change_class, rewrite }
import ./main { play }
import ./pairings { agreed, set_up }

with scenarios

// Returns the one email that the step causes, which has to go to `name`.
fn mail_to(name: Str, step: fn()) -> Text {
  since = checkpoint()
  step()
  wait(10s)
  expect since.outgoing_calls("MAIL").size == 1
  body = Text(last_as_reply(since.outgoing_calls("MAIL {name}@example.com")).body)
  expect body.starts_with("About Owls") and not body.contains("Pip")
  body
}

test "each step of a pairing is mailed to the other teacher, without the pupil's name" {
  play(() => {
    scene = set_up()
    expect mail_to("ann", () => scene.rosa.send(scene.proposal(scene.pip))).contains("proposed")
    expect mail_to("admin", () => scene.ann.send(scene.approval())).contains("approved")
    expect mail_to("admin", () => {
      rewrite(scene.ann, scene.owls, each(:school, :address))
      change_class(scene.ann, scene.owls, class => class.about = "We've moved.")
    }).contains("has changed")

    expect mail_to("ann", () => {
      scene.rosa.send(scene.approval())
      scene.rosa.send(scene.approval())
    }).contains("approved")

    expect mail_to("admin", () => scene.ann.send(scene.closing())).contains("closed")

    removing = Server.classes.remove(Seen.of(scene.ann.send(Server.classes.get(scene.owls))))
    expect mail_to("ann", () => scene.rosa.send(removing)).contains("off the list")
  })
}

test "a class's new name is mailed to the circus, under the name that it knows" {
  play(() => {
    scene = agreed()
    wait(10s)
    body = mail_to("admin", () => rewrite(scene.ann, scene.owls, :class_name))
    expect body.contains("has changed") and not body.contains("Jim")
  })
}
