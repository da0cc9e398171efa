// Whom a town teacher is told to contact at the circus.
import test_tabs { BrowserTab, css }
import server/scenarios { becomes_true }
import ./cast { proposed, proposed_by_cy, send_away }
import ./main { play }
import ./people { id_of }
import ./roles { Role }

with scenarios, test_tabs

fn contacts_on(tab: BrowserTab) -> List<Text> { tab.texts(css(".contact li")) }

test "a teacher who has left the circus is no longer its contact" {
  play(() => {
    (scene, cy_id) = proposed_by_cy()
    expect contacts_on(scene.rosa.open_tab(scene.screen())) == ["cy, cy@example.com"]
    send_away(scene, cy_id)
    ann = scene.ann.open_tab(scene.screen())
    expect contacts_on(ann) == ["Admin, admin@example.com"]
    ann.click("Decline Pip & Owls")
    expect ann.is_visible("A note for the circus (optional)")
    expect not ann.received_text().contains("cy@example.com")
  })
}

// Cy proposes Pip to Ann's class, and Di joined the circus after him.
type Teacher = ann | cy | di
type Step = set_role(Teacher, Role) | disable(Teacher) | enable(Teacher)
type Steps = List<Step> where it.size <= 8

test "however roles change, the contact is the proposer or else a teacher who is still there" (
  steps: Steps,
) {
  set_time_limit(2m)
  play(() => {
    (scene, _) = proposed_by_cy()
    ann = scene.ann.open_tab(scene.screen())
    for step in steps {
      scene.rosa.send(match step {
        :set_role(who, role) => Server.people.set_role(id_of(scene.rosa, who.name), role)
        :disable(:ann) => continue  // That would close the pairing.
        :disable(who) => Server.people.set_disabled(id_of(scene.rosa, who.name), true)
        :enable(who) => Server.people.set_disabled(id_of(scene.rosa, who.name), false)
      })

      is_cy_there = scene.rosa.send(Server.people.list()).any(person => {
        person.name == "cy" and person.role is not :town_teacher and not person.is_disabled
      })

      contact = if is_cy_there { "cy, cy@example.com" } else { "Admin, admin@example.com" }
      expect becomes_true(5s, () => contacts_on(ann) == [contact])
    }
  })
}

test "a class's own teacher is never its contact, even as the only admin left" {
  play(() => {
    scene = proposed()
    scene.rosa.send(Server.people.set_role(id_of(scene.rosa, "ann"), :admin))
    scene.ann.send(Server.people.set_disabled(id_of(scene.ann, "admin"), true))
    ann = scene.ann.open_tab(scene.screen())
    expect ann.is_visible("Accept Pip & Owls") and contacts_on(ann).is_empty()
  })
}
