// Whom a town teacher is told to contact at the circus.
import test_tabs { BrowserTab, css }
import server/scenarios
import ./main { play }
import ./notices { proposed_by_cy, send_away }

with scenarios, test_tabs

fn contacts_on(tab: BrowserTab) -> List<Text> { tab.texts(css("aside > ul:last-of-type li")) }

test "a teacher who has left the circus is no longer its contact" {
  play(() => {
    (scene, cy_id) = proposed_by_cy()
    expect contacts_on(scene.ann.open_tab(scene.screen())) == ["cy, cy@example.com"]
    send_away(scene, cy_id)
    ann = scene.ann.open_tab(scene.screen())
    expect contacts_on(ann) == ["Admin, admin@example.com"]
    ann.click("Decline Pip & Owls")
    expect ann.is_visible("A note for Admin (optional)")
    expect not ann.received_text().contains("cy@example.com")
  })
}
