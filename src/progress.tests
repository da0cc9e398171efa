// What the teachers are told about the first letter and its reply.
import test_tabs { css }
import server/scenarios { wait }
import ./classes { rewrite }
import ./letters { mail_a_letter }
import ./main { play }
import ./pairings { agreed }

with scenarios, test_tabs

test "a first letter that's mailed too late doesn't end the warning" {
  play(() => {
    scene = agreed()
    wait(24h * 21)
    mail_a_letter(scene.rosa, scene.owls, scene.pip)
    tab = each(copy scene.rosa, copy scene.ann).open_tab(each("/", scene.screen()))
    expect tab.texts(css(".next-step.danger")) == [
      "The class's reply should be mailed by Tue, Mar 23, but Pip's letter isn't due until Fri, Mar 26. They may meet before the reply comes.",
    ]
  })
}

test "the deadline is still shown while a new address waits for approval" {
  play(() => {
    scene = agreed()
    rewrite(scene.ann, scene.owls, :address)
    wait(24h * 15)
    tab = each(copy scene.rosa, copy scene.ann).open_tab(each("/", scene.screen()))
    expect tab.texts(css(".next-step.danger")) == [
      "Pip's first letter should have been mailed by Mon, Mar 15. They may meet before the reply comes.",
    ]
  })
}
