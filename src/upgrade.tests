// This release on the data folder that two earlier ones left, in a scene like these:
// - On March 1, the first release agreed Pip with Ann's Owls in Dunmore, and recorded her letter.
//   It closed Dot's proposal with a note. Then the Owls were renamed "Jim, 9 Back Lane".
// - On March 2, the last release that didn't record acceptances agreed Mo with Ann's Wrens.
// The mail relay was down from Pip's acceptance on, so three notices are waiting.
import server/scenarios { checkpoint, start, wait }
import ./account { signed_in }
import ./main { play }
import ./pairings

with scenarios

const state_0: [u8] = embed "../test/old_data/state.0"
const state_1: [u8] = embed "../test/old_data/state.1"
const state_end: [u8] = embed "../test/old_data/state.end"

// The scene begins on March 3, with the server stopped.
fn play_on_old_data(scene: fn()) {
  files: [(Str, [u8])] = [
    ("data/state.0", state_0),
    ("data/state.1", state_1),
    ("data/state.end", state_end),
  ]
  play(autostart: false, files: files, () => {
    wait(50h)
    scene()
  })
}

test "a name that the circus never approved isn't put on an envelope, even once Ann has accepted" {
  play_on_old_data(() => {
    start([])
    (rosa, ann) = (signed_in("admin"), signed_in("ann"))
    pip = copy rosa.send(Server.pairings.list()).listed[0]
    (class_id, pupil_id) = (pip.class.offer.id, pip.pupil.id)
    ann.send(Server.pairings.approve(pairings.pair_of(rosa, class_id, pupil_id)))
    shown = rosa.send(Server.pairings.get(class_id, pupil_id)).pairing
    expect shown.directions?.to_school.name is none
  })
}

test "an upgrade mails nobody, and drops just the notice that doesn't say whose class it's about" {
  play_on_old_data(() => {
    since = checkpoint()
    start([])
    wait(2h)
    expect since.outgoing_calls("MAIL").map(mail => Text(mail.body.lines()[0]))
      == ["About Wrens", "About Wrens"]
  })
}
