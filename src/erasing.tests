// A closing note can name a child, so it's only kept while its closure is listed.
import server/scenarios { stored_rows, wait }
import ./account { signed_in }
import ./cast { date, stop_form }
import ./closing
import ./main { play }
import ./pairings { agreed_on_short_tour }
import ./suggestions
import ./tour { change_stop }

with scenarios

const note = "Pip is in hospital"

fn notes_shown(name: Str) -> List<Text> {
  signed_in(name).send(Server.closing.recent()).map(closure => copy closure.note)
}

fn is_in_a_row() -> Bool { stored_rows().any(row => row.value.contains(note)) }

test "a note is erased though nobody signs in, and its pair still isn't suggested" {
  play(() => {
    scene = agreed_on_short_tour()
    scene.rosa.send(scene.closing(note))
    wait(24h * 30 + 14h + 58m)  // That's until just before the end of March 31.
    expect notes_shown("ann") == [note] and is_in_a_row()
    wait(24h + 2m)
    expect not is_in_a_row()

    rosa = signed_in("admin")
    change_stop(rosa, scene.stops.dunmore, stop => stop = stop_form("Dunmore", "05-10", "05-15"))
    change_stop(rosa, scene.stops.ashby, stop => stop.leaves = date("04-30"))
    [owls] = rosa.send(Server.suggestions.get()).openings else panic("the Owls have time")
    expect owls.candidates.map(pip => pip.standing) == [:closed_before]
  })
}
