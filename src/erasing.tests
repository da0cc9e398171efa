// A closing note can name a child, so it's only kept while its closure is listed.
import server/scenarios { count_files_containing, kill, start, stored_rows, wait }
import ./account { signed_in }
import ./cast { agreed_on_short_tour }
import ./closing
import ./main { play }
import ./steps { change_post, change_stop, close_pair, closing_pair, date, stop_form }
import ./suggestions

with scenarios

const note = "Pip is in hospital"

fn notes_shown(name: Str) -> List<Text> {
  signed_in(name).send(Server.closing.recent()).map(closure => copy closure.note)
}

fn is_in_a_row() -> Bool { stored_rows().any(row => row.value.contains(note)) }

test "a note is erased though nobody signs in, and its pair still isn't suggested" {
  play(() => {
    scene = agreed_on_short_tour()
    close_pair(scene.rosa, scene.owls, scene.pip, note)
    wait(24h * 30 + 14h + 58m)  // That's until just before the end of March 31.
    expect notes_shown("ann") == [note] and is_in_a_row()
    wait(24h + 2m)
    expect not is_in_a_row()

    rosa = signed_in("admin")
    change_stop(rosa, scene.stops.dunmore, stop => stop = stop_form("Dunmore", "05-10", "05-15"))
    change_stop(rosa, scene.stops.ashby, stop => stop.leaves = date("04-30"))
    [owls] = rosa.send(Server.suggestions.get()).openings else panic("the Owls have time")
    expect owls.candidates.map(pip => pip.standing) == [:closed_before]
  })
}

// The first and the last to begin each day, and one that's off the hour.
table Zone   | id: Str              | minutes_ahead: Int {
  utc        | "UTC"                | 0
  kiritimati | "Pacific/Kiritimati" | 840
  pago_pago  | "Pacific/Pago_Pago"  | -660
  kathmandu  | "Asia/Kathmandu"     | 345
}

type HourOfDay = Int where 0 <= it <= 23

fn closure_rows() -> List<Text> { stored_rows("closures").map(row => "{row.key} {row.value}") }

test "a note lasts while it's listed, and a day later it's all that has gone, from every file" (
  zone: Zone,
  closed_after: HourOfDay,
  crash_after: HourOfDay?,
) {
  set_time_limit(2m)
  play(() => {
    scene = agreed_on_short_tour()
    change_post(scene.rosa, post => post.zone = zone.id)
    wait(1h * closed_after, jumps: 1)
    each(copy scene.rosa, copy scene.ann)
      .send(closing_pair(scene.rosa, scene.owls, scene.pip, note))
    saved = closure_rows()

    // The scene began at 09:00 UTC. This goes on to two minutes before the listing ends.
    minute_of_day = ((9 + closed_after) * 60 + zone.minutes_ahead).floor_mod(24 * 60)
    wait(24h * 29, jumps: 1)
    wait(48h - 1m * (minute_of_day + 2))
    expect notes_shown("ann") == [note] and count_files_containing(note) > 0
    wait(2m)
    expect notes_shown("ann") == []

    if crash_after is some(hours) {
      wait(1h * hours)
      kill()
      start([])
    }

    wait(24h - 1h * (crash_after else 0) - 1m)
    expect closure_rows() == saved.map(row => row.replace(note, ""))
    expect count_files_containing(note) == 0
  })
}
