// A town teacher's acceptance is of one nickname and one town.
import server/scenarios { TestClient }
import ./main { play }
import ./pairings { agreed_on_short_tour }
import ./pupils { Profile, change_pupil }
import ./tour { change_stop }

with scenarios

// The nicknames of the pupils for whom this teacher has an envelope.
fn pen_pals(teacher: TestClient) -> List<Text> {
  listed = teacher.send(Server.pairings.list()).listed
  listed.filter(it => it.directions is not none).map(it => Text(it.pupil.pupil.nickname))
}

test "a class isn't told to write to a child, or for a town, that its teacher never accepted" {
  play(() => {
    scene = agreed_on_short_tour()
    if each(true, false) {
      change_pupil(scene.rosa, scene.pip, pupil => pupil = Profile { nickname: "Juno", age: 10 })
    } else {
      change_stop(scene.rosa, scene.stops.dunmore, stop => stop.town = "Zennor")
    }

    expect pen_pals(scene.ann) == [] and pen_pals(scene.rosa) == []
  })
}
