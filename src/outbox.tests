// The order in which emails arrive when the mail relay has kept them waiting.
import server/scenarios {
  Behavior, Checkpoint, PeerResponse, checkpoint, kill, set_peer, set_peer_behavior, start, wait,
}
import ./main { play }
import ./meetings { cancel_booking, confirm_offer, offering }
import ./pairings { Setting }
import ./spare_days { on_weekly_tour }

with scenarios

const booked_at_ten = "A meeting is booked. The booking: Wednesday, March 24, 2027, 10:00 to 11:00"
const booked_at_two = "A meeting is booked. The booking: Wednesday, March 24, 2027, 14:00 to 15:00"
const cancelled = "A meeting was cancelled. The booking: Wednesday, March 24, 2027, 10:00 to 11:00"

// Each email's subject, with any day and times, in the order that they came.
fn inbox(since: Checkpoint, name: Str) -> List<Text> {
  since.outgoing_calls("MAIL {name}@example.com").map(mail => {
    times = mail.body.lines().filter(line => line.contains(", 2027, ")).map(line => ". {line}")
    "{mail.header("subject")}{times.join("")}"
  })
}

// Ann has offered March 24 from 10:00 to 11:00, and no email is waiting.
fn with_an_offer() -> (Setting, Checkpoint) {
  scene = on_weekly_tour()
  scene.ann.send(offering(scene.owls, "03-24"))
  wait(10s)
  (scene, checkpoint())
}

test "a cancellation comes after its booking, once each, even across a restart" {
  play(() => {
    (scene, since) = with_an_offer()
    set_peer("smtp", each(PeerResponse.status(421), :down))
    confirm_offer(scene.rosa, scene.owls)
    wait(1m)
    cancel_booking(scene.rosa, scene.owls)
    wait(1m)
    if each(false, true) {
      kill()
      start([])
    }

    set_peer("smtp", :ok)
    wait(15m)
    expect inbox(since, "ann") == [booked_at_ten, cancelled]
  })
}

test "the last email about a meeting that was moved has its new time" {
  play(() => {
    (scene, since) = with_an_offer()
    set_peer("smtp", each(PeerResponse.status(421), :down))
    confirm_offer(scene.rosa, scene.owls)
    wait(1m)
    scene.ann.send(offering(scene.owls, "03-24", "14:00", "15:00"))
    confirm_offer(scene.rosa, scene.owls)
    wait(1m)
    set_peer("smtp", :ok)
    wait(15m)
    expect inbox(since, "ann") == [booked_at_ten, booked_at_two]
  })
}

test "an email that the relay refuses for good doesn't hold back the next" {
  play(() => {
    (scene, since) = with_an_offer()
    set_peer("smtp", :status(550))
    confirm_offer(scene.rosa, scene.owls)
    wait(10s)
    set_peer("smtp", :ok)
    cancel_booking(scene.rosa, scene.owls)
    wait(10s)
    expect inbox(since, "ann") == [cancelled]
    wait(1h)
    expect inbox(since, "ann") == [cancelled]
  })
}

test "while the relay puts off only Ann's address, the circus's emails still go" {
  play(() => {
    (scene, since) = with_an_offer()
    set_peer_behavior("smtp", Behavior {
      response: :status(each(421, 450)),
      path: "ann@example.com",
    })

    confirm_offer(scene.rosa, scene.owls)
    wait(1m)
    cancel_booking(scene.ann, scene.owls)
    wait(10s)
    expect inbox(since, "admin") == [cancelled] and inbox(since, "ann").is_empty()
  })
}

test "each email is given up three days after its own step, wherever it is in line" {
  play(() => {
    (scene, since) = with_an_offer()
    set_peer("smtp", each(PeerResponse.status(421), :down, :stall))
    confirm_offer(scene.rosa, scene.owls)
    cancel_booking(scene.rosa, scene.owls)
    wait(24h, jumps: 4)
    scene.ann.send(offering(scene.owls, "03-24", "14:00", "15:00"))
    confirm_offer(scene.rosa, scene.owls)

    (hours, arriving) = each<(Int, List<Text>)>(
      (70, [booked_at_ten, cancelled, booked_at_two]),
      (73, [booked_at_two]),
      (97, []),
    )
    wait(1h * (hours - 25), jumps: 4)
    wait(1h, jumps: 30)
    recovery = checkpoint()
    set_peer("smtp", :ok)
    wait(30m)
    expect inbox(recovery, "ann") == arriving
  })
}
