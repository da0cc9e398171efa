// The order in which emails arrive when the mail relay has kept them waiting.
import tasks
import server/scenarios {
  Behavior, Checkpoint, PeerResponse, checkpoint, kill, set_peer, set_peer_behavior, start, wait,
}
import ./cast { Dunmore, Setting, in_dunmore, on_weekly_tour, proposed_by_cy, send_away }
import ./mail { after_all_mail, mail_since }
import ./main { play }
import ./steps {
  approve_pair, book, cancel_booking, change_pupil, confirm_offer, offering, propose_pair,
  removing_class, rewrite,
}

with scenarios

const booked_at_ten = "A meeting is booked. The booking: Wednesday, March 24, 2027, 10:00 to 11:00"
const booked_at_two = "A meeting is booked. The booking: Wednesday, March 24, 2027, 14:00 to 15:00"
const cancelled = "A meeting was cancelled. The booking: Wednesday, March 24, 2027, 10:00 to 11:00"

// Ann has offered March 24 from 10:00 to 11:00, and no email is waiting.
fn with_an_offer() -> (Setting, Checkpoint) {
  scene = on_weekly_tour()
  scene.ann.send(offering(scene.owls, "03-24"))
  (scene, after_all_mail())
}

test "a cancellation comes after its booking, once each, even across a restart" {
  play(() => {
    (scene, since) = with_an_offer()
    set_peer("smtp", each(PeerResponse.status(421), :down))
    confirm_offer(scene.rosa, scene.owls)
    wait(1m)
    cancel_booking(scene.rosa, scene.owls)
    wait(1m)
    if each(false, true) {
      kill()
      start([])
    }

    set_peer("smtp", :ok)
    wait(15m)
    expect mail_since(since).to("ann").summaries() == [booked_at_ten, cancelled]
  })
}

test "the last email about a meeting that was moved has its new time" {
  play(() => {
    (scene, since) = with_an_offer()
    set_peer("smtp", each(PeerResponse.status(421), :down))
    confirm_offer(scene.rosa, scene.owls)
    wait(1m)
    book(scene.rosa, scene.ann, scene.owls, "03-24", "14:00", "15:00")
    wait(1m)
    set_peer("smtp", :ok)
    wait(15m)
    expect mail_since(since).to("ann").summaries() == [booked_at_ten, booked_at_two]
  })
}

test "an email that the relay refuses for good doesn't hold back the next" {
  play(() => {
    (scene, since) = with_an_offer()
    set_peer("smtp", :status(550))
    confirm_offer(scene.rosa, scene.owls)
    wait(10s)
    set_peer("smtp", :ok)
    cancel_booking(scene.rosa, scene.owls)
    wait(10s)
    expect mail_since(since).to("ann").summaries() == [cancelled]
    wait(1h)
    expect mail_since(since).to("ann").summaries() == [cancelled]
  })
}

test "while the relay puts off only Ann's address, the circus's emails still go" {
  play(() => {
    (scene, since) = with_an_offer()
    set_peer_behavior("smtp", Behavior {
      response: :status(each(421, 450)),
      path: "ann@example.com",
    })

    confirm_offer(scene.rosa, scene.owls)
    wait(1m)
    cancel_booking(scene.ann, scene.owls)
    wait(10s)
    expect mail_since(since).by_reader() == ["admin: {cancelled}"]
  })
}

test "each email is given up three days after its own step, wherever it is in line" {
  play(() => {
    (scene, since) = with_an_offer()
    set_peer("smtp", each(PeerResponse.status(421), :down, :stall))
    confirm_offer(scene.rosa, scene.owls)
    cancel_booking(scene.rosa, scene.owls)
    wait(24h, jumps: 4)
    book(scene.rosa, scene.ann, scene.owls, "03-24", "14:00", "15:00")

    (hours, arriving) = each<(Int, List<Text>)>(
      (70, [booked_at_ten, cancelled, booked_at_two]),
      (73, [booked_at_two]),
      (97, []),
    )
    wait(1h * (hours - 25), jumps: 4)
    wait(1h, jumps: 30)
    recovery = checkpoint()
    set_peer("smtp", :ok)
    wait(30m)
    expect mail_since(recovery).to("ann").summaries() == arriving
  })
}

test "an email that's passed on goes behind those that were waiting by then" {
  play(() => {
    (scene, cy_id) = proposed_by_cy()
    since = checkpoint()
    set_peer("smtp", :status(421))
    approve_pair(scene.ann, scene.owls, scene.pip)
    scene.ann.send(offering(scene.owls, "04-06"))
    wait(10s)
    send_away(scene, cy_id)
    wait(6m)
    scene.rosa.send(offering(scene.owls, "04-07"))
    confirm_offer(scene.ann, scene.owls)
    set_peer("smtp", :ok)
    wait(15m)
    expect mail_since(since).to("di").summaries().map(mail => Text(mail.cut('.').0)) == [
      "A meeting is waiting for your answer",
      "A pairing has been approved",
      "A meeting is booked",
    ]
  })
}

test "two teachers who act at once each have their emails reach the circus in order" {
  play(() => {
    scene = in_dunmore()
    since = after_all_mail()
    acting = [
      (copy scene.ann, copy scene.owls, "04-13"),
      (copy scene.bo, copy scene.larks, "04-14"),
    ]
    simulate(only: [], () => {
      _ = tasks.map_index(2, i => {
        (teacher, class_id, on) = acting[i]
        for starts in ["08:00", "09:00", "10:00"] { teacher.send(offering(class_id, on, starts)) }
      })

      wait(10s)
      for day in ["April 13, 2027, ", "April 14, 2027, "] {
        expect mail_since(since)
            .to("admin")
            .summaries()
            .filter_map(mail => mail.cut_text(day).1.map(it => Text(it)))
          == ["8:00 to 11:00", "9:00 to 11:00", "10:00 to 11:00"]
      }
    })
  })
}

// ## Any steps, and any trouble with the relay

type Reader = admin | ann | bo
type Trouble = calm | busy | down | hangs_up | puts_off(Reader) | crash
type Pause = none_at_all | seconds | minutes
type Troubles = List<(Trouble, Pause)> where 1 <= it.size <= 6

const story_length = 14

// The story has news of pairings and of meetings for both sides, and two emails from one step.
fn take_step(scene: Dunmore, step: Int) {
  (rosa, ann, owls) = (scene.rosa, scene.ann, scene.owls)
  match step {
    0 => ann.send(offering(owls, "04-13"))
    1 => confirm_offer(rosa, owls)
    2 => rosa.send(offering(scene.larks, "04-14"))
    3 => change_pupil(rosa, scene.pip, pupil => pupil.nickname = "Pippa")
    4 => rewrite(ann, owls, :address)
    5 => cancel_booking(rosa, owls)
    6 => confirm_offer(scene.bo, scene.larks)
    7 => approve_pair(ann, owls, scene.pip)
    8 => approve_pair(rosa, owls, scene.pip)
    9 => rosa.send(offering(owls, "04-15"))
    10 => confirm_offer(ann, owls)
    11 => propose_pair(scene.rosa, scene.larks, scene.mo)
    12 => rosa.send(removing_class(rosa, scene.larks))
    else => ann.send(removing_class(ann, owls))
  }
}

fn make_trouble(trouble: Trouble) {
  set_peer("smtp", :ok, optional: true)
  match trouble {
    :calm => {}
    :busy => set_peer("smtp", :status(421), optional: true)
    :down => set_peer("smtp", :down, optional: true)
    :hangs_up => set_peer("smtp", :drop, optional: true)
    :puts_off(reader) => set_peer_behavior(
      "smtp",
      Behavior { response: :status(450), path: "{reader.name}@example.com" },
      optional: true,
    )
    :crash => {
      kill()
      start([])
    }
  }
}

// An email whose answer was lost is sent again, and a mailbox hides a copy that follows it.
fn bodies(since: Checkpoint, reader: Reader) -> List<Text> {
  var kept = List<Text>(), last_id = ""
  for email in mail_since(since).to(reader.name).emails {
    if email.message_id != last_id { kept.push(email.body) }
    last_id = email.message_id
  }

  kept
}

// What each reader gets, if the troubles take turns before the story's steps.
fn inboxes_after(troubles: [(Trouble, Pause)]) -> List<List<Text>> {
  var inboxes = List<List<Text>>()
  play(() => {
    scene = in_dunmore()
    since = after_all_mail()
    for step in 0..story_length {
      (trouble, pause) = troubles[step % troubles.size]
      make_trouble(trouble)
      take_step(scene, step)
      match pause {
        :none_at_all => {}
        :seconds => wait(7s)
        :minutes => wait(2m)
      }
    }

    make_trouble(:calm)
    wait(1h, jumps: 30)
    inboxes = Reader.all.map(reader => bodies(since, reader))
  })

  inboxes
}

test "whatever the relay does, everyone gets the emails of a calm day, in the same order" (
  troubles: Troubles,
) {
  set_time_limit(3m)
  calm = inboxes_after([(:calm, :seconds)])
  expect calm.map(inbox => inbox.size) == [8, 5, 6]
  expect inboxes_after(troubles) == calm
}
