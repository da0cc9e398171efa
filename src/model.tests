// The server against a plain model of NOTES.md. The proofs say that nothing forbidden is saved, as
// a server that refused everything would too. This also checks that all the rest is accepted.
import calls { ExportCall, Seen }
import server/scenarios { TestClient, checkpoint, kill, start, wait }
import ./account { joined }
import ./cast { day }
import ./classes { change_class, class_form, offer_class }
import ./envelopes { Envelope }
import ./letters
import ./main { play }
import ./pairings { Approvals, ListedPairing, agreed, pair_of }
import ./pupils { Profile, add_pupil, change_pupil }
import ./tour { change_stop }

with scenarios

// Ann teaches the Owls, who have two places, and Bo the Foxes, who have one.
type Teacher = rosa | ann | bo

table Class | teacher: Teacher | places: Int {
  owls      | :ann             | 2
  foxes     | :bo              | 1
}

type Pupil = pip | dot

data Pair { class: Class, pupil: Pupil }

type Action = propose | approve | close | mail | tick | undo

// A second edit of the same kind puts back what the first changed.
type Retyping = nickname(Pupil) | age(Pupil) | town

type Step = act(Teacher, Action, Pair) | rename(Class) | retype(Retyping) | five_days | crash
type Steps = List<Step> where it.size <= 20
type Retypings = List<Retyping> where it.size <= 4

// ## The model

data Letter { mailed: Int, is_from_town: Bool, is_received: Bool }

data Pairing {
  pair: Pair,
  approved_name: Text,
  accepted: (Text, Text)? = none,  // a nickname and a town
  letters: List<Letter> = [],
}

data Model {
  pairings: List<Pairing>,
  names: List<Text>,
  today: Int,
  lapsed_today: List<Class> = [],
  pupils: List<Profile> = [
    Profile { nickname: "Pip", age: 9 },
    Profile { nickname: "Dot", age: 9 },
  ],
  town: Text = "Dunmore",  // Both classes are there.
}

fn toggled(name: Str) -> Text {
  if name.strip_suffix(" II") is some(earlier) { Text(earlier) } else { "{name} II" }
}

// Returns the classes that lose an acceptance by it.
fn Model.retype(edit self, what: Retyping) -> List<Class> {
  standing = @pairings.filter(it => @is_accepted(it))
  match what {
    :nickname(pupil) => @pupils[Int(pupil)].nickname = toggled(@pupils[Int(pupil)].nickname)
    :age(pupil) => @pupils[Int(pupil)].age = if @pupils[Int(pupil)].age == 9 { 15 } else { 9 }
    :town => @town = toggled(@town)
  }

  Class.all.filter(class => standing.any(it => it.pair.class == class and not @is_accepted(it)))
}

fn Model.on_offer(self, pair: Pair) -> (Text, Text) { (@pupils[Int(pair.pupil)].nickname, @town) }

fn Model.is_accepted(self, pairing: Pairing) -> Bool { pairing.accepted == @on_offer(pairing.pair) }

// Returns whether the class may take this name, and renames it if so.
fn Model.rename(edit self, class: Class, name: Str) -> Bool {
  if @pairings.any(it => it.pair.class == class and it.approved_name == @names[Int(class)]) {
    if @lapsed_today.count(it => it == class) == 5 { return false }
    @lapsed_today.push(class)
  }

  @names[Int(class)] = name
  true
}

// Returns whether the action is allowed, and takes it if so. Letters are ticked off and undone
// oldest first.
fn Model.act(edit self, who: Teacher, action: Action, pair: Pair) -> Bool {
  (name, is_in_time) = (copy @names[Int(pair.class)], @today <= day("03-15"))
  (on_offer, is_of_age) = (@on_offer(pair), @pupils[Int(pair.pupil)].age == 9)
  is_town = who == pair.class.teacher
  if who != :rosa and not is_town { return false }
  at = @pairings.find_where(it => it.pair == pair) else {
    is_full = @pairings.count(it => it.pair.class == pair.class) == pair.class.places
    if action != :propose or is_town or is_full or not (is_in_time and is_of_age) { return false }
    @pairings.push(Pairing { pair, approved_name: name })
    return true
  }

  if action is :close {
    _ = @pairings.remove(at)
    return true
  }

  (today, oldest) = (@today, copy @pairings[at].letters.first())
  edit pairing = @pairings[at]
  match action {
    :approve if not is_town => pairing.approved_name = name
    :approve if pairing.accepted == on_offer => {}
    :approve if is_of_age and (is_in_time or pairing.accepted is not none) =>
      pairing.accepted = on_offer
    :mail if pairing.accepted == on_offer and pairing.approved_name == name => {
      if pairing.letters.any(it => it.mailed == today and it.is_from_town == is_town) {
        return false
      }

      pairing.letters.push(Letter { mailed: today, is_from_town: is_town, is_received: false })
      pairing.letters.sort_by(it => (it.mailed, it.is_from_town))
    }
    :tick if oldest?.is_from_town == (not is_town) => pairing.letters[0].is_received = true
    :undo if oldest?.is_from_town == is_town and oldest?.is_received == false =>
      _ = pairing.letters.remove(0)
    else => return false
  }

  true
}

// The stops are those of cast.tests, and the test goes no further than March 26.
fn Model.envelope(self, who: Teacher, pair: Pair) -> Envelope {
  if who is :rosa {
    return Envelope {
      name: @names[Int(pair.class)],
      care_of: "Hill School",
      address: "1 Hill Road",
    }
  }

  town = if @today < day("03-10") {
    "Bramley"
  } else if @today < day("03-24") {
    "Corfe"
  } else {
    "Dunmore"
  }

  Envelope {
    name: @pupils[Int(pair.pupil)].nickname,
    care_of: "The Circus",
    address: "Post Office\n{town}",
  }
}

// ## The server

data Cast {
  teachers: List<TestClient>,
  class_ids: List<Text>,
  pupil_ids: List<Text>,
  stop_id: Text,
}

fn Cast.listed(self, who: Teacher) -> List<ListedPairing> {
  @teachers[Int(who)].send(Server.pairings.list()).listed
}

fn Cast.is_of(self, listed: ListedPairing, pair: Pair) -> Bool {
  listed.id == "{@class_ids[Int(pair.class)]}/{@pupil_ids[Int(pair.pupil)]}"
}

// Whoever sends it knows every id, and has an up-to-date screen.
fn Cast.call(self, action: Action, pair: Pair, envelope: Envelope) -> ExportCall<()> {
  (class_id, pupil_id) = (@class_ids[Int(pair.class)], @pupil_ids[Int(pair.pupil)])
  saved = @listed(:rosa).first_where(it => @is_of(it, pair))
  approvals = saved?.approvals else Approvals { circus: true, town: :given }
  letter_id = saved?.letters.first()?.id else ""
  match action {
    :propose => Server.pairings.propose(pair_of(@teachers[0], class_id, pupil_id))
    :approve => Server.pairings.approve(pair_of(@teachers[0], class_id, pupil_id))
    :close => Server.pairings.close(class_id, pupil_id, Seen.of(approvals), "")
    :mail => Server.letters.mark_mailed(class_id, pupil_id, Seen.of(envelope))
    :tick => Server.letters.set_received(class_id, pupil_id, letter_id, true)
    :undo => Server.letters.take_back(class_id, pupil_id, letter_id)
  }
}

fn expect_same_lists(cast: Cast, model: Model, who: Teacher) {
  (listed, theirs) =
    (cast.listed(who), model.pairings.filter(it => who is :rosa or it.pair.class.teacher == who))
  expect listed.size == theirs.size
  for pairing in theirs {
    shown = listed.first_where(it => cast.is_of(it, pairing.pair)) else panic("it isn't listed")
    is_approved = pairing.approved_name == model.names[Int(pairing.pair.class)]
    expect (shown.directions is not none) == (is_approved and model.is_accepted(pairing))
    expect shown.approvals.circus == is_approved
    expect (shown.approvals.town is :given) == model.is_accepted(pairing)
    expect (shown.approvals.town is :awaited) == (pairing.accepted is none)
    expect shown.accepted.map(terms => (Text(terms.nickname), Text(terms.town))) == pairing.accepted
    expect pairing.letters == shown.letters.map(it => {
      Letter { mailed: it.mailed, is_from_town: it.sender is :town, is_received: it.is_received }
    })
  }
}

// Each class that loses an acceptance is sent one email, and nobody else is asked to accept again.
fn retype(cast: Cast, edit model: Model, what: Retyping) {
  (rosa, lapsing, since) = (cast.teachers[0], model.retype(what), checkpoint())
  match what {
    :nickname(pupil) | :age(pupil) =>
      change_pupil(rosa, cast.pupil_ids[Int(pupil)], it => it = copy model.pupils[Int(pupil)])
    :town => change_stop(rosa, cast.stop_id, stop => stop.town = model.town)
  }

  wait(10s)
  asking = since.outgoing_calls("MAIL").filter(mail => mail.contains("accept again"))
  expect asking.size == lapsing.size
  for class in lapsing {
    expect since.outgoing_calls("MAIL {class.teacher.name}@example.com").any(it => asking.has(it))
  }
}

fn follow(steps: [Step]) {
  (scene, bo) = (agreed(), joined("bo"))
  cast = Cast {
    class_ids: [scene.owls, offer_class(bo, scene.stops.dunmore, class_form("Foxes", places: 1))],
    pupil_ids: [scene.pip, add_pupil(scene.rosa, "Dot", 9)],
    stop_id: scene.stops.dunmore,
    teachers: [scene.rosa, scene.ann, bo],
  }

  first = Pairing {
    pair: Pair { class: :owls, pupil: :pip },
    approved_name: "Owls",
    accepted: ("Pip", "Dunmore"),
  }

  var model = Model { pairings: [first], names: ["Owls", "Foxes"], today: day("03-01") }
  for step in steps {
    match step {
      :act(who, action, pair) => {
        status = cast.teachers[Int(who)].post_call(
          cast.call(action, pair, model.envelope(who, pair))
        ).status()
        expect if model.act(who, action, pair) { status == 200 } else { 400 <= status < 500 }
      }
      :rename(class) => {
        name = toggled(model.names[Int(class)])
        (teacher, id) = (cast.teachers[Int(class.teacher)], cast.class_ids[Int(class)])
        if model.rename(class, name) {
          change_class(teacher, id, form => form.name = name)
        } else {
          expect change_class(teacher, id, form => form.name = name) fails e and e.kind is :invalid
        }
      }
      :retype(what) => retype(cast, edit model, what)
      :five_days => if model.today < day("03-26") {
        wait(24h * 5, jumps: 1)
        model.today += 5
        model.lapsed_today.clear()
      }
      :crash => {
        kill()
        start([])
      }
    }

    for who in Teacher.all { expect_same_lists(cast, model, who) }
  }
}

test "the server agrees with the model" (steps: Steps) {
  set_time_limit(2m)
  play(() => follow(steps))
}

// Drawn steps seldom get far, so these go in an order that reaches every stage.
test "the server agrees with the model as each teacher tries each action" {
  set_time_limit(2m)
  var steps = List<Step>()
  class = each(Class.owls, Class.foxes)
  teachers = each([Teacher.rosa, :ann, :bo], [Teacher.bo, :ann, :rosa])
  for between in [Step.crash, :rename(class), :five_days, :five_days, :five_days] {
    for action in [Action.propose, :mail, :approve, :mail, :undo, :mail, :tick, :undo] {
      for who in teachers { steps.push(:act(who, action, Pair { class, pupil: :dot })) }
    }

    steps.push(between)
  }

  for action in [Action.close, :propose] {
    for who in teachers { steps.push(:act(who, action, Pair { class, pupil: :dot })) }
  }

  play(() => follow(steps))
}

test "the server agrees with the model as a class is renamed past its daily limit" {
  renames = List.filled(12, Step.rename(:owls))
  play(() => follow(renames + [Step.five_days] + renames))
}

test "the server agrees with the model as an accepted pairing is retyped" (edits: Retypings) {
  set_time_limit(2m)
  var steps = List.filled(each(0, 3), Step.five_days)  // That's before the deadline, or after it.
  for what in edits {
    steps.push(:retype(what))
    for action in [Action.mail, :approve, :mail] {
      for who in Teacher.all {
        steps.push(:act(who, action, Pair { class: :owls, pupil: :pip }))
      }
    }
  }

  play(() => follow(steps))
}
