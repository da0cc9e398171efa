// The server against a plain model of NOTES.md. The proofs say that nothing forbidden is saved, as
// a server that refused everything would too. This also checks that all the rest is accepted.
import calls { ExportCall, Seen }
import server/scenarios { Checkpoint, TestClient, checkpoint, kill, start, wait }
import ../share/slots { Slot }
import ./account { joined }
import ./cast { agreed }
import ./envelopes { Envelope }
import ./letters
import ./mail { mail_since }
import ./main { play }
import ./meetings { ListedOffer }
import ./pairings { Approvals, ListedPairing }
import ./post { SpareDays }
import ./pupils { Profile }
import ./state { Plan }
import ./steps {
  add_pupil, change_class, change_pupil, change_stop, class_form, date, day, named_for, offer_class,
  offering, pair_of, proposing, set_spare_days,
}

with scenarios

// Ann teaches the Owls, who have two places, and Bo the Foxes, who have one.
type Teacher = rosa | ann | bo

table Class | teacher: Teacher | places: Int {
  owls      | :ann             | 2
  foxes     | :bo              | 1
}

type Pupil = pip | dot

data Pair { class: Class, pupil: Pupil }

type Action = propose | approve | close | mail | tick | undo

// A second edit of the same kind puts back what the first changed.
type Retyping = nickname(Pupil) | age(Pupil) | town

// The second is a minute too near the first, and the third is just far enough. The circus leaves
// Dunmore on April 11, or on April 5 while its stay is cut short.
table When   | on: Str | starts: Int | ends: Int {
  first      | "04-05" | 600         | 660
  too_near   | "04-05" | 689         | 750
  far_enough | "04-05" | 690         | 750
  late       | "04-06" | 600         | 660
}

type Arranging = offer(When) | confirm | drop | cancel

type Step =
  | act(Teacher, Action, Pair)
  | arrange(Teacher, Arranging, Class)
  | rename(Class)
  | retype(Retyping)
  | redate
  | spare(SpareDays)
  | five_days
  | crash

type Steps = List<Step> where it.size <= 20
type Retypings = List<Retyping> where it.size <= 4

// ## The model

data Letter { mailed: Int, is_from_town: Bool, is_received: Bool }

data Pairing {
  pair: Pair,
  approved_name: Text,
  accepted: (Text, Text)? = none,  // a nickname and a town
  letters: List<Letter> = [],
}

data Meeting {
  booked: When? = none,
  offer: (When, Bool)? = none,  // and whether it's the town's
  offers_today: Int = 0,
}

data Model {
  pairings: List<Pairing>,
  names: List<Text>,
  today: Int,
  lapsed_today: List<Class> = [],
  pupils: List<Profile> = [
    Profile { nickname: "Pip", age: 9 },
    Profile { nickname: "Dot", age: 9 },
  ],
  town: Text = "Dunmore",  // Both classes are there.
  is_cut_short: Bool = false,
  spare_days: SpareDays = 0,
  meetings: List<Meeting> = [Meeting {}, Meeting {}],
}

fn toggled(name: Str) -> Text {
  if name.strip_suffix(" II") is some(earlier) { Text(earlier) } else { "{name} II" }
}

// Returns the classes that lose an acceptance by it.
fn Model.retype(edit self, what: Retyping) -> List<Class> {
  standing = @pairings.filter(it => @is_accepted(it))
  match what {
    :nickname(pupil) => @pupils[Int(pupil)].nickname = toggled(@pupils[Int(pupil)].nickname)
    :age(pupil) => @pupils[Int(pupil)].age = if @pupils[Int(pupil)].age == 9 { 15 } else { 9 }
    :town => @town = toggled(@town)
  }

  Class.all.filter(class => standing.any(it => it.pair.class == class and not @is_accepted(it)))
}

fn Model.on_offer(self, pair: Pair) -> (Text, Text) { (@pupils[Int(pair.pupil)].nickname, @town) }

fn Model.is_accepted(self, pairing: Pairing) -> Bool { pairing.accepted == @on_offer(pairing.pair) }

// Returns whether the class may take this name, and renames it if so.
fn Model.rename(edit self, class: Class, name: Str) -> Bool {
  if @pairings.any(it => it.pair.class == class and it.approved_name == @names[Int(class)]) {
    if @lapsed_today.count(it => it == class) == 5 { return false }
    @lapsed_today.push(class)
  }

  @names[Int(class)] = name
  true
}

// These were worked out by hand, for a reply that's due in Corfe with its days to spare.
table first_letter_by(spare_days: SpareDays) -> Str {
  0..=1 => "03-15"
  2     => "03-14"
  3..=5 => "03-13"
  6     => "03-12"
  else  => "03-11"
}

// Returns whether the action is allowed, and takes it if so. Letters are ticked off and undone
// oldest first.
fn Model.act(edit self, who: Teacher, action: Action, pair: Pair) -> Bool {
  (name, is_in_time) = (copy @names[Int(pair.class)], @today <= day(first_letter_by(@spare_days)))
  (on_offer, is_of_age) = (@on_offer(pair), @pupils[Int(pair.pupil)].age == 9)
  is_town = who == pair.class.teacher
  if who != :rosa and not is_town { return false }
  at = @pairings.find_where(it => it.pair == pair) else {
    is_full = @pairings.count(it => it.pair.class == pair.class) == pair.class.places
    if action != :propose or is_town or is_full or not (is_in_time and is_of_age) { return false }
    @pairings.push(Pairing { pair, approved_name: name })
    return true
  }

  if action is :close {
    _ = @pairings.remove(at)
    return true
  }

  (today, oldest) = (@today, copy @pairings[at].letters.first())
  edit pairing = @pairings[at]
  match action {
    :approve if not is_town => pairing.approved_name = name
    :approve if pairing.accepted == on_offer => {}
    :approve if is_of_age and (is_in_time or pairing.accepted is not none) =>
      pairing.accepted = on_offer
    :mail if pairing.accepted == on_offer and pairing.approved_name == name => {
      if pairing.letters.any(it => it.mailed == today and it.is_from_town == is_town) {
        return false
      }

      pairing.letters.push(Letter { mailed: today, is_from_town: is_town, is_received: false })
      pairing.letters.sort_by(it => (it.mailed, it.is_from_town))
    }
    :tick if oldest?.is_from_town == (not is_town) => pairing.letters[0].is_received = true
    :undo if oldest?.is_from_town == is_town and oldest?.is_received == false =>
      _ = pairing.letters.remove(0)
    else => return false
  }

  true
}

fn Model.coming(self, class: Class) -> List<Text> {
  @pairings
    .filter(
      it => it.pair.class == class and @is_accepted(it) and it.approved_name == @names[Int(class)]
    )
    .map(it => Text(@pupils[Int(it.pair.pupil)].nickname))
    .sorted()
}

fn Model.is_in_town(self, when: When) -> Bool { not (@is_cut_short and when is :late) }

// It tries each minute of the meeting against each minute of the other class's.
fn Model.may_meet(self, class: Class, when: When) -> Bool {
  if @coming(class).is_empty() or not @is_in_town(when) { return false }
  other = @meetings[1 - Int(class)].booked else return true
  other.on != when.on or every mine in when.starts..=when.ends {
    every theirs in other.starts..=other.ends { (mine - theirs).abs() >= 30 }
  }
}

// Returns whether it's allowed, and does it if so.
fn Model.arrange(edit self, who: Teacher, what: Arranging, class: Class) -> Bool {
  (is_town, was) = (who == class.teacher, copy @meetings[Int(class)])
  if who != :rosa and not is_town { return false }
  @meetings[Int(class)] = match (what, was.offer) {
    (:offer(when), _)
      if @may_meet(class, when) and not (is_town and was.offers_today == 5) => Meeting {
        ..was,
        offer: (when, is_town),
        offers_today: was.offers_today + if is_town { 1 } else { 0 },
      }
    (:confirm, some((when, is_towns)))
      if is_towns != is_town and @may_meet(class, when) => Meeting {
        ..was,
        booked: when,
        offer: none,
      }
    (:drop, some(_)) => Meeting { ..was, offer: none }
    (:cancel, _) if was.booked is not none => Meeting { ..was, booked: none }
    else => return false
  }

  true
}

// This follows every step. Returns the classes that lose a booking, an offer or both.
fn Model.call_off(edit self) -> List<Class> {
  was = copy @meetings
  for class in Class.all {
    has_pen_pal = @pairings.any(it => it.pair.class == class and it.accepted is not none)
    if was[Int(class)].booked is some(when) and not (has_pen_pal and @is_in_town(when)) {
      @meetings[Int(class)].booked = none
    }

    if was[Int(class)].offer is some((when, _)) and not (has_pen_pal and @is_in_town(when)) {
      @meetings[Int(class)].offer = none
    }
  }

  Class.all.filter(class => was[Int(class)] != @meetings[Int(class)])
}

// The stops are those of cast.tests, and the test goes no further than March 26. Gives the town for
// a class's letter, and its days to spare there.
fn Model.mail_stop(self) -> (Text, Int) {
  stops: [(Text, Int)] = [
    ("Bramley", day("03-14")),
    ("Corfe", day("03-28")),
    ("Dunmore", day(if @is_cut_short { "04-05" } else { "04-11" })),
  ]

  usual = if @today < day("03-10") { 0 } else if @today < day("03-24") { 1 } else { 2 }
  ahead = stops[usual..].map(((town, leaves)) => (copy town, leaves - (@today + 4)))
  is_sent_on = ahead[0].1 < @spare_days and ahead.get(1) is some((_, days)) and days > ahead[0].1
  ahead[if is_sent_on { 1 } else { 0 }]
}

fn Model.envelope(self, who: Teacher, pair: Pair) -> Envelope {
  if who is :rosa {
    return Envelope {
      name: @names[Int(pair.class)],
      care_of: "Hill School",
      address: "1 Hill Road",
    }
  }

  Envelope {
    name: @pupils[Int(pair.pupil)].nickname,
    care_of: "The Circus",
    address: "Post Office\n{@mail_stop().0}",
  }
}

// ## The server

data Cast {
  teachers: List<TestClient>,
  class_ids: List<Text>,
  pupil_ids: List<Text>,
  stop_id: Text,
}

fn Cast.listed(self, who: Teacher) -> List<ListedPairing> {
  @teachers[Int(who)].send(Server.pairings.list()).listed
}

fn Cast.is_of(self, listed: ListedPairing, pair: Pair) -> Bool {
  listed.id == "{@class_ids[Int(pair.class)]}/{@pupil_ids[Int(pair.pupil)]}"
}

// Whoever sends it knows every id, and has an up-to-date screen.
fn Cast.call(self, action: Action, pair: Pair, envelope: Envelope) -> ExportCall<()> {
  (class_id, pupil_id) = (@class_ids[Int(pair.class)], @pupil_ids[Int(pair.pupil)])
  saved = @listed(:rosa).first_where(it => @is_of(it, pair))
  approvals = saved?.approvals else Approvals { circus: true, town: :given }
  letter_id = saved?.letters.first()?.id else ""
  match action {
    :propose => proposing(@teachers[0], class_id, pupil_id)
    :approve => Server.pairings.approve(pair_of(@teachers[0], class_id, pupil_id))
    :close => {
      named = named_for(@teachers[0], :pairing(class_id, pupil_id))
      Server.pairings.close(class_id, pupil_id, Seen.of(approvals), "", named: named)
    }
    :mail => Server.letters.mark_mailed(class_id, pupil_id, Seen.of(envelope))
    :tick => Server.letters.set_received(class_id, pupil_id, letter_id, true)
    :undo => Server.letters.take_back(class_id, pupil_id, letter_id)
  }
}

fn When.plan(self) -> Plan {
  Plan { slot: Slot { day: day(@on), starts: @starts, ends: @ends }, place: "School hall" }
}

fn listed_offer(meeting: Meeting) -> ListedOffer? {
  (when, is_towns) = try meeting.offer
  ListedOffer { plan: when.plan(), by: if is_towns { :town } else { :circus } }
}

fn on_the_clock(minute: Int) -> Text { "{(minute / 60).zero_pad(2)}:{(minute % 60).zero_pad(2)}" }

// If there's nothing to answer, it answers something that's made up.
fn Cast.arranging(self, what: Arranging, class: Class, meeting: Meeting) -> ExportCall<()> {
  id = @class_ids[Int(class)]
  offer = listed_offer(meeting) else ListedOffer { plan: When.first.plan(), by: :circus }
  match what {
    :offer(when) => offering(id, when.on, on_the_clock(when.starts), on_the_clock(when.ends))
    :confirm => Server.meetings.confirm(id, Seen.of(offer))
    :drop => Server.meetings.drop_offer(id, Seen.of(offer))
    :cancel => Server.meetings.cancel(id, Seen.of((meeting.booked else :first).plan()))
  }
}

fn expect_same_meeting(cast: Cast, model: Model, class: Class) {
  (meeting, coming) = (model.meetings[Int(class)], model.coming(class))
  shown = cast.teachers[Int(class.teacher)].send(Server.meetings.get(cast.class_ids[Int(class)]))
  expect shown.meeting.booked == meeting.booked.map(when => when.plan())
  expect shown.meeting.offer == listed_offer(meeting)
  expect shown.meeting.pupils.map(it => Text(it.pupil.nickname)).sorted() == coming
  expect (shown.taken is none) == coming.is_empty()
  if shown.taken is some(taken) {
    expect taken == [model.meetings[1 - Int(class)]].filter_map(it => it.booked?.plan().slot)
  }
}

// `told` has a teacher for each email that should have a meeting's times.
fn expect_meeting_mail(since: Checkpoint, told: [Teacher]) {
  wait(10s)
  for who in Teacher.all {
    mail = mail_since(since).to(if who is :rosa { "admin" } else { who.name })
    expect mail.emails.count(it => it.body.contains(", 2027, ")) == told.count(it => it == who)
  }
}

fn facing(who: Teacher, class: Class) -> Teacher {
  if who is :rosa { class.teacher } else { :rosa }
}

fn expect_same_lists(cast: Cast, model: Model, who: Teacher) {
  (listed, theirs) =
    (cast.listed(who), model.pairings.filter(it => who is :rosa or it.pair.class.teacher == who))
  expect listed.size == theirs.size
  for pairing in theirs {
    shown = listed.first_where(it => cast.is_of(it, pairing.pair)) else panic("it isn't listed")
    is_approved = pairing.approved_name == model.names[Int(pairing.pair.class)]
    expect (shown.directions is not none) == (is_approved and model.is_accepted(pairing))
    if shown.directions is some(directions) {
      :send(to) = directions.to_circus else panic("every stop takes mail")
      days = model.mail_stop().1
      expect to.envelope == model.envelope(:ann, pairing.pair)
      expect to.too_few_days == if days < model.spare_days { some(days) } else { none }
    }

    expect shown.class.deadlines?.mail_letter == day(first_letter_by(model.spare_days))
    expect shown.approvals.circus == is_approved
    expect (shown.approvals.town is :given) == model.is_accepted(pairing)
    expect (shown.approvals.town is :awaited) == (pairing.accepted is none)
    expect shown.accepted.map(terms => (Text(terms.nickname), Text(terms.town))) == pairing.accepted
    expect pairing.letters == shown.letters.map(it => {
      Letter { mailed: it.mailed, is_from_town: it.sender is :town, is_received: it.is_received }
    })
  }
}

// Each class that loses an acceptance is sent one email, and nobody else is asked to accept again.
fn retype(cast: Cast, edit model: Model, what: Retyping) {
  (rosa, lapsing, since) = (cast.teachers[0], model.retype(what), checkpoint())
  match what {
    :nickname(pupil) | :age(pupil) =>
      change_pupil(rosa, cast.pupil_ids[Int(pupil)], it => it = copy model.pupils[Int(pupil)])
    :town => change_stop(rosa, cast.stop_id, stop => stop.town = model.town)
  }

  wait(10s)
  asked = mail_since(since).emails.filter(it => it.body.contains("accept again"))
  expect asked.map(it => copy it.to) == lapsing.map(class => Text(class.teacher.name))
}

fn follow(steps: [Step]) {
  (scene, bo) = (agreed(), joined("bo"))
  cast = Cast {
    class_ids: [scene.owls, offer_class(bo, scene.stops.dunmore, class_form("Foxes", places: 1))],
    pupil_ids: [scene.pip, add_pupil(scene.rosa, "Dot", 9)],
    stop_id: scene.stops.dunmore,
    teachers: [scene.rosa, scene.ann, bo],
  }

  first = Pairing {
    pair: Pair { class: :owls, pupil: :pip },
    approved_name: "Owls",
    accepted: ("Pip", "Dunmore"),
  }

  var model = Model { pairings: [first], names: ["Owls", "Foxes"], today: day("03-01") }
  for step in steps {
    since = checkpoint()
    var told = List<Teacher>()
    match step {
      :act(who, action, pair) => {
        status = cast.teachers[Int(who)].post_call(
          cast.call(action, pair, model.envelope(who, pair))
        ).status()
        expect if model.act(who, action, pair) { status == 200 } else { 400 <= status < 500 }
      }
      :arrange(who, what, class) => {
        call = cast.arranging(what, class, model.meetings[Int(class)])
        status = cast.teachers[Int(who)].post_call(call).status()
        expect if model.arrange(who, what, class) { status == 200 } else { 400 <= status < 500 }
        if status == 200 { told.push(facing(who, class)) }
      }
      :redate => {
        model.is_cut_short = not model.is_cut_short
        leaves = date(if model.is_cut_short { "04-05" } else { "04-11" })
        change_stop(cast.teachers[0], cast.stop_id, stop => stop.leaves = leaves)
      }
      :spare(days) => {
        model.spare_days = days
        set_spare_days(cast.teachers[0], days)
      }
      :rename(class) => {
        name = toggled(model.names[Int(class)])
        (teacher, id) = (cast.teachers[Int(class.teacher)], cast.class_ids[Int(class)])
        if model.rename(class, name) {
          change_class(teacher, id, form => form.name = name)
        } else {
          expect change_class(teacher, id, form => form.name = name) fails e and e.kind is :invalid
        }
      }
      :retype(what) => retype(cast, edit model, what)
      :five_days => if model.today < day("03-26") {
        wait(24h * 5, jumps: 1)
        model.today += 5
        model.lapsed_today.clear()
        for edit meeting in model.meetings { meeting.offers_today = 0 }
      }
      :crash => {
        kill()
        start([])
      }
    }

    actor = if step is :act(who, _, _) { who } else { Teacher.rosa }
    expect_meeting_mail(since, told + model.call_off().map(class => facing(actor, class)))
    for class in Class.all { expect_same_meeting(cast, model, class) }
    for who in Teacher.all { expect_same_lists(cast, model, who) }
  }
}

test "the server agrees with the model" (steps: Steps) {
  set_time_limit(2m)
  play(() => follow(steps))
}

// Drawn steps seldom get far, so these go in an order that reaches every stage.
test "the server agrees with the model as each teacher tries each action" {
  set_time_limit(2m)
  var steps = List<Step>()
  class = each(Class.owls, Class.foxes)
  teachers = each([Teacher.rosa, :ann, :bo], [Teacher.bo, :ann, :rosa])
  for between in [Step.crash, :rename(class), :five_days, :five_days, :five_days] {
    for action in [Action.propose, :mail, :approve, :mail, :undo, :mail, :tick, :undo] {
      for who in teachers { steps.push(:act(who, action, Pair { class, pupil: :dot })) }
    }

    steps.push(between)
  }

  for action in [Action.close, :propose] {
    for who in teachers { steps.push(:act(who, action, Pair { class, pupil: :dot })) }
  }

  play(() => follow(steps))
}

test "the server agrees with the model as a class is renamed past its daily limit" {
  renames = List.filled(12, Step.rename(:owls))
  play(() => follow(renames + [Step.five_days] + renames))
}

test "the server agrees with the model as an accepted pairing is retyped" (edits: Retypings) {
  set_time_limit(2m)
  var steps = List.filled(each(0, 3), Step.five_days)  // That's before the deadline, or after it.
  for what in edits {
    steps.push(:retype(what))
    for action in [Action.mail, :approve, :mail] {
      for who in Teacher.all {
        steps.push(:act(who, action, Pair { class: :owls, pupil: :pip }))
      }
    }
  }

  play(() => follow(steps))
}

test "the server agrees with the model as the days to spare change under a class's letters" {
  set_time_limit(2m)
  (days, pip) = (each(0..=7), Pair { class: :owls, pupil: :pip })
  var steps: List<Step> = [:redate]
  for _ in 0..6 {
    steps.extend([Step.spare(days), :act(:ann, :mail, pip), :spare(7 - days), :five_days])
  }

  play(() => follow(steps))
}

type Upsets = List<Step> where it.size <= 6

// Both classes have a pen pal and a booking. After each drawn step, each side tries to rebook.
test "the server agrees with the model as meetings are arranged" (upsets: Upsets, when: When) {
  set_time_limit(2m)
  pair = Pair { class: :foxes, pupil: :dot }
  var steps: List<Step> = [:act(:rosa, :propose, pair), :act(:bo, :approve, pair)]
  for (class, at) in [(Class.owls, When.first), (Class.foxes, When.late)] {
    steps.extend([Step.arrange(:rosa, :offer(at), class), :arrange(class.teacher, :confirm, class)])
  }

  for upset in upsets {
    steps.push(upset)
    for class in Class.all { steps.push(:arrange(:rosa, :confirm, class)) }
    for class in Class.all { steps.push(:arrange(class.teacher, :offer(when), class)) }
  }

  play(() => follow(steps))
}

test "the server agrees with the model as each teacher tries each step of a meeting" {
  set_time_limit(2m)
  (dot, pip) = (Pair { class: :foxes, pupil: :dot }, Pair { class: :owls, pupil: :pip })
  var steps: List<Step> = [:act(:rosa, :propose, dot), :act(:bo, :approve, dot)]
  upset = each(
    Step.redate,
    :rename(:owls),
    :retype(:town),
    :act(:ann, :close, pip),
    :act(:rosa, :close, dot),
  )
  for between in [upset, :five_days] {
    for when in When.all {
      for class in Class.all {
        for what in [Arranging.drop, :offer(when), :cancel, :confirm, :offer(when)] {
          for who in Teacher.all { steps.push(:arrange(who, what, class)) }
        }
      }
    }

    steps.push(between)
  }

  play(() => follow(steps + [Step.arrange(:bo, :offer(:first), :foxes)]))
}
