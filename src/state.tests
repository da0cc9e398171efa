// These tests break each rule in `State.rules` on purpose. The mutations never do, so nothing else
// would notice if a rule were weakened or removed.
import ./route { stop_at }

// Returns whether the rules let this user make this edit. Rosa is the circus teacher.
fn is_allowed(user_id: Str, make_edit: fn(edit State)) -> Bool {
  is_allowed_from(sample_state(), user_id, 0, make_edit)
}

fn is_allowed_from(before: State, user_id: Str, today: Day, make_edit: fn(edit State)) -> Bool {
  now = Moment.epoch() + 24h * today
  role: Role = if user_id == "rosa" { :circus_teacher } else { :town_teacher }
  var after = copy before, tx = saved_state.fake_tx(user_id, now, role.rank())
  make_edit(edit after)
  saved_state.run_rules(before, after, edit tx)
  tx.broken_rule is none
}

fn sample_state() -> State {
  var sample = State {}
  sample.pupils.insert("pip", aged(9))
  sample.route = Route { stops: [stop_at("Ash", 0, 30), stop_at("Bray", 40, 50)] }
  sample.classes.insert("owls", class_of("ann"))
  sample
}

fn class_of(teacher_id: Str) -> Class {
  Class {
    teacher_id,
    email: "",
    stop_id: "Bray",
    name: "Owls",
    school: School { name: "Hill School", address: "1 Hill Road" },
    youngest: 8,
    oldest: 10,
    places: 2,
    holidays: [],
    about: "",
  }
}

fn aged(age: Age) -> Private<Pupil> { Private(circus, Pupil { nickname: "Pip", age }) }

test "only the circus can set someone else's name" {
  expect is_allowed(each("ann", "rosa"), current => current.names.put("ann", "Ann"))
  expect not is_allowed("bo", current => current.names.put("ann", "Ann"))
}

test "only the circus changes its pupils" {
  expect is_allowed("rosa", current => current.pupils.put("pip", aged(10)))
  expect not is_allowed("ann", current => current.pupils.put(each("pip", "new"), aged(10)))
  expect not is_allowed("ann", current => current.pupils.remove("pip"))
}

test "only the circus changes its tour" {
  expect is_allowed("rosa", current => current.post.mailing_days = 9)
  expect not is_allowed("ann", current => current.post.mailing_days = 9)
  expect not is_allowed("ann", current => current.post.spare_days = 2)
  expect not is_allowed("ann", current => current.route = current.route.without_stop("Ash"))
}

test "only its teacher changes a class, though the circus may remove it" {
  changed = Class { ..class_of("ann"), places: 3 }
  expect is_allowed("ann", current => current.classes.put(each("owls", "new"), changed))
  expect not is_allowed(
    each("bo", "rosa"),
    current => current.classes.put(each("owls", "new"), changed),
  )
  expect not is_allowed("bo", current => current.classes.put("owls", class_of("bo")))
  expect not is_allowed("bo", current => current.classes.remove("owls"))
  expect is_allowed(each("ann", "rosa"), current => current.classes.remove("owls"))
}

test "a class keeps its stop" {
  owls = class_of("ann")
  expect is_allowed("ann", current => current.classes.put("owls", Class { ..owls, name: "Jim" }))
  expect not is_allowed("ann", current => current.classes.put("owls", Class {
    ..owls,
    stop_id: "Ash",
  }))
}

test "a class's stop is on the tour" {
  astray = Class { ..class_of("ann"), stop_id: "Zed" }
  expect not is_allowed("ann", current => current.classes.put("new", astray))
  expect not is_allowed("rosa", current => current.route = current.route.without_stop("Bray"))
}

// ## Pairings
// The Owls' first letter has to be mailed by day 17, for a reply that they write on days 21, 22
// and 25.

const pip_for_bray = Terms { nickname: "Pip", town: "Bray" }

fn pairing(acceptance: Acceptance = :awaited) -> Pairing {
  Pairing { proposer_id: "rosa", approval: :given(class_of("ann").addressee()), acceptance }
}

fn with_proposal() -> State {
  var sample = sample_state()
  sample.pairings.insert(("owls", "pip"), pairing())
  sample
}

fn propose(edit current: State) { current.pairings.put(("owls", "pip"), pairing()) }

fn close(edit current: State, by: Side, teacher_id: Str = "ann") {
  current.pairings.remove(("owls", "pip"))
  current.closures.put(("owls", "pip"), Closure {
    teacher_id,
    class_name: "Owls",
    by,
    on: 0,
    note: "",
  })
}

fn accept(edit current: State) {
  current.pairings.put(("owls", "pip"), pairing(:given(pip_for_bray)))
}

fn approve_again(edit current: State) {
  class = current.classes.get("owls") else panic("the sample has the Owls")
  _ = current.pairings.update(("owls", "pip"), row => { row.approval = :given(class.addressee()) })
}

// Changes each line of the Owls' envelope in turn.
fn rewrite_a_line(edit current: State) {
  owls = class_of("ann")
  current.classes.put(
    "owls",
    each(
      Class { ..owls, name: "Jim" },
      Class { ..owls, school: School { ..owls.school, name: "Vale School" } },
      Class { ..owls, school: School { ..owls.school, address: "Elsewhere" } },
    ),
  )
}

test "only a circus teacher approves for the circus" {
  expect is_allowed("rosa", propose) and not is_allowed("ann", propose)

  var her_own = sample_state()
  her_own.classes.put("owls", class_of("rosa"))
  expect not is_allowed_from(her_own, "rosa", 0, propose)

  var lapsed = with_proposal()
  rewrite_a_line(edit lapsed)
  expect is_allowed_from(lapsed, "rosa", 0, approve_again)
    and not is_allowed_from(lapsed, "ann", 0, approve_again)

  // She can only approve what the class says now.
  var unpaired = copy lapsed
  unpaired.pairings.remove(("owls", "pip"))
  expect not is_allowed_from(unpaired, "rosa", 0, propose)
}

test "a pairing with no record of the class's name isn't agreed" {
  owls = class_of("ann")
  unnamed = Pairing { ..pairing(:given(pip_for_bray)), approval: :unnamed(owls.school) }
  expect not unnamed.is_agreed(owls, pip_for_bray)

  // No new pairing is like that.
  proposal = Pairing { ..pairing(), approval: :unnamed(owls.school) }
  expect not is_allowed("rosa", current => current.pairings.put(("owls", "pip"), proposal))
}

test "only a class's teacher accepts for it" {
  expect is_allowed_from(with_proposal(), "ann", 0, accept)
  expect not is_allowed_from(with_proposal(), each("rosa", "bo"), 0, accept)
  expect not is_allowed(each("rosa", "ann"), accept)
}

// Ann has accepted another nickname or another town, or there's no record of which.
fn with_lapse() -> State {
  lapsed = each(
    Acceptance.given(Terms { ..pip_for_bray, nickname: "Juno" }),
    :given(Terms { ..pip_for_bray, town: "Zennor" }),
    :unrecorded,
  )
  var sample = sample_state()
  sample.pairings.insert(("owls", "pip"), pairing(lapsed))
  sample
}

test "only a class's teacher accepts again, which needs the right age but no time" {
  var sample = with_lapse()
  expect is_allowed_from(sample, "ann", each(0, 18), accept)
  expect not is_allowed_from(sample, each("rosa", "bo"), 0, accept)
  sample.pupils.put("pip", aged(each(7, 11)))
  expect not is_allowed_from(sample, "ann", 0, accept)
}

test "a teacher can only accept the present nickname and town" {
  lapse = with_lapse()
  expect not is_allowed_from(each(with_proposal(), with_agreement()), "ann", 0, current => {
    current.pairings.put(("owls", "pip"), lapse.pairings.all().values()[0])
  })
}

test "only its teachers change or close a pairing" {
  for user_id in ["ann", "rosa", "bo"] {
    expect is_allowed_from(
      with_proposal(),
      user_id,
      0,
      current => close(edit current, if user_id == "ann" { :town } else { :circus }),
    ) == (user_id != "bo")
  }

  // Taking back an acceptance is a change that no other rule forbids.
  expect not is_allowed_from(with_agreement(), "bo", 0, propose)
}

test "a pairing names the teacher who proposed it" {
  key: PairKey = ("owls", "pip")
  forged = Pairing { ..pairing(), proposer_id: "bo" }
  expect not is_allowed("rosa", current => current.pairings.put(key, forged))
  expect not is_allowed_from(
    with_proposal(),
    "ann",
    0,
    current => current.pairings.put(key, forged),
  )
}

test "a closed pairing has a closure until it's proposed again" {
  key: PairKey = ("owls", "pip")
  var sample = with_proposal()
  expect not is_allowed_from(sample, "rosa", 0, current => current.pairings.remove(key))
  close(edit sample, :town)
  expect not is_allowed_from(sample, "rosa", 0, current => current.closures.remove(key))
  expect is_allowed_from(sample, "rosa", 0, current => {
    current.closures.remove(key)
    propose(edit current)
  })
}

test "a closure says who closed the pairing, and whose class it was" {
  expect not is_allowed_from(with_proposal(), "rosa", 0, current => close(edit current, :town))
  expect not is_allowed_from(with_proposal(), "ann", 0, current => close(edit current, :town, "bo"))
  expect not is_allowed("ann", current => close(edit current, :town))
  expect not is_allowed_from(with_proposal(), "ann", 0, current => {
    close(edit current, :town)
    propose(edit current)
  })
}

test "a closure only loses its note, once it's no longer listed" {
  noted = Closure { teacher_id: "ann", class_name: "Owls", by: :circus, on: 0, note: "Pip is ill" }
  var sample = sample_state()
  sample.closures.insert(("owls", "pip"), noted)
  erased = Closure { ..noted, note: "" }
  (changed, today, is_fine) = each(
    (copy erased, 31, true),
    (copy erased, 30, false),
    (Closure { ..noted, note: "Pip is well" }, 31, false),
    (Closure { ..erased, teacher_id: "bo" }, 31, false),
    (Closure { ..erased, on: 31 }, 31, false),
  )

  // A job has no user.
  expect is_allowed_from(
    sample,
    each("", "rosa"),
    today,
    current => current.closures.put(("owls", "pip"), changed),
  ) == is_fine
}

test "a pairing needs the right age, and time to write" {
  expect is_allowed_from(sample_state(), "rosa", 17, propose)
  expect not is_allowed_from(sample_state(), "rosa", 18, propose)
  expect not is_allowed_from(with_proposal(), "ann", 18, accept)

  var wrong_age = sample_state()
  wrong_age.pupils.put("pip", aged(each(7, 11)))
  expect not is_allowed_from(wrong_age, "rosa", 0, propose)
}

test "a class has no more pairings than places" {
  var full = sample_state()
  full.pupils.insert("dot", aged(9))
  full.pairings.insert(("owls", "dot"), pairing())
  full.classes.put("owls", Class { ..class_of("ann"), places: 1 })
  expect not is_allowed_from(full, "rosa", 0, propose)
  expect not is_allowed_from(full, "ann", 0, current => current.classes.remove("owls"))

  full.classes.put("owls", class_of("ann"))
  expect is_allowed_from(full, "rosa", 0, propose)
  propose(edit full)
  smaller = Class { ..class_of("ann"), places: 1 }
  expect not is_allowed_from(full, "ann", 0, current => current.classes.put("owls", smaller))
}

test "a pairing's pupil is on the list" {
  expect not is_allowed_from(with_proposal(), "rosa", 0, current => current.pupils.remove("pip"))

  var nobody = with_proposal()
  nobody.pupils.remove("pip")
  expect not has_valid_rows(nobody)
}

// ## Letters

fn may_mail(before: State, due: Day, stop_id: Str) -> Bool {
  letter = Letter { sender: :town, mailed: 0, due, stop: before.route.find(stop_id) }
  is_allowed_from(before, "ann", 0, current => current.letters.put(("owls", "pip", "1"), letter))
}

test "no letter is mailed until both teachers approve" {
  var sample = with_proposal()
  expect not may_mail(sample_state(), 4, "Ash") and not may_mail(sample, 4, "Ash")
  expect not may_mail(with_lapse(), 4, "Ash")
  accept(edit sample)
  expect may_mail(sample, 4, "Ash")
  rewrite_a_line(edit sample)
  expect not may_mail(sample, 4, "Ash")
}

test "a letter goes to the stop for the day it's due" {
  var sample = sample_state()
  accept(edit sample)
  expect not may_mail(sample, 4, each("Bray", "nowhere")) and not may_mail(sample, 45, "Bray")
}

test "a letter goes to a stop that gives it the days to spare" {
  var sample = with_agreement()
  sample.route = sample.route.with_stop(stop_at("Ash", 0, 5))
  (spare_days, right, wrong) = each((1, "Ash", "Bray"), (2, "Bray", "Ash"))
  sample.post.spare_days = spare_days
  expect may_mail(sample, 4, right) and not may_mail(sample, 4, wrong)
}

const letter_key: LetterKey = ("owls", "pip", "1")

fn letter_from(sender: Side) -> Letter {
  stop = if sender is :town { sample_state().route.find("Ash") } else { none }
  Letter { sender, mailed: 0, due: 4, stop }
}

fn with_agreement() -> State {
  var sample = sample_state()
  accept(edit sample)
  sample
}

fn with_letter(letter: Letter) -> State {
  var sample = with_agreement()
  sample.letters.insert(letter_key, letter)
  sample
}

fn may_save(before: State, user_id: Str, letter: Letter) -> Bool {
  is_allowed_from(before, user_id, 0, current => current.letters.put(letter_key, letter))
}

// A side, its teacher, and the other side's.
fn each_side() -> (Side, Str, Str) {
  each((Side.town, "ann", "rosa"), (Side.circus, "rosa", "ann"))
}

test "a letter to the school is given no stop" {
  astray = Letter { ..letter_from(:town), sender: :circus }
  expect not may_save(with_agreement(), "rosa", astray)
}

test "a letter is recorded by its sender, on the day that it's mailed" {
  ((side, sender, receiver), sample) = (each_side(), with_agreement())
  letter = letter_from(side)
  expect may_save(sample, sender, letter)
  expect not may_save(sample, receiver, letter) and not may_save(sample, "bo", letter)
  expect not may_save(sample, sender, Letter { ..letter, mailed: -1 })
  expect not may_save(sample, sender, Letter { ..letter, is_received: true })
}

test "only its receiver ticks a letter off, and nothing else about it changes" {
  (side, sender, receiver) = each_side()
  letter = Letter { ..letter_from(side), is_received: each(false, true) }
  (sample, ticked) = (with_letter(letter), Letter { ..letter, is_received: not letter.is_received })
  expect may_save(sample, receiver, ticked)
  expect not may_save(sample, sender, ticked) and not may_save(sample, "bo", ticked)
  expect not may_save(sample, receiver, Letter { ..ticked, mailed: -1 })
}

test "only its sender undoes a letter, and not once it has arrived" {
  ((side, sender, receiver), is_received) = (each_side(), each(false, true))
  sample = with_letter(Letter { ..letter_from(side), is_received })
  for user_id in [sender, receiver, "bo"] {
    expect is_allowed_from(sample, user_id, 0, current => current.letters.remove(letter_key))
      == (user_id == sender and not is_received)
  }
}

test "a letter's pairing is open" {
  sample = with_letter(letter_from(:town))
  expect not is_allowed_from(sample, "rosa", 0, current => close(edit current, :circus))
  expect is_allowed_from(sample, "rosa", 0, current => {
    close(edit current, :circus)
    current.letters.remove(letter_key)
  })
}

// ## Meetings
// The circus is in Bray from day 40 to day 50.

fn plan_on(day: Day, starts: Int = 600) -> Plan {
  Plan { slot: Slot { day, starts, ends: starts + 60 }, place: "Hall" }
}

fn offer(edit current: State, by: Side) {
  current.offers.put("owls", MeetingOffer { plan: plan_on(45), by })
}

fn with_offer(by: Side) -> State {
  var sample = with_agreement()
  offer(edit sample, by)
  sample
}

test "an offer says which side made it, and only the class's teachers drop it" {
  (side, maker, other) = each_side()
  for user_id in [maker, other, "bo"] {
    expect is_allowed_from(with_agreement(), user_id, 0, current => offer(edit current, side))
      == (user_id == maker)
    expect is_allowed_from(with_offer(side), user_id, 0, current => current.offers.remove("owls"))
      == (user_id != "bo")
  }
}

fn confirm(edit current: State, plan: Plan = plan_on(45)) {
  current.offers.remove("owls")
  current.bookings.put("owls", Booking { plan })
}

fn with_booking() -> State {
  var sample = with_agreement()
  confirm(edit sample)
  sample
}

test "a booking is what one side offered and the other confirmed, and only they cancel it" {
  (side, maker, other) = each_side()
  for user_id in [maker, other, "bo"] {
    expect is_allowed_from(with_offer(side), user_id, 0, current => confirm(edit current))
      == (user_id == other)
    expect is_allowed_from(with_booking(), user_id, 0, current => current.bookings.remove("owls"))
      == (user_id != "bo")
  }

  unoffered = each(plan_on(46), plan_on(45, 601), Plan { ..plan_on(45), place: "Barn" })
  expect not is_allowed_from(
    with_offer(side),
    other,
    0,
    current => confirm(edit current, unoffered),
  )
  expect not is_allowed_from(with_agreement(), other, 0, current => confirm(edit current))
}

// Tries Ann's offer for day 45 from 10:00 to 11:00, and then her confirmation of the circus's.
fn may_arrange_from(before: State, today: Day) -> Bool {
  if each(true, false) {
    return is_allowed_from(before, "ann", today, current => offer(edit current, :town))
  }

  var offered = copy before
  offer(edit offered, :circus)
  is_allowed_from(offered, "ann", today, current => confirm(edit current))
}

// Bo's class has Pip too, and is booked for an hour on day 45.
fn with_other_booking(starts: Int) -> State {
  var sample = with_agreement()
  sample.classes.insert("larks", class_of("bo"))
  sample.pairings.insert(("larks", "pip"), pairing(:given(pip_for_bray)))
  sample.bookings.insert("larks", Booking { plan: plan_on(45, starts) })
  sample
}

test "a meeting is only offered or booked with an agreed pen pal, and a free time that's to come" {
  expect may_arrange_from(with_agreement(), 45) and not may_arrange_from(with_agreement(), 46)
  expect not may_arrange_from(with_lapse(), 0)
}

test "bookings are 30 minutes apart" {
  (starts, is_apart) = each((510, true), (511, false), (689, false), (690, true))
  var sample = with_other_booking(starts)
  expect may_arrange_from(sample, 0) == is_apart
  confirm(edit sample)
  expect bookings_are_apart(State {}, sample) == is_apart
}

test "a meeting is within its stop's dates" {
  (arrives, leaves, fits) = each((45, 45, true), (46, 50, false), (40, 44, false))
  moved = Route { stops: [stop_at("Bray", arrives, leaves)] }
  for sample in [with_booking(), with_offer(:town)] {
    expect is_allowed_from(sample, "rosa", 0, current => current.route = moved) == fits
  }

  expect may_arrange_from(State { ..with_agreement(), route: moved }, 0) == fits
}

test "a meeting's class has an accepted pairing" {
  sample = each(with_booking(), with_offer(:town))
  expect not is_allowed_from(sample, "ann", 0, current => close(edit current, :town))
  expect is_allowed_from(sample, "ann", 0, current => {
    close(edit current, :town)
    current.offers.remove("owls")
    current.bookings.remove("owls")
  })
}
