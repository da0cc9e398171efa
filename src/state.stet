// What the server saves, and the rules that every change has to follow. Rows are held in memory,
// and each change is synced to a log on disk before the reply is sent.
part rows
part rules
part valid

import bytes { Bytes }
import unicode
import server/members
import server/private_rows { Private, Reader }
import server/saved_state
import server/store
import ../share/days { Day }
import ../share/slots { Slot }
import ./earlier_releases { PairingV1 }
import ./news { Notice }
import ./post { Post }
import ./roles { Role }
import ./route { Route, Stop, Town }
import ./timing { Deadlines, Holiday }

pub type ClassTable = store.Table<Text, Class, store.InMemory, ClassIndexes>
pub type PairingTable = store.Table<PairKey, Pairing, store.InMemory, PairingIndexes>
pub type BookingTable = store.Table<Text, Booking, store.InMemory, BookingIndexes>

pub type State {
  pub names: store.Table<Text, UserName> = store.Table(),  // by user id
  pub pupils: store.Table<Text, Private<Pupil>> = store.Table(),
  pub classes: ClassTable = store.Table(),
  pub pairings: PairingTable = store.Table(),
  pub closures: store.Table<PairKey, Closure> = store.Table(),
  pub letters: store.Table<LetterKey, Letter> = store.Table(),

  // A class's meeting is under its id, so it has one of each at most.
  pub offers: store.Table<Text, MeetingOffer> = store.Table(),
  pub bookings: BookingTable = store.Table(),

  // By the id of whom it's for, and then in the order that they were added.
  pub outbox: store.Table<(Text, Text), QueuedNotice> = store.Table(),

  pub route: Route = Route {},
  pub post: Post = Post {},
}

pub State is store.Tables

pub fn State.stop_of(self, class: Class) -> Stop {
  @route.find(class.stop_id) else panic("a class's stop is on the tour")
}

// What the class's teacher would be accepting now.
pub fn State.terms_for(self, class: Class, nickname: Nickname) -> Terms {
  Terms { nickname, town: @stop_of(class).town }
}

pub fn State.deadlines_for(self, class: Class) -> Deadlines? {
  timing.deadlines(@route, @post, class.holidays, @stop_of(class).arrives)
}

// The day that a letter is due, and the stop that it's sent to if it's for the circus.
pub data Delivery { due: Day, stop: Stop? }

pub fn State.delivery_for(self, mailed: Day) -> Delivery {
  due = mailed + @post.mailing_days
  Delivery { due, stop: @route.stop_for_letter(due, @post.spare_days) }
}

pub type Obstacle = age | time

// Returns why a pupil of this age can't start writing to the class today, or none if they can.
pub fn State.obstacle(self, class: Class, age: Int, today: Day) -> Obstacle? {
  // The rules and the mutations both call this, so only these claims would notice a mistake in it.
  claim (result is none)
    == (class.youngest <= age <= class.oldest
      and @route.find(class.stop_id) is some(stop)
      and timing.deadlines(@route, @post, class.holidays, stop.arrives) is some(by)
      and today <= by.mail_letter)

  // No child starts writing to a class that they'd meet before a reply could come.
  claim if result is none {
    any stop in @route.stops {
      stop.id == class.stop_id and today + 2 * @post.mailing_days < stop.arrives
    }
  }

  if not class.takes_age(age) { return :age }
  if @has_time(class, today) { none } else { :time }
}

pub fn State.has_time(self, class: Class, today: Day) -> Bool {
  @deadlines_for(class) is some(by) and today <= by.mail_letter
}

pub const database = saved_state.Database<State>.new()

// Users sign in with an email address that they've shown is theirs. Their session is in a cookie.
pub const store_options: saved_state.Options = saved_state.Options {
  members: members.Options {
    token_transport: :cookie,
    names: :confirmed_emails,
    top_role: Role.admin.rank(),  // so that an admin who leaves can be removed by another
  },
  erase_within: 12h,  // so that a closing note has left the files too, a day after its listing ends
}

pub State is saved_state.Stored {
  keeps_members = true
  keeps_jobs = true
  staff_role = Role.circus_teacher.rank()  // The lowest rank for an export that takes `Staff`.

  // This runs after every change. If a rule is broken, nothing is saved.
  fn rules(before: State, after: State, edit tx: saved_state.Tx) {
    State {
      names,
      pupils,
      classes: _,
      pairings: _,
      closures: _,
      letters: _,
      offers: _,
      bookings: _,
      outbox: _,
      route,
      post,
    } = after

    (is_circus, today) = (tx.role >= Role.circus_teacher.rank(), post.today(tx.now))

    // The rules' tests are given this, since no function that others could call may make one.
    reader = private_rows.read_as(circus)

    only_own_name = names.all_changes(before.names, (member_id, _, _) => member_id == tx.user_id)
    tx.guard_rule("only the circus can set someone else's name", only_own_name or is_circus)

    kept_pupils = tx.keeps_rule(
      "only the circus changes its pupils",
      is_circus or pupils.all_changes(before.pupils, (_, _, _) => false),
    )
    proved require kept_pupils

    is_same_tour = route == before.route and post == before.post
    kept_tour = tx.keeps_rule("only the circus changes its tour", is_circus or is_same_tour)
    proved require kept_tour

    kept_classes = tx.keeps_rule(
      "only its teacher changes a class, though the circus may remove it",
      only_own_classes(before, after, tx.user_id, is_circus),
    )
    proved require kept_classes

    kept_stops = tx.keeps_rule("a class keeps its stop", classes_keep_stops(before, after))
    proved require kept_stops

    kept_approval = tx.keeps_rule(
      "only a circus teacher approves for the circus",
      circus_approves(before, after, tx.user_id, is_circus),
    )
    proved require kept_approval

    kept_acceptance = tx.keeps_rule(
      "only a class's teacher accepts for it, and only the present nickname and town",
      town_accepts(before, after, tx.user_id, reader),
    )
    proved require kept_acceptance

    kept_pairings = tx.keeps_rule(
      "only its teachers change or close a pairing",
      is_circus or only_own_pairings(before, after, tx.user_id),
    )
    proved require kept_pairings

    kept_proposer = tx.keeps_rule(
      "a pairing names the teacher who proposed it",
      proposers_are_named(before, after, tx.user_id),
    )
    proved require kept_proposer

    kept_closures = tx.keeps_rule(
      "a closed pairing has a closure until it's proposed again",
      closures_last(before, after),
    )
    proved require kept_closures

    kept_closer = tx.keeps_rule(
      "a closure says who closed the pairing, and whose class it was",
      closures_are_true(before, after, tx.user_id, is_circus),
    )
    proved require kept_closer

    kept_notes = tx.keeps_rule(
      "a closure only loses its note, once it's no longer listed",
      closures_only_lose_notes(before, after, today),
    )
    proved require kept_notes

    kept_agreement = tx.keeps_rule(
      "no letter is mailed until both teachers approve",
      letters_follow_agreement(before, after, reader),
    )
    proved require kept_agreement

    kept_sender = tx.keeps_rule(
      "a letter is recorded by its sender, on the day that it's mailed",
      senders_record(before, after, tx.user_id, is_circus, today),
    )
    proved require kept_sender

    kept_receiver = tx.keeps_rule(
      "only its receiver ticks a letter off, and nothing else about it changes",
      receivers_tick(before, after, tx.user_id, is_circus),
    )
    proved require kept_receiver

    kept_letters = tx.keeps_rule(
      "only its sender undoes a letter, and not once it has arrived",
      senders_undo(before, after, tx.user_id, is_circus),
    )
    proved require kept_letters

    kept_direction = tx.keeps_rule(
      "a letter goes to the stop for the day it's due",
      letters_are_directed(before, after, today),
    )
    proved require kept_direction

    kept_good_match = tx.keeps_rule(
      "a pairing needs the right age, and at first it needs time to write",
      matches_are_good(before, after, today, reader),
    )
    proved require kept_good_match

    kept_offers = tx.keeps_rule(
      "an offer says which side made it, and only the class's teachers drop it",
      offers_are_true(before, after, tx.user_id, is_circus),
    )
    proved require kept_offers

    kept_good_plan = tx.keeps_rule(
      "a meeting is only offered or booked with an agreed pen pal, and a free time that's to come",
      plans_are_good(before, after, today, reader),
    )
    proved require kept_good_plan

    kept_bookings = tx.keeps_rule(
      "a booking is what one side offered and the other confirmed, and only they cancel it",
      bookings_are_agreed(before, after, tx.user_id, is_circus),
    )
    proved require kept_bookings

    // Only the tests that break a rule on purpose skip this.
    if not tx.skips_proof {
      proved require if before.is_valid() { after.is_within_places() }
      proved require if before.is_valid() { after.has_every_stop() }
      proved require if before.is_valid() { after.has_every_party() }
      proved require if before.is_valid() { after.has_every_pairing() }
      proved require if before.is_valid() { after.has_meetings_in_town() }
      proved require if before.is_valid() { after.has_bookings_apart() }
      proved require if before.is_valid() { after.has_someone_at_meetings() }
    }
  }

  // These are true of all the rows, and are also tested when a new release starts.
  fn invariants(before: State, after: State, edit checks: saved_state.Checks) {
    checks.guard_rule("a class's stop is on the tour", classes_have_stops(before, after))
    checks.guard_rule("a class has no more pairings than places", within_places(before, after))
    checks.guard_rule("a pairing's pupil is on the list", pairings_have_pupils(before, after))
    checks.guard_rule("a letter's pairing is open", letters_have_pairings(before, after))
    checks.guard_rule("bookings are 30 minutes apart", bookings_are_apart(before, after))
    checks.guard_rule("a meeting is within its stop's dates", meetings_fit_stops(before, after))
    checks.guard_rule(
      "a meeting's class has an accepted pairing",
      meetings_have_pen_pals(before, after),
    )

    // A start compares the rows with an empty State. Its proof can only follow a plain walk.
    starts_well = before.classes.size() > 0 or (has_valid_rows(after) and has_valid_meetings(after))
    checks.guard_rule("the first rows are valid", starts_well)
    proved require if before.is_valid() and checks.have_passed() and starts_well {
      after.is_valid()
    }
  }
}
