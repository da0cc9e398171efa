// An edit that makes an approval lapse emails the side that gave it. Call these before the edit is
// saved, while the approvals still stand.
import calls
import server/backend { Staff, Tx }
import ./access
import ./notices
import ./state { Class, PairKey, State, Tally }

// Each of these is emailed, so this keeps one class from flooding the circus.
const max_daily_lapses = 5

// Tells each circus teacher who had approved the class's envelope, once. Returns the class's new
// count of lapses.
pub fn ask_to_approve_again(edit db: State, edit tx: Tx, id: Str, class: Class) -> Tally {
  lapsing = db.pairings.all().under(id).values().filter(it => it.has_circus_approval(class))
  if lapsing.is_empty() { return class.lapses }

  today = db.post.today(tx.now)
  earlier = class.lapses.count_on(today)
  if earlier >= max_daily_lapses {
    fail calls.invalid(
      "The circus has been asked to approve a new name or address {max_daily_lapses} times today. Please make this change tomorrow."
    )
  }

  for proposer_id in Set.of(lapsing.map(pairing => pairing.proposer_id)) {
    notices.tell(edit db, edit tx, proposer_id, :envelope_changed, class)
  }

  Tally { on: today, count: earlier + 1 }
}

// For the pairings whose nickname or town is changing. Tells the teacher of each class that has an
// acceptance standing among them, once.
pub fn ask_to_accept_again(edit db: State, edit tx: Tx, staff: Staff, keys: [PairKey]) {
  var told = Set<Text>()
  for (class_id, pupil_id) in keys {
    if told.has(class_id) { continue }
    class = db.classes.get(class_id) else panic("a pairing's class exists")
    pairing = db.pairings.get((class_id, pupil_id)) else panic("only an open pairing can lapse")
    if pairing.has_acceptance(db.terms_for(class, access.pupil(db, staff, pupil_id).nickname)) {
      notices.tell(edit db, edit tx, class.teacher_id, :terms_changed, class)
      told.add(class_id)
    }
  }
}
