// The notices that wait to be emailed. A queue runs its jobs in any order, so each person's notices
// wait in a line of their own, and a line has one job, which sends its first.
import server/backend { Tx }
import server/jobs
import server/rules
import ./news { Notice }
import ./state { database, State, QueuedNotice }

// A job holds the id of the person whose line it is.
pub data Lines {}

pub Lines is jobs.Queue { name = "outbox" }

// The notice is saved with the change that it's about, and sent afterward.
pub fn add(edit db: State, edit tx: Tx, notice: Notice, since: Moment) {
  user_id = notice.user_id
  if first_for(db, user_id) is none { Lines {}.add(edit tx, user_id, user_id) }
  db.outbox.insert((user_id, tx.new_id()), QueuedNotice { notice, since })
}

// The notice that's next for this person, with its id.
pub fn first_for(db: State, user_id: Str) -> (Text, QueuedNotice)? {
  ((_, id), queued) = try db.outbox.all().under(user_id).limit(1).to_list().first()
  (id, queued)
}

// Call this as the line's job ends. The next notice gets a new job.
pub fn remove_first(edit db: State, edit tx: Tx, user_id: Str) -> Notice {
  (id, queued) = first_for(db, user_id) else panic("an empty line has no job")
  db.outbox.remove((user_id, id))
  if first_for(db, user_id) is not none { Lines {}.add(edit tx, user_id, user_id) }
  queued.notice
}

// ## Earlier releases

// They had a job for each notice.
data Notices {}

Notices is jobs.Queue {
  name = "notices"
  Value = Notice
}

// Call this before serving, so that what they left waiting is ahead of any newer notice.
pub fn take_over_earlier_jobs() {
  database.change(rules.no_caller(), (db, tx) => {
    for member in tx.members.list().items {
      var found = List<jobs.Job<Notice>>()
      while Notices {}.first_for(tx, member.id) is some(job) {
        Notices {}.cancel(edit tx, job)
        found.push(job)
      }

      Notices {}.remove_for(edit tx, member.id)  // These had been given up.

      // They came in the order of their next tries.
      for job in found.sorted_by(job => job.added_at) {
        add(edit db, edit tx, job.value, job.added_at)
      }
    }
  })
}
