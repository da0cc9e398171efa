// Who speaks for the circus in a pairing. Roles change, so this is looked up and never saved.
import server/backend { User }
import server/members { Member }
import ./access
import ./account
import ./roles { Role }
import ./state { database, State }

pub data Contact { name: Text, email: Text }

// A query that takes `db` can't read the accounts, so this isn't part of `pairings.get`.
export query at_circus(user: User, class_id: Text, pupil_id: Text) -> Contact? {
  for_pairing(database.state(), database.members().list().items, user, class_id, pupil_id)
}

// It's the proposer while they're at the circus, and otherwise the first of `everyone` who is.
pub fn for_pairing(
  db: State,
  everyone: [Member],
  user: User,
  class_id: Str,
  pupil_id: Str,
) -> Contact? {
  // A town teacher is only given an address for a pairing of their own.
  claim if succeeds {
    access.may_see_class(db, user, class_id) and db.pairings.row((class_id, pupil_id)) is not none
  }

  // Nobody is told to write about a child to someone who has left the circus.
  claim if succeeds and result is some(contact) {
    any member in everyone {
      member.name == contact.email
        and member.role >= Role.circus_teacher.rank()
        and not (member.disabled or member.invited)
    }
  }

  party = access.party(db, user, class_id, pupil_id)
  speakers = everyone.filter(member => access.speaks_for_circus(member, party.class.teacher_id))
  speaker =
    try (speakers.first_where(it => it.id == party.pairing.proposer_id) else speakers.first())
  Contact { name: account.name_of(db, speaker.id), email: speaker.name }
}
