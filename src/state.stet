// What the server saves, and the rules that every change has to follow. Rows are held in memory,
// and each change is synced to a log on disk before the reply is sent.
import server/members
import server/private_rows { Private }
import server/saved_state
import server/store
import ./post { Post }
import ./roles { Role }
import ./route { Route }

// A form shows the message that follows each `where`.
pub type UserName = Text
  where not it.is_blank() and it.char_count() <= 100, "Enter a name of up to 100 characters."

pub type Nickname = Text
  where not it.is_blank() and it.char_count() <= 30, "Enter a nickname of up to 30 characters."

pub type Age = Int where 4 <= it <= 19, "Enter an age from 4 to 19."

// This is all that's ever saved about a child.
pub data Pupil { nickname: Nickname, age: Age }

// The owner of every pupil's row.
pub const circus = "circus"

pub type State {
  pub names: store.Table<Text, UserName> = store.Table(),  // by user id
  pub pupils: store.Table<Text, Private<Pupil>> = store.Table(),
  pub route: Route = Route {},
  pub post: Post = Post {},
}

pub State is store.Tables

pub const database = saved_state.Database<State>.new()

// Users sign in with an email address that they've shown is theirs. Their session is in a cookie.
pub const store_options: saved_state.Options = saved_state.Options {
  members: members.Options {
    token_transport: :cookie,
    names: :confirmed_emails,
    top_role: Role.admin.rank(),  // so that an admin who leaves can be removed by another
  },
}

pub State is saved_state.Stored {
  keeps_members = true
  keeps_jobs = true
  staff_role = Role.circus_teacher.rank()  // The lowest rank for an export that takes `Staff`.

  // This runs after every change. If a rule is broken, nothing is saved.
  fn rules(before: State, after: State, edit tx: saved_state.Tx) {
    State { names, pupils, route, post } = after
    is_circus = tx.role >= Role.circus_teacher.rank()

    only_own_name = names.all_changes(before.names, (member_id, _, _) => member_id == tx.user_id)
    tx.guard_rule("only the circus can set someone else's name", only_own_name or is_circus)

    kept_pupils = tx.keeps_rule(
      "only the circus changes its pupils",
      is_circus or pupils.all_changes(before.pupils, (_, _, _) => false),
    )
    proved require kept_pupils

    is_same_tour = route == before.route and post == before.post
    kept_tour = tx.keeps_rule("only the circus changes its tour", is_circus or is_same_tour)
    proved require kept_tour
  }
}
