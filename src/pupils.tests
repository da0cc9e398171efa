import test_tabs { css, open_tab, role }
import server/scenarios
import ./account { join_by_form, joined, signed_in }
import ./main { play }
import ./steps { add_pupil }

with scenarios

test "the circus teacher adds, edits and removes pupils" with test_tabs {
  play(() => {
    tab = signed_in("admin").open_tab("/pupils")
    expect tab.is_visible("No pupils yet. Add the first one above.")
    for (nickname, age) in [("Pip", "9"), ("Bean", "12")] {
      tab.type(role(:field, "Nickname"), nickname)
      tab.type(role(:field, "Age"), age)
      tab.click("Add pupil")
    }

    expect tab.texts(css("tbody td:nth-child(-n+2)")) == ["Bean", "12", "Pip", "9"]
    tab.click("Edit Pip")
    tab.type("Their age", "10")
    tab.click("Save")
    tab.click("Remove Bean")
    tab.click("Remove")
    expect tab.texts(css("tbody td:nth-child(-n+2)")) == ["Pip", "10"]
  })
}

test "a wrong age or a nickname that's taken is explained" with test_tabs {
  play(() => {
    rosa = signed_in("admin")
    _ = add_pupil(rosa, "Pip", 9)
    tab = rosa.open_tab("/pupils")
    tab.type(role(:field, "Nickname"), "PIP")
    tab.type(role(:field, "Age"), "90")
    tab.click("Add pupil")
    expect tab.is_visible("Enter an age from 4 to 19.")
    tab.type(role(:field, "Age"), "7")
    tab.click("Add pupil")
    expect tab.is_visible("Another pupil already has that nickname.")
  })
}

test "someone who joins is a town teacher, and can't list the pupils" with test_tabs {
  play(() => {
    tab = open_tab("/")
    join_by_form(tab, "ann")
    expect tab.is_visible("Sign out") and not tab.is_visible("Pupils")
    expect joined("bo").send(Server.pupils.list()) fails e and e.kind is :forbidden
  })
}

test "a second space doesn't make a new nickname" {
  play(() => {
    rosa = signed_in("admin")
    _ = add_pupil(rosa, "Little Mo", 9)
    expect add_pupil(rosa, "Little  Mo", 11) fails e and e.message.contains("already has")
  })
}

// What typing or pasting can leave in a nickname.
table Gap     | text: Str {
  space       | " "
  tab         | "\t"
  no_break    | "\u{a0}"
  zero_width  | "\u{200b}"
  soft_hyphen | "\u{ad}"
  direction   | "\u{200e}"
}

type Gaps = List<Gap> where it.size <= 3

fn spaced(gaps: [Gap]) -> Text { gaps.map(gap => gap.text).join("") }

test "a nickname is taken exactly when it reads like another" (
  before: Gaps,
  between: Gaps,
  after: Gaps,
) {
  play(() => {
    rosa = signed_in("admin")
    (_, id) = (add_pupil(rosa, "Little Mo", 9), add_pupil(rosa, "Pip", 9))
    nickname = "{spaced(before)}little{spaced(between)}Mo{spaced(after)}"
    (was, now) = (Profile { nickname: "Pip", age: 9 }, Profile { nickname, age: 9 })
    reply = if each(true, false) {
      rosa.post_call(Server.pupils.add(now))
    } else {
      rosa.post_call(Server.pupils.update(id, Edit.of(was, now)))
    }

    is_two_words = between.any(gap => gap is :space | :tab | :no_break)
    expect if is_two_words { reply.contains("already has") } else { reply.status() == 200 }
  })
}
