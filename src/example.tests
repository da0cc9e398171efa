// README.md's example, step by step.
import test_tabs { css, open_tab, role }
import server/scenarios { wait }
import ./account { join_by_form, sign_in_by_form }
import ./main { play }
import ./screens { envelope_on }

with scenarios, test_tabs

test "the example leads from an empty server to the first envelope, whatever the date" {
  set_time_limit(2m)
  play(() => {
    wait(24h * each(0, 5, 305, 3650), jumps: 1)
    circus = open_tab("/")
    sign_in_by_form(circus, "admin", "a-password")
    circus.click(css("nav a", text: "Tour"))
    for (town, arrives, leaves) in [("Ashby", "03-01", "03-31"), ("Dunmore", "04-12", "04-17")] {
      circus.click("Add a stop")
      circus.type("Town", town)
      circus.type("Arrives", "2099-{arrives}")
      circus.type("Leaves", "2099-{leaves}")
      circus.type("Address for mail", "{town} Post Office")
      circus.click("Save")
    }

    circus.click(css("nav a", text: "Pupils"))
    circus.type(role(:field, "Nickname"), "Pip")
    circus.type(role(:field, "Age"), "9")
    circus.click("Add pupil")

    ann = open_tab("/", browser: "private")
    join_by_form(ann, "ann")
    ann.click("Classes")
    ann.click("Offer a class")
    for (label, typed) in [
      ("Your town", "Dunmore, Apr 12 – Apr 17, 2099"),
      ("Class", "Owls"),
      ("School", "Hill School"),
      ("School's address", "1 Hill Road"),
      ("Youngest age", "8"),
      ("Oldest age", "10"),
    ] {
      ann.type(label, typed)
    }

    ann.click("Offer this class")
    circus.click("Matches")
    expect circus.texts(css("[data-standing=suggested] strong")) == ["Pip"]
    circus.click(css("button", text: "Propose"))

    ann.click("Pen pals")
    ann.click(css("button", text: "Accept"))
    ann.click(css("a", text: "Address a letter"))
    expect envelope_on(ann) == ["Pip", "c/o The Circus", "Ashby Post Office"]
    circus.click(css("nav a", text: "Pen pals"))
    circus.click(css("a", text: "Address a letter"))
    expect envelope_on(circus) == ["Owls", "c/o Hill School", "1 Hill Road"]
  })
}
