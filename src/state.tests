// These tests break each rule in `State.rules` on purpose. The mutations never do, so nothing else
// would notice if a rule were weakened or removed.
import ./route { stop_at }

// Returns whether the rules let this user make this edit. Rosa is the circus teacher.
fn is_allowed(user_id: Str, make_edit: fn(edit State)) -> Bool {
  before = sample_state()
  role: Role = if user_id == "rosa" { :circus_teacher } else { :town_teacher }
  var after = copy before, tx = saved_state.fake_tx(user_id, Moment.epoch(), role.rank())
  make_edit(edit after)
  saved_state.run_rules(before, after, edit tx)
  tx.broken_rule is none
}

fn sample_state() -> State {
  var sample = State {}
  sample.pupils.insert("pip", aged(9))
  sample.route = Route { stops: [stop_at("Ash", 0, 30), stop_at("Bray", 40, 50)] }
  sample.classes.insert("owls", class_of("ann"))
  sample
}

fn class_of(teacher_id: Str) -> Class {
  Class {
    teacher_id,
    email: "",
    stop_id: "Bray",
    name: "Owls",
    school: School { name: "Hill School", address: "1 Hill Road" },
    youngest: 8,
    oldest: 10,
    places: 2,
    holidays: [],
    about: "",
  }
}

fn aged(age: Age) -> Private<Pupil> { Private(circus, Pupil { nickname: "Pip", age }) }

test "only the circus can set someone else's name" {
  expect is_allowed(each("ann", "rosa"), current => current.names.put("ann", "Ann"))
  expect not is_allowed("bo", current => current.names.put("ann", "Ann"))
}

test "only the circus changes its pupils" {
  expect is_allowed("rosa", current => current.pupils.put("pip", aged(10)))
  expect not is_allowed("ann", current => current.pupils.put(each("pip", "new"), aged(10)))
  expect not is_allowed("ann", current => current.pupils.remove("pip"))
}

test "only the circus changes its tour" {
  expect is_allowed("rosa", current => current.post.mailing_days = 9)
  expect not is_allowed("ann", current => current.post.mailing_days = 9)
  expect not is_allowed("ann", current => current.route = current.route.without_stop("Ash"))
}

test "only its teacher changes a class, though the circus may remove it" {
  changed = Class { ..class_of("ann"), places: 3 }
  expect is_allowed("ann", current => current.classes.put(each("owls", "new"), changed))
  expect not is_allowed(
    each("bo", "rosa"),
    current => current.classes.put(each("owls", "new"), changed),
  )
  expect not is_allowed("bo", current => current.classes.put("owls", class_of("bo")))
  expect not is_allowed("bo", current => current.classes.remove("owls"))
  expect is_allowed(each("ann", "rosa"), current => current.classes.remove("owls"))
}

test "a class's stop is on the tour" {
  astray = Class { ..class_of("ann"), stop_id: "Zed" }
  expect not is_allowed("ann", current => current.classes.put("new", astray))
  expect not is_allowed("rosa", current => current.route = current.route.without_stop("Bray"))
}
