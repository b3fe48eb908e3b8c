// These tests break each rule on purpose. The mutations never do, so nothing else would notice if a
// rule were weakened or removed.
import ../share/feed { small_feed }

// Sam is a senior, and runs the class "pigs". Ann and Bo are in it, and Cy was removed.
fn sample_state() -> State {
  var sample = State {}
  sample.classes.insert("pigs", class_of("sam", code: "PIGS"))
  for id in ["ann", "bo", "cy"] {
    sample.enrollments.insert(("pigs", id), Enrollment { is_removed: id == "cy" })
  }

  sample
}

fn class_of(senior_id: Str, code: Str = "HENS") -> Class {
  Class { title: "Pigs", senior_id, code, feed: small_feed() }
}

table role_of(user_id: Str) -> Role {
  "admin"         => :admin
  "sam" or "tess" => :senior
  else            => :trainee
}

fn is_allowed(user_id: Str, make_edit: fn(edit State)) -> Bool {
  before = sample_state()
  var after = copy before
  var tx = saved_state.fake_tx(user_id, Moment.epoch(), role_of(user_id).rank())
  make_edit(edit after)
  saved_state.run_rules(before, after, edit tx)
  tx.broken_rule is none
}

test "only a senior can set someone else's name" {
  expect is_allowed(each("ann", "sam"), db => db.names.put("ann", "Ann"))
  expect not is_allowed("bo", db => db.names.put("ann", "Ann"))
}

test "only whoever runs a class can start or change it" {
  expect is_allowed("tess", db => db.classes.put("hens", class_of("tess")))
  expect not is_allowed("ann", db => db.classes.put("hens", class_of("ann")))
  expect not is_allowed("tess", db => db.classes.put("hens", class_of("sam")))
  expect not is_allowed("tess", db => db.classes.put("pigs", class_of("tess")))
  expect not is_allowed("tess", db => db.classes.remove("pigs"))
  expect is_allowed(each("sam", "admin"), db => db.classes.remove("pigs"))
}

test "trainees only join, and whoever runs the class does the rest" {
  expect is_allowed("di", db => db.enrollments.put(("pigs", "di"), Enrollment {}))
  expect not is_allowed("ann", db => db.enrollments.put(("pigs", "di"), Enrollment {}))
  expect not is_allowed(each("cy", "tess"), db => db.enrollments.put(("pigs", "cy"), Enrollment {}))
  expect not is_allowed("cy", db => db.enrollments.remove(("pigs", "cy")))
  expect is_allowed("sam", db => db.enrollments.put(("pigs", "cy"), Enrollment {}))
}
