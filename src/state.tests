// These tests break each rule on purpose. The mutations never do, so nothing else would notice if a
// rule were weakened or removed.
import ../share/feed { small_feed }

// Sam is a senior, and runs the class "pigs".
fn sample_state() -> State {
  var sample = State {}
  sample.classes.insert("pigs", class_of("sam"))
  sample
}

fn class_of(senior_id: Str) -> Class { Class { title: "Pigs", senior_id, feed: small_feed() } }

table role_of(user_id: Str) -> Role {
  "admin"         => :admin
  "sam" or "tess" => :senior
  else            => :trainee
}

fn is_allowed(user_id: Str, make_edit: fn(edit State)) -> Bool {
  before = sample_state()
  var after = copy before
  var tx = saved_state.fake_tx(user_id, Moment.epoch(), role_of(user_id).rank())
  make_edit(edit after)
  saved_state.run_rules(before, after, edit tx)
  tx.broken_rule is none
}

test "only a senior can set someone else's name" {
  expect is_allowed(each("ann", "sam"), db => db.names.put("ann", "Ann"))
  expect not is_allowed("bo", db => db.names.put("ann", "Ann"))
}

test "only whoever runs a class can start or change it" {
  expect is_allowed("tess", db => db.classes.put("hens", class_of("tess")))
  expect not is_allowed("ann", db => db.classes.put("hens", class_of("ann")))
  expect not is_allowed("tess", db => db.classes.put("hens", class_of("sam")))
  expect not is_allowed("tess", db => db.classes.put("pigs", class_of("tess")))
  expect not is_allowed("tess", db => db.classes.remove("pigs"))
  expect is_allowed(each("sam", "admin"), db => db.classes.remove("pigs"))
}
