// These tests break each rule on purpose. The mutations never do, so nothing else would notice if a
// rule were weakened or removed.
import ../share/feed { small_feed }

// Sam is a senior, and runs the class "pigs". Ann and Bo are in it, and Cy was removed. Round 1 has
// closed, and round 2 is open for an hour. Sam's class "cows" hasn't begun.
fn sample_state() -> State {
  var sample = State {}
  sample.classes.insert("pigs", class_of("sam", code: "PIGS"))
  sample.classes.insert("cows", class_of("sam", code: "COWS"))
  for id in ["ann", "bo", "cy"] {
    sample.enrollments.insert(("pigs", id), Enrollment { is_removed: id == "cy" })
  }

  sample.rounds.insert(("pigs", 1), Round { ..new_round(), is_closed: true })
  sample.rounds.insert(("pigs", 2), new_round())
  sample.openings.insert(("pigs", 2), Opening { starting_mix: [60, 25, 15] })
  put_recipe(edit sample, 1, "ann", [60, 25, 15])
  sample
}

fn put_recipe(edit db: State, number: Int, trainee_id: Str, mix: Mix) {
  db.recipes.put(("pigs", number, trainee_id), Private(trainee_id, Recipe { mix, note: "" }))
}

fn new_round() -> Round {
  terms = Terms { prices: [0.20, 0.50, 0.10], allowance: 5, news: "" }
  Round { terms, deadline: Moment.epoch() + 1h, benchmark: [57, 18, 25] }
}

fn closed_round() -> Round {
  Round { ..new_round(), is_closed: true, removed_ids: ["cy"] }
}

fn class_of(senior_id: Str, code: Str = "HENS") -> Class {
  Class { title: "Pigs", senior_id, code, feed: small_feed() }
}

table role_of(user_id: Str) -> Role {
  "admin"         => :admin
  "sam" or "tess" => :senior
  else            => :trainee
}

fn is_allowed(user_id: Str, after_wait: Duration = 0s, make_edit: fn(edit State)) -> Bool {
  is_allowed_from(sample_state(), user_id, after_wait, db => make_edit(edit db))
}

fn is_allowed_from(
  before: State,
  user_id: Str,
  after_wait: Duration,
  make_edit: fn(edit State),
) -> Bool {
  var after = copy before
  var tx = saved_state.fake_tx(user_id, Moment.epoch() + after_wait, role_of(user_id).rank())
  make_edit(edit after)
  saved_state.run_rules(before, after, edit tx)
  tx.broken_rule is none
}

test "only a senior can set someone else's name" {
  expect is_allowed(each("ann", "sam"), db => db.names.put("ann", "Ann"))
  expect not is_allowed("bo", db => db.names.put("ann", "Ann"))
}

test "only whoever runs a class can start or change it" {
  expect is_allowed("tess", db => db.classes.put("hens", class_of("tess")))
  expect not is_allowed("ann", db => db.classes.put("hens", class_of("ann")))
  expect not is_allowed("tess", db => db.classes.put("hens", class_of("sam")))
  expect not is_allowed("tess", db => db.classes.put("pigs", class_of("tess")))
  expect not is_allowed("tess", db => db.classes.remove("cows"))
  expect is_allowed(each("sam", "admin"), db => db.classes.remove("cows"))
}

test "trainees only join, and whoever runs the class does the rest" {
  expect is_allowed("di", db => db.enrollments.put(("pigs", "di"), Enrollment {}))
  expect not is_allowed(each("ann", "sam"), db => db.enrollments.put(("pigs", "di"), Enrollment {}))
  runner = each("sam", "admin")
  expect not is_allowed(runner, db => db.enrollments.put(("pigs", runner), Enrollment {}))
  expect not is_allowed(each("cy", "tess"), db => db.enrollments.put(("pigs", "cy"), Enrollment {}))
  expect not is_allowed("cy", db => db.enrollments.remove(("pigs", "cy")))
  expect is_allowed("sam", db => db.enrollments.put(("pigs", "cy"), Enrollment {}))
}

test "whoever has joined a class stays on its roster" {
  expect not is_allowed("sam", db => db.enrollments.remove(("pigs", each("ann", "cy"))))
  var cows = sample_state()
  cows.enrollments.insert(("cows", "ann"), Enrollment {})
  expect is_allowed_from(cows, "sam", 0s, db => db.remove_class("cows"))
}

test "whoever has joined a class never runs it" {
  runner = each("sam", "admin")
  var joined = sample_state()
  joined.enrollments.insert(("pigs", runner), Enrollment { is_removed: each(false, true) })
  expect not is_allowed_from(joined, runner, 0s, db => db.classes.put("pigs", class_of("sam")))
  expect not is_allowed_from(joined, runner, 0s, db => db.set_removed("pigs", "cy", false))
  expect not is_allowed_from(
    joined,
    runner,
    0s,
    db => edit_round(edit db, 2, it => it.deadline = none),
  )
  expect is_allowed_from(joined, runner, 0s, db => db.classes.remove("cows"))
}

fn edit_round(edit db: State, number: Int, change: fn(edit Round)) {
  expect db.rounds.update(("pigs", number), round => change(edit round))
}

fn reprice(edit db: State, number: Int) {
  edit_round(edit db, number, round => {
    round.terms.prices[0] = 0.99
    round.is_repriced = true
  })
}

test "only whoever runs a class changes a round, unless it's closing on time" {
  closed = closed_round()
  expect is_allowed("sam", db => db.rounds.put(("pigs", 2), closed))
  expect not is_allowed(each("ann", "tess", ""), db => db.rounds.put(("pigs", 2), closed))
  expect is_allowed("", after_wait: 1h, db => db.rounds.put(("pigs", 2), closed))
  expect not is_allowed("", after_wait: 1h, db => edit_round(edit db, 2, it => it.deadline = none))
  expect not is_allowed("ann", db => db.rounds.put(("cows", 1), new_round()))
}

test "a round opens after the one before has closed, and is never removed" {
  expect is_allowed("sam", db => db.rounds.put(("cows", 1), new_round()))
  expect not is_allowed("sam", db => db.rounds.put(("cows", each(0, 2)), new_round()))
  expect not is_allowed("sam", db => db.rounds.put(("pigs", 3), new_round()))
  expect not is_allowed("sam", db => db.rounds.remove(("pigs", 2)))
}

test "a closed round never changes" {
  expect not is_allowed("sam", db => edit_round(edit db, 1, it => it.is_closed = false))
  expect not is_allowed("sam", db => reprice(edit db, 1))
}

test "once its deadline has passed, a round can only close" {
  moved = Round { ..new_round(), deadline: each(none, some(Moment.epoch() + 2h)) }
  expect is_allowed("sam", after_wait: 1h - 1ms, db => db.rounds.put(("pigs", 2), moved))
  expect not is_allowed("sam", after_wait: 1h, db => db.rounds.put(("pigs", 2), moved))
  expect not is_allowed(
    "sam",
    after_wait: 1h,
    db => edit_round(edit db, 2, it => it.terms.allowance = 1),
  )
  expect not is_allowed("sam", after_wait: 1h, db => reprice(edit db, 2))
  expect is_allowed("sam", after_wait: 1h, db => db.rounds.put(("pigs", 2), closed_round()))
}

test "a round keeps the starting recipe that it opened with" {
  (right, wrong) = (Opening { starting_mix: [60, 25, 15] }, Opening { starting_mix: none })
  expect not is_allowed("sam", db => db.openings.put(("pigs", 2), wrong))
  expect not is_allowed("sam", db => db.openings.remove(("pigs", 2)))

  var older = sample_state()
  older.openings.remove(("pigs", 2))
  expect is_allowed_from(older, "", 0s, db => db.openings.put(("pigs", 2), right))
  expect not is_allowed_from(older, "", 0s, db => db.openings.put(("pigs", 2), wrong))
  expect not is_allowed_from(older, "", 0s, db => db.openings.put(("pigs", 1), wrong))
}

test "a round records who stood removed when it closed, or when its deadline passed" {
  wrong: List<List<Text>> = [[], ["ann"], ["ann", "cy"]]
  misrecorded = Round { ..closed_round(), removed_ids: wrong[each(0..wrong.size)] }
  expect not is_allowed("sam", db => db.rounds.put(("pigs", 2), misrecorded))

  expect is_allowed("sam", after_wait: 1h - 1ms, db => db.set_removed("pigs", "ann", true))
  expect not is_allowed("sam", after_wait: 1h, db => db.set_removed("pigs", "ann", true))
  expect is_allowed("sam", after_wait: 1h, db => {
    db.rounds.put(("pigs", 2), closed_round())
    db.set_removed("pigs", "ann", true)
  })
}

test "a finished class takes no new rounds or trainees" {
  is_finished = each(false, true)
  var pigs = sample_state()
  edit_round(edit pigs, 2, it => it.is_closed = true)
  expect pigs.classes.update("pigs", class => class.is_finished = is_finished)

  takes_round = is_allowed_from(pigs, "sam", 0s, db => db.rounds.put(("pigs", 3), new_round()))
  takes_di =
    is_allowed_from(pigs, "di", 0s, db => db.enrollments.put(("pigs", "di"), Enrollment {}))
  expect takes_round == not is_finished and takes_di == not is_finished
  expect is_allowed_from(pigs, "sam", 0s, db => db.enrollments.put(("pigs", "cy"), Enrollment {}))
}

test "a feed doesn't change once round 1 has opened" {
  var stricter = class_of("sam")
  stricter.feed.protein.min = 17.0
  expect is_allowed("sam", db => db.classes.put("cows", stricter))
  expect not is_allowed("sam", db => db.classes.put("pigs", stricter))
  expect not is_allowed("sam", db => db.classes.remove("pigs"))
}

test "a round's allowance doesn't change once a recipe is in" {
  expect is_allowed("sam", db => edit_round(edit db, 2, it => it.terms.allowance = 1))
  var begun = sample_state()
  put_recipe(edit begun, 2, "ann", [55, 25, 20])
  expect not is_allowed_from(
    begun,
    "sam",
    0s,
    db => edit_round(edit db, 2, it => it.terms.allowance = 1),
  )
  expect is_allowed_from(begun, "sam", 0s, db => edit_round(edit db, 2, it => it.deadline = none))
  expect is_allowed_from(begun, "sam", 0s, db => reprice(edit db, 2))
}

test "a round is marked as repriced just if its prices have ever changed" {
  expect not is_allowed("sam", db => edit_round(edit db, 2, it => it.terms.prices[0] = 0.99))
  marked = Round { ..new_round(), is_repriced: true }
  expect not is_allowed("sam", db => db.rounds.put(each(("cows", 1), ("pigs", 2)), marked))

  var corrected = sample_state()
  reprice(edit corrected, 2)
  expect is_allowed_from(corrected, "sam", 0s, db => db.rounds.put(("pigs", 2), marked))
  expect not is_allowed_from(corrected, "sam", 0s, db => db.rounds.put(("pigs", 2), new_round()))
}

test "a trainee of the class hands in their own recipe, and none is removed" {
  expect is_allowed("bo", db => put_recipe(edit db, 2, "bo", [60, 25, 15]))
  expect not is_allowed(each("ann", "sam"), db => put_recipe(edit db, 2, "bo", [60, 25, 15]))
  outsider = each("cy", "di", "sam")
  expect not is_allowed(outsider, db => put_recipe(edit db, 2, outsider, [60, 25, 15]))
  expect not is_allowed("ann", db => db.recipes.remove(("pigs", 1, "ann")))
}

test "a recipe only changes while its round is open" {
  expect not is_allowed("ann", db => put_recipe(edit db, each(1, 3), "ann", [59, 25, 16]))
  expect is_allowed("ann", after_wait: 1h - 1ms, db => put_recipe(edit db, 2, "ann", [59, 25, 16]))
  expect not is_allowed("ann", after_wait: 1h, db => put_recipe(edit db, 2, "ann", [59, 25, 16]))
}

test "a recipe weighs 100 kg, meets every limit and is within the allowance" {
  expect is_allowed("ann", db => put_recipe(edit db, 2, "ann", [55, 25, 20]))
  expect not is_allowed("ann", db => put_recipe(edit db, 2, "ann", [54, 25, 21]))
  expect not is_allowed("bo", db => put_recipe(edit db, 2, "bo", [60, 25, 14]))
  expect not is_allowed("bo", db => put_recipe(edit db, 2, "bo", [66, 19, 15]))
}

test "a trainee with no recipe of their own swaps from the starting recipe, if there is one" {
  expect is_allowed("bo", db => put_recipe(edit db, 2, "bo", [55, 25, 20]))
  expect not is_allowed("bo", db => put_recipe(edit db, 2, "bo", [54, 25, 21]))

  var uncounted = sample_state()
  edit_round(edit uncounted, 1, it => it.removed_ids = ["ann"])
  uncounted.openings.put(("pigs", 2), Opening { starting_mix: none })
  expect is_allowed_from(uncounted, "bo", 0s, db => put_recipe(edit db, 2, "bo", [76, 22, 2]))
}

test "a round has one price for each ingredient" {
  var round = new_round()
  round.terms.prices = if each(true, false) { [0.20, 0.50] } else { [0.20, 0.50, 0.10, 0.30] }
  expect not is_allowed("sam", db => db.rounds.put(("cows", 1), round))
  round.is_repriced = true
  expect not is_allowed("sam", db => db.rounds.put(("pigs", 2), round))
  expect is_allowed("sam", db => reprice(edit db, 2))
}

test "a round's benchmark meets every limit" {
  bad: List<Mix> = [[], [60, 25, 14], [54, 20, 26], [58, 17, 25], [49, 26, 25]]
  round = Round { ..new_round(), benchmark: bad[each(0..bad.size)] }
  expect not is_allowed("sam", db => db.rounds.put(each(("cows", 1), ("pigs", 2)), round))
  expect is_allowed("sam", db => edit_round(edit db, 2, it => it.benchmark = [76, 22, 2]))
}

// A start has no earlier state, so the rule that rounds open in order can't catch these.
test "a class's rounds follow one another from 1, even in the rows that a release starts with" {
  (numbers_and_closed, is_sound) = each(
    ([(1, true), (2, false)], true),
    ([(1, false), (2, false)], false),
    ([(1, true), (3, false)], false),
    ([(2, true), (3, false)], false),
    ([(0, true), (1, false)], false),
  )

  empty = State {}
  var found = copy empty
  for (number, is_closed) in numbers_and_closed {
    found.rounds.insert(("pigs", number), Round { ..new_round(), is_closed })
  }

  expect rules.rounds_have_no_gaps(empty, found) == is_sound
}

// At a start, nothing else checks the recipes that another release saved.
test "a recipe is its trainee's and fits its feed, even in the rows that a release starts with" {
  cases: List<(Int, Text, Mix, Bool)> = [
    (1, "bo", [60, 25, 15], true),
    (3, "bo", [60, 25, 15], false),
    (1, "ann", [60, 25, 15], false),
    (1, "bo", [60, 40], false),
    (1, "bo", [58, 17, 25], false),
  ]

  for (number, owner, mix, is_sound) in cases {
    before = sample_state()
    var found = copy before
    found.recipes.insert(("pigs", number, "bo"), Private(owner, Recipe { mix, note: "" }))
    expect rules.recipes_are_batches(before, found) == is_sound
  }
}

fn close_with(edit db: State, reach: Reach) {
  db.rounds.put(("pigs", 2), closed_round())
  db.reaches.put(("pigs", 2), [reach])
}

test "best moves are only saved as their round closes, and never change" {
  reach = Reach { from: [60, 25, 15], to: [60, 20, 20], is_cheapest: true }
  expect is_allowed("sam", db => close_with(edit db, reach))
  expect not is_allowed("sam", db => db.reaches.put(("pigs", each(1, 2, 3)), [reach]))

  var closed = sample_state()
  close_with(edit closed, reach)
  expect not is_allowed_from(closed, "sam", 0s, db => db.reaches.put(("pigs", 2), []))
  expect not is_allowed_from(closed, "sam", 0s, db => db.reaches.remove(("pigs", 2)))
}

test "a best move is one that its round allowed" {
  cases: List<(Mix?, Mix, Bool)> = [
    (some([60, 25, 15]), [60, 25, 15], true),
    (some([60, 25, 15]), [60, 19, 21], false),  // It swaps 6 kg.
    (some([60, 25, 15]), [59, 26, 15], false),  // It's dearer than keeping the recipe.
    (some([57, 18, 25]), [58, 17, 25], false),  // It has too little protein.
    (none, [57, 18, 25], true),
    (none, [60, 25, 15], false),
  ]

  for (from, to, is_sound) in cases {
    reach = Reach { from, to, is_cheapest: false }
    expect is_allowed("sam", db => close_with(edit db, reach)) == is_sound
  }
}
