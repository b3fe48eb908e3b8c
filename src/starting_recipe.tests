// Sitting out doesn't pay. rounds.tests has the prices, and each round allows 5 kg.
import calls { Edit }
import server/scenarios { TestClient }
import ./main { play }
import ./recipes { class_in_round_1, close_latest, next_round, submit }
import ./results { summary, Batch }
import ./roster { enrolled, trainee_id }
import ./rounds { plan_for }

with scenarios

fn standings(viewer: TestClient, id: Str) -> List<Text> {
  viewer.send(Server.results.standings(id)).trainees.map(summary)
}

fn batch_in(number: Int, trainee: TestClient, id: Str) -> Batch {
  batches = trainee.send(Server.results.debrief(id, number))
  copy (batches.first_where(batch => batch.is_me) else panic("they're listed"))
}

fn set_removed(senior: TestClient, id: Str, name: Str, is_removed: Bool) {
  senior.send(Server.roster.set_removed(id, trainee_id(senior, id, name), is_removed))
}

test "a trainee who misses round 1 is given a recipe, and ends behind one who plays well" {
  play(() => {
    (sam, ann, id) = class_in_round_1()
    bo = enrolled(sam, id, "bo")
    submit(ann, id, [57, 18, 25], note: "Bran is cheap.")
    next_round(sam, id)
    expect Batch { ..batch_in(1, bo, id), best: none } == Batch {
      name: "bo",
      is_me: true,
      move: :given,
      mix: [57, 18, 25],
      note: "",
      cost: 22.90,
      best: none,
    }

    expect submit(bo, id, [76, 22, 2]) fails e
      and e.message == "That swaps 23 kg, and this round allows 5 kg."
    submit(ann, id, [61, 18, 21])
    close_latest(sam, id)
    expect standings(sam, id) == ["ann: 22.90 #1, 54.30 #1", "bo: 22.90 #1, 55.10 #2"]
    expect batch_in(2, bo, id).move is :kept
  })
}

// Di's round 3 costs 55 × 0.30 + 30 × 0.25 + 15 × 0.20 = 27.00.
test "a latecomer has the starting recipe, and not what its author has made of it since" {
  play(() => {
    (sam, ann, id) = class_in_round_1()
    cy = enrolled(sam, id, "cy")
    submit(ann, id, [57, 18, 25])
    submit(cy, id, [60, 25, 15])
    next_round(sam, id)
    submit(cy, id, [65, 23, 12])
    next_round(sam, id)

    di = enrolled(sam, id, "di")
    expect [1, 2].map(number => batch_in(number, di, id).cost) == [26.00, 33.00]
    expect di.send(Server.recipes.bench(id))?.recipe.mix == some([60, 25, 15])
    expect submit(di, id, [54, 30, 16]) fails e and e.message.starts_with("That swaps 6 kg")
    submit(di, id, [55, 30, 15])
    close_latest(sam, id)
    expect standings(sam, id) == [
      "ann: 22.90 #1, 55.10 #1, 81.70 #1",
      "cy: 26.00 #2, 57.60 #2, 85.25 #2",
      "di: 26.00 #2, 59.00 #3, 86.00 #3",
    ]
  })
}

test "of two recipes that cost the same, the one with more corn is given, whoever wrote it" {
  is_anns = each(false, true)
  play(() => {
    (sam, ann, id) = class_in_round_1()
    (bo, cy) = (enrolled(sam, id, "bo"), enrolled(sam, id, "cy"))
    submit(if is_anns { cy } else { ann }, id, [60, 25, 15])
    submit(if is_anns { ann } else { cy }, id, [64, 24, 12])
    close_latest(sam, id)
    expect batch_in(1, bo, id).mix == some([64, 24, 12])
  })
}

test "of two that have as much corn too, the one with more soy is given" {
  is_anns = each(false, true)
  play(() => {
    (sam, ann, id) = class_in_round_1()
    var level = plan_for(1)
    level.terms.prices = [0.20, 0.20, 0.20]
    _ = sam.send(Server.rounds.correct(id, 1, Edit.of(plan_for(1), level)))
    (bo, cy) = (enrolled(sam, id, "bo"), enrolled(sam, id, "cy"))
    submit(if is_anns { cy } else { ann }, id, [60, 24, 16])
    submit(if is_anns { ann } else { cy }, id, [60, 25, 15])
    close_latest(sam, id)
    expect batch_in(1, bo, id).mix == some([60, 25, 15])
  })
}

test "a removed trainee's recipe counts just if they were still in when the round closed" {
  is_removed_first = each(true, false)
  play(() => {
    (sam, ann, id) = class_in_round_1()
    (bo, mal) = (enrolled(sam, id, "bo"), enrolled(sam, id, "mal"))
    submit(ann, id, [57, 18, 25])
    submit(mal, id, [67, 33, 0])
    if is_removed_first { set_removed(sam, id, "mal", true) }
    next_round(sam, id)
    if not is_removed_first { set_removed(sam, id, "mal", true) }
    close_latest(sam, id)

    given: Mix = if is_removed_first { [57, 18, 25] } else { [67, 33, 0] }
    bos: Text = if is_removed_first { "bo: 22.90 #1, 55.10 #1" } else { "bo: 29.90 #2, 63.10 #2" }
    expect batch_in(2, bo, id).mix == given
    expect standings(sam, id) == ["ann: 22.90 #1, 55.10 #1", bos]

    set_removed(sam, id, "mal", false)
    rank = if is_removed_first { 3 } else { 2 }
    expect standings(sam, id)
      == ["ann: 22.90 #1, 55.10 #1", bos, "mal: 29.90 #{rank}, 63.10 #{rank}"]
  })
}

test "until there's a starting recipe, having none costs the benchmark, and a first is free" {
  play(() => {
    (sam, ann, id) = class_in_round_1()
    bo = enrolled(sam, id, "bo")
    next_round(sam, id)
    submit(ann, id, [76, 22, 2])
    close_latest(sam, id)
    expect batch_in(1, bo, id).mix is none and batch_in(1, ann, id).move is :no_recipe
    expect batch_in(2, bo, id).move is :given and batch_in(2, bo, id).mix == some([76, 22, 2])
    expect standings(sam, id) == ["ann: 22.90 #1, 52.10 #1", "bo: 22.90 #1, 52.10 #1"]
  })
}

// Bo's recipe would be the dearer at round 1's prices, and Ann's is at round 2's.
test "a recipe that a restored trainee keeps can become the starting recipe, at the new prices" {
  play(() => {
    (sam, ann, id) = class_in_round_1()
    (bo, cy) = (enrolled(sam, id, "bo"), enrolled(sam, id, "cy"))
    submit(ann, id, [57, 18, 25])
    for name in ["ann", "cy"] { set_removed(sam, id, name, true) }
    next_round(sam, id)
    set_removed(sam, id, "ann", false)
    submit(bo, id, [76, 22, 2])
    close_latest(sam, id)

    set_removed(sam, id, "cy", false)
    expect batch_in(1, cy, id).move is :no_recipe
    expect batch_in(2, cy, id).move is :given and batch_in(2, cy, id).mix == some([57, 18, 25])
  })
}
