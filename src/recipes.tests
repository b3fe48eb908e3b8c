import tasks
import server/scenarios { TestClient, anonymous, kill, start, wait }
import ./account { joined }
import ./main { play }
import ./results
import ./roster { enrolled, trainee_id }
import ./rounds { open_next, plan_for, sams_class }

with scenarios

// Makes the call that a trainee's page would make now.
pub fn handing_in(
  trainee: TestClient,
  id: Str,
  mix: Mix,
  note: Remark = "",
) -> calls.ExportCall<Recipe> {
  shown = trainee.send(Server.recipes.bench(id)) else panic("no round is open")
  terms = copy trainee.send(Server.rounds.list(id))[shown.number - 1].plan.terms
  Server.recipes.hand_in(
    id,
    shown.number,
    Seen.of(terms),
    Edit.of(shown.recipe, Recipe { mix, note }),
  )
}

pub fn submit(trainee: TestClient, id: Str, mix: Mix, note: Remark = "") {
  _ = trainee.send(handing_in(trainee, id, mix, note))
}

pub fn close_latest(senior: TestClient, id: Str) {
  senior.send(Server.rounds.close(id, senior.send(Server.rounds.list(id)).size))
}

pub fn next_round(senior: TestClient, id: Str, allowance: Kilograms = 5) {
  close_latest(senior, id)
  open_next(senior, id, allowance)
}

// Returns Sam, their trainee Ann, and the id of their class, whose round 1 is open.
pub fn class_in_round_1() -> (TestClient, TestClient, Text) {
  (sam, id) = sams_class()
  ann = enrolled(sam, id, "ann")
  open_next(sam, id)
  (sam, ann, id)
}

fn handed_in_by(trainee: TestClient, id: Str) -> Mix? {
  shown = try trainee.send(Server.recipes.bench(id))
  if shown.is_handed_in { shown.recipe.mix } else { none }
}

test "the server refuses a recipe that misses the weight or a limit, and says why" {
  play(() => {
    (_, ann, id) = class_in_round_1()
    refused: List<(Mix, Text)> = [
      ([], "That recipe doesn't match this class's ingredients."),
      ([60, 25, 15, 0], "That recipe doesn't match this class's ingredients."),
      ([60, 25, 14], "The batch weighs 99 kg. Add 1 kg."),
      ([54, 20, 26], "Bran is limited to 25 kg, and you have 26 kg."),
      ([58, 17, 25], "Protein is 15.97%, and has to be at least 16.0%."),
      ([49, 26, 25], "Fiber is 5.04%, and has to be at most 5.0%."),
    ]

    for (mix, message) in refused { expect submit(ann, id, mix) fails e and e.message == message }
    expect handed_in_by(ann, id) is none
  })
}

test "kilograms that aren't whole, or are negative, are refused" {
  play(() => {
    (_, ann, id) = class_in_round_1()
    var call = handing_in(ann, id, [60, 25, 15])
    call.body = call.body.replace("60,25,15", each("59.5,25.5,15", "80,25,-5"))
    expect ann.post_call(call).status() == 400
    expect handed_in_by(ann, id) is none
  })
}

test "handing in twice doesn't double the allowance, and skipping a round doesn't either" {
  play(() => {
    (sam, ann, id) = class_in_round_1()
    submit(ann, id, [60, 25, 15])
    next_round(sam, id)
    if each(false, true) { next_round(sam, id) }

    submit(ann, id, [65, 25, 10])
    expect submit(ann, id, [66, 25, 9]) fails e
      and e.message == "That swaps 6 kg, and this round allows 5 kg."
    expect handed_in_by(ann, id) == some([65, 25, 10])

    submit(ann, id, [55, 25, 20])
    next_round(sam, id)
    expect ann.send(Server.recipes.bench(id))?.last == some([55, 25, 20])
  })
}

test "neither joining late nor being removed and restored gives a fresh start" {
  play(() => {
    (sam, ann, id) = class_in_round_1()
    submit(ann, id, [60, 25, 15])
    next_round(sam, id)
    expect submit(enrolled(sam, id, "bo"), id, [76, 22, 2]) fails e
      and e.message.starts_with("That swaps 16 kg")

    call = handing_in(ann, id, [60, 25, 15])
    sam.send(Server.roster.set_removed(id, trainee_id(sam, id, "ann"), true))
    expect ann.send(call) fails e and e.kind is :not_found
    sam.send(Server.roster.set_removed(id, trainee_id(sam, id, "ann"), false))
    expect submit(ann, id, [76, 22, 2]) fails e and e.message.starts_with("That swaps 16 kg")
  })
}

test "only a trainee of the class can hand in" {
  play(() => {
    (sam, ann, id) = class_in_round_1()
    call = handing_in(ann, id, [60, 25, 15])
    expect anonymous().send(call) fails e and e.kind is :signed_out
    expect joined("mal").send(call) fails e and e.kind is :not_found
    expect sam.send(call) fails e and e.kind is :forbidden
  })
}

test "a recipe for a round that has closed isn't taken, or moved to the next" {
  play(() => {
    (sam, id) = sams_class()
    ann = enrolled(sam, id, "ann")
    open_next(sam, id, deadline: Clock.now() + 1h)
    call = handing_in(ann, id, [60, 25, 15])
    if each(true, false) { next_round(sam, id) } else { wait(1h) }
    expect ann.send(call) fails e and e.message == "Round 1 has closed, so that wasn't saved."
    expect handed_in_by(ann, id) is none
  })
}

test "the allowance can be changed until a recipe is in, and the rest until the deadline" {
  play(() => {
    (sam, ann, id) = class_in_round_1()
    at_old_prices = handing_in(ann, id, [60, 25, 15])
    plan = plan_for(2, allowance: 7)
    _ = sam.send(Server.rounds.correct(id, 1, Edit.of(plan_for(1), plan)))
    expect ann.send(at_old_prices) fails e and e.message.starts_with("The senior has corrected")

    submit(ann, id, [60, 25, 15])
    expect sam.send(Server.rounds.correct(id, 1, Edit.of(plan, plan_for(2)))) fails e
      and e.message == "A recipe has been handed in, so the allowance can't change now."
    timed = plan_for(3, allowance: 7, deadline: Clock.now() + 1h)
    _ = sam.send(Server.rounds.correct(id, 1, Edit.of(plan, timed)))
    wait(1h)
    expect sam.send(Server.rounds.correct(id, 1, Edit.of(timed, plan))) fails e
      and e.message == "Round 1 has closed, so that wasn't saved."
  })
}

test "when trainees hand in as the round closes, just those who were told so are counted" {
  play(() => {
    simulate(only: [], () => {
      (sam, id) = sams_class()
      trainees = ["ann", "bo", "cy"].map(name => enrolled(sam, id, name))
      open_next(sam, id)
      sent = trainees.map(trainee => handing_in(trainee, id, [60, 25, 15]))
      replies = tasks.map_index(4, i => {
        if i == 3 {
          sam.post_call(Server.rounds.close(id, 1))
        } else {
          trainees[i].post_call(sent[i])
        }
      })

      open_next(sam, id)
      for i, trainee in trainees {
        batches = trainee.send(Server.results.debrief(id, 1))
        has_recipe = batches.any(batch => batch.is_me and batch.move is :first_recipe)
        expect has_recipe == (replies[i].status() == 200)
      }
    })
  })
}

test "a recipe is saved once, even if the server crashes or its disk fails" {
  play(() => {
    (_, ann, id) = class_in_round_1()
    (same_press, call) =
      (ann.with_header("idempotency-key", "k1"), handing_in(ann, id, [60, 25, 15]))
    _ = simulate(() => same_press.post_call(call))
    _ = same_press.send(call)
    kill()
    start([])
    expect handed_in_by(ann, id) == some([60, 25, 15])
  })
}
