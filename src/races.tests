// Handing in or being removed as a round closes or is corrected. Each input runs the calls in
// another order, so these try many more orders than a simulation of a scene as long.
import calls { Edit }
import tasks
import server/scenarios { TestClient, kill, start, wait }
import ./main { play }
import ./recipes { class_in_round_1, handing_in, submit }
import ./roster { enrolled, trainee_id }
import ./rounds { open_next, plan_for, sams_class }
import ./results
import ../share/feed { Money }

with scenarios

// How long a caller waits before sending, in milliseconds. Ties are common.
type Delay = Int where 0 <= it <= 6

fn hold_back(delay: Delay) {
  if delay > 0 { wait(1ms * delay) }
}

fn has_recipe_in_round_1(trainee: TestClient, id: Str) -> Bool {
  batches = trainee.send(Server.results.debrief(id, 1))
  batches.any(batch => batch.is_me and batch.move is :first_recipe)
}

test "a recipe that's sent as the senior closes the round counts just if its trainee was told so" (
  delays: [Delay; 3],
) {
  play(() => {
    (sam, ann, id) = class_in_round_1()
    trainees = [ann, enrolled(sam, id, "bo")]
    sent = trainees.map(trainee => handing_in(trainee, id, [60, 25, 15]))
    replies = tasks.map_index(3, i => {
      hold_back(delays[i])
      if i < 2 { return trainees[i].post_call(sent[i]) }

      expect sam.post_call(Server.rounds.close(id, 1)).status() == 200
      sam.post_call(Server.results.debrief(id, 1))
    })

    // What was shown the moment that the round closed is final.
    expect replies[2].body == sam.post_call(Server.results.debrief(id, 1)).body
    for i, trainee in trainees {
      expect replies[i].status() == if has_recipe_in_round_1(trainee, id) { 200 } else { 400 }
    }
  })
}

test "a recipe that's sent at the deadline counts just if its trainee was told so" {
  (delay, fraction) = (Delay(each(0..=6)), each(0us, 100us, 999us))
  play(() => {
    (sam, id) = sams_class()
    ann = enrolled(sam, id, "ann")
    deadline = Moment.epoch() + Duration.from_ms(Clock.now().ms() + 1_000) + fraction
    open_next(sam, id, deadline: deadline)
    sent = handing_in(ann, id, [60, 25, 15])
    wait(deadline - 3ms - Clock.now())
    hold_back(delay)
    is_late = Clock.now() >= deadline
    reply = ann.post_call(sent)
    wait(2s)
    expect reply.status() == if has_recipe_in_round_1(ann, id) { 200 } else { 400 }
    expect not is_late or reply.status() == 400
    expect delay > 0 or reply.status() == 200
  })
}

test "of a recipe and a new allowance that are sent together, just one is saved" (
  delays: [Delay; 2],
) {
  play(() => {
    (sam, ann, id) = class_in_round_1()
    sent = handing_in(ann, id, [60, 25, 15])
    wider = plan_for(2, allowance: 9)
    correction = Server.rounds.correct(id, 1, Edit.of(plan_for(1), wider))
    are_saved = tasks.map_index(2, i => {
      hold_back(delays[i])
      (if i == 0 { ann.post_call(sent) } else { sam.post_call(correction) }).status() == 200
    })

    expect are_saved[0] != are_saved[1]
    expect ann.send(Server.recipes.bench(id))?.is_handed_in == are_saved[0]
    expect ann.send(Server.rounds.list(id))[0].plan
      == if are_saved[1] { wider } else { plan_for(1) }
  })
}

test "a recipe and new prices that are sent as the round closes each count just if they were saved" (
  delays: [Delay; 3],
) {
  play(() => {
    (sam, ann, id) = class_in_round_1()
    submit(ann, id, [57, 18, 25])
    sent = handing_in(ann, id, [60, 25, 15])
    statuses = tasks.map_index(3, i => {
      hold_back(delays[i])
      match i {
        0 => ann.post_call(sent).status()
        1 => sam.post_call(Server.rounds.correct(id, 1, Edit.of(plan_for(1), plan_for(2)))).status()
        else => sam.post_call(Server.rounds.close(id, 1)).status()
      }
    })

    expect statuses[2] == 200 and (statuses[1] == 200 or statuses[1] == 400)
    (cost, missed): (Money, Money) = match (statuses[0] == 200, statuses[1] == 200) {
      (false, false) => (22.90, 0.00)
      (true, false) => (26.00, 3.10)
      (false, true) => (32.20, 3.00)
      (true, true) => (33.00, 3.80)
    }

    batch = copy ann.send(Server.results.debrief(id, 1))[0]
    expect batch.cost == cost and batch.best?.shortfall.missed == missed
  })
}

// Mal's recipe costs $29.90, and Bo's $26.00.
fn class_with_a_prank(deadline: Moment?) -> (TestClient, TestClient, Text) {
  (sam, id) = sams_class()
  ann = enrolled(sam, id, "ann")
  open_next(sam, id, deadline: deadline)
  submit(enrolled(sam, id, "bo"), id, [60, 25, 15])
  submit(enrolled(sam, id, "mal"), id, [67, 33, 0])
  (sam, ann, id)
}

fn cost_in_round_1(trainee: TestClient, id: Str) -> Money? {
  trainee.send(Server.results.debrief(id, 1)).first_where(batch => batch.is_me)?.cost
}

test "a removal that's sent as the senior closes the round can't change what was first shown" (
  delays: [Delay; 2],
) {
  play(() => {
    (sam, ann, id) = class_with_a_prank(none)
    removal = Server.roster.set_removed(id, trainee_id(sam, id, "mal"), true)
    costs = tasks.map_index(2, i => {
      hold_back(delays[i])
      sam.send(if i == 0 { copy removal } else { Server.rounds.close(id, 1) })
      if i == 0 { none } else { cost_in_round_1(ann, id) }
    })

    expect costs[1] == cost_in_round_1(ann, id)
    expect costs[1] == 26.00 or costs[1] == 29.90
  })
}

test "a removal counts toward the starting recipe just if it came before the deadline" {
  (lateness, is_down) = each((-1s, false), (0s, false), (1ms, false), (1s, true))
  play(() => {
    deadline = Clock.now() + 1h
    (sam, ann, id) = class_with_a_prank(deadline)
    removal = Server.roster.set_removed(id, trainee_id(sam, id, "mal"), true)
    if is_down { kill() }
    wait(deadline + lateness - Clock.now())
    if is_down { start([]) }
    sam.send(removal)
    wait(3s)
    expect cost_in_round_1(ann, id) == if lateness < 0s { 26.00 } else { 29.90 }
  })
}
