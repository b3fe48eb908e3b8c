import tasks
import server/scenarios { TestClient, kill, start, wait }
import ../share/feed { small_feed, Kilograms, Limit }
import ./classes { started_class }
import ./main { play }
import ./people { invited }
import ./roster { enrolled }

with scenarios

// The prices of corn, soy and bran in the first three rounds.
pub table prices_in(number: Int) -> List<Price> {
  1    => [0.20, 0.50, 0.10]
  2    => [0.20, 0.60, 0.40]
  else => [0.30, 0.25, 0.20]
}

pub fn plan_for(number: Int, allowance: Kilograms = 5, deadline: Moment? = none) -> Plan {
  Plan { terms: Terms { prices: prices_in(number), allowance, news: "" }, deadline }
}

pub fn open_next(senior: TestClient, id: Str, allowance: Kilograms = 5, deadline: Moment? = none) {
  number = senior.send(Server.rounds.list(id)).size + 1
  senior.send(opening(id, number, plan_for(number, allowance, deadline)))
}

fn opening(id: Str, number: Int, plan: Plan) -> calls.ExportCall<()> {
  Server.rounds.open(id, number, Seen.of(small_feed()), plan)
}

// Returns Sam, who is a senior, and the id of their new class.
pub fn sams_class() -> (TestClient, Text) {
  (sam, _) = invited("sam", :senior)
  id = started_class(sam)
  (sam, id)
}

test "rounds open one at a time, and a stale Close doesn't close the next" {
  play(() => {
    (sam, id) = sams_class()
    expect sam.send(opening(id, each(-1, 0, 2), plan_for(1))) fails e and e.kind is :invalid
    open_next(sam, id)
    expect sam.send(opening(id, 1, plan_for(1))) fails e
      and e.message == "Round 1 has already been opened."
    expect open_next(sam, id) fails e and e.message == "Close the round before this one first."

    sam.send(Server.rounds.close(id, 1))
    open_next(sam, id)
    sam.send(Server.rounds.close(id, 1))
    expect sam.send(Server.rounds.list(id)).map(round => round.is_closed) == [true, false]
  })
}

test "of three presses that open a round at once, one does" {
  play(() => {
    (sam, id) = sams_class()
    replies = tasks.map_index(3, i => sam.post_call(opening(id, 1, plan_for(i + 1))))
    expect replies.count(reply => reply.status() == 200) == 1
    expect sam.send(Server.rounds.list(id)).size == 1
  })
}

test "a round doesn't open on a past deadline, missing prices, or a feed that has changed" {
  play(() => {
    (sam, id) = sams_class()
    expect open_next(sam, id, deadline: Clock.now() - 1s) fails e
      and e.message == "That time has already passed."

    var short = plan_for(1)
    _ = short.terms.prices.pop()
    expect sam.send(opening(id, 1, short)) fails e
      and e.message == "Give each ingredient one price."

    too_rich = Feed { ..small_feed(), protein: Limit { min: 45.0, max: 50.0 } }
    _ = sam.send(Server.classes.set_feed(id, Edit.of(small_feed(), too_rich)))
    expect open_next(sam, id) fails e and e.code == "changed_elsewhere"
    expect sam.send(Server.rounds.open(id, 1, Seen.of(too_rich), plan_for(1))) fails e
      and e.message.starts_with("No 100 kg batch could be found")
  })
}

test "the feed is fixed once round 1 has opened" {
  play(() => {
    (sam, id) = sams_class()
    open_next(sam, id)
    renamed = Edit.of(small_feed(), Feed { ..small_feed(), name: "Finisher" })
    expect sam.send(Server.classes.set_feed(id, renamed)) fails e
      and e.message == "The feed can't change now that round 1 has opened."
  })
}

test "a round closes at its deadline, even if that's moved or the server was down for it" {
  play(() => {
    ((sam, id), now) = (sams_class(), Clock.now())
    open_next(sam, id, deadline: now + 1h)
    later = Edit.of(plan_for(1, deadline: now + 1h), plan_for(1, deadline: now + 2h))
    _ = sam.send(Server.rounds.correct(id, 1, later))
    wait(119m)
    expect not sam.send(Server.rounds.list(id))[0].is_closed

    is_down = each(false, true)
    if is_down { kill() }
    wait(2m)
    if is_down { start([]) }
    wait(2s)
    expect sam.send(Server.rounds.list(id))[0].is_closed

    reopening = Edit.of(plan_for(1, deadline: now + 2h), plan_for(1))
    expect sam.send(Server.rounds.correct(id, 1, reopening)) fails e
      and e.message == "Round 1 has closed, so that wasn't saved."
  })
}

test "the benchmark follows a corrected price, and trainees see it once the round closes" {
  play(() => {
    (sam, id) = sams_class()
    ann = enrolled(sam, id, "ann")
    open_next(sam, id)
    expect sam.send(Server.rounds.list(id))[0].benchmark == some([57, 18, 25])
    _ = sam.send(Server.rounds.correct(id, 1, Edit.of(plan_for(1), plan_for(2))))
    expect ann.send(Server.rounds.list(id))[0].benchmark is none
    expect ann.send(Server.rounds.preview(id, prices_in(2))) fails e and e.kind is :forbidden

    sam.send(Server.rounds.close(id, 1))
    expect ann.send(Server.rounds.list(id))[0].benchmark == some([76, 22, 2])
  })
}

test "nobody else can open, correct or close a senior's rounds" {
  play(() => {
    (sam, id) = sams_class()
    open_next(sam, id)
    (other, kind) = if each(true, false) {
      (enrolled(sam, id, "ann"), calls.CallErrorKind.forbidden)
    } else {
      (invited("tess", :senior).0, calls.CallErrorKind.not_found)
    }

    expect other.send(opening(id, 2, plan_for(2))) fails e and e.kind == kind
    expect other.send(Server.rounds.correct(id, 1, Edit.of(plan_for(1), plan_for(2)))) fails e
      and e.kind == kind
    expect other.send(Server.rounds.close(id, 1)) fails e and e.kind == kind
  })
}
