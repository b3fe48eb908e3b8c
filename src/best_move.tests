// The best move that each trainee had. rounds.tests has the prices, and a round allows 5 kg.
import calls { Seen }
import test_tabs { BrowserTab, css }
import server/scenarios { TestClient, becomes_true, kill, start }
import ../share/feed { small_feed }
import ./account { joined }
import ./main { play }
import ./recipes { class_in_round_1, close_latest, next_round, submit }
import ./results
import ./roster { enrolled, trainee_id }
import ./rounds { open_next, plan_for, prices_in }

with scenarios, test_tabs

pub data Group { id: Text, sam: TestClient, ann: TestClient, bo: TestClient, cy: TestClient }

// Bo never hands in, so he's given Cy's first recipe.
pub fn group_after(round_count: Int) -> Group {
  (sam, ann, id) = class_in_round_1()
  (bo, cy) = (enrolled(sam, id, "bo"), enrolled(sam, id, "cy"))
  submit(ann, id, [57, 18, 25])
  submit(cy, id, [60, 25, 15])
  if round_count >= 2 {
    next_round(sam, id)
    submit(ann, id, [61, 18, 21])
    submit(cy, id, [65, 23, 12])
  }

  if round_count >= 3 {
    next_round(sam, id)
    submit(cy, id, [60, 23, 17])
  }

  close_latest(sam, id)
  Group { id, sam, ann, bo, cy }
}

// Each trainee's best move with its cost, what they missed, and what was out of reach.
fn best_moves(viewer: TestClient, id: Str, number: Int) -> List<Text> {
  viewer.send(Server.results.debrief(id, number))
    .map(batch => {
      BestMove { mix, cost, shortfall, .. } = batch.best else panic("every trainee has one")
      expect shortfall.is_cheapest
      amounts = mix.map(kg => "{kg}").join("/")
      "{batch.name} {amounts} {cost} {shortfall.missed} {shortfall.out_of_reach}"
    })
    .sorted()
}

// Each trainee's rank, name, running cost, total missed and total out of reach.
fn standings(viewer: TestClient, id: Str) -> List<Text> {
  cells = viewer.open_tab("/classes/{id}/standings").texts(css("tbody td"))
  cells.chunks(7).map(row => "{row[0]} {row[1].cut(' ').0} {row[3]} {row[5]} {row[6]}")
}

fn table_rows(tab: BrowserTab) -> List<Text> {
  tab.texts(css(".best-moves tbody td")).chunks(6).map(row => row.join(" | "))
}

test "each closed round has the cheapest batch that it would have accepted from each trainee" {
  play(() => {
    Group { id, bo, .. } = group_after(3)
    expect best_moves(bo, id, 1) == [
      "ann 57/18/25 22.90 0.00 0.00",
      "bo 57/18/25 22.90 3.10 0.00",
      "cy 57/18/25 22.90 3.10 0.00",
    ]
    expect best_moves(bo, id, 2) == [
      "ann 61/18/21 31.40 0.00 2.20",
      "bo 65/20/15 31.00 2.00 1.80",
      "cy 65/20/15 31.00 0.60 1.80",
    ]
    expect best_moves(bo, id, 3) == [
      "ann 56/19/25 26.55 0.45 0.30",
      "bo 55/25/20 26.75 0.50 0.50",
      "cy 60/23/17 27.15 0.00 0.90",
    ]
  })
}

test "a latecomer has an absentee's best moves, and no removal or restart changes anyone's" {
  play(() => {
    Group { id, sam, .. } = group_after(3)
    shown = [1, 2, 3].map(number => best_moves(sam, id, number))
    di = enrolled(sam, id, "di")
    cys = trainee_id(sam, id, "cy")
    sam.send(Server.roster.set_removed(id, cys, true))
    kill()
    start([])
    sam.send(Server.roster.set_removed(id, cys, false))
    for i, before in shown {
      expect best_moves(di, id, i + 1) == before + [before[1].replace("bo", "di")]
    }

    expect standings(sam, id) == [
      "1 ann $81.30 $0.45 $2.50",
      "2 cy $84.75 $3.70 $2.70",
      "3 bo $86.25 $5.60 $2.30",
      "3 di $86.25 $5.60 $2.30",
    ]
  })
}

test "a trainee who stood removed when a round closed has a best move in it once restored" {
  play(() => {
    Group { id, sam, ann, .. } = group_after(1)
    anns = trainee_id(sam, id, "ann")
    sam.send(Server.roster.set_removed(id, anns, true))
    next_round(sam, id)
    close_latest(sam, id)
    sam.send(Server.roster.set_removed(id, anns, false))
    expect best_moves(ann, id, 2)[0] == "ann 61/18/21 31.40 0.80 2.20"
  })
}

test "ranks go by running cost, so a trainee who has missed more can still be ahead" {
  play(() => {
    (sam, ann, id) = class_in_round_1()
    di = enrolled(sam, id, "di")
    submit(ann, id, [57, 18, 25])
    submit(di, id, [61, 18, 21])
    next_round(sam, id)
    submit(ann, id, [61, 18, 21])
    submit(di, id, [65, 19, 16])
    close_latest(sam, id)
    expect standings(sam, id) == ["1 di $54.10 $0.40 $1.60", "2 ann $54.30 $0.00 $2.20"]
  })
}

test "of batches that tie, a trainee's own is their best move" {
  mixes: List<Mix> = [[65, 20, 15], [62, 20, 18], [60, 20, 20]]
  own = mixes[each(0..mixes.size)]
  play(() => {
    (sam, ann, id) = class_in_round_1()
    cy = enrolled(sam, id, "cy")
    for trainee in [ann, cy] { submit(trainee, id, [60, 25, 15]) }
    close_latest(sam, id)
    var plan = plan_for(2)
    plan.terms.prices = [0.20, 0.60, 0.20]
    sam.send(Server.rounds.open(id, 2, Seen.of(small_feed()), plan))
    submit(ann, id, own)
    close_latest(sam, id)

    shown = best_moves(sam, id, 2)
    expect shown[0] == "ann {own[0]}/20/{own[2]} 28.00 0.00 0.80"
    expect any bran in 15..=20 { shown[1] == "cy {80 - bran}/20/{bran} 28.00 2.00 0.80" }
  })
}

test "with no allowance, keeping the recipe is the best move" {
  play(() => {
    (sam, ann, id) = class_in_round_1()
    submit(ann, id, [57, 18, 25])
    next_round(sam, id, allowance: 0)
    close_latest(sam, id)
    expect best_moves(ann, id, 2) == ["ann 57/18/25 32.20 0.00 3.00"]
  })
}

test "for anyone who began a round with no recipe, the best move is the benchmark" {
  play(() => {
    (sam, ann, id) = class_in_round_1()
    bo = enrolled(sam, id, "bo")
    next_round(sam, id)
    submit(ann, id, [60, 25, 15])
    close_latest(sam, id)
    expect best_moves(bo, id, 1) == ["ann 57/18/25 22.90 0.00 0.00", "bo 57/18/25 22.90 0.00 0.00"]
    expect best_moves(bo, id, 2) == ["ann 76/22/2 29.20 3.80 0.00", "bo 76/22/2 29.20 3.80 0.00"]
    expect table_rows(bo.open_tab("/classes/{id}/rounds/1"))[0]
      == "ann | No recipe | The benchmark batch Corn 57 kg, Soy 18 kg, Bran 25 kg | $22.90 | $0.00 | $0.00"
  })
}

// At round 1's prices, these batches cost $26.00 and $24.50.
test "a trainee who beats an unfinished search, and the benchmark, has their own as the best move" {
  found = [Reach { from: none, to: [60, 25, 15], is_cheapest: false }]
  best = BestMove(found, prices_in(1), 26.00, none, some([65, 20, 15]))
  expect best.mix == [65, 20, 15] and best.cost == 24.50
  expect best.shortfall == Shortfall { missed: 0, out_of_reach: -1.50, is_cheapest: false }
}

test "a past round spells out each trainee's move and their best one" {
  play(() => {
    Group { id, cy, .. } = group_after(2)
    tab = cy.open_tab("/classes/{id}/rounds/2")
    expect table_rows(tab) == [
      "ann | 4 kg less Bran, 4 kg more Corn | Found the best move Corn 61 kg, Soy 18 kg, Bran 21 kg | $31.40 | $0.00 | $2.20",
      "cy (you) | 2 kg less Soy, 3 kg less Bran, 5 kg more Corn | 5 kg less Soy, 5 kg more Corn Corn 65 kg, Soy 20 kg, Bran 15 kg | $31.00 | $0.60 | $1.80",
      "bo | No change | 5 kg less Soy, 5 kg more Corn Corn 65 kg, Soy 20 kg, Bran 15 kg | $31.00 | $2.00 | $1.80",
    ]

    tab.click("Round 1")
    expect table_rows(tab)[2]
      == "cy (you) | First batch: Corn 60 kg, Soy 25 kg, Bran 15 kg | The benchmark batch Corn 57 kg, Soy 18 kg, Bran 25 kg | $22.90 | $3.10 | $0.00"
  })
}

test "a trainee's first screen has their best move in the last closed round, and not the open one" {
  play(() => {
    Group { id, sam, cy, .. } = group_after(1)
    tab = cy.open_tab("/classes/{id}")
    in_round_1: List<Text> = [
      "First batch: Corn 60 kg, Soy 25 kg, Bran 15 kg",
      "The benchmark batch Corn 57 kg, Soy 18 kg, Bran 25 kg",
      "$22.90",
      "$3.10",
      "$0.00",
    ]
    expect tab.texts(css(".own-best dd")) == in_round_1

    open_next(sam, id)
    submit(cy, id, [65, 23, 12])
    expect becomes_true(15s, () => tab.is_visible("Round 2 is open"))
    expect tab.is_visible("Your best move in round 1")
      and tab.texts(css(".own-best dd")) == in_round_1
    expect cy.send(Server.results.last_best_move(id))?.number == 1
    expect cy.send(Server.results.debrief(id, 2)) fails e and e.kind is :forbidden

    close_latest(sam, id)
    expect becomes_true(15s, () => tab.is_visible("Your best move in round 2"))
    expect tab.texts(css(".own-best dd")) == [
      "2 kg less Soy, 3 kg less Bran, 5 kg more Corn",
      "5 kg less Soy, 5 kg more Corn Corn 65 kg, Soy 20 kg, Bran 15 kg",
      "$31.00",
      "$0.60",
      "$1.80",
    ]
    expect sam.open_tab("/classes/{id}").count(css(".own-best")) == 0
  })
}

test "there's no best move on the first screen until a round has closed" {
  play(() => {
    (_, ann, id) = class_in_round_1()
    expect ann.open_tab("/classes/{id}").count(css(".own-best")) == 0
  })
}

test "a stranger or a removed trainee is sent no best move" {
  play(() => {
    Group { id, sam, cy, .. } = group_after(1)
    sam.send(Server.roster.set_removed(id, trainee_id(sam, id, "cy"), true))
    for outsider in [cy, joined("mal")] {
      expect outsider.send(Server.results.last_best_move(id)) fails e and e.kind is :not_found
    }
  })
}

test "a phone shows the open round and its first ingredient, with the last best move below" {
  play(() => {
    Group { id, sam, cy, .. } = group_after(1)
    tab = cy.open_tab("/classes/{id}")
    tab.resize(390, 800)
    expect tab.bounding_box(css(".own-best")).y < tab.bounding_box(css(".recap")).y

    open_next(sam, id)
    expect becomes_true(15s, () => tab.is_visible("Round 2 is open"))

    // The main menu covers the foot of a phone's screen.
    menu = tab.bounding_box(css("nav[aria-label=Main]"))
    for box in [tab.bounding_box(css(".round-banner h2")), tab.bounding_box("Kilograms of Corn")] {
      expect box.y >= 0 and box.y + box.height <= menu.y and menu.y <= 800
    }

    bench = tab.bounding_box(css(".workbench"))
    expect tab.bounding_box(css(".own-best")).y >= bench.y + bench.height
    expect tab.texts(css(".own-best strong")) == ["$3.10"]
  })
}
