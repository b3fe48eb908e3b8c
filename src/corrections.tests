// Correcting a round's prices after recipes have been handed in for it.
import calls { Edit, Seen }
import test_tabs { BrowserTab, css }
import server/scenarios { TestClient, kill, start, wait }
import ../share/feed { small_feed, Price }
import ./best_move { Group }
import ./class_record { downloaded_rows }
import ./main { play }
import ./recipes { close_latest, handing_in, submit }
import ./results
import ./roster { enrolled }
import ./rounds { plan_for, sams_class, Plan, Terms }

with scenarios, test_tabs

const reasoning = "Your reasoning, which the class reads once the round closes"

fn plan_at(prices: List<Price>) -> Plan {
  Plan { terms: Terms { prices, allowance: 5, news: "" }, deadline: none }
}

const mistyped = plan_at([20.00, 0.50, 0.10])

fn class_with_a_slip() -> Group {
  (sam, id) = sams_class()
  (ann, bo, cy) = (enrolled(sam, id, "ann"), enrolled(sam, id, "bo"), enrolled(sam, id, "cy"))
  sam.send(Server.rounds.open(id, 1, Seen.of(small_feed()), mistyped))
  submit(ann, id, [61, 18, 21], note: "Lean")
  submit(bo, id, [60, 25, 15])
  Group { id, sam, ann, bo, cy }
}

fn Group.correct_the_slip(self) {
  _ = @sam.send(Server.rounds.correct(@id, 1, Edit.of(mistyped, plan_for(1))))
}

// How many of the three benches say that the prices were corrected.
fn Group.count_told(self) -> Int {
  [@ann, @bo, @cy].count(trainee => {
    tab = trainee.open_tab("/classes/{@id}")
    is_told = tab.screen().contains("corrected")
    tab.close()
    is_told
  })
}

fn edit_round(desk: BrowserTab, entries: [(Str, Str)]) {
  desk.click("Edit round")
  for (label, text) in entries { desk.type(label, text) }
  desk.click("Save round")
}

test "a mistyped price is corrected after recipes are in, and every bench says so" {
  play(() => {
    group = class_with_a_slip()
    Group { id, sam, ann, cy, .. } = group
    at_old_prices = handing_in(cy, id, [57, 18, 25])
    expect group.count_told() == 0

    desk = sam.open_tab("/classes/{id}")
    edit_round(desk, [("Price of Corn", "0.20")])
    expect desk.texts(css(".form-error")) == []
    expect desk.texts(css(".market td"))[1] == "$0.20" and desk.is_visible("2 of 3 handed in")
    if each(false, true) {
      kill()
      start([])
    }

    expect group.count_told() == 3
    tab = ann.open_tab("/classes/{id}")
    expect ["Corn", "Soy", "Bran"].map(name => tab.value("Kilograms of {name}"))
      == ["61", "18", "21"]
    expect tab.value(reasoning) == "Lean" and tab.texts(css(".cost")) == ["$23.30"]
    expect tab.has_text(css(".verdict"), "Handed in.")
    expect cy.send(at_old_prices) fails e and e.message.starts_with("The senior has corrected")
    expect cy.send(Server.recipes.bench(id))?.is_handed_in == false
  })
}

test "a corrected round's figures go by the corrected prices, and are final once it closes" {
  play(() => {
    group = class_with_a_slip()
    Group { id, sam, ann, .. } = group
    group.correct_the_slip()
    close_latest(sam, id)
    expect ann.send(Server.rounds.list(id))[0].benchmark == some([57, 18, 25])
    expect ann.send(Server.results.standings(id)).benchmark == [22.90]
    expect ann.send(Server.results.debrief(id, 1)).map(batch => {
      "{batch.name} {batch.cost} {batch.best?.shortfall.missed else panic("each has one")}"
    }) == ["ann 23.30 0.40", "bo 26.00 3.10", "cy 26.00 3.10"]

    // Cy is given Bo's recipe, though Ann's was the costlier at the mistyped price.
    expect downloaded_rows(sam, id) == [
      "1,ann,ann@example.com,yes,61,18,21,23.30,23.30,1,0.40,yes,Lean",
      "1,bo,bo@example.com,yes,60,25,15,26.00,26.00,2,3.10,yes,",
      "1,cy,cy@example.com,no,60,25,15,26.00,26.00,2,3.10,yes,",
    ]
    expect sam.send(Server.rounds.correct(id, 1, Edit.of(plan_for(1), plan_for(2)))) fails e
      and e.message == "Round 1 has closed, so that wasn't saved."
    expect group.count_told() == 0
  })
}

test "once a recipe is in, the news and the prices can change, but not the allowance" {
  play(() => {
    group = class_with_a_slip()
    Group { id, sam, bo, .. } = group
    group.correct_the_slip()
    close_latest(sam, id)
    sam.send(Server.rounds.open(id, 2, Seen.of(small_feed()), plan_at([0.20, 0.60, 0.04])))
    expect group.count_told() == 0

    submit(bo, id, [60, 20, 20])
    desk = sam.open_tab("/classes/{id}")
    edit_round(desk, [("Market news, if any", "Bran is scarce.")])
    expect desk.texts(css(".news")) == ["Bran is scarce."] and group.count_told() == 0

    bench = bo.open_tab("/classes/{id}")
    edit_round(desk, [("Price of Bran", "0.40"), ("Swap allowance, kg", "10")])
    expect desk.is_visible("A recipe has been handed in, so the allowance can't change now.")
    wait(15s)
    expect bench.texts(css(".cost")) == ["$24.80"] and bench.is_visible("Swap up to 5 kg")
    expect group.count_told() == 0

    desk.type("Swap allowance, kg", "5")
    desk.click("Save round")
    wait(15s)
    expect bench.texts(css(".cost")) == ["$32.00"] and bench.screen().contains("corrected")

    submit(bo, id, [65, 23, 12])
    close_latest(sam, id)
    expect bo.send(Server.results.standings(id)).trainees
        .map(it => { "{it.name} {it.scores[1].running_cost}" })
      == ["ann 54.70", "bo 57.60", "cy 59.00"]
  })
}

test "an open bench follows a correction, and stops the next press so that it's looked at" {
  (label, text, verb, cost) = each(
    ("Price of Corn", "0.20", "corrected", "$22.90"),
    ("Market news, if any", "Corn is dear.", "changed", "$1,151.50"),
  )

  play(() => {
    Group { id, sam, bo, .. } = class_with_a_slip()
    (bench, stale) = (bo.open_tab("/classes/{id}"), handing_in(bo, id, [57, 18, 25]))
    for (name, kg) in [("Corn", "57"), ("Soy", "18"), ("Bran", "25")] {
      bench.type("Kilograms of {name}", kg)
    }

    edit_round(sam.open_tab("/classes/{id}"), [(label, text)])
    wait(15s)
    expect bench.texts(css(".cost")) == [cost]
    bench.click("Hand in recipe")
    expect bench.has_text(css(".form-error"), "this has changed since you opened it")
    expect bo.send(stale) fails e and e.message.starts_with("The senior has {verb} this round.")
    expect bo.send(Server.recipes.bench(id))?.recipe.mix == some([60, 25, 15])
    bench.click("Hand in recipe")
    expect bo.send(Server.recipes.bench(id))?.recipe.mix == some([57, 18, 25])
  })
}

test "a latecomer is told of a correction too, even one that was made early and then undone" {
  play(() => {
    (sam, id) = sams_class()
    sam.send(Server.rounds.open(id, 1, Seen.of(small_feed()), plan_for(1)))
    _ = sam.send(Server.rounds.correct(id, 1, Edit.of(plan_for(1), mistyped)))
    _ = sam.send(Server.rounds.correct(id, 1, Edit.of(mistyped, plan_for(1))))
    tab = enrolled(sam, id, "di").open_tab("/classes/{id}")
    expect tab.is_visible("This round's prices were corrected.")
  })
}
