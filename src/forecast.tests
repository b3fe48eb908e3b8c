// rounds.tests has the prices, and best_move.tests has the group's recipes.
import test_tabs { BrowserTab, css }
import server/scenarios { TestClient }
import ./account { joined, signed_in }
import ./best_move { group_after, Group }
import ./main { play }
import ./recipes { class_in_round_1, close_latest, next_round, submit }
import ./roster { enrolled, trainee_id }
import ./rounds { open_next, prices_in }
import ./people

with scenarios, test_tabs

fn at_round_2s_prices(senior: TestClient, id: Str, allowance: Kilograms) -> Text {
  it = senior.send(Server.rounds.forecast(id, prices_in(2), allowance)) else return "none"
  expect it.is_cheapest
  "{it.reaching_count} of {it.trainee_count}, {it.least_saving} to {it.most_saving}"
}

fn ask(tab: BrowserTab) -> List<Text> {
  tab.click("Forecast best moves")
  tab.texts(css(".forecast p"))
}

test "a forecast follows the allowance, and not what's handed in for the open round" {
  play(() => {
    Group { id, sam, ann, cy, .. } = group_after(1)
    expected: List<Text> = ["0 of 3, 0.80 to 2.00", "2 of 3, 2.00 to 3.80", "3 of 3, 3.00 to 3.80"]
    allowances: List<Kilograms> = [5, 16, 23]
    expect allowances.map(kg => at_round_2s_prices(sam, id, kg)) == expected

    open_next(sam, id)
    submit(ann, id, [61, 18, 21])
    submit(cy, id, [65, 23, 12])
    expect allowances.map(kg => at_round_2s_prices(sam, id, kg)) == expected
  })
}

test "a forecast counts a latecomer, and leaves out whoever is removed" {
  play(() => {
    Group { id, sam, .. } = group_after(1)
    sam.send(Server.roster.set_removed(id, trainee_id(sam, id, "ann"), true))
    expect at_round_2s_prices(sam, id, 16) == "2 of 2, 3.80 to 3.80"
    _ = enrolled(sam, id, "di")
    expect at_round_2s_prices(sam, id, 16) == "3 of 3, 3.80 to 3.80"
  })
}

// Ann was removed when round 1 closed, so there's no starting recipe for Bo.
test "a forecast leaves out a trainee who has no recipe" {
  play(() => {
    (sam, ann, id) = class_in_round_1()
    _ = enrolled(sam, id, "bo")
    submit(ann, id, [57, 18, 25])
    sam.send(Server.roster.set_removed(id, trainee_id(sam, id, "ann"), true))
    close_latest(sam, id)
    expect at_round_2s_prices(sam, id, 5) == "none"
    sam.send(Server.roster.set_removed(id, trainee_id(sam, id, "ann"), false))
    expect at_round_2s_prices(sam, id, 5) == "0 of 1, 0.80 to 0.80"
  })
}

test "a trainee is refused a forecast whatever their role, and so is a stranger" {
  play(() => {
    Group { id, sam, ann, .. } = group_after(1)
    admin = signed_in("admin")
    admin.send(Server.people.set_role(trainee_id(sam, id, "ann"), each(:trainee, :senior, :admin)))
    expect at_round_2s_prices(ann, id, 5) fails e and e.kind is :forbidden
    expect at_round_2s_prices(joined("mal"), id, 5) fails e and e.kind is :not_found
    expect at_round_2s_prices(admin, id, 5) == "0 of 3, 0.80 to 2.00"
    expect sam.send(Server.rounds.forecast(id, [0.20], 5)) fails e and e.kind is :invalid
  })
}

test "a senior asks for a forecast of what they've typed, while planning and while correcting" {
  play(() => {
    Group { id, sam, .. } = group_after(1)
    tab = sam.open_tab("/classes/{id}")
    tab.type("Price of Soy", "0.60")
    tab.type("Price of Bran", "0.40")
    expect ask(tab) == [
      "0 of 3 with a recipe could reach the benchmark's cost. A best move would save from $0.80 to $2.00 over keeping that recipe.",
    ]

    tab.type(each("Swap allowance, kg", "Price of Corn"), "16")
    expect tab.count(css(".forecast p")) == 0
    tab.type("Price of Corn", "")
    expect tab.is_disabled("Forecast best moves")

    tab.type("Price of Corn", "0.20")
    tab.click("Open round 2")
    tab.click("Edit round")
    tab.type("Swap allowance, kg", "23")
    expect ask(tab) == [
      "3 of 3 with a recipe could reach the benchmark's cost. A best move would save from $3.00 to $3.80 over keeping that recipe.",
    ]
  })
}

test "a forecast says when nobody has a recipe, even if one has been handed in since" {
  play(() => {
    (sam, ann, id) = class_in_round_1()
    next_round(sam, id)
    if each(false, true) { submit(ann, id, [60, 25, 15]) }
    tab = sam.open_tab("/classes/{id}")
    tab.click("Edit round")
    expect ask(tab) == ["Nobody has a recipe yet, so there's nothing to forecast."]
  })
}
