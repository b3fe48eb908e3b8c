// A trainee works on a recipe through the page.
import test_tabs { BrowserTab, css }
import server/scenarios { becomes_true, wait }
import ./main { play }
import ./recipes { class_in_round_1, close_latest, next_round, submit }
import ./roster { enrolled }

with scenarios, test_tabs

fn compose(tab: BrowserTab, corn: Int, soy: Int, bran: Int) {
  tab.type("Kilograms of Corn", "{corn}")
  tab.type("Kilograms of Soy", "{soy}")
  tab.type("Kilograms of Bran", "{bran}")
}

fn readings(tab: BrowserTab) -> List<Text> { tab.texts(css(".cost, .reading strong")) }
fn verdict(tab: BrowserTab) -> Text { tab.texts(css(".verdict")).join("") }

test "the gauges follow what's typed, and a recipe that meets the limits is handed in" {
  play(() => {
    (_, ann, id) = class_in_round_1()
    tab = ann.open_tab("/classes/{id}")
    expect verdict(tab) == "The batch weighs 0 kg. Add 100 kg."
    compose(tab, 66, 19, 15)
    expect readings(tab) == ["$24.20", "100 kg", "15.95%", "3.96%"]
    expect tab.texts(css(".missed strong")) == ["15.95%"]
    tab.click("Hand in recipe")
    expect tab.texts(css(".form-error")) == ["Protein is 15.95%, and has to be at least 16.0%."]

    tab.click("Less Corn")
    tab.click("More Soy")
    expect readings(tab) == ["$24.50", "100 kg", "16.31%", "4.0%"]
    expect tab.attribute(css(".gauge:nth-child(4) .needle"), "style") == "left: 50%;"
    expect verdict(tab) == "This meets every limit, but isn't handed in yet."
    tab.click("Hand in recipe")
    tab.reload()
    expect verdict(tab).starts_with("Handed in.") and tab.value("Kilograms of Soy") == "20"
  })
}

test "a new round starts from the last recipe at the new prices, and counts the swaps" {
  play(() => {
    (sam, ann, id) = class_in_round_1()
    submit(ann, id, [60, 25, 15])
    tab = ann.open_tab("/classes/{id}")
    next_round(sam, id)
    expect becomes_true(15s, () => tab.is_visible("Round 2 is open"))
    expect tab.texts(css(".price")) == ["$0.20", "$0.60", "$0.40"]
    expect tab.texts(css(".dearer")) == ["▲ 20%", "▲ 300%"]
    expect readings(tab) == ["$33.00", "100 kg", "18.11%", "4.2%", "0 kg"]
    expect verdict(tab) == "If you hand in nothing, you keep this recipe at the new prices."

    compose(tab, 62, 25, 13)
    expect tab.attribute(css(".used"), "style") == "width: 40%;"
    compose(tab, 65, 25, 10)
    expect tab.count(css(".missed")) == 0

    compose(tab, 66, 23, 11)
    expect tab.texts(css(".missed strong")) == ["6 kg"]
    expect tab.texts(css(".moved")) == ["+6", "−2", "−4"]
    expect tab.is_visible("$1.60 less than keeping your last recipe")
    expect verdict(tab) == "That swaps 6 kg, and this round allows 5 kg."

    tab.resize(390, 800)
    expect tab.texts(css(".summary dd")) == ["100 kg", "17.094%", "3.8%", "6 kg", "$31.40"]
    expect tab.texts(css(".summary .danger")) == ["6 kg"]
    tab.click("Back to last round's recipe")
    expect tab.value("Kilograms of Corn") == "60"
  })
}

test "sorting the ingredients keeps each amount with its own" {
  play(() => {
    (_, ann, id) = class_in_round_1()
    tab = ann.open_tab("/classes/{id}")
    tab.click("Price, $/kg")
    expect tab.texts(css(".ingredient-name")) == ["Bran", "Corn", "Soy"]
    compose(tab, 60, 25, 15)
    tab.click("Hand in recipe")
    expect ann.send(Server.recipes.bench(id))?.recipe.mix == some([60, 25, 15])
  })
}

test "a recipe is handed in whatever the network does" {
  play(() => {
    (_, ann, id) = class_in_round_1()
    tab = ann.open_tab("/classes/{id}")
    compose(tab, 60, 25, 15)
    tab.set_network(each(:lost_request(1), :lost_reply(1), :repeat(5s)))
    tab.click("Hand in recipe")
    wait(45s)
    expect verdict(tab).starts_with("Handed in.") and tab.count(css(".form-error")) == 0
  })
}

test "a trainee whose recipe arrives after the round has closed is told so" {
  play(() => {
    (sam, ann, id) = class_in_round_1()
    tab = ann.open_tab("/classes/{id}")
    compose(tab, 60, 25, 15)
    tab.set_network(:late_request(2s))
    tab.click("Hand in recipe")
    close_latest(sam, id)
    expect becomes_true(
      10s,
      () => tab.has_text(css("body"), "Round 1 has closed, so that wasn't saved."),
    )
  })
}

test "a recipe from another device isn't overwritten unseen" {
  play(() => {
    (_, ann, id) = class_in_round_1()
    tab = ann.open_tab("/classes/{id}")
    compose(tab, 60, 25, 15)
    submit(ann, id, [57, 18, 25])
    tab.click("Hand in recipe")
    expect tab.is_visible("Keep mine")
    expect ann.send(Server.recipes.bench(id))?.recipe.mix == some([57, 18, 25])
  })
}

test "what a trainee has typed stays while classmates hand in" {
  play(() => {
    (sam, ann, id) = class_in_round_1()
    tab = ann.open_tab("/classes/{id}")
    compose(tab, 60, 25, 15)
    submit(enrolled(sam, id, "bo"), id, [57, 18, 25])
    wait(10s)
    tab.click("Hand in recipe")
    expect verdict(tab).starts_with("Handed in.") and readings(tab)[0] == "$26.00"
  })
}

test "the senior sees who has handed in for this round" {
  play(() => {
    (sam, ann, id) = class_in_round_1()
    bo = enrolled(sam, id, "bo")
    submit(ann, id, [60, 25, 15])
    next_round(sam, id)
    _ = enrolled(sam, id, "cy")
    submit(bo, id, [60, 25, 15])
    desk = sam.open_tab("/classes/{id}")
    expect desk.texts(css(".trainee .status")) == ["Not handed in", "Handed in", "Not handed in"]
    expect desk.is_visible("1 of 3 handed in")
    desk.click("Remove bo (bo@example.com)")
    desk.click("Remove")
    expect desk.is_visible("0 of 2 handed in")
  })
}

test "a batch that's being reworked is still there after a look at the past rounds" {
  play(() => {
    (sam, ann, id) = class_in_round_1()
    submit(ann, id, [60, 25, 15])
    next_round(sam, id)
    tab = ann.open_tab("/classes/{id}")
    tab.click("More Corn")
    tab.click("Less Bran")
    tab.click("Past rounds")
    tab.click("This round")
    tab.click("Hand in recipe")
    expect ann.send(Server.recipes.bench(id))?.recipe.mix == some([61, 25, 14])
  })
}

test "a batch with 2.5 kg of bran too many isn't said to meet every limit" {
  play(() => {
    (_, ann, id) = class_in_round_1()
    tab = ann.open_tab("/classes/{id}")
    compose(tab, 75, 25, 0)
    tab.type("Kilograms of Bran", "2.5")
    expect verdict(tab) == "Enter whole kilograms of Bran, from 0 to 100."
  })
}

test "the bench says that a batch meets every limit just if handing it in works" {
  (corn, bran) = (each("75", "74", "75.5", ""), each("0", "1", "0.5", "-1", "101", ""))
  note = "n".repeat(each(0, 501))
  play(() => {
    (_, ann, id) = class_in_round_1()
    tab = ann.open_tab("/classes/{id}")
    tab.type("Kilograms of Corn", corn)
    tab.type("Kilograms of Soy", "25")
    tab.type("Kilograms of Bran", bran)
    if note != "" {
      tab.paste("Your reasoning, which the class reads once the round closes", note)
    }

    is_approved = verdict(tab).starts_with("This meets every limit")
    tab.click("Hand in recipe")
    expect ann.send(Server.recipes.bench(id))?.is_handed_in == is_approved
  })
}

fn notice(tab: BrowserTab) -> Text { tab.texts(css(".starting")).join("") }

test "a trainee with no recipe is warned what handing in nothing leads to, until they hand in" {
  play(() => {
    (sam, ann, id) = class_in_round_1()
    if each(false, true) { next_round(sam, id) }
    tab = ann.open_tab("/classes/{id}")
    compose(tab, 76, 22, 2)
    expect notice(tab).contains("If you hand in nothing, you're given the costliest recipe")
    expect tab.is_visible("A first recipe has no swap limit")
    tab.click("Hand in recipe")
    expect notice(tab) == ""
  })
}

test "a trainee who was given the starting recipe is told so, until they hand in their own" {
  play(() => {
    (sam, ann, id) = class_in_round_1()
    bo = enrolled(sam, id, "bo")
    submit(bo, id, [60, 25, 15])
    next_round(sam, id)
    if each(false, true) { next_round(sam, id) }
    expect notice(bo.open_tab("/classes/{id}")) == ""

    tab = ann.open_tab("/classes/{id}")
    expect notice(tab).contains("you were given the class's starting recipe")
    expect tab.value("Kilograms of Corn") == "60" and tab.is_visible("Swap up to 5 kg")
    compose(tab, 66, 23, 11)
    expect verdict(tab) == "That swaps 6 kg, and this round allows 5 kg."

    compose(tab, 60, 25, 15)
    tab.click("Hand in recipe")
    expect notice(tab) == ""
    next_round(sam, id)
    tab.reload()
    expect notice(tab) == "" and verdict(tab).starts_with("If you hand in nothing, you keep")
  })
}
