// A closed round's recipes, read back from the page. results.tests has the sums.
import test_tabs { BrowserTab, css }
import server/scenarios
import ./account { joined }
import ./main { play }
import ./recipes { class_in_round_1, close_latest, submit }
import ./roster { enrolled, trainee_id }
import ./results { class_after_three_rounds }

with scenarios, test_tabs

fn column(tab: BrowserTab, number: Int) -> List<Text> {
  tab.texts(css(".batches td:nth-child({number})"))
}

test "a closed round shows each recipe, cheapest first, with what its trainee did" {
  play(() => {
    (_, ann, id) = class_after_three_rounds()
    tab = ann.open_tab("/classes/{id}")
    tab.click("Past rounds")
    expect tab.texts(css(".rounds a")) == ["Round 1", "Round 2", "Round 3"]
    expect column(tab, 5) == ["$26.35", "$27.60", "$28.70"]

    expect tab.texts(css(".market td:nth-child(3)")) == ["▲ 50%", "▼ 58%", "▼ 50%"]

    tab.click("Round 2")
    expect tab.texts(css(".batches td:first-child span")) == ["cy", "ann (you)", "bo"]
    expect tab.texts(css(".move")) == ["Swapped 16 kg", "Swapped 5 kg", "Handed in nothing"]
    expect tab.texts(css(".amounts")) == [
      "Corn 76 kg, Soy 22 kg, Bran 2 kg",
      "Corn 65 kg, Soy 22 kg, Bran 13 kg",
      "Corn 57 kg, Soy 18 kg, Bran 25 kg",
    ]
    expect column(tab, 3) == ["16.068%", "16.882%", "16.33%"]
    expect column(tab, 4) == ["3.04%", "3.92%", "4.72%"]
    expect column(tab, 5) == ["$29.20", "$31.40", "$32.20"]
    expect tab.texts(css("q")) == ["Soy got dearer."]
    expect tab.attribute(css(".batches tr:first-child .shade-1"), "style") == "width: 22%;"
    expect tab.has_text(css(".market"), "It costs $29.20.")

    tab.click("Round 1")
    expect tab.texts(css(".move")) == ["First recipe", "First recipe", "Given the starting recipe"]
    expect column(tab, 5) == ["$22.90", "$26.00", "$26.00"]
    expect tab.texts(css(".amounts"))[2] == "Corn 60 kg, Soy 25 kg, Bran 15 kg"
  })
}

test "an open round's recipes are refused even to the senior, and a closed one's to a stranger" {
  play(() => {
    (sam, _, id) = class_after_three_rounds()
    expect sam.open_tab("/classes/{id}/rounds/4")
      .is_visible("Round 4's recipes are private until it closes.")
    expect sam.send(Server.results.debrief(id, each(0, 5))) fails e and e.kind is :not_found
    expect joined("mal").send(Server.results.debrief(id, 1)) fails e and e.kind is :not_found
  })
}

test "the feed's screen has every round's prices, including the open one's" {
  play(() => {
    (_, ann, id) = class_after_three_rounds()
    expect ann.open_tab("/classes/{id}/feed").texts(css("tbody tr:nth-child(2) td"))
      == ["Soy", "44.0", "6.0", "100", "$0.50", "$0.60", "$0.25", "$0.25"]
  })
}

test "in a round with no recipes, everyone is said to be charged for the benchmark" {
  play(() => {
    (sam, ann, id) = class_in_round_1()
    close_latest(sam, id)
    expect column(ann.open_tab("/classes/{id}/rounds/1"), 2) == ["Charged as the benchmark batch."]
  })
}

// Bo's batch costs $26.00, Cy's $24.50, and the benchmark $22.90.
test "a trainee with no recipe is shown what they're charged for, whoever was removed" {
  (is_bo_in, is_cy_in, removed) = (each(false, true), each(false, true), each("nobody", "bo", "cy"))
  play(() => {
    (sam, ann, id) = class_in_round_1()
    (bo, cy) = (enrolled(sam, id, "bo"), enrolled(sam, id, "cy"))
    if is_bo_in { submit(bo, id, [60, 25, 15]) }
    if is_cy_in { submit(cy, id, [65, 20, 15]) }
    if removed != "nobody" {
      sam.send(Server.roster.set_removed(id, trainee_id(sam, id, removed), true))
    }

    close_latest(sam, id)

    tab = ann.open_tab("/classes/{id}/rounds/1")
    own = column(tab, 1).find_where(it => it.starts_with("ann")) else panic("she's listed")
    expect [column(tab, 1)[own], column(tab, 5)[own]]
      == if is_bo_in and removed != "bo" {
        ["ann (you) Given the starting recipe", "$26.00"]
      } else if is_cy_in and removed != "cy" {
        ["ann (you) Given the starting recipe", "$24.50"]
      } else {
        ["ann (you) No recipe yet", "$22.90"]
      }

    expect (column(tab, 2)[own] == "Charged as the benchmark batch.")
      == (column(tab, 5)[own] == "$22.90")
  })
}
