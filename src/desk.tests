// A senior runs rounds through the page.
import calls { Edit }
import test_tabs { BrowserTab, css }
import server/scenarios { becomes_true, wait }
import ../share/feed { small_feed, Feed, Ingredient, Ingredients }
import ./classes
import ./main { play }
import ./rounds { open_next, sams_class }

with scenarios, test_tabs

test "a senior opens round 1, closes it, and opens round 2 at new prices" {
  play(() => {
    (sam, id) = sams_class()
    tab = sam.open_tab("/classes/{id}")
    expect tab.value("Price of Soy") == "0.50"
    expect tab.has_text(css(".preview"), "costs $22.90")
    tab.click("Open round 1")
    tab.click("Close round 1")
    tab.click("Close and reveal")

    tab.type("Price of Soy", "0.60")
    tab.type("Price of Bran", "0.40")
    tab.type("Swap allowance, kg", "7")
    tab.type("Market news, if any", "Bran is scarce.")
    expect tab.has_text(css(".preview"), "costs $29.20")
    tab.click("Open round 2")
    expect tab.is_visible("Swap up to 7 kg") and tab.is_visible("Bran is scarce.")
    expect tab.count(css(".mix-bar")) == 0
    tab.click("Show the benchmark")
    expect tab.texts(css(".market td")) == [
      "Corn", "$0.20", "–", "76 kg", "Soy", "$0.60", "▲ 20%", "22 kg", "Bran", "$0.40", "▲ 300%",
      "2 kg",
    ]
    expect tab.attribute(css(".mix-bar"), "aria-label") == "Corn 76 kg, Soy 22 kg, Bran 2 kg"

    tab.click("Close round 2")
    tab.click("Close and reveal")
    expect tab.value("Price of Soy") == "0.60" and tab.value("Swap allowance, kg") == "7"
  })
}

test "a senior corrects a price and sets a deadline, at which the round closes" {
  play(() => {
    (sam, id) = sams_class()
    open_next(sam, id)
    tab = sam.open_tab("/classes/{id}")
    tab.click("Edit round")
    tab.type("Price of Corn", "0.15")
    tab.type("Deadline, if any", "2027-02-27T12:00")
    tab.click("Save round")
    expect tab.is_visible("That time has already passed.")

    tab.type("Deadline, if any", "2027-03-01T10:00")
    tab.click("Save round")
    expect tab.texts(css(".market td"))[1] == "$0.15"
    wait(1h)
    expect becomes_true(15s, () => tab.is_visible("Set up round 2"))
  })
}

test "moving the market at random keeps each price within a fifth of the last" {
  play(() => {
    (sam, id) = sams_class()
    tab = sam.open_tab("/classes/{id}")
    var seen = Set<Text>()
    for _ in 0..10 {
      tab.click("Move the market at random")
      seen.add(tab.value("Price of Soy"))
    }

    expect seen.size > 1
    for price in seen { expect "0.40" <= price <= "0.60" }
  })
}

// Presses Open, and stands by what was typed if the page asks.
fn open_round_1(tab: BrowserTab) {
  for label in ["Open round 1", "Keep mine", "Open round 1"] {
    if tab.is_visible(label) { tab.click(label) }
  }
}

const wheat = Ingredient { id: 4, name: "Wheat", protein: 12.0, fiber: 2.5, price: 0.27 }

test "a price that was typed for soy doesn't go to bran when corn is taken off the feed" {
  play(() => {
    (sam, id) = sams_class()
    tab = sam.open_tab("/classes/{id}")
    tab.type("Price of Soy", "0.90")
    changed = Feed {
      ..small_feed(),
      ingredients: Ingredients(small_feed().ingredients[1..] + [wheat]),
    }

    _ = sam.send(Server.classes.set_feed(id, Edit.of(small_feed(), changed)))
    expect becomes_true(15s, () => tab.is_visible("Wheat"))
    open_round_1(tab)
    expect sam.send(Server.rounds.list(id))[0].plan.terms.prices[1..] == [0.10, 0.27]
  })
}

type FeedChange = add_first | add_last | remove_last | replace_last | reverse | overwrite_last

fn FeedChange.made_to(self, listed: List<Ingredient>) -> List<Ingredient> {
  (rest, last) = (listed[..listed.size - 1], listed[listed.size - 1])
  match self {
    :add_first => [wheat] + listed
    :add_last => listed + [wheat]
    :remove_last => rest
    :replace_last => rest + [wheat]
    :reverse => listed.reversed()
    :overwrite_last => rest + [Ingredient { ..wheat, id: last.id }]
  }
}

test "however the feed changes under the form, each ingredient opens at a price that's its own" {
  (change, typed_for) = (each(FeedChange.all), each("Corn", "Bran"))
  play(() => {
    (sam, id) = sams_class()
    tab = sam.open_tab("/classes/{id}")
    tab.type("Price of {typed_for}", "0.90")
    ingredients = Ingredients(change.made_to(small_feed().ingredients))
    _ = sam.send(Server.classes.set_feed(id, Edit.of(small_feed(), Feed {
      ..small_feed(),
      ingredients,
    })))

    wait(15s)
    open_round_1(tab)

    opened = sam.send(Server.rounds.list(id)).first() else panic("the round didn't open")
    for i, ingredient in ingredients {
      price = opened.plan.terms.prices[i]
      expect price == ingredient.price or (ingredient.name == typed_for and price == 0.90)
    }
  })
}
