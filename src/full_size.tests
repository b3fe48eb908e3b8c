// The largest feed, with more trainees than fit on one page of a table.
import calls { Edit }
import test_tabs { css }
import server/scenarios { wait }
import ../share/feed {
  max_ingredients, small_feed, Feed, Ingredient, Ingredients, Kilograms, Money, Name, Price,
}
import ./main { play }
import ./recipes { close_latest, submit }
import ./roster { enrolled }
import ./rounds { sams_class }
import ./classes

with scenarios, test_tabs

const class_size = 26

// Any batch meets the limits. The first meal costs a cent, the second two, and so on.
fn largest_feed() -> Feed {
  meals = List.filled_by(max_ingredients, id => Ingredient {
    id,
    name: Name("Meal {id + 1}"),
    protein: 18.0,
    fiber: 4.0,
    price: Price(Money.units(id + 1)),
  })

  Feed { ..small_feed(), ingredients: Ingredients(meals) }
}

test "no ingredient or trainee is left off a screen" {
  set_time_limit(2m)
  play(() => {
    ((sam, id), feed) = (sams_class(), largest_feed())
    _ = sam.send(Server.classes.set_feed(id, Edit.of(small_feed(), feed)))
    expect sam.open_tab("/classes/{id}/feed").is_disabled("Add an ingredient")
    desk = sam.open_tab("/classes/{id}")
    desk.type("Price of Meal 20", "1.01")
    desk.click("Open round 1")

    // Each trainee uses one more kilogram of the last meal, and so pays a dollar more.
    for number in 1..=class_size {
      wait(1m)
      trainee = enrolled(sam, id, "t{number}")
      var mix = List.filled(max_ingredients, Kilograms(0))
      (mix[0], mix[19]) = (Kilograms(100 - number), Kilograms(number))
      submit(trainee, id, mix)
      if number == 1 {
        expect trainee.open_tab("/classes/{id}").value("Kilograms of Meal 20") == "1"
      }
    }

    close_latest(sam, id)
    tab = sam.open_tab("/classes/{id}/standings")
    expect tab.count(css(".names li")) == class_size + 1
    tab.click("Next page")
    expect tab.texts(css("tbody tr:last-child td"))
      == ["26", "t26", "$27.00", "$27.00", "$26.00", "$26.00", "$0.00"]
    tab.click("Past rounds")
    tab.click(css(".batches [aria-label='Next page']"))
    expect tab.texts(css(".amounts")).last() == "Meal 1 74 kg, Meal 20 26 kg"
    tab.click(css(".best-moves [aria-label='Next page']"))
    expect tab.texts(css(".best-moves tbody td"))[3..] == ["$1.00", "$26.00", "$0.00"]
  })
}
