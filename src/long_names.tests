// However an ingredient is named, nothing that goes with it has to be scrolled to sideways.
import calls { Edit, Seen }
import test_tabs { BrowserTab, css }
import server/scenarios { TestClient }
import ../share/feed { small_feed, Feed, Name }
import ./classes
import ./main { play }
import ./recipes { close_latest, submit }
import ./roster { enrolled }
import ./rounds { plan_for, sams_class }

with scenarios, test_tabs

// Returns Sam, Cy and their class's id. Round 1 has closed.
fn class_on(feed: Feed) -> (TestClient, TestClient, Text) {
  (sam, id) = sams_class()
  _ = sam.send(Server.classes.set_feed(id, Edit.of(small_feed(), feed)))
  cy = enrolled(sam, id, "cy")
  sam.send(Server.rounds.open(id, 1, Seen.of(feed), plan_for(1)))
  submit(cy, id, [60, 25, 15])
  close_latest(sam, id)
  (sam, cy, id)
}

// Lists the matches that are beyond either side of the form.
fn out_of_sight(tab: BrowserTab, target: Str) -> List<Text> {
  frame = tab.bounding_box(css("form"))
  tab.bounding_boxes(target)
    .filter(box => box.x < frame.x or box.x + box.width > frame.x + frame.width)
    .map(box => "{box.x} to {box.x + box.width}")
}

test "a phone shows every amount and price field beside a long name" {
  var feed = small_feed()
  feed.ingredients[2].name = Name(
    each(
      "Dehulled soybean meal, 48%",
      "Distillers dried grains with solubles",
      "Hydroxypropylmethylcellulosesupplemented",
    )
  )

  play(() => {
    (sam, cy, id) = class_on(feed)
    desk = sam.open_tab("/classes/{id}")
    desk.resize(390, 800)
    expect out_of_sight(desk, css("td input, .ingredient-name")) == []
    desk.click("Open round 2")
    desk.click("Edit round")
    expect out_of_sight(desk, css("td input, .ingredient-name")) == []

    bench = cy.open_tab("/classes/{id}")
    bench.resize(390, 800)
    expect out_of_sight(bench, css("td input, td button, .ingredient-name")) == []

    // The main menu covers the foot of a phone's screen.
    menu = bench.bounding_box(css("nav[aria-label=Main]"))
    for box in ["Less Corn", "Kilograms of Corn", "More Corn"].map(it => bench.bounding_box(it)) {
      expect box.y >= 0 and box.y + box.height <= menu.y and menu.y <= 800
    }
  })
}
