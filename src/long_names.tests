// However an ingredient is named, nothing that goes with it has to be scrolled to sideways.
import calls { Edit, Seen }
import test_tabs { BrowserTab, css }
import server/scenarios { TestClient }
import ../share/feed { small_feed, Feed, Name }
import ./classes
import ./main { play }
import ./recipes { close_latest, submit }
import ./roster { enrolled }
import ./rounds { plan_for, sams_class }

with scenarios, test_tabs

// Returns Sam, Cy and their class's id. Round 1 has closed.
fn class_on(feed: Feed) -> (TestClient, TestClient, Text) {
  (sam, id) = sams_class()
  _ = sam.send(Server.classes.set_feed(id, Edit.of(small_feed(), feed)))
  cy = enrolled(sam, id, "cy")
  sam.send(Server.rounds.open(id, 1, Seen.of(feed), plan_for(1)))
  submit(cy, id, [60, 25, 15])
  close_latest(sam, id)
  (sam, cy, id)
}

// Lists the matches that are beyond either side of the form.
fn out_of_sight(tab: BrowserTab, target: Str) -> List<Text> {
  frame = tab.bounding_box(css("form"))
  tab.bounding_boxes(target)
    .filter(box => box.x < frame.x or box.x + box.width > frame.x + frame.width)
    .map(box => "{box.x} to {box.x + box.width}")
}

test "a phone shows every amount and price field beside a long name" {
  var feed = small_feed()
  feed.ingredients[2].name = Name(
    each(
      "Dehulled soybean meal, 48%",
      "Distillers dried grains with solubles",
      "Hydroxypropylmethylcellulosesupplemented",
    )
  )

  play(() => {
    (sam, cy, id) = class_on(feed)
    desk = sam.open_tab("/classes/{id}")
    desk.resize(390, 800)
    expect out_of_sight(desk, css("td input, .ingredient-name")) == []
    desk.click("Open round 2")
    desk.click("Edit round")
    expect out_of_sight(desk, css("td input, .ingredient-name")) == []

    bench = cy.open_tab("/classes/{id}")
    bench.resize(390, 800)
    expect out_of_sight(bench, css("td input, td button, .ingredient-name")) == []

    // The main menu covers the foot of a phone's screen.
    menu = bench.bounding_box(css("nav[aria-label=Main]"))
    for box in ["Less Corn", "Kilograms of Corn", "More Corn"].map(it => bench.bounding_box(it)) {
      expect box.y >= 0 and box.y + box.height <= menu.y and menu.y <= 800
    }
  })
}

// Those in the middle are where a layout has least room, just past one of its breakpoints.
const widths: [Int] = [390, 705, 790, 961, 1160, 1280]

// The feed's table gains a column each round, so it may scroll, but its names stay in sight.
fn expect_to_fit(tab: BrowserTab, screen: Str) {
  for width in widths {
    tab.resize(width, 800)
    spilling = ["html", ".snug", ".batches", "td", ".ingredient-name", ".alert"].filter(
      selector => {
        tab.count(css(selector)) > 0 and tab.overflows_horizontally(css(selector))
      }
    )

    expect (screen, width, spilling) == (screen, width, [])
    for box in tab.bounding_boxes(css(".ingredient-name")) {
      expect box.x >= 0
        and box.x + box.width <= F64(width) * (if screen == "feed" { 0.6 } else { 1.0 })
    }
  }
}

test "no screen has to be scrolled sideways, whatever the names and the prices" {
  set_time_limit(3m)
  filling = each("W", "豆", "🌽", " Wheat", "-mid", "\u{a0}a")
  var feed = small_feed()
  feed.name = Name(filling.repeat(40 / filling.char_count()))
  for i in 0..3 {
    feed.ingredients[i].name = Name("{i}" + filling.repeat(39 / filling.char_count()))
  }

  play(() => {
    (sam, cy, id) = class_on(feed)
    desk = sam.open_tab("/classes/{id}")
    desk.type("Price of {feed.ingredients[2].name}", "1001")
    desk.click("Open round 2")
    expect_to_fit(desk, "refused price")
    desk.type("Price of {feed.ingredients[2].name}", "1000")
    desk.click("Show its recipe")
    expect_to_fit(desk, "next round")
    desk.click("Open round 2")
    desk.click("Show the benchmark")
    expect_to_fit(desk, "open round")
    desk.click("Edit round")
    expect_to_fit(desk, "correction")

    bench = cy.open_tab("/classes/{id}")
    bench.type("Kilograms of {feed.ingredients[0].name}", "49")
    bench.type("Kilograms of {feed.ingredients[2].name}", "26")
    bench.click("Hand in recipe")
    expect_to_fit(bench, "bench")
    close_latest(sam, id)
    bench.visit("/classes/{id}/rounds/2")
    expect_to_fit(bench, "past round")
    bench.click("Feed")
    expect_to_fit(bench, "feed")
  })
}
