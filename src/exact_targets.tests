// On the largest feed with exact targets, the searches run out of steps.
import calls { Edit, Seen }
import test_tabs { BrowserTab, css }
import server/scenarios { TestClient, kill, start }
import ../share/feed { small_feed, Feed, Ingredients, Name }
import ../share/mix { cost_of, fault_in }
import ./account { UserName }
import ./class_record { downloaded }
import ./classes
import ./least_cost { drawn_feed, list_prices }
import ./main { play }
import ./recipes { close_latest, submit }
import ./results
import ./roster { enrolled }
import ./rounds { sams_class, Plan, Terms }

with scenarios, test_tabs

fn exact_feed() -> Feed {
  var feed = drawn_feed(4, 20, 100, 1)
  for edit it in feed.ingredients { it.name = Name("Meal {it.id + 1}") }
  feed
}

test "a best move whose search didn't finish is legal, stays as it is, and is marked everywhere" {
  set_time_limit(5m)
  play(() => {
    ((sam, id), feed) = (sams_class(), exact_feed())
    _ = sam.send(Server.classes.set_feed(id, Edit.of(small_feed(), feed)))
    ann = enrolled(sam, id, "ann")
    terms = Terms { prices: list_prices(feed).map(_ => 0.20), allowance: 12, news: "" }
    sam.send(Server.rounds.open(id, 1, Seen.of(feed), Plan { terms, deadline: none }))
    first = copy sam.send(Server.rounds.list(id))[0].benchmark else panic("Sam runs the class")
    submit(ann, id, first)
    close_latest(sam, id)

    prices = list_prices(feed)
    plan = Plan { terms: Terms { ..terms, prices }, deadline: none }
    sam.send(Server.rounds.open(id, 2, Seen.of(feed), plan))
    desk = sam.open_tab("/classes/{id}")
    desk.click("Edit round")
    desk.click("Forecast best moves")
    expect desk.has_text(css(".forecast"), "A search didn't finish")
    desk.close()
    close_latest(sam, id)

    best = ann.send(Server.results.last_best_move(id))?.best else panic("round 2 has closed")
    expect fault_in(feed, best.mix, first, 12) is none and best.cost <= cost_of(first, prices)
    kill()
    start([])
    expect sam.send(Server.results.debrief(id, 2))[0].best == best
    rows = downloaded(sam, id)
    expect rows.map(cells => cells[28]) == ["Search finished", "yes", "no"]
    expect rows[2][27] == "{best.shortfall.missed}"

    tab = ann.open_tab("/classes/{id}")
    expect tab.has_text(css(".own-best"), "Cheapest found.")
    tab.click("Past rounds")
    expect tab.has_text(css(".best-moves"), "Cheapest found.")
    expect not tab.is_visible("Found the best move")
    tab.click("Standings")
    expect tab.texts(css("tbody td")).map(cell => cell.ends_with("*"))[4..] == [false, true, true]
    expect tab.has_text(css(".caveats"), "A * means that a search didn't finish")
    tab.click(css("[role=tab]", text: "Missed"))
    expect tab.texts(css(".names li")) == ["ann (you)*"]
  })
}

fn rename(trainee: TestClient, name: UserName) {
  _ = trainee.send(Server.account.set_name(Edit.of(trainee.send(Server.account.my_name()), name)))
}

// Returns Priya, Christopher and their class's id. Neither's search finished in round 2.
fn class_with_marks() -> (TestClient, TestClient, Text) {
  ((sam, id), feed) = (sams_class(), exact_feed())
  _ = sam.send(Server.classes.set_feed(id, Edit.of(small_feed(), feed)))
  (priya, christopher) = (enrolled(sam, id, "priya"), enrolled(sam, id, "christopher"))
  rename(priya, "Priya Raman")
  rename(christopher, "Christopher Okafor")
  terms = Terms { prices: list_prices(feed).map(_ => 0.20), allowance: 12, news: "" }
  sam.send(Server.rounds.open(id, 1, Seen.of(feed), Plan { terms, deadline: none }))
  submit(priya, id, sam.send(Server.rounds.list(id))[0].benchmark else panic("Sam runs the class"))
  close_latest(sam, id)
  plan = Plan { terms: Terms { ..terms, prices: list_prices(feed) }, deadline: none }
  sam.send(Server.rounds.open(id, 2, Seen.of(feed), plan))
  close_latest(sam, id)
  (priya, christopher, id)
}

fn missed_chart(reader: TestClient, address: Str) -> BrowserTab {
  tab = reader.open_tab(address)
  tab.click(css("[role=tab]", text: "Missed"))
  tab
}

test "the chart doesn't cut the mark off a name that it shortens" {
  set_time_limit(5m)
  play(() => {
    (priya, christopher, id) = class_with_marks()
    for name in ["Christopher Okafor", "Christopher".repeat(9) + "O"] {
      rename(christopher, UserName(name))
      tab = missed_chart(priya, "/classes/{id}/standings")
      for (width, height) in [(1280, 900), (390, 800)] {
        tab.resize(width, height)
        expect tab.texts(css(".names li")).sorted() == ["{name}*", "Priya Raman (you)*"]
        expect not tab.overflows_horizontally(css(".names li"))
      }
    }
  })
}

// Each match holds all of its text, and is within the window.
fn shows_whole(tab: BrowserTab, target: Str, width: Int) -> Bool {
  not tab.overflows_horizontally(target) and tab.bounding_boxes(target).all(box => {
    box.width > 0 and box.x >= 0 and box.x + box.width <= F64(width)
  })
}

test "every mark on the charts and in the standings is in sight, whatever a trainee is called" {
  set_time_limit(5m)
  play(() => {
    (priya, _, id) = class_with_marks()
    for filling in ["i", "W", "Jo ", "豆", "🌽", "ש", "\u{202e}W"] {
      rename(priya, UserName(filling.repeat(100 / filling.char_count())))
      for screen in ["", "/standings"] {
        tab = missed_chart(priya, "/classes/{id}{screen}")
        for width in [390, 705, 801, 1280] {
          tab.resize(width, 800)
          expect shows_whole(tab, css(".names li"), width)
          marks = css(".names li *", text: "*")
          expect tab.count(marks) == 2 and shows_whole(tab, marks, width)
          if screen != "" {
            expect shows_whole(tab, css("td:nth-last-child(-n + 2)"), width)
          }
        }

        tab.close()
      }
    }
  })
}
