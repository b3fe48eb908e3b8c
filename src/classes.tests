import test_tabs { css }
import server/scenarios { TestClient }
import ../share/feed { small_feed }
import ./account { joined, signed_in }
import ./main { play }
import ./people { invited }

with scenarios

// Starts a class on `small_feed`, and returns its id.
pub fn started_class(senior: TestClient, title: Title = "Spring intake") -> Text {
  id = senior.send(Server.classes.start(title, :pig_grower))
  _ = senior.send(Server.classes.set_feed(id, Edit.of(Example.pig_grower.feed(), small_feed())))
  id
}

test "a senior starts a class, which only they and an admin see" with test_tabs {
  play(() => {
    ((sam, _), (tess, _)) = (invited("sam", :senior), invited("tess", :senior))
    tab = sam.open_tab("/")
    tab.click("New class")
    tab.type("Name of the class", "Spring intake")
    tab.type("Feed to start from", "laying_hen")
    tab.click("Create class")
    expect tab.value("Name of the feed") == "Laying hen mash"
    tab.click("Classes")
    expect tab.texts(css(".class-card h2")) == ["Spring intake"]
    expect tess.send(Server.classes.mine()).is_empty()
    expect signed_in("admin").send(Server.classes.mine()).size == 1
  })
}

test "a trainee can't start a class" with test_tabs {
  play(() => {
    ann = joined("ann")
    expect not ann.open_tab("/").is_visible("New class")
    expect ann.send(Server.classes.start("Mine", :pig_grower)) fails e and e.kind is :forbidden
  })
}

test "a senior removes an ingredient, adds another and tightens a limit" with test_tabs {
  play(() => {
    (sam, _) = invited("sam", :senior)
    id = started_class(sam)
    tab = sam.open_tab("/classes/{id}/feed")
    tab.click("Remove ingredient 1")
    tab.click("Add an ingredient")
    tab.type("Name of ingredient 3", "Oats")
    tab.type("Protein % of ingredient 3", "10.5")
    tab.type("Fiber % of ingredient 3", "11")
    tab.type("Price, $/kg of ingredient 3", "0.22")
    tab.type("Protein, least %", "17.5")
    tab.click("Save feed")

    expect tab.value("Price of Oats") == "0.22"
    saved = sam.send(Server.classes.overview(id)).feed
    listed = saved.ingredients.map(it => "{it.name} {it.protein} {it.fiber} {it.price} {it.max_kg}")
    expect listed == ["Soy 44.0 6.0 0.50 100", "Bran 15.4 10.0 0.10 25", "Oats 10.5 11.0 0.22 100"]
    expect saved.protein.min == 17.5
  })
}

test "a mistake in a feed is explained, and isn't saved" with test_tabs {
  play(() => {
    (sam, _) = invited("sam", :senior)
    id = started_class(sam)
    tab = sam.open_tab("/classes/{id}/feed")
    (field, typed, message) = each(
      ("Name of ingredient 3", "corn", "That ingredient is already listed."),
      ("Protein % of ingredient 1", "101", "Enter a percentage from 0 to 100."),
      ("Fiber, least %", "9", "The least can't be more than the most."),
    )

    tab.type(field, typed)
    tab.click("Save feed")
    expect tab.has_text(css("form"), message)
    expect sam.send(Server.classes.overview(id)).feed == small_feed()
  })
}

test "a feed that was changed in another tab isn't overwritten, nor is another senior's" {
  play(() => {
    ((sam, _), (tess, _)) = (invited("sam", :senior), invited("tess", :senior))
    id = started_class(sam)
    hens = Example.laying_hen.feed()
    expect sam.send(Server.classes.set_feed(id, Edit.of(Example.pig_grower.feed(), hens))) fails e
      and e.code == "changed_elsewhere"
    expect tess.send(Server.classes.set_feed(id, Edit.of(small_feed(), hens))) fails e
      and e.kind is :not_found
  })
}
