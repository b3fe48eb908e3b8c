// A class from its start to its end, as each person's screens show it.
import calls { Edit, Seen }
import test_tabs { BrowserTab, css }
import server/scenarios { becomes_true }
import ./main { play }
import ./people { invited }
import ./recipes { class_in_round_1, close_latest, submit }
import ./results { class_after_three_rounds }
import ./roster { enrolled }
import ./rounds { open_next, sams_class }
import ./classes

with scenarios, test_tabs

fn comes_to_show(tab: BrowserTab, badges: [Text]) -> Bool {
  becomes_true(15s, () => tab.texts(css(".class-card .badge")) == badges)
}

test "a class's card says where it has got to, and whether a recipe is due" {
  play(() => {
    (sam, id) = sams_class()
    ann = enrolled(sam, id, "ann")
    home = ann.open_tab("/")
    expect comes_to_show(home, ["Not begun"])
    open_next(sam, id)
    expect comes_to_show(home, ["Round 1 is open", "Not handed in"])
    submit(ann, id, [60, 25, 15])
    expect comes_to_show(home, ["Round 1 is open", "Handed in"])
    close_latest(sam, id)
    expect comes_to_show(home, ["Round 1 has closed"])
  })
}

test "a finished class names its winner, and takes no more rounds or trainees until it's resumed" {
  play(() => {
    (sam, ann, id) = class_after_three_rounds()
    expect sam.send(Server.classes.set_finished(id, true)) fails e
      and e.message == "A class can only finish between rounds."

    close_latest(sam, id)
    (desk, tab) = (sam.open_tab("/classes/{id}"), ann.open_tab("/classes/{id}"))
    expect tab.texts(css(".recap dd")) == ["2 of 3", "$27.35", "$112.35"]
    expect tab.texts(css(".names li")) == ["cy", "ann (you)", "bo", "Benchmark"]
    desk.click("Finish class")
    expect becomes_true(15s, () => tab.is_visible("bo won, with a running cost of $107.80."))
    expect open_next(sam, id) fails e and e.message == "This class has finished."
    expect enrolled(sam, id, "di") fails e and e.message == "That class has finished."

    desk.click("Resume class")
    desk.click("Open round 5")
    expect becomes_true(15s, () => tab.is_visible("Round 5 is open"))
  })
}

test "a senior renames a class, and deletes it before it begins" {
  play(() => {
    (sam, id) = sams_class()
    (ann, desk) = (enrolled(sam, id, "ann"), sam.open_tab("/classes/{id}"))
    desk.click("Rename")
    desk.type("Name of the class", "Fall intake")
    desk.click("Save name")
    expect desk.texts(css("h1")) == ["Fall intake"]

    desk.click("Delete class")
    desk.click("Delete")
    expect desk.address() == "/" and ann.send(Server.classes.mine()).is_empty()
  })
}

test "a class that has begun can't be deleted, and nobody else can rename, finish or delete one" {
  play(() => {
    (sam, ann, id) = class_in_round_1()
    close_latest(sam, id)
    deleting = Server.classes.delete(id, Seen.of("Spring intake"))
    expect sam.send(deleting) fails e
      and e.message == "A class can't be deleted once round 1 has opened."

    other = if each(true, false) { ann } else { invited("tess", :senior).0 }
    expect other.send(deleting) fails e and e.kind is :forbidden | :not_found
    expect other.send(Server.classes.set_finished(id, true)) fails e
      and e.kind is :forbidden | :not_found
    expect other.send(Server.classes.rename(id, Edit.of("Spring intake", "Mine"))) fails e
      and e.kind is :forbidden | :not_found
  })
}
