// Opening round 1 fixes the feed, so it waits for any changes that the browser hasn't saved.
import test_tabs { BrowserTab, css }
import server/scenarios { wait }
import ./classes { started_class }
import ./main { play }
import ./recipes { submit }
import ./roster { enrolled }
import ./rounds { sams_class }

with scenarios, test_tabs

fn try_to_open(desk: BrowserTab) {
  if not desk.is_disabled("Open round 1") { desk.click("Open round 1") }
  if desk.is_visible("Set up round 1") { desk.press_in("Price of Corn", "enter") }
}

test "round 1 waits until a change to the feed is saved or discarded" {
  (is_reloaded, is_saved) = (each(false, true), each(false, true))
  play(() => {
    (sam, id) = sams_class()
    ann = enrolled(sam, id, "ann")
    tab = sam.open_tab("/classes/{id}/feed")
    tab.type("Protein, least %", "17")
    tab.click("This round")
    if is_reloaded { tab.reload() }
    try_to_open(tab)
    expect sam.send(Server.rounds.list(id)).is_empty()
    expect tab.has_text(css("form"), "The feed has unsaved changes")

    tab.click("Go to the feed")
    expect tab.value("Protein, least %") == "17"
    tab.click(if is_saved { "Save feed" } else { "Discard changes" })
    if not is_saved { tab.click("This round") }
    tab.click("Open round 1")
    if is_saved {
      expect submit(ann, id, [57, 18, 25]) fails e
        and e.message == "Protein is 16.33%, and has to be at least 17.0%."
    } else {
      submit(ann, id, [57, 18, 25])
    }
  })
}

test "unsaved changes to another class's feed don't stop round 1" {
  play(() => {
    (sam, id) = sams_class()
    tab = sam.open_tab("/classes/{started_class(sam, "Fall intake")}/feed")
    tab.type("Protein, least %", "17")
    tab.visit("/classes/{id}")
    tab.click("Open round 1")
    expect tab.is_visible("Round 1 is open")
  })
}
