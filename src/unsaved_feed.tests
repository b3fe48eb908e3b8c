// Opening round 1 fixes the feed, so it waits for any changes that the browser hasn't saved.
import test_tabs { BrowserTab, css }
import server/scenarios { wait }
import ../share/feed { small_feed }
import ./classes { started_class }
import ./main { play }
import ./recipes { close_latest, submit }
import ./roster { enrolled }
import ./rounds { open_next, sams_class }

with scenarios, test_tabs

fn try_to_open(desk: BrowserTab) {
  if not desk.is_disabled("Open round 1") { desk.click("Open round 1") }
  if desk.is_visible("Set up round 1") { desk.press_in("Price of Corn", "enter") }
}

test "round 1 waits until a change to the feed is saved or discarded" {
  (is_reloaded, is_saved) = (each(false, true), each(false, true))
  play(() => {
    (sam, id) = sams_class()
    ann = enrolled(sam, id, "ann")
    tab = sam.open_tab("/classes/{id}/feed")
    tab.type("Protein, least %", "17")
    tab.click("This round")
    if is_reloaded { tab.reload() }
    try_to_open(tab)
    expect sam.send(Server.rounds.list(id)).is_empty()
    expect tab.has_text(css("form"), "The feed has unsaved changes")

    tab.click("Go to the feed")
    expect tab.value("Protein, least %") == "17"
    tab.click(if is_saved { "Save feed" } else { "Discard" })
    if not is_saved { tab.click("This round") }
    tab.click("Open round 1")
    if is_saved {
      expect submit(ann, id, [57, 18, 25]) fails e
        and e.message == "Protein is 16.33%, and has to be at least 17.0%."
    } else {
      submit(ann, id, [57, 18, 25])
    }
  })
}

test "unsaved changes to another class's feed don't stop round 1" {
  play(() => {
    (sam, id) = sams_class()
    tab = sam.open_tab("/classes/{started_class(sam, "Fall intake")}/feed")
    tab.type("Protein, least %", "17")
    tab.visit("/classes/{id}")
    tab.click("Open round 1")
    expect tab.is_visible("Round 1 is open")
  })
}

type Change = limit | name | blank_field | added_row | removed_row

fn Change.make(self, editor: BrowserTab) {
  match self {
    :limit => editor.type("Fiber, most %", "4.5")
    :name => editor.type("Name of ingredient 2", "Soybean meal")
    :blank_field => editor.type("Most kg of ingredient 3", "")
    :added_row => editor.click("Add an ingredient")
    :removed_row => editor.click("Remove ingredient 3")
  }
}

// How the senior gets from the feed's editor to the desk.
type Way =
  | link
  | address
  | odd_address
  | closed_tab
  | new_tab
  | earlier_tab
  | full_storage
  | failed_save

test "whatever was changed and however it was left, round 1 waits, and the feed can be put back" {
  set_time_limit(2m)
  (change, way) = (each(Change.all), each(Way.all))
  play(() => {
    (sam, id) = sams_class()
    earlier = if way is :earlier_tab { sam.open_tab("/classes/{id}") } else { none }
    editor =
      sam.open_tab("/classes/{id}/feed{if way is :odd_address { "/?from=mail" } else { "" }}")
    editor.set_storage_full(way is :full_storage)
    change.make(editor)
    match way {
      :link | :odd_address | :full_storage => editor.click("This round")
      :address => editor.visit("/classes/{id}")
      :closed_tab => editor.close()
      :new_tab | :earlier_tab => wait(1s)
      :failed_save => {
        editor.set_network(:offline)
        editor.click("Save feed")
        wait(1m)
        editor.set_network(:ok)
        editor.click("This round")
      }
    }

    is_elsewhere = way is :closed_tab | :new_tab | :earlier_tab
    desk = if is_elsewhere { earlier else sam.open_tab("/classes/{id}") } else { editor }
    try_to_open(desk)
    expect sam.send(Server.rounds.list(id)).is_empty()

    desk.click("Go to the feed")
    desk.click("Discard")
    desk.click("This round")
    desk.click("Open round 1")
    expect desk.is_visible("Round 1 is open")
    expect sam.send(Server.classes.overview(id)).feed == small_feed()
  })
}

test "a change that has been typed back to what's saved doesn't stop round 1" {
  play(() => {
    (sam, id) = sams_class()
    tab = sam.open_tab("/classes/{id}/feed")
    tab.type("Protein, least %", "17")
    tab.type("Protein, least %", "16.0")
    tab.click("This round")
    tab.click("Open round 1")
    expect tab.is_visible("Round 1 is open")
  })
}

test "changes that were left unsaved as another device opened round 1 don't stop round 2" {
  play(() => {
    (sam, id) = sams_class()
    tab = sam.open_tab("/classes/{id}/feed")
    tab.type("Protein, least %", "17")
    open_next(sam, id)
    close_latest(sam, id)
    tab.visit("/classes/{id}")
    tab.click("Open round 2")
    expect tab.is_visible("Round 2 is open")
  })
}

// Closing a round is as final for its prices as opening round 1 is for the feed.
test "the question before a round closes warns of a correction that hasn't been saved" {
  is_canceled = each(false, true)
  play(() => {
    (sam, id) = sams_class()
    open_next(sam, id)
    tab = sam.open_tab("/classes/{id}")
    tab.click("Edit round")
    tab.type("Price of Corn", "0.25")
    if is_canceled { tab.click("Cancel") }
    tab.reload()
    tab.click("Close round 1")
    expect tab.has_text(css("dialog"), "unsaved changes") == not is_canceled
  })
}
