// Opens data that was saved by the last release before best moves. Its one class has the small
// feed. In round 1, Ann handed in 57/18/25, Cy 60/25/15 and Bo nothing. Round 2 is open, at 5 kg,
// and Ann has handed in 61/18/21.
import calls { Edit }
import test_tabs { css }
import server/scenarios { TestClient, anonymous, checkpoint, kill, start, wait }
import ./account { mailed_code, signed_in }
import ./class_record { downloaded_rows }
import ./classes
import ./main { play }
import ./recipes { close_latest, submit }
import ./reset
import ./rounds

with scenarios, test_tabs

const journal_0: [u8] = embed "../test/older_data/state.0"
const journal_1: [u8] = embed "../test/older_data/state.1"
const journal_end: [u8] = embed "../test/older_data/state.end"

fn older_files() -> List<(Str, [u8])> {
  [("data/state.0", journal_0), ("data/state.1", journal_1), ("data/state.end", journal_end)]
}

// A scene can't check a password's real hash.
fn with_new_password(name: Str) -> TestClient {
  since = checkpoint()
  _ = anonymous().send(Server.reset.send_link("{name}@example.com"))
  _ = anonymous().send(Server.reset.set_password(mailed_code(name, since), "a-password"))
  signed_in(name)
}

test "an older class goes on from its open round, and says which rounds have no best moves" {
  is_restarted = each(false, true)
  play(files: older_files(), () => {
    if is_restarted {
      kill()
      start([])
    }

    (admin, bo) = (with_new_password("admin"), with_new_password("bo"))
    id = copy bo.send(Server.classes.mine())[0].id
    tab = bo.open_tab("/classes/{id}")
    expect tab.count(css(".own-best")) == 0 and tab.value("Kilograms of Corn") == "60"
    tab.click("Past rounds")
    expect tab.is_visible("This round closed before the app worked out best moves.")
    tab.click("Standings")
    expect tab.texts(css("tbody tr:first-child td"))[3..] == ["$22.90", "$0.00", "–", "–"]

    expect submit(bo, id, [66, 20, 14]) fails e and e.message.starts_with("That swaps 6 kg")
    submit(bo, id, [65, 23, 12])
    close_latest(admin, id)
    wait(15s)
    expect tab.texts(css("tbody td")).chunks(7).map(row => row[3..].join(" "))
      == ["$54.30 $2.20 $0.00 $2.20", "$57.60 $5.50 $0.60 $1.80", "$59.00 $6.90 $2.00 $1.80"]
    expect tab.has_text(css(".caveats"), "This leaves out 1 round that closed before")
    expect downloaded_rows(admin, id).filter(row => row.contains("bo@")) == [
      "1,bo,bo@example.com,no,60,25,15,26.00,26.00,2,,,",
      "2,bo,bo@example.com,yes,65,23,12,31.60,57.60,2,0.60,yes,",
    ]
  })
}

test "an older class's open round can be corrected, with the recipe that's already in it" {
  play(files: older_files(), () => {
    (admin, ann) = (with_new_password("admin"), with_new_password("ann"))
    id = copy ann.send(Server.classes.mine())[0].id
    tab = ann.open_tab("/classes/{id}")
    expect tab.texts(css(".cost, .repriced")) == ["$31.40"]

    plan = copy admin.send(Server.rounds.list(id))[1].plan
    var corrected = copy plan
    corrected.terms.prices[2] = 0.04
    _ = admin.send(Server.rounds.correct(id, 2, Edit.of(plan, corrected)))
    wait(15s)
    expect tab.texts(css(".cost, .repriced")) == ["This round's prices were corrected.", "$23.84"]
    expect tab.has_text(css(".verdict"), "Handed in.")
  })
}
