import test_tabs { css }
import server/scenarios { TestClient, becomes_true }
import ./account { joined }
import ./classes { started_class }
import ./main { play }
import ./people { invited }

with scenarios

// Has someone create an account and join the class.
pub fn enrolled(senior: TestClient, class_id: Str, name: Str) -> TestClient {
  trainee = joined(name)
  _ = trainee.send(Server.roster.join(senior.send(Server.roster.get(class_id)).code))
  trainee
}

pub fn trainee_id(senior: TestClient, class_id: Str, name: Str) -> Text {
  trainees = senior.send(Server.roster.get(class_id)).trainees
  copy (trainees.first_where(it => it.name == name) else panic("not in the class")).id
}

test "a trainee joins with the code on the senior's screen, and reads the feed" with test_tabs {
  play(() => {
    (sam, _) = invited("sam", :senior)
    desk = sam.open_tab("/classes/{started_class(sam)}")
    tab = joined("ann").open_tab("/")
    tab.type("Class code", "AAAA-AAAA")
    tab.click("Join class")
    expect tab.is_visible("No class has that code. Check it with your senior.")

    tab.type("Class code", desk.texts(css(".code"))[0].lower_ascii())
    tab.click("Join class")
    tab.click("Feed")
    expect tab.texts(css(".stats dd")) == ["100 kg", "16.0–20.0%", "3.0–5.0%"]
    expect tab.texts(css("tbody tr:last-child td")) == ["Bran", "15.4", "10.0", "25", "$0.10"]
    expect not tab.is_visible("Save feed")
    expect becomes_true(15s, () => desk.is_visible("Remove ann"))
  })
}

test "a removed trainee is shut out, even with the code, until they're restored" with test_tabs {
  play(() => {
    (sam, _) = invited("sam", :senior)
    id = started_class(sam)
    (ann, desk) = (enrolled(sam, id, "ann"), sam.open_tab("/classes/{id}"))
    desk.click("Remove ann")
    expect ann.send(Server.classes.overview(id)) fails e and e.kind is :not_found
    expect ann.send(Server.classes.mine()).is_empty()
    expect ann.send(Server.roster.join(sam.send(Server.roster.get(id)).code)) fails e
      and e.message.contains("You were removed")

    desk.click("Restore ann")
    expect ann.send(Server.classes.mine()).size == 1
  })
}

test "a trainee can't see the roster or remove a classmate, and a senior can't join their own class" {
  play(() => {
    (sam, _) = invited("sam", :senior)
    id = started_class(sam)
    (ann, _) = (enrolled(sam, id, "ann"), enrolled(sam, id, "bo"))
    expect ann.send(Server.roster.get(id)) fails e and e.kind is :forbidden
    expect ann.send(Server.roster.set_removed(id, trainee_id(sam, id, "bo"), true)) fails e
      and e.kind is :forbidden
    expect sam.send(Server.roster.join(sam.send(Server.roster.get(id)).code)) fails e
      and e.message.contains("You run this class")
  })
}

test "a code lets someone into its own class alone, and no part of it or other name will do" {
  play(() => {
    (sam, _) = invited("sam", :senior)
    (id, _) = (started_class(sam), started_class(sam, "Fall intake"))
    (ann, code) = (joined("ann"), sam.send(Server.roster.get(id)).code)
    wrong: List<Text> = ["", "-", code[..8], code[1..], "{code}0", id, "Spring intake"]
    for typed in wrong {
      expect ann.send(Server.roster.join(typed)) fails e and e.message.starts_with("No class has")
    }

    expect ann.send(Server.classes.mine()).is_empty()
    expect ann.send(Server.roster.join(code)) == id
    expect ann.send(Server.classes.mine()).map(class => class.id) == [id]
  })
}
