import calls { Edit, Seen }
import tasks
import test_tabs { css }
import server/scenarios { TestClient, becomes_true }
import ./account { joined, signed_in }
import ./classes { started_class }
import ./main { play }
import ./people { invited }
import ./recipes { class_in_round_1, close_latest, next_round, submit }
import ./rounds { open_next, plan_for, prices_in, sams_class }
import ./results

with scenarios

// Has someone create an account and join the class.
pub fn enrolled(senior: TestClient, class_id: Str, name: Str) -> TestClient {
  trainee = joined(name)
  _ = trainee.send(Server.roster.join(senior.send(Server.roster.get(class_id)).code))
  trainee
}

pub fn trainee_id(senior: TestClient, class_id: Str, name: Str) -> Text {
  trainees = senior.send(Server.roster.get(class_id)).trainees
  copy (trainees.first_where(it => it.name == name) else panic("not in the class")).id
}

// Makes the call that the senior's page would make now.
pub fn replacing_code(senior: TestClient, class_id: Str) -> calls.ExportCall<()> {
  Server.roster.replace_code(class_id, Seen.of(senior.send(Server.roster.get(class_id)).code))
}

test "a trainee joins with the code on the senior's screen, and reads the feed" with test_tabs {
  play(() => {
    (sam, _) = invited("sam", :senior)
    desk = sam.open_tab("/classes/{started_class(sam)}")
    tab = joined("ann").open_tab("/")
    tab.type("Class code", "AAAA-AAAA")
    tab.click("Join class")
    expect tab.is_visible("No class has that code. Check it with your senior.")

    tab.type("Class code", desk.texts(css(".code"))[0].lower_ascii())
    tab.click("Join class")
    tab.click("Feed")
    expect tab.texts(css(".stats dd")) == ["100 kg", "16.0–20.0%", "3.0–5.0%"]
    expect tab.texts(css("tbody tr:last-child td")) == ["Bran", "15.4", "10.0", "25", "$0.10"]
    expect not tab.is_visible("Save feed")
    expect becomes_true(15s, () => desk.is_visible("Remove ann (ann@example.com)"))
  })
}

test "a removed trainee is shut out, even with the code, until they're restored" with test_tabs {
  play(() => {
    (sam, _) = invited("sam", :senior)
    id = started_class(sam)
    (ann, desk) = (enrolled(sam, id, "ann"), sam.open_tab("/classes/{id}"))
    desk.click("Remove ann (ann@example.com)")
    desk.click("Remove")
    expect ann.send(Server.classes.overview(id)) fails e and e.kind is :not_found
    expect ann.send(Server.classes.mine()).is_empty()
    expect ann.send(Server.roster.join(sam.send(Server.roster.get(id)).code)) fails e
      and e.message.contains("You were removed")

    desk.click("Restore ann (ann@example.com)")
    expect ann.send(Server.classes.mine()).size == 1
  })
}

test "a trainee can't see the roster or remove a classmate, and a senior can't join their own class" {
  play(() => {
    (sam, _) = invited("sam", :senior)
    id = started_class(sam)
    (ann, _) = (enrolled(sam, id, "ann"), enrolled(sam, id, "bo"))
    expect ann.send(Server.roster.get(id)) fails e and e.kind is :forbidden
    expect ann.send(Server.roster.set_removed(id, trainee_id(sam, id, "bo"), true)) fails e
      and e.kind is :forbidden
    expect sam.send(Server.roster.join(sam.send(Server.roster.get(id)).code)) fails e
      and e.message.contains("You run this class")
  })
}

test "a code lets someone into its own class alone, and no part of it or other name will do" {
  play(() => {
    (sam, _) = invited("sam", :senior)
    (id, _) = (started_class(sam), started_class(sam, "Fall intake"))
    (ann, code) = (joined("ann"), sam.send(Server.roster.get(id)).code)
    wrong: List<Text> = ["", "-", code[..8], code[1..], "{code}0", id, "Spring intake"]
    for typed in wrong {
      expect ann.send(Server.roster.join(typed)) fails e and e.message.starts_with("No class has")
    }

    expect ann.send(Server.classes.mine()).is_empty()
    expect ann.send(Server.roster.join(code)) == id
    expect ann.send(Server.classes.mine()).map(class => class.id) == [id]
  })
}

test "a trainee who is made an admin stays a trainee in that class, and runs any other" {
  play(() => {
    (sam, ann, id) = class_in_round_1()
    ann_id = trainee_id(sam, id, "ann")
    signed_in("admin").send(Server.people.set_role(ann_id, :admin))
    submit(ann, id, [60, 25, 15])
    expect ann.send(Server.rounds.list(id))[0].benchmark is none
    expect ann.send(Server.roster.join(sam.send(Server.roster.get(id)).code)) == id

    refusals = [
      ann.post_call(Server.roster.get(id)),
      ann.post_call(Server.roster.set_removed(id, ann_id, true)),
      ann.post_call(replacing_code(sam, id)),
      ann.post_call(Server.rounds.preview(id, prices_in(1))),
      ann.post_call(Server.rounds.correct(id, 1, Edit.of(plan_for(1), plan_for(1)))),
      ann.post_call(Server.rounds.close(id, 1)),
      ann.post_call(Server.classes.rename(id, Edit.of("Spring intake", "Mine"))),
    ]
    expect refusals.all(reply => reply.status() == 403)

    other_id = started_class(sam, "Fall intake")
    open_next(sam, other_id)
    close_latest(ann, other_id)
    expect sam.send(Server.rounds.list(other_id))[0].is_closed

    sam.send(Server.roster.set_removed(id, ann_id, true))
    expect ann.send(Server.classes.overview(id)) fails e and e.kind is :not_found
    expect ann.send(Server.roster.set_removed(id, ann_id, false)) fails e and e.kind is :not_found
    expect ann.send(Server.roster.join(sam.send(Server.roster.get(id)).code)) fails e
      and e.message.contains("You were removed")
    expect ann.send(Server.classes.mine()).map(class => class.id) == [other_id]
  })
}

test "a trainee who is made an admin sees their bench, and nothing of the desk" with test_tabs {
  play(() => {
    (sam, ann, id) = class_in_round_1()
    signed_in("admin").send(Server.people.set_role(trainee_id(sam, id, "ann"), :admin))
    tab = ann.open_tab("/classes/{id}")
    expect tab.is_visible("Hand in recipe") and tab.is_visible("People")
    expect not tab.is_visible("Close round 1") and not tab.is_visible("Rename")
  })
}

test "a senior who joins their own class while demoted doesn't get it back with their role" {
  play(() => {
    ((sam, sam_id), admin) = (invited("sam", :senior), signed_in("admin"))
    id = started_class(sam)
    admin.send(Server.people.set_role(sam_id, :trainee))
    _ = sam.send(Server.roster.join(admin.send(Server.roster.get(id)).code))
    admin.send(Server.people.set_role(sam_id, :senior))
    expect open_next(sam, id) fails e and e.kind is :forbidden
    open_next(admin, id)
    submit(sam, id, [60, 25, 15])
  })
}

test "a replaced code is refused like any unknown one, and nobody's place changes" {
  play(() => {
    (sam, ann, id) = class_in_round_1()
    (mal, di) = (enrolled(sam, id, "mal"), joined("di"))
    old_code = sam.send(Server.roster.get(id)).code
    sam.send(Server.roster.set_removed(id, trainee_id(sam, id, "mal"), true))
    sam.send(replacing_code(sam, id))

    for caller in [di, mal, ann, sam] {
      expect caller.send(Server.roster.join(old_code)) fails e
        and e.message == "No class has that code. Check it with your senior."
      expect caller.post_call(Server.roster.join(old_code)).body
        == caller.post_call(Server.roster.join("AAAA-AAAA")).body
    }

    code = sam.send(Server.roster.get(id)).code
    expect di.send(Server.roster.join(code)) == id
    expect mal.send(Server.roster.join(code)) fails e and e.message.contains("You were removed")
    submit(ann, id, [60, 25, 15])
    expect ann.send(replacing_code(sam, id)) fails e and e.kind is :forbidden
    expect invited("tess", :senior).0.send(replacing_code(sam, id)) fails e and e.kind is :not_found
  })
}

test "a senior replaces the code after confirming, however far the class has got" with test_tabs {
  rounds_closed = each(0, 1)
  is_finished = rounds_closed > 0 and each(false, true)
  play(() => {
    (sam, id) = sams_class()
    if rounds_closed > 0 {
      open_next(sam, id)
      close_latest(sam, id)
    }

    if is_finished { sam.send(Server.classes.set_finished(id, true)) }
    (desk, old_code) = (sam.open_tab("/classes/{id}"), sam.send(Server.roster.get(id)).code)
    desk.click("Replace the code")
    desk.click("Cancel")
    expect sam.send(Server.roster.get(id)).code == old_code

    desk.click("Replace the code")
    desk.click("Replace")
    code = sam.send(Server.roster.get(id)).code
    expect code != old_code and desk.texts(css(".code")) == [code]
  })
}

test "of two people who replace a code at once, one does, so neither gives out a dead code" {
  play(() => {
    (sam, id) = sams_class()
    (runners, call) = ([copy sam, signed_in("admin")], replacing_code(sam, id))
    replies = tasks.map_index(2, i => runners[i].post_call(call))
    expect replies.count(reply => reply.status() == 200) == 1
  })
}

test "a senior tells two trainees of one name apart by address, and a classmate is sent neither"
    with test_tabs {
  play(() => {
    (sam, ann, id) = class_in_round_1()
    (bo, bo2) = (enrolled(sam, id, "bo"), enrolled(sam, id, "bo2"))
    _ = bo2.send(Server.account.set_name(Edit.of("bo2", "bo")))
    submit(bo, id, [60, 25, 15])
    next_round(sam, id)

    replies = [
      ann.post_call(Server.classes.mine()),
      ann.post_call(Server.classes.overview(id)),
      ann.post_call(Server.rounds.list(id)),
      ann.post_call(Server.recipes.bench(id)),
      ann.post_call(Server.results.standings(id)),
      ann.post_call(Server.results.debrief(id, 1)),
      ann.post_call(Server.roster.get(id)),
    ]
    expect replies.map(reply => reply.status()) == [200, 200, 200, 200, 200, 200, 403]
    expect not replies.any(reply => reply.contains("@example.com"))

    desk = sam.open_tab("/classes/{id}")
    expect desk.texts(css(".trainee .email"))
      == ["ann@example.com", "bo@example.com", "bo2@example.com"]
    desk.click("Remove bo (bo@example.com)")
    expect desk.is_visible("Remove bo (bo@example.com)?")
    desk.click("Cancel")
    desk.click("Remove bo (bo2@example.com)")
    desk.click("Remove")
    expect bo.send(Server.classes.mine()).size == 1 and bo2.send(Server.classes.mine()).is_empty()
  })
}
