import test_tabs { open_tab }
import server/scenarios { TestClient, anonymous, checkpoint }
import ./account { mailed_code, signed_in }
import ./main { play }
import ./people
import ./recipes { submit }
import ./reset
import ./roles { Role }
import ./roster { enrolled }
import ./rounds { open_next, sams_class }

// Returns someone whom the admin has invited, and their account's id.
pub fn invited(name: Str, role: Role = :trainee) -> (TestClient, Text) {
  (admin, since) = (signed_in("admin"), checkpoint())
  admin.send(Server.people.invite(name, "{name}@example.com", role))
  anonymous().send(Server.reset.set_password(mailed_code(name, since), "a-password"))
  (signed_in(name), id_of(admin, name))
}

fn id_of(staff: TestClient, name: Str) -> Text {
  everyone = staff.send(Server.people.list())
  copy (everyone.first_where(it => it.email == "{name}@example.com") else panic("not listed")).id
}

test "an admin invites someone as a senior, demotes them, and disables them"
    with scenarios, test_tabs {
  play(() => {
    (office, since) = (signed_in("admin").open_tab("/account"), checkpoint())
    office.click("People")
    office.type("Their name", "ann")
    office.type("Their email", "ann@example.com")
    office.type("Their role", "senior")
    office.click("Invite")
    anonymous().send(Server.reset.set_password(mailed_code("ann", since), "a-password"))

    ann = signed_in("ann")
    expect ann.send(Server.people.list()).size == 2
    office.click("Make ann@example.com trainee")
    expect ann.send(Server.people.list()) fails e and e.kind is :forbidden
    office.click("Disable ann@example.com")
    expect ann.send(Server.people.list()) fails e and e.kind is :signed_out
  })
}

test "a senior can't give a role, or change their equals or an admin" with scenarios {
  play(() => {
    ((ann, _), _) = (invited("ann", :senior), invited("bo", :senior))
    inviting = Server.people.invite("cy", "cy@example.com", :senior)
    expect ann.send(inviting) fails e and e.kind is :forbidden
    for person in ann.send(Server.people.list()) {
      expect ann.send(Server.people.set_disabled(person.id, true)) fails e and e.kind is :forbidden
    }
  })
}

test "an admin can disable another, even the first, but not themselves" with scenarios {
  play(() => {
    ((ann, ann_id), first) = (invited("ann", :admin), signed_in("admin"))
    ann.send(Server.people.set_disabled(id_of(ann, "admin"), true))
    expect first.send(Server.people.list()) fails e and e.kind is :signed_out
    expect ann.send(Server.people.set_disabled(ann_id, true)) fails e and e.kind is :forbidden
  })
}

test "no senior can lock a trainee out, or let them back in" with scenarios, test_tabs {
  play(() => {
    ((sam, id), (tess, _), admin) = (sams_class(), invited("tess", :senior), signed_in("admin"))
    _ = tess.send(Server.roster.join(sam.send(Server.roster.get(id)).code))
    (bo, bo_id) = (enrolled(sam, id, "bo"), id_of(admin, "bo"))
    open_next(sam, id)
    for senior in [tess, sam] {
      expect senior.send(Server.people.set_disabled(bo_id, true)) fails e and e.kind is :forbidden
      expect not senior.open_tab("/people").screen().contains("Disable")
    }

    submit(bo, id, [57, 18, 25])
    admin.open_tab("/people").click("Disable bo@example.com")
    signing_in = Server.account.sign_in("bo@example.com", "a-password")
    expect anonymous().send(signing_in) fails _
    expect sam.send(Server.people.set_disabled(bo_id, false)) fails e and e.kind is :forbidden
    expect anonymous().send(signing_in) fails _
    list = sam.open_tab("/people")
    expect list.is_visible("trainee, disabled") and not list.screen().contains("Enable")

    admin.open_tab("/people").click("Enable bo@example.com")
    expect signed_in("bo").send(Server.recipes.bench(id))?.is_handed_in == true
  })
}

type Standing = member | invitee

// Everything that a senior can send about an account.
type Attempt = disable | enable | make_senior | invite_again | withdraw_and_invite

fn Attempt.make(self, senior: TestClient, id: Str) {
  inviting = Server.people.invite("bo", "bo@example.com", :trainee)
  _ = match self {
    :disable | :enable => senior.post_call(Server.people.set_disabled(id, self is :disable))
    :make_senior => senior.post_call(Server.people.set_role(id, :senior))
    :invite_again => senior.post_call(inviting)
    :withdraw_and_invite => {
      _ = senior.post_call(Server.people.withdraw(id))
      senior.post_call(inviting)
    }
  }
}

test "nothing that a senior sends changes whether an address's account is disabled" with scenarios {
  (standing, is_disabled, attempt) = (each(Standing.all), each(false, true), each(Attempt.all))
  play(() => {
    (admin, (sam, _)) = (signed_in("admin"), invited("sam", :senior))
    match standing {
      :member => _ = invited("bo")
      :invitee => sam.send(Server.people.invite("bo", "bo@example.com", :trainee))
    }

    if is_disabled {
      admin.send(Server.people.set_disabled(id_of(admin, "bo"), true))
    }

    attempt.make(sam, id_of(admin, "bo"))
    bo = admin.send(Server.people.list()).first_where(it => it.email == "bo@example.com")
    expect bo?.is_disabled == is_disabled
  })
}

test "a senior invites a trainee, and withdraws the invitation" with scenarios, test_tabs {
  play(() => {
    tab = invited("sam", :senior).0.open_tab("/people")
    tab.type("Their name", "bo")
    tab.type("Their email", "bo@example.com")
    tab.click("Invite")
    expect tab.is_visible("trainee, invited")
    tab.click("Delete bo@example.com")
    expect not tab.screen().contains("bo@example.com")
  })
}

test "an invitation that has been disabled is the admin's to withdraw" with scenarios, test_tabs {
  play(() => {
    (admin, (sam, _)) = (signed_in("admin"), invited("sam", :senior))
    sam.send(Server.people.invite("bo", "bo@example.com", :trainee))
    admin.send(Server.people.set_disabled(id_of(admin, "bo"), true))
    expect not sam.open_tab("/people").is_visible("Delete bo@example.com")
    admin.open_tab("/people").click("Delete bo@example.com")
    expect sam.send(Server.people.list()).size == 2
  })
}
