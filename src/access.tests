import calls { CallError, Edit, Seen }
import server/access_test { Customer }
import server/request_search
import server/scenarios { Reply, TestClient, anonymous, checkpoint, kill, main_host, start }
import server/two_worlds
import ../share/feed { small_feed }
import ./account { joined, mailed_code, signed_in }
import ./classes { started_class }
import ./main { play }
import ./people { invited }
import ./recipes { class_in_round_1, handing_in, next_round, submit }
import ./reset
import ./roles { Role }
import ./roster { enrolled, trainee_id }
import ./rounds { open_next, plan_for, prices_in, sams_class, Plan }
import ./state { Remark, Title, UserName }

// This fails if a user can see or change what's another's, or use what's only for staff. It finds
// each export by itself. What the app is meant to share is listed here.
test "each route keeps users apart" with scenarios {
  set_time_limit(5m)
  access_test.run(play, set_up_users, [
    :shared("/_calls/account/join"),
    :shared("/_calls/reset/*"),
    :shared("/_calls/people/*"),  // Seniors look after all of the mill's accounts.
    :shared_input("/_calls/roster/join", "code"),
  ])
}

// A round only opens once, so another class's people can only try that request if it's the last in
// the set-up. The test above notes that it can't, and this one does.
test "nobody else can open a class's round" with scenarios {
  set_time_limit(5m)
  access_test.run(play, set_up_first_round, [
    :untested("/* except /_calls/rounds/open /_calls/rounds/list"),
  ])
}

// Each seed takes about 13 seconds, so this doesn't draw the usual 128.
test "no request breaks a rule, panics or gets a 500" with scenarios {
  set_time_limit(5m)
  request_search.run(play, request_search.Seed(each(1..=6)), set_up_for_search)
}

// The first test lets a `:shared` route send anything. This one plays a scene twice, changing only
// a secret, and fails if any route then sends an outsider something different. Copy it for each
// thing that your app hides, such as a private title or a bid.
test "only staff can tell what a member's email address is" with scenarios {
  set_time_limit(5m)
  two_worlds.run(play, worlds => {
    (admin, (bo, _)) = (signed_in("admin"), invited("bo"))
    _ = worlds.secretly_either(
      owner: admin,
      outsiders: [bo, anonymous()],
      () => admin.post_call(Server.people.invite("Ann", "ann@example.com", :trainee)),
      () => admin.post_call(Server.people.invite("Ann", "amy@example.com", :trainee)),
    )

    id = started_class(admin)
    _ = bo.send(Server.roster.join(admin.send(Server.roster.get(id)).code))
    run_rounds(admin, bo, id, "bo")
  })
}

// The routes that are left out would be sent with Bo's own password, or the code from Bo's mailbox.
test "a trainee can't tell what a classmate's email address is" with scenarios {
  set_time_limit(5m)
  two_worlds.run(
    play,
    worlds => {
      (sam, id) = sams_class()
      (ann, code) = (enrolled(sam, id, "ann"), sam.send(Server.roster.get(id)).code)
      _ = worlds.secretly_either(
        owner: sam,
        outsiders: [ann],
        () => join_as_bo("bo1", code),
        () => join_as_bo("bo2", code),
      )

      run_rounds(sam, ann, id, "ann")
    },
    except: ["POST /_calls/account/join", "POST /_calls/account/sign_in"],
  )
}

fn join_as_bo(mailbox: UserName, code: Str) -> Reply {
  bo = joined(mailbox)
  _ = bo.send(Server.account.set_name(Edit.of(mailbox, "Bo")))
  bo.post_call(Server.roster.join(code))
}

test "nobody else can tell what's in a recipe while its round is open" with scenarios {
  set_time_limit(5m)
  two_worlds.run(
    play,
    worlds => {
      (sam, id) = sams_class()
      (ann, bo) = (enrolled(sam, id, "ann"), enrolled(sam, id, "bo"))
      run_rounds(sam, ann, id, "ann")
      (one, other) =
        (handing_in(ann, id, [65, 25, 10], note: "Less bran"), handing_in(ann, id, [60, 23, 17]))
      _ = worlds.secretly_either(
        owner: ann,
        outsiders: [bo, sam, signed_in("admin")],
        () => ann.post_call(one),
        () => ann.post_call(other),
      )

      _ = sam.send(Server.rounds.forecast(id, prices_in(2), 5))
      submit(bo, id, [65, 25, 10])
    },
    except: ["POST /_calls/rounds/close"],
  )
}

// The proofs in privacy.stet are about the exports. These two compare the bytes that are sent.
test "nobody else can tell what's in a first recipe, which differs in all that it can"
    with scenarios {
  set_time_limit(5m)
  two_worlds.run(
    play,
    worlds => {
      (sam, ann, id) = class_in_round_1()
      bo = enrolled(sam, id, "bo")
      (cheapest, dearest) =
        (handing_in(ann, id, [57, 18, 25]), handing_in(ann, id, [67, 33, 0], note: "Rich"))
      _ = worlds.secretly_either(
        owner: ann,
        outsiders: [bo, sam],
        () => ann.post_call(cheapest),
        () => ann.post_call(dearest),
      )

      _ = sam.send(Server.rounds.forecast(id, prices_in(1), 5))
      submit(bo, id, [57, 18, 25])
    },
    except: ["POST /_calls/rounds/close"],
  )
}

test "a trainee can't tell what an open round's benchmark is" with scenarios {
  set_time_limit(5m)
  two_worlds.run(play, worlds => {
    (sam, ann, id) = class_in_round_1()
    submit(ann, id, [60, 25, 15])
    next_round(sam, id)
    _ = worlds.secretly_either(
      owner: sam,
      outsiders: [ann],
      () => level_prices_by_way_of(sam, id, plan_for(1)),
      () => level_prices_by_way_of(sam, id, plan_for(3)),
    )

    submit(ann, id, [57, 23, 20])
  })
}

// When every batch costs the same, round 2 keeps the benchmark that it had at the prices before.
fn level_prices_by_way_of(senior: TestClient, id: Str, detour: Plan) -> Reply {
  var level = plan_for(2)
  level.terms.prices = [0.20, 0.20, 0.20]
  _ = senior.post_call(Server.rounds.correct(id, 2, Edit.of(plan_for(2), detour)))
  senior.post_call(Server.rounds.correct(id, 2, Edit.of(detour, level)))
}

// List what a lower role may use after `except`, so that a route that's added later is refused too.
const only_for_admins = """
  /_calls/people/* except /_calls/people/list /_calls/people/invite /_calls/people/withdraw
  """

const not_for_trainees = """
  /_calls/people/* /_calls/classes/* /_calls/roster/* /_calls/rounds/*
  except /_calls/classes/mine /_calls/classes/overview /_calls/roster/join /_calls/rounds/list
  """

fn set_up_users(name: Str) -> Customer {
  set_up_class(name, (senior, trainee, id) => {
    run_rounds(senior, trainee, id, name)

    // A correction that changes nothing works again and again, so the test can copy it.
    plan = plan_with_news(2, name)
    _ = senior.send(Server.rounds.correct(id, 2, Edit.of(plan, plan)))
  })
}

// The search can't make up these calls either. A change of role lets it try a trainee as an admin.
fn set_up_for_search(name: Str) -> Customer {
  set_up_class(name, (senior, trainee, id) => {
    (admin, own_id) = (signed_in("admin"), trainee_id(senior, id, name))
    title = senior.send(Server.classes.overview(id)).title
    _ = senior.send(Server.classes.rename(id, Edit.of(title, "Renamed")))
    for role in [Role.admin, Role.trainee] { admin.send(Server.people.set_role(own_id, role)) }

    admin.send(Server.people.invite("Late", "late-{name}@example.com", :trainee))
    late = admin.send(Server.people.list()).first_where(it => it.is_invited) else panic("listed")
    for is_disabled in [true, false] {
      admin.send(Server.people.set_disabled(late.id, is_disabled))
    }

    admin.send(Server.people.withdraw(late.id))
    run_rounds(senior, trainee, id, name)
    spare = senior.send(Server.classes.start("Spare", :pig_grower))
    senior.send(Server.classes.delete(spare, Seen.of("Spare")))
    _ = senior.send(Server.account.set_name(Edit.of(senior.send(Server.account.my_name()), "Sam")))
    leave_working_link("old-{name}")
  })
}

// The search copies the set-up's requests, but a link only works once, and it can't follow a new
// one from the mail. So this uses a link, and then restores the data from just before that.
fn leave_working_link(name: Str) {
  since = checkpoint()
  _ = anonymous().send(Server.reset.send_link("{name}@example.com"))
  code = mailed_code(name, since)
  backup = main_host().edit_disk(disk => copy disk.files)
  anonymous().send(Server.reset.set_password(code, "another-password"))
  kill()
  main_host().edit_disk(disk => { disk.files = backup })
  start([])
}

fn set_up_first_round(name: Str) -> Customer {
  set_up_class(name, (senior, _, id) => {
    senior.send(Server.rounds.open(id, 1, Seen.of(small_feed()), plan_with_news(1, name)))
  })
}

// This is called for each of two classes, on one server. Each has a senior and a trainee.
fn set_up_class(
  name: Str,
  play_rounds: fn(TestClient, TestClient, Text) fails CallError,
) -> Customer {
  (signed_out, admin) = (joined("old-{name}"), signed_in("admin"))
  expect signed_out.post("/_calls/sign_out", "").status() == 204
  (senior, _) = invited("senior-{name}", :senior)
  id = started_class(senior, Title.of("Class of {name}") else panic("that's short enough"))
  (trainee, leaver) = (enrolled(senior, id, name), enrolled(senior, id, "left-{name}"))

  // Removal from one class leaves a trainee's others, so roster.tests covers that.
  disabling = Server.people.set_disabled(trainee_id(senior, id, "left-{name}"), true)
  play_rounds(senior, trainee, id)
  Customer {
    people: [copy senior, copy trainee],
    staff: [copy admin],  // They run every class.
    refused: [
      (signed_out, "/_calls/account/my_name"),
      (copy senior, only_for_admins),
      (trainee, not_for_trainees),
    ],
    leavers: [(leaver, admin.new_call(disabling))],
  }
}

// The tests can't make up these calls, so they copy them. Round 2 is left open.
fn run_rounds(senior: TestClient, trainee: TestClient, id: Str, name: Str) {
  _ = senior.send(Server.rounds.preview(id, prices_in(1)))
  open_next(senior, id)
  submit(trainee, id, [60, 25, 15], note: remark_for(name))
  next_round(senior, id)
  _ = senior.send(Server.rounds.forecast(id, prices_in(2), 5))
  _ = senior.send(Server.rounds.correct(id, 2, Edit.of(plan_for(2), plan_with_news(2, name))))
}

fn remark_for(name: Str) -> Remark {
  Remark.of("Written for {name}") else panic("that's short enough")
}

fn plan_with_news(number: Int, name: Str) -> Plan {
  var plan = plan_for(number, deadline: Moment.epoch() + 600_000h)
  plan.terms.news = remark_for(name)
  plan
}
