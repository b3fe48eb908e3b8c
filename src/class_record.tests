// The download, read back as a spreadsheet would. rounds.tests has the prices.
import calls { Edit, Seen }
import test_tabs
import server/scenarios { TestClient, anonymous }
import ../share/feed { small_feed, Name }
import ./account { joined, signed_in, UserName }
import ./classes { started_class }
import ./main { play }
import ./people { invited }
import ./recipes { close_latest, next_round, submit }
import ./roles { Role }
import ./roster { enrolled, trainee_id }
import ./rounds { open_next, plan_for, sams_class }

with scenarios

const header =
  "Round,Trainee,Email,Handed in,Corn,Soy,Bran,Cost,Running cost,Rank,Missed,Search finished,Note"

pub fn downloaded(reader: TestClient, id: Str) -> List<List<Text>> {
  csv.rows(reader.send(Server.class_record.download(id)), ',') catch e { panic("{e}") }
}

// The rows below the header, without their quotes.
pub fn downloaded_rows(reader: TestClient, id: Str) -> List<Text> {
  rows = downloaded(reader, id).map(cells => cells.join(","))
  expect rows[0] == header
  rows[1..].map(row => copy row)
}

fn enrolled_as(senior: TestClient, id: Str, mailbox: UserName, name: UserName) -> TestClient {
  trainee = enrolled(senior, id, mailbox)
  _ = trainee.send(Server.account.set_name(Edit.of(mailbox, name)))
  trainee
}

data Group { id: Text, sam: TestClient, ann: TestClient, bo: TestClient, cy: TestClient }

fn Group.new() -> Group {
  (sam, id) = sams_class()
  cy = enrolled_as(sam, id, "cy", "Cy")
  (ann, bo) = (enrolled_as(sam, id, "ann", "Ann"), enrolled_as(sam, id, "bo", "Bo"))
  Group { id, sam, ann, bo, cy }
}

fn group_in_round_2() -> Group {
  group = Group()
  open_next(group.sam, group.id)
  submit(group.ann, group.id, [57, 18, 25])
  submit(group.cy, group.id, [60, 25, 15], note: "Safe")
  next_round(group.sam, group.id)
  submit(group.ann, group.id, [61, 18, 21])
  submit(group.cy, group.id, [65, 23, 12])
  group
}

test "before round 1 opens, the file has only the header" {
  play(() => {
    Group { id, sam, .. } = Group()
    expect sam.send(Server.class_record.download(id)) == "{header}\r\n"
  })
}

test "the file has each trainee in each round, by round and then by name" {
  play(() => {
    Group { id, sam, .. } = group_in_round_2()
    close_latest(sam, id)
    expect downloaded_rows(sam, id) == [
      "1,Ann,ann@example.com,yes,57,18,25,22.90,22.90,1,0.00,yes,",
      "1,Bo,bo@example.com,no,60,25,15,26.00,26.00,2,3.10,yes,",
      "1,Cy,cy@example.com,yes,60,25,15,26.00,26.00,2,3.10,yes,Safe",
      "2,Ann,ann@example.com,yes,61,18,21,31.40,54.30,1,0.00,yes,",
      "2,Bo,bo@example.com,no,60,25,15,33.00,59.00,3,2.00,yes,",
      "2,Cy,cy@example.com,yes,65,23,12,31.60,57.60,2,0.60,yes,",
    ]
  })
}

test "a finished class's file has a latecomer and not a removed trainee, and isn't for outsiders" {
  play(() => {
    Group { id, sam, cy, .. } = group_in_round_2()
    close_latest(sam, id)
    _ = enrolled_as(sam, id, "di", "Di")
    sam.send(Server.roster.set_removed(id, trainee_id(sam, id, "Cy"), true))
    sam.send(Server.classes.set_finished(id, true))
    expect downloaded_rows(sam, id) == [
      "1,Ann,ann@example.com,yes,57,18,25,22.90,22.90,1,0.00,yes,",
      "1,Bo,bo@example.com,no,60,25,15,26.00,26.00,2,3.10,yes,",
      "1,Di,di@example.com,no,60,25,15,26.00,26.00,2,3.10,yes,",
      "2,Ann,ann@example.com,yes,61,18,21,31.40,54.30,1,0.00,yes,",
      "2,Bo,bo@example.com,no,60,25,15,33.00,59.00,2,2.00,yes,",
      "2,Di,di@example.com,no,60,25,15,33.00,59.00,2,2.00,yes,",
    ]

    call = Server.class_record.download(id)
    expect signed_in("admin").send(call) == sam.send(call)
    (tess, _) = invited("tess", :senior)
    _ = started_class(tess)
    for outsider in [cy, tess] { expect outsider.send(call) fails e and e.kind is :not_found }
    expect anonymous().send(call) fails e and e.kind is :signed_out
  })
}

test "a trainee with no recipe has no kilograms, and money has no separator" {
  play(() => {
    (sam, id) = sams_class()
    ann = enrolled_as(sam, id, "ann", "Ann")
    open_next(sam, id)
    close_latest(sam, id)
    var plan = plan_for(2)
    plan.terms.prices = [20.00, 50.00, 10.00]
    sam.send(Server.rounds.open(id, 2, Seen.of(small_feed()), plan))
    submit(ann, id, [60, 25, 15])
    close_latest(sam, id)
    for reader in [ann, sam] {
      expect downloaded_rows(reader, id) == [
        "1,Ann,ann@example.com,no,,,,22.90,22.90,1,0.00,yes,",
        "2,Ann,ann@example.com,yes,60,25,15,2600.00,2622.90,1,310.00,yes,",
      ]
    }
  })
}

test "a trainee's file has no address but their own, whatever their role" {
  role = each(Role.trainee, Role.admin)
  play(() => {
    Group { id, sam, bo, .. } = group_in_round_2()
    signed_in("admin").send(Server.people.set_role(trainee_id(sam, id, "Bo"), role))
    expect downloaded_rows(bo, id) == [
      "1,Ann,,yes,57,18,25,22.90,22.90,1,0.00,yes,",
      "1,Bo,bo@example.com,no,60,25,15,26.00,26.00,2,3.10,yes,",
      "1,Cy,,yes,60,25,15,26.00,26.00,2,3.10,yes,Safe",
      "2,Ann,,yes,,,,,,,,,",
      "2,Bo,bo@example.com,no,,,,,,,,,",
      "2,Cy,,yes,,,,,,,,,",
    ]
  })
}

test "an open round's rows say who has handed in, and have no recipe but the reader's own" {
  play(() => {
    Group { id, sam, cy, .. } = group_in_round_2()
    submit(cy, id, [65, 23, 12], note: "Less bran")
    for senior in [sam, signed_in("admin")] {
      expect downloaded_rows(senior, id)[3..] == [
        "2,Ann,ann@example.com,yes,,,,,,,,,",
        "2,Bo,bo@example.com,no,,,,,,,,,",
        "2,Cy,cy@example.com,yes,,,,,,,,,",
      ]
    }

    expect downloaded_rows(cy, id)[3..] == [
      "2,Ann,,yes,,,,,,,,,",
      "2,Bo,,no,,,,,,,,,",
      "2,Cy,cy@example.com,yes,65,23,12,31.60,,,,,Less bran",
    ]
  })
}

test "the standings' button saves the file as it is at that moment" with test_tabs {
  play(() => {
    Group { id, sam, ann, .. } = Group()
    tab = ann.open_tab("/classes/{id}/standings")
    tab.click("Download CSV")
    open_next(sam, id)
    submit(ann, id, [57, 18, 25], note: "Más salvado")
    close_latest(sam, id)
    sam.send(Server.classes.set_finished(id, true))
    tab.click("Download CSV")

    [first, second] = tab.downloads() else panic("it was pressed twice")
    expect first.name == "Spring intake.csv" and first.body == "\u{feff}{header}\r\n".bytes
    expect second.body == "\u{feff}{ann.send(Server.class_record.download(id))}".bytes
    expect second.text().contains("Más salvado")
  })
}

// ## What people type

test "commas, quotes, line breaks and accents survive, and formulas get an apostrophe" {
  play(() => {
    (sam, id) = sams_class()
    var feed = small_feed()
    feed.ingredients[2].name = "@Bran"
    _ = sam.send(Server.classes.set_feed(id, Edit.of(small_feed(), feed)))
    zoe = enrolled_as(sam, id, "zoe", `Zoë "Z", Jr`)
    _ = enrolled_as(sam, id, "sum", "=1+1")
    sam.send(Server.rounds.open(id, 1, Seen.of(feed), plan_for(1)))
    submit(zoe, id, [57, 18, 25], note: "-5 kg soy, as it rose\nMore corn")
    close_latest(sam, id)

    rows = downloaded(sam, id)
    expect rows.map(cells => cells.size) == [13, 13, 13]
    expect rows[0].join(",") == header.replace("Bran", "'@Bran")
    expect rows[1][1] == "'=1+1" and rows[2][1] == `Zoë "Z", Jr`
    expect rows[2][12] == "'-5 kg soy, as it rose\nMore corn"
  })
}

// A file whose first ingredient, and whose trainee's name, address and note, are all this text.
fn cells_with(typed: Name) -> List<Text> {
  var feed = small_feed()
  feed.ingredients[0].name = typed
  turn = Turn { is_handed_in: true, mix: [57, 18, 25], cost: 22.90, score: none, note: typed }
  trainee = Trainee { id: "", name: typed, email: Text(typed), turns: [turn] }
  [headings, row] = (csv.rows(to_csv(feed, 1, [trainee]), ',') catch e { panic("{e}") })
    else panic("there's one trainee")
  expect headings.size == 13 and row.size == 13 and row[4..8] == ["57", "18", "25", "22.90"]
  [headings[4], row[1], row[2], row[12]]
}

test "text that would be read as a number gets an apostrophe" {
  typed = Name(each("007", "1E5", "3-4", "-5", "+1"))
  expect cells_with(typed) == List.filled(4, "'{typed}")
}

// The writer doubles some of the apostrophes that it's given.
test "text that would be a formula once it's trimmed gets an apostrophe" {
  typed = Name(each(" =1+1", "\u{0}=1+1", "\u{a0} @A1"))
  for cell in cells_with(typed) {
    expect cell.starts_with("'") and cell.replace("'", "") == typed
  }
}

const pieces: List<Text> = [
  "=",
  "+",
  "-",
  "@",
  ",",
  ";",
  "\"",
  "'",
  " ",
  "\t",
  "\r",
  "\n",
  "\u{0}",
  "1",
  "A",
  "é",
]

test "any text stays in its cell, gains only apostrophes and starts no formula" (picks: [u8; 6]) {
  typed = Name.of(picks.map(pick => pieces[Int(pick) % pieces.size]).join("")) else return
  for cell in cells_with(typed) {
    expect cell.replace("'", "") == typed.replace("'", "")
    expect cell.replace("\u{0}", "").trim().bytes.first() is not some('=' | '+' | '-' | '@')
  }
}

test "names are in order whatever their capitals and accents, and namesakes each have a row" {
  names: List<Text> = ["Zoe", "Jo 10", "bo", "Émile", "Jo 2", "Ann", "bo"]
  turn = Turn { is_handed_in: false, mix: none, cost: none, score: none, note: "" }
  trainees = names.map(name => Trainee { id: "", name, email: none, turns: [turn] })
  expect csv.rows(to_csv(small_feed(), 1, trainees), ',')[1..].map(cells => cells[1])
    == ["Ann", "bo", "bo", "Émile", "Jo 2", "Jo 10", "Zoe"]
}
