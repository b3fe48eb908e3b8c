import server/scenarios { TestClient }
import ./main { play }
import ./recipes { class_in_round_1, close_latest, next_round, submit }
import ./roster { enrolled, trainee_id }

with scenarios

// Plays three rounds, and leaves a fourth open. These are the costs, worked out by hand.
//
//                  round 1           round 2            round 3            running
//     ann          60/25/15  26.00   65/22/13  31.40    kept      27.60    85.00
//     bo           57/18/25  22.90   kept      32.20    52/23/25  26.35    81.45
//     cy           given     26.00   76/22/2   29.20    kept      28.70    83.90
//     benchmark              22.90             29.20              26.25    78.35
pub fn class_after_three_rounds() -> (TestClient, TestClient, Text) {
  (sam, ann, id) = class_in_round_1()
  bo = enrolled(sam, id, "bo")
  submit(ann, id, [60, 25, 15])
  submit(bo, id, [57, 18, 25])
  next_round(sam, id, allowance: 16)

  submit(ann, id, [65, 22, 13], note: "Soy got dearer.")
  submit(enrolled(sam, id, "cy"), id, [76, 22, 2])
  next_round(sam, id)

  submit(bo, id, [52, 23, 25])
  next_round(sam, id)
  submit(ann, id, [60, 27, 13], note: "Still a secret.")
  (sam, ann, id)
}

pub fn summary(standing: Standing) -> Text {
  "{standing.name}: {standing.scores.map(it => "{it.running_cost} #{it.rank}").join(", ")}"
}

test "the standings add up each closed round, and leave out the open one" {
  play(() => {
    (_, ann, id) = class_after_three_rounds()
    shown = ann.send(Server.results.standings(id))
    expect shown.trainees.map(summary) == [
      "bo: 22.90 #1, 55.10 #1, 81.45 #1",
      "cy: 26.00 #2, 55.20 #2, 83.90 #2",
      "ann: 26.00 #2, 57.40 #3, 85.00 #3",
    ]
    expect shown.benchmark == [22.90, 52.10, 78.35]
  })
}

test "removing a trainee takes them off the standings, and changes nobody else's costs" {
  play(() => {
    (sam, _, id) = class_after_three_rounds()
    sam.send(Server.roster.set_removed(id, trainee_id(sam, id, "ann"), true))
    expect sam.send(Server.results.standings(id)).trainees.map(summary)
      == ["bo: 22.90 #1, 55.10 #1, 81.45 #1", "cy: 26.00 #2, 55.20 #2, 83.90 #2"]
  })
}

test "a round in which nobody has a recipe costs everyone the benchmark" {
  play(() => {
    (sam, ann, id) = class_in_round_1()
    close_latest(sam, id)
    expect ann.send(Server.results.standings(id)).trainees.map(summary) == ["ann: 22.90 #1"]
  })
}
