// The standings' chart and table, read back from the page. results.tests has the sums.
import test_tabs { BrowserTab, css }
import server/scenarios { becomes_true }
import ./main { play }
import ./recipes { class_in_round_1, close_latest }
import ./results { class_after_three_rounds }

with scenarios, test_tabs

// Where the viewer's own point for a round is, as percentages across and down.
fn own_point(tab: BrowserTab, round: Int) -> Text {
  point = css("g.mine circle:nth-of-type({round})")
  "{tab.attribute(point, "cx") else ""} {tab.attribute(point, "cy") else ""}"
}

test "the table ranks the class, and follows the next round's close" {
  play(() => {
    (sam, ann, id) = class_after_three_rounds()
    tab = ann.open_tab("/classes/{id}/standings")
    expect tab.texts(css("tbody td")).chunks(7).map(row => row.join(" | ")) == [
      "1 | bo | $26.35 | $81.45 | $3.10 | $2.00 | $1.10",
      "2 | cy | $28.70 | $83.90 | $5.55 | $3.60 | $1.95",
      "3 | ann (you) | $27.60 | $85.00 | $6.65 | $5.80 | $0.85",
    ]

    // Round 4 has round 3's prices, and Ann's 60/27/13 costs $27.35.
    close_latest(sam, id)
    expect becomes_true(15s, () => tab.is_visible("Running cost after round 4"))
    expect tab.texts(css("tbody td")).chunks(7).map(row => row.join(" | ")) == [
      "1 | bo | $26.35 | $107.80 | $3.20 | $2.10 | $1.10",
      "2 | ann (you) up 1 | $27.35 | $112.35 | $7.75 | $6.05 | $1.70",
      "3 | cy down 1 | $28.70 | $112.60 | $8.00 | $4.10 | $3.90",
    ]
  })
}

test "the chart puts each point where its cost is, by either measure" {
  play(() => {
    (sam, ann, id) = class_after_three_rounds()
    close_latest(sam, id)
    tab = ann.open_tab("/classes/{id}/standings")
    expect tab.texts(css(".names li")) == ["cy", "ann (you)", "bo", "Benchmark"]
    expect tab.texts(css(".round-tick")) == ["Start", "R1", "R2", "R3", "R4"]
    expect tab.texts(css(".amount-tick")) == ["$0.00", "$2.00", "$4.00", "$6.00", "$8.00"]

    // Ann is $3.10 above the benchmark after round 1, and $7.75 after round 4.
    expect own_point(tab, 1) == "25% 61.25%" and own_point(tab, 4) == "100% 3.125%"

    segment = css("g.mine line:nth-of-type(2)")
    expect ["x1", "y1", "x2", "y2"].map(it => tab.attribute(segment, it) else "")
      == ["25%", "61.25%", "50%", "33.75%"]

    tab.click("Total")
    expect tab.texts(css(".amount-tick")) == ["$0.00", "$50.00", "$100.00", "$150.00"]
    expect own_point(tab, 4) == "100% 25.1%"
    expect tab.attribute(css("g.mine circle:nth-of-type(2)"), "data-tip")
      == "ann (you), $57.40 after round 2"
  })
}

test "the chart has the running total missed, and says that a best move looks at one round alone" {
  play(() => {
    (_, ann, id) = class_after_three_rounds()
    tab = ann.open_tab("/classes/{id}/standings")
    expect tab.has_text(css(".caveats"), "A best move looks at one round alone")
    tab.click(css("[role=tab]", text: "Missed"))
    expect tab.has_text(css("[role=tabpanel]"), "A best move looks at one round alone")
    expect tab.texts(css(".names li")) == ["ann (you)", "cy", "bo"]
    expect tab.attribute(css(".names .mine"), "data-tip")
      == "ann (you): R1 $3.10, R2 $5.30, R3 $5.80"
    expect tab.texts(css(".amount-tick")) == ["$0.00", "$2.00", "$4.00", "$6.00"]
  })
}

test "there are no standings until a round has closed" {
  play(() => {
    (_, ann, id) = class_in_round_1()
    expect ann.open_tab("/classes/{id}/standings")
      .is_visible("The standings appear when round 1 closes.")
  })
}
