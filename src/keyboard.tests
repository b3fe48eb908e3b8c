// What a mouse can find out by pointing, someone with only a keyboard can too.
import test_tabs { BrowserTab, css }
import server/scenarios
import ./main { play }
import ./recipes { close_latest }
import ./results { class_after_three_rounds }
import ./rounds { sams_class }

with scenarios, test_tabs

test "the benchmark's preview spells out an amount that's too small to be printed on its bar" {
  play(() => {
    (sam, id) = sams_class()
    tab = sam.open_tab("/classes/{id}")
    tab.type("Price of Soy", "0.60")
    tab.type("Price of Bran", "0.40")
    tab.press_in("Show its recipe", "enter")
    expect tab.has_text(css(".preview"), "Corn 76 kg, Soy 22 kg, Bran 2 kg")
  })
}

test "moving to a name in the chart picks out its line, and gives its figures" {
  play(() => {
    (_, ann, id) = class_after_three_rounds()
    tab = ann.open_tab("/classes/{id}/standings")
    name = css(".names li", text: "bo")
    expect tab.attribute(name, "data-tip") == "bo: R1 $0.00, R2 $3.00, R3 $3.10"
    tab.focus(name)
    expect tab.attribute(css("g.pointed circle:nth-of-type(2)"), "data-tip")
      == "bo, $3.00 after round 2"
  })
}

// The tooltips of the elements that match, at or below `place`. They're read one at a time.
fn tips_of(tab: BrowserTab, selector: Str, place: Str = "main") -> List<Text> {
  var tips = List<Text>()
  if tab.count(css("{place}{selector}")) == 1
      and tab.attribute(css(place), "data-tip") is some(tip) {
    tips.push(tip)
  }

  if tab.count(css("{place} {selector}[data-tip]")) == 0 { return tips }
  for number in 1..=tab.count(css("{place} > *")) {
    tips.append(tips_of(tab, selector, "{place} > :nth-child({number})"))
  }

  tips
}

// A tooltip reads "Corn, 60 kg" or "bo, $3.00 after round 2". The bench isn't here, since its bar
// draws the amounts in its fields.
test "each figure in a tooltip is also in a row of text, or in a tooltip that takes the focus" {
  screen = each("", "/standings", "/rounds/2")
  play(() => {
    (sam, _, id) = class_after_three_rounds()
    close_latest(sam, id)
    tab = sam.open_tab("/classes/{id}{screen}")
    if screen == "" { tab.click("Show its recipe") }

    readable = tab.texts(css("tr, .preview small")) + tips_of(tab, "[tabindex='0']")
    for_mouse = tips_of(tab, ":not([tabindex='0'])")
    expect 0 < for_mouse.size == tab.count(css("main [data-tip]:not([tabindex='0'])"))
    for tip in for_mouse {
      (name, rest) = tip.cut_text(", ")
      figure = (rest else panic("it has a figure")).cut_text(" after").0
      expect readable.any(text => text.contains(name) and text.contains(figure))
    }
  })
}
