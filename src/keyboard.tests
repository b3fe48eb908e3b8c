// What a mouse can find out by pointing, someone with only a keyboard can too.
import test_tabs { css }
import server/scenarios
import ./main { play }
import ./results { class_after_three_rounds }
import ./rounds { sams_class }

with scenarios, test_tabs

test "the benchmark's preview spells out an amount that's too small to be printed on its bar" {
  play(() => {
    (sam, id) = sams_class()
    tab = sam.open_tab("/classes/{id}")
    tab.type("Price of Soy", "0.60")
    tab.type("Price of Bran", "0.40")
    tab.press_in("Show its recipe", "enter")
    expect tab.has_text(css(".preview"), "Corn 76 kg, Soy 22 kg, Bran 2 kg")
  })
}

test "moving to a name in the chart picks out its line, and gives its figures" {
  play(() => {
    (_, ann, id) = class_after_three_rounds()
    tab = ann.open_tab("/classes/{id}/standings")
    name = css(".names li", text: "bo")
    expect tab.attribute(name, "data-tip") == "bo: R1 $0.00, R2 $3.00, R3 $3.10"
    tab.focus(name)
    expect tab.attribute(css("g.pointed circle:nth-of-type(2)"), "data-tip")
      == "bo, $3.00 after round 2"
  })
}
