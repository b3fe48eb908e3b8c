// What someone has put into one of the long forms stays there until it's saved.
import test_tabs { BrowserTab }
import server/scenarios { TestClient, becomes_true }
import ./account { sign_in_by_form, signed_in }
import ./main { play }
import ./recipes { class_in_round_1, close_latest, next_round, submit }
import ./rounds { sams_class }

with scenarios, test_tabs

const reasoning = "Your reasoning, which the class reads once the round closes"

// A form with work in it. `section` is the link that leads to it.
data Work { author: TestClient, tab: BrowserTab, section: Text, fields: List<Text> }

fn Work.entries(self) -> List<Text> { @fields.map(label => @tab.value(label)) }

type Form = recipe | next_round | correction | feed

// Each is filled in with its buttons as well as by typing.
fn Form.worked_on(self) -> Work {
  match self {
    :recipe => reworked_recipe()
    :next_round => planned_round()
    :correction => corrected_round()
    :feed => edited_feed()
  }
}

fn reworked_recipe() -> Work {
  (sam, ann, id) = class_in_round_1()
  submit(ann, id, [60, 25, 15])
  next_round(sam, id)
  tab = ann.open_tab("/classes/{id}")
  tab.click("More Corn")
  tab.type("Kilograms of Bran", "14")
  tab.type(reasoning, "Bran got dear.")
  fields: List<Text> = ["Kilograms of Corn", "Kilograms of Bran", reasoning]
  Work { author: ann, tab, section: "This round", fields }
}

fn planned_round() -> Work {
  (sam, _, id) = class_in_round_1()
  close_latest(sam, id)
  repriced(sam, sam.open_tab("/classes/{id}"))
}

fn corrected_round() -> Work {
  (sam, _, id) = class_in_round_1()
  tab = sam.open_tab("/classes/{id}")
  tab.click("Edit round")
  repriced(sam, tab)
}

fn repriced(sam: TestClient, tab: BrowserTab) -> Work {
  tab.click("Move the market at random")
  tab.type("Price of Bran", "0.40")
  tab.type("Market news, if any", "Bran got dear.")
  fields: List<Text> = ["Price of Corn", "Price of Soy", "Price of Bran", "Market news, if any"]
  Work { author: sam, tab, section: "This round", fields }
}

fn edited_feed() -> Work {
  (sam, id) = sams_class()
  tab = sam.open_tab("/classes/{id}/feed")
  tab.click("Remove ingredient 1")
  tab.click("Add an ingredient")
  tab.type("Name of ingredient 3", "Oats")
  Work {
    author: sam,
    tab,
    section: "Feed",
    fields: ["Name of ingredient 1", "Name of ingredient 3"],
  }
}

type Absence = link_back | back_button | reload | closed_tab

test "a form has its unsaved work again, however it was left" {
  (form, absence) = (each(Form.all), each(Absence.all))
  play(() => {
    var work = form.worked_on()
    (entered, address) = (work.entries(), work.tab.address())
    match absence {
      :link_back => {
        work.tab.click("Standings")
        work.tab.click(work.section)
      }
      :back_button => {
        work.tab.click("Standings")
        work.tab.back()
      }
      :reload => work.tab.reload()
      :closed_tab => {
        work.tab.close()
        work.tab = work.author.open_tab(address)
      }
    }

    if form is :correction { work.tab.click("Edit round") }
    expect work.entries() == entered
  })
}

test "signing out takes an unsent recipe off the device" {
  play(() => {
    tab = reworked_recipe().tab
    address = tab.address()
    tab.click("Sign out")
    sign_in_by_form(tab, "ann", "a-password")
    tab.visit(address)
    expect tab.value("Kilograms of Corn") == "60" and tab.value(reasoning) == ""
  })
}

test "a recipe that wasn't handed in stays out of the next round, and its reasoning can be copied" {
  play(() => {
    tab = reworked_recipe().tab
    next_round(signed_in("sam"), tab.address().cut_last('/').1 else panic("it ends in the id"))
    expect becomes_true(15s, () => tab.is_visible("Round 3 is open"))
    expect tab.value("Kilograms of Corn") == "60" and tab.value(reasoning) == ""
    expect tab.screen().contains("Bran got dear.")
  })
}

test "a correction that's canceled doesn't come back" {
  play(() => {
    tab = corrected_round().tab
    tab.click("Cancel")
    tab.click("Edit round")
    expect tab.value("Price of Bran") == "0.10"
  })
}
