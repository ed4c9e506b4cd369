// The neighbors that the surveyor types in a stand's form.
import random
import test_tabs { BrowserTab, css }
import server/scenarios
import ./main { play }
import ./samples { ten_years, two_neighbors }

with scenarios, test_tabs

const field = "Stands that it touches"
const not_picked = "Pick each stand from the list, or clear what's typed."

fn fill_in_stand_3(tab: BrowserTab) {
  tab.type("Area, in hectares", "2.5")
  tab.type("Owner", "Liisa (liisa@example.com)")
}

fn pick(tab: BrowserTab, number: Int) {
  tab.type(field, "{number}")
  tab.click(css("[role=option]", text: "stand {number}"))
}

fn complaints(tab: BrowserTab) -> List<Text> { tab.texts(css(".stands-field .field-error")) }

test "a new stand isn't recorded until the neighbors that were typed have been picked" {
  play(() => {
    here = two_neighbors(ten_years)
    tab = here.sanna.open_tab("/forests/{here.id}/new-stand")
    fill_in_stand_3(tab)
    typed = each("1, 2", "1")
    tab.type(field, typed)
    if typed == "1" { tab.click("Record stand") } else { tab.press_in(field, "enter") }
    expect here.forest().plan.stands.size == 2 and complaints(tab) == [not_picked]
    expect ["Number", "Area, in hectares", field].map(it => tab.value(it)) == ["3", "2.5", typed]
    expect tab.texts(css(".chosen-person")) == ["liisa@example.com"]

    for number in [1, 2] { pick(tab, number) }
    tab.click("Record stand")
    expect here.survey(3).neighbors == [1, 2]
    expect tab.value(field) == "" and tab.count(css(".chip")) == 0 and complaints(tab).is_empty()

    here.aino.send(here.choosing(1, 2030))
    expect here.liisa.send(here.choosing(3, 2030)) fails e
      and e.message.contains("one clearing of 5.5 ha")
      and e.message.ends_with("The nearest year that fits is 2040.")
  })
}

test "Enter picks a stand that matches, and spaces hold nothing up" {
  play(() => {
    here = two_neighbors(ten_years)
    tab = here.sanna.open_tab("/forests/{here.id}/new-stand")
    fill_in_stand_3(tab)
    tab.type(field, "2")
    tab.press_in(field, "enter")
    tab.type(field, " ")
    tab.click("Record stand")
    expect here.survey(3).neighbors == [2] and tab.value(field) == ""
  })
}

test "a correction isn't saved until a neighbor that was typed has been picked or cleared" {
  play(() => {
    here = two_neighbors(ten_years)
    tab = here.sanna.open_tab("/forests/{here.id}/new-stand")
    fill_in_stand_3(tab)
    tab.click("Record stand")
    expect here.survey(3).neighbors.is_empty()

    tab.visit("/forests/{here.id}/stands/3")
    pick(tab, 1)
    tab.type(field, "2")
    tab.click("Save")
    expect here.survey(3).neighbors.is_empty() and complaints(tab) == [not_picked]
    tab.type(field, "")
    tab.click("Save")
    expect here.survey(3).neighbors == [1]
  })
}

type Step = type_text | pick_one | drop_last | leave_field | escape | enter | click_save

const texts: List<Text> = ["1", "2", "1, 2", "stand 2", "9", " ", ""]

// The model is just what she has picked, and what she has left in the field. Enter comes after an
// Escape, since in an open list it picks the first match.
test "whatever is done in the field, a stand is saved just when all of it is picked" (seed: u32) {
  set_time_limit(2m)
  play(() => {
    here = two_neighbors(ten_years)
    var rng = random.new(seed), picked = List<Int>(), typed = ""
    is_new = rng.below(2) == 0
    if not is_new { _ = here.add_stand(here.aino_id, 1.0) }
    tab = here.sanna.open_tab("/forests/{here.id}/{if is_new { "new-stand" } else { "stands/3" }}")
    fill_in_stand_3(tab)
    for _ in 0..20 {
      step = if picked.is_empty() and typed == "" {
        Step.all[rng.below(2)]
      } else {
        Step.all[rng.below(7)]
      }

      match step {
        :type_text => {
          typed = texts[rng.below(texts.size)]
          tab.type(field, typed)
        }
        :pick_one => {
          number = 1 + rng.below(2)
          if picked.has(number) { continue }
          pick(tab, number)
          (picked, typed) = ((picked + [number]).sorted(), "")
        }
        :drop_last => if picked.pop() is some(number) { tab.click("Remove: stand {number}") }
        :leave_field => tab.focus("Number")
        :escape => tab.press_in(field, "escape")
        :enter => for key in ["escape", "enter"] { tab.press_in(field, key) }
        :click_save => tab.click(css("form .primary"))
      }

      is_sent = step is :enter | :click_save
      is_saved = here.forest().plan.stands.get(3)?.area == 2.5
      expect is_saved == (is_sent and typed.is_blank())
      if is_saved {
        expect here.survey(3).neighbors == picked
        if is_new { expect tab.value(field) == "" }
        return
      }

      expect tab.value(field) == typed
      if is_sent { expect complaints(tab) == [not_picked] }
    }
  })
}
