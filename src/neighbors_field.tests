// The neighbors that the surveyor types in a stand's form.
import test_tabs { BrowserTab, css }
import server/scenarios
import ./main { play }
import ./moves { two_stands }

with scenarios, test_tabs

const field = "Stands that it touches"
const not_picked = "Pick each stand from the list, or clear what's typed here."

fn fill_in_stand_3(tab: BrowserTab) {
  tab.type("Area, in hectares", "2.5")
  tab.type("Owner", "Liisa (liisa@example.com)")
}

fn pick(tab: BrowserTab, number: Int) {
  tab.type(field, "{number}")
  tab.click(css("[role=option]", text: "stand {number}"))
}

fn complaints(tab: BrowserTab) -> List<Text> { tab.texts(css(".neighbors .field-error")) }

test "a new stand isn't recorded until the neighbors that were typed have been picked" {
  play(() => {
    (here, liisa) = two_stands()
    tab = here.sanna.open_tab("/forests/{here.id}/new-stand")
    fill_in_stand_3(tab)
    typed = each("1, 2", "1")
    tab.type(field, typed)
    if typed == "1" { tab.click("Record stand") } else { tab.press_in(field, "enter") }
    expect here.forest().plan.stands.size == 2 and complaints(tab) == [not_picked]
    expect ["Number", "Area, in hectares", field].map(it => tab.value(it)) == ["3", "2.5", typed]
    expect tab.texts(css(".chosen-owner")) == ["liisa@example.com"]

    for number in [1, 2] { pick(tab, number) }
    tab.click("Record stand")
    expect here.survey(3).neighbors == [1, 2]
    expect tab.value(field) == "" and tab.count(css(".chip")) == 0 and complaints(tab).is_empty()

    here.aino.send(here.choosing(1, 2030))
    expect liisa.send(here.choosing(3, 2030)) fails e
      and e.message.contains("one clearing of 5.5 ha")
      and e.message.ends_with("The nearest year that fits is 2040.")
  })
}

test "a correction isn't saved until a neighbor that was typed has been picked or cleared" {
  play(() => {
    (here, _) = two_stands()
    tab = here.sanna.open_tab("/forests/{here.id}/new-stand")
    fill_in_stand_3(tab)
    tab.click("Record stand")
    expect here.survey(3).neighbors.is_empty()

    tab.visit("/forests/{here.id}/stands/3")
    pick(tab, 1)
    tab.type(field, "2")
    tab.click("Save")
    expect here.survey(3).neighbors.is_empty() and complaints(tab) == [not_picked]
    tab.type(field, "")
    tab.click("Save")
    expect here.survey(3).neighbors == [1]
  })
}
