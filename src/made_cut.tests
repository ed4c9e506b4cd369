// Saying whether this year's cut has been made, through the page.
import test_tabs { css }
import server/scenarios { move_clock, wait }
import /share/plan { Year }
import ./main { play }
import ./samples { due_in_a_minute, due_this_year, made_and_planned_again }

with scenarios, test_tabs

test "an owner marks her cut as made, from her list of stands or from the stand, and is asked once" {
  play(() => {
    here = due_this_year()
    query = each("", "?stand=1")
    tab = here.aino.open_tab("/forests/{here.id}/plan{query}")
    tab.click("Mark 2027 as made for stand 1")
    expect tab.has_text(css("dialog"), "Has stand 1 been felled in 2027?")
    tab.click(css("dialog button", text: "Cancel"))
    expect here.stand(1).felled is none

    tab.click("Mark 2027 as made for stand 1")
    tab.click("Mark it as made")
    expect tab.is_visible("The cut of stand 1 is marked as made.")
    if query.is_empty() { tab.click("Choose year for stand 1") }
    expect tab.texts(css(".facts p"))[0] == "Aino · 3.0 ha · Pine · Felled in 2027"
    expect not tab.is_visible("Withdraw 2027")
      and not tab.is_visible("Mark 2027 as made for stand 1")

    tab.click("2070")
    tab.click("Save 2070")
    expect here.stand(1).felled == 2027 and here.stand(1).planned == 2070
  })
}

test "nobody is offered a mark for someone else's cut, or for a later year's" {
  play(() => {
    here = due_this_year()
    here.eero.send(here.choosing(2, 2037))
    for person in [copy here.eero, copy here.sanna] {
      for query in ["", "?stand=1", "?stand=2"] {
        expect not person.open_tab("/forests/{here.id}/plan{query}").screen().contains("as made")
      }
    }
  })
}

test "an owner who moves or withdraws this year's cut is asked whether it has been made" {
  play(() => {
    here = due_this_year()
    tab = here.aino.open_tab("/forests/{here.id}/plan?stand=1")
    (button, no, planned) = each(
      ("Save 2070", "No, move it to 2070", some(2070)),
      ("Withdraw 2027", "No, withdraw it", none),
    )
    if planned is not none { tab.click("2070") }
    tab.click(button)
    expect tab.has_text(css("dialog"), "Has stand 1 been felled in 2027?")
    tab.click(css("dialog button", text: "Cancel"))
    expect here.stand(1).planned == 2027 and tab.count(css("dialog")) == 0

    tab.click(button)
    tab.click(no)
    expect here.stand(1).planned.map(it => Int(it)) == planned and here.stand(1).felled is none
    expect here.logbook()[0].ends_with("hadn't been made")

    tab.click("2060")
    tab.click("Save 2060")
    expect here.stand(1).planned == 2060
  })
}

test "an owner who answers that it has been made marks it instead, and can then save her year" {
  play(() => {
    here = due_this_year()
    tab = here.aino.open_tab("/forests/{here.id}/plan?stand=1")
    tab.click("2070")
    tab.click("Save 2070")
    tab.click("Yes, mark it as made")
    expect here.stand(1).felled == 2027 and here.stand(1).planned == 2027
    tab.click("Save 2070")
    expect here.stand(1).felled == 2027 and here.stand(1).planned == 2070
  })
}

test "an answer isn't saved if the surveyor has recorded the cut while the question was open" {
  play(() => {
    here = due_this_year()
    tab = here.aino.open_tab("/forests/{here.id}/plan?stand=1")
    tab.click("2070")
    tab.click("Save 2070")
    here.correct(1, it => it.felled = 2027)
    wait(each(0s, 20s))
    tab.click("No, move it to 2070")
    expect here.stand(1).planned == 2027 and tab.screen().contains("changed")
  })
}

test "an owner whose page was opened before midnight on New Year's Eve is asked too" {
  play(() => {
    here = due_in_a_minute()
    tab = here.aino.open_tab("/forests/{here.id}/plan?stand=1")
    tab.click("2040")
    move_clock(1m)
    tab.click("Save 2040")
    expect tab.has_text(css("dialog"), "Has stand 1 been felled in 2028?")
    expect here.stand(1).planned == 2028
    tab.click("No, move it to 2040")
    expect here.stand(1).planned == 2040
  })
}

test "the surveyor who gives such a stand to another owner has to say whether it has been felled" {
  play(() => {
    here = due_this_year()
    tab = here.sanna.open_tab("/forests/{here.id}/stands/1")
    expect tab.count(css(".due-cut")) == 0
    tab.type("Owner", "Eero (eero@example.com)")
    tab.click("Save")
    expect tab.has_text(css("form"), "Record it as felled in 2027, or confirm")
    expect here.stand(1).owner_id == here.aino_id

    (answer, felled) = each(
      ("Yes, record it as felled in 2027", some(Year(2027))),
      ("No, the cut hasn't been made", none),
    )

    tab.click(answer)
    tab.click("Save")
    expect here.stand(1).owner_id == here.eero_id and here.stand(1).planned is none
    expect here.stand(1).felled == felled
    expect here.logbook()[0].ends_with("hadn't been made") == (felled is none)
  })
}

test "a surveyor who sells a stand and takes away this year's felling is asked about it" {
  play(() => {
    here = made_and_planned_again()
    tab = here.sanna.open_tab("/forests/{here.id}/stands/1")
    tab.type("Owner", "Liisa (liisa@example.com)")
    expect tab.count(css(".due-cut")) == 0
    (typed, felled) = each(("", none), ("2020", some(Year(2020))))
    tab.type("Last felled, if it's still growing back", typed)
    tab.click("Save")
    expect here.stand(1).owner_id == here.aino_id
    expect tab.has_text(css("form"), "Keep that, or confirm that the cut hasn't been made.")
    expect tab.has_text(css("form"), "It's planned for 2070. That goes when it changes hands")
    expect tab.texts(css(".due-cut p"))
      == ["It's recorded as felled this year, and this would take that away. Has it been felled?"]

    is_made = each(false, true)
    tab.click(
      if is_made { "Yes, record it as felled in 2027" } else { "No, the cut hasn't been made" }
    )
    tab.click("Save")
    expect here.stand(1).owner_id == here.liisa_id and here.stand(1).planned is none
    expect here.stand(1).felled == (if is_made { some(Year(2027)) } else { felled })
    expect here.logbook()[0].ends_with("hadn't been made") != is_made
  })
}

test "a surveyor whose form was opened before midnight on New Year's Eve can answer too" {
  play(() => {
    here = due_in_a_minute()
    tab = here.sanna.open_tab("/forests/{here.id}/stands/1")
    tab.type("Owner", "Eero (eero@example.com)")
    expect tab.count(css(".due-cut")) == 0
    move_clock(1m)
    tab.click("Save")
    expect here.stand(1).planned == 2028
    tab.click("No, the cut hasn't been made")
    tab.click("Save")
    expect here.stand(1).owner_id == here.eero_id
  })
}
