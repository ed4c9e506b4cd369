// Splitting a stand, through the page.
import calls { Edit }
import test_tabs { BrowserTab, css }
import server/scenarios { wait }
import /share/plan { Spot, Year }
import /share/survey { Survey }
import ./account { signed_in }
import ./main { play }
import ./samples { large_stand, planned_stand }
import ./stands
import ./village { Village }

with scenarios, test_tabs

// Sanna's form for splitting 2b, of 2.5 ha, off stand 2.
fn filled_in(here: Village) -> BrowserTab {
  tab = here.sanna.open_tab("/forests/{here.id}/stands/2")
  tab.click("Split")
  tab.type("New part's number", "2b")
  tab.type("Its area, in hectares", "2,5")
  tab
}

test "an owner is told to ask for a split, and the surveyor makes it from the stand's form" {
  play(() => {
    here = large_stand()
    eeros = here.eero.open_tab("/forests/{here.id}/plan?stand=2")
    eeros.click("2030, which doesn't fit")
    expect eeros.has_text(css(".verdict"), "Ask the surveyor to split it.")
    eeros.visit("/forests/{here.id}/stands/2/split")
    expect eeros.is_visible("Only this forest's surveyor can split a stand.")

    tab = filled_in(here)
    expect tab.is_visible("Stand 2 keeps 3.5 ha.")
    expect tab.texts(css(".stand-number")) == ["1", "2", "3", "2b"]
    tab.type("Stand 1 touches", "Only stand 2")
    tab.type("Stand 3 touches", "Only the new part")
    tab.point_at(css("svg.placing"), 200.0, -30.0)
    tab.pointer_down()
    tab.pointer_up()
    tab.set_network(each(:ok, :lost_reply(1)))
    tab.click("Split stand")
    wait(20s)

    expect tab.texts(css("tbody tr:nth-child(2) td"))[..5]
      == ["Stand 2", "Eero", "3.50 ha", "Spruce", "1, 2b"]
    expect tab.texts(css("tbody tr:nth-child(3) td"))[..5]
      == ["Stand 2b", "Eero", "2.50 ha", "Spruce", "2, 3"]
    expect tab.is_visible("10.0 ha in all")
    expect (here.stand(4).spot.east - 200).abs() <= 2 and (here.stand(4).spot.north - 30).abs() <= 2
  })
}

test "the surveyor's mistakes are explained, and the neighbors touch both parts if they're left alone" {
  play(() => {
    here = large_stand()
    tab = filled_in(here)
    for (number, area, reason) in [
      ("2b", "0", "Enter an area from 0.01 to 1,000 hectares."),
      ("2b", "6", "Stand 2 is 6.0 ha, and has to keep at least 0.01 ha."),
      ("3", "2.5", "Another stand has that number."),
    ] {
      tab.type("New part's number", number)
      tab.type("Its area, in hectares", area)
      tab.click("Split stand")
      expect tab.texts(css(".field-error")) == [reason]
    }

    tab.type("New part's number", "2b")
    tab.click("Split stand")
    expect here.survey(2).neighbors == [1, 3, 4] and here.survey(4).neighbors == [1, 2, 3]
  })
}

test "the surveyor is told that a part that's sold loses its year" {
  play(() => {
    here = planned_stand(2030)
    tab = filled_in(here)
    expect tab.has_text(css(".facts"), "Eero · 4.0 ha · Spruce · Planned for 2030")
    expect tab.count(css("form .alert")) == 0
      and tab.texts(css(".chosen-person")) == ["eero@example.com"]
    tab.type("Owner", "Liisa (liisa@example.com)")
    expect tab.has_text(css("form .alert"), "planned for 2030. The new part loses that year")
    tab.click("Split stand")
    expect here.stand(4).owner_id == here.liisa_id and here.stand(4).planned is none
  })
}

test "the surveyor who sells a part of this year's cut has to say whether it has been felled" {
  play(() => {
    here = planned_stand(2027)
    tab = filled_in(here)
    expect tab.count(css(".due-cut")) == 0
    tab.type("Owner", "Liisa (liisa@example.com)")
    tab.click("Split stand")
    expect tab.has_text(css("form"), "Record it as felled in 2027, or confirm")

    (answer, felled) = each(
      ("Yes, record it as felled in 2027", some(Year(2027))),
      ("No, the cut hasn't been made", none),
    )

    tab.click(answer)
    tab.click("Split stand")
    expect here.stand(2).felled == felled and here.stand(4).felled == felled
    expect here.stand(2).planned == 2027 and here.stand(4).planned is none
    expect here.logbook()[0].ends_with("hadn't been made") == (felled is none)
  })
}

test "a split that was filled in before an admin's change is refused, until it's looked at again" {
  play(() => {
    (here, admin) = (large_stand(), signed_in("admin"))
    tab = filled_in(here)
    tab.type("Stand 3 touches", "Only the new part")
    (seen, is_corrected) = (here.survey(2), each(true, false))
    if is_corrected {
      _ = admin.send(Server.stands.correct(here.id, 2, Edit.of(seen, Survey { ..seen, area: 5.0 })))
    } else {
      new = Survey { ..seen, number: "4", spot: Spot { east: 140, north: 200 }, neighbors: [2] }
      _ = admin.send(Server.stands.add(here.id, new))
    }

    // The change has reached her page, or it hasn't yet.
    plan = here.forest().plan
    wait(each(0s, 20s))
    tab.click("Split stand")
    expect here.forest().plan == plan and tab.screen().contains("changed")
    expect tab.is_visible(if is_corrected { "Stand 2 keeps 2.5 ha." } else { "Stand 4 touches" })

    tab.click("Split stand")
    expect here.stand(2).area == (if is_corrected { 2.5 } else { 3.5 })
    expect here.survey(2).neighbors == (if is_corrected { [1, 4] } else { [1, 4, 5] })
  })
}
