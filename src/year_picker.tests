// Choosing a year through the page. The answers were worked out by hand from kuusiharju.tests.
import test_tabs { css }
import server/scenarios { becomes_true, wait }
import /share/plan { Terms }
import ./agreement
import ./kuusiharju { kuusiharju }
import ./logbook
import ./main { play }
import ./samples { five_years, ten_years, two_neighbors }

with scenarios, test_tabs

test "an owner tries a year that doesn't fit, sees why, and takes the one that's offered" {
  play(() => {
    here = kuusiharju()
    tab = here.eero.open_tab("/forests/{here.id}/plan")
    tab.click("Choose year for stand 6")

    // Stand 6 can join stand 7 alone, but not stand 3, which is open from 2029 to 2036.
    expect tab.texts(css(".year-grid .blocked")) == List.filled_by(10, i => "{2027 + i}")
    tab.click("2030, which doesn't fit")
    expect tab.texts(css(".verdict")) == [
      "In 2030, stand 6 would join stands 3 and 4 (Aino) in one clearing of 5.0 ha. The limit is 4.0 ha. The nearest year that fits is 2037.",
    ]
    expect tab.texts(css(".area-tag.over")) == ["5.0 ha"] and tab.count(css(".over .open")) == 3
    expect tab.is_visible("2032: largest clearing 5.3 ha, over the limit")
    expect not tab.is_visible("Save 2030")

    tab.click("Try 2037 instead")
    expect tab.texts(css(".verdict")) == [
      "2037 fits. The stand is open in 2037–2044. Its clearing is largest in 2037, at 3.5 ha with stand 7 (Eero).",
    ]
    expect here.stand(6).planned is none and tab.is_visible("Not saved")
    tab.click("Save 2037")
    expect here.stand(6).planned == 2037 and tab.is_visible("Stand 6 is planned for 2037.")
    tab.click("Withdraw 2037")
    expect here.stand(6).planned is none
  })
}

test "a year that's only tried leaves no trace" {
  play(() => {
    here = kuusiharju()
    tab = here.aino.open_tab("/forests/{here.id}/plan")
    expect tab.texts(css(".own-stands small")) == [
      "2.1 ha · Planned for 2042",
      "1.4 ha · No year yet",
      "1.8 ha · Planned for 2029",
      "0.9 ha · Felled in 2023",
      "2.6 ha · No year yet",
    ]

    tab.click("Stand 3, Aino's")
    tab.click("2060")
    expect tab.has_text(css(".verdict"), "joins no other clearing")
      and tab.is_visible("The forest in 2060")
    tab.click("Stand 2, Aino's")
    expect not tab.is_visible("Save 2060") and not tab.texts(css(".stand-year")).has("2060")
  })
}

test "a neighbor's stand can be looked at, but has no years to choose from" {
  play(() => {
    here = kuusiharju()
    for person in [copy here.aino, copy here.sanna] {
      tab = person.open_tab("/forests/{here.id}/plan?stand=7")
      expect tab.texts(css(".facts p")) == [
        "Eero · 1.2 ha · Birch · Planned for 2032",
        "It touches stand 3 (Aino) and stands 6, 8, 9 and 10 (Eero).",
      ]
      expect tab.is_visible("Only Eero can choose its year.") and tab.count(css(".year-grid")) == 0
    }
  })
}

test "an owner whose save is overtaken by a neighbor's is told why, and offered another year" {
  play(() => {
    here = two_neighbors(five_years)
    aino = here.aino.open_tab("/forests/{here.id}/plan?stand=1")
    eero = here.eero.open_tab("/forests/{here.id}/plan?stand=2")
    aino.click("2030")
    eero.click("2032")
    eero.set_network(:late_request(2s))
    eero.click("Save 2032")
    aino.click("Save 2030")

    expect becomes_true(15s, () => eero.is_visible("Try 2035 instead"))
    eero.set_network(:ok)
    expect becomes_true(15s, () => {
      eero.has_text(css(".verdict"), "Not saved. In 2032, stand 2 would join stand 1 (Aino)")
    })

    eero.click("Try 2035 instead")
    eero.click("Save 2035")
    expect becomes_true(15s, () => here.stand(2).planned == 2035)
  })
}

test "a year is saved once, whatever the network does" {
  play(() => {
    here = two_neighbors(five_years)
    tab = here.aino.open_tab("/forests/{here.id}/plan?stand=1")
    tab.click("2030")
    tab.set_network(each(:lost_request(1), :lost_reply(1), :repeat(5s)))
    tab.click("Save 2030")
    wait(45s)
    expect tab.is_visible("Withdraw 2030")
    entries = here.aino.send(Server.logbook.list(here.id, none)).entries
    expect entries.count(entry => entry.text.contains("2030")) == 1
  })
}

test "while stricter terms are proposed, an owner is shown a year that would fit those" {
  play(() => {
    here = two_neighbors(five_years)
    here.aino.send(here.choosing(1, 2030))
    here.eero.send(here.choosing(2, 2035))
    here.aino.send(Server.agreement.propose(here.id, Terms { ..five_years, regrowth_years: 7 }))
    tab = here.eero.open_tab("/forests/{here.id}/plan?stand=2")
    expect tab.texts(css(".verdict .warning"))
      == ["It wouldn't fit the terms that are proposed. The nearest year that would is 2037."]
    tab.click("2037")
    expect tab.count(css(".verdict .warning")) == 0
  })
}

test "an owner can save a year though none would fit the terms that are proposed" {
  play(() => {
    here = two_neighbors(ten_years)
    here.aino.send(Server.agreement.propose(here.id, Terms { ..ten_years, largest_clearing: 2.5 }))
    tab = here.aino.open_tab("/forests/{here.id}/plan?stand=1")
    tab.click("2030")
    expect tab.has_text(css(".verdict .success"), "2030 fits.")
    expect tab.texts(css(".verdict .warning"))
      == ["It wouldn't fit the terms that are proposed. No year would."]
    tab.click("Save 2030")
    expect here.stand(1).planned == 2030
  })
}

test "this year's cut isn't offered for moving once the surveyor has recorded it as made" {
  play(() => {
    here = two_neighbors(five_years)
    here.aino.send(here.choosing(1, 2027))
    here.correct(1, it => it.felled = 2027)
    tab = here.aino.open_tab("/forests/{here.id}/plan?stand=1")
    expect tab.has_text(css(".facts"), "Felled in 2027") and tab.count(css(".verdict .alert")) == 0
    expect not tab.is_visible("Withdraw 2027")
  })
}

test "on a phone, choosing a stand brings all of its years into view" {
  play(() => {
    here = kuusiharju()
    tab = here.eero.open_tab("/forests/{here.id}/plan")
    height = each(560, 640, 900)
    tab.resize(360, height)

    // The second choice is of the stand that's open already.
    for target in ["Choose year for stand 6", "Stand 6, Eero's", "Stand 8, Eero's"] {
      tab.click(target)
      wait(1s)
      (bar, title) =
        (tab.bounding_box(css(".shell > header")), tab.bounding_box(css(".stand-panel h2")))
      years = tab.bounding_box(css(".year-grid"))
      expect title.y >= bar.y + bar.height and years.y + years.height <= F64(height)
    }
  })
}

test "on a wide screen, choosing a stand leaves the map where it is" {
  play(() => {
    here = kuusiharju()
    tab = here.eero.open_tab("/forests/{here.id}/plan")
    tab.resize(1280, 700)
    top = tab.bounding_box(css(".map")).y
    tab.click("Choose year for stand 6")
    wait(1s)
    expect tab.bounding_box(css(".map")).y == top
  })
}
