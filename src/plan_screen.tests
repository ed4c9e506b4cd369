// What the plan shows, against answers that were worked out by hand from kuusiharju.tests.
import test_tabs { BrowserTab, css }
import server/scenarios
import ./kuusiharju { kuusiharju }
import ./main { play }
import ./samples { five_years, ten_years, two_neighbors }
import ./village { village }

with scenarios, test_tabs

test "the map and the list show each year's joined clearings" {
  play(() => {
    here = kuusiharju()
    tab = here.aino.open_tab("/forests/{here.id}/plan")
    expect tab.texts(css(".clearings small")) == ["stand 4 (Aino)"]
    expect tab.is_disabled("Year before")

    tab.click("2033: largest clearing 3.5 ha")
    expect tab.texts(css(".clearings strong")) == ["3.5 ha", "3.0 ha"]
    expect tab.texts(css(".clearings small"))
      == ["stands 12 and 13 (Liisa)", "stand 3 (Aino) and stand 7 (Eero)"]
    expect tab.texts(css(".area-tag")) == ["3.5 ha", "3.0 ha"]
    expect tab.count(css(".clearing")) == 2 and tab.count(css(".clearing .open")) == 4
    expect tab.count(css(".over .open")) == 0
    expect ["3, Aino's", "7, Eero's", "12, Liisa's", "13, Liisa's"].all(
      it => is_painted_open(tab, it)
    )
    expect tab.texts(css(".marker.owner-2 .stand-number")) == ["11", "12", "13", "14"]
    expect tab.texts(css(".stand-year")) == ["2042", "2029", "2032", "2040", "2028", "2033"]

    // Stand 12 grows back at the end of 2035, and stand 3 at the end of 2036.
    for _ in 0..3 { tab.press("right") }
    expect tab.texts(css(".clearings strong")) == ["3.0 ha", "1.1 ha"]
    tab.click("Year after")
    expect tab.texts(css(".clearings small")) == ["stand 7 (Eero)", "stand 13 (Liisa)"]
    expect tab.address().ends_with("?year=2037")
  })
}

test "no area tag covers a stand's number or year, on a phone or a wide screen" {
  set_time_limit(2m)
  play(() => {
    here = kuusiharju()
    tab = here.eero.open_tab("/forests/{here.id}/plan?stand=6")
    tab.resize(each(360, 1280), 800)
    for year in [2030, 2033, 2036] {
      tab.click("{year}, which doesn't fit")
      (tags, markers) = (tab.bounding_boxes(css(".area-tag")), tab.bounding_boxes(css(".marker")))
      expect markers.size == 14 and not tags.is_empty()
      expect not tags.any(tag => markers.any(marker => tag.overlaps(marker)))
    }
  })
}

fn is_painted_open(tab: BrowserTab, stand: Str) -> Bool {
  points = tab.attribute("Stand {stand}", "points") else return false
  tab.count(css(".open[points='{points}']")) == 1
}

test "a clearing of exactly the limit isn't shown as over it" {
  play(() => {
    here = two_neighbors(five_years)
    here.correct(2, it => it.area = 1.0)
    here.aino.send(here.choosing(1, 2030))
    here.eero.send(here.choosing(2, 2030))
    tab = here.aino.open_tab("/forests/{here.id}/plan?year=2030")
    expect tab.is_visible("2030: largest clearing 4.0 ha") and tab.count(css(".clearing.over")) == 0
    expect tab.texts(css(".clearings .badge")) == ["Joined"]
  })
}

test "the bars run until the last cut has grown back, and are to scale with the limit" {
  play(() => {
    here = kuusiharju()
    tab = here.eero.open_tab("/forests/{here.id}/plan?year=9999")
    expect tab.count(css(".timeline button")) == 24
    expect tab.is_visible("2049: largest clearing 2.1 ha")
      and tab.is_visible("No stand is open in 2050.")

    // The chart is 4.4 ha tall. In 2036 it has Aino's 1.8 ha and Eero's 1.2 ha.
    expect tab.attribute(css(".limit"), "style") is some(style) and style.contains("90.9%")
    expect tab.attribute(css("#year-2036 .owner-0"), "style") is some(style)
      and style.contains("40.9%")
    expect tab.attribute(css("#year-2036 .owner-1"), "style") is some(style)
      and style.contains("27.3%")
  })
}

test "a new forest says what has to be done next" {
  play(() => {
    here = village()
    address = "/forests/{here.id}/plan"
    expect here.sanna.open_tab(address).texts(css(".next-step a")) == ["Record a stand"]
    _ = here.add_stand(here.aino_id, 1.0)
    expect here.aino.open_tab(address).texts(css(".next-step a")) == ["Propose terms"]
    here.put_to_eero(five_years)
    expect here.aino.open_tab(address).texts(css(".next-step a")) == ["See who has"]

    tab = here.eero.open_tab(address)
    tab.click("Read them")
    tab.click("I agree")
    tab.click("Plan")
    expect tab.count(css(".next-step")) == 0
  })
}

test "a storm puts a planned cut over the limit, and its owner is led to a year that fits" {
  play(() => {
    here = kuusiharju()
    survey = here.sanna.open_tab("/forests/{here.id}/stands/5")
    survey.type("Last felled, if it's still growing back", "2027")

    // Stand 7 joins the clearing through stand 3.
    expect survey.has_text(css(".breach"), "stand 3 (Aino) and stand 7 (Eero) over the limit")
    survey.click("Save")
    expect survey.has_text(css("form"), "Confirm that it's right") and here.stand(5).felled is none
    survey.click("It's right, so record it anyway")
    survey.click("Save")
    expect here.stand(5).felled == 2027

    tab = here.aino.open_tab("/forests/{here.id}/plan")
    expect tab.has_text(css(".next-step"), "stand 3 (Aino) and stand 7 (Eero) is over the limit")
    tab.click("Move your year")
    expect tab.is_visible("The forest in 2029") and tab.texts(css(".area-tag.over")) == ["5.3 ha"]
    tab.click("Try 2035 instead")
    tab.click("Save 2035")
    expect tab.count(css(".next-step")) == 0 and tab.count(css(".timeline .over")) == 0
  })
}

test "a felling is recorded too near a planned cut, and everyone sees that until its owner moves it" {
  play(() => {
    here = kuusiharju()
    here.aino.send(here.withdrawing(3))
    here.aino.send(here.choosing(1, 2031))
    survey = here.sanna.open_tab("/forests/{here.id}/stands/1")
    survey.type("Last felled, if it's still growing back", "2027")
    expect survey.has_text(css(".breach"), "stand 1 (Aino) planned for a year before it has grown")
    survey.click("Save")
    expect survey.has_text(css("form"), "Confirm that it's right") and here.stand(1).felled is none
    survey.click("It's right, so record it anyway")
    survey.click("Save")
    expect here.stand(1).felled == 2027 and here.stand(1).planned == 2031

    address = "/forests/{here.id}/plan"
    (aino, eero) = (here.aino.open_tab(address), here.eero.open_tab(address))
    expect eero.texts(css(".next-step span"))
      == ["What's planned for stand 1 (Aino) comes before the trees have grown back."]
    expect eero.texts(css(".next-step a")) == ["Show where"]
    aino.click("Move your year")
    expect aino.is_visible("The forest in 2031")
    aino.click("Try 2035 instead")
    aino.click("Save 2035")
    expect aino.count(css(".next-step")) == 0
  })
}

test "the table has every clearing to come, as it joins and parts" {
  play(() => {
    here = kuusiharju()
    tab = here.eero.open_tab("/forests/{here.id}/clearings")
    (years, stands, areas) = (column(tab, 1), column(tab, 2), column(tab, 4))
    expect List.filled_by(years.size, i => "{years[i]}: {stands[i]}, {areas[i]}") == [
      "2027–2028: 4, 0.90 ha",
      "2028–2032: 12, 2.40 ha",
      "2029–2030: 3 + 4, 2.70 ha",
      "2031: 3, 1.80 ha",
      "2032–2036: 3 + 7, 3.00 ha",
      "2033–2035: 12 + 13, 3.50 ha",
      "2036–2040: 13, 1.10 ha",
      "2037–2039: 7, 1.20 ha",
      "2040–2047: 10, 1.50 ha",
      "2042–2049: 1, 2.10 ha",
    ]
    expect column(tab, 5)[2..5] == ["One owner's stands", "One stand", "Across owners"]
    expect tab.texts(css("tbody tr:nth-child(5) .owner-name")) == ["Aino", "Eero"]
    expect tab.attribute(css("tbody tr:nth-child(5) .gauge span"), "style") is some(style)
      and style.contains("75%")
    tab.click("2032–2036")
    expect tab.is_visible("The forest in 2032")
  })
}

test "stands that join, part and join again get a row for each time" {
  play(() => {
    here = two_neighbors(five_years)
    here.correct(2, it => (it.area, it.felled) = (1.0, 2023))
    here.aino.send(here.choosing(1, 2027))
    here.eero.send(here.choosing(2, 2030))
    tab = here.eero.open_tab("/forests/{here.id}/clearings")
    expect column(tab, 1) == ["2027", "2028–2029", "2030–2031", "2032–2034"]
    expect column(tab, 2) == ["1 + 2", "1", "1 + 2", "2"]
  })
}

test "recorded fellings alone can be over the limit, and a cut can still be planned after them" {
  play(() => {
    here = two_neighbors(ten_years)
    here.correct(1, it => it.felled = 2026)
    here.correct(2, it => it.felled = 2025)
    here.aino.send(here.choosing(1, 2036))
    tab = here.eero.open_tab("/forests/{here.id}/clearings")
    expect column(tab, 1) == ["2027–2034", "2035–2045"] and column(tab, 2) == ["1 + 2", "1"]
    expect column(tab, 4) == ["5.00 ha", "3.00 ha"]
    expect column(tab, 5) == ["Over the limit", "One stand"]
    expect here.eero.send(here.choosing(2, 2035)) fails e
      and e.message
        == "In 2035, stand 2 would join stand 1 (Aino) in one clearing of 5.0 ha. The limit is 4.0 ha. The nearest year that fits is 2046."
  })
}

fn column(tab: BrowserTab, number: Int) -> List<Text> {
  tab.texts(css("tbody td:nth-child({number})"))
}
