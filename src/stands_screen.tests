// The survey, through the page.
import calls { Seen }
import test_tabs { css }
import server/scenarios { wait }
import /share/survey { Survey }
import ./kuusiharju { kuusiharju }
import ./main { play }
import ./owners
import ./samples { five_years, two_neighbors }
import ./stands
import ./village { village }

with scenarios, test_tabs

test "the table lists every stand by number, and adds up those that it shows" {
  play(() => {
    here = kuusiharju()
    tab = here.aino.open_tab("/forests/{here.id}/stands")
    expect tab.texts(css("tbody .row-link")) == List.filled_by(14, i => "Stand {i + 1}")
    expect tab.texts(css("tbody tr:nth-child(3) td"))[..7]
      == ["Stand 3", "Aino", "1.80 ha", "Mixed", "1, 2, 4, 5, 6, 7", "–", "2029"]
    expect tab.texts(css("tbody tr:nth-child(4) td"))[5..7] == ["2023", "–"]
    expect tab.is_visible("26.8 ha in all")
    tab.type("Search", "Liisa")
    expect tab.count(css("tbody .row-link")) == 4 and tab.is_visible("8.2 ha in all")
  })
}

test "the surveyor records two stands, and is reminded that they touch" {
  play(() => {
    here = village()
    tab = here.sanna.open_tab("/forests/{here.id}/stands")
    expect tab.is_visible("No stands have been recorded yet.")
    tab.click("Record a stand")
    tab.type("Area, in hectares", "2,25")
    tab.type("Owner", "Aino (aino@example.com)")
    tab.click("Record stand")
    expect tab.value("Number") == "2" and tab.value("Area, in hectares") == ""

    tab.type("Area, in hectares", "1.5")
    tab.type("Owner", "Eero (eero@example.com)")
    tab.type("Trees", "Birch")
    tab.type("Last felled, if it's still growing back", "2024")
    tab.point_at(css("svg.placing"), -100.0, -80.0)
    tab.pointer_down()
    tab.pointer_up()
    expect tab.is_visible("On the map, it lies against stand 1.")
    tab.click("They touch")
    tab.click("Record stand")

    Survey { number, owner_id, area, trees, spot, felled, neighbors } = here.survey(2)
    expect (number, owner_id, felled) == ("2", here.eero_id, some(2024))
    expect area == 1.5 and trees is :birch and neighbors == [1] and here.stand(1).area == 2.25
    expect (spot.east + 100).abs() <= 2 and (spot.north - 80).abs() <= 2
  })
}

test "the surveyor's mistakes are explained, and then they correct a stand and remove it" {
  play(() => {
    here = kuusiharju()
    tab = here.sanna.open_tab("/forests/{here.id}/stands")
    tab.click("Stand 3")
    tab.type("Area, in hectares", "0")
    tab.click("Save")
    expect tab.is_visible("Enter an area from 0.01 to 1,000 hectares.")
    tab.type("Area, in hectares", "1.75")
    tab.type("Number", "4")
    tab.click("Save")
    expect tab.is_visible("Another stand has that number.")

    tab.type("Number", "3a")
    tab.type("Owner", "Eero (eero@example.com)")
    expect tab.has_text(css("form"), "It's planned for 2029. That goes when it changes hands")
    tab.type("Stands that it touches", "8")
    tab.click(css("[role=option]", text: "stand 8"))
    tab.click("Save")
    expect here.survey(3).neighbors == [1, 2, 4, 5, 6, 7, 8] and here.stand(3).area == 1.75

    tab.click("Stand 3a")
    tab.click("Remove")
    tab.click("Remove it")
    expect tab.count(css("tbody .row-link")) == 13
  })
}

test "a confirmation doesn't cover a cut that's planned after the surveyor gave it" {
  play(() => {
    here = two_neighbors(five_years)
    _ = here.add_stand(here.eero_id, 1.0, neighbors: [1])
    here.aino.send(here.choosing(1, 2030))
    tab = here.sanna.open_tab("/forests/{here.id}/stands/2")
    tab.type("Last felled, if it's still growing back", "2027")
    expect tab.has_text(css(".breach"), "planned for stand 1 (Aino) over the limit")
    tab.click("It's right, so record it anyway")

    // Eero's choice comes while the save is on its way, or long enough before it to be shown.
    if each(true, false) {
      tab.set_network(:late_request(2s))
      tab.click("Save")
      here.eero.send(here.choosing(3, 2030))
    } else {
      here.eero.send(here.choosing(3, 2030))
      wait(20s)
      tab.click("Save")
    }

    wait(20s)
    tab.set_network(:ok)
    expect here.stand(2).felled is none
    expect tab.has_text(css(".breach"), "stand 1 (Aino) and stand 3 (Eero) over the limit")
    tab.click("It's right, so record it anyway")
    tab.click("Save")
    expect here.stand(2).felled == 2027

    // Nor does it cover the next correction.
    tab.click("Stand 2")
    tab.type("Area, in hectares", "2.5")
    expect tab.has_text(css(".breach"), "and stand 3 (Eero) further over the limit")
    expect not tab.is_checked("It's right, so record it anyway")
    tab.click("It's right, so record it anyway")
    tab.click("Save")
    expect here.stand(2).area == 2.5
  })
}

test "whatever is removed while a survey form has it chosen, the form can be mended and saved" {
  play(() => {
    here = village()
    _ = (here.add_stand(here.aino_id, 1.0), here.add_stand(here.aino_id, 2.0))
    (screen, button, id) = each(("new-stand", "Record stand", 3), ("stands/1", "Save", 1))
    tab = here.sanna.open_tab("/forests/{here.id}/{screen}")
    tab.type("Area, in hectares", "1.25")
    tab.type("Owner", "Eero (eero@example.com)")
    tab.type("Stands that it touches", "2")
    tab.click(css("[role=option]", text: "stand 2"))

    if each(true, false) {
      here.sanna.send(Server.stands.remove(here.id, 2, Seen.of(here.stand(2))))
      wait(20s)
      tab.click(button)
      expect tab.is_visible("One of those neighbors has been removed.")
      tab.click("Remove: a stand that's gone")
    } else {
      here.sanna.send(Server.owners.remove(here.id, here.eero_id))
      wait(20s)
      tab.type("Owner", "Aino (aino@example.com)")
    }

    tab.click(button)
    expect here.stand(id).area == 1.25
  })
}

test "an owner isn't offered the surveyor's forms" {
  play(() => {
    here = village()
    tab = here.aino.open_tab("/forests/{here.id}/stands")
    expect not tab.is_visible("Record a stand")
    tab.visit("/forests/{here.id}/new-stand")
    expect tab.is_visible("Only this forest's surveyor can record stands.")
  })
}
