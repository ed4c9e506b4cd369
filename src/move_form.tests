// Proposing a joint move through the page.
import test_tabs { BrowserTab, css }
import server/scenarios { becomes_true, move_clock, wait }
import /share/plan { Year }
import ./main { play }
import ./samples { the_move, three_neighbors }

with scenarios, test_tabs

fn verdict(tab: BrowserTab) -> Text { tab.texts(css(".move-verdict")).join("") }

// `stand` is as the map names it, as in "1, Aino's".
fn add(tab: BrowserTab, stand: Str, year: Int) {
  tab.click("Stand {stand}")
  tab.type("New year for stand {stand.cut(',').0}", "{year}")
}

test "an owner puts a move together, is told what it lacks or breaks, and proposes it" {
  play(() => {
    here = three_neighbors()
    tab = here.eero.open_tab("/forests/{here.id}/{each("plan", "moves")}")
    tab.click("Propose a joint move")
    add(tab, "1, Aino's", 2037)
    expect verdict(tab) == "Choose 2 to 10 stands, here or on the map."
    tab.click("Stand 3, Liisa's")
    expect verdict(tab) == "At least one of the stands has to be your own."
    tab.click(css(".chip:nth-child(2) .chip-remove"))
    tab.type("Stands to move", "eero")
    tab.click(css("[role=option]", text: "stand 2 (Eero)"))
    expect verdict(tab) == "Choose a new year for stand 2."

    tab.type("New year for stand 2", "2028")
    expect verdict(tab)
      == "2037 doesn't fit stand 1. In 2037, stand 1 would join stand 2 (Eero) in one clearing of 5.0 ha. The limit is 4.0 ha."
    expect tab.is_visible("2037: largest clearing 5.0 ha, over the limit")
    expect tab.is_disabled("Propose this move")

    tab.type("New year for stand 1", "2038")
    expect verdict(tab)
      == "These years fit together. They'll be saved once that's agreed for stand 1 (Aino)."
    expect tab.texts(css(".stand-year")) == ["2038", "2028"] and tab.is_visible("Not saved")
    tab.click("Propose this move")
    expect tab.texts(css(".shift")) == ["Stand 1: 2036 → 2038", "Stand 2: no year → 2028"]
    expect here.planned_years() == [2036, 0, 0]
  })
}

test "a move isn't proposed while a stand is typed and not picked" {
  play(() => {
    here = three_neighbors()
    tab = here.eero.open_tab("/forests/{here.id}/plan?propose=true")
    add(tab, "1, Aino's", 2038)
    add(tab, "2, Eero's", 2028)
    tab.type("Stands to move", "3")
    expect tab.is_disabled("Propose this move")
    expect verdict(tab) == "Pick each stand from the list, or clear what's typed."
    tab.type("Stands to move", "")
    tab.click("Propose this move")
    expect here.forest().moves.keys() == [1]
  })
}

test "a move that's canceled leaves no trace, and only an owner is offered one" {
  play(() => {
    here = three_neighbors()
    tab = here.eero.open_tab("/forests/{here.id}/plan?propose=true")
    add(tab, "1, Aino's", 2050)
    tab.click("Cancel")
    expect tab.texts(css(".stand-year")) == ["2036"]
    tab.click("Propose a joint move")
    expect tab.count(css(".move-form li")) == 0
    expect not here.sanna.open_tab("/forests/{here.id}/moves").is_visible("Propose a joint move")
  })
}

test "a move of an owner's own stands is saved straight away" {
  play(() => {
    here = three_neighbors()
    here.correct(1, it => it.owner_id = here.eero_id)
    for (id, year) in [(1, 2036), (2, 2046)] { here.eero.send(here.choosing(id, Year(year))) }
    tab = here.eero.open_tab("/forests/{here.id}/plan?propose=true")
    add(tab, "1, Eero's", 2046)
    add(tab, "2, Eero's", 2036)
    tab.click("Save these years")
    expect here.planned_years() == [2046, 2036, 0] and tab.is_visible("The new years are saved.")
    expect tab.count(css(".move-form")) == 0 and not tab.is_visible("Not saved")
  })
}

test "a proposer is asked about her cut, even if its year began while the page was open" {
  play(() => {
    var here = three_neighbors()
    here.aino.send(here.choosing(1, 2028))
    here.go_to_new_years_eve()
    tab = here.aino.open_tab("/forests/{here.id}/plan?propose=true")
    add(tab, "1, Aino's", 2038)
    add(tab, "2, Eero's", 2028)
    move_clock(1m)
    tab.click("Propose this move")
    expect tab.has_text(css("dialog"), "Has stand 1 been felled in 2028?")
    tab.click("No, move it to 2038")
    expect here.logbook()[0].ends_with("the cut planned for 2028 hadn't been made")
  })
}

test "a proposer who answers that her cut has been made marks it, and can then propose" {
  play(() => {
    here = three_neighbors()
    here.aino.send(here.choosing(1, 2027))
    tab = here.aino.open_tab("/forests/{here.id}/plan?propose=true")
    add(tab, "1, Aino's", 2060)
    add(tab, "2, Eero's", 2040)
    tab.click("Propose this move")
    tab.click("Yes, mark it as made")
    expect here.stand(1).felled == 2027 and here.forest().moves.is_empty()
    tab.click("Propose this move")
    expect tab.texts(css(".shift")) == ["Stand 1: no year → 2060", "Stand 2: no year → 2040"]
  })
}

test "a move is proposed once, whatever the network does" {
  set_time_limit(2m)
  play(() => {
    here = three_neighbors()
    tab = here.eero.open_tab("/forests/{here.id}/plan?propose=true")
    add(tab, "1, Aino's", 2038)
    add(tab, "2, Eero's", 2028)
    tab.set_network(each(:lost_request(1), :lost_reply(1), :repeat(5s)))
    tab.click("Propose this move")
    wait(45s)
    expect here.forest().moves.keys() == [1] and tab.is_visible("Withdraw joint move 1")
  })
}

// ## Ways to make room

fn ways(tab: BrowserTab) -> List<Text> { tab.texts(css(".ways button")) }

const no_way = "No single move of another cut would make room for 2028."

test "an owner whose year doesn't fit is shown whose move would help, and starts from that" {
  play(() => {
    here = three_neighbors()
    tab = here.eero.open_tab("/forests/{here.id}/plan?stand=2")
    tab.click("2046")
    expect tab.count(css(".ways")) == 0
    tab.click("2028, which doesn't fit")
    expect tab.is_visible("Try 2046 instead")
    expect ways(tab) == ["Move stand 1 (Aino) from 2036 to 2038"]
    tab.click("Move stand 1 (Aino) from 2036 to 2038")
    expect ["2", "1"].map(it => tab.value("New year for stand {it}")) == ["2028", "2038"]
    tab.click("Propose this move")
    here.aino.send(here.agreeing(1))
    expect here.planned_years() == [2038, 2028, 0]
  })
}

test "two cuts that are each in the way leave no single move, until either would do" {
  play(() => {
    here = three_neighbors()
    here.liisa.send(here.choosing(3, 2030))
    tab = here.eero.open_tab("/forests/{here.id}/plan?stand=2")
    tab.click("2028, which doesn't fit")
    expect tab.is_visible(no_way) and ways(tab).is_empty()

    for id in [1, 3] { here.correct(id, it => it.area = 1.5) }
    expect becomes_true(15s, () => ways(tab).size == 2)
    expect ways(tab)
      == ["Move stand 1 (Aino) from 2036 to 2038", "Move stand 3 (Liisa) from 2030 to 2038"]
  })
}

test "a cut that's been marked as made can't make room" {
  play(() => {
    here = three_neighbors()
    here.aino.send(here.choosing(1, 2027))
    _ = here.eero.send(here.proposing(the_move))
    here.aino.send(here.marking(1))
    expect here.forest().moves.is_empty()
    tab = here.eero.open_tab("/forests/{here.id}/plan?stand=2")
    tab.click("2028, which doesn't fit")
    expect tab.is_visible("Try 2037 instead") and tab.is_visible(no_way)
  })
}
