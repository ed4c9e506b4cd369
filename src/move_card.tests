// Seeing, previewing and answering joint moves through the page.
import test_tabs { css }
import server/scenarios { TestClient, becomes_true }
import /share/plan { Terms }
import ./agreement
import ./main { play }
import ./samples { all_three, the_move, three_neighbors }

with scenarios, test_tabs

const notice = "Eero has proposed a joint move, which needs your answer."

test "everyone sees a move's stands, years and owners, but only those owners can answer" {
  play(() => {
    here = three_neighbors()
    expect here.liisa.open_tab("/forests/{here.id}/moves").is_visible("No joint move is open.")
    _ = here.eero.send(here.proposing(the_move))
    offered: List<(TestClient, List<Text>)> = [
      (copy here.aino, ["Agree", "Decline"]),
      (copy here.eero, ["Withdraw"]),
      (copy here.liisa, []),
      (copy here.sanna, []),
    ]

    for (person, buttons) in offered {
      tab = person.open_tab("/forests/{here.id}/moves")
      expect tab.texts(css(".move .person")) == ["Aino aino@example.com", "Eero eero@example.com"]
      expect tab.texts(css(".shift")) == ["Stand 1: 2036 → 2038", "Stand 2: no year → 2028"]
      expect tab.texts(css(".move .badge")) == ["Not yet", "Proposed and agreed"]
      expect tab.texts(css(".move button")) == buttons
      is_asked = buttons.has("Agree")
      expect tab.texts(css(".sections .badge")) == [if is_asked { "Your turn" } else { "1 open" }]
      tab.click("Plan")
      expect tab.is_visible(notice) == is_asked
      tab.visit("/")
      expect tab.is_visible(notice) == is_asked
    }
  })
}

test "a move is previewed on the map and the bars, and the plan is as before once that's closed" {
  play(() => {
    here = three_neighbors()
    _ = here.eero.send(here.proposing(the_move))
    tab = here.liisa.open_tab("/forests/{here.id}/moves")
    tab.click("Preview joint move 1")
    expect tab.is_visible("The forest in 2028") and tab.is_visible("Not saved")
    expect tab.texts(css(".stand-year")) == ["2038", "2028"]
    expect tab.texts(css(".clearings small")) == ["stand 2 (Eero)"]
    expect tab.is_visible("2037: largest clearing 2.0 ha")
    tab.click("Close")
    expect tab.texts(css(".stand-year")) == ["2036"] and not tab.is_visible("Not saved")
    expect tab.is_visible("2037: largest clearing 3.0 ha")
  })
}

test "an owner follows her notice and agrees, whatever else the forest is waiting for" {
  play(() => {
    here = three_neighbors()
    _ = here.eero.send(here.proposing(the_move))
    here.eero.send(Server.agreement.propose(here.id, Terms {
      largest_clearing: 9.0,
      regrowth_years: 9,
    }))

    tab = here.aino.open_tab("/forests/{here.id}/plan")
    expect tab.texts(css(".next-step a")) == ["Read them", "See the move"]
    tab.click("See the move")
    tab.click("Preview joint move 1")
    tab.click("Agree to joint move 1")
    expect here.planned_years() == [2038, 2028, 0]
    expect tab.count(css(".move")) == 0 and not tab.is_visible("Not saved")
    expect tab.texts(css(".stand-year")) == ["2038", "2028"] and not tab.is_visible(notice)
  })
}

test "an owner who is asked twice declines one move, and the other after agreeing to it" {
  play(() => {
    here = three_neighbors()
    for years in [the_move, all_three] { _ = here.eero.send(here.proposing(years)) }
    tab = here.aino.open_tab("/forests/{here.id}/plan")
    expect tab.is_visible("2 joint moves need your answer.")
    tab.click("See the moves")
    tab.click("Decline joint move 1")
    tab.click("Agree to joint move 2")
    expect tab.texts(css(".move .badge")) == ["Agreed", "Proposed and agreed", "Not yet"]
    tab.click("Decline joint move 2")
    expect tab.is_visible("No joint move is open.") and here.planned_years() == [2036, 0, 0]
  })
}

test "a move is shown as not fitting for as long as it doesn't" {
  play(() => {
    here = three_neighbors()
    _ = here.eero.send(here.proposing(the_move))
    here.liisa.send(here.choosing(3, 2030))
    why = "2028 doesn't fit stand 2. In 2030, stand 2 would join stand 3 (Liisa) in one clearing of 5.0 ha. The limit is 4.0 ha."
    tab = here.aino.open_tab("/forests/{here.id}/moves")
    expect tab.is_visible("Doesn't fit")
    expect tab.texts(css(".move .alert")) == ["As things stand, this can't be saved. {why}"]
    tab.click("Agree to joint move 1")
    expect tab.is_visible(why) and here.planned_years() == [2036, 0, 2030]
    here.liisa.send(here.withdrawing(3))
    expect becomes_true(15s, () => not tab.is_visible("Doesn't fit"))
    tab.click("Agree to joint move 1")
    expect here.planned_years() == [2038, 2028, 0]
  })
}

test "an owner who agrees is asked about each of her cuts for this year" {
  play(() => {
    here = three_neighbors()
    _ = here.add_stand(here.aino_id, 1.0)
    for id in [1, 4] { here.aino.send(here.choosing(id, 2027)) }
    _ = here.eero.send(here.proposing(the_move + [(4, 2050)]))
    tab = here.aino.open_tab("/forests/{here.id}/moves")
    tab.click("Agree to joint move 1")
    expect tab.has_text(css("dialog"), "Has stand 1 been felled in 2027?")
    tab.click("No, move it to 2038")
    expect tab.has_text(css("dialog"), "Has stand 4 been felled in 2027?")
    expect here.planned_years() == [2027, 0, 0, 2027]
    if each(false, true) {
      tab.click("Yes, mark it as made")
      expect here.stand(4).felled == 2027 and here.stand(1).felled is none
      expect here.planned_years() == [2027, 0, 0, 2027]
    } else {
      tab.click("No, move it to 2050")
      expect here.planned_years() == [2038, 2028, 0, 2050]
      expect here.logbook()[0].ends_with("the cuts planned for 2027 hadn't been made")
    }

    expect tab.is_visible("No joint move is open.") and tab.count(css("dialog")) == 0
  })
}
