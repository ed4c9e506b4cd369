// A proposal or a joint move is swapped for another while an owner has it open.
import calls { Seen }
import test_tabs { BrowserTab, css }
import server/scenarios { TestClient, wait }
import /share/plan { Area, Terms }
import ./agreement
import ./main { play }
import ./moves { planned_years, two_stands }
import ./village { Village }

with scenarios, test_tabs

fn up_to(largest_clearing: Area) -> Terms { Terms { largest_clearing, regrowth_years: 10 } }

fn propose(here: Village, largest: Area) {
  here.aino.send(Server.agreement.propose(here.id, up_to(largest)))
}

fn withdraw(here: Village, largest: Area) {
  here.aino.send(Server.agreement.turn_down(here.id, Seen.of(up_to(largest))))
}

fn agree(here: Village, owner: TestClient, largest: Area) {
  owner.send(Server.agreement.agree(here.id, Seen.of(up_to(largest))))
}

fn open_screen(here: Village, screen: Str) -> BrowserTab {
  here.eero.open_tab("/forests/{here.id}/{screen}")
}

fn notices(tab: BrowserTab) -> Text { tab.texts(css("#notices")).join("") }

const proposal_changed = "The proposal has changed"

test "an agreement to terms is stopped once after a swap, however long that took" {
  play(() => {
    (here, liisa) = two_stands()
    propose(here, 5.0)
    tab = open_screen(here, "terms")
    withdraw(here, 5.0)
    wait(each(10s, 0s, 15m))
    propose(here, 50.0)
    agree(here, liisa, 50.0)
    wait(each(5s, 0s))
    tab.click("I agree")
    expect here.forest().terms == up_to(4.0) and notices(tab).contains(proposal_changed)
    tab.click("I agree")
    expect here.forest().terms == up_to(50.0) and notices(tab) == ""
  })
}

type Quiet = opened_after_swap | first_proposal | only_an_agreement

test "an agreement to terms isn't stopped if nothing was taken from the screen" {
  play(() => {
    (here, liisa) = two_stands()
    story = each(Quiet.all)
    if story is :opened_after_swap {
      propose(here, 5.0)
      withdraw(here, 5.0)
    }

    if story is not :first_proposal { propose(here, 50.0) }
    tab = open_screen(here, "terms")
    if story is :first_proposal { propose(here, 50.0) }
    agree(here, liisa, 50.0)
    wait(5s)
    tab.click("I agree")
    expect here.forest().terms == up_to(50.0)
  })
}

// Aino proposes 2030 for her stand 1, and `year` for Eero's stand 2.
fn propose_move(here: Village, year: Int) -> Int {
  here.aino.send(here.proposing([(1, 2030), (2, year)]))
}

test "an agreement to a joint move is stopped once after a swap, however long that took" {
  play(() => {
    (here, _) = two_stands()
    here.eero.send(here.choosing(2, 2030))
    _ = propose_move(here, 2040)
    tab = open_screen(here, "moves")
    here.aino.send(here.declining(1))
    wait(each(10s, 0s, 15m))
    _ = propose_move(here, 2070)
    wait(5s)
    tab.click("Agree to joint move 2")
    expect planned_years(here) == [0, 2030]
    expect notices(tab).contains("Joint move 1 has ended since it was shown here")
    tab.click("Agree to joint move 2")
    expect planned_years(here) == [2030, 2070]
  })
}

test "declining one joint move doesn't stop an owner's agreement to another" {
  play(() => {
    (here, _) = two_stands()
    for year in [2040, 2070] { _ = propose_move(here, year) }
    tab = open_screen(here, "moves")
    tab.click("Decline joint move 1")
    tab.click("Agree to joint move 2")
    expect planned_years(here) == [2030, 2070]
  })
}
