// A proposal or a joint move ends while an owner has it open, and another takes its place. Here
// that's called a swap.
import calls { Seen }
import random
import test_tabs { BrowserTab, css }
import server/scenarios { TestClient, wait }
import /share/plan { Area, Terms, Year }
import ./agreement
import ./main { play }
import ./samples { ten_years, two_neighbors }
import ./village { Village }
import ./forests

with scenarios, test_tabs

fn up_to(largest_clearing: Area) -> Terms { Terms { largest_clearing, regrowth_years: 10 } }

fn propose(here: Village, largest: Area) {
  here.aino.send(Server.agreement.propose(here.id, up_to(largest)))
}

fn withdraw(here: Village, largest: Area) {
  here.aino.send(Server.agreement.turn_down(here.id, Seen.of(up_to(largest))))
}

fn agree(here: Village, owner: TestClient, largest: Area) {
  owner.send(Server.agreement.agree(here.id, Seen.of(up_to(largest))))
}

fn open_screen(here: Village, screen: Str) -> BrowserTab {
  here.eero.open_tab("/forests/{here.id}/{screen}")
}

fn notices(tab: BrowserTab) -> Text { tab.texts(css("#notices")).join("") }

const proposal_changed = "The proposal has changed"

test "an agreement to terms is stopped once after a swap, however long that took" {
  play(() => {
    here = two_neighbors(ten_years)
    propose(here, 5.0)
    tab = open_screen(here, "terms")
    withdraw(here, 5.0)
    wait(each(10s, 0s, 15m))
    propose(here, 50.0)
    agree(here, here.liisa, 50.0)
    wait(each(5s, 0s))
    tab.click("I agree")
    expect here.forest().terms == up_to(4.0) and notices(tab).contains(proposal_changed)
    tab.click("I agree")
    expect here.forest().terms == up_to(50.0) and notices(tab) == ""
  })
}

type Quiet = opened_after_swap | first_proposal | only_an_agreement

test "an agreement to terms isn't stopped if nothing was taken from the screen" {
  play(() => {
    here = two_neighbors(ten_years)
    story = each(Quiet.all)
    if story is :opened_after_swap {
      propose(here, 5.0)
      withdraw(here, 5.0)
    }

    if story is not :first_proposal { propose(here, 50.0) }
    tab = open_screen(here, "terms")
    if story is :first_proposal { propose(here, 50.0) }
    agree(here, here.liisa, 50.0)
    wait(5s)
    tab.click("I agree")
    expect here.forest().terms == up_to(50.0)
  })
}

// Aino proposes 2030 for her stand 1, and `year` for Eero's stand 2.
fn propose_move(here: Village, year: Int) -> Int {
  here.aino.send(here.proposing([(1, 2030), (2, year)]))
}

test "an agreement to a joint move is stopped once after a swap, however long that took" {
  play(() => {
    here = two_neighbors(ten_years)
    here.eero.send(here.choosing(2, 2030))
    _ = propose_move(here, 2040)
    tab = open_screen(here, "moves")
    here.aino.send(here.declining(1))
    wait(each(10s, 0s, 15m))
    _ = propose_move(here, 2070)
    wait(5s)
    tab.click("Agree to joint move 2")
    expect here.planned_years() == [0, 2030]
    expect notices(tab).contains("Joint move 1 has ended since it was shown here")
    tab.click("Agree to joint move 2")
    expect here.planned_years() == [2030, 2070]
  })
}

test "one stop tells of all the joint moves that have ended" {
  play(() => {
    here = two_neighbors(ten_years)
    for year in [2040, 2050, 2060] { _ = propose_move(here, year) }
    tab = open_screen(here, "moves")
    for id in [1, 2] { here.aino.send(here.declining(id)) }
    wait(5s)
    tab.click("Agree to joint move 3")
    expect here.planned_years() == [0, 0]
    expect notices(tab).contains(
      "Joint moves 1 and 2 have ended since they were shown here. This is joint move 3, so read it before you agree."
    )
    tab.click("Agree to joint move 3")
    expect here.planned_years() == [2030, 2060]
  })
}

test "declining one joint move doesn't stop an owner's agreement to another" {
  play(() => {
    here = two_neighbors(ten_years)
    for year in [2040, 2070] { _ = propose_move(here, year) }
    tab = open_screen(here, "moves")
    tab.click("Decline joint move 1")
    tab.click("Agree to joint move 2")
    expect here.planned_years() == [2030, 2070]
  })
}

// Eero has a proposal of 50 ha or a move to 2070 before him, in place of the one that he read. That
// came in one step, which his screen has shown only if `is_shown`. Gives his button's label too.
fn swapped(screen: Str, is_shown: Bool = true) -> (Village, BrowserTab, Text) {
  here = two_neighbors(ten_years)
  propose(here, 5.0)
  _ = propose_move(here, 2040)
  tab = open_screen(here, screen)
  withdraw(here, 5.0)
  propose(here, 50.0)
  agree(here, here.liisa, 50.0)
  here.aino.send(here.declining(1))
  _ = propose_move(here, 2070)
  if is_shown { wait(5s) }
  (here, tab, if screen == "terms" { "I agree" } else { "Agree to joint move 2" })
}

fn has_agreed(here: Village) -> Bool {
  here.forest().terms == up_to(50.0) or here.planned_years() == [2030, 2070]
}

type Press = double_click | double_tap | held_enter

test "a double click or a held key is one press, and the button keeps the focus" {
  play(() => {
    (here, tab, button) = swapped(each("terms", "moves"))
    match each(Press.all) {
      :double_click => tab.double_click(button)
      :double_tap => for _ in 0..2 { tab.tap(button) }
      :held_enter => {
        tab.focus(button)
        tab.key_down("enter")
        tab.key_repeat("enter")
        tab.key_up("enter")
      }
    }

    expect not has_agreed(here) and notices(tab) != ""
    wait(1s)
    expect tab.is_focused(button)
    tab.press("enter")
    expect has_agreed(here)
  })
}

test "if the server is first to tell of a swap, that's the one stop" {
  play(() => {
    screen = each("terms", "moves")
    (here, tab, button) = swapped(screen, is_shown: false)
    tab.click(if screen == "terms" { "I agree" } else { "Agree to joint move 1" })
    expect not has_agreed(here)
    expect notices(tab).contains(if screen == "terms" { proposal_changed } else { "has lapsed" })
    tab.click(button)
    expect has_agreed(here)
  })
}

test "each swap stops one press, even if the owner had agreed to what it replaced" {
  play(() => {
    here = two_neighbors(ten_years)
    propose(here, 5.0)
    tab = open_screen(here, "terms")
    tab.click("I agree")
    swaps: List<(Area, Area)> = [(5.0, 6.0), (6.0, 50.0)]
    for i, (was, now) in swaps {
      withdraw(here, was)
      if i > 0 { wait(10s) }
      propose(here, now)
      wait(5s)
      tab.click("I agree")
      expect here.forest().proposal?.agreed_ids == [here.aino_id]
        and notices(tab).contains("changed")
    }

    tab.click("I agree")
    expect here.forest().proposal?.agreed_ids == [here.aino_id, here.eero_id]
  })
}

test "a swap that comes with the answer to an owner's own save still stops him" {
  play(() => {
    here = two_neighbors(ten_years)
    for year in [2040, 2050] { _ = propose_move(here, year) }
    tab = open_screen(here, "moves")
    here.aino.send(here.declining(2))
    _ = propose_move(here, 2070)
    expect tab.is_visible("Agree to joint move 2")
    tab.click("Decline joint move 1")
    tab.click("Agree to joint move 3")
    expect not has_agreed(here) and notices(tab).starts_with("Joint move 2 has ended")
  })
}

test "moves that lapse by an owner's own mark don't stop his agreement to another" {
  play(() => {
    here = two_neighbors(ten_years)
    here.eero.send(here.choosing(2, 2027))
    for year in [2040, 2050] { _ = propose_move(here, year) }
    _ = here.aino.send(here.proposing([(1, 2040), (here.add_stand(here.eero_id, 1.0), 2040)]))
    tab = open_screen(here, "moves")
    tab.click("Agree to joint move 1")
    tab.click("Yes, mark it as made")
    tab.click("Agree to joint move 3")
    expect here.planned_years() == [2040, 2027, 2040]
  })
}

// ## Any order of events

// In these two, `is_owed` says that someone else has ended what awaited Eero on his screen, and
// that he hasn't been told. His agreement has to be stopped just then.
test "whatever becomes of proposals, an owner is stopped just when he's owed a word" (seed: u32) {
  set_time_limit(2m)
  play(() => {
    here = two_neighbors(ten_years)
    tab = open_screen(here, "terms")
    var rng = random.new(seed), is_owed = false
    for _ in 0..40 {
      was = here.forest()
      open = was.proposal else {
        largest = [Area(5.0), 6.0, 50.0].filter(it => up_to(it) != was.terms)[rng.below(2)]
        propose(here, largest)
        wait(5s)
        continue
      }

      is_awaited = not open.agreed_ids.has(here.eero_id)
      match rng.below(8) {
        0..=1 => {
          ender = [copy here.aino, copy here.liisa][rng.below(2)]
          ender.send(Server.agreement.turn_down(here.id, Seen.of(open.terms)))
          is_owed = is_owed or is_awaited
        }
        2 => agree(here, here.liisa, open.terms.largest_clearing)
        3 => tab.click("Turn down")
        4 => {
          tab.reload()
          is_owed = false
        }
        else => if is_awaited {
          tab.click("I agree")
          expect (here.forest() == was) == is_owed
          expect notices(tab).contains(proposal_changed) == is_owed
          is_owed = false
        }
      }

      wait(if rng.below(20) == 0 { 11m } else { 5s })
    }
  })
}

type MoveStep = proposed | withdrawn | lapsed | liisa_agrees | liisa_declines | declined | agreed

// Each owner has two more stands, which touch nothing, so every move fits.
test "whatever becomes of joint moves, an owner is stopped just when he's owed a word" (seed: u32) {
  set_time_limit(2m)
  play(() => {
    here = two_neighbors(ten_years)
    stands =
      here.forest().owners.map(it => [here.add_stand(it.id, 1.0), here.add_stand(it.id, 1.0)])
    tab = open_screen(here, "moves")
    var rng = random.new(seed), is_owed = false
    for year in 2030..2070 {
      was = here.eero.send(Server.forests.one(here.id))
      (awaited, picked) = (was.moves_awaiting_me(), stands.map(it => it[rng.below(2)]))
      id = was.moves.keys().get(rng.below(max(1, was.moves.size))) else 0
      steps = MoveStep.all[1..] + [MoveStep.agreed, :agreed, :agreed]
      step = if was.moves.size <= rng.below(4) { :proposed } else { steps[rng.below(steps.size)] }
      match step {
        :proposed => {
          moved = picked.filter(it => it != [0, picked[1], picked[2], picked[2]][year % 4])
          _ = here.aino.send(here.proposing(moved.map(it => (it, year))))
        }
        :withdrawn => here.aino.send(here.declining(id))
        :lapsed => here.aino.send(here.choosing(picked[0], Year(year)))
        :liisa_agrees => _ = here.liisa.post_call(here.agreeing(id))
        :liisa_declines => _ = here.liisa.post_call(here.declining(id))
        :declined => if was.moves[id].involves(here.eero_id) {
          tab.click("Decline joint move {id}")
        }
        :agreed => if awaited.has(id) {
          tab.click("Agree to joint move {id}")
          expect (here.forest().moves == was.moves) == is_owed
          expect notices(tab).contains("shown here. This is joint move {id},") == is_owed
          is_owed = false
        }
      }

      left = here.forest().moves
      if step is not :declined | :agreed and awaited.any(it => not left.has(it)) { is_owed = true }
      wait(if rng.below(20) == 0 { 11m } else { 5s })
    }
  })
}
