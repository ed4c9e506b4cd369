// A stand is split, or otherwise changed, while an owner is putting a joint move together.
import calls { Seen }
import test_tabs { BrowserTab, css }
import server/scenarios { wait }
import /share/joint { shifts_of }
import /share/plan { Area, Spot }
import /share/splitting { NewPart, Side }
import ./main { play, race }
import ./samples { ten_years, two_neighbors }
import ./stands
import ./village { Village }
import ./moves

with scenarios, test_tabs

const has_changed = "One of those stands has changed since you saw it."

// Eero also has stand 3, of 4 ha, which touches nothing and is planned for 2030.
fn with_stand_3() -> Village {
  here = two_neighbors(ten_years)
  here.eero.send(here.choosing(here.add_stand(here.eero_id, 4.0), 2030))
  here
}

fn add(tab: BrowserTab, number: Str, year: Int) {
  tab.type("Stands to move", "stand {number} (")
  tab.press_in("Stands to move", "enter")
  tab.type("New year for stand {number}", "{year}")
}

fn filled_in(here: Village) -> BrowserTab {
  tab = here.eero.open_tab("/forests/{here.id}/plan?propose=true")
  add(tab, "3", 2040)
  add(tab, "2", 2045)
  tab
}

fn split(here: Village, id: Int, area: Area, owner_id: Text? = none) {
  part = NewPart { number: "{id}b", area, spot: Spot { east: 0, north: 200 }, owner_id }
  sides = Map.of(here.survey(id).neighbors, other => (other, Side.both))
  _ = here.sanna.send(here.splitting(id, part, sides))
}

test "a move of a stand that has been split is refused, until its owner has looked again" {
  play(() => {
    here = with_stand_3()
    tab = filled_in(here)
    split(here, 3, 3.0)
    wait(each(5s, 15m))
    tab.double_click("Save these years")
    expect here.planned_years() == [0, 0, 2030, 2030] and tab.has_text(css("#notices"), has_changed)
    expect tab.has_text(css("#notices"), "Stand 3 was 4.0 ha, and is now 1.0 ha. Look again.")
    expect tab.texts(css(".move-form li small"))
      == ["Eero · 1.0 ha · now 2030", "Eero · 2.0 ha · no year yet"]
    add(tab, "3b", 2040)
    tab.click("Save these years")
    expect here.planned_years() == [0, 2045, 2040, 2040]
  })
}

test "the server refuses a proposal from before a split of one of its stands" {
  play(() => {
    here = with_stand_3()
    late = here.proposing([(3, 2040), (each(2, 1), 2045)])
    split(here, 3, 3.0)
    expect here.eero.send(late) fails e and e.message.starts_with(has_changed)
    expect here.planned_years() == [0, 0, 2030, 2030] and here.forest().moves.is_empty()
  })
}

test "a proposal has to give the area of each of its stands" {
  play(() => {
    here = with_stand_3()
    shifts = shifts_of(here.forest().plan, [(3, 2040), (2, 2045)])
    areas = Map.of([2], id => (id, here.stand(id).area))
    expect here.eero.send(Server.moves.propose(here.id, shifts, areas)) fails e
      and e.code == "stand_changed"
  })
}

test "of a split and a move of its stand that are sent together, no part is left behind" {
  play(() => {
    here = with_stand_3()
    part = NewPart { number: "3b", area: 3.0, spot: here.stand(3).spot }
    moving = here.eero.new_call(here.proposing([(3, 2040), (2, 2045)]))
    is_moved = race(moving, here.sanna.new_call(here.splitting(3, part, Map()))).first_won
    expect here.planned_years()
      == (if is_moved { [0, 2045, 2040].list() } else { [0, 0, 2030, 2030] })
  })
}

test "a split of a stand that isn't in the move doesn't stop it" {
  play(() => {
    here = with_stand_3()
    tab = filled_in(here)
    split(here, 1, 1.0)
    wait(5s)
    tab.click("Save these years")
    expect here.planned_years() == [0, 2045, 2040, 0]
  })
}

// What the surveyor does to stand 3, and whether that changes the ground that the move is about.
table Change   | is_other_ground: Bool {
  split        | true
  sliver_split | true
  part_sold    | true
  resized      | true
  replaced     | true
  other_trees  | false
  new_neighbor | false
}

fn make(here: Village, change: Change) {
  match change {
    :split => split(here, 3, 3.0)
    :sliver_split => split(here, 3, 0.01)
    :part_sold => split(here, 3, 1.0, owner_id: here.aino_id)
    :resized => here.correct(3, it => it.area = 3.5)
    :replaced => {
      details = here.survey(3)
      here.sanna.send(Server.stands.remove(here.id, 3, Seen.of(here.stand(3))))
      _ = here.sanna.send(Server.stands.add(here.id, details))
    }
    :other_trees => here.correct(3, it => it.trees = :birch)
    :new_neighbor => _ = here.add_stand(here.aino_id, 1.0, neighbors: [3])
  }
}

type Timing = before_more_edits | shown | not_yet_shown | during_question

// Eero's stand 2 is planned for this year, so he's asked about that on the way.
test "whatever is done to a stand and when, a move is stopped once if it's for other ground" {
  set_time_limit(2m)
  play(() => {
    here = with_stand_3()
    here.eero.send(here.choosing(2, 2027))
    (tab, change, when) = (filled_in(here), each(Change.all), each(Timing.all))
    if when is :before_more_edits {
      make(here, change)
      wait(5s)
    }

    add(tab, "1", 2060)
    if when is :shown | :not_yet_shown { make(here, change) }
    if when is :shown { wait(5s) }
    tab.click("Propose this move")
    if when is :during_question {
      make(here, change)
      wait(5s)
    }

    if tab.is_visible("No, move it to 2045") { tab.click("No, move it to 2045") }
    expect here.forest().moves.is_empty() == change.is_other_ground
    if change.is_other_ground {
      expect tab.has_text(css("#notices"), has_changed)
      tab.click("Propose this move")
      tab.click("No, move it to 2045")
    }

    expect here.forest().moves[1].shifts.size == (if change is :replaced { 2 } else { 3 })
  })
}
