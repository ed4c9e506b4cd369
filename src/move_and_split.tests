// A stand is split, or otherwise changed, while an owner is putting a joint move together.
import test_tabs { BrowserTab, css }
import server/scenarios { wait }
import /share/plan { Area, Spot }
import /share/splitting { NewPart, Side }
import ./main { play }
import ./moves { planned_years, two_stands }
import ./village { Village }

with scenarios, test_tabs

const has_changed = "One of those stands has changed since you saw it."

// Eero also has stand 3, of 4 ha, which touches nothing and is planned for 2030.
fn with_stand_3() -> Village {
  (here, _) = two_stands()
  here.eero.send(here.choosing(here.add_stand(here.eero_id, 4.0), 2030))
  here
}

fn add(tab: BrowserTab, number: Str, year: Int) {
  tab.type("Stands to move", "stand {number} (")
  tab.press_in("Stands to move", "enter")
  tab.type("New year for stand {number}", "{year}")
}

fn filled_in(here: Village) -> BrowserTab {
  tab = here.eero.open_tab("/forests/{here.id}/plan?propose=true")
  add(tab, "3", 2040)
  add(tab, "2", 2045)
  tab
}

fn split(here: Village, id: Int, area: Area) {
  part = NewPart { number: "{id}b", area, spot: Spot { east: 0, north: 200 } }
  sides = Map.of(here.survey(id).neighbors, other => (other, Side.both))
  _ = here.sanna.send(here.splitting(id, part, sides))
}

test "a move of a stand that has been split is refused, until its owner has looked again" {
  play(() => {
    here = with_stand_3()
    tab = filled_in(here)
    split(here, 3, 3.0)
    wait(each(5s, 15m))
    tab.click("Save these years")
    expect planned_years(here) == [0, 0, 2030, 2030] and tab.has_text(css("#notices"), has_changed)
    add(tab, "3b", 2040)
    tab.click("Save these years")
    expect planned_years(here) == [0, 2045, 2040, 2040]
  })
}

test "the server refuses a proposal from before a split of one of its stands" {
  play(() => {
    here = with_stand_3()
    late = here.proposing([(3, 2040), (each(2, 1), 2045)])
    split(here, 3, 3.0)
    expect here.eero.send(late) fails e and e.message.starts_with(has_changed)
    expect planned_years(here) == [0, 0, 2030, 2030] and here.forest().moves.is_empty()
  })
}

test "a split of a stand that isn't in the move doesn't stop it" {
  play(() => {
    here = with_stand_3()
    tab = filled_in(here)
    split(here, 1, 1.0)
    wait(5s)
    tab.click("Save these years")
    expect planned_years(here) == [0, 2045, 2040, 0]
  })
}
