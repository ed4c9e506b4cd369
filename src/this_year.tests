// A cut that's planned for this year may have been made already.
import server/scenarios
import /share/plan { Terms }
import ./logbook
import ./main { play }
import ./village { Village, village }

with scenarios

// Aino's stand 1, of 3 ha, is planned for this year, 2027. It touches Eero's stand 2, of 2 ha. The
// limit is 4 ha, for 10 years.
pub fn cut_this_year() -> Village {
  here = village()
  _ = here.add_stand(here.aino_id, 3.0)
  _ = here.add_stand(here.eero_id, 2.0, neighbors: [1])
  here.agree_on(Terms { largest_clearing: 4.0, regrowth_years: 10 })
  here.aino.send(here.choosing(1, 2027))
  here
}

fn expect_eero_has_to_wait(here: Village) {
  expect here.eero.send(here.choosing(2, 2028)) fails e
    and e.message.ends_with("The nearest year that fits is 2037.")
}

test "this year's cut isn't moved, withdrawn or sold away without a word on whether it was made" {
  play(() => {
    here = cut_this_year()
    (plan, entries) = (here.forest().plan, logbook_of(here))
    expect here.aino.send(here.choosing(1, 2070)) fails e and e.code == "cut_may_be_made"
    expect here.aino.send(here.withdrawing(1)) fails e and e.code == "cut_may_be_made"
    expect here.correct(1, it => it.owner_id = here.eero_id) fails e and e.code == "cut_may_be_made"
    expect here.forest().plan == plan and logbook_of(here) == entries
    expect_eero_has_to_wait(here)
  })
}

fn logbook_of(here: Village) -> List<Text> {
  here.eero.send(Server.logbook.list(here.id, none)).entries.map(it => "{it.author} {it.text}")
}
