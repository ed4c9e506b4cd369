// A cut that's planned for this year may have been made already.
import calls { Edit, Seen }
import server/scenarios { move_clock }
import /share/plan { Stand, Year }
import /share/survey { Survey }
import ./account { signed_in }
import ./main { play, race }
import ./samples {
  due_in_a_minute, due_this_year, made_and_planned_again, ten_years, two_neighbors,
}
import ./stands
import ./village { Village }

with scenarios

fn expect_eero_has_to_wait(here: Village) {
  expect here.eero.send(here.choosing(2, 2028)) fails e
    and e.message.ends_with("The nearest year that fits is 2037.")
}

test "this year's cut isn't moved, withdrawn or sold away without a word on whether it was made" {
  play(() => {
    here = due_this_year()
    (plan, entries) = (here.forest().plan, here.logbook())
    expect here.aino.send(here.choosing(1, 2070)) fails e and e.code == "cut_may_be_made"
    expect here.aino.send(here.withdrawing(1)) fails e and e.code == "cut_may_be_made"
    expect here.correct(1, it => it.owner_id = here.eero_id) fails e and e.code == "cut_may_be_made"
    expect here.forest().plan == plan and here.logbook() == entries
    expect_eero_has_to_wait(here)
  })
}

const confirmation = "They confirmed that the cut planned for 2027 hadn't been made"

test "an owner moves or withdraws this year's cut by confirming that it hasn't been made" {
  play(() => {
    here = due_this_year()
    expect here.aino.send(here.withdrawing(1)) fails e
      and e.message
        == "Stand 1 is planned for this year, 2027. Mark that cut as made, or confirm that it hasn't been made."
    here.aino.send(here.choosing(1, 2070, unmade_cut: 2027))
    here.eero.send(here.choosing(2, 2028))
    here.aino.send(here.choosing(1, 2060))
    here.eero.send(here.choosing(2, 2027))
    here.eero.send(here.withdrawing(2, unmade_cut: 2027))
    expect here.logbook()[..5] == [
      "Eero withdrew 2027 as the year for stand 2. {confirmation}",
      "Eero moved stand 2 from 2028 to 2027",
      "Aino moved stand 1 from 2070 to 2060",
      "Eero planned stand 2 for 2028",
      "Aino moved stand 1 from 2027 to 2070. {confirmation}",
    ]
  })
}

test "a stand that's sold and recorded as felled in one save stays open" {
  play(() => {
    here = due_this_year()
    expect here.correct(1, it => (it.owner_id, it.felled) = (here.eero_id, 2026)) fails e
      and e.message
        == "Stand 1 is planned for this year. Record it as felled in 2027, or confirm that the cut hasn't been made."
    here.correct(1, it => (it.owner_id, it.felled) = (here.eero_id, 2027))
    expect here.logbook()[0] == "Sanna corrected stand 1: now Eero's, last felled in 2027"
    expect_eero_has_to_wait(here)
  })
}

test "a stand that's sold has no year, once the surveyor confirms that its cut hasn't been made" {
  play(() => {
    here = due_this_year()
    here.correct(1, unmade_cut: 2027, it => it.owner_id = here.eero_id)
    expect here.stand(1).planned is none and here.stand(1).felled is none
    expect here.logbook()[0]
      == "Sanna corrected stand 1: now Eero's, no longer planned for 2027. {confirmation}"
    here.eero.send(here.choosing(2, 2028))
  })
}

test "a stand that's planned for this year is removed with no question" {
  play(() => {
    here = due_this_year()
    here.sanna.send(Server.stands.remove(here.id, 1, Seen.of(here.stand(1))))
    expect here.logbook()[0] == "Sanna removed stand 1, which was planned for 2027"
  })
}

test "a cut that its owner has marked as made stays in the plan, whatever she chooses next" {
  play(() => {
    here = due_this_year()
    here.aino.send(here.marking(1))
    marked = here.stand(1)
    expect marked.felled == 2027
      and here.logbook()[0] == "Aino marked the cut of stand 1 in 2027 as made"
    expect here.aino.send(here.withdrawing(1, unmade_cut: 2027)) fails e
      and e.message.contains("no year to withdraw")
    expect here.aino.send(here.choosing(1, 2036)) fails e and e.message.ends_with("fits is 2037.")
    here.aino.send(here.choosing(1, 2070))
    expect here.stand(1).felled == 2027 and here.logbook()[0] == "Aino planned stand 1 for 2070"
    expect_eero_has_to_wait(here)
  })
}

test "a mark is the same as the surveyor's record, and the surveyor can undo it" {
  play(() => {
    here = due_this_year()
    unmarked = here.forest().plan
    here.aino.send(here.marking(1))
    marked = here.forest().plan
    here.correct(1, it => it.felled = none)
    expect here.forest().plan == unmarked
    here.correct(1, it => it.felled = 2027)
    expect here.forest().plan == marked

    // Undoing it and selling the stand in one save would drop the cut, so that's asked about.
    expect here.correct(1, it => (it.owner_id, it.felled) = (here.eero_id, none)) fails e
      and e.code == "cut_may_be_made"
  })
}

test "a sale that undoes a mark is asked about the planned cut, if no later one is planned" {
  play(() => {
    here = due_this_year()
    here.aino.send(here.marking(1))
    expect here.correct(1, it => (it.owner_id, it.felled) = (here.liisa_id, none)) fails e
      and e.message
        == "Stand 1 is planned for this year. Record it as felled in 2027, or confirm that the cut hasn't been made."
    here.correct(1, unmade_cut: 2027, it => (it.owner_id, it.felled) = (here.liisa_id, none))
    expect here.logbook()[0] == "Sanna corrected stand 1: now Liisa's, not felled. {confirmation}"
  })
}

const recorded_confirmation = "They confirmed that the cut recorded for 2027 hadn't been made"

test "a sale only clears or backdates this year's felling once that's confirmed as not made" {
  play(() => {
    here = made_and_planned_again()
    felled = each(none, some(Year(2020)))
    for unmade_cut in [none, some(Year(2026))] {
      expect here.correct(
        1,
        unmade_cut,
        it => (it.owner_id, it.felled) = (here.liisa_id, felled),
      ) fails e
        and e.code == "cut_may_be_made"
        and e.message
          == "Stand 1 is recorded as felled in 2027. Keep that, or confirm that the cut hasn't been made."
    }

    expect here.eero.send(here.choosing(2, 2028)) fails e
      and e.message.contains("one clearing of 5.0 ha")
      and e.message.ends_with("fits is 2037.")
    here.correct(1, unmade_cut: 2027, it => (it.owner_id, it.felled) = (here.liisa_id, felled))
    expect here.stand(1).felled == felled and here.logbook()[0].ends_with(recorded_confirmation)
  })
}

test "a sale that leaves this year's felling alone asks nothing" {
  play(() => {
    here = made_and_planned_again()
    here.correct(1, it => it.owner_id = here.liisa_id)
    Stand { owner_id, felled, planned, .. } = here.stand(1)
    expect owner_id == here.liisa_id and felled == 2027 and planned is none
    expect here.logbook()[0] == "Sanna corrected stand 1: now Liisa's, no longer planned for 2070"
  })
}

test "a felling that was never planned takes the confirmation too, but only if it's this year's" {
  play(() => {
    here = two_neighbors(ten_years)
    year = each(Year(2027), 2026)
    here.correct(1, it => it.felled = year)
    if year == 2027 {
      expect here.correct(1, it => (it.owner_id, it.felled) = (here.eero_id, none)) fails e
        and e.code == "cut_may_be_made"
    }

    unmade_cut = if year == 2027 { some(year) } else { none }
    here.correct(1, unmade_cut, it => (it.owner_id, it.felled) = (here.eero_id, none))
    expect here.stand(1).felled is none
    expect here.logbook()[0].ends_with(recorded_confirmation) == (year == 2027)
  })
}

test "only its owner can mark a cut as made, and only one that's still to come this year" {
  play(() => {
    here = due_this_year()
    for other in [copy here.eero, copy here.sanna, signed_in("admin")] {
      expect other.send(here.marking(1)) fails e
        and e.message == "Only a stand's owner can mark its cut as made."
    }

    refusal = "Only a cut that's still to come this year can be marked as made."
    expect here.eero.send(here.marking(2)) fails e and e.message == refusal
    here.eero.send(here.choosing(2, 2037))
    expect here.eero.send(here.marking(2)) fails e and e.message == refusal
    here.correct(1, it => it.felled = 2027)
    expect here.aino.send(here.marking(1)) fails e and e.message == refusal
  })
}

test "of a mark and a sale that calls the cut unmade, exactly one succeeds" {
  play(() => {
    here = due_this_year()
    sale = Edit.of(here.survey(1), Survey { ..here.survey(1), owner_id: here.eero_id })
    selling = here.sanna.new_call(Server.stands.correct(here.id, 1, sale, unmade_cut: 2027))
    is_marked = race(here.aino.new_call(here.marking(1)), selling).first_won
    expect (here.stand(1).felled == 2027) == is_marked
    expect (here.stand(1).owner_id == here.eero_id) != is_marked
  })
}

test "it's the year of the save that counts, and not the year in which the stand was opened" {
  play(() => {
    here = due_in_a_minute()
    (silent, outdated) = (here.choosing(1, 2040), here.choosing(1, 2040, unmade_cut: 2027))
    confirmed = here.choosing(1, 2040, unmade_cut: 2028)
    move_clock(1m)
    for call in [silent, outdated] {
      expect here.aino.send(call) fails e and e.code == "cut_may_be_made"
    }

    here.aino.send(confirmed)
    expect here.logbook()[0].ends_with("the cut planned for 2028 hadn't been made")
  })
}
