import calls { Seen }
import server/scenarios { kill, move_clock, start }
import /share/plan { Terms }
import ./account { joined, signed_in }
import ./main { at_once, play, race }
import ./samples { all_three, ten_years, the_move, three_neighbors, two_neighbors }
import ./stands
import ./village { Village, village }

with scenarios

const its_years = "stand 1 from 2036 to 2038 and stand 2 to 2028"

fn open_ids(here: Village) -> List<Int> { here.forest().moves.keys().sorted() }

test "a move that fits is proposed to everyone, and changes nothing in the plan" {
  play(() => {
    here = three_neighbors()
    plan = here.forest().plan
    expect here.eero.send(here.proposing([(2, 2028), (1, 2037)])) fails e
      and e.message
        == "2028 doesn't fit stand 2. In 2037, stand 2 would join stand 1 (Aino) in one clearing of 5.0 ha. The limit is 4.0 ha."
    for other in [copy here.liisa, copy here.sanna, signed_in("admin")] {
      expect other.send(here.proposing(the_move)) fails e and e.kind is :forbidden
    }

    expect here.eero.send(here.proposing(the_move)) == 1
    expect here.forest().plan == plan
    expect here.liisa.send(Server.forests.one(here.id)).moves[1].agreed_ids == [here.eero_id]
    expect here.logbook()[0] == "Eero proposed joint move 1: {its_years}"
  })
}

test "a move has 2 to 10 stands, each as its proposer saw it, and each with another year" {
  play(() => {
    here = three_neighbors()
    for _ in 0..8 { _ = here.add_stand(here.aino_id, 1.0) }
    all = List.filled_by(11, i => (i + 1, 2040 + 10 * (i % 2)))
    for years in [all[1..2], all[..11]] {
      expect here.eero.send(here.proposing(years)) fails e
        and e.message == "A joint move has 2 to 10 stands."
    }

    expect here.eero.send(here.proposing([(2, 2050), (1, 2036)])) fails e
      and e.message == "Stand 1 is already planned for 2036."
    _ = here.eero.send(here.proposing(all[..10]))

    (moved, removed) = (here.proposing(the_move), here.proposing([(2, 2050), (11, 2050)]))
    here.aino.send(here.choosing(1, 2037))
    here.sanna.send(Server.stands.remove(here.id, 11, Seen.of(here.stand(11))))
    for late in [moved, removed] {
      expect here.eero.send(late) fails e and e.message.contains("has changed since you saw it")
    }
  })
}

test "a late proposal is told that a stand has changed, and of any new area" {
  play(() => {
    here = two_neighbors(ten_years)
    (late, late_and_short) = (here.proposing([(1, 2030), (2, 2040)]), here.proposing([(2, 2040)]))
    here.eero.send(here.choosing(2, 2050))
    expect here.aino.send(late) fails e
      and e.message == "One of those stands has changed since you saw it. Look again."
    expect here.eero.send(late_and_short) fails e
      and e.message == "A joint move has 2 to 10 stands."

    here.correct(2, it => it.area = 2.5)
    resized = "One of those stands has changed since you saw it. Stand 2 was 2.0 ha, and is now 2.5 ha. Look again."
    expect here.aino.send(late) fails e and e.message == resized
    expect here.eero.send(late_and_short) fails e and e.message == resized
  })
}

test "no move can be proposed until there are terms" {
  play(() => {
    here = village()
    for owner_id in [copy here.aino_id, copy here.eero_id] { _ = here.add_stand(owner_id, 1.0) }
    expect here.eero.send(here.proposing(the_move)) fails e
      and e.message.contains("agree on the limit")
  })
}

test "an owner trades the years of two of his own stands at once" {
  play(() => {
    here = three_neighbors()
    here.eero.send(here.choosing(2, 2046))
    here.correct(1, it => it.owner_id = here.eero_id)
    here.eero.send(here.choosing(1, 2036))
    for call in [here.choosing(1, 2046), here.choosing(2, 2036)] {
      expect here.eero.send(call) fails e and e.code == "year_refused"
    }

    _ = here.eero.send(here.proposing([(1, 2046), (2, 2036)]))
    expect here.planned_years() == [2046, 2036, 0] and open_ids(here).is_empty()
    expect here.logbook()[0]
      == "Eero proposed joint move 1: stand 1 from 2036 to 2046 and stand 2 from 2046 to 2036. These years are now saved"
  })
}

test "only the owners of its stands can decline or withdraw a move" {
  play(() => {
    here = three_neighbors()
    for _ in 0..2 { _ = here.eero.send(here.proposing(the_move)) }
    for other in [copy here.liisa, copy here.sanna, signed_in("admin")] {
      expect other.send(here.declining(1)) fails e and e.kind is :forbidden
    }

    expect joined("Mallory").send(here.declining(1)) fails e and e.kind is :not_found
    here.aino.send(here.declining(1))
    here.eero.send(here.declining(2))
    expect open_ids(here).is_empty() and here.planned_years() == [2036, 0, 0]
    expect here.logbook()[..2]
      == ["Eero withdrew joint move 2: {its_years}", "Aino declined joint move 1: {its_years}"]
    expect here.eero.send(here.proposing(the_move)) == 3
  })
}

test "an owner can have five proposals open, whatever others have, and still move his own stands" {
  play(() => {
    here = three_neighbors()
    for _ in 0..2 { _ = here.add_stand(here.eero_id, 1.0) }
    _ = here.aino.send(here.proposing(the_move))
    for _ in 0..5 { _ = here.eero.send(here.proposing(the_move)) }
    expect here.eero.send(here.proposing(the_move)) fails e
      and e.message.starts_with("You already have 5 joint moves open")
    _ = here.aino.send(here.proposing(the_move))
    _ = here.eero.send(here.proposing([(4, 2030), (5, 2030)]))
    here.aino.send(here.declining(2))
    expect here.eero.send(here.proposing(the_move)) == 9
  })
}

type Upset = moved | withdrawn | given_a_year | sold | removed | felled | moved_jointly

test "a move lapses when one of its stands changes, and the logbook says so" {
  play(() => {
    here = three_neighbors()
    _ = here.add_stand(here.aino_id, 1.0)
    _ = here.eero.send(here.proposing(the_move))
    _ = here.aino.send(here.proposing([(4, 2050), (3, 2050)]))
    match each(Upset.all) {
      :moved => here.aino.send(here.choosing(1, 2035))
      :withdrawn => here.aino.send(here.withdrawing(1))
      :given_a_year => here.eero.send(here.choosing(2, 2060))
      :sold => here.correct(1, it => it.owner_id = here.liisa_id)
      :removed => here.sanna.send(Server.stands.remove(here.id, 1, Seen.of(here.stand(1))))
      :felled => here.correct(2, it => it.felled = 2000)
      :moved_jointly =>
        _ = here.aino.send(here.proposing([(1, 2035), (here.add_stand(here.aino_id, 1.0), 2030)]))
    }

    expect open_ids(here) == [2]
    expect here.logbook()[0].ends_with(". This made Eero's joint move 1 lapse")
    expect here.aino.send(here.agreeing(1)) fails e and e.message.contains("has lapsed")
  })
}

test "a move stays open through changes that leave its stands' owners and years alone" {
  play(() => {
    here = three_neighbors()
    _ = here.eero.send(here.proposing(the_move))
    here.correct(1, it => it.trees = :birch)
    here.correct(1, it => (it.number, it.area) = ("1a", 3.5))
    here.aino.send(here.choosing(1, 2036))
    expect open_ids(here) == [1] and not here.logbook().any(it => it.contains("lapse"))
    here.aino.send(here.agreeing(1))
    expect here.planned_years() == [2038, 2028, 0]
  })
}

test "a move lapses at New Year if a new year of its has passed, or an old one has begun" {
  play(() => {
    var here = three_neighbors()
    (old_year, still_open) = each((2036, List<Int>() + [1]), (2029, [1]), (2028, []), (2027, []))
    here.aino.send(here.choosing(1, Year(old_year)))
    _ = here.eero.send(here.proposing(the_move))
    _ = here.eero.send(here.proposing([(2, 2027), (1, 2037)]))
    here.go_to_new_years_eve()
    expect open_ids(here) == [1, 2]
    move_clock(1m)
    expect open_ids(here) == still_open

    // No later save is blamed for it.
    here.correct(3, it => it.trees = :birch)
    expect open_ids(here) == still_open and not here.logbook()[0].contains("lapse")
    expect here.aino.send(here.agreeing(2)) fails e and e.kind is :not_found
    expect (here.aino.post_call(here.agreeing(1)).status() == 200) == still_open.has(1)
    expect (here.planned_years() == [2038, 2028, 0]) == still_open.has(1)
  })
}

test "a cut that's recorded as made isn't an old year, so its passing leaves a move open" {
  play(() => {
    var here = three_neighbors()
    here.aino.send(here.choosing(1, 2027))
    here.aino.send(here.marking(1))
    _ = here.eero.send(here.proposing([(2, 2040), (1, 2070)]))
    here.go_to_new_years_eve()
    move_clock(1m)
    expect open_ids(here) == [1]
  })
}

test "a proposer confirms that her own cuts for this year haven't been made" {
  play(() => {
    here = three_neighbors()
    here.aino.send(here.choosing(1, 2027))
    expect here.aino.send(here.proposing(the_move, each(none, some(Year(2026))))) fails e
      and e.code == "cut_may_be_made"
    _ = here.aino.send(here.proposing(the_move, unmade_cut: 2027))
    expect here.logbook()[0]
      .ends_with("They confirmed that the cut planned for 2027 hadn't been made")

    // Eero can't speak for her cut.
    _ = here.eero.send(here.proposing(the_move, unmade_cut: 2027))
    expect not here.logbook()[0].contains("confirmed")
    here.aino.send(here.marking(1))
    expect here.logbook()[0]
      == "Aino marked the cut of stand 1 in 2027 as made. This made Aino's joint move 1 and Eero's joint move 2 lapse"
  })
}

// ## Agreeing

test "the last agreement saves all of the years, and nobody else can give it" {
  play(() => {
    here = three_neighbors()
    _ = here.eero.send(here.proposing(the_move))
    for other in [copy here.liisa, copy here.sanna, signed_in("admin")] {
      expect other.send(here.agreeing(1)) fails e
        and e.message == "Only the owners of its stands can answer a joint move."
    }

    expect here.eero.send(here.agreeing(1)) fails e and e.message.contains("already agreed")
    here.aino.send(here.agreeing(1))
    expect here.planned_years() == [2038, 2028, 0] and open_ids(here).is_empty()
    expect here.logbook()[0]
      == "Aino agreed to joint move 1: {its_years}. These years are now saved"
  })
}

test "no year changes until every owner has agreed, and one who has can still decline" {
  play(() => {
    here = three_neighbors()
    here.liisa.send(here.choosing(3, 2030))
    _ = here.eero.send(here.proposing(all_three))
    here.aino.send(here.agreeing(1))
    expect here.planned_years() == [2036, 0, 2030] and not here.logbook()[0].contains("saved")
    if each(false, true) {
      here.aino.send(here.declining(1))
      expect here.liisa.send(here.agreeing(1)) fails e and e.kind is :not_found
      expect here.planned_years() == [2036, 0, 2030]
    } else {
      here.liisa.send(here.agreeing(1))
      expect here.planned_years() == [2038, 2028, 2038]
    }
  })
}

test "an open move holds up no choice, and isn't saved while that's in its way" {
  play(() => {
    here = three_neighbors()
    _ = here.eero.send(here.proposing(the_move))
    here.liisa.send(here.choosing(3, 2030))
    before = here.forest()
    expect here.aino.send(here.agreeing(1)) fails e
      and e.message.contains("In 2030, stand 2 would join stand 3 (Liisa) in one clearing")
    expect here.forest() == before and open_ids(here) == [1]
    here.liisa.send(here.withdrawing(3))
    here.aino.send(here.agreeing(1))
    expect here.planned_years() == [2038, 2028, 0]
  })
}

test "an open move holds up no new terms, and is judged by them at the last agreement" {
  play(() => {
    here = three_neighbors()
    _ = here.eero.send(here.proposing(the_move))
    _ = here.eero.send(here.proposing(all_three))
    slower = Terms { ..ten_years, regrowth_years: 12 }
    here.agree_on(slower)
    expect here.forest().terms == slower
    expect here.aino.send(here.agreeing(1)) fails e
      and e.message.contains("In 2038, stand 2 would join stand 1 (Aino) in one clearing of 5.0 ha")
    here.aino.send(here.agreeing(2))
    expect here.liisa.send(here.agreeing(2)) fails e and e.message.contains("8.0 ha")
  })
}

test "a move that has lapsed doesn't come back with its stand's old year" {
  play(() => {
    here = three_neighbors()
    _ = here.eero.send(here.proposing(the_move))
    for year in [Year(2035), 2036] { here.aino.send(here.choosing(1, year)) }
    expect here.aino.send(here.agreeing(1)) fails e and e.kind is :not_found
    expect here.logbook()[..2] == [
      "Aino moved stand 1 from 2035 to 2036",
      "Aino moved stand 1 from 2036 to 2035. This made Eero's joint move 1 lapse",
    ]
  })
}

test "an owner's agreement to move this year's cut takes her word that it hasn't been made" {
  play(() => {
    here = three_neighbors()
    here.aino.send(here.choosing(1, 2027))
    is_last = each(true, false)
    _ = here.eero.send(here.proposing(if is_last { the_move } else { all_three }))
    for unmade_cut in [none, some(Year(2028))] {
      expect here.aino.send(here.agreeing(1, unmade_cut)) fails e and e.code == "cut_may_be_made"
    }

    here.aino.send(here.agreeing(1, unmade_cut: 2027))
    expect here.logbook()[0]
      .ends_with("They confirmed that the cut planned for 2027 hadn't been made")
    if not is_last {
      here.liisa.send(here.agreeing(1))
      expect here.logbook()[0].ends_with(
        "These years are now saved. Aino had confirmed that stand 1 hadn't been felled in 2027"
      )
    }

    expect here.planned_years()[..2] == [2038, 2028]
  })
}

type Rival = choice | withdrawal | other_move

test "of the last agreement and a save that rules it out, exactly one succeeds" {
  play(() => {
    here = three_neighbors()
    _ = here.eero.send(here.proposing(the_move))
    _ = here.eero.send(here.proposing([(2, 2050), (3, 2030)]))
    (rival, outcome) = match each(Rival.all) {
      :choice => (here.liisa.new_call(here.choosing(3, 2030)), [2036, 0, 2030])
      :withdrawal => (here.eero.new_call(here.declining(1)), [2036, 0, 0])
      :other_move => (here.liisa.new_call(here.agreeing(2)), [2036, 2050, 2030])
    }

    is_moved = race(here.aino.new_call(here.agreeing(1)), rival).first_won
    expect here.planned_years() == (if is_moved { [2038, 2028, 0] } else { outcome })
  })
}

test "two owners who agree at the same moment both count" {
  play(() => {
    here = three_neighbors()
    _ = here.eero.send(here.proposing(all_three))
    replies = at_once([here.aino.new_call(here.agreeing(1)), here.liisa.new_call(here.agreeing(1))])
    expect replies.all(reply => reply.status() == 200)
    expect here.planned_years() == [2038, 2028, 2038]
  })
}

test "a move outlasts a restart, and is saved whole even if the server crashes or its disk fails" {
  play(() => {
    here = three_neighbors()
    _ = here.eero.send(here.proposing(the_move))
    kill()
    start([])
    aino = here.aino.with_header("idempotency-key", "first")
    _ = simulate(() => aino.post_call(here.agreeing(1)))
    expect here.planned_years()
      == (if open_ids(here) == [1] { [2036, 0, 0] } else { [2038, 2028, 0] })
    aino.send(here.agreeing(1))
    expect here.planned_years() == [2038, 2028, 0]
  })
}
