import calls { Seen }
import time
import server/scenarios { TestClient, move_clock }
import /share/plan { Terms }
import ./account { joined, signed_in }
import ./agreement
import ./main { play }
import ./stands
import ./this_year { logbook_of }
import ./village { Village, new_owner, village }

with scenarios

const ten_years = Terms { largest_clearing: 4.0, regrowth_years: 10 }

// Eero's stand 2, of 2 ha, lies between Aino's stand 1 and Liisa's stand 3, of 3 ha each. Stand 1
// is planned for 2036. The limit is 4 ha, for 10 years. The client is Liisa's.
pub fn three_neighbors() -> (Village, TestClient) {
  here = village()
  liisa = new_owner(here.sanna, here.id, "Liisa")
  _ = here.add_stand(here.aino_id, 3.0)
  _ = here.add_stand(here.eero_id, 2.0, neighbors: [1])
  _ = here.add_stand(here.forest().owners[2].id, 3.0, neighbors: [2])
  here.agree_on(ten_years)
  liisa.send(Server.agreement.agree(here.id, Seen.of(ten_years)))
  here.aino.send(here.choosing(1, 2036))
  (here, liisa)
}

pub const the_move: List<(Int, Int)> = [(2, 2028), (1, 2038)]
const its_years = "stand 1 from 2036 to 2038 and stand 2 to 2028"

// Each stand's planned year, or 0 if it has none.
pub fn planned_years(here: Village) -> List<Int> {
  here.forest().plan.stands.map((_, stand) => Int(stand.planned else 0))
}

fn open_ids(here: Village) -> List<Int> { here.forest().moves.keys().sorted() }

test "a move that fits is proposed to everyone, and changes nothing in the plan" {
  play(() => {
    (here, liisa) = three_neighbors()
    plan = here.forest().plan
    expect here.eero.send(here.proposing([(2, 2028), (1, 2037)])) fails e
      and e.message
        == "2028 doesn't fit stand 2. In 2037, stand 2 would join stand 1 (Aino) in one clearing of 5.0 ha. The limit is 4.0 ha."
    for other in [copy liisa, copy here.sanna, signed_in("admin")] {
      expect other.send(here.proposing(the_move)) fails e and e.kind is :forbidden
    }

    expect here.eero.send(here.proposing(the_move)) == 1
    expect here.forest().plan == plan
    expect liisa.send(Server.forests.one(here.id)).moves[1].agreed_ids == [here.eero_id]
    expect logbook_of(here)[0] == "Eero proposed joint move 1: {its_years}"
  })
}

test "a move has 2 to 10 stands, each as its proposer saw it, and each with another year" {
  play(() => {
    (here, _) = three_neighbors()
    for _ in 0..8 { _ = here.add_stand(here.aino_id, 1.0) }
    all = List.filled_by(11, i => (i + 1, 2040 + 10 * (i % 2)))
    for years in [all[1..2], all[..11]] {
      expect here.eero.send(here.proposing(years)) fails e
        and e.message == "A joint move has 2 to 10 stands."
    }

    expect here.eero.send(here.proposing([(2, 2050), (1, 2036)])) fails e
      and e.message == "Stand 1 is already planned for 2036."
    _ = here.eero.send(here.proposing(all[..10]))

    (moved, removed) = (here.proposing(the_move), here.proposing([(2, 2050), (11, 2050)]))
    here.aino.send(here.choosing(1, 2037))
    here.sanna.send(Server.stands.remove(here.id, 11, Seen.of(here.stand(11))))
    for late in [moved, removed] {
      expect here.eero.send(late) fails e and e.message.contains("has changed since you saw it")
    }
  })
}

test "no move can be proposed until there are terms" {
  play(() => {
    here = village()
    for owner_id in [copy here.aino_id, copy here.eero_id] { _ = here.add_stand(owner_id, 1.0) }
    expect here.eero.send(here.proposing(the_move)) fails e
      and e.message.contains("agree on the limit")
  })
}

test "an owner swaps the years of two of his own stands at once" {
  play(() => {
    (here, _) = three_neighbors()
    here.eero.send(here.choosing(2, 2046))
    here.correct(1, it => it.owner_id = here.eero_id)
    here.eero.send(here.choosing(1, 2036))
    for call in [here.choosing(1, 2046), here.choosing(2, 2036)] {
      expect here.eero.send(call) fails e and e.code == "year_refused"
    }

    _ = here.eero.send(here.proposing([(1, 2046), (2, 2036)]))
    expect planned_years(here) == [2046, 2036, 0] and open_ids(here).is_empty()
    expect logbook_of(here)[0]
      == "Eero proposed joint move 1: stand 1 from 2036 to 2046 and stand 2 from 2046 to 2036. These years are now saved"
  })
}

test "only the owners of its stands can decline or withdraw a move" {
  play(() => {
    (here, liisa) = three_neighbors()
    for _ in 0..2 { _ = here.eero.send(here.proposing(the_move)) }
    for other in [copy liisa, copy here.sanna, signed_in("admin")] {
      expect other.send(here.declining(1)) fails e and e.kind is :forbidden
    }

    expect joined("Mallory").send(here.declining(1)) fails e and e.kind is :not_found
    here.aino.send(here.declining(1))
    here.eero.send(here.declining(2))
    expect open_ids(here).is_empty() and planned_years(here) == [2036, 0, 0]
    expect logbook_of(here)[..2]
      == ["Eero withdrew joint move 2: {its_years}", "Aino declined joint move 1: {its_years}"]
    expect here.eero.send(here.proposing(the_move)) == 3
  })
}

test "an owner can have five proposals open, whatever others have, and still move his own stands" {
  play(() => {
    (here, _) = three_neighbors()
    for _ in 0..2 { _ = here.add_stand(here.eero_id, 1.0) }
    _ = here.aino.send(here.proposing(the_move))
    for _ in 0..5 { _ = here.eero.send(here.proposing(the_move)) }
    expect here.eero.send(here.proposing(the_move)) fails e
      and e.message.starts_with("You already have 5 joint moves open")
    _ = here.aino.send(here.proposing(the_move))
    _ = here.eero.send(here.proposing([(4, 2030), (5, 2030)]))
    here.aino.send(here.declining(2))
    expect here.eero.send(here.proposing(the_move)) == 9
  })
}

type Upset = moved | withdrawn | given_a_year | sold | removed | felled | moved_jointly

test "a move lapses when one of its stands changes, and the logbook says so" {
  play(() => {
    (here, _) = three_neighbors()
    _ = here.add_stand(here.aino_id, 1.0)
    _ = here.eero.send(here.proposing(the_move))
    _ = here.aino.send(here.proposing([(4, 2050), (3, 2050)]))
    match each(Upset.all) {
      :moved => here.aino.send(here.choosing(1, 2035))
      :withdrawn => here.aino.send(here.withdrawing(1))
      :given_a_year => here.eero.send(here.choosing(2, 2060))
      :sold => here.correct(1, it => it.owner_id = here.forest().owners[2].id)
      :removed => here.sanna.send(Server.stands.remove(here.id, 1, Seen.of(here.stand(1))))
      :felled => here.correct(2, it => it.felled = 2000)
      :moved_jointly =>
        _ = here.aino.send(here.proposing([(1, 2035), (here.add_stand(here.aino_id, 1.0), 2030)]))
    }

    expect open_ids(here) == [2]
    expect logbook_of(here)[0].ends_with(". This made Eero's joint move 1 lapse")
  })
}

test "a move stays open through changes that leave its stands' owners and years alone" {
  play(() => {
    (here, _) = three_neighbors()
    _ = here.eero.send(here.proposing(the_move))
    here.correct(1, it => it.trees = :birch)
    here.correct(1, it => (it.number, it.area) = ("1a", 3.5))
    here.aino.send(here.choosing(1, 2036))
    expect open_ids(here) == [1] and not logbook_of(here).any(it => it.contains("lapse"))
  })
}

// Everyone has to sign in again by then.
pub fn go_to_new_years_eve(edit here: Village) {
  move_clock((time.parse("2027-12-31T21:59:00Z") else never) - Clock.now())
  (here.sanna, here.aino, here.eero) = (signed_in("Sanna"), signed_in("Aino"), signed_in("Eero"))
}

test "a move lapses at New Year if a new year of its has passed, or an old one has begun" {
  play(() => {
    var here = three_neighbors().0
    (old_year, still_open) = each((2036, List<Int>() + [1]), (2029, [1]), (2028, []), (2027, []))
    here.aino.send(here.choosing(1, Year(old_year)))
    _ = here.eero.send(here.proposing(the_move))
    _ = here.eero.send(here.proposing([(2, 2027), (1, 2037)]))
    go_to_new_years_eve(edit here)
    expect open_ids(here) == [1, 2]
    move_clock(1m)
    expect open_ids(here) == still_open

    // No later save is blamed for it.
    here.correct(3, it => it.trees = :birch)
    expect open_ids(here) == still_open and not logbook_of(here)[0].contains("lapse")
  })
}

test "a cut that's recorded as made isn't an old year, so its passing leaves a move open" {
  play(() => {
    var here = three_neighbors().0
    here.aino.send(here.choosing(1, 2027))
    here.aino.send(here.marking(1))
    _ = here.eero.send(here.proposing([(2, 2040), (1, 2070)]))
    go_to_new_years_eve(edit here)
    move_clock(1m)
    expect open_ids(here) == [1]
  })
}

test "a proposer confirms that her own cuts for this year haven't been made" {
  play(() => {
    (here, _) = three_neighbors()
    here.aino.send(here.choosing(1, 2027))
    expect here.aino.send(here.proposing(the_move, each(none, some(Year(2026))))) fails e
      and e.code == "cut_may_be_made"
    _ = here.aino.send(here.proposing(the_move, unmade_cut: 2027))
    expect logbook_of(here)[0]
      .ends_with("They confirmed that the cut planned for 2027 hadn't been made")

    // Eero can't speak for her cut.
    _ = here.eero.send(here.proposing(the_move, unmade_cut: 2027))
    expect not logbook_of(here)[0].contains("confirmed")
    here.aino.send(here.marking(1))
    expect logbook_of(here)[0]
      == "Aino marked the cut of stand 1 in 2027 as made. This made Aino's joint move 1 and Eero's joint move 2 lapse"
  })
}
