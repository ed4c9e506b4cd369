// The surveyor splits a stand in two.
import calls { Edit, ExportCall }
import server/scenarios { kill, start }
import /share/breaches { BrokenCuts }
import /share/clearings
import /share/plan { Hectares, Spot, Stand, Year }
import /share/splitting { NewPart, Side, Sides }
import /share/survey { Survey }
import ./account { signed_in }
import ./main { play, race }
import ./people { invited }
import ./samples { large_stand, planned_stand }
import ./stands
import ./village { Village }

with scenarios

// It gets the id 4.
const part_2b = NewPart { number: "2b", area: 2.5, spot: Spot { east: 200, north: 10 } }

// Stand 1 touches only stand 2, and stand 3 only the new part.
fn one_each() -> Sides { Map.of_pairs([(1, Side.rest), (3, Side.part)]) }

fn the_split(here: Village) -> ExportCall<Int> { here.splitting(2, part_2b, one_each()) }

fn selling_to_liisa(here: Village, unmade_cut: Year? = none) -> ExportCall<Int> {
  part = NewPart { ..part_2b, owner_id: here.liisa_id }
  here.splitting(2, part, one_each(), unmade_cut)
}

fn areas_open(here: Village, year: Int) -> List<Hectares> {
  clearings.in_year(here.forest().plan, year, 10).map(it => it.area)
}

test "a stand that's too large to plan is split, and its parts are planned one at a time" {
  play(() => {
    here = large_stand()
    expect here.eero.send(here.choosing(2, 2030)) fails e
      and e.message.contains("Ask the surveyor to split it.")

    (whole, entries) = (here.stand(2), here.logbook())
    expect here.sanna.send(the_split(here)) == 4
    expect here.stand(2) == Stand { ..whole, area: 3.5 } and here.survey(2).neighbors == [1, 4]
    expect here.stand(4) == Stand { ..whole, number: "2b", area: 2.5, spot: part_2b.spot }
    expect here.survey(4).neighbors == [2, 3] and here.forest().plan.area_of([1, 2, 3, 4]) == 10.0
    expect here.logbook()[1..] == entries
    expect here.logbook()[0]
      == "Sanna split stand 2 in two. Stand 2, of 3.5 ha, is Eero's and touches stands 1 and 2b. Stand 2b, of 2.5 ha, is Eero's and touches stands 2 and 3"

    here.eero.send(here.choosing(2, 2030))
    expect here.eero.send(here.choosing(4, 2030)) fails e
      and e.message.ends_with("of 6.0 ha. The limit is 4.0 ha. The nearest year that fits is 2040.")
  })
}

test "both parts of a felled stand are still growing back" {
  play(() => {
    here = large_stand()
    here.correct(2, it => it.felled = 2022)
    _ = here.sanna.send(here.splitting(2, part_2b, Map.of([1, 3], id => (id, Side.both))))
    expect here.survey(2).neighbors == [1, 3, 4] and here.survey(4).neighbors == [1, 2, 3]
    expect areas_open(here, 2031) == [6.0] and areas_open(here, 2032).is_empty()
    expect here.eero.send(here.choosing(4, 2031)) fails e
      and e.message
        == "Stand 2b is still growing back until the end of 2031. The nearest year that fits is 2032."
  })
}

test "both parts keep the planned year, and can then be moved apart" {
  play(() => {
    here = planned_stand(2030)
    _ = here.sanna.send(the_split(here))
    for id in [2, 4] {
      expect here.stand(id).owner_id == here.eero_id and here.stand(id).planned == 2030
    }

    for year in 2029..=2040 {
      expect areas_open(here, year) == (if 2030 <= year <= 2039 { [4.0] } else { [] })
    }

    expect here.aino.send(here.choosing(1, 2030)) fails e and e.message.contains("of 6.0 ha")
    here.eero.send(here.choosing(4, 2040))
    here.aino.send(here.choosing(1, 2030))
  })
}

test "a part that's sold is its new owner's to plan" {
  play(() => {
    here = large_stand()
    _ = here.sanna.send(selling_to_liisa(here))
    expect here.stand(2).owner_id == here.eero_id
    expect here.logbook()[0].ends_with("of 2.5 ha, is Liisa's and touches stands 2 and 3")
    expect here.eero.send(here.choosing(4, 2030)) fails e and e.kind is :forbidden
    here.liisa.send(here.choosing(4, 2030))
  })
}

test "a buyer isn't held to the seller's year" {
  play(() => {
    here = planned_stand(2030)
    _ = here.sanna.send(selling_to_liisa(here, unmade_cut: 2027))
    expect here.stand(2).planned == 2030 and here.stand(4).planned is none
    expect here.logbook()[0].ends_with("That part is no longer planned for 2030")
  })
}

test "a part of this year's cut is only sold with a word on whether it was made" {
  play(() => {
    here = planned_stand(2027)
    for unmade_cut in [none, some(Year(2026))] {
      expect here.sanna.send(selling_to_liisa(here, unmade_cut)) fails e
        and e.code == "cut_may_be_made"
    }

    is_made = each(true, false)
    if is_made { here.eero.send(here.marking(2)) }
    _ = here.sanna.send(selling_to_liisa(here, if is_made { none } else { 2027 }))
    expect here.stand(4).planned is none
      and areas_open(here, 2036) == [if is_made { 4.0 } else { 1.5 }]
    expect here.logbook()[0].ends_with("hadn't been made") == not is_made
  })
}

test "a cut for this year, or one that's over the limit or too soon, stays on both parts unasked" {
  play(() => {
    here = planned_stand(2027)
    seen = here.survey(2)
    change = Edit.of(seen, Survey { ..seen, area: 6.0, felled: 2020 })
    _ = here.sanna.send(Server.stands.correct(here.id, 2, change, BrokenCuts {
      over: [2],
      too_soon: [2],
    }))

    _ = here.sanna.send(the_split(here))
    expect here.stand(2).planned == 2027 and here.stand(4).planned == 2027
    expect areas_open(here, 2036) == [6.0]
  })
}

test "each mistake in a split is explained, and changes nothing" {
  play(() => {
    here = large_stand()
    (plan, entries) = (here.forest().plan, here.logbook())
    too_large = "Stand 2 is 6.0 ha, and has to keep at least 0.01 ha."
    for (part, message) in [
      (NewPart { ..part_2b, area: 6.0 }, too_large),
      (NewPart { ..part_2b, area: 1_000 }, too_large),
      (NewPart { ..part_2b, number: "3" }, "Another stand has that number."),
      (NewPart { ..part_2b, number: "2 " }, "Another stand has that number."),
      (NewPart { ..part_2b, owner_id: "nobody" }, "Choose one of this forest's owners."),
    ] {
      expect here.sanna.send(here.splitting(2, part, one_each())) fails e and e.message == message
    }

    expect here.sanna.send(here.splitting(2, part_2b, Map.of_pairs([(1, Side.both)]))) fails e
      and e.message == "Stand 3 has to touch one of the parts, or both."
    for other in [1, 3, 4] {
      sides = Map.of([2, other], id => (id, Side.part))
      expect here.sanna.send(here.splitting(1, NewPart { ..part_2b, area: 1.0 }, sides)) fails e
        and e.message == "A split can't add a neighbor."
    }

    // No NewPart has an area of 0, so this edits the request's text.
    call = here.sanna.new_call(the_split(here))
    reply = here.sanna.post(call.path, call.body.replace("2.5", "0.0"))
    expect reply.status() == 400 and reply.body.contains("Enter an area from 0.01")

    (risto, _) = invited("Risto", :surveyor)
    expect here.eero.send(the_split(here)) fails e and e.kind is :forbidden
    expect risto.send(the_split(here)) fails e and e.kind is :not_found
    expect here.forest().plan == plan and here.logbook() == entries

    _ = signed_in("admin").send(here.splitting(2, NewPart { ..part_2b, area: 5.99 }, one_each()))
    expect here.stand(2).area == 0.01
  })
}

type Meanwhile = area | trees | year | new_neighbor | lost_neighbor

test "a split is refused if the stand's record, year or neighbors have changed since it was seen" {
  play(() => {
    here = planned_stand(2030)
    late = the_split(here)
    match each(Meanwhile.all) {
      :area => here.correct(2, it => it.area = 3.0)
      :trees => here.correct(2, it => it.trees = :birch)
      :year => here.eero.send(here.choosing(2, 2031))
      :new_neighbor => _ = here.add_stand(here.aino_id, 1.0, neighbors: [2])
      :lost_neighbor => here.correct(3, it => it.neighbors.clear())
    }

    expect here.sanna.send(late) fails e and e.code == "changed_elsewhere"
    sides = Map.of(here.survey(2).neighbors, id => (id, Side.both))
    _ = here.sanna.send(here.splitting(2, part_2b, sides))
  })
}

test "a split makes each joint move of that stand lapse, and no other" {
  play(() => {
    here = large_stand()
    here.correct(2, it => it.area = 4.0)
    _ = here.eero.send(here.proposing([(2, 2030), (1, 2040)]))
    _ = here.aino.send(here.proposing([(1, 2045), (3, 2045)]))
    _ = here.sanna.send(the_split(here))
    expect here.forest().moves.keys() == [2]
    expect here.logbook()[0].ends_with("stands 2 and 3. This made Eero's joint move 1 lapse")
    expect here.aino.send(here.agreeing(1)) fails e and e.kind is :not_found

    // A later move can have both parts, and outlasts other changes.
    _ = here.eero.send(here.proposing([(2, 2030), (4, 2030), (1, 2040)]))
    here.correct(2, it => it.trees = :mixed)
    expect here.forest().moves.keys() == [2, 3]
  })
}

type Rival = other_split | choice | last_agreement

test "of a split and another change to that stand at the same moment, exactly one succeeds" {
  play(() => {
    (here, admin) = (planned_stand(2030), signed_in("admin"))
    _ = here.eero.send(here.proposing([(2, 2040), (1, 2050)]))
    (rival, outcome) = match each(Rival.all) {
      :other_split => (admin.new_call(selling_to_liisa(here)), Text("0 2030 0 0"))
      :choice => (here.eero.new_call(here.choosing(2, 2035)), Text("0 2035 0"))
      :last_agreement => (here.aino.new_call(here.agreeing(1)), Text("2050 2040 0"))
    }

    is_split = race(here.sanna.new_call(the_split(here)), rival).first_won
    expect here.planned_years().map(year => "{year}").join(" ")
      == (if is_split { "0 2030 0 2030" } else { outcome })
  })
}

test "a split is saved whole or not at all, even if the server crashes or its disk fails" {
  play(() => {
    here = planned_stand(2030)
    _ = here.eero.send(here.proposing([(2, 2040), (1, 2050)]))
    (was, entries, splitting) = (here.forest(), here.logbook(), the_split(here))
    sanna = here.sanna.with_header("idempotency-key", "first")
    _ = simulate(() => sanna.post_call(splitting))
    (found, logged) = (here.forest(), here.logbook())

    expect sanna.send(splitting) == 4
    kill()
    start([])
    expect here.planned_years() == [0, 2030, 0, 2030] and here.logbook()[1..] == entries
    expect (found, logged) == (was, entries) or (found, logged) == (here.forest(), here.logbook())
  })
}
