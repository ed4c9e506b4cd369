// What the surveyor may record of a stand, and what they have to confirm.
import calls { Edit }
import server/scenarios
import /share/breaches { BrokenCuts }
import /share/survey { Survey }
import ./main { play }
import ./samples { five_years, two_neighbors }
import ./stands
import ./village { village }

with scenarios

test "each mistake in a survey is explained" {
  play(() => {
    here = village()
    (first, second) = (here.add_stand(here.aino_id, 2.0), here.add_stand(here.aino_id, 1.0))
    here.correct(first, it => it.number = "1a")
    expect here.correct(second, it => it.number = "1A ") fails e and e.field == "number"
    expect here.correct(second, it => it.owner_id = "nobody") fails e and e.field == "owner_id"
    expect here.correct(second, it => it.felled = 2028) fails e and e.field == "felled"
    expect here.correct(second, it => it.neighbors = [second]) fails e
      and e.message == "A stand can't be its own neighbor."
    expect here.correct(second, it => it.neighbors = [99]) fails e
      and e.message == "One of those neighbors has been removed."
    here.correct(second, it => it.felled = 2027)
  })
}

test "a stand keeps its year through a correction, but not when it changes hands" {
  play(() => {
    here = two_neighbors(five_years)
    here.aino.send(here.choosing(1, 2031))
    here.correct(1, it => it.area = 3.1)
    expect here.stand(1).planned == 2031
    here.correct(1, it => it.owner_id = here.eero_id)
    expect here.stand(1).planned is none
    expect here.aino.send(here.choosing(1, 2031)) fails e and e.kind is :forbidden
  })
}

test "the surveyor is told of each way in which a correction would break a planned cut" {
  play(() => {
    here = two_neighbors(five_years)
    here.aino.send(here.choosing(1, 2030))
    expect here.correct(1, it => it.felled = 2026) fails e
      and e.message
        == "This leaves stand 1 planned for a year before it has grown back. Confirm that it's right, and save again."
    expect here.correct(1, it => (it.felled, it.area) = (2026, 4.5)) fails e
      and e.message.starts_with(
        "This puts what's planned for stand 1 over the limit, and leaves stand 1 planned"
      )
    here.correct(1, it => it.felled = 2025)
  })
}

test "the surveyor is asked before a cut that's broken already is made worse" {
  play(() => {
    here = two_neighbors(five_years)
    here.aino.send(here.choosing(1, 2030))
    seen = here.survey(1)
    change = Edit.of(seen, Survey { ..seen, area: 4.1, felled: 2026 })
    _ = here.sanna.send(Server.stands.correct(here.id, 1, change, BrokenCuts {
      over: [1],
      too_soon: [1],
    }))

    further = "This puts what's planned for stand 1 further over the limit."
    expect here.correct(1, it => it.area = 410.0) fails e and e.message.starts_with(further)
    expect here.correct(2, it => it.felled = 2027) fails e and e.message.starts_with(further)
    expect here.correct(1, it => it.felled = 2027) fails e
      and e.message.starts_with("This leaves stand 1 planned for a year before it has grown back.")

    // These leave it broken, but no worse.
    here.correct(1, it => it.area = 4.05)
    here.correct(2, it => it.felled = 2025)
  })
}
