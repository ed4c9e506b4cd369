import server/scenarios
import /share/plan { Spot }
import ./main { play }
import ./village { village }
import ./owners

with scenarios

test "a border is recorded once, and both stands have it" {
  play(() => {
    here = village()
    first = here.add_stand(here.aino_id, 2.0)
    second = here.add_stand(here.eero_id, 1.5, neighbors: [first, first])
    expect here.survey(first).neighbors == [second] and here.survey(second).neighbors == [first]
    here.correct(first, it => it.neighbors.clear())
    expect here.survey(second).neighbors.is_empty()
  })
}

test "a removed stand takes its borders with it, and its id is never used again" {
  play(() => {
    here = village()
    first = here.add_stand(here.aino_id, 2.0)
    second = here.add_stand(here.eero_id, 1.5, neighbors: [first])
    removing = Server.stands.remove(here.id, second, Seen.of(here.stand(second)))
    here.sanna.send(removing)
    expect here.forest().plan.borders.size == 0
    expect here.add_stand(here.eero_id, 1.5) != second
    expect here.sanna.send(removing) fails e and e.message == "That stand has been removed."
  })
}

test "each mistake in a survey is explained" {
  play(() => {
    here = village()
    (first, second) = (here.add_stand(here.aino_id, 2.0), here.add_stand(here.aino_id, 1.0))
    here.correct(first, it => it.number = "1a")
    expect here.correct(second, it => it.number = "1A ") fails e and e.field == "number"
    expect here.correct(second, it => it.owner_id = "nobody") fails e and e.field == "owner_id"
    expect here.correct(second, it => it.felled = 2028) fails e and e.field == "felled"
    expect here.correct(second, it => it.neighbors = [second]) fails e
      and e.message == "A stand can't be its own neighbor."
    expect here.correct(second, it => it.neighbors = [99]) fails e
      and e.message == "One of those neighbors has been removed."
    here.correct(second, it => it.felled = 2027)
  })
}

test "an edit from an old screen doesn't erase a border that was added meanwhile" {
  play(() => {
    here = village()
    first = here.add_stand(here.aino_id, 2.0)
    seen = here.survey(first)
    _ = here.add_stand(here.eero_id, 1.5, neighbors: [first])
    late = Edit.of(seen, Survey { ..seen, area: 2.1 })
    expect here.sanna.send(Server.stands.correct(here.id, first, late)) fails e
      and e.code == "changed_elsewhere"
  })
}

test "an owner can't record, correct or remove a stand, even their own" {
  play(() => {
    here = village()
    own = here.add_stand(here.aino_id, 2.0)
    smaller = Survey {
      number: "9",
      owner_id: here.aino_id,
      area: 0.1,
      spot: Spot { east: 0, north: 0 },
    }

    expect here.aino.send(Server.stands.add(here.id, smaller)) fails e and e.kind is :forbidden
    expect here.aino.send(
      Server.stands.correct(here.id, own, Edit.of(here.survey(own), smaller))
    ) fails e and e.kind is :forbidden
    expect here.aino.send(Server.stands.remove(here.id, own, Seen.of(here.stand(own)))) fails e
      and e.kind is :forbidden
  })
}

test "an owner can't be removed while they have stands" {
  play(() => {
    here = village()
    _ = here.add_stand(here.aino_id, 2.0)
    expect here.sanna.send(Server.owners.remove(here.id, here.aino_id)) fails e
      and e.message == "Aino still has stands here. Give those to another owner first."
  })
}
