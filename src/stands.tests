import server/scenarios
import /share/plan { Spot }
import ./main { play }
import ./village { village }
import ./owners

with scenarios

test "a border is recorded once, and both stands have it" {
  play(() => {
    here = village()
    first = here.add_stand(here.aino_id, 2.0)
    second = here.add_stand(here.eero_id, 1.5, neighbors: [first, first])
    expect here.survey(first).neighbors == [second] and here.survey(second).neighbors == [first]
    here.correct(first, it => it.neighbors.clear())
    expect here.survey(second).neighbors.is_empty()
  })
}

test "a removed stand takes its borders with it, and its id is never used again" {
  play(() => {
    here = village()
    first = here.add_stand(here.aino_id, 2.0)
    second = here.add_stand(here.eero_id, 1.5, neighbors: [first])
    removing = Server.stands.remove(here.id, second, Seen.of(here.stand(second)))
    here.sanna.send(removing)
    expect here.forest().plan.borders.size == 0
    expect here.add_stand(here.eero_id, 1.5) != second
    expect here.sanna.send(removing) fails e and e.message == "That stand has been removed."
  })
}

test "an edit from an old screen doesn't erase a border that was added meanwhile" {
  play(() => {
    here = village()
    first = here.add_stand(here.aino_id, 2.0)
    seen = here.survey(first)
    _ = here.add_stand(here.eero_id, 1.5, neighbors: [first])
    late = Edit.of(seen, Survey { ..seen, area: 2.1 })
    expect here.sanna.send(Server.stands.correct(here.id, first, late)) fails e
      and e.code == "changed_elsewhere"
  })
}

test "an owner can't record, correct or remove a stand, even their own" {
  play(() => {
    here = village()
    own = here.add_stand(here.aino_id, 2.0)
    smaller = Survey {
      number: "9",
      owner_id: here.aino_id,
      area: 0.1,
      spot: Spot { east: 0, north: 0 },
    }

    expect here.aino.send(Server.stands.add(here.id, smaller)) fails e and e.kind is :forbidden
    expect here.aino.send(
      Server.stands.correct(here.id, own, Edit.of(here.survey(own), smaller))
    ) fails e and e.kind is :forbidden
    expect here.aino.send(Server.stands.remove(here.id, own, Seen.of(here.stand(own)))) fails e
      and e.kind is :forbidden
  })
}

test "an owner can't be removed while they have stands" {
  play(() => {
    here = village()
    _ = here.add_stand(here.aino_id, 2.0)
    expect here.sanna.send(Server.owners.remove(here.id, here.aino_id)) fails e
      and e.message == "Aino still has stands here. Give those to another owner first."
  })
}
