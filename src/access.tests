import calls { Edit, Seen }
import server/access_test { Customer }
import server/scenarios { anonymous }
import server/two_worlds
import /share/joint { Shift }
import /share/plan { Stand, Terms }
import /share/splitting { NewPart, Side, Whole }
import /share/survey { Survey }
import ./account { email_of, joined, signed_in }
import ./agreement
import ./forests
import ./logbook
import ./main { play }
import ./moves
import ./owners
import ./people { invited }
import ./samples { five_years, two_neighbors }
import ./stands
import ./village { Village, new_owner, village_of }
import ./years

// This fails if someone can see or change another forest, or use what's only for surveyors. It
// finds each export by itself.
test "each route keeps forests apart" with scenarios {
  set_time_limit(5m)
  access_test.run(play, set_up_forest, [
    :shared("/_calls/account/join"),
    :shared("/_calls/reset/*"),
  ])
}

// These two play a scene twice, changing only a secret, and fail if any route then sends an
// outsider something different.
test "only surveyors and admins can tell the address of someone who is in no forest"
    with scenarios {
  set_time_limit(5m)
  two_worlds.run(play, worlds => {
    (admin, (bo, _)) = (signed_in("admin"), invited("bo"))
    _ = worlds.secretly_either(
      owner: admin,
      outsiders: [bo, anonymous()],
      () => admin.post_call(Server.people.invite("Ann", "ann@example.com", :owner)),
      () => admin.post_call(Server.people.invite("Ann", "amy@example.com", :owner)),
    )
  })
}

test "an owner can't tell the address of someone who has only had a part in another forest"
    with scenarios {
  set_time_limit(5m)
  two_worlds.run(play, worlds => {
    (here, (outi, _)) = (two_neighbors(five_years), invited("Outi", :surveyor))
    pekka = new_owner(outi, outi.send(Server.forests.start("Koivuniemi")), "Pekka")
    _ = worlds.secretly_either(
      owner: here.aino,
      outsiders: [copy pekka],
      () => here.sanna.post_call(Server.owners.add(here.id, "Ann", "ann@example.com")),
      () => here.sanna.post_call(Server.owners.add(here.id, "Ann", "amy@example.com")),
    )
  })
}

test "nobody outside a forest can tell what's planned there, not even another surveyor"
    with scenarios {
  set_time_limit(5m)
  two_worlds.run(play, worlds => {
    (here, (rival, _), stranger) =
      (two_neighbors(five_years), invited("Risto", :surveyor), joined("Mallory"))
    _ = worlds.secretly_either(
      owner: here.aino,
      outsiders: [copy stranger, copy rival, anonymous()],
      () => here.aino.post_call(here.choosing(1, 2030)),
      () => here.aino.post_call(here.choosing(1, 2040)),
    )

    correcting = Server.stands.correct(here.id, 1, Edit.of(here.survey(1), here.survey(2)))

    // Inside the forest, this would be refused if stand 1 were planned for 2030, and not otherwise.
    open = Survey { ..here.survey(2), number: "3", felled: 2027, neighbors: [1] }

    // These would tell someone inside whether the guess is right.
    seen = Seen.of(Stand { ..here.stand(1), planned: 2030 })
    guesses = [
      Server.years.choose(here.id, 1, seen, 2050),
      Server.years.withdraw(here.id, 1, seen),
      Server.years.mark_made(here.id, 1, seen),
    ]

    whole = Seen.of(Whole { stand: seen.value, neighbors: [2] })
    part = NewPart { number: "1b", area: 1.0, spot: seen.value.spot }
    splitting = Server.stands.split(here.id, 1, whole, Map.of([2], id => (id, Side.both)), part)

    shifts = Map.of_pairs([(1, Shift.of(seen.value, 2050)), (2, Shift.of(here.stand(2), 2060))])
    proposing =
      Server.moves.propose(here.id, shifts, Map.of([1, 2], id => (id, here.stand(id).area)))
    _ = here.eero.send(here.proposing([(1, 2050), (2, 2060)]))

    for (outsider, status) in [(rival, 404), (stranger, 403)] {
      expect outsider.post_call(proposing).status() == 404
      for call in [here.agreeing(1), here.declining(1)] {
        expect outsider.post_call(call).status() == 404
      }

      expect outsider.post_call(correcting).status() == status
      expect outsider.post_call(splitting).status() == status
      expect outsider.post_call(Server.stands.add(here.id, open)).status() == status
      for call in guesses { expect outsider.post_call(call).status() == 404 }
    }
  })
}

test "an owner who has sold up and left can do nothing more" with scenarios {
  play(() => {
    here = two_neighbors(five_years)
    moving = here.proposing([(1, 2030), (2, 2040)])
    _ = here.aino.send(moving)
    here.correct(2, it => it.owner_id = here.aino_id)
    here.sanna.send(Server.owners.remove(here.id, here.eero_id))
    expect here.eero.send(moving) fails e and e.kind is :not_found
    for call in [here.agreeing(1), here.declining(1)] {
      expect here.eero.send(call) fails e and e.message.contains("no such forest")
    }

    part = NewPart { number: "2b", area: 1.0, spot: here.stand(2).spot }
    splitting = here.splitting(2, part, Map.of([1], id => (id, Side.both)))
    expect here.eero.send(splitting) fails e and e.kind is :forbidden

    proposing = Server.agreement.propose(here.id, Terms { ..five_years, regrowth_years: 1 })
    for call in [proposing, here.choosing(2, 2030), here.withdrawing(2), here.marking(2)] {
      expect here.eero.send(call) fails e and e.kind is :not_found
    }
  })
}

// List what a lower role may use after `except`, so that a route that's added later is refused too.
const only_for_admins = """
  /_calls/people/* except /_calls/people/list /_calls/people/invite /_calls/people/withdraw
  """

const only_for_surveyors: List<Text> = [
  "/_calls/people/*",
  "/_calls/owners/*",
  "/_calls/stands/*",
  "/_calls/forests/start",
  "/_calls/forests/rename",
  "/_calls/forests/hand_over",
  "/_calls/forests/delete",
]

// This is called for each of two forests, on one server. If the test can't make an export work, it
// prints a line to add here.
fn set_up_forest(name: Str) -> Customer {
  (signed_out, admin) = (joined("old-{name}"), signed_in("admin"))
  expect signed_out.post("/_calls/sign_out", "").status() == 204
  ((surveyor, _), (leaver, leaver_id)) =
    (invited("clerk-{name}", :surveyor), invited("left-{name}"))
  here = forest_with_plans(name, surveyor)
  _ = surveyor.send(Server.owners.add(here.id, "left-{name}", email_of("left-{name}")))
  Customer {
    people: [here.aino, here.eero],
    staff: [copy admin, copy surveyor],
    staff_only: only_for_surveyors,
    refused: [(signed_out, "/_calls/account/my_name"), (surveyor, only_for_admins)],
    leavers: [(leaver, admin.new_call(Server.owners.remove(here.id, leaver_id)))],
  }
}

fn forest_with_plans(name: Str, surveyor: scenarios.TestClient) -> Village {
  here = village_of(surveyor, "{name} forest", [name, "second-{name}", "third-{name}"])
  here.agree_on(five_years)
  for _ in 0..3 { _ = here.add_stand(here.aino_id, 1.0) }
  here.aino.send(here.choosing(1, 2030))
  here.aino.send(here.choosing(2, 2030))
  here.aino.send(here.withdrawing(2))
  here.aino.send(here.choosing(3, 2027))
  here.aino.send(here.withdrawing(3, unmade_cut: 2027))
  here.aino.send(here.choosing(3, 2027, unmade_cut: 2027))
  here.aino.send(here.marking(3))
  moved = [here.add_stand(here.aino_id, 1.0), here.add_stand(here.eero_id, 1.0)]
  saved = here.aino.send(here.proposing(moved.map(it => (it, 2040))))
  here.eero.send(here.agreeing(saved))
  declined = here.aino.send(here.proposing(moved.map(it => (it, 2041))))
  here.eero.send(here.declining(declined))
  _ = here.eero.send(here.proposing(moved.map(it => (it, 2042))))
  part = NewPart { number: "2b", area: 0.5, spot: here.stand(2).spot }
  _ = surveyor.send(here.splitting(2, part, Map()))
  here.aino.send(Server.agreement.propose(here.id, Terms { ..five_years, regrowth_years: 6 }))
  here.aino.send(Server.logbook.add_note(here.id, "A note from {name}"))
  here
}
