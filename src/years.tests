import server/scenarios { anonymous, day, kill, start }
import ./account { joined, signed_in }
import ./main { play, race }
import ./samples { five_years, two_neighbors }
import ./village { village }

with scenarios

test "the later of two choices that break the limit is refused, with the reason and a way out" {
  play(() => {
    here = two_neighbors(five_years)
    here.aino.send(here.choosing(1, 2031))
    expect here.eero.send(here.choosing(2, 2029)) fails e
      and e.message
        == "In 2031, stand 2 would join stand 1 (Aino) in one clearing of 5.0 ha. The limit is 4.0 ha. The nearest year that fits is 2036."
    expect here.stand(1).planned == 2031 and here.stand(2).planned is none
    here.eero.send(here.choosing(2, 2036))
  })
}

test "of two owners who save at the same moment, exactly one succeeds" {
  play(() => {
    here = two_neighbors(five_years)
    outcome =
      race(here.aino.new_call(here.choosing(1, 2030)), here.eero.new_call(here.choosing(2, 2032)))
    expect outcome.refusal.contains("in one clearing of 5.0 ha")
    expect here.planned_years() == (if outcome.first_won { [2030, 0] } else { [0, 2032] })
  })
}

test "only a stand's owner can choose or withdraw its year" {
  play(() => {
    here = two_neighbors(five_years)
    here.aino.send(here.choosing(1, 2031))
    stranger = joined("Mallory")
    for call in [here.choosing(1, 2040), here.withdrawing(1)] {
      for other in [copy here.eero, copy here.sanna, signed_in("admin")] {
        expect other.send(call) fails e and e.message == "Only a stand's owner can choose its year."
      }

      expect stranger.send(call) fails e and e.kind is :not_found
      expect anonymous().send(call) fails e and e.kind is :signed_out
    }

    here.aino.send(here.withdrawing(1))
    here.eero.send(here.choosing(2, 2031))
  })
}

test "no year can be chosen without terms, or for a stand that's over the limit by itself" {
  play(() => {
    here = village()
    _ = here.add_stand(here.aino_id, 4.5)
    expect here.aino.send(here.choosing(1, 2030)) fails e
      and e.message.contains("agree on the limit")
    here.agree_on(five_years)
    expect here.aino.send(here.choosing(1, 2030)) fails e
      and e.message.starts_with("Stand 1 is 4.5 ha by itself, and the limit is 4.0 ha.")
  })
}

test "a choice from an old screen doesn't overwrite a newer one" {
  play(() => {
    here = two_neighbors(five_years)
    (late_choice, late_withdrawal) = (here.choosing(1, 2030), here.withdrawing(1))
    here.aino.send(here.choosing(1, 2033))
    expect here.aino.send(late_choice) fails e and e.code == "changed_elsewhere"
    expect here.aino.send(late_withdrawal) fails e and e.code == "changed_elsewhere"
  })
}

test "once its year has passed, a cut can't be taken back, and still counts" {
  play(() => {
    var here = two_neighbors(five_years)
    here.aino.send(here.choosing(1, 2027))
    here.skip(365 * day)

    expect here.stand(1).felled == 2027 and here.stand(1).planned is none
    expect here.aino.send(here.withdrawing(1)) fails e and e.message.contains("no year to withdraw")
    expect here.eero.send(here.choosing(2, 2027)) fails e
      and e.message == "That year has passed. The nearest year that fits is 2032."
    expect here.aino.send(here.choosing(1, 2031)) fails e
      and e.message.starts_with("Stand 1 is still growing back until the end of 2031.")

    // Planning its next cut doesn't forget this one.
    here.aino.send(here.choosing(1, 2070))
    expect here.eero.send(here.choosing(2, 2031)) fails e and e.message.contains("stand 1 (Aino)")
  })
}

test "a choice is saved once and lasts, even if the server crashes or its disk fails" {
  play(() => {
    here = two_neighbors(five_years)
    (aino, choice) = (here.aino.with_header("idempotency-key", "first"), here.choosing(1, 2030))
    _ = simulate(() => aino.post_call(choice))
    aino.send(choice)
    kill()
    start([])
    expect here.stand(1).planned == 2030
    expect here.eero.send(here.choosing(2, 2030)) fails e and e.code == "year_refused"
  })
}
