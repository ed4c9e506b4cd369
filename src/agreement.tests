import test_tabs { css }
import server/scenarios { becomes_true }
import ./account { joined }
import ./main { play, race }
import ./owners
import ./people { id_of }
import ./samples { five_years, ten_years, two_neighbors }
import ./village { new_owner, village }

with scenarios

const looser = Terms { largest_clearing: 9.0, regrowth_years: 5 }

test "terms come into force when the last owner agrees, and not before" {
  play(() => {
    here = village()
    agreeing = Server.agreement.agree(here.id, Seen.of(five_years))
    here.aino.send(Server.agreement.propose(here.id, five_years))

    // Agreeing twice doesn't count for two.
    for _ in 0..2 { here.eero.send(agreeing) }
    expect here.forest().terms is none
    here.liisa.send(agreeing)
    expect here.forest().terms == five_years and here.forest().proposal is none
  })
}

test "the surveyor can propose terms, but has no say in them" {
  play(() => {
    here = village()
    here.sanna.send(Server.agreement.propose(here.id, five_years))
    expect here.forest().proposal?.agreed_ids == some([])
    expect here.sanna.send(Server.agreement.agree(here.id, Seen.of(five_years))) fails e
      and e.message == "Only the owners can agree to terms."
    here.sanna.send(Server.agreement.turn_down(here.id, Seen.of(five_years)))

    here.aino.send(Server.agreement.propose(here.id, looser))
    expect here.sanna.send(Server.agreement.turn_down(here.id, Seen.of(looser))) fails e
      and e.kind is :forbidden
    expect joined("Mallory").send(Server.agreement.agree(here.id, Seen.of(looser))) fails e
      and e.kind is :not_found
  })
}

test "one owner can turn a proposal down, which leaves the terms as they were" {
  play(() => {
    here = village()
    here.agree_on(five_years)
    expect here.aino.send(Server.agreement.propose(here.id, five_years)) fails e
      and e.message == "Those terms are already in force."
    here.aino.send(Server.agreement.propose(here.id, looser))
    here.eero.send(Server.agreement.turn_down(here.id, Seen.of(looser)))
    expect here.forest().terms == five_years and here.forest().proposal is none
  })
}

test "nobody agrees to a proposal that they haven't seen" {
  play(() => {
    here = village()
    late = Server.agreement.agree(here.id, Seen.of(five_years))
    here.aino.send(Server.agreement.propose(here.id, five_years))
    expect here.eero.send(Server.agreement.propose(here.id, looser)) fails e
      and e.message.contains("already a proposal")
    here.aino.send(Server.agreement.turn_down(here.id, Seen.of(five_years)))
    expect here.eero.send(late) fails e and e.message == "That proposal has already been settled."
    here.put_to_eero(looser)
    expect here.eero.send(late) fails e and e.code == "changed_elsewhere"
    expect here.forest().terms is none
  })
}

test "removing the one owner who hasn't agreed doesn't itself change the terms" {
  play(() => {
    here = village()
    here.put_to_eero(looser)
    here.sanna.send(Server.owners.remove(here.id, here.eero_id))
    expect here.forest().terms is none
    here.aino.send(Server.agreement.agree(here.id, Seen.of(looser)))
    expect here.forest().terms == looser
  })
}

test "stricter terms wait until the planned cuts fit them" {
  play(() => {
    here = two_neighbors(five_years)
    slower = Terms { ..five_years, regrowth_years: 6 }
    here.aino.send(here.choosing(1, 2030))
    here.put_to_eero(slower)
    here.eero.send(here.choosing(2, 2035))
    agreeing = Server.agreement.agree(here.id, Seen.of(slower))
    expect here.eero.send(agreeing) fails e and e.message.contains("planned for stands 1 and 2")
    here.eero.send(here.choosing(2, 2036))
    here.eero.send(agreeing)
    expect here.forest().terms == slower
  })
}

test "slower regrowth waits until no stand is planned before it would have grown back" {
  play(() => {
    here = two_neighbors(five_years)
    slower = Terms { ..five_years, regrowth_years: 10 }
    here.correct(1, it => it.felled = 2025)
    here.aino.send(here.choosing(1, 2030))
    here.put_to_eero(slower)
    agreeing = Server.agreement.agree(here.id, Seen.of(slower))
    expect here.eero.send(agreeing) fails e and e.message.contains("planned for stand 1 would")
    here.aino.send(here.choosing(1, 2034))
    expect here.eero.send(agreeing) fails e and e.message.contains("planned for stand 1 would")
    here.aino.send(here.choosing(1, 2035))
    here.eero.send(agreeing)
    expect here.forest().terms == slower
  })
}

test "of a choice and slower regrowth that can't both stand, exactly one succeeds" {
  play(() => {
    here = two_neighbors(five_years)
    slower = Terms { ..five_years, regrowth_years: 10 }
    here.correct(1, it => it.felled = 2025)
    here.put_to_eero(slower)
    agreeing = here.eero.new_call(Server.agreement.agree(here.id, Seen.of(slower)))
    is_chosen = race(here.aino.new_call(here.choosing(1, 2030)), agreeing).first_won
    expect (here.stand(1).planned == 2030) == is_chosen
    expect (here.forest().terms == slower) != is_chosen
  })
}

// ## Through the page

test "one owner proposes terms, and the last is asked and agrees" with test_tabs {
  play(() => {
    here = village()
    address = "/forests/{here.id}/terms"
    (aino, eero) = (here.aino.open_tab(address), here.eero.open_tab(address))
    aino.type("Largest clearing, in hectares", "3,5")
    aino.type("Years to grow back", "0")
    aino.click("Propose")
    expect aino.is_visible("Enter from 1 to 40 years.")
    aino.type("Years to grow back", "12")
    aino.click("Propose")
    expect aino.texts(css(".proposal .badge")) == ["Agreed", "Not yet", "Not yet"]
    expect not aino.is_visible("I agree") and not aino.is_visible("Your turn")
    expect not here.sanna.open_tab(address).is_visible("Turn down")

    terms = Terms { largest_clearing: 3.5, regrowth_years: 12 }
    here.liisa.send(Server.agreement.agree(here.id, Seen.of(terms)))
    expect becomes_true(15s, () => eero.is_visible("Your turn"))
    eero.click("I agree")
    expect eero.texts(css(".in-force dd")) == ["3.5 ha", "12 years"]
    expect eero.has_text(css(".explanation"), "felled in 2027 is open to the end of 2038")
  })
}

test "an owner who comes and goes holds a proposal up, until another puts it into force"
    with test_tabs {
  play(() => {
    here = two_neighbors(ten_years)
    larger = Terms { ..ten_years, largest_clearing: 5.0 }
    here.aino.send(Server.agreement.propose(here.id, larger))
    here.eero.send(Server.agreement.agree(here.id, Seen.of(larger)))
    _ = new_owner(here.sanna, here.id, "Pekka")
    here.liisa.send(Server.agreement.agree(here.id, Seen.of(larger)))
    expect here.forest().terms == ten_years
    here.sanna.send(Server.owners.remove(here.id, id_of(here.sanna, "Pekka")))
    expect here.forest().terms == ten_years

    tab = here.eero.open_tab("/forests/{here.id}/terms")
    expect tab.texts(css(".proposal button")) == ["Put into force", "Turn down"]
    tab.click("Put into force")
    expect here.forest().terms == larger
  })
}

test "a proposal shows which planned cuts stand in its way" with test_tabs {
  play(() => {
    here = two_neighbors(five_years)
    here.aino.send(here.choosing(1, 2030))
    here.eero.send(here.choosing(2, 2040))
    here.eero.send(Server.agreement.propose(here.id, Terms { ..five_years, largest_clearing: 2.5 }))

    tab = here.aino.open_tab("/forests/{here.id}/terms")
    expect tab.has_text(css(".proposal"), "What's planned for stand 1 (Aino) would break")
    tab.click("Turn down")
    expect tab.is_visible("Propose new terms")
  })
}

test "a proposal shows a cut that would come before its stand has grown back" with test_tabs {
  play(() => {
    here = two_neighbors(five_years)
    here.correct(1, it => it.felled = 2025)
    here.aino.send(here.choosing(1, 2030))
    here.eero.send(Server.agreement.propose(here.id, Terms { ..five_years, regrowth_years: 10 }))
    tab = here.aino.open_tab("/forests/{here.id}/terms")
    expect tab.has_text(css(".proposal"), "What's planned for stand 1 (Aino) would break")
    tab.visit("/forests/{here.id}/plan?stand=1")
    expect tab.has_text(css(".verdict"), "The nearest year that would is 2035.")
  })
}
