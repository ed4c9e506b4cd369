import calls { Edit, Seen }
import test_tabs { css }
import server/scenarios { day, move_clock }
import /share/breaches { BrokenCuts }
import /share/plan { Spot, Terms }
import /share/survey { Survey }
import ./account { joined, signed_in }
import ./agreement
import ./forests { ForestName }
import ./main { play }
import ./owners
import ./samples { five_years, ten_years, two_neighbors }
import ./stands
import ./village { village }

test "the logbook says who did what, and leaves out what was refused" with scenarios, test_tabs {
  play(() => {
    here = two_neighbors(five_years)
    here.aino.send(here.choosing(1, 2030))
    expect here.eero.send(here.choosing(2, 2030)) fails _
    here.aino.send(here.choosing(1, 2031))
    here.aino.send(here.withdrawing(1))
    here.correct(2, it => {
      (it.owner_id, it.area, it.felled) = (here.aino_id, 2.25, 2020)
      it.neighbors.clear()
    })

    expect here.eero.open_tab("/forests/{here.id}/logbook").texts(css(".logbook p")) == [
      "Sanna sanna@example.com corrected stand 2: now Aino's, 2.0 ha to 2.25 ha, last felled in 2020, no longer touches stand 1.",
      "Aino aino@example.com withdrew 2031 as the year for stand 1.",
      "Aino aino@example.com moved stand 1 from 2030 to 2031.",
      "Aino aino@example.com planned stand 1 for 2030.",
      "Eero eero@example.com agreed to clearings of up to 4.0 ha, and 5 years to grow back. These terms are now in force.",
      "Liisa liisa@example.com agreed to clearings of up to 4.0 ha, and 5 years to grow back.",
      "Aino aino@example.com proposed clearings of up to 4.0 ha, and 5 years to grow back.",
      "Sanna sanna@example.com recorded stand 2, of 2.0 ha, as Eero's: touches stand 1.",
      "Sanna sanna@example.com recorded stand 1, of 3.0 ha, as Aino's.",
      "Sanna sanna@example.com added Liisa as an owner.",
      "Sanna sanna@example.com added Eero as an owner.",
      "Sanna sanna@example.com added Aino as an owner.",
      "Sanna sanna@example.com started the forest.",
    ]
  })
}

test "the logbook has each small change, and nothing for a save that changes nothing"
    with scenarios {
  play(() => {
    here = two_neighbors(ten_years)
    earlier = here.logbook()
    here.correct(1, it => it.trees = :birch)
    for _ in 0..2 { here.correct(1, it => it.number = "1a") }
    _ = here.sanna.send(
      Server.forests.rename(here.id, Edit.of(ForestName("Kuusiharju"), "Koivuniemi"))
    )
    here.sanna.send(Server.owners.remove(here.id, here.liisa_id))
    expect here.logbook()[4..] == earlier
    expect here.logbook()[..4] == [
      "Sanna removed Liisa as an owner",
      "Sanna renamed the forest Koivuniemi",
      "Sanna corrected stand 1: now number 1a",
      "Sanna corrected stand 1: its trees or its place on the map",
    ]
  })
}

test "the logbook says whether a proposal was turned down or withdrawn" with scenarios {
  play(() => {
    here = two_neighbors(ten_years)
    (five, six) =
      (Terms { ..ten_years, largest_clearing: 5.0 }, Terms { ..ten_years, largest_clearing: 6.0 })
    here.aino.send(Server.agreement.propose(here.id, five))
    here.eero.send(Server.agreement.turn_down(here.id, Seen.of(five)))
    expect here.logbook()[0]
      == "Eero turned down the proposal of clearings of up to 5.0 ha, and 10 years to grow back"
    here.aino.send(Server.agreement.propose(here.id, six))
    here.aino.send(Server.agreement.turn_down(here.id, Seen.of(six)))
    expect here.logbook()[0]
      == "Aino withdrew the proposal of clearings of up to 6.0 ha, and 10 years to grow back"
  })
}

test "the logbook says when a survey takes away a planned year" with scenarios {
  play(() => {
    here = two_neighbors(five_years)
    here.aino.send(here.choosing(1, 2030))
    here.eero.send(here.choosing(2, 2040))
    here.correct(1, it => it.owner_id = here.eero_id)
    expect here.logbook()[0] == "Sanna corrected stand 1: now Eero's, no longer planned for 2030"
    here.sanna.send(Server.stands.remove(here.id, 2, Seen.of(here.stand(2))))
    expect here.logbook()[0] == "Sanna removed stand 2, which was planned for 2040"
  })
}

test "the logbook says how a new stand came to break a planned cut" with scenarios {
  play(() => {
    here = two_neighbors(five_years)
    here.aino.send(here.choosing(1, 2030))
    spot = Spot { east: 0, north: 140 }
    open = Survey {
      number: "3",
      owner_id: here.eero_id,
      area: 1.5,
      spot,
      felled: 2027,
      neighbors: [1],
    }

    _ = here.sanna.send(Server.stands.add(here.id, open, BrokenCuts { over: [1] }))
    expect here.logbook()[0]
      == "Sanna recorded stand 3, of 1.5 ha, as Eero's: last felled in 2027, touches stand 1. This puts what's planned for stand 1 over the limit"
  })
}

test "a cut that's recorded as made is never said to be planned, moved or withdrawn"
    with scenarios, test_tabs {
  play(() => {
    here = two_neighbors(five_years)
    here.aino.send(here.choosing(1, 2027))
    here.correct(1, it => it.felled = 2027)
    expect here.aino.send(here.withdrawing(1)) fails e and e.message.contains("no year to withdraw")

    tab = here.aino.open_tab("/forests/{here.id}/plan")
    expect tab.is_visible("Choose year for stand 1") and tab.count(css(".stand-year")) == 0
    tab.click("Stands")
    expect tab.texts(css("tbody tr:first-child td"))[5..7] == ["2027", "–"]

    here.aino.send(here.choosing(1, 2070))
    expect here.logbook()[0] == "Aino planned stand 1 for 2070"
  })
}

test "a note reaches the neighbors, and nobody else" with scenarios, test_tabs {
  play(() => {
    here = village()
    address = "/forests/{here.id}/logbook"
    (aino, eero) = (here.aino.open_tab(address), here.eero.open_tab(address))
    aino.type(css("textarea"), "Could you wait a year?")
    aino.click("Leave note")
    expect scenarios.becomes_true(
      15s,
      () => eero.texts(css("blockquote")) == ["Could you wait a year?"],
    )

    stranger = joined("Mallory")
    expect stranger.send(Server.logbook.list(here.id, none)) fails e and e.kind is :not_found
    expect stranger.send(Server.logbook.add_note(here.id, "Hello")) fails e and e.kind is :not_found
  })
}

test "one owner can't fill the server, or keep the others from saving" with scenarios {
  set_time_limit(2m)
  play(() => {
    here = two_neighbors(five_years)
    noting = Server.logbook.add_note(here.id, "Hello")

    // Agreeing to the terms was Eero's first entry.
    for _ in 2..=2_000 { here.eero.send(noting) }
    for call in [noting, here.choosing(2, 2040)] {
      expect here.eero.send(call) fails e and e.message.contains("2,000 changes")
    }

    here.aino.send(here.choosing(1, 2030))
    move_clock(day)
    signed_in("Eero").send(noting)
  })
}

test "the older entries start where the newer ones end" with scenarios, test_tabs {
  play(() => {
    here = village()
    for number in 1..=51 { here.aino.send(Server.logbook.add_note(here.id, "{number}")) }
    tab = here.aino.open_tab("/forests/{here.id}/logbook")
    expect tab.texts(css("blockquote")).last() == "2"
    tab.click("Older entries")
    expect tab.texts(css("blockquote")) == ["1"] and tab.count(css(".logbook li")) == 5
  })
}
