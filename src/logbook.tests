import test_tabs { css }
import server/scenarios
import ./account { joined }
import ./main { play }
import ./village { village }
import ./years { two_neighbors }

test "the logbook says who did what, and leaves out what was refused" with scenarios, test_tabs {
  play(() => {
    here = two_neighbors()
    here.aino.send(here.choosing(1, 2030))
    expect here.eero.send(here.choosing(2, 2030)) fails _
    here.aino.send(here.choosing(1, 2031))
    here.aino.send(here.withdrawing(1))
    here.correct(2, it => {
      (it.owner_id, it.area, it.felled) = (here.aino_id, 2.25, 2020)
      it.neighbors.clear()
    })

    expect here.eero.open_tab("/forests/{here.id}/logbook").texts(css(".logbook p")) == [
      "Sanna corrected stand 2: now Aino's, 2.0 ha to 2.25 ha, last felled in 2020, no longer touches stand 1.",
      "Aino withdrew 2031 as the year for stand 1.",
      "Aino moved stand 1 from 2030 to 2031.",
      "Aino planned stand 1 for 2030.",
      "Eero agreed to clearings of up to 4.0 ha, and 5 years to grow back. These terms are now in force.",
      "Aino proposed clearings of up to 4.0 ha, and 5 years to grow back.",
      "Sanna recorded stand 2, of 2.0 ha, as Eero's.",
      "Sanna recorded stand 1, of 3.0 ha, as Aino's.",
      "Sanna added Eero as an owner.",
      "Sanna added Aino as an owner.",
      "Sanna started the forest.",
    ]
  })
}

test "a note reaches the neighbors, and nobody else" with scenarios, test_tabs {
  play(() => {
    here = village()
    address = "/forests/{here.id}/logbook"
    (aino, eero) = (here.aino.open_tab(address), here.eero.open_tab(address))
    aino.type(css("textarea"), "Could you wait a year?")
    aino.click("Leave note")
    expect scenarios.becomes_true(
      15s,
      () => eero.texts(css("blockquote")) == ["Could you wait a year?"],
    )

    stranger = joined("Mallory")
    expect stranger.send(Server.logbook.list(here.id, none)) fails e and e.kind is :not_found
    expect stranger.send(Server.logbook.add_note(here.id, "Hello")) fails e and e.kind is :not_found
  })
}

test "the older entries start where the newer ones end" with scenarios, test_tabs {
  play(() => {
    here = village()
    for number in 1..=51 { here.aino.send(Server.logbook.add_note(here.id, "{number}")) }
    tab = here.aino.open_tab("/forests/{here.id}/logbook")
    expect tab.texts(css("blockquote")).last() == "2"
    tab.click("Older entries")
    expect tab.texts(css("blockquote")) == ["1"] and tab.count(css(".logbook li")) == 4
  })
}
