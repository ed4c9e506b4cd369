import test_tabs { css }
import server/scenarios { anonymous, checkpoint }
import ./account { joined, mailed_code, signed_in }
import ./main { play }
import ./people { id_of, invited }
import ./village { village }
import ./reset
import ./forests

test "the surveyor invites an owner, who then sees the forest" with scenarios, test_tabs {
  play(() => {
    (here, since) = (village(), checkpoint())
    tab = here.sanna.open_tab("/forests/{here.id}/owners")
    tab.type("Their name", "Pekka")
    tab.type("Their email", "pekka@example.com")
    tab.click("Add owner")
    expect tab.is_visible("Added, and invited by email.")
    expect tab.texts(css(".owners strong")) == ["Aino", "Eero", "Liisa", "Pekka"]
    expect tab.texts(css(".owners li:last-child .badge")) == ["Invited"]
      and tab.count(css(".owners .badge")) == 1

    anonymous().send(Server.reset.set_password(mailed_code("Pekka", since), "a-password"))
    expect signed_in("Pekka").send(Server.forests.mine()).map(it => it.name) == ["Kuusiharju"]
  })
}

test "nobody is added twice, or renamed by being added" with scenarios {
  play(() => {
    (here, _) = (village(), joined("Pekka"))
    expect here.sanna.send(Server.owners.add(here.id, "Aino", "AINO@example.com")) fails e
      and e.message == "Aino is already an owner here."
    expect not here.sanna.send(Server.owners.add(here.id, "Someone else", "pekka@example.com"))
    expect here.forest().owners.map(it => it.name) == ["Aino", "Eero", "Liisa", "Pekka"]
  })
}

test "a forest can have 100 owners, and no more" with scenarios {
  play(() => {
    here = village()
    for n in 4..=100 {
      _ = here.sanna.send(Server.owners.add(here.id, "Owner", "{n}@example.com"))
    }

    expect here.sanna.send(Server.owners.add(here.id, "Owner", "101@example.com")) fails e
      and e.message == "A forest can have up to 100 owners."
  })
}

test "an owner who is removed can no longer see the forest" with scenarios, test_tabs {
  play(() => {
    here = village()
    tab = here.sanna.open_tab("/forests/{here.id}/owners")
    tab.click("Remove Eero")
    tab.click(css("dialog button", text: "Remove"))
    expect tab.texts(css(".owners strong")) == ["Aino", "Liisa"]
    expect here.eero.send(Server.forests.one(here.id)) fails e and e.kind is :not_found
    expect here.eero.send(Server.forests.mine()).is_empty()
  })
}

test "only the forest's surveyor or an admin can change who its owners are"
    with scenarios, test_tabs {
  play(() => {
    (here, (rival, _)) = (village(), invited("Risto", :surveyor))
    removing = Server.owners.remove(here.id, here.eero_id)
    adding = Server.owners.add(here.id, "Risto", "risto@example.com")
    tab = here.aino.open_tab("/forests/{here.id}/owners")
    expect not tab.is_visible("Add owner") and not tab.is_visible("Remove Eero")
    expect here.aino.send(removing) fails e and e.kind is :forbidden
    expect rival.send(adding) fails e and e.kind is :not_found

    // Being a surveyor elsewhere gives an owner no more say here.
    _ = signed_in("admin").send(adding)
    expect rival.send(removing) fails e and e.kind is :forbidden
  })
}

test "an invitation can't be withdrawn from someone who is still in a forest" with scenarios {
  play(() => {
    here = village()
    _ = here.sanna.send(Server.owners.add(here.id, "Pekka", "pekka@example.com"))
    pekka_id = id_of(here.sanna, "Pekka")
    expect here.sanna.send(Server.people.withdraw(pekka_id)) fails e and e.kind is :invalid
    here.sanna.send(Server.owners.remove(here.id, pekka_id))
    here.sanna.send(Server.people.withdraw(pekka_id))
  })
}

test "each owner is listed with their stands and their area" with scenarios, test_tabs {
  play(() => {
    here = village()
    _ = (here.add_stand(here.eero_id, 1.25), here.add_stand(here.eero_id, 2.5))
    tab = here.aino.open_tab("/forests/{here.id}/owners")
    expect tab.texts(css(".owners small"))
      == ["No stands yet", "3.75 ha in stands 1 and 2", "No stands yet"]
  })
}
