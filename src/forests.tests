import test_tabs { css, open_tab }
import server/scenarios { anonymous }
import ./account { join_by_form, joined, signed_in }
import ./kuusiharju { kuusiharju }
import ./main { play }
import ./people { invited }
import ./samples { ten_years, two_neighbors }
import ./village { village }
import ./owners

test "a surveyor starts a forest, which only they and the admins see" with scenarios, test_tabs {
  play(() => {
    ((sanna, _), (rival, _)) = (invited("Sanna", :surveyor), invited("Risto", :surveyor))
    tab = sanna.open_tab("/")
    tab.type("Name of the forest", "Kuusiharju")
    tab.click("Start a forest")
    tab.visit("/")
    expect tab.texts(css("article h2")) == ["Kuusiharju"]
    expect signed_in("admin").send(Server.forests.mine()).map(it => it.surveyor) == ["Sanna"]
    expect rival.send(Server.forests.mine()).is_empty()
    expect anonymous().send(Server.forests.mine()) fails e and e.kind is :signed_out
  })
}

test "an owner can't start a forest, and is told how to get into one" with scenarios, test_tabs {
  play(() => {
    aino = joined("Aino")
    tab = aino.open_tab("/")
    expect tab.has_text(css("main"), "Ask your surveyor to add you")
    expect not tab.is_visible("Start a forest")
    expect aino.send(Server.forests.start("Mine")) fails e and e.kind is :forbidden
  })
}

test "the surveyor renames a forest and hands it over" with scenarios, test_tabs {
  play(() => {
    (here, (risto, _)) = (village(), invited("Risto", :surveyor))
    expect here.sanna.send(Server.forests.hand_over(here.id, here.aino_id)) fails e
      and e.message == "Choose someone who is a surveyor."

    tab = here.sanna.open_tab("/forests/{here.id}/settings")
    tab.type("Name of the forest", "Koivuniemi")
    tab.click("Rename")
    tab.type(css("select"), "Risto (risto@example.com)")
    tab.click("Hand over")
    expect tab.address() == "/" and tab.count(css("article")) == 0
    expect risto.send(Server.forests.mine()).map(it => it.name) == ["Koivuniemi"]
  })
}

test "a surveyor who is demoted loses their forests, and an admin steps in" with scenarios {
  play(() => {
    (here, admin, (risto, risto_id)) = (village(), signed_in("admin"), invited("Risto", :surveyor))
    admin.send(Server.people.set_role(here.forest().surveyor_id, :owner))
    expect signed_in("Sanna").send(Server.forests.one(here.id)) fails e and e.kind is :not_found
    admin.send(Server.forests.hand_over(here.id, risto_id))
    expect risto.send(Server.forests.one(here.id)).standing.is_surveyor
  })
}

test "a demoted surveyor stays named, and has the forest back once she's promoted"
    with scenarios, test_tabs {
  play(() => {
    (here, admin) = (two_neighbors(ten_years), signed_in("admin"))
    sanna_id = here.forest().surveyor_id
    admin.send(Server.people.set_role(sanna_id, :owner))
    expect here.sanna.send(Server.forests.one(here.id)) fails e and e.kind is :not_found
    expect here.aino.open_tab("/forests/{here.id}/owners").texts(css(".surveyor"))
      == ["Sanna sanna@example.com"]
    admin.send(Server.people.set_role(sanna_id, :surveyor))
    here.correct(1, it => it.trees = :birch)
    expect here.stand(1).trees is :birch
  })
}

test "a surveyor who is disabled can't be handed a forest, or added as an owner" with scenarios {
  play(() => {
    (here, (_, risto_id)) = (village(), invited("Risto", :surveyor))
    signed_in("admin").send(Server.people.set_disabled(risto_id, true))
    expect here.sanna.send(Server.forests.hand_over(here.id, risto_id)) fails e
      and e.message == "Choose someone who is a surveyor."
    expect here.sanna.send(Server.owners.add(here.id, "Risto", "risto@example.com")) fails e
      and e.message == "That account has been disabled."
  })
}

test "a forest can only be deleted once it has no owners" with scenarios, test_tabs {
  play(() => {
    here = village()
    tab = here.sanna.open_tab("/forests/{here.id}/settings")
    expect tab.is_disabled("Delete this forest")
    expect here.sanna.send(Server.forests.delete(here.id)) fails e and e.kind is :invalid
    for id in [here.aino_id, here.eero_id, here.liisa_id] {
      here.sanna.send(Server.owners.remove(here.id, id))
    }

    tab.reload()
    tab.click("Delete this forest")
    tab.click("Delete it")
    expect tab.address() == "/" and here.sanna.send(Server.forests.mine()).is_empty()
  })
}

test "a forest's card has its size, and the owner's own next cut" with scenarios, test_tabs {
  play(() => {
    here = kuusiharju()
    expect here.eero.open_tab("/").texts(css("article p"))
      == ["26.8 ha · 14 stands · 3 owners", "Your next cut is stand 7, in 2032."]
    expect here.sanna.open_tab("/").texts(css("article p")) == ["26.8 ha · 14 stands · 3 owners"]
  })
}

test "a visitor joins, and a forest that isn't theirs stays hidden" with scenarios, test_tabs {
  play(() => {
    (here, tab) = (village(), open_tab("/"))
    expect tab.texts(css(".area-tag")) == ["5.7 ha"]
    join_by_form(tab, "mallory")
    tab.visit("/forests/{here.id}/plan")
    expect tab.is_visible("There's no such forest, or you aren't in it.")
  })
}
