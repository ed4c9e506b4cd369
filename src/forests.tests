import test_tabs { css }
import server/scenarios { anonymous }
import ./account { joined, signed_in }
import ./main { play }
import ./people { invited }

test "a surveyor starts a forest, which only they and the admins see" with scenarios, test_tabs {
  play(() => {
    ((sanna, _), (rival, _)) = (invited("Sanna", :surveyor), invited("Risto", :surveyor))
    tab = sanna.open_tab("/")
    tab.type("Name of the forest", "Kuusiharju")
    tab.click("Start a forest")
    tab.visit("/")
    expect tab.texts(css(".forests h2")) == ["Kuusiharju"]
    expect signed_in("admin").send(Server.forests.mine()).map(it => it.surveyor) == ["Sanna"]
    expect rival.send(Server.forests.mine()).is_empty()
    expect anonymous().send(Server.forests.mine()) fails e and e.kind is :signed_out
  })
}

test "an owner can't start a forest, and is told how to get into one" with scenarios, test_tabs {
  play(() => {
    aino = joined("Aino")
    tab = aino.open_tab("/")
    expect tab.has_text(css("main"), "Ask your surveyor to add you")
    expect not tab.is_visible("Start a forest")
    expect aino.send(Server.forests.start("Mine")) fails e and e.kind is :forbidden
  })
}
