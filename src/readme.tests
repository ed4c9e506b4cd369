// The example in README.md, step by step.
import test_tabs { BrowserTab, css, open_tab }
import server/scenarios { checkpoint }
import ./account { email_of, mailed_code, sign_in_by_form }
import ./main { play }

with scenarios, test_tabs

fn accept_invitation(tab: BrowserTab, name: Str, code: Str) {
  tab.visit("/reset#{code}")
  tab.type("Password", "a-password")
  tab.click("Set password")
  tab.click("Sign in with it")
  sign_in_by_form(tab, name, "a-password")
  tab.click("Kuusiharju")
}

test "the README's example leads from an empty server to a refused year, and the one that's offered" {
  set_time_limit(2m)
  play(() => {
    (tab, since) = (open_tab("/"), checkpoint())
    sign_in_by_form(tab, "admin", "a-password")
    tab.type("Name of the forest", "Kuusiharju")
    tab.click("Start a forest")

    tab.click("Owners")
    for name in ["Aino", "Eero"] {
      tab.type("Their name", name)
      tab.type("Their email", email_of(name))
      tab.click("Add owner")
    }

    tab.click("Stands")
    tab.click("Record a stand")
    tab.type("Area, in hectares", "3")
    tab.type("Owner", "Aino (aino@example.com)")
    tab.click("Record stand")
    tab.type("Area, in hectares", "2")
    tab.type("Owner", "Eero (eero@example.com)")
    tab.type("Stands that it touches", "1")
    tab.click(css("[role=option]", text: "stand 1"))
    tab.click("Record stand")

    accept_invitation(tab, "aino", mailed_code("Aino", since))
    tab.click("Terms")
    tab.type("Largest clearing, in hectares", "4")
    tab.type("Years to grow back", "10")
    tab.click("Propose")

    accept_invitation(tab, "eero", mailed_code("Eero", since))
    tab.click("Read them")
    tab.click("I agree")
    tab.click("Plan")
    tab.click("Choose year for stand 2")
    tab.click("2035")
    tab.click("Save 2035")

    tab.click("Sign out")
    sign_in_by_form(tab, "aino", "a-password")
    tab.click("Kuusiharju")
    tab.click("Choose year for stand 1")
    tab.click("2037, which doesn't fit")
    expect tab.texts(css(".verdict")) == [
      "In 2037, stand 1 would join stand 2 (Eero) in one clearing of 5.0 ha. The limit is 4.0 ha. The nearest year that fits is 2045.",
    ]
    tab.click("Try 2045 instead")
    tab.click("Save 2045")
    expect tab.is_visible("Stand 1 is planned for 2045.")
  })
}
