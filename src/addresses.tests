// Names are free, so it's by their email addresses that the people in a forest are told apart.
import calls { Edit }
import test_tabs { css }
import server/scenarios { TestClient }
import ./account { UserName }
import ./logbook
import ./main { play }
import ./this_year { cut_this_year }

with scenarios, test_tabs

fn rename(person: TestClient, name: UserName) {
  _ = person.send(
    Server.account.rename(Edit.of(UserName(person.send(Server.account.my_name())), name))
  )
}

test "an owner who takes her neighbor's name can't pass for him" {
  play(() => {
    here = cut_this_year()
    here.aino.send(Server.logbook.add_note(here.id, "I'll wait until 2040."))
    rename(here.aino, "Eero")

    tab = here.eero.open_tab("/forests/{here.id}/logbook")
    expect tab.texts(css(".logbook p"))[..2]
      == ["Eero aino@example.com left a note:", "Eero aino@example.com planned stand 1 for 2027."]

    tab.click("Owners")
    expect tab.texts(css(".owners .person")) == ["Eero aino@example.com", "Eero eero@example.com"]
  })
}
