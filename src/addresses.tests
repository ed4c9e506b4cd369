// Names are free, so it's by their email addresses that the people in a forest are told apart.
import calls { Edit }
import test_tabs { css }
import server/scenarios { TestClient }
import ./account { UserName, email_of, signed_in }
import ./agreement
import ./forests
import ./logbook
import ./main { play }
import ./owners
import ./people { invited }
import ./samples { due_this_year, five_years }
import ./village { new_owner, village }

with scenarios, test_tabs

fn rename(person: TestClient, name: UserName) {
  _ = person.send(
    Server.account.rename(Edit.of(UserName(person.send(Server.account.my_name())), name))
  )
}

test "an owner who takes her neighbor's name can't pass for him" {
  play(() => {
    here = due_this_year()
    here.aino.send(Server.logbook.add_note(here.id, "I'll wait until 2040."))
    rename(here.aino, "Eero")

    tab = here.eero.open_tab("/forests/{here.id}/logbook")
    expect tab.texts(css(".logbook p"))[..2]
      == ["Eero aino@example.com left a note:", "Eero aino@example.com planned stand 1 for 2027."]

    tab.click("Owners")
    expect tab.texts(css(".owners .person"))
      == ["Eero aino@example.com", "Eero eero@example.com", "Liisa liisa@example.com"]
    expect tab.texts(css(".surveyor")) == ["Sanna sanna@example.com"]

    survey = here.sanna.open_tab("/forests/{here.id}/stands/1")
    expect survey.texts(css("option")).filter(it => it.starts_with("Eero"))
      == ["Eero (aino@example.com)", "Eero (eero@example.com)"]
    expect survey.texts(css(".chosen-person")) == ["aino@example.com"]
    survey.type("Owner", "Eero (eero@example.com)")
    expect survey.texts(css(".chosen-person")) == ["eero@example.com"]

    _ = here.aino.send(here.proposing([(1, 2040), (2, 2028)], unmade_cut: 2027))
    tab.visit("/forests/{here.id}/moves")
    expect tab.texts(css(".move .person")) == ["Eero aino@example.com", "Eero eero@example.com"]
    expect tab.texts(css(".move .badge")) == ["Proposed and agreed", "Not yet"]

    (outi, _) = invited("Outi", :surveyor)
    pekka = new_owner(outi, outi.send(Server.forests.start("Koivuniemi")), "Pekka")
    expect pekka.send(Server.forests.mine()).flat_map(it => it.emails.values())
      == ["pekka@example.com", "outi@example.com"]
    expect pekka.send(Server.forests.one(here.id)) fails e and e.kind is :not_found
    expect pekka.send(Server.logbook.list(here.id, none)) fails e and e.kind is :not_found
    expect pekka.send(Server.people.list()) fails e and e.kind is :forbidden
  })
}

test "a forest is handed over to the right one of two surveyors with the same name" {
  play(() => {
    (here, (olli, _), (outi, _)) =
      (village(), invited("Olli", :surveyor), invited("Outi", :surveyor))
    rename(outi, "Olli")
    tab = here.sanna.open_tab("/forests/{here.id}/settings")
    expect tab.texts(css("option")).filter(it => it.starts_with("Olli"))
      == ["Olli (olli@example.com)", "Olli (outi@example.com)"]
    tab.type(css("select"), "Olli (olli@example.com)")
    expect tab.texts(css(".chosen-person")) == ["olli@example.com"]
    tab.click("Hand over")
    expect olli.send(Server.forests.mine()).size == 1
      and outi.send(Server.forests.mine()).is_empty()

    ainos = here.aino.open_tab("/forests/{here.id}/logbook")
    expect ainos.texts(css(".logbook p"))[0]
      == "Sanna sanna@example.com handed the forest over to Olli (olli@example.com)."
    for screen in ["owners", "settings"] { ainos.visit("/forests/{here.id}/{screen}") }
    expect not ainos.received_text().contains("outi@")
  })
}

// The admin has stepped in, Liisa has left, and Sanna has handed the forest over to Risto.
test "whatever people call themselves, each is shown with their own address" (name: UserName) {
  set_time_limit(2m)
  play(() => {
    (here, admin, (risto, risto_id)) = (village(), signed_in("admin"), invited("Risto", :surveyor))
    here.liisa.send(Server.logbook.add_note(here.id, "Goodbye"))
    admin.send(Server.owners.remove(here.id, here.liisa_id))
    here.sanna.send(Server.forests.hand_over(here.id, risto_id))
    here.eero.send(Server.agreement.propose(here.id, five_years))
    for person in [
      copy here.aino,
      copy here.eero,
      copy here.sanna,
      copy risto,
      admin,
      copy here.liisa,
    ] {
      rename(person, name)
    }

    for reader in [copy here.aino, risto] {
      tab = reader.open_tab("/forests/{here.id}/logbook")
      expect tab.texts(css(".logbook .email"))
        == ["eero", "sanna", "admin", "liisa", "sanna", "sanna", "sanna", "sanna"].map(
          it => email_of(it)
        )
      tab.click("Owners")
      expect tab.texts(css(".owners .email")) == [email_of("aino"), email_of("eero")]
      expect tab.texts(css(".surveyor .email")) == [email_of("risto")]
      tab.visit("/forests/{here.id}/terms")
      expect tab.texts(css(".proposal .email")) == [email_of("aino"), email_of("eero")]
      expect tab.texts(css(".proposal .badge")) == ["Not yet", "Agreed"]
    }
  })
}

test "whatever people call themselves, no screen offers two choices that read the same" (
  name: UserName,
) {
  set_time_limit(2m)
  play(() => {
    (here, (risto, risto_id)) = (due_this_year(), invited("Risto", :surveyor))
    for person in [copy here.aino, copy here.eero, risto, signed_in("admin")] {
      rename(person, name)
    }

    tab = here.sanna.open_tab("/")
    for screen in [
      "plan", "stands", "new-stand", "stands/1", "stands/1/split", "owners", "settings",
    ] {
      tab.visit("/forests/{here.id}/{screen}")
      choices = tab.texts(css("option"))
      expect Set.of(choices).size == choices.size
    }

    here.sanna.send(Server.forests.hand_over(here.id, risto_id))
    expect here.logbook()[0].ends_with(" ({email_of("risto")})")
  })
}

test "a chosen surveyor's address can be read in full on a phone" {
  play(() => {
    (here, name) = (village(), "olli.with.an.address.that.is.much.too.long.for.one.line")
    _ = invited(name, :surveyor)
    tab = here.sanna.open_tab("/forests/{here.id}/settings")
    tab.resize(320, 640)
    tab.type(css("select"), "{name} ({email_of(name)})")
    expect tab.texts(css(".chosen-person")) == [email_of(name)]
    shown = tab.bounding_box(css(".chosen-person"))
    expect shown.x >= 0.0 and shown.x + shown.width <= 320.0
    expect not tab.overflows_horizontally(css("main"))
  })
}
