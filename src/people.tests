import test_tabs { css }
import server/scenarios { TestClient, anonymous, checkpoint }
import ./account { email_of, mailed_code, signed_in }
import ./forests
import ./main { play }
import ./owners
import ./people
import ./reset
import ./roles { Role }
import ./village { Village, village }

// Returns someone whom the admin has invited, and their account's id.
pub fn invited(name: Str, role: Role = :owner) -> (TestClient, Text) {
  (admin, since) = (signed_in("admin"), checkpoint())
  admin.send(Server.people.invite(name, email_of(name), role))
  anonymous().send(Server.reset.set_password(mailed_code(name, since), "a-password"))
  (signed_in(name), id_of(admin, name))
}

pub fn id_of(staff: TestClient, name: Str) -> Text {
  everyone = staff.send(Server.people.list())
  copy (everyone.first_where(it => it.email == email_of(name)) else panic("not listed")).id
}

test "an admin invites someone as a surveyor, demotes them, and disables them"
    with scenarios, test_tabs {
  play(() => {
    (office, since) = (signed_in("admin").open_tab("/"), checkpoint())
    office.click("People")
    office.type("Their name", "ann")
    office.type("Their email", "ann@example.com")
    office.type("Their role", "surveyor")
    office.click("Invite")
    anonymous().send(Server.reset.set_password(mailed_code("ann", since), "a-password"))

    ann = signed_in("ann")
    expect ann.send(Server.people.list()).size == 2
    office.click("Make ann@example.com owner")
    expect ann.send(Server.people.list()) fails e and e.kind is :forbidden
    office.click("Disable ann@example.com")
    expect ann.send(Server.people.list()) fails e and e.kind is :signed_out
  })
}

test "a surveyor can't give a role, or change their equals or an admin" with scenarios {
  play(() => {
    ((ann, _), _) = (invited("ann", :surveyor), invited("bo", :surveyor))
    inviting = Server.people.invite("cy", "cy@example.com", :surveyor)
    expect ann.send(inviting) fails e and e.kind is :forbidden
    for person in ann.send(Server.people.list()) {
      expect ann.send(Server.people.set_disabled(person.id, true)) fails e and e.kind is :forbidden
    }
  })
}

test "an admin can disable another, even the first, but not themselves" with scenarios {
  play(() => {
    ((ann, ann_id), first) = (invited("ann", :admin), signed_in("admin"))
    ann.send(Server.people.set_disabled(id_of(ann, "admin"), true))
    expect first.send(Server.people.list()) fails e and e.kind is :signed_out
    expect ann.send(Server.people.set_disabled(ann_id, true)) fails e and e.kind is :forbidden
  })
}

test "only an admin disables or enables an owner" with scenarios {
  play(() => {
    (here, admin, (outi, _)) = (village(), signed_in("admin"), invited("Outi", :surveyor))
    (disabling, enabling) = (
      Server.people.set_disabled(here.eero_id, true),
      Server.people.set_disabled(here.eero_id, false),
    )
    surveyors = [outi, copy here.sanna]
    for surveyor in surveyors {
      expect surveyor.send(disabling) fails e and e.kind is :forbidden
    }

    expect here.eero.send(Server.account.my_name()) == "Eero"

    admin.send(disabling)
    for surveyor in surveyors {
      expect surveyor.send(enabling) fails e and e.kind is :forbidden
    }

    expect anonymous().send(Server.account.sign_in(email_of("Eero"), "a-password")) fails _
    admin.send(enabling)
    expect signed_in("Eero").send(Server.account.my_name()) == "Eero"
  })
}

test "a surveyor can't get round an admin by deleting a disabled invitation and sending another"
    with scenarios {
  play(() => {
    (admin, (outi, _)) = (signed_in("admin"), invited("Outi", :surveyor))
    inviting = Server.people.invite("Pekka", email_of("Pekka"), :owner)
    outi.send(inviting)
    pekka_id = id_of(admin, "Pekka")
    admin.send(Server.people.set_disabled(pekka_id, true))
    expect outi.send(Server.people.withdraw(pekka_id)) fails e and e.kind is :forbidden
    expect outi.send(inviting) fails e and e.code == "taken"
    admin.send(Server.people.withdraw(pekka_id))
  })
}

fn pekkas_name(here: Village) -> Text { here.forest().owner_name(id_of(here.sanna, "Pekka")) }

test "inviting someone again sends a new link, but only their own surveyor renames them"
    with scenarios {
  play(() => {
    (here, (outi, _), first) = (village(), invited("Outi", :surveyor), checkpoint())
    _ = here.sanna.send(Server.owners.add(here.id, "Pekka", email_of("Pekka")))
    (old_code, second) = (mailed_code("Pekka", first), checkpoint())
    outi.send(Server.people.invite("Nobody", email_of("Pekka"), :owner))
    expect mailed_code("Pekka", second) != old_code and pekkas_name(here) == "Pekka"

    third = checkpoint()
    here.sanna.send(Server.people.invite("Pekka Laine", email_of("Pekka"), :owner))
    anonymous().send(Server.reset.set_password(mailed_code("Pekka", third), "a-password"))
    expect signed_in("Pekka").send(Server.account.my_name()) == "Pekka Laine"
  })
}

test "someone who is in two surveyors' forests is only renamed by an admin" with scenarios {
  play(() => {
    (here, (outi, _)) = (village(), invited("Outi", :surveyor))
    outis = outi.send(Server.forests.start("Koivuniemi"))
    _ = here.sanna.send(Server.owners.add(here.id, "Pekka", email_of("Pekka")))
    _ = outi.send(Server.owners.add(outis, "Nobody", email_of("Pekka")))

    // Owning land in Sanna's forest doesn't make Outi its surveyor.
    _ = here.sanna.send(Server.owners.add(here.id, "Outi", email_of("Outi")))
    inviting = Server.people.invite("Pekka Laine", email_of("Pekka"), :owner)
    for surveyor in [outi, copy here.sanna] { surveyor.send(inviting) }
    expect pekkas_name(here) == "Pekka"
    signed_in("admin").send(inviting)
    expect pekkas_name(here) == "Pekka Laine"
  })
}

test "a surveyor is only offered what they can do" with scenarios, test_tabs {
  play(() => {
    (here, admin) = (village(), signed_in("admin"))
    _ = here.sanna.send(Server.owners.add(here.id, "Pekka", email_of("Pekka")))
    for name in ["Ann", "Bo"] {
      admin.send(Server.people.invite(name, email_of(name), :owner))
    }

    admin.send(Server.people.invite("Cy", email_of("Cy"), :surveyor))
    admin.send(Server.people.set_disabled(id_of(admin, "Bo"), true))

    tab = here.sanna.open_tab("/people")
    expect tab.texts(css(".list button")) == ["Delete"]
    expect tab.has_text(css(".list"), "owner, invited, disabled")
    tab.click("Delete ann@example.com")
    expect tab.count(css(".list button")) == 0

    office = admin.open_tab("/people")
    expect office.is_visible("Enable bo@example.com") and office.is_visible("Delete bo@example.com")
  })
}
