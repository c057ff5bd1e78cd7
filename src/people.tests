import test_tabs { css, open_tab, wait }
import server/scenarios { TestClient, anonymous, checkpoint }
import ./helpers { id_of, invited, join_by_form, mailed_code, signed_in }
import ./main { play }
import ./people
import ./reset

test "an admin invites someone as a librarian, demotes them, and disables them"
    with scenarios, test_tabs {
  play(() => {
    (office, since) = (signed_in("admin").open_tab("/account"), checkpoint())
    office.click("People")
    office.click("Invite someone")
    office.type("Their name", "ann")
    office.type("Their email", "ann@example.com")
    office.type("Their role", "librarian")
    office.click("Invite")
    anonymous().send(Server.reset.set_password(mailed_code("ann", since), "a-password"))

    ann = signed_in("ann")
    expect ann.send(Server.people.list()).size == 2
    wait(1s)
    office.click("Change ann@example.com")
    office.click("Make patron")
    expect ann.send(Server.people.list()) fails e and e.kind is :forbidden
    expect office.texts(css("tbody .row")) == ["Admin", "Patron"]
    office.click("Change ann@example.com")
    office.click("Disable")
    expect ann.send(Server.people.list()) fails e and e.kind is :signed_out
  })
}

test "a librarian can't give a role, or change their equals or an admin" with scenarios {
  play(() => {
    ((ann, _), _) = (invited("ann", :librarian), invited("bo", :librarian))
    inviting = Server.people.invite("cy", "cy@example.com", :librarian)
    expect ann.send(inviting) fails e and e.kind is :forbidden
    for person in ann.send(Server.people.list()) {
      expect ann.send(Server.people.set_disabled(person.id, true)) fails e and e.kind is :forbidden
    }
  })
}

test "an admin can disable another, even the first, but not themselves" with scenarios {
  play(() => {
    ((ann, ann_id), first) = (invited("ann", :admin), signed_in("admin"))
    ann.send(Server.people.set_disabled(id_of(ann, "admin"), true))
    expect first.send(Server.people.list()) fails e and e.kind is :signed_out
    expect ann.send(Server.people.set_disabled(ann_id, true)) fails e and e.kind is :forbidden
  })
}

test "a withdrawn invitation leaves People, ends its link and frees its address"
    with scenarios, test_tabs {
  play(() => {
    (admin, since) = (signed_in("admin"), checkpoint())
    admin.send(Server.people.invite("Di", "di@example.com", :patron))
    (code, office) = (mailed_code("di", since), admin.open_tab("/people"))
    office.click("Change di@example.com")
    office.click("Withdraw the invitation")
    expect office.texts(css("tbody td:first-child, tbody th")) == ["Admin"]

    tab = open_tab("/reset#{code}", browser: "di's")
    tab.type("Password", "a-password")
    tab.click("Set password")
    expect tab.is_visible("This link has been used or has expired.")
    tab.click("Take part")
    join_by_form(tab, "di")
    expect tab.is_visible("Your account, di")
  })
}
