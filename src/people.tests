import test_tabs
import server/scenarios { anonymous, checkpoint }
import ./account
import ./helpers/accounts { id_of, invited, mailed_code, signed_in }
import ./main { play }
import ./people
import ./reset
import ./roles { Role }

test "an admin invites someone as an editor, demotes them, and disables them"
    with scenarios, test_tabs {
  play(() => {
    (office, since) = (signed_in("admin").open_tab("/account"), checkpoint())
    office.click("Account menu")
    office.click("People")
    office.type("Their name", "ann")
    office.type("Their email", "ann@example.com")
    office.type("Their role", "editor")
    office.click("Invite")
    anonymous().send(Server.reset.set_password(mailed_code("ann", since), "a-password"))

    ann = signed_in("ann")
    expect ann.send(Server.people.list()).size == 2
    office.click("Make ann@example.com cook")
    expect ann.send(Server.people.list()) fails e and e.kind is :forbidden
    office.click("Disable ann@example.com")
    expect ann.send(Server.people.list()) fails e and e.kind is :signed_out
  })
}

test "editors can't give a role, or change their equals or an admin" with scenarios {
  play(() => {
    ((ann, _), _) = (invited("ann", :editor), invited("bo", :editor))
    inviting = Server.people.invite("cy", "cy@example.com", :editor)
    expect ann.send(inviting) fails e and e.kind is :forbidden
    for person in ann.send(Server.people.list()) {
      expect ann.send(Server.people.set_disabled(person.id, true)) fails e and e.kind is :forbidden
    }
  })
}

test "an admin can disable another, even the first, but not themselves" with scenarios {
  play(() => {
    ((ann, ann_id), first) = (invited("ann", :admin), signed_in("admin"))
    ann.send(Server.people.set_disabled(id_of(ann, "admin"), true))
    expect first.send(Server.people.list()) fails e and e.kind is :signed_out
    expect ann.send(Server.people.set_disabled(ann_id, true)) fails e and e.kind is :forbidden
  })
}

test "an editor invites a cook, disables them and lets them back in" with scenarios {
  play(() => {
    (edie, _) = invited("edie", :editor)
    since = checkpoint()
    edie.send(Server.people.invite("Ann", "ann@example.com", :cook))
    anonymous().send(Server.reset.set_password(mailed_code("ann", since), "a-password"))
    (ann, ann_id) = (signed_in("ann"), id_of(edie, "ann"))
    expect edie.send(Server.people.set_role(ann_id, :editor)) fails e and e.kind is :forbidden

    edie.send(Server.people.set_disabled(ann_id, true))
    expect ann.send(Server.account.profile()) fails e and e.kind is :signed_out
    edie.send(Server.people.set_disabled(ann_id, false))
    expect signed_in("ann").send(Server.account.profile()).name == "Ann"
  })
}

// The store's rules let an editor set a name, since an invitation needs one.
test "an editor can't use an invitation to change or erase the name on a cook's reviews"
    with scenarios {
  play(() => {
    ((edie, _), (ann, ann_id)) = (invited("edie", each(Role.editor, :admin)), invited("ann"))
    expect edie.post_call(Server.people.invite("Shill", "ann@example.com", :cook)).status() == 409
    expect edie.post_call(Server.people.withdraw(ann_id)).status() == 409
    expect ann.send(Server.account.profile()).name == "ann"
  })
}

test "a withdrawn invitation's link no longer works" with scenarios {
  play(() => {
    (admin, since) = (signed_in("admin"), checkpoint())
    admin.send(Server.people.invite("Ann", "ann@example.com", :admin))
    code = mailed_code("ann", since)
    admin.send(Server.people.withdraw(id_of(admin, "ann")))
    expect anonymous().send(Server.reset.set_password(code, "a-password")) fails e
      and e.kind is :invalid
    expect admin.send(Server.people.list()).map(it => it.email) == ["admin@example.com"]
  })
}
