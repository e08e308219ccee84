import calls { Edit }
import test_tabs { open_tab }
import server/scenarios { TestClient, anonymous, checkpoint, start, wait }
import ./account { mailed_code, signed_in }
import ./article { Report }
import ./history
import ./main { play }
import ./office { Office, office_with }
import ./people
import ./releases
import ./reports
import ./reset

// Returns someone whom the admin has invited, and their account's id.
pub fn invited(name: Str, role: Role = :viewer) -> (TestClient, Text) {
  (admin, since) = (signed_in("admin"), checkpoint())
  admin.send(Server.people.invite(name, "{name}@example.com", role))
  anonymous().send(Server.reset.set_password(mailed_code(name, since), "a-password"))
  (signed_in(name), id_of(admin, name))
}

fn id_of(staff: TestClient, name: Str) -> Text {
  everyone = staff.send(Server.people.list())
  copy (everyone.first_where(it => it.email == "{name}@example.com") else panic("not listed")).id
}

test "a managing editor invites another, demotes them, and disables them"
    with scenarios, test_tabs {
  play(() => {
    (office, since) = (signed_in("admin").open_tab("/account"), checkpoint())
    office.click("People")
    office.click("Invite someone")
    office.type("Their name", "ann")
    office.type("Their email", "ann@example.com")
    office.type("Their role", "Managing editor")
    office.click("Invite")
    anonymous().send(Server.reset.set_password(mailed_code("ann", since), "a-password"))

    ann = signed_in("ann")
    expect ann.send(Server.people.list()).size == 2
    office.click("Change ann@example.com")
    office.click("Viewer")
    expect ann.send(Server.people.list()) fails e and e.kind is :forbidden
    office.click("Change ann@example.com")
    office.click("Disable account")
    expect ann.send(Server.people.list()) fails e and e.kind is :signed_out
  })
}

test "nobody else can list, invite, promote or disable people" with scenarios {
  play(() => {
    ((ann, ann_id), (_, bo_id)) =
      (invited("ann", each(Role.viewer, Role.production_editor)), invited("bo"))
    expect ann.send(Server.people.list()) fails e and e.kind is :forbidden
    expect ann.send(Server.people.invite("cy", "cy@example.com", :viewer)) fails e
      and e.kind is :forbidden
    expect ann.send(Server.people.set_role(ann_id, :managing_editor)) fails e
      and e.kind is :forbidden
    expect ann.send(Server.people.set_disabled(bo_id, true)) fails e and e.kind is :forbidden
  })
}

test "a managing editor can disable another, even the first, but not themselves" with scenarios {
  play(() => {
    ((ann, ann_id), first) = (invited("ann", :managing_editor), signed_in("admin"))
    ann.send(Server.people.set_disabled(id_of(ann, "admin"), true))
    expect first.send(Server.people.list()) fails e and e.kind is :signed_out
    expect ann.send(Server.people.set_disabled(ann_id, true)) fails e and e.kind is :forbidden
  })
}

test "someone who has left can't use the ids that worked for them, or an open page"
    with scenarios, test_tabs {
  play(() => {
    office = office_with("4 6")
    (ann, ann_id) = invited("ann", :managing_editor)
    hers = Office { ..office, manager: ann, editor: ann, editor_id: ann_id }
    tab = ann.open_tab(office.address())
    hers.add("Earlier", "3")
    hers.release(1)
    (entry, preview) = (hers.entry("Earlier"), hers.board().releasable)
    wait(10s)
    expect tab.received_text().contains("Paper Earlier")

    office.manager.send(Server.people.set_disabled(ann_id, true))
    office.add("Later", "5?")
    change = Edit.of(entry.report, Report { pages: 9 })
    expect hers.board() fails e and e.kind is :signed_out
    expect ann.send(Server.history.page(office.issue_id, "")) fails e and e.kind is :signed_out
    expect ann.send(Server.reports.save(office.issue_id, entry.id, change)) fails e
      and e.kind is :signed_out
    expect ann.send(Server.releases.release(office.issue_id, preview)) fails e
      and e.kind is :signed_out
    wait(2m)
    expect not tab.received_text().contains("Paper Later")
  })
}

test "an editor who's made a viewer can't report, even on what's still theirs" with scenarios {
  play(() => {
    office = office_with("4")
    office.manager.send(Server.people.set_role(office.editor_id, :viewer))
    expect office.report("A", 5) fails e and e.kind is :forbidden
    expect office.entry("A").editor == "pia"
  })
}

test "an invitation that's been withdrawn lets nobody in" with scenarios {
  play(() => {
    (admin, since) = (signed_in("admin"), checkpoint())
    admin.send(Server.people.invite("ann", "ann@example.com", :managing_editor))
    code = mailed_code("ann", since)
    admin.send(Server.people.withdraw(id_of(admin, "ann")))
    expect anonymous().send(Server.reset.set_password(code, "a-password")) fails e
      and e.kind is :invalid
    expect admin.send(Server.people.list()).map(it => it.email) == ["admin@example.com"]
  })
}

// ## Names

fn rename(person: TestClient, name: Str) {
  _ = person.send(Server.account.rename(Edit.of(person.send(Server.account.me()).name, name)))
}

test "nobody is renamed or invited under a colleague's name, even if they've left" with scenarios {
  play(() => {
    ((pia, pia_id), (raj, _), admin) = (invited("pia"), invited("raj"), signed_in("admin"))
    rename(pia, "Pia")
    if each(false, true) { admin.send(Server.people.set_disabled(pia_id, true)) }

    (taken, since) = ("Another account has that name.", checkpoint())
    for name in ["Pia", " pia "] { expect rename(raj, name) fails e and e.message == taken }
    expect admin.send(Server.people.invite("PIA", "new@example.com", :viewer)) fails e
      and e.message == taken
    wait(1m)
    expect since.outgoing_calls("MAIL").is_empty()

    for name in ["RAJ", "Pia K."] { rename(raj, name) }
    expect admin.send(Server.people.list()).map(it => it.name).sorted()
      == ["Managing editor", "Pia", "Pia K."]
  })
}

test "an invitation holds its name until it's withdrawn, and can be sent again"
    with scenarios, test_tabs {
  play(() => {
    (raj, admin) = (invited("raj").0, signed_in("admin"))
    for name in ["Ann", "Ann", "ANN"] {
      admin.send(Server.people.invite(name, "ann@example.com", :viewer))
    }

    expect admin.send(Server.people.invite("Raj", "ann@example.com", :viewer)) fails e
      and e.kind is :invalid

    tab = raj.open_tab("/account")
    tab.type("Your name", "Ann")
    tab.click("Save name")
    expect tab.is_visible("Another account has that name.")
    admin.send(Server.people.withdraw(id_of(admin, "ann")))
    tab.click("Save name")
    expect raj.send(Server.account.me()).name == "Ann"
  })
}

test "each ADMIN_EMAIL's managing editor gets a name of their own" with scenarios {
  play(() => {
    for name in ["second", "third"] { start(["ADMIN_EMAIL={name}@example.com"]) }
    expect signed_in("third").send(Server.people.list()).map(it => it.name).sorted()
      == ["Managing editor", "Managing editor 2", "Managing editor 3"]
  })
}
