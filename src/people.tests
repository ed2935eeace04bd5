import tasks
import test_tabs { css }
import server/scenarios { TestClient, anonymous, checkpoint }
import ./account { mailed_code, signed_in }
import ./main { play }
import ./people
import ./reset
import ./roles { Role }
import ./testing/refusals { refusal }

// Returns someone whom the chair has invited, and their account's id.
pub fn invited(name: Str, role: Role = :student) -> (TestClient, Text) {
  (chair, since) = (signed_in("chair"), checkpoint())
  chair.send(Server.people.invite(name, "{name}@example.com", role))
  anonymous().send(Server.reset.set_password(mailed_code(name, since), "a-password"))
  (signed_in(name), id_of(chair, name))
}

pub fn id_of(staff: TestClient, name: Str) -> Text {
  everyone = staff.send(Server.people.list())
  copy (everyone.first_where(it => it.email == "{name}@example.com") else panic("not listed")).id
}

test "the chair invites a teacher, demotes them, and disables them" with scenarios, test_tabs {
  play(() => {
    (office, since) = (signed_in("chair").open_tab("/account"), checkpoint())
    office.click("People")
    office.click("Invite someone")
    office.type("Their name", "ann")
    office.type("Their email", "ann@example.com")
    office.type("Their role", "teacher")
    office.click("Invite")
    anonymous().send(Server.reset.set_password(mailed_code("ann", since), "a-password"))

    ann = signed_in("ann")
    expect ann.send(Server.people.list()).size == 2
    office.click("Change ann@example.com")
    office.click("Make student")
    expect ann.send(Server.people.list()) fails e and e.kind is :forbidden
    office.click("Change ann@example.com")
    office.click("Disable")
    expect ann.send(Server.people.list()) fails e and e.kind is :signed_out
  })
}

test "a teacher can't give a role, or change another teacher or the chair" with scenarios {
  play(() => {
    ((ann, _), _) = (invited("ann", :teacher), invited("bo", :teacher))
    inviting = Server.people.invite("cy", "cy@example.com", :teacher)
    expect ann.send(inviting) fails e and e.kind is :forbidden
    for person in ann.send(Server.people.list()) {
      expect ann.send(Server.people.set_disabled(person.id, true)) fails e and e.kind is :forbidden
    }
  })
}

test "a chair can disable another, even the first, but not themselves" with scenarios {
  play(() => {
    ((ann, ann_id), first) = (invited("ann", :chair), signed_in("chair"))
    ann.send(Server.people.set_disabled(id_of(ann, "chair"), true))
    expect first.send(Server.people.list()) fails e and e.kind is :signed_out
    expect ann.send(Server.people.set_disabled(ann_id, true)) fails e and e.kind is :forbidden
  })
}

// ## When a chair goes

// Returns each invitation in People, as its name and its role.
fn invitations(chair: TestClient) -> List<Text> {
  waiting = chair.send(Server.people.list()).filter(it => it.is_invited)
  waiting.map(it => "{it.name} {it.role.name}").sorted()
}

// Returns the code in the link that they're mailed.
pub fn invite_by(staff: TestClient, name: Str, role: Role) -> Text {
  since = checkpoint()
  staff.send(Server.people.invite(name, "{name}@example.com", role))
  mailed_code(name, since)
}

pub fn is_accepted(code: Str) -> Bool {
  anonymous().send(Server.reset.set_password(code, "a-password")) catch _ { return false }
  true
}

test "a chair who is disabled or demoted can't come back by an invitation" with scenarios {
  play(() => {
    (chair, (cy, cy_id)) = (signed_in("chair"), invited("cy", :chair))
    codes = [
      invite_by(cy, "di", :chair),
      invite_by(cy, "ed", :student),
      invite_by(cy, "flo", :student),
    ]
    cy.send(Server.people.set_role(id_of(cy, "ed"), :teacher))
    chair.send(
      each(Server.people.set_disabled(cy_id, true), Server.people.set_role(cy_id, :teacher))
    )
    expect invitations(chair) == ["flo student"]
    expect codes.map(code => is_accepted(code)) == [false, false, true]
    expect is_accepted(invite_by(chair, "di", :chair))
      and is_accepted(invite_by(chair, "ed", :teacher))
  })
}

test "People warns that invitations go with a chair, and can be told no" with scenarios, test_tabs {
  play(() => {
    (chair, (cy, _)) = (signed_in("chair"), invited("cy", :chair))
    _ = invite_by(chair, "di", :teacher)
    tab = chair.open_tab("/people")
    (item, accept) = each(("Disable", "Disable them"), ("Make teacher", "Change their role"))
    for answer in ["Cancel", accept] {
      tab.click("Change cy@example.com")
      tab.click(item)
      expect tab.has_text(css("dialog"), "invitation to be a teacher or a chair will be withdrawn")
      expect cy.send(Server.account.me()).role is :chair and invitations(chair) == ["di teacher"]
      tab.click(answer)
    }

    expect invitations(chair).is_empty() and not tab.is_visible("di@example.com")
  })
}

test "an invitation that's sent just as its chair is removed doesn't stand" with scenarios {
  play(() => simulate(only: [], () => {
    (chair, (cy, cy_id)) = (signed_in("chair"), invited("cy", :chair))
    removal = each(Server.people.set_disabled(cy_id, true), Server.people.set_role(cy_id, :teacher))
    _ = tasks.all(
      () => refusal(() => cy.send(Server.people.invite("di", "di@example.com", :chair))),
      () => chair.send(removal),
    )
    expect invitations(chair).is_empty()
  }))
}

// ## Disabling

test "only a chair disables or enables a student" with scenarios {
  play(() => {
    (chair, (tess, _), (_, ann_id)) =
      (signed_in("chair"), invited("tess", :teacher), invited("ann"))
    expect tess.send(Server.people.set_disabled(ann_id, true)) fails e and e.kind is :forbidden
    chair.send(Server.people.set_disabled(ann_id, true))
    expect tess.send(Server.people.set_disabled(ann_id, false)) fails e and e.kind is :forbidden
    expect anonymous().send(Server.account.sign_in("ann@example.com", "a-password")) fails e
      and e.kind is :forbidden
    chair.send(Server.people.set_disabled(ann_id, false))
    expect signed_in("ann").send(Server.account.me()).name == "ann"
    expect is_accepted(invite_by(tess, "bo", :student))
  })
}

test "a teacher can't undo a disabled invitation by withdrawing it and inviting again"
    with scenarios {
  play(() => {
    (chair, (tess, _)) = (signed_in("chair"), invited("tess", :teacher))
    _ = invite_by(tess, "bo", :student)
    chair.send(Server.people.set_disabled(id_of(chair, "bo"), true))
    expect tess.send(Server.people.withdraw(id_of(tess, "bo"))) fails e and e.kind is :forbidden
    expect tess.send(Server.people.invite("bo", "bo@example.com", :student)) fails _
  })
}

test "all that a teacher is offered is to withdraw a student's invitation"
    with scenarios, test_tabs {
  play(() => {
    (chair, (tess, _), _) = (signed_in("chair"), invited("tess", :teacher), invited("ann"))
    _ = (
      invite_by(chair, "bo", :student),
      invite_by(chair, "cy", :student),
      invite_by(chair, "di", :teacher),
    )
    chair.send(Server.people.set_disabled(id_of(chair, "cy"), true))
    tab = tess.open_tab("/people")
    expect tab.count(css("tbody button[aria-label^=Change]")) == 1
    tab.click("Change bo@example.com")
    expect tab.texts(css("[role=menuitem]")) == ["Withdraw invitation"]
    tab.click("Withdraw invitation")
    expect invitations(chair) == ["cy student", "di teacher"]
  })
}
