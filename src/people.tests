import test_tabs { open_tab }
import server/scenarios { anonymous, checkpoint }
import ./main { play }
import ./people
import ./reset
import ./testing/accounts { id_of, invited, mailed_code, signed_in }

test "the foreman invites another, demotes them, and disables them" with scenarios, test_tabs {
  play(() => {
    (office, since) = (signed_in("foreman").open_tab("/"), checkpoint())
    office.click("Account")
    office.click("People")
    office.type("Their name", "ann")
    office.type("Their email", "ann@example.com")
    office.type("Their role", "foreman")
    office.click("Invite")
    anonymous().send(Server.reset.set_password(mailed_code("ann", since), "a-password"))

    ann = signed_in("ann")
    expect ann.send(Server.people.list()).size == 2
    office.click("Change ann@example.com")
    office.click("Make sawyer")
    expect ann.send(Server.account.me()).role is :sawyer
    expect ann.send(Server.people.list()) fails e and e.kind is :forbidden
    office.click("Change ann@example.com")
    office.click("Disable")
    expect ann.send(Server.people.list()) fails e and e.kind is :signed_out
  })
}

test "only the foreman can invite, give a role or disable anyone" with scenarios {
  play(() => {
    ((ann, ann_id), (_, bo_id)) = (invited("ann", :sawyer), invited("bo"))
    for call in [
      Server.people.invite("cy", "cy@example.com", :bench_hand),
      Server.people.set_role(ann_id, :foreman),
      Server.people.set_disabled(bo_id, true),
    ] {
      expect ann.send(call) fails e and e.kind is :forbidden
    }
  })
}

test "a foreman can disable another, even the first, but not themselves" with scenarios {
  play(() => {
    ((ann, ann_id), first) = (invited("ann", :foreman), signed_in("foreman"))
    ann.send(Server.people.set_disabled(id_of(ann, "foreman"), true))
    expect first.send(Server.people.list()) fails e and e.kind is :signed_out
    expect ann.send(Server.people.set_disabled(ann_id, true)) fails e and e.kind is :forbidden
  })
}
