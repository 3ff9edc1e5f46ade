import test_tabs { open_tab }
import server/scenarios { TestClient, anonymous, checkpoint }
import ./account { mailed_code, signed_in }
import ./main { play }
import ./people
import ./reset
import ./roles { Role }
import ./sample {
  add_country, add_task, complete, job_named, planned, race, seen_job, send_back, take_on,
}
import ./work

// Returns someone whom the lead has invited, and their account's id.
pub fn invited(name: Str, role: Role = :member) -> (TestClient, Text) {
  (lead, since) = (signed_in("lead"), checkpoint())
  lead.send(Server.people.invite(name, "{name}@example.com", role))
  anonymous().send(Server.reset.set_password(mailed_code(name, since), "a-password"))
  (signed_in(name), id_of(lead, name))
}

fn id_of(lead: TestClient, name: Str) -> Text {
  everyone = lead.send(Server.people.list())
  copy (everyone.first_where(it => it.email == "{name}@example.com") else panic("not listed")).id
}

test "a lead invites someone as a lead, demotes them, and disables them" with scenarios, test_tabs {
  play(() => {
    (office, since) = (signed_in("lead").open_tab("/account"), checkpoint())
    office.click("People")
    office.type("Their name", "ann")
    office.type("Their email", "ann@example.com")
    office.type("Their role", "lead")
    office.click("Invite")
    anonymous().send(Server.reset.set_password(mailed_code("ann", since), "a-password"))

    ann = signed_in("ann")
    expect ann.send(Server.people.list()).size == 2
    office.click("Make ann@example.com member")
    expect ann.send(Server.people.list()) fails e and e.kind is :forbidden
    office.click("Disable ann@example.com")
    expect ann.send(Server.people.list()) fails e and e.kind is :signed_out
  })
}

test "a member can't list, invite, promote or disable anyone" with scenarios {
  play(() => {
    ((ann, ann_id), (_, bo_id)) = (invited("ann"), invited("bo"))
    inviting = Server.people.invite("cy", "cy@example.com", :member)
    expect ann.send(inviting) fails e and e.kind is :forbidden
    expect ann.send(Server.people.list()) fails e and e.kind is :forbidden
    expect ann.send(Server.people.set_role(ann_id, :lead)) fails e and e.kind is :forbidden
    expect ann.send(Server.people.set_disabled(bo_id, true)) fails e and e.kind is :forbidden
  })
}

test "a lead can disable another, even the first, but not themselves" with scenarios {
  play(() => {
    ((ann, ann_id), first) = (invited("ann", :lead), signed_in("lead"))
    ann.send(Server.people.set_disabled(id_of(ann, "lead"), true))
    expect first.send(Server.people.list()) fails e and e.kind is :signed_out
    expect ann.send(Server.people.set_disabled(ann_id, true)) fails e and e.kind is :forbidden
  })
}

test "no job is left waiting on someone who has been disabled" with scenarios {
  play(() => {
    (lead, (ann, ann_id)) = (planned(), invited("ann"))
    take_on(lead, "Tax for Austria")
    take_on(ann, "Tax for France")
    complete(ann, ["Tax for Mexico"])
    lead.send(Server.people.set_disabled(ann_id, true))
    expect job_named(lead, "Tax for Austria").status is :claimed
    expect job_named(lead, "Tax for France").status is :unclaimed
    expect job_named(lead, "Tax for Mexico").owner == "ann"

    send_back(lead, "Tax for Mexico")
    expect job_named(lead, "Tax for Mexico").owner_id is none
    expect lead.send(Server.work.assign(seen_job(lead, "Tax for France"), ann_id)) fails e
      and e.message == "That person isn't on the team any more."
  })
}

test "withdrawing an invitation frees the jobs that were waiting for that person" with scenarios {
  play(() => {
    lead = planned()
    lead.send(Server.people.invite("cy", "cy@example.com", :member))
    lead.send(Server.work.assign(seen_job(lead, "Tax for France"), id_of(lead, "cy")))
    lead.send(Server.people.withdraw(id_of(lead, "cy")))
    expect job_named(lead, "Tax for France").status is :unclaimed
  })
}

test "a claim that races its maker's leaving doesn't leave them the job" with scenarios {
  set_time_limit(2m)
  play(() => {
    (lead, (ann, ann_id)) = (signed_in("lead"), invited("ann"))
    add_task(lead, :country, "Tax", 3)
    add_country(lead, "Chile", ["Spanish"], "CLP")
    claiming = Server.work.claim_job(seen_job(lead, "Tax for Chile"))
    disabling = Server.people.set_disabled(ann_id, true)
    (claimed, disabled) =
      race(each(-5..=5), () => ann.post_call(claiming), () => lead.post_call(disabling))
    expect claimed.status() is 200 | 401 and disabled.status() == 200
    expect job_named(lead, "Tax for Chile").owner_id is none
  })
}
