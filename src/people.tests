import calls { Edit }
import test_tabs { BrowserTab, css, open_tab }
import server/scenarios { TestClient, anonymous, checkpoint, kill, start }
import ./account { mailed_code, signed_in }
import ./browsing { choose, country_tab }
import ./main { play }
import ./people
import ./reset
import ./roles { Role }
import ./sample {
  add_country, add_task, all_jobs, complete, job_named, planned, race, remove_country, seen_job,
  send_back, take_on, waive_for,
}
import ./work

// Returns someone whom the lead has invited, and their account's id.
pub fn invited(name: Str, role: Role = :member) -> (TestClient, Text) {
  (lead, since) = (signed_in("lead"), checkpoint())
  lead.send(Server.people.invite(name, "{name}@example.com", role))
  anonymous().send(Server.reset.set_password(mailed_code(name, since), "a-password"))
  (signed_in(name), id_of(lead, name))
}

fn id_of(lead: TestClient, name: Str) -> Text {
  everyone = lead.send(Server.people.list())
  copy (everyone.first_where(it => it.email == "{name}@example.com") else panic("not listed")).id
}

test "a lead invites someone as a lead, demotes them, and disables them" with scenarios, test_tabs {
  play(() => {
    (office, since) = (signed_in("lead").open_tab("/account"), checkpoint())
    office.click("People")
    office.type("Their name", "ann")
    office.type("Their email", "ann@example.com")
    office.type("Their role", "lead")
    office.click("Invite")
    anonymous().send(Server.reset.set_password(mailed_code("ann", since), "a-password"))

    ann = signed_in("ann")
    expect ann.send(Server.people.list()).size == 2
    office.click("Make ann@example.com member")
    expect ann.send(Server.people.list()) fails e and e.kind is :forbidden
    office.click("Disable ann@example.com")
    expect ann.send(Server.people.list()) fails e and e.kind is :signed_out
  })
}

test "a member can't list, invite, promote or disable anyone" with scenarios {
  play(() => {
    ((ann, ann_id), (_, bo_id)) = (invited("ann"), invited("bo"))
    inviting = Server.people.invite("cy", "cy@example.com", :member)
    expect ann.send(inviting) fails e and e.kind is :forbidden
    expect ann.send(Server.people.list()) fails e and e.kind is :forbidden
    expect ann.send(Server.people.set_role(ann_id, :lead)) fails e and e.kind is :forbidden
    expect ann.send(Server.people.set_disabled(bo_id, true)) fails e and e.kind is :forbidden
  })
}

test "a lead can disable another, even the first, but not themselves" with scenarios {
  play(() => {
    ((ann, ann_id), first) = (invited("ann", :lead), signed_in("lead"))
    ann.send(Server.people.set_disabled(id_of(ann, "lead"), true))
    expect first.send(Server.people.list()) fails e and e.kind is :signed_out
    expect ann.send(Server.people.set_disabled(ann_id, true)) fails e and e.kind is :forbidden
  })
}

test "no job is left waiting on someone who has been disabled" with scenarios {
  play(() => {
    (lead, (ann, ann_id)) = (planned(), invited("ann"))
    take_on(lead, "Tax for Austria")
    take_on(ann, "Tax for France")
    complete(ann, ["Tax for Mexico"])
    lead.send(Server.people.set_disabled(ann_id, true, jobs_agreed: 1))
    expect job_named(lead, "Tax for Austria").status is :claimed
    expect job_named(lead, "Tax for France").status is :unclaimed
    expect job_named(lead, "Tax for Mexico").owner == "ann"

    send_back(lead, "Tax for Mexico")
    expect job_named(lead, "Tax for Mexico").owner_id is none
    expect lead.send(Server.work.assign(seen_job(lead, "Tax for France"), ann_id)) fails e
      and e.message == "That person isn't on the team any more."
  })
}

test "withdrawing an invitation frees the jobs that were waiting for that person" with scenarios {
  play(() => {
    lead = planned()
    lead.send(Server.people.invite("cy", "cy@example.com", :member))
    lead.send(Server.work.assign(seen_job(lead, "Tax for France"), id_of(lead, "cy")))
    lead.send(Server.people.withdraw(id_of(lead, "cy"), jobs_agreed: 1))
    expect job_named(lead, "Tax for France").status is :unclaimed
  })
}

test "a claim that races its maker's leaving doesn't leave them the job" with scenarios {
  set_time_limit(2m)
  play(() => {
    (lead, (ann, ann_id)) = (signed_in("lead"), invited("ann"))
    add_task(lead, :country, "Tax", 3)
    add_country(lead, "Chile", ["Spanish"], "CLP")
    claiming = Server.work.claim_job(seen_job(lead, "Tax for Chile"))
    disabling = Server.people.set_disabled(ann_id, true, jobs_agreed: 1)
    (claimed, disabled) =
      race(each(-5..=5), () => ann.post_call(claiming), () => lead.post_call(disabling))
    expect claimed.status() is 200 | 401 and disabled.status() == 200
    expect job_named(lead, "Tax for Chile").owner_id is none
  })
}

// ## Names

fn taking_name(person: TestClient, name: UserName) -> calls.ExportCall<UserName> {
  Server.account.rename(Edit.of(person.send(Server.account.me()).name, name))
}

fn everyones_names(lead: TestClient) -> List<Text> {
  lead.send(Server.people.list()).map(it => it.name)
}

test "nobody takes a name that someone else has, even someone who is disabled" with scenarios {
  play(() => {
    (lead, (_, ann_id), (bo, _)) = (signed_in("lead"), invited("ann"), invited("bo"))
    for is_disabled in [false, true] {
      lead.send(Server.people.set_disabled(ann_id, is_disabled))
      for name in ["expansion  LEAD", "Ann"] {
        expect bo.send(taking_name(bo, name)) fails e
          and e.message == "Someone else already has that name."
      }
    }

    expect bo.send(taking_name(bo, "BO")) == "BO"
  })
}

test "an invitation holds a name until it's withdrawn, and can be sent again"
    with scenarios, test_tabs {
  play(() => {
    (lead, _, (bo, _), since) = (planned(), invited("ann"), invited("bo"), checkpoint())
    office = lead.open_tab("/people")
    office.type("Their name", "Ann")
    office.type("Their email", "annk@example.com")
    office.click("Invite")
    expect office.texts(css(".field-error")) == ["Someone else already has that name."]
    scenarios.wait(1m)
    expect everyones_names(lead).size == 3
      and since.outgoing_calls("MAIL annk@example.com").is_empty()

    inviting = Server.people.invite("Ann K", "annk@example.com", :member)
    lead.send(inviting)
    (first_code, later) = (mailed_code("annk", since), checkpoint())
    lead.send(inviting)
    expect mailed_code("annk", later) != first_code
    expect bo.send(taking_name(bo, "Ann K")) fails e and e.kind is :invalid
    lead.send(Server.people.withdraw(id_of(lead, "annk")))
    _ = bo.send(taking_name(bo, "Ann K"))

    tab = country_tab(lead, "France")
    choose(tab, "Tax for France", "Assign…")
    expect tab.texts(css("option")) == [
      "Nobody",
      "Expansion lead (lead@example.com)",
      "ann (ann@example.com)",
      "Ann K (bo@example.com)",
    ]
  })
}

test "each lead who's added at start-up gets a name that nobody has" with scenarios {
  play(() => {
    (bo, _) = invited("bo")
    _ = bo.send(taking_name(bo, "EXPANSION LEAD 3"))
    for name in ["second", "third", "third"] { start(["ADMIN_EMAIL={name}@example.com"]) }
    expect everyones_names(signed_in("third"))
      == ["Expansion lead", "EXPANSION LEAD 3", "Expansion lead 2", "Expansion lead 4"]
  })
}

test "of a member and an invitation that want one name at once, just one gets it" with scenarios {
  set_time_limit(2m)
  play(() => {
    (lead, (bo, _)) = (signed_in("lead"), invited("bo"))
    (taking, inviting) =
      (taking_name(bo, "Cy"), Server.people.invite("CY", "cy@example.com", :member))
    (took, invited_them) =
      race(each(-2..=2), () => bo.post_call(taking), () => lead.post_call(inviting))
    expect [took.status(), invited_them.status()].sorted() == [200, 400]
    expect everyones_names(lead)[1..] == if took.status() == 200 { ["Cy"] } else { ["bo", "CY"] }
  })
}

// ## Invitations

// Returns the code in their link.
fn invite_from(sender: TestClient, name: Str, role: Role = :member) -> Text {
  since = checkpoint()
  sender.send(Server.people.invite(name, "{name}@example.com", role))
  mailed_code(name, since)
}

// The same, for a link that they ask for themselves. They get one in ten minutes at most.
fn ask_for_link(name: Str) -> Text {
  scenarios.wait(11m)
  since = checkpoint()
  anonymous().send(Server.reset.send_link("{name}@example.com"))
  mailed_code(name, since)
}

fn accept(code: Str) {
  anonymous().send(Server.reset.set_password(code, "a-password"))
}

fn can_sign_in(name: Str) -> Bool {
  anonymous().post_call(Server.account.sign_in("{name}@example.com", "a-password")).status() == 200
}

fn invitations_in(office: BrowserTab) -> List<Text> {
  office.reload()
  office.texts(css(".person small, .person .badge"))
    .filter(it => it.starts_with("Invited by") or it == "Can't be accepted")
}

fn marked_void(lead: TestClient) -> List<Text> {
  lead.send(Server.people.list()).filter(it => it.is_invitation_void).map(it => it.name)
}

const void_refusal = "This invitation can no longer be accepted. Ask for a new invitation."

test "a disabled lead's invitation is refused, until another lead sends it again"
    with scenarios, test_tabs {
  play(() => {
    (lead, (bo, bo_id)) = (planned(), invited("bo", :lead))
    code = invite_from(bo, "cy", :lead)
    bo.send(Server.work.assign(seen_job(bo, "Tax for Austria"), id_of(bo, "cy")))
    office = lead.open_tab("/people")
    expect invitations_in(office) == ["Invited by bo"]
    office.click("Disable bo@example.com")
    expect accept(code) fails e and e.message == void_refusal
    kill()
    start([])
    expect accept(code) fails e and e.message == void_refusal

    tab = open_tab("/reset#{ask_for_link("cy")}", browser: "cy's")
    tab.type("Password", "a-password")
    tab.click("Set password")
    expect tab.is_visible(void_refusal) and not can_sign_in("cy")
    expect job_named(lead, "Tax for Austria").owner == "cy"
    expect invitations_in(office)
      == ["Invited by bo, who is disabled or no longer a lead", "Can't be accepted"]

    new_code = invite_from(lead, "cy")
    expect invitations_in(office) == ["Invited by Expansion lead"]
    accept(new_code)
    expect invitations_in(office).is_empty()
    me = signed_in("cy").send(Server.account.me())
    expect not me.is_lead and job_named(lead, "Tax for Austria").owner_id == me.id
  })
}

test "a demoted lead's invitation waits until they're a lead again, and nobody else's does"
    with scenarios {
  play(() => {
    (lead, (bo, bo_id)) = (signed_in("lead"), invited("bo", :lead))
    (cys, dis, eds) = (invite_from(bo, "cy"), invite_from(bo, "di"), invite_from(lead, "ed"))
    accept(dis)
    lead.send(Server.people.set_role(bo_id, :member))
    expect marked_void(lead) == ["cy"]
    expect accept(cys) fails e and e.message == void_refusal
    accept(eds)
    expect ["cy", "di", "ed"].map(it => can_sign_in(it)) == [false, true, true]

    // Di has accepted, so she can still replace a forgotten password.
    accept(ask_for_link("di"))
    lead.send(Server.people.set_role(bo_id, :lead))
    expect marked_void(lead).is_empty()
    accept(cys)
    expect can_sign_in("cy")
  })
}

test "accepting an invitation as its sender is disabled either joins or is refused whole"
    with scenarios {
  set_time_limit(2m)
  play(() => {
    (lead, (bo, bo_id)) = (signed_in("lead"), invited("bo", :lead))
    accepting = Server.reset.set_password(invite_from(bo, "cy", :lead), "a-password")
    disabling = Server.people.set_disabled(bo_id, true)
    (accepted, disabled) =
      race(each(-2..=2), () => anonymous().post_call(accepting), () => lead.post_call(disabling))
    has_joined = can_sign_in("cy")
    expect disabled.status() == 200
    expect if has_joined { accepted.status() == 200 } else { accepted.contains(void_refusal) }
    expect marked_void(lead) == if has_joined { [] } else { ["cy"] }
  })
}

type Sender = first_lead | bo

// What can happen between Bo's inviting Cy and Cy's following a link.
type Interlude =
  | bo_is_disabled(Bool)
  | bo_is_made(Role)
  | cy_is_made(Role)
  | invited_again(Sender)
  | deleted_and_invited(Sender)
  | cy_asks_for_link
  | restart

type Interludes = List<Interlude> where it.size <= 8

test "someone joins just if whoever last invited them is a lead who isn't disabled" (
  interludes: Interludes,
) with scenarios {
  set_time_limit(5m)
  play(() => {
    (lead, (_, bo_id)) = (signed_in("lead"), invited("bo", :lead))
    var code = invite_from(signed_in("bo"), "cy", :lead), last_sender = Sender.bo
    var is_bo_disabled = false, bos_role = Role.lead
    for interlude in interludes {
      match interlude {
        :bo_is_disabled(is_disabled) => {
          lead.send(Server.people.set_disabled(bo_id, is_disabled))
          is_bo_disabled = is_disabled
        }
        :bo_is_made(role) => {
          lead.send(Server.people.set_role(bo_id, role))
          bos_role = role
        }
        :cy_is_made(role) => lead.send(Server.people.set_role(id_of(lead, "cy"), role))
        :invited_again(sender) | :deleted_and_invited(sender) => {
          if sender is :bo and (is_bo_disabled or bos_role is :member) { continue }
          if interlude is :deleted_and_invited(_) {
            lead.send(Server.people.withdraw(id_of(lead, "cy")))
          }

          code = invite_from(if sender is :bo { signed_in("bo") } else { lead }, "cy")
          last_sender = sender
        }
        :cy_asks_for_link => code = ask_for_link("cy")
        :restart => {
          kill()
          start([])
        }
      }
    }

    may_join = last_sender is :first_lead or (bos_role is :lead and not is_bo_disabled)
    expect marked_void(lead) == if may_join { [] } else { ["cy"] }
    reply = anonymous().post_call(Server.reset.set_password(code, "a-password"))
    expect can_sign_in("cy") == may_join
    expect if may_join { reply.status() == 200 } else { reply.contains(void_refusal) }
  })
}

// ## Asking before jobs are freed

fn question_in(office: BrowserTab) -> Text { office.texts(css("dialog")).join("") }

fn owners(client: TestClient, jobs: [Str]) -> List<Text> {
  jobs.map(it => job_named(client, it).owner)
}

test "Disable asks first if someone has unfinished jobs, and Cancel changes nothing"
    with scenarios, test_tabs {
  jobs: [Str] = ["Translate for German", "Support for German", "Tax for Austria"]
  play(() => {
    (lead, (ann, _), (bo, _)) = (planned(), invited("ann"), invited("bo", :lead))
    for job in jobs[..2] { take_on(ann, job) }
    complete(ann, jobs[2..])
    office = lead.open_tab("/people")
    office.click("Disable ann@example.com")
    expect office.is_visible("Disable ann?")
    expect office.is_visible("2 jobs will become unclaimed, and Enable won't give them back.")
    office.click("Cancel")
    expect owners(ann, jobs) == ["ann", "ann", "ann"]

    office.click("Disable ann@example.com")
    office.click("Disable them")
    expect ann.send(Server.account.me()) fails e and e.kind is :signed_out
    expect jobs.map(it => job_named(lead, it).status) == [:unclaimed, :unclaimed, :finished]
    expect job_named(lead, jobs[2]).owner == "ann"

    office.click("Disable bo@example.com")
    expect question_in(office) == ""
    expect bo.send(Server.account.me()) fails e and e.kind is :signed_out
  })
}

test "deleting an invitation asks first if that person has been assigned a job"
    with scenarios, test_tabs {
  play(() => {
    lead = planned()
    for name in ["cy", "di"] { _ = invite_from(lead, name) }
    lead.send(Server.work.assign(seen_job(lead, "Tax for Austria"), id_of(lead, "cy")))
    office = lead.open_tab("/people")
    office.click("Delete cy@example.com")
    expect office.is_visible("Delete the invitation for cy?")
    expect office.is_visible(
      "1 job will become unclaimed, and inviting them again won't give it back."
    )
    office.click("Cancel")
    expect owners(lead, ["Tax for Austria"]) == ["cy"]

    office.click("Delete cy@example.com")
    office.click("Delete it")
    office.click("Delete di@example.com")
    expect everyones_names(lead) == ["Expansion lead"]
    expect job_named(lead, "Tax for Austria").status is :unclaimed
  })
}

test "a job that's claimed while the question is open isn't freed until it's been counted"
    with scenarios, test_tabs {
  jobs: [Str] = ["Tax for Austria", "Tax for France"]
  play(() => {
    (lead, (ann, _)) = (planned(), invited("ann"))
    take_on(ann, jobs[0])
    office = lead.open_tab("/people")
    office.click("Disable ann@example.com")
    take_on(ann, jobs[1])
    office.click("Disable them")
    expect office.is_visible("ann now has 2 unfinished jobs, so nothing was changed. Try again.")
    expect owners(ann, jobs) == ["ann", "ann"]

    office.click("Disable ann@example.com")
    expect question_in(office).contains("2 jobs will become unclaimed")
    ann.send(Server.work.finish(seen_job(ann, jobs[0])))
    office.click("Disable them")
    expect jobs.map(it => job_named(lead, it).status) == [:finished, :unclaimed]
  })
}

test "of a first claim and a Disable that didn't ask, just one succeeds" with scenarios {
  set_time_limit(2m)
  play(() => {
    (lead, (ann, ann_id)) = (planned(), invited("ann"))
    claiming = Server.work.claim_job(seen_job(lead, "Tax for France"))
    disabling = Server.people.set_disabled(ann_id, true)
    (claimed, disabled) =
      race(each(-2..=2), () => ann.post_call(claiming), () => lead.post_call(disabling))
    expect (claimed.status(), disabled.status()) is (200, 400) | (401, 200)
    expect job_named(lead, "Tax for France").owner_id
      == if claimed.status() == 200 { some(ann_id) } else { none }
  })
}

// Each way that Cy can hold a job. `unlisted` is one whose last country has been removed.
table Holding | job: Str {
  assigned    | "Tax for Austria"
  reopened    | "Payouts for EUR"
  waived      | "Support for German"
  unlisted    | "Translate for Spanish"
  finished    | "Tax for France"
}

// This finds the buttons by itself, so it covers any that's added to a person's row.
test "no button under People takes someone's jobs unless it has said how many, and been accepted" (
  holdings: Set<Holding>,
  has_joined: Bool,
  nth_button: u8,
  is_accepted: Bool,
) with scenarios, test_tabs {
  set_time_limit(5m)
  play(() => {
    lead = planned()
    code = invite_from(lead, "cy")
    if has_joined { accept(code) }
    (cy_id, office) = (id_of(lead, "cy"), lead.open_tab("/people"))
    for holding in holdings {
      if holding is :reopened | :finished {
        complete(if has_joined { signed_in("cy") } else { lead }, [holding.job])
        if holding is :finished { continue }
        send_back(lead, holding.job)
      }

      lead.send(Server.work.assign(seen_job(lead, holding.job), cy_id))
      if holding is :waived { waive_for(lead, holding.job, none) }
    }

    held = all_jobs(lead).count(it => it.owner_id == cy_id)
    remove_country(lead, "Mexico")
    buttons = office.texts(css(".person button"))
    office.click(css(".person button", text: buttons[Int(nth_button) % buttons.size]))
    question = question_in(office)
    if question != "" {
      office.click(if is_accepted { css("dialog .danger") } else { "Cancel" })
    }

    add_country(lead, "Spain", ["Spanish"], "EUR")
    lost = held - all_jobs(lead).count(it => it.owner_id == cy_id)
    expect (lost > 0) == (question != "" and is_accepted)
    expect lost == 0 or question.contains("{lost.with_noun("job", "jobs")} will become unclaimed")
  })
}
