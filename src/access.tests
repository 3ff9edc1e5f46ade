import calls
import server/access_test { Customer }
import server/scenarios { TestClient, anonymous, checkpoint }
import server/two_worlds
import ./account { joined, mailed_code, signed_in }
import ./main { play }
import ./people { invited }
import ./countries
import ./reset
import ./sample {
  add_country, add_task, complete, estimate_at, filled_in, planned, restore_for, seen_job, take_on,
  waive_for,
}
import ./work

// The team shares one plan, so this tests who is kept out of it, and what only a lead may use. It
// finds each export by itself, including any that's added later.
test "each route refuses those whom it isn't for" with scenarios {
  set_time_limit(5m)
  access_test.run(play, set_up_users, [:shared("/*")])
}

// This plays a scene twice, changing only an address, and fails if any route then sends an outsider
// something different.
test "only a lead can tell what a member's email address is" with scenarios {
  set_time_limit(5m)
  two_worlds.run(play, worlds => {
    (lead, (bo, _)) = (planned(), invited("bo"))
    take_on(bo, "Tax for Austria")
    complete(bo, ["Tax for France"])
    _ = worlds.secretly_either(
      owner: lead,
      outsiders: [bo, anonymous()],
      () => lead.post_call(Server.people.invite("Ann", "ann@example.com", :member)),
      () => lead.post_call(Server.people.invite("Ann", "amy@example.com", :member)),
    )
  })
}

test "a visitor can't tell which countries are planned" with scenarios {
  set_time_limit(5m)
  two_worlds.run(play, worlds => {
    (lead, visitor, since) = (planned(), anonymous(), checkpoint())
    lead.send(Server.people.invite("Cy", "cy@example.com", :member))
    code = mailed_code("cy", since)
    japan = filled_in(lead, "Japan", ["Japanese"], "JPY")
    _ = worlds.secretly(
      owner: lead,
      outsiders: [visitor],
      () => lead.post_call(Server.countries.add(japan)),
    )

    // The test can't make up a mailed code, so the visitor tries a wrong one and a real one.
    expect visitor.post_call(Server.reset.set_password("Japan", "a-password")).status() == 400
    expect visitor.post_call(Server.reset.set_password(code, "a-password")).status() == 200
  })
}

// What a member may use follows `except`, so that a route that's added later has to refuse them.
const only_for_leads = """
  /_calls/* except /_calls/account/* /_calls/reset/* /_calls/session /_calls/sign_out
  /_calls/countries/list /_calls/outlook/* /_calls/roadmap/* /_calls/task_list/list
  /_calls/job_lists/* /_calls/work/claim_job /_calls/work/hand_back /_calls/work/finish
  /_calls/work/reopen /_calls/activity/latest /_calls/languages/rename_count
  """

const only_for_the_team = """
  /_calls/* except /_calls/account/join /_calls/account/sign_in /_calls/reset/* /_calls/session
  /_calls/sign_out
  """

// This is called for each of two users, on one server.
fn set_up_users(name: Str) -> Customer {
  (member, signed_out, lead) = (joined(name), joined("old-{name}"), signed_in("lead"))
  expect signed_out.post("/_calls/sign_out", "").status() == 204
  (leaver, leaver_id) = invited("left-{name}", :lead)
  lead.send(Server.people.set_disabled(leaver_id, true))
  give_work(lead, name)
  Customer {
    people: [lead, copy member],
    refused: [
      (member, only_for_leads),
      (signed_out, only_for_the_team),
      (leaver, only_for_the_team),
    ],
  }
}

// The test can't make up a job's key, so this gives it jobs, and calls that it can copy. It only
// finds a working `assign` if the first job is left unfinished, and is assigned to nobody.
fn give_work(lead: TestClient, name: Str) {
  add_country(lead, name, ["German"], "EUR")
  add_task(lead, :country, "Tax {name}", 3)
  job: Text = "Tax {name} for {name}"
  estimate_at(lead, job, 3)
  lead.send(Server.work.assign(seen_job(lead, job), none))
  add_task(lead, :currency, "Payouts {name}", 5)
  complete(lead, ["Payouts {name} for EUR"])
  waive_for(lead, "Payouts {name} for EUR", none)
  restore_for(lead, "Payouts {name} for EUR", none)
}
