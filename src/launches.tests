import calls { Edit }
import tasks
import server/scenarios
import ./account { joined }
import ./countries { CountryDetails }
import ./main { play }
import ./sample {
  austrias_jobs, complete, country_named, job_named, launch, planned, seen_job, send_back,
}
import ./work

with scenarios

test "only the lead can launch a country, and only once all of its jobs are finished" {
  play(() => {
    (lead, ann) = (planned(), joined("ann"))
    missing = austrias_jobs[each(0..4)]
    complete(ann, austrias_jobs.filter(it => it != missing))
    expect launch(lead, "Austria") fails e
      and e.message == "Austria can't launch: 1 job is still unfinished."
    complete(ann, [missing])
    expect launch(ann, "Austria") fails e
      and e.message == "Only the lead can mark a country launched."
    launch(lead, "Austria")
    expect launch(lead, "Austria") fails e and e.message == "Austria has already launched."
  })
}

test "a reopened job stops the next country that shares it, and leaves the first launched" {
  play(() => {
    (lead, german) = (planned(), "Translate for German")
    complete(lead, austrias_jobs + ["Tax for Germany"])
    launch(lead, "Austria")
    send_back(lead, german)
    expect launch(lead, "Germany") fails e
      and e.message == "Germany can't launch: “Translate” for German has been reopened."
    expect country_named(lead, "Austria").launched_at is not none
    lead.send(Server.work.finish(seen_job(lead, german)))
    launch(lead, "Germany")
  })
}

test "a launch that races a reopening is either saved first or refused" {
  play(() => {
    (lead, ann, payouts) = (planned(), joined("ann"), "Payouts for EUR")
    complete(ann, austrias_jobs)
    launching = Server.launches.mark(Seen.of(country_named(lead, "Austria")))
    reopening = Server.work.reopen(seen_job(ann, payouts), "Refunds fail")
    simulate(only: [], () => {
      replies = tasks.map_index(2, i => if i == 0 {
        lead.post_call(launching)
      } else {
        ann.post_call(reopening)
      })

      is_launched = country_named(lead, "Austria").launched_at is not none
      expect is_launched == (replies[0].status() == 200)
      expect is_launched != replies[0].contains("has been reopened")
      expect job_named(lead, payouts).status is :reopened
    })
  })
}

test "a launched country can be renamed, but not changed or removed until that's undone" {
  play(() => {
    lead = planned()
    complete(lead, austrias_jobs)
    launch(lead, "Austria")
    ShownCountry { id, details, .. } = country_named(lead, "Austria")
    renamed = CountryDetails { ..details, name: "Österreich" }
    _ = lead.send(Server.countries.update(id, Edit.of(details, renamed)))

    seen = Seen.of(country_named(lead, "Österreich"))
    changing = Server.countries.update(id, Edit.of(renamed, CountryDetails {
      ..renamed,
      currencies: ["CHF"],
    }))

    expect lead.send(changing) fails e and e.message.contains("Undo its launch")
    expect lead.send(Server.countries.remove(seen)) fails e
      and e.message.contains("Undo its launch")
    lead.send(Server.launches.undo(seen))
    _ = lead.send(changing)
  })
}

test "a launch that arrives again after it was undone isn't repeated" {
  play(() => {
    lead = planned()
    complete(lead, austrias_jobs)
    launching = Server.launches.mark(Seen.of(country_named(lead, "Austria")))
    lead.send(launching)
    lead.send(Server.launches.undo(Seen.of(country_named(lead, "Austria"))))
    expect lead.send(launching) fails e and e.code == "changed_elsewhere"
  })
}
