import calls { Edit }
import test_tabs
import server/saved_state
import server/scenarios
import ./account { joined, signed_in }
import ./browsing { enter_in, open_form }
import ./countries { CountryDetails }
import ./listing { ShownJob }
import ./main { play }
import ./sample {
  austrias_jobs, complete, country_named, deeds, entered, job_named, launch, planned, race,
  seen_job, send_back,
}
import ./task_list { TaskDetails }
import ./work

with scenarios

test "only the lead can launch a country, and only once all of its jobs are finished" {
  play(() => {
    (lead, ann) = (planned(), joined("ann"))
    missing = austrias_jobs[each(0..4)]
    complete(ann, austrias_jobs.filter(it => it != missing))
    expect launch(lead, "Austria") fails e
      and e.message == "Austria can't launch: 1 job is still unfinished."
    complete(ann, [missing])
    expect launch(ann, "Austria") fails e
      and e.message == "Only the lead can mark a country launched."
    launch(lead, "Austria")
    expect launch(lead, "Austria") fails e and e.message == "Austria has already launched."
  })
}

test "a reopened job stops the next country that shares it, and leaves the first launched" {
  play(() => {
    (lead, german) = (planned(), "Translate for German")
    complete(lead, austrias_jobs + ["Tax for Germany"])
    launch(lead, "Austria")
    send_back(lead, german)
    expect launch(lead, "Germany") fails e
      and e.message == "Germany can't launch: “Translate” for German has been reopened."
    expect country_named(lead, "Austria").launched_at is not none
    lead.send(Server.work.finish(seen_job(lead, german)))
    launch(lead, "Germany")
  })
}

test "a launch that races a reopening is either saved first or refused" {
  set_time_limit(2m)
  play(() => {
    (lead, ann, payouts) = (planned(), joined("ann"), "Payouts for EUR")
    complete(ann, austrias_jobs)
    launching = Server.launches.mark(Seen.of(country_named(lead, "Austria")))
    reopening = Server.work.reopen(seen_job(ann, payouts), "Refunds fail")
    (launch_reply, reopen_reply) =
      race(each(-5..=5), () => lead.post_call(launching), () => ann.post_call(reopening))
    is_launched = country_named(lead, "Austria").launched_at is not none
    expect is_launched == (launch_reply.status() == 200) and reopen_reply.status() == 200
    expect is_launched != launch_reply.contains("has been reopened")
    expect job_named(lead, payouts).status is :reopened

    // Whichever won, nothing was saved after the reopening.
    expect deeds(lead)[0] == "reopened “Payouts” for EUR"
  })
}

test "a launched country can be renamed, but not changed or removed until that's undone" {
  play(() => {
    lead = planned()
    complete(lead, austrias_jobs)
    launch(lead, "Austria")
    ShownCountry { id, details, .. } = country_named(lead, "Austria")
    renamed = CountryDetails { ..details, name: "Österreich" }
    _ = lead.send(Server.countries.update(id, Edit.of(details, renamed)))

    seen = Seen.of(country_named(lead, "Österreich"))
    changing = Server.countries.update(id, Edit.of(renamed, CountryDetails {
      ..renamed,
      currencies: ["CHF"],
    }))

    expect lead.send(changing) fails e and e.message.contains("Undo its launch")
    expect lead.send(Server.countries.remove(seen)) fails e
      and e.message.contains("Undo its launch")
    lead.send(Server.launches.undo(seen))
    _ = lead.send(changing)
  })
}

test "a launch that arrives again after it was undone isn't repeated" {
  play(() => {
    lead = planned()
    complete(lead, austrias_jobs)
    launching = Server.launches.mark(Seen.of(country_named(lead, "Austria")))
    lead.send(launching)
    lead.send(Server.launches.undo(Seen.of(country_named(lead, "Austria"))))
    expect lead.send(launching) fails e and e.code == "changed_elsewhere"
  })
}

// ## Every order

// The store makes one change at a time, so whatever people do at once happens in one of these
// orders. Each call is sent from a screen that was drawn before any of them.
type Rival = launches | reopens | adds_task | adds_language | removes_country

test "in every order of five calls at once, a launch succeeds just if it comes first" {
  rivals = nth_order(Rival.all, each(0..120))
  var db = state.empty_state(), tx = saved_state.fake_tx("", Moment.epoch(), roles.Role.lead.rank())
  user = backend.fake_user(state.add_accounts(edit tx, ["lena"])["lena"])
  saved_state.act_as(edit tx, user.id)

  chile = CountryDetails { name: "Chile", languages: entered(["Spanish"]), currencies: ["CLP"] }

  translate = TaskDetails { title: "Translate", days: 8, notes: "" }
  id = countries.add(user, edit db, edit tx, chile)
  key = (task_list.add(user, edit db, edit tx, :language, translate), Text("Spanish"))
  work.claim_job(user, edit db, edit tx, Seen.of(ShownJob {
    id: key,
    title: "Translate",
    revision: 0,
  }))

  work.finish(user, edit db, edit tx, Seen.of(ShownJob {
    id: key,
    title: "Translate",
    revision: 1,
  }))

  job = Seen.of(ShownJob { id: key, title: "Translate", revision: 2 })
  country = Seen.of(countries.shown(db, user, id, db.country(user, id)))
  bilingual = Edit.of(country.value.details, CountryDetails {
    ..chile,
    languages: entered(["Spanish", "Aymara"]),
  })

  var saved = List<Rival>()
  for rival in rivals {
    var after = copy db
    {
      match rival {
        :launches => mark(user, edit after, edit tx, country)
        :reopens => work.reopen(user, edit after, edit tx, job, "Typos")
        :adds_task => _ = task_list.add(user, edit after, edit tx, :country, translate)
        :adds_language => _ = countries.update(user, edit after, edit tx, id, bilingual)
        :removes_country => countries.remove(user, edit after, edit tx, country)
      }
    } catch _ {
      continue
    }

    saved_state.run_rules(db, after, edit tx)
    db = after
    saved.push(rival)
  }

  expect tx.broken_rule is none and saved[0] == rivals[0]
  expect saved.has(:launches) == (rivals[0] is :launches)
  if saved.has(:launches) {
    expect Set.of(saved) == Set.of([Rival.launches, :reopens, :adds_task])
  }
}

fn nth_order<T: Copy + Owned>(items: [T], number: Int) -> List<T> {
  var left: List<T> = copy items, order = List<T>(), rest = number
  while not left.is_empty() {
    choices = left.size
    order.push(left.remove(rest % choices))
    rest /= choices
  }

  order
}

expect Set.of(List.filled_by(120, n => nth_order(Rival.all, n))).size == 120

// ## The order of a launched country's languages

test "a launched country is saved with its languages and currencies in another order"
    with test_tabs {
  play(() => {
    lead = planned()
    tab = open_form(lead, :edit_country, "Switzerland")
    enter_in(tab, "Currencies", "EUR")
    tab.click("Save")
    complete(lead, austrias_jobs[..3])
    complete(lead, ["Translate for French", "Support for French"])
    complete(lead, ["Payouts for CHF", "Tax for Switzerland"])
    launch(lead, "Switzerland")
    scenarios.wait(48h)

    tab.reload()
    tab.click("Edit")
    tab.type("Name", "Schweiz")
    for (field, first) in [("Languages", "German"), ("Currencies", "CHF")] {
      tab.focus(field)
      tab.click("Remove: {first}")
      enter_in(tab, field, first)
    }

    tab.click("Save")
    expect not tab.is_visible("Save") and tab.is_visible("French, German · EUR, CHF")
    expect tab.is_visible("Launched on Mar 1, 2027") and tab.is_visible("0 days left")

    ShownCountry { id, details, .. } = country_named(lead, "Schweiz")
    for changed in [
      CountryDetails { ..details, languages: details.languages[..1] },
      CountryDetails { ..details, currencies: ["EUR", "CHF", "MXN"] },
    ] {
      expect lead.send(Server.countries.update(id, Edit.of(details, changed))) fails e
        and e.message == "Schweiz has launched. Undo its launch first."
    }
  })
}

// Every way to list one, two or all of three things.
fn arrangements(three: [Text]) -> List<List<Text>> {
  var all = Set<List<Text>>()
  for n in 0..6 {
    order = nth_order(three, n)
    for size in 1..=3 { _ = all.add(order[..size]) }
  }

  all.keys()
}

test "a launched country's edit is saved as entered just if it adds and removes nothing" {
  set_time_limit(2m)
  play(() => {
    lead = signed_in("lead")
    _ = lead.send(Server.countries.add(CountryDetails {
      name: "Switzerland",
      languages: entered(["French", "German"]),
      currencies: ["CHF", "EUR"],
    }))

    launch(lead, "Switzerland")
    for names in arrangements(["French", "German", "Italian"]) {
      for currencies in arrangements(["CHF", "EUR", "MXN"]) {
        was = country_named(lead, "Switzerland")
        edited = CountryDetails { ..was.details, languages: entered(names), currencies }
        reply = lead.post_call(Server.countries.update(was.id, Edit.of(was.details, edited)))
        now = country_named(lead, "Switzerland")
        if names.sorted() == ["French", "German"] and currencies.sorted() == ["CHF", "EUR"] {
          expect reply.status() == 200 and now.launched_at == was.launched_at
          expect now.details.languages.map(it => it.name) == names
            and now.details.currencies == currencies
        } else {
          expect reply.contains("Undo its launch first") and now == was
        }
      }
    }
  })
}
