// Marking a country launched, and undoing that.
import calls { Seen }
import server/backend { Tx, User }
import ./checklist
import ./countries { ShownCountry }
import ./roles
import ./rows { Country }
import ./state { State, check_is_lead }

// The jobs are read in the same transaction that saves the launch, so one that was reopened a
// moment ago stops it, whatever the lead's screen shows.
export mutation mark(user: User, edit db: State, edit tx: Tx, seen: Seen<ShownCountry>) {
  claim if succeeds {
    (old db).is_done(seen.value.id) and db.has_launched(seen.value.id)
  }

  claim if (old db).needs_reopened_job(seen.value.id) { fails }

  // Nothing else stops a lead whose screen is up to date.
  claim if roles.is_lead(tx.role)
      and (old db).is_to_launch(seen.value.id)
      and (old db).is_done(seen.value.id)
      and seen.value
        == countries.shown(old db, user, seen.value.id, (old db).country(user, seen.value.id)) {
    succeeds
  }

  check_is_lead(tx, "mark a country launched")
  id = seen.value.id
  country = db.country(user, id)
  if country.is_launched() { fail calls.invalid("{country.name} has already launched.") }
  seen.check_unchanged(countries.shown(db, user, id, country))
  if not db.is_ready(id, country) { fail calls.invalid(why_not_ready(db, user, id, country)) }
  db.put_country(id, Country { ..country, launched_at: tx.now, revision: country.revision + 1 })
  db.record(edit tx, "launched {country.name}")
}

export mutation undo(user: User, edit db: State, edit tx: Tx, seen: Seen<ShownCountry>) {
  check_is_lead(tx, "undo a launch")
  id = seen.value.id
  country = db.country(user, id)
  if not country.is_launched() { fail calls.invalid("{country.name} isn't marked launched.") }
  seen.check_unchanged(countries.shown(db, user, id, country))
  db.put_country(id, Country { ..country, launched_at: none, revision: country.revision + 1 })
  db.record(edit tx, "undid the launch of {country.name}")
}

fn why_not_ready(db: State, user: User, id: Str, country: Country) -> Text {
  bundles = checklist.bundles(db, user).filter(it => it.is_for(id))
  for bundle in bundles {
    job = bundle.jobs.first_where(it => it.status is :reopened and it.needed_by.has(id))
      else continue
    title = db.task(user, job.task_id).title
    return "{country.name} can't launch: “{title}” for {bundle.name} has been reopened."
  }

  unfinished = bundles.sum(
    bundle => bundle.jobs.count(it => it.status is not :finished and it.needed_by.has(id))
  )
  "{country.name} can't launch: {unfinished.with_noun("job is", "jobs are")} still unfinished."
}
