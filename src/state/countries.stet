// Saving countries, and whether one is ready to launch.
part of state

pub fn State.add_country(edit self, id: Str, take country: Country) {
  @countries.insert(id, country)
}

pub fn State.put_country(edit self, id: Str, take country: Country) { @countries.put(id, country) }

// Work on its languages and currencies is kept, and counts again if another country needs it.
pub fn State.remove_country(edit self, id: Str) {
  if not @countries.has(id) { return }
  @countries.remove(id)
  @end_lapsed_waivers(id)
  tasks = @tasks.all().to_list()
  for done, (task_id, task) in tasks {
    invariant every i in 0..done {
      if tasks[i].1.scope is :country { @jobs.row((tasks[i].0, id)) is none }
    }

    if task.scope is :country {
      @jobs.remove((task_id, id))
      @waiver_revisions.remove((task_id, id))
    }
  }
}

// Whether every job that the country needs is finished.
pub fn State.is_ready(self, id: Str, country: Country) -> Bool {
  // A rule and a mutation both call this, so only this claim would notice a mistake in it.
  claim result == every task_id: Text {
    if @tasks.row(task_id) is some(task) {
      match task.scope {
        :language => every language in country.languages { @is_settled(id, task_id, language) }
        :currency => every code in country.currencies { @is_settled(id, task_id, code) }
        :country => @is_settled(id, task_id, id)
      }
    }
  }

  claim if @countries.row(id) == country { result == @is_done(id) }

  prove if @countries.row(id) == country {
    (every it in country.languages { @has_subject(id, Subject { scope: :language, id: it }) })
      and (every code in country.currencies {
        @has_subject(id, Subject { scope: :currency, id: code })
      })
      and @has_subject(id, Subject { scope: :country, id })
  }

  @tasks.all().to_map().all((task_id, task) => {
    country.subject_ids(id, task.scope).all(it => {
      @jobs.get((task_id, it))?.progress == :finished or @is_waived_for(id, (task_id, it))
    })
  })
}
