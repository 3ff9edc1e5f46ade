// Saving waivers, copying them to a new country, and ending those that have lapsed.
part of state

fn State.is_waived_for(self, country_id: Str, key: JobKey) -> Bool {
  @waivers.has(waiver_key(key, country_id)) or @waivers.has(waiver_key(key, none))
}

pub fn State.add_waiver(edit self, key: WaiverKey, take waiver: Waiver) {
  @waivers.insert(key, waiver)
  @revise_waivers(job_of(key))
}

pub fn State.remove_waiver(edit self, key: WaiverKey) {
  @waivers.remove(key)
  @revise_waivers(job_of(key))
}

fn State.revise_waivers(edit self, key: JobKey) {
  @waiver_revisions.put(key, (@waiver_revisions.get(key) else 0) + 1)
}

// ## Copying

// Gives a new country the original's own waivers, of the jobs that it has too. Returns how many.
pub fn State.copy_waivers(edit self, original_id: Text, id: Text, lead_id: Text) -> Int {
  require id != everywhere
  claim identical(self, State {
    ..old self,
    waivers: @waivers,
    waiver_revisions: @waiver_revisions,
  })

  claim every key: WaiverKey {
    @waivers.row(key)
      == if (old self).reason_to_copy(original_id, id, key) is some(reason) {
        Waiver { reason, lead_id }
      } else {
        (old @waivers).row(key)
      }
  }

  claim @has_revised_waivers_since(old self)
  claim @waiver_count() == (old self).waiver_count() + result

  copies = @waivers_to_copy(original_id, id)
  for done, (key, reason) in copies {
    invariant @has_revised_waivers_since(old self)
    invariant @waiver_count() == (old self).waiver_count() + done
    invariant every i in 0..done {
      @waivers.row(copies[i].0) == Waiver { reason: copies[i].1, lead_id }
    }

    invariant every other: WaiverKey {
      (old self).reason_to_copy(original_id, id, other) is not none
        or @waivers.row(other) == (old @waivers).row(other)
    }

    if not spelling.is_visible(reason) { panic("no waiver is saved with an invisible reason") }
    @add_waiver(key, Waiver { reason, lead_id })
  }

  copies.size
}

fn State.waivers_to_copy(self, original_id: Text, id: Text) -> List<(WaiverKey, Reason)> {
  claim every key: WaiverKey, reason: Reason {
    result.has((key, reason)) == (@reason_to_copy(original_id, id, key) == reason)
  }

  var copies = List<(WaiverKey, Reason)>()
  task_ids = @tasks.all().keys()
  for done, task_id in task_ids {
    invariant every key: WaiverKey, reason: Reason {
      copies.has((key, reason))
        == (task_ids[..done].has(key.0) and @reason_to_copy(original_id, id, key) == reason)
    }

    copies.append(@task_waivers_to_copy(original_id, id, task_id))
  }

  copies
}

fn State.task_waivers_to_copy(
  self,
  original_id: Text,
  id: Text,
  task_id: Text,
) -> List<(WaiverKey, Reason)> {
  claim every key: WaiverKey, reason: Reason {
    result.has((key, reason))
      == (key.0 == task_id and @reason_to_copy(original_id, id, key) == reason)
  }

  task = @tasks.get(task_id) else panic("the task exists")
  country = @countries.get(id) else panic("the country has been added")
  country.subject_ids(id, task.scope).filter_map(subject_id => {
    job: JobKey = (task_id, subject_id)

    // A copy is a new waiver, so it would let the country launch in spite of the reopening.
    if @jobs.get(job)?.progress is some(:reopened(_)) { return none }
    source: JobKey = (task_id, if task.scope is :country { original_id } else { subject_id })
    waiver = try @waivers.get(waiver_key(source, original_id))
    some((waiver_key(job, id), waiver.reason))
  })
}

// ## Ending

pub fn State.end_lapsed_waivers(edit self, country_id: Text) {
  claim identical(self, State {
    ..old self,
    waivers: @waivers,
    waiver_revisions: @waiver_revisions,
  })

  claim every key: WaiverKey {
    @waivers.row(key)
      == if (old self).has_lapsed(key, country_id) { none } else { (old @waivers).row(key) }
  }

  claim @lapsed_waivers(country_id).is_empty()

  lapsed = @lapsed_waivers(country_id)
  for done, key in lapsed {
    invariant every other: WaiverKey {
      @waivers.row(other)
        == if lapsed[..done].has(other) { none } else { (old @waivers).row(other) }
    }

    @remove_waiver(key)
  }
}

// A country's waivers of jobs that it no longer has.
fn State.lapsed_waivers(self, country_id: Text) -> List<WaiverKey> {
  // A rule and the mutations both call this, so only this claim would notice a mistake in it.
  claim every key: WaiverKey { result.has(key) == @has_lapsed(key, country_id) }

  @waivers
    .all_with_key(it => it.country, country_id)
    .keys()
    .filter(key => not @has_job(country_id, job_of(key)))
}
