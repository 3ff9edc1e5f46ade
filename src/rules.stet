// The rules that every change has to follow, whichever mutation makes it. One that breaks a rule
// saves nothing. For each `keeps_rule`, `stet prove` also shows that no mutation can.
part of state

pub State is saved_state.Stored {
  keeps_members = true
  keeps_jobs = true  // These are the server's mail deliveries, and not the checklist's jobs.
  staff_role = Role.lead.rank()

  // These are in one function, since a `proved require` only reaches the mutations from here. A
  // change that breaks several is refused for the first.
  fn rules(before: State, after: State, edit tx: Tx) {
    // A new table won't compile until it's listed here.
    State {
      names,
      invitations,
      countries,
      language_names,
      renames,
      tasks,
      jobs,
      waivers,
      waiver_revisions,
      events,
    } = after

    (user_id, is_lead) = (copy tx.user_id, roles.is_lead(tx.role))

    // ## People

    names_set_by_self_or_lead = tx.keeps_rule(
      "only the lead can set someone else's name",
      is_lead or names.all_changes(before.names, (id, _, _) => id == user_id),
    )
    proved require names_set_by_self_or_lead

    // This only looks at the names that change, so repeats that were saved before it can stay.
    names_are_unique = tx.keeps_rule(
      "nobody is given a name that someone else has",
      names.all_changes(before.names, (id, _, now) => {
        not after.is_anothers_name(id, now else return true)
      }),
    )
    proved require names_are_unique

    invitations_name_sender = tx.keeps_rule(
      "an invitation is in the name of the lead who sent it, until it's accepted or withdrawn",
      invitations.all_changes(before.invitations, (id, _, now) => {
        if now is none { is_lead or id == user_id } else { is_lead and now == user_id }
      }),
    )
    proved require invitations_name_sender

    // Setting a password is a change that's made for its owner, so this covers every kind of link.
    // The accounts aren't in State, so it's checked, not proved.
    tx.guard_rule(
      "nobody joins on an invitation whose sender is disabled or no longer a lead",
      not before.has_void_invitation(tx.members, user_id),
    )

    // ## Countries and launches

    only_lead_changes_countries = tx.keeps_rule(
      "only the lead can add, change or launch a country",
      is_lead or countries.all_changes(before.countries, (_, _, _) => false),
    )
    proved require only_lead_changes_countries

    launches_are_ready = tx.keeps_rule(
      "a country isn't launched while a job that it needs is reopened or unfinished",
      countries.all_changes(before.countries, (id, was, now) => {
        country = now else return true
        was?.launched_at is not none or not country.is_launched() or after.is_ready(id, country)
      }),
    )
    proved require launches_are_ready

    launched_countries_stay = tx.keeps_rule(
      "a launched country isn't removed, and keeps its languages and currencies, in any order",
      countries.all_changes(before.countries, (_, was, now) => {
        earlier = was else return true
        earlier.launched_at is none or (now is some(country) and country.has_same_subjects(earlier))
      }),
    )
    proved require launched_countries_stay

    launches_are_revised = tx.keeps_rule(
      "a country's revision goes up whenever it's launched or that's undone, and never goes down",
      countries.all_changes(before.countries, (_, was, now) => {
        earlier = was else return true
        country = now else return true
        country.revision > earlier.revision
          or (country.revision == earlier.revision and country.launched_at == earlier.launched_at)
      }),
    )
    proved require launches_are_revised

    // ## Tasks, and which jobs there are

    only_lead_changes_tasks = tx.keeps_rule(
      "only the lead can change a task",
      is_lead or tasks.all_changes(before.tasks, (_, _, _) => false),
    )
    proved require only_lead_changes_tasks

    // Work on a language or a currency outlasts its last country, so this is only about new rows.
    new_jobs_are_needed = tx.keeps_rule(
      "a job is only started if some country needs it",
      jobs.all_changes(before.jobs, (key, was, _) => was is not none or after.is_needed(key)),
    )
    proved require new_jobs_are_needed

    jobs_are_not_lost = tx.keeps_rule(
      "a job is only removed along with its task or its country",
      jobs.all_changes(before.jobs, (key, _, now) => now is not none or after.is_gone(key)),
    )
    proved require jobs_are_not_lost

    // ## A job's owner

    only_lead_reassigns = tx.keeps_rule(
      "only the lead can take a job from its owner, or give it to someone else",
      is_lead
        or jobs.all_changes(
          before.jobs,
          (_, was, now) => job_rules.is_own_claim(was, now, user_id),
        ),
    )
    proved require only_lead_reassigns

    owners_are_on_team = tx.keeps_rule(
      "an unfinished job only goes to someone who is on the team",
      jobs.all_new_values(
        before.jobs,
        job => job.waits_on(),
        owner_id => { is_on_team(tx, owner_id else return true) },
      ),
    )
    proved require owners_are_on_team

    owners_have_room = tx.keeps_rule(
      "nobody is given more unfinished jobs than one change can free",
      jobs.all_new_values(
        before.jobs,
        job => job.waits_on(),
        owner_id => {
          jobs.count_by(it => it.waiting_on, owner_id else return true) <= max_unfinished_jobs
        },
      ),
    )
    proved require owners_have_room

    // The accounts aren't in State, so this can't tell whose has changed. It's checked, not proved.
    tx.guard_rule(
      "nobody leaves the team with an unfinished job",
      after.people_with_work().all(id => is_on_team(tx, id)),
    )

    // ## A job's progress and estimate

    only_owner_finishes = tx.keeps_rule(
      "only its owner can finish a job, and it then stays in their name",
      jobs.all_changes(
        before.jobs,
        (_, was, now) => job_rules.is_finished_by_owner(was, now, user_id),
      ),
    )
    proved require only_owner_finishes

    only_owner_or_lead_reopens = tx.keeps_rule(
      "only its owner or the lead can reopen a job, and it stays reopened until it's finished",
      jobs.all_changes(
        before.jobs,
        (_, was, now) => job_rules.is_reopened_properly(was, now, user_id, is_lead),
      ),
    )
    proved require only_owner_or_lead_reopens

    only_lead_estimates = tx.keeps_rule(
      "only the lead can change a job's estimate",
      is_lead or jobs.all_changes(before.jobs, (_, was, now) => was?.estimate == now?.estimate),
    )
    proved require only_lead_estimates

    jobs_are_revised = tx.keeps_rule(
      "a job's revision goes up just when its owner or its progress changes, and never goes down",
      jobs.all_changes(before.jobs, (_, was, now) => job_rules.is_revised(was, now)),
    )
    proved require jobs_are_revised

    unneeded_jobs_are_only_freed = tx.keeps_rule(
      "a job that no country needs can only be handed back or freed",
      jobs.all_changes(
        before.jobs,
        (key, was, now) => job_rules.is_freed(was, now) or before.is_needed(key),
      ),
    )
    proved require unneeded_jobs_are_only_freed

    // ## Waivers

    only_lead_waives = tx.keeps_rule(
      "only the lead can waive or restore a job",
      is_lead
        or (waivers.all_changes(before.waivers, (_, _, _) => false)
          and waiver_revisions.all_changes(before.waiver_revisions, (_, _, _) => false)),
    )
    proved require only_lead_waives

    new_waivers_are_valid = tx.keeps_rule(
      "a new waiver is in its lead's name, for a job that some country has, and isn't edited",
      waivers.all_changes(before.waivers, (key, was, now) => {
        waiver = now else return true
        was is none and waiver.lead_id == user_id and after.is_listed(job_of(key))
      }),
    )
    proved require new_waivers_are_valid

    reopened_jobs_get_no_waiver = tx.keeps_rule(
      "a reopened job gets no new waiver",
      waivers.all_changes(before.waivers, (key, _, now) => {
        now is none or before.jobs.get(job_of(key))?.progress is not some(:reopened(_))
      }),
    )
    proved require reopened_jobs_get_no_waiver

    // A job's row can go along with its waivers, when its task or its country does.
    waivers_leave_jobs_alone = tx.keeps_rule(
      "waiving and restoring change no job's owner, progress or estimate",
      waivers.all_changes(before.waivers, (key, _, _) => {
        job = jobs.get(job_of(key)) else return true
        before.jobs.get(job_of(key)) == job
      }),
    )
    proved require waivers_leave_jobs_alone

    waivers_are_revised = tx.keeps_rule(
      "a job's waivers don't change unless their revision goes up, and that never goes down",
      waivers.all_changes(before.waivers, (key, _, _) => {
        job = job_of(key)
        after.is_gone(job)
          or (waiver_revisions.get(job) else 0) > (before.waiver_revisions.get(job) else 0)
      })
        and waiver_revisions.all_changes(before.waiver_revisions, (job, was, now) => {
          after.is_gone(job) or (now else 0) >= (was else 0)
        }),
    )
    proved require waivers_are_revised

    // ## Languages and currencies

    only_lead_names_languages = tx.keeps_rule(
      "only the lead can name a language",
      is_lead or language_names.all_changes(before.language_names, (_, _, _) => false),
    )
    proved require only_lead_names_languages

    renames_are_only_added = tx.keeps_rule(
      "only the lead adds to the record of renames, and nobody rewrites it",
      renames.all_changes(before.renames, (_, was, _) => is_lead and was is none),
    )
    proved require renames_are_only_added

    // A second spelling would make a second job. These two are checked, not proved.
    tx.guard_rule(
      "a language has one spelling",
      countries.all_new_values(
        before.countries,
        country => country.languages,
        languages => {
          known = before.language_ids()
          after.have_one_spelling(languages.filter(id => not known.has(id)))
        },
      )
        and language_names.all_changes(
          before.language_names,
          (id, _, _) => after.have_one_spelling([id]),
        ),
      message: "A language has one spelling, and the plan already has another for one of these.",
    )

    tx.guard_rule(
      "a currency has one spelling",
      countries.all_new_values(
        before.countries,
        country => country.currencies,
        codes => {
          codes.all(code => code.size == 3 and code.bytes.all(letter => letter is 'A'..='Z'))
        },
      ),
    )

    // ## Activity

    events_name_actor = tx.keeps_rule(
      "nothing is reported in someone else's name",
      events.all_new_values(before.events, event => event.actor_id, id => id == user_id),
    )
    proved require events_name_actor

    events_follow_a_change = tx.keeps_rule(
      "nothing is reported unless a job's owner, progress or waivers, or a launch, has changed",
      events.all_changes(before.events, (_, _, now) => now is none)
        or not jobs.all_changes(before.jobs, (_, was, now) => job_rules.stands_as_before(was, now))
        or waivers.size() != before.waivers.size()
        or not countries.all_changes(
          before.countries,
          (_, was, now) => was?.launched_at == now?.launched_at,
        ),
    )
    proved require events_follow_a_change

    // ## Text of any kind

    // The types can't say this, since what was saved before it has to open.
    new_text_is_visible = tx.keeps_rule(
      "a new name, title or reason has something visible in it",
      names.all_changes(before.names, (_, _, now) => { spelling.is_visible(now else return true) })
        and countries.all_new_values(
          before.countries,
          it => it.name,
          name => spelling.is_visible(name),
        )
        and tasks.all_new_values(before.tasks, it => it.title, title => spelling.is_visible(title))
        and jobs.all_new_values(
          before.jobs,
          it => it.progress,
          progress => {
            progress is not :reopened(reason) or spelling.is_visible(reason)
          },
        )
        and waivers.all_new_values(
          before.waivers,
          it => it.reason,
          reason => spelling.is_visible(reason),
        ),
    )
    proved require new_text_is_visible
  }

  // These are true of all the rows. A release whose saved rows break one doesn't start.
  fn invariants(before: State, after: State, edit checks: saved_state.Checks) {
    State { countries, tasks, jobs, waivers, .. } = after

    // ## Tasks and jobs

    scopes_are_fixed = checks.keeps_rule(
      "a task keeps its scope",
      tasks.all_changes(
        before.tasks,
        (_, was, now) => was is none or now is none or was?.scope == now?.scope,
      ),
    )
    proved require scopes_are_fixed

    jobs_have_task_and_country = checks.keeps_rule(
      "a job's task exists, and so does its country if it's done once per country",
      jobs.all_changes(before.jobs, (key, was, _) => {
        was is not none
          or (tasks.get(key.0) is some(task)
            and (task.scope is not :country or countries.has(key.1)))
      }),
    )
    proved require jobs_have_task_and_country

    removed_task_has_no_jobs = checks.keeps_rule(
      "a task's jobs are removed with it",
      tasks.all_changes(before.tasks, (id, _, now) => now is not none or jobs.count_under(id) == 0),
    )
    proved require removed_task_has_no_jobs

    removed_country_has_no_jobs = checks.keeps_rule(
      "a country's own jobs are removed with it",
      countries.all_changes(before.countries, (id, _, now) => {
        now is not none
          or tasks.all()
            .to_map()
            .all((task_id, task) => task.scope is not :country or not jobs.has((task_id, id)))
      }),
    )
    proved require removed_country_has_no_jobs

    // ## Waivers

    waivers_fit_their_place = checks.keeps_rule(
      "a waiver is for a country that has the job, or else everywhere for a shared job",
      waivers.all_changes(before.waivers, (key, _, now) => {
        if now is none { return true }
        if country_of(key) is some(id) { return after.has_job(id, job_of(key)) }
        tasks.get(key.0) is some(task) and task.scope is not :country
      }),
    )
    proved require waivers_fit_their_place

    removed_task_has_no_waivers = checks.keeps_rule(
      "a task's waivers are removed with it",
      tasks.all_changes(
        before.tasks,
        (id, _, now) => now is not none or waivers.count_under(id) == 0,
      ),
    )
    proved require removed_task_has_no_waivers

    lapsed_waivers_end = checks.keeps_rule(
      "a country's waiver ends when it no longer has the job",
      countries.all_changes(before.countries, (id, was, now) => {
        earlier = was else return true
        (now is some(country) and country.has_same_subjects(earlier))
          or after.lapsed_waivers(id).is_empty()
      }),
    )
    proved require lapsed_waivers_end

    // ## What follows from those

    // At a start every job is new, so this is all that the proof for one needs.
    prove if checks.have_passed() {
      every key: JobKey {
        if before.jobs.row(key) is none { after.is_at_home(key) }
      }
    }

    proved require if before.has_no_stray_jobs() and checks.have_passed() {
      after.has_no_stray_jobs()
    }
  }
}

// Whether the job's task has been removed, or the country whose own job it was.
fn State.is_gone(self, key: JobKey) -> Bool {
  task = @tasks.get(key.0) else return true
  task.scope is :country and not @countries.has(key.1)
}

fn State.have_one_spelling(self, language_ids: [Text]) -> Bool {
  names = language_ids.map(id => @name_of_language(id))
  all_names = @language_ids().keys().map(id => @name_of_language(id))
  names.all(name => spelling.language(name) == name)
    and lookalikes.are_unlike_the_rest(names, all_names)
}

spec fn State.has_no_stray_jobs(self) -> Bool {
  every key: JobKey { @is_at_home(key) }
}

spec fn State.is_at_home(self, key: JobKey) -> Bool {
  if @jobs.row(key) is not none {
    @tasks.row(key.0) is some(task)
      and if task.scope is :country { @countries.row(key.1) is not none }
  }
}

pub proof fn a_new_server_has_no_stray_jobs() { claim State {}.has_no_stray_jobs() }
