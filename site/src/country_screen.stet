// One country: its checklist, and how much finishing it would shorten the others.
import icons { Icon }
import locale
import ../../src/account
import ../../src/checklist { CountryTag }
import ../../src/countries
import ../../src/languages
import ../../src/listing { ListedJob }
import ../../src/outlook { ListedBundle }
import ../../src/survey { Standing }
import ./country_buttons { CountryButtons }
import ./country_fields { KnownPlan }
import ./country_form { AddLikeDialog, EditCountryDialog }
import ./country_parts { CountryLink, Flag, Savings, StageBadge }
import ./job_parts { JobRow }
import ./language_form { RenameButton }
import ./layout { Shell }
import ./words { days, scope_icon }

view CountryScreen(id: Text) at "/countries/{id}" in Shell {
  live me = await Server.account.me()
  live found = await Server.outlook.for_country(id)
  live in_plan = await Server.countries.list()
  live renames_heard = await Server.languages.rename_count()
  live plan = KnownPlan { countries: @in_plan, renames_heard: @renames_heard }
  live standing = @found.standing
  live details = @standing.country.details
  live waived = @found.bundles.sum(bundle => bundle.jobs.count(it => not it.waivers.is_empty()))
  var is_adding = false
  var is_editing = false

  // Otherwise a demoted lead's form would open again by itself if they were made a lead again.
  task close_forms {
    run while not @me.is_lead

    (@is_adding, @is_editing) = (false, false)
  }

  <title>{@details.name}</title>
  <header>
    <hgroup>
      <h1><Flag name={@details.name}/>" {@details.name}"</h1>
      <p>{words.languages_and_currencies(@details)}</p>
    </hgroup>
    if @me.is_lead {
      <CountryButtons
        country={@standing.country}
        is_ready={@standing.stage is :ready}
        on.add_like={@is_adding = true}
        on.edit_country={@is_editing = true}
      />
      if @is_adding {
        <AddLikeDialog original={@standing.country} plan={@plan} on.close={@is_adding = false}/>
      }
      if @is_editing {
        <EditCountryDialog
          country={@standing.country}
          bundles={@found.bundles}
          plan={@plan}
          on.close={@is_editing = false}
        />
      }
    }
  </header>
  <div class="with-aside">
    <aside class="stack">
      <ProgressCard standing={@standing} waived={@waived}/>
      if @standing.days_left > 0 { <SavingsCard standing={@standing}/> }
    </aside>
    <div class="stack">
      for bundle in @found.bundles key bundle.subject {
        <BundleCard bundle={bundle} country_id={id} is_lead={@me.is_lead}/>
      }
    </div>
  </div>
}

view BundleCard(bundle: ListedBundle, country_id: Str, is_lead: Bool) {
  live scope = bundle.subject.scope
  live here = bundle.countries.filter(it => it.id == country_id)
  live others = bundle.countries.filter(it => it.id != country_id)

  <div class="card stack bundle scope-{@scope.name}">
    <div class="card-heading">
      <span class="scope-icon"><Icon name={scope_icon(@scope)}/></span>
      <hgroup>
        <h2>{bundle.name}</h2>
        <p class="sharers">
          if @others.is_empty() { "Only this country has these" } else { "Also counts for" }
          for other in @others { <CountryLink id={other.id} name={other.name}/> }
        </p>
      </hgroup>
      if is_lead and @scope is :language {
        <RenameButton id={bundle.subject.id} name={bundle.name}/>
      }
    </div>
    if bundle.jobs.is_empty() {
      <p class="muted">"There are no tasks per {@scope.name} yet."</p>
    } else {
      <ul class="list">
        for job in bundle.jobs key job.shown.id { <ChecklistRow job={job} here={@here}/> }
      </ul>
    }
  </div>
}

view ChecklistRow(job: ListedJob, here: List<CountryTag>) {
  live is_waived_here = job.waivers.any(it => it.country_id is not none)

  <JobRow job={job} title={job.shown.title} countries={if @is_waived_here { [] } else { here }}>
    // The card's heading says that its jobs count for those countries too.
    if job.waivers.is_empty() and job.waived_count > 0 {
      <small>"Waived for {job.waived_count.with_noun("other country", "other countries")}"</small>
    }
  </JobRow>
}

view ProgressCard(standing: Standing, waived: Int) {
  live whole = standing.days_done + standing.days_left

  <div class="card stack progress-card">
    <div class="row">
      <p class="figure">"{days(standing.days_left)} left"</p>
      <span class="end"><StageBadge stage={standing.stage}/></span>
    </div>
    if waived > 0 {
      <p class="muted">"{waived.with_noun("job is", "jobs are")} waived"</p>
    }
    <progress aria-label="Days finished" value={standing.days_done} max={max(@whole, 1)}></progress>
    <p class="muted">"{standing.days_done} of {days(@whole)} finished"</p>
    if standing.country.launched_at is some(moment) {
      <p>"Launched on {locale.moment_date(moment)}"</p>
    }
  </div>
}

view SavingsCard(standing: Standing) {
  <div class="card stack savings-card">
    <h2>"Finishing it would shorten"</h2>
    if standing.savings.is_empty() {
      <p class="muted">"No other launch is waiting on the jobs that it has left."</p>
    } else {
      <Savings savings={standing.savings}/>
      <p class="muted">
        "Other launches need {standing.shared_days} of its {days(standing.days_left)}."
      </p>
    }
  </div>
}
