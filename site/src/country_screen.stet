// One country: its checklist, and how much finishing it would shorten the others.
import icons { Icon }
import locale
import ../../src/account
import ../../src/outlook { ListedBundle }
import ../../src/survey { Standing }
import ./country_buttons { CountryButtons }
import ./country_parts { CountryLink, Flag, Savings, StageBadge }
import ./job_parts { JobRow }
import ./language_form { RenameButton }
import ./layout { Shell }
import ./words { days, scope_icon }

view CountryScreen(id: Text) at "/countries/{id}" in Shell {
  live me = await Server.account.me()
  live found = await Server.outlook.for_country(id)
  live standing = @found.standing
  live details = @standing.country.details

  <title>{@details.name}</title>
  <header>
    <hgroup>
      <h1><Flag name={@details.name}/>" {@details.name}"</h1>
      <p>{words.needs(@details)}</p>
    </hgroup>
    if @me.is_lead {
      <CountryButtons
        country={@standing.country}
        with_work={languages_with_work(@found.bundles)}
        is_ready={@standing.stage is :ready}
      />
    }
  </header>
  <div class="with-aside">
    <aside class="stack">
      <ProgressCard standing={@standing}/>
      if @standing.days_left > 0 { <SavingsCard standing={@standing}/> }
    </aside>
    <div class="stack">
      for bundle in @found.bundles key bundle.subject {
        <BundleCard bundle={bundle} country_id={id} is_lead={@me.is_lead}/>
      }
    </div>
  </div>
}

fn languages_with_work(bundles: [ListedBundle]) -> List<Text> {
  bundles
    .filter(
      it => it.subject.scope is :language and it.jobs.any(job => job.status is not :unclaimed)
    )
    .map(it => it.name)
}

view BundleCard(bundle: ListedBundle, country_id: Str, is_lead: Bool) {
  live scope = bundle.subject.scope
  live others = bundle.countries.filter(it => it.id != country_id)

  <div class="card stack bundle scope-{@scope.name}">
    <div class="card-heading">
      <span class="scope-icon"><Icon name={scope_icon(@scope)}/></span>
      <hgroup>
        <h2>{bundle.name}</h2>
        <p class="sharers">
          if @others.is_empty() { "Only this country needs these" } else { "Also counts for" }
          for other in @others { <CountryLink id={other.id} name={other.name}/> }
        </p>
      </hgroup>
      if is_lead and @scope is :language {
        <RenameButton id={bundle.subject.id} name={bundle.name}/>
      }
    </div>
    if bundle.jobs.is_empty() {
      <p class="muted">"There are no tasks per {@scope.name} yet."</p>
    } else {
      <ul class="list">
        for job in bundle.jobs key job.shown.id { <JobRow job={job} title={job.shown.title}/> }
      </ul>
    }
  </div>
}

view ProgressCard(standing: Standing) {
  live whole = standing.days_done + standing.days_left

  <div class="card stack progress-card">
    <div class="row">
      <p class="figure">"{days(standing.days_left)} left"</p>
      <span class="end"><StageBadge stage={standing.stage}/></span>
    </div>
    <progress aria-label="Days finished" value={standing.days_done} max={max(@whole, 1)}></progress>
    <p class="muted">"{standing.days_done} of {days(@whole)} finished"</p>
    if standing.country.launched_at is some(moment) {
      <p>"Launched on {locale.moment_date(moment)}"</p>
    }
  </div>
}

view SavingsCard(standing: Standing) {
  <div class="card stack savings-card">
    <h2>"Finishing it would shorten"</h2>
    if standing.savings.is_empty() {
      <p class="muted">"No other launch is waiting on the jobs that it has left."</p>
    } else {
      <Savings savings={standing.savings}/>
      <p class="muted">
        "Other launches need {standing.shared_days} of its {days(standing.days_left)}."
      </p>
    }
  </div>
}
