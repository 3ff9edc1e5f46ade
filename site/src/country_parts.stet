// How a country and its figures are drawn, on any screen.
import ../../src/checklist { CountryTag }
import ../../src/survey { Saving, Stage }
import ./atlas
import ./words { days, percent }

pub view Flag(name: Str) {
  <span class="flag" aria-hidden="true">{atlas.flag(name)}</span>
}

pub view CountryLink(id: Str, name: Str) {
  <span class="country-link"><Flag name={name}/><a href="/countries/{id}">{name}</a></span>
}

const names_shown = 3
const flags_shown = 8

// A few countries are named, and more are only flags, with their names in a tooltip.
pub view Flags(countries: [CountryTag]) {
  live names = countries.map(it => it.name).join(", ")

  if countries.size <= names_shown {
    <span class="flags">
      for country in countries { <span><Flag name={country.name}/>" {country.name}"</span> }
    </span>
  } else {
    <span class="flags" role="img" aria-label={@names} data-tip={@names}>
      for country in countries[..min(flags_shown, countries.size)] { <Flag name={country.name}/> }
      if countries.size > flags_shown { <span>"+{countries.size - flags_shown}"</span> }
    </span>
  }
}

pub table stage_label(stage: Stage) -> Str {
  :not_started => "Not started"
  :under_way   => "Under way"
  :held_up     => "Job reopened"
  :ready       => "Ready to launch"
  :launched    => "Launched"
  :follow_up   => "Launched, needs follow-up"
}

table stage_tone(stage: Stage) -> Literal {
  :not_started           => ""
  :under_way             => "primary"
  :held_up or :follow_up => "warning"
  :ready or :launched    => "success"
}

pub view StageBadge(stage: Stage) {
  <span class="badge stage {stage_tone(stage)}">{stage_label(stage)}</span>
}

// Each bar is a country's days left, and its striped end is the part that would go.
pub view Savings(savings: [Saving]) {
  live longest = savings.map(it => it.days_left).max() else 0

  <ul class="savings">
    for saving in savings key saving.country.id {
      after = saving.days_left - saving.days
      <li>
        <CountryLink id={saving.country.id} name={saving.country.name}/>
        <small class="muted">"{saving.days_left} → {after}"</small>
        <strong class="success">"−{days(saving.days)}"</strong>
        <div class="bar" aria-hidden="true">
          <span class="stays" style.width="{percent(after, @longest)}%"></span>
          <span class="goes" style.width="{percent(saving.days, @longest)}%"></span>
        </div>
      </li>
    }
  </ul>
}
