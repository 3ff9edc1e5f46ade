// The first screen: which launch is closest, and the order for the rest.
import avatar { Avatar }
import icons { Icon }
import locale
import widgets/relative_time { RelativeTime }
import ../../src/account
import ../../src/activity { NewsItem }
import ../../src/roadmap { Roadmap }
import ../../src/survey { Standing }
import ./country_parts { CountryLink, Flag, Savings }
import ./layout { Shell }
import ./order_chart { OrderChart }
import ./words { days }

view RoadmapScreen() at "/" in Shell {
  live me = await Server.account.me()
  live plan = await Server.roadmap.suggested()
  live news = await Server.activity.latest()
  live has_countries = @plan.turns.size + @plan.launched.size > 0

  <title>"Roadmap"</title>
  if not (@has_countries and @plan.has_tasks) {
    <FirstSteps has_countries={@has_countries} is_lead={@me.is_lead}/>
  } else {
    if @plan.next is some(next) {
      <NextCountry next={next}/>
    } else {
      <h1>"Every country has launched"</h1>
    }
    <Totals plan={@plan}/>
    if not @plan.turns.is_empty() { <OrderChart turns={@plan.turns}/> }
    <div class="columns"><Activity news={@news}/><Launched launched={@plan.launched}/></div>
  }
}

view FirstSteps(has_countries: Bool, is_lead: Bool) {
  <div class="hero">
    <div class="stack">
      <h1>"Where will you launch next?"</h1>
      <p>
        "Work for one language or currency counts for every country that shares it. Once there are countries and tasks, this page shows which launch is closest."
      </p>
      if is_lead {
        <div class="row">
          <a class="button" class.primary={not has_countries} href="/countries">
            "1. List your countries"
          </a>
          <a class="button" class.primary={has_countries} href="/tasks">"2. Define the tasks"</a>
        </div>
      } else {
        <p>"Your lead is still setting up the plan."</p>
      }
    </div>
  </div>
}

const savings_shown = 4

view NextCountry(next: Standing) {
  live name = next.country.details.name

  <div class="hero">
    <div class="stack">
      <p class="eyebrow">"The next country"</p>
      <h1><Flag name={@name}/>" {@name}"</h1>
      <p class="verdict">
        match next.stage {
          :ready => "Every job that it needs is finished, so it's ready to launch."
          :held_up => "It has {days(next.days_left)} of work left, including reopened work."
          else => "It has {days(next.days_left)} of work left."
        }
      </p>
      <p>
        <a class="button primary" href="/countries/{next.country.id}">
          "Open its checklist"<Icon name={icons.arrow_right}/>
        </a>
      </p>
    </div>
    if not next.savings.is_empty() {
      <div class="card stack">
        <h2>
          "Finishing it shortens {next.savings.size.with_noun("other launch", "other launches")}"
        </h2>
        <Savings savings={next.savings[..min(savings_shown, next.savings.size)]}/>
        if next.savings.size > savings_shown {
          <a href="/countries/{next.country.id}">"See all {next.savings.size}"</a>
        }
      </div>
    }
  </div>
}

view Totals(plan: Roadmap) {
  <dl class="stats">
    <div>
      <dt>"To launch the rest"</dt>
      <dd>{days(plan.total.days)}</dd>
      <dd>"Each shared job counts once"</dd>
    </div>
    <div>
      <dt>"Saved by sharing"</dt>
      <dd>{days(plan.total.days_saved)}</dd>
      <dd>"Against doing each country alone"</dd>
    </div>
    <div>
      <dt>"Launched"</dt>
      <dd>"{plan.launched.size} of {plan.launched.size + plan.turns.size}"</dd>
      <dd>"{plan.turns.count(it => it.days_today == 0)} ready to launch"</dd>
    </div>
  </dl>
}

view Activity(news: List<NewsItem>) {
  <section>
    <h2>"Latest activity"</h2>
    if news.is_empty() { <p class="empty">"Nobody has claimed a job yet."</p> }
    <ul class="list">
      for item in news {
        <li>
          <Avatar name={item.actor}/>
          <div>
            <span class="deed">"{item.actor} {item.deed}"</span>
            <small><RelativeTime at={item.at} is_past={true}/></small>
          </div>
        </li>
      }
    </ul>
  </section>
}

view Launched(launched: List<Standing>) {
  <section>
    <h2>"Launched"</h2>
    if launched.is_empty() { <p class="empty">"No country has launched yet."</p> }
    <ul class="list launched">
      for standing in launched key standing.country.id {
        <li>
          <div>
            <CountryLink id={standing.country.id} name={standing.country.details.name}/>
            if standing.country.launched_at is some(moment) {
              <small>{locale.moment_date(moment)}</small>
            }
          </div>
          if standing.stage is :follow_up {
            <span class="badge warning">"{days(standing.days_left)} of follow-up"</span>
          }
        </li>
      }
    </ul>
  </section>
}
