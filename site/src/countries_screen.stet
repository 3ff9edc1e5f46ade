// Every country's figures, and the combined total for any that are ticked.
import fields
import icons { Icon }
import locale
import extra/data_table { Column, column }
import ../../src/account
import ../../src/countries { ShownCountry }
import ../../src/languages
import ../../src/outlook
import ../../src/survey { Standing }
import ./country_fields { KnownPlan }
import ./country_form { NewCountryDialog }
import ./country_parts { CountryLink, Flag, StageBadge, stage_label }
import ./layout { Shell }
import ./ticks { PageTick, RowTick }
import ./words { days }

// What the table sorts, filters and searches by.
data Row { id: Text, name: Text, subtitle: Text, stage: Text, days_left: Int, shared_days: Int }

Row is fields.Fields

fn Row.new(standing: Standing) -> Row {
  details = standing.country.details
  Row {
    id: standing.country.id,
    name: details.name,
    subtitle: words.languages_and_currencies(details),
    stage: stage_label(standing.stage),
    days_left: standing.days_left,
    shared_days: standing.shared_days,
  }
}

view CountriesScreen() at "/countries" in Shell {
  live me = await Server.account.me()
  live standings = await Server.outlook.for_all()
  live renames_heard = await Server.languages.rename_count()
  var is_adding = false

  <title>"Countries"</title>
  <header>
    <hgroup><h1>"Countries"</h1><p>"Tick several to see what they take together."</p></hgroup>
    if @me.is_lead {
      <button class="primary" on.click={@is_adding = true}>
        <Icon name={icons.plus}/>"Add country"
      </button>
    }
  </header>
  if @standings.is_empty() {
    <p class="empty">"No countries are listed yet."</p>
  } else {
    <CountryTable standings={@standings} is_form_open={@is_adding}/>
  }
  if @is_adding {
    <NewCountryDialog
      plan={KnownPlan {
        countries: @standings.map(it => it.country),
        renames_heard: @renames_heard,
      }}
      on.close={@is_adding = false}
    />
  }
}

view CountryTable(standings: List<Standing>, is_form_open: Bool) {
  live by_id = Map.of(standings, it => (it.country.id, it))
  live columns = [
    Column { ..data_table.actions_column("Ticked"), cell_class: "table-select" },
    column("name", "Country", cell_class: "wrap", also_shows: ["subtitle"]),
    column("stage", "Stage", filter: true),
    column("days_left", "Days left"),
    column("shared_days", "Finishing it shortens"),
  ]
  live table = data_table.table(
    standings.map(it => Row(it)),
    row => row.id,
    @columns,
    default_sort: "days_left",
  )
  live shown = @table.page.map(it => it.id)
  live matching = @table.matching_rows().map(it => it.id)
  live ticked = standings.map(it => it.country).filter(it => ticks.is_ticked(it.id))

  <div class="stack">
    <data_table.Toolbar table={@table}/>
    <data_table.Table table={@table} label="Countries">
      view header(index, shown_column) {
        if shown_column.is_actions {
          <th class="table-select"><PageTick shown={@shown}/></th>
        } else {
          <data_table.Header table={@table} index={index} column={shown_column}/>
        }
      }
      view cell(row, field) {
        standing = @by_id.get(row.id) else return
        match field {
          "actions" => <RowTick id={row.id} name={row.name} shown={@shown}/>
          "name" => <div>
            <CountryLink id={row.id} name={row.name}/><small class="subtitle">{row.subtitle}</small>
          </div>
          "stage" => <StageBadge stage={standing.stage}/>
          "days_left" => <strong class="days-left">"{row.days_left}"</strong>
          else => <BriefSavings standing={standing}/>
        }
      }
    </data_table.Table>
    <data_table.Footer table={@table}/>
  </div>
  if not @ticked.is_empty() {
    <CombinedTotal ticked={@ticked} matching={@matching} is_form_open={is_form_open}/>
  }
}

const savings_shown = 3

view BriefSavings(standing: Standing) {
  live count = standing.savings.size

  <span class="brief-savings">
    if @count == 0 { <span class="muted">"No other"</span> }
    for saving in standing.savings[..min(savings_shown, @count)] key saving.country.id {
      <span class="badge">
        <Flag name={saving.country.name}/>
        "{saving.country.name} −{saving.days}"
      </span>
    }
    if @count > savings_shown {
      <a href="/countries/{standing.country.id}">"{@count - savings_shown} more"</a>
    }
  </span>
}

// `matching` is the ids that pass the table's search and filter.
view CombinedTotal(ticked: List<ShownCountry>, matching: List<Text>, is_form_open: Bool) {
  live ids = ticked.map(it => it.id)
  var loaded_for: List<Text>? = none

  <div class="card combined" role="status">
    <p>
      if ticked.size <= 5 {
        {locale.list(ticked.map(it => it.details.name))}
      } else {
        "{ticked.size} countries"
      }
    </p>
    // The form couldn't be sent while this was loading, so any loading waits until that's closed.
    if not is_form_open or @loaded_for == @ids {
      <CombinedDays ids={@ids} loaded_for={edit @loaded_for}/>
    }
    <div class="row">
      if not matching.all(id => ticks.is_ticked(id)) {
        <button class="ghost small" on.click={ticks.set(matching, true)}>
          "Select all {matching.size}"
        </button>
      }
      <button class="small" on.click={ticks.clear()}>"Clear ticks"</button>
    </div>
  </div>
}

view CombinedDays(ids: List<Text>, edit loaded_for: List<Text>?) {
  live total = Server.outlook.combined(ids)

  task report {
    restart on ids, @total

    @loaded_for = @total.map(_ => ids)
  }

  if @total is some(total) {
    <p class="figure">"{days(total.days)} together"</p>
    <p class="muted">"Sharing saves {days(total.days_saved)}."</p>
  }
}
