// Every job, each listed once. The search, filters and order are kept in the address.
import fields
import extra/data_table { DataTable, FilterOption, Query, actions_column, column }
import ../../src/checklist { Status }
import ../../src/job_lists { JobEntry }
import ../../src/rows { Scope }
import ./country_parts { Flags }
import ./job_buttons { JobButtons }
import ./job_parts { Waivers }
import ./layout { Shell }
import ./words { capitalized }

// The server sorts and filters, so the table only has to tell the rows apart.
data Row { id: Text, title: Text }

Row is fields.Fields

view JobsScreen(
  edit search: Text = "",
  edit filter: Text = "",
  edit sort: Text = "",
  edit page: Int = 1,
  edit page_size: Int = 25,
) at "/jobs" in Shell {
  live query = Query {
    search: @search,
    filter: @filter,
    sort: @sort,
    page: @page,
    page_size: @page_size,
  }

  live found = await Server.job_lists.search(Query {
    search: @search,
    filter: @filter,
    sort: @sort,
    page: @page,
    page_size: @page_size,
  })

  live by_id = Map.of(@found.rows, it => ("{it.job.shown.id.0} {it.job.shown.id.1}", it))
  live rows = @by_id.map((id, it) => Row { id, title: it.job.shown.title })
  live table = data_table.table(
    @rows,
    row => row.id,
    columns(),
    @query,
    default_sort: "status",
    server_total: @found.total,
    is_loading: @found.query != @query,
    on.query: (@search, @filter, @sort, @page, @page_size) = value.parts(),
  )

  <title>"All jobs"</title>
  <header>
    <hgroup>
      <h1>"All jobs"</h1>
      <p>"A shared job is listed once, with every country that it counts for."</p>
    </hgroup>
  </header>
  <DataTable table={@table} label="Jobs" empty="Jobs appear once there are countries and tasks.">
    view cell(row, field) {
      if @by_id.get(row.id) is some(entry) { <JobCell entry={entry} field={field}/> }
    }
  </DataTable>
}

fn columns() -> List<data_table.Column> {
  [
    column("title", "Job", cell_class: "wrap"),
    column("scope", "Once per", options: Scope.all.map(it => option(it.name)), hidden: true),
    column("countries", "Counts for"),
    column("days", "Days", numeric: true),
    column("status", "Status", options: Status.all.map(it => option(it.name)) + [option("waived")]),
    column("owner", "Owner"),
    actions_column("Actions", width: 150),
  ]
}

fn option(name: Str) -> FilterOption { FilterOption { value: name, label: capitalized(name) } }

table tone(status: Status) -> Literal {
  :unclaimed => ""
  :claimed   => "primary"
  :finished  => "success"
  :reopened  => "warning"
}

view JobCell(entry: JobEntry, field: Str) {
  live job = entry.job

  match field {
    "title" => <div>
      <span class="job-title">{@job.shown.title}</span>
      <small class="subtitle">{@job.subject_name}</small>
      if @job.status is :reopened { <small class="warning">{@job.reason}</small> }
      <Waivers job={@job}/>
    </div>
    "scope" => "{capitalized(entry.scope.name)}"
    "countries" => <Flags countries={entry.countries}/>
    "days" => "{@job.days}"
    "status" if entry.countries.is_empty() => <span class="status">"Waived"</span>
    "status" => <span class="status {tone(@job.status)}">{capitalized(@job.status.name)}</span>
    "owner" => "{@job.owner}"
    else => <JobButtons job={@job} countries={entry.countries} key={@job.shown.id}/>
  }
}
