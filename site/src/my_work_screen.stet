// One person's jobs, and the unclaimed ones that would help most.
import ../../src/job_lists { Excerpt, JobEntry }
import ./country_parts { Flags }
import ./job_parts { JobRow }
import ./layout { Shell }
import ./words { days, job_name }

view MyWorkScreen() at "/my-work" in Shell {
  live agenda = await Server.job_lists.agenda()
  live count = @agenda.to_do.count.with_noun("job", "jobs")

  <title>"My work"</title>
  <header>
    <hgroup>
      <h1>"My work"</h1>
      <p>"You have {@count} to do, with {days(@agenda.to_do.days)} of effort."</p>
    </hgroup>
  </header>
  <div class="columns cards">
    <div class="card stack">
      <hgroup>
        <h2>"Yours to finish"</h2><p>"Those that hold up the nearest launch come first."</p>
      </hgroup>
      <JobList
        id="to-do"
        jobs={@agenda.to_do.jobs}
        empty="Claim a job, and it will be listed here."
      />
      <LeftOut excerpt={@agenda.to_do}/>
      if @agenda.waived.count > 0 {
        <hgroup>
          <h3>"Waived"</h3>
          <p>"No country needs these now. They stay yours unless you hand them back."</p>
        </hgroup>
        <JobList id="waived" jobs={@agenda.waived.jobs}/>
        <LeftOut excerpt={@agenda.waived}/>
      }
      if @agenda.finished.count > 0 {
        <details>
          <summary>"You've finished {@agenda.finished.count.with_noun("job", "jobs")}"</summary>
          <JobList id="finished" jobs={@agenda.finished.jobs}/>
          <LeftOut excerpt={@agenda.finished}/>
        </details>
      }
    </div>
    <div class="card stack">
      <hgroup>
        <h2>"Best to claim next"</h2><p>"The nearest launches are waiting on these."</p>
      </hgroup>
      <JobList id="suggested" jobs={@agenda.suggested} empty="No job is waiting for an owner."/>
    </div>
  </div>
}

view JobList(id: HtmlName, jobs: List<JobEntry>, empty: Str = "") {
  if jobs.is_empty() { <p class="empty">{empty}</p> }
  <ul id={id} class="list" tabindex="-1">
    for entry in jobs key entry.job.shown.id {
      <JobRow job={entry.job} title={job_name(entry.job)} countries={entry.countries}>
        if entry.scope is not :country and not entry.countries.is_empty() {
          <small>"Counts for " <Flags countries={entry.countries}/></small>
        }
      </JobRow>
    }
  </ul>
}

view LeftOut(excerpt: Excerpt) {
  live more = excerpt.count - excerpt.jobs.size

  if @more > 0 {
    <p class="muted left-out">"Find {@more} more under " <a href="/jobs">"All jobs"</a>"."</p>
  }
}
