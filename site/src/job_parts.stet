// How a job is drawn, on any screen.
import icons { Icon }
import ../../src/checklist { CountryTag, Status }
import ../../src/listing { ListedJob }
import ./job_buttons { JobButtons }
import ./words { days }

fn status_icon(status: Status) -> icons.Drawing {
  match status {
    :unclaimed => icons.circle_dashed
    :claimed => icons.circle_dot
    :finished => icons.circle_check
    :reopened => icons.rotate_ccw
  }
}

fn status_words(job: ListedJob) -> Text {
  match job.status {
    :unclaimed => "Unclaimed"
    :claimed => "Claimed by {job.owner}"
    :finished => "Finished by {job.owner}"
    :reopened => if job.owner_id is none { "Unclaimed" } else { "Back with {job.owner}" }
  }
}

pub view Waivers(job: ListedJob) {
  for waiver in job.waivers key waiver.place {
    <small class="waiver">"Waived {waiver.place} by {waiver.lead}: {waiver.reason}"</small>
  }
}

// `countries` is for its buttons, and `children` is drawn under the title.
pub view JobRow(job: ListedJob, title: Str, countries: List<CountryTag>, children: view()) {
  live is_waived = not job.waivers.is_empty()

  <li class="job {if @is_waived { "waived" } else { job.status.name }}" tabindex="-1">
    <Icon name={if @is_waived { icons.ban } else { status_icon(job.status) }}/>
    <div>
      <strong>{title}</strong>
      <small class="job-status">"{days(job.days)} · {status_words(job)}"</small>
      if job.status is not :finished and not job.notes.is_blank() { <small>{job.notes}</small> }
      if job.status is :reopened { <small class="reason">"Reopened: {job.reason}"</small> }
      <Waivers job={job}/>
      children()
    </div>
    <JobButtons job={job} countries={countries}/>
  </li>
}
