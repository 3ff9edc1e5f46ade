// The buttons for whatever the server says this person may do with a job.
import calls
import icons { Icon }
import widgets/menus
import ../../src/listing { ListedJob }
import ../../src/work
import ./job_forms { AssignDialog, EstimateDialog, ReopenDialog }
import ./words { job_name }

type Question = why_reopen | which_owner | how_long

pub view JobButtons(job: ListedJob) {
  live decision = calls.deciding_on(job.shown)
  live name = job_name(job)
  var asking: Question? = none

  <span class="job-buttons">
    if job.actions.has(:claim) {
      <button
        class="small"
        aria-label="Claim {@name}"
        on.click={await Server.work.claim_job(@decision.seen)}
      >
        "Claim"
      </button>
    }
    if job.actions.has(:finish) {
      <button
        class="small finish"
        aria-label="Finish {@name}"
        on.click={await Server.work.finish(@decision.seen)}
      >
        <Icon name={icons.check}/>"Finish"
      </button>
    }
    if job.actions.any(it => it is not :claim | :finish) {
      <menus.Menu class="ghost icon small" aria-label="More about {@name}">
        view label() { <Icon name={icons.ellipsis}/> }
        if job.actions.has(:hand_back) {
          <menus.MenuItem on.click={await Server.work.hand_back(@decision.seen)}>
            "Hand back"
          </menus.MenuItem>
        }
        if job.actions.has(:assign) {
          <menus.MenuItem on.click={@asking = :which_owner}>"Assign…"</menus.MenuItem>
        }
        if job.actions.has(:estimate) {
          <menus.MenuItem on.click={@asking = :how_long}>"Change estimate…"</menus.MenuItem>
        }
        if job.actions.has(:reopen) {
          <menus.MenuItem on.click={@asking = :why_reopen}>"Reopen…"</menus.MenuItem>
        }
      </menus.Menu>
    }
  </span>

  question = @asking else return

  match question {
    :why_reopen => <ReopenDialog
      job={job}
      on.reopen={await Server.work.reopen(@decision.seen, value)}
      on.close={@asking = none}
    />
    :which_owner => <AssignDialog
      job={job}
      on.assign={await Server.work.assign(@decision.seen, value)}
      on.close={@asking = none}
    />
    :how_long => <EstimateDialog job={job} on.close={@asking = none}/>
  }
}
