// The buttons for whatever the server says this person may do with a job.
import calls
import icons { Icon }
import widgets/menus
import ../../src/checklist { CountryTag }
import ../../src/listing { ListedJob }
import ../../src/waivers
import ../../src/work
import ./job_forms { AssignDialog, EstimateDialog, ReopenDialog, WaiveDialog, waiver_places }
import ./words { job_name }

type Question = why_reopen | which_owner | how_long | why_waive

// `countries` are those on this screen that the job isn't waived for, one by one.
pub view JobButtons(job: ListedJob, countries: List<CountryTag>) {
  live decision = calls.deciding_on(job.shown)
  live waiver_decision = calls.deciding_on(job.version)
  live places = waiver_places(job, countries)
  live may_waive = job.actions.has(:waive) and not @places.is_empty()
  live restorable = job.waivers.filter(it => it.may_restore)
  live name = job_name(job)
  var asking: Question? = none

  <span class="job-buttons">
    if job.actions.has(:claim) {
      <button
        class="small"
        aria-label="Claim {@name}"
        on.click={await Server.work.claim_job(@decision.seen)}
      >
        "Claim"
      </button>
    }
    if job.actions.has(:finish) {
      <button
        class="small finish"
        aria-label="Finish {@name}"
        on.click={await Server.work.finish(@decision.seen)}
      >
        <Icon name={icons.check}/>"Finish"
      </button>
    }
    if job.actions.any(it => it is not :claim | :finish | :waive)
        or @may_waive
        or not @restorable.is_empty() {
      <menus.Menu class="ghost icon small" aria-label="More about {@name}">
        view label() { <Icon name={icons.ellipsis}/> }
        if job.actions.has(:hand_back) {
          <menus.MenuItem on.click={await Server.work.hand_back(@decision.seen)}>
            "Hand back"
          </menus.MenuItem>
        }
        if job.actions.has(:assign) {
          <menus.MenuItem on.click={@asking = :which_owner}>"Assign…"</menus.MenuItem>
        }
        if job.actions.has(:estimate) {
          <menus.MenuItem on.click={@asking = :how_long}>"Change estimate…"</menus.MenuItem>
        }
        if job.actions.has(:reopen) {
          <menus.MenuItem on.click={@asking = :why_reopen}>"Reopen…"</menus.MenuItem>
        }
        if @may_waive {
          <menus.MenuItem on.click={@asking = :why_waive}>"Waive…"</menus.MenuItem>
        }
        for waiver in @restorable key waiver.place {
          <menus.MenuItem
            on.click={await Server.waivers.restore(@waiver_decision.seen, waiver.country_id)}
          >
            "Restore {waiver.place}"
          </menus.MenuItem>
        }
      </menus.Menu>
    }
  </span>

  question = @asking else return

  match question {
    :why_reopen => <ReopenDialog
      job={job}
      on.reopen={await Server.work.reopen(@decision.seen, value)}
      on.close={@asking = none}
    />
    :which_owner => <AssignDialog
      job={job}
      on.assign={await Server.work.assign(@decision.seen, value)}
      on.close={@asking = none}
    />
    :why_waive => <WaiveDialog
      job={job}
      places={@places}
      on.waive={await Server.waivers.waive(@waiver_decision.seen, value.country_id, value.reason)}
      on.close={@asking = none}
    />
    :how_long => <EstimateDialog job={job} on.close={@asking = none}/>
  }
}
