// The dialogs that a job's menu opens.
import editing { Draft }
import ../../src/checklist { CountryTag }
import ../../src/listing { ListedJob }
import ../../src/people
import ../../src/rows { Reason }
import ../../src/work
import ./form_parts { Field, FormButtons, FormDialog }
import ./words { job_name }

pub view ReopenDialog(job: ListedJob, on.reopen: Reason, on.close) {
  action reopen(reason: Reason) {
    skip if running

    await on.reopen(reason)
    await on.close()
  }

  <FormDialog title="Reopen “{job_name(job)}”" on.close={on.close()}>
    <form on.submit={reopen(form)}>
      <p class="muted">"No country that needs this job can launch until it's finished again."</p>
      <Field label="What's wrong?" name="reason" required autofocus/>
      <FormButtons submit="Reopen" on.cancel={on.close()}/>
    </form>
  </FormDialog>
}

pub view AssignDialog(job: ListedJob, on.assign: Text?, on.close) {
  live everyone = Server.people.list()

  action assign(owner_id: Text?) {
    skip if running

    await on.assign(owner_id)
    await on.close()
  }

  // This opens without waiting, or another form could be opened and then refused as still loading.
  <FormDialog title="Assign “{job_name(job)}”" on.close={on.close()}>
    if @everyone is some(team) {
      <form on.submit={assign(form)}>
        <label>
          "Owner"
          <select name="owner_id" value={job.owner_id else ""} autofocus>
            <option value="">"Nobody"</option>
            for person in team if not person.is_disabled {
              <option value={person.id}>"{person.name} ({person.email})"</option>
            }
          </select>
        </label>
        <FormButtons submit="Assign" on.cancel={on.close()}/>
      </form>
    } else {
      <p class="muted">"Loading the team…"</p>
      <footer><button on.click={on.close()}>"Cancel"</button></footer>
    }
  </FormDialog>
}

pub view EstimateDialog(job: ListedJob, on.close) {
  var draft = Draft.of(job.days)

  <FormDialog title="Estimate “{job_name(job)}”" on.close={on.close()}>
    <form
      edits={edit @draft}
      key={job.shown.id}
      on.submit={
        await Server.work.estimate(job.shown.id, form)
        on.close()
      }
    >
      <p class="muted">"This changes only the job for {job.subject_name}."</p>
      <Field label="Days of effort" inputmode="numeric" value={edit @draft} required autofocus/>
      <FormButtons submit="Save" on.cancel={on.close()}/>
    </form>
  </FormDialog>
}

// `country_id` is none for everywhere.
pub data WaiverPlace { country_id: Text?, label: Text }

pub fn waiver_places(job: ListedJob, countries: [CountryTag]) -> List<WaiverPlace> {
  var places = countries.map(it => WaiverPlace { country_id: it.id, label: "Only for {it.name}" })
  if job.is_shared and job.waivers.all(it => it.country_id is not none) {
    places.push(WaiverPlace { country_id: none, label: "Everywhere" })
  }

  places
}

pub data Waiving { country_id: Text?, reason: Reason }

pub view WaiveDialog(job: ListedJob, places: List<WaiverPlace>, on.waive: Waiving, on.close) {
  // If these followed someone else's waiver, the choice could slip from one country to another.
  var offered = places

  action waive(waiving: Waiving) {
    skip if running

    await on.waive(waiving)
    await on.close()
  }

  <FormDialog title="Waive “{job_name(job)}”" on.close={on.close()}>
    <form on.submit={waive(form)}>
      <p class="muted">
        "A country can launch without a job that's waived for it."
        if job.is_shared {
          " Waiving it everywhere includes countries that are added later."
        }
      </p>
      <label hidden={not job.is_shared}>
        "Where"
        <select name="country_id">
          // The form reads a blank value as none.
          for at, place in @offered key at {
            <option value={place.country_id else ""}>{place.label}</option>
          }
        </select>
      </label>
      <Field label="Why isn't it needed?" name="reason" required autofocus/>
      <FormButtons submit="Waive" on.cancel={on.close()}/>
    </form>
  </FormDialog>
}
