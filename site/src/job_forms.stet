// The dialogs that a job's menu opens.
import editing { Draft }
import ../../src/listing { ListedJob }
import ../../src/people
import ../../src/rows { Reason }
import ../../src/work
import ./form_parts { Field, FormButtons, FormDialog }
import ./words { job_name }

pub view ReopenDialog(job: ListedJob, on.reopen: Reason, on.close) {
  action reopen(reason: Reason) {
    skip if running

    await on.reopen(reason)
    await on.close()
  }

  <FormDialog title="Reopen “{job_name(job)}”" on.close={on.close()}>
    <form on.submit={reopen(form)}>
      <p class="muted">"No country that needs this job can launch until it's finished again."</p>
      <Field label="What's wrong?" name="reason" required autofocus/>
      <FormButtons submit="Reopen" on.cancel={on.close()}/>
    </form>
  </FormDialog>
}

pub view AssignDialog(job: ListedJob, on.assign: Text?, on.close) {
  live everyone = Server.people.list()

  action assign(owner_id: Text?) {
    skip if running

    await on.assign(owner_id)
    await on.close()
  }

  team = @everyone else return

  <FormDialog title="Assign “{job_name(job)}”" on.close={on.close()}>
    <form on.submit={assign(form)}>
      <label>
        "Owner"
        <select name="owner_id" value={job.owner_id else ""}>
          <option value="">"Nobody"</option>
          for person in team if not person.is_disabled {
            <option value={person.id}>"{person.name} ({person.email})"</option>
          }
        </select>
      </label>
      <FormButtons submit="Assign" on.cancel={on.close()}/>
    </form>
  </FormDialog>
}

pub view EstimateDialog(job: ListedJob, on.close) {
  var draft = Draft.of(job.days)

  <FormDialog title="Estimate “{job_name(job)}”" on.close={on.close()}>
    <form
      edits={edit @draft}
      key={job.shown.id}
      on.submit={
        await Server.work.estimate(job.shown.id, form)
        on.close()
      }
    >
      <p class="muted">"This changes only the job for {job.subject_name}."</p>
      <Field label="Days of effort" inputmode="numeric" value={edit @draft} required autofocus/>
      <FormButtons submit="Save" on.cancel={on.close()}/>
    </form>
  </FormDialog>
}
