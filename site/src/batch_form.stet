// The dialog in which the lead ticks some of a task's jobs, and waives them together.
import fields
import extra/data_table { column }
import ../../src/listing { JobVersion }
import ../../src/rows { Reason }
import ../../src/task_list { ShownTask }
import ../../src/waivers { Candidate }
import ./form_parts { Field, FormButtons, FormDialog }
import ./words { capitalized }

data Row { id: Text, name: Text, status: Text, revision: Int, waiver_revision: Int }

Row is fields.Fields

fn Row.new(job: Candidate) -> Row {
  Row {
    id: job.version.id.1,
    name: job.subject_name,
    status: if job.is_needed or job.status is :reopened {
      capitalized(job.status.name)
    } else {
      "Waived"
    },
    revision: job.version.revision,
    waiver_revision: job.version.waiver_revision,
  }
}

pub view BatchDialog(task: ShownTask, on.close) {
  live found = Server.waivers.candidates(task.id)
  live columns = [
    column("name", capitalized(task.scope.name), cell_class: "wrap"),
    column("status", "Status"),
  ]

  // This has no search or filter, since the table would drop the ticks that those hid.
  live table = data_table.table(
    @found.map(it => it.jobs.map(job => Row(job))),
    row => row.id,
    @columns,
    default_sort: "name",
    is_paged: false,
    selectable: true,
  )

  action waive(reason: Reason) {
    skip if running

    ticked = @table.rows_when_selected()
    versions = ticked.map(it => JobVersion {
      id: (task.id, it.id),
      revision: it.revision,
      waiver_revision: it.waiver_revision,
    })

    await Server.waivers.waive_batch(versions, reason) catch e {
      // They've now been told what changed, so the next press goes by what the table shows.
      if e.code == "changed_elsewhere" {
        @table.clear_selection()
        for row in ticked { @table.toggle_row(row.id, false) }
      }

      fail e
    }

    await on.close()
  }

  <FormDialog title="Waive jobs of “{task.details.title}”" on.close={on.close()}>
    <form on.submit={waive(form)}>
      <p class="muted">
        "Tick those that aren't needed."
        if task.scope is not :country {
          " They're waived everywhere, which includes countries that are added later."
        }
        if @found is some(found) and found.already_waived > 0 {
          " This leaves out {found.already_waived.with_noun("job that's", "jobs that are")} already waived."
        }
      </p>
      <data_table.Table
        table={@table}
        label="Jobs"
        empty="There are no jobs to waive."
        cards={false}
        class="batch"
      />
      <Field label="Why aren't they needed?" name="reason" required/>
      <FormButtons
        submit="Waive {@table.selected.size.with_noun("job", "jobs")}"
        on.cancel={on.close()}
      />
    </form>
  </FormDialog>
}
