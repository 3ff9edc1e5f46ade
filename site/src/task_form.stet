// The dialogs in which the lead adds a task and edits one.
import editing { Draft }
import ../../src/rows { Scope }
import ../../src/task_list { ShownTask, TaskDetails }
import ./form_parts { Field, FormButtons, FormDialog }

pub view NewTaskDialog(scope: Scope, on.close) {
  var draft = Draft<TaskDetails>.blank()

  <FormDialog title="Add a task for each {scope.name}" on.close={on.close()}>
    <form
      edits={edit @draft}
      key={scope.name}
      on.submit={
        _ = await Server.task_list.add(scope, form)
        on.close()
      }
    >
      <TaskFields details={edit @draft}/>
      <FormButtons submit="Add" on.cancel={on.close()}/>
    </form>
  </FormDialog>
}

pub view EditTaskDialog(listed: ShownTask, on.close) {
  var draft = Draft.of(listed.details)

  <FormDialog title="Edit this task" on.close={on.close()}>
    <form
      edits={edit @draft}
      key={listed.id}
      on.submit={
        await Server.task_list.update(listed.id, form)
        on.close()
      }
    >
      <TaskFields details={edit @draft}/>
      <FormButtons submit="Save" on.cancel={on.close()}/>
    </form>
  </FormDialog>
}

view TaskFields(edit details: Draft<TaskDetails>) {
  <Field label="Title" value={edit @details.title} required autofocus/>
  <Field
    label="Days of effort for each job"
    inputmode="numeric"
    value={edit @details.days}
    required
  />
  <div><label>"Notes (optional)" <textarea value={edit @details.notes}></textarea></label></div>
}
