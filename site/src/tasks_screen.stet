// The tasks that make up a launch, in a column for each scope.
import calls
import icons { Icon }
import widgets/dialog
import ../../src/account
import ../../src/rows { Scope }
import ../../src/task_list { ShownTask }
import ./batch_form { BatchDialog }
import ./layout { Shell }
import ./task_form { EditTaskDialog, NewTaskDialog }
import ./words { days, scope_icon }

view TasksScreen() at "/tasks" in Shell {
  live me = await Server.account.me()
  live all_tasks = await Server.task_list.list()

  <title>"Tasks"</title>
  <header>
    <hgroup>
      <h1>"Tasks"</h1>
      <p>
        "What a launch takes. Each task becomes one job for every language, currency or country."
      </p>
    </hgroup>
  </header>
  <div class="columns cards scopes">
    for scope in Scope.all {
      <ScopeColumn
        scope={scope}
        tasks={@all_tasks.filter(it => it.scope == scope)}
        is_lead={@me.is_lead}
      />
    }
  </div>
}

table example(scope: Scope) -> Str {
  :language => "translating the storefront"
  :currency => "setting up payouts"
  :country  => "registering for tax"
}

view ScopeColumn(scope: Scope, tasks: List<ShownTask>, is_lead: Bool) {
  var is_adding = false

  <div class="card stack scope-{scope.name}">
    <div class="card-heading">
      <span class="scope-icon"><Icon name={scope_icon(scope)}/></span>
      <hgroup>
        <h2>"Once per {scope.name}"</h2>
        <p>"{days(tasks.sum(it => it.details.days))} for each new {scope.name}"</p>
      </hgroup>
    </div>
    if tasks.is_empty() {
      <p class="empty">"This is for work such as {example(scope)}."</p>
    } else {
      <ul class="list">
        for listed in tasks { <TaskRow listed={listed} is_lead={is_lead}/> }
      </ul>
    }
    if is_lead {
      <button on.click={@is_adding = true}>
        <Icon name={icons.plus}/>"Add a {scope.name} task"
      </button>
    }
  </div>
  if @is_adding {
    <NewTaskDialog scope={scope} on.close={@is_adding = false}/>
  }
}

view TaskRow(listed: ShownTask, is_lead: Bool) {
  live decision = calls.deciding_on(listed)
  live title = listed.details.title
  var is_editing = false
  var is_waiving = false

  action remove() {
    skip if running

    detail = "All of its jobs go with it, including those that are claimed or finished."
    if await dialog.confirm(
      "Remove “{@title}”?",
      detail,
      accept: "Remove it",
      is_destructive: true,
    ) {
      await Server.task_list.remove(@decision.seen)
    }
  }

  <li class="task" tabindex="-1">
    <div>
      <strong>{@title}</strong>
      <small>{days(listed.details.days)}</small>
      if not listed.details.notes.is_blank() { <small>{listed.details.notes}</small> }
    </div>
    if is_lead {
      <button class="ghost icon small" aria-label="Edit {@title}" on.click={@is_editing = true}>
        <Icon name={icons.pencil}/>
      </button>
      <button
        class="ghost icon small"
        aria-label="Waive jobs of {@title}"
        data-tip="Waive jobs"
        on.click={@is_waiving = true}
      >
        <Icon name={icons.ban}/>
      </button>
      <button class="ghost icon small" aria-label="Remove {@title}" on.click={remove()}>
        <Icon name={icons.trash_2}/>
      </button>
    }
    if @is_waiving {
      <BatchDialog task={listed} on.close={@is_waiving = false}/>
    }
    if @is_editing {
      <EditTaskDialog listed={listed} on.close={@is_editing = false}/>
    }
  </li>
}
