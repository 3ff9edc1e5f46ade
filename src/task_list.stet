// The tasks that the lead defines. Each makes one job for every language, currency or country.
import calls { Edit, Seen }
import server/backend { Tx, User }
import ./rows { Days, Notes, Scope, Task, Title }
import ./spelling
import ./state { State, check_is_lead }

const max_tasks = 100

// The scope isn't here, since changing it would cut a task off from the work that's been done.
pub data TaskDetails { title: Title, days: Days, notes: Notes }

pub data ShownTask { key id: Text, scope: Scope, details: TaskDetails }

fn shown(id: Str, task: Task) -> ShownTask {
  Task { scope, title, days, notes } = task
  ShownTask { id, scope, details: TaskDetails { title, days, notes } }
}

export query list(user: User, db: State) -> List<ShownTask> {
  db.all_tasks(user).map((id, task) => shown(id, task))
}

export mutation add(
  user: User,
  edit db: State,
  edit tx: Tx,
  scope: Scope,
  details: TaskDetails,
) -> Text {
  check_is_lead(tx, "add a task")
  if db.all_tasks(user).size >= max_tasks {
    fail calls.invalid("A plan can have up to {max_tasks} tasks.")
  }

  id = tx.new_id()
  db.add_task(id, read_task(db, user, id, scope, details))
  id
}

export mutation update(
  user: User,
  edit db: State,
  edit tx: Tx,
  id: Text,
  change: Edit<TaskDetails>,
) -> TaskDetails {
  check_is_lead(tx, "edit a task")
  saved = db.task(user, id)
  details = change.over(shown(id, saved).details)
  db.put_task(id, read_task(db, user, id, saved.scope, details))
  details
}

export mutation remove(user: User, edit db: State, edit tx: Tx, seen: Seen<ShownTask>) {
  check_is_lead(tx, "remove a task")
  id = seen.value.id
  seen.check_unchanged(shown(id, db.task(user, id)))
  db.remove_task(id)
}

// A second task with the same title would be the same job twice.
fn read_task(db: State, user: User, id: Str, scope: Scope, details: TaskDetails) -> Task {
  TaskDetails { title, days, notes } = details
  if not spelling.is_visible(title) {
    fail calls.invalid("Enter a title of up to 80 characters.", field: "title")
  }

  is_repeat = db.all_tasks(user).any((other_id, other) => {
    other_id != id and other.scope == scope and spelling.key(other.title) == spelling.key(title)
  })

  if is_repeat {
    fail calls.invalid("That task is already done once per {scope.name}.", field: "title")
  }

  Task { scope, title, days, notes }
}
