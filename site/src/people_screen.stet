// The lead's list of accounts. For anyone else the query is refused, and they get the error page.
import avatar { Avatar }
import widgets/dialog
import ../../src/people { Person }
import ../../src/roles { Role }
import ./form_parts { Field }
import ./layout { Shell }

view PeopleScreen() at "/people" in Shell {
  live everyone = await Server.people.list()

  <title>"People"</title>
  <header>
    <hgroup><h1>"People"</h1><p>"Only those whom you invite can see the plan."</p></hgroup>
  </header>
  <div class="columns">
    <section class="wide">
      <h2>"The team"</h2>
      <ul class="list">
        for person in @everyone { <PersonRow person={person}/> }
      </ul>
    </section>
    <section><h2>"Invite someone"</h2><InviteForm/></section>
  </div>
}

view InviteForm() {
  <form
    on.submit={
      await Server.people.invite(form)
      form.reset()
    }
  >
    <Field label="Their name" name="name" required autocomplete="off"/>
    <Field label="Their email" name="email" type="email" required autocomplete="off"/>
    <label>
      "Their role"
      <select name="role">
        for role in Role.all { <option value={role}>{role.name}</option> }
      </select>
    </label>
    <p class="muted">"A lead can launch countries, and can demote or disable you."</p>
    <button class="primary">"Invite"</button>
  </form>
}

view PersonRow(person: Person) {
  <li class="person" tabindex="-1">
    <Avatar name={person.name}/>
    <div>
      {person.name}
      <small>{person.email}</small>
      if person.invited_by is some(sender) {
        <small>
          "Invited by {sender}"
          if person.is_invitation_void { ", who is disabled or no longer a lead" }
        </small>
      }
    </div>
    if person.role is :lead { <span class="badge primary">"Lead"</span> }
    if person.is_invited { <span class="badge">"Invited"</span> }
    if person.is_invitation_void { <span class="badge warning">"Can't be accepted"</span> }
    if person.is_disabled { <span class="badge warning">"Disabled"</span> }
    if person.may_change { <PersonButtons person={person}/> }
  </li>
}

view PersonButtons(person: Person) {
  for role in Role.all if role != person.role {
    <button
      class="small"
      aria-label="Make {person.email} {role.name}"
      on.click={await Server.people.set_role(person.id, role)}
    >
      "Make {role.name}"
    </button>
  }

  verb = if person.is_disabled { "Enable" } else { "Disable" }

  <button
    class="small"
    aria-label="{verb} {person.email}"
    on.click={
      if person.is_disabled {
        await Server.people.set_disabled(person.id, false)
      } else {
        await disable(person)
      }
    }
  >
    {verb}
  </button>
  if person.is_invited {
    <button class="small" aria-label="Delete {person.email}" on.click={await delete(person)}>
      "Delete"
    </button>
  }
}

fn disable(person: Person) {
  question = "Disable {person.name}?"
  count = await ask_about_jobs(person, question, "Disable them", "Enable") else return
  await Server.people.set_disabled(person.id, true, jobs_agreed: count)
}

fn delete(person: Person) {
  question = "Delete the invitation for {person.name}?"
  count = await ask_about_jobs(person, question, "Delete it", "inviting them again") else return
  await Server.people.withdraw(person.id, jobs_agreed: count)
}

// Returns how many of their jobs the lead agrees to free, or none if the lead cancels. They're
// counted at the press, since the list may be out of date.
fn ask_about_jobs(person: Person, question: Str, accept: Str, undoing: Str) -> Int? {
  count = await Server.people.count_unfinished_jobs(person.id)
  if count == 0 { return 0 }
  (jobs, them) = (count.with_noun("job", "jobs"), if count == 1 { "it" } else { "them" })
  detail = "{jobs} will become unclaimed, and {undoing} won't give {them} back."
  if await dialog.confirm(question, detail, accept: accept, is_destructive: true) {
    count
  } else {
    none
  }
}
