// What a lead does to other people's accounts. Leads can demote or disable each other, but nobody
// can change their own account, so a lead is always left.
//
// Nothing here sets a password or an address, since whoever can do that can sign in as anyone, and
// read what's private to them. People choose their own passwords, by a link that's mailed to them.
import calls
import server/backend { After, Staff, Tx, User }
import server/members
import server/password_reset
import ./account_mail
import ./roles { Role }
import ./rows { UserName }
import ./state { database, State }

// If the role went to whoever joined first, a stranger could take over a new server. If no lead
// can sign in, a new ADMIN_EMAIL adds another, who can then disable the old ones.
pub fn add_first_lead() {
  members.add_admin_from_env_with(
    "ADMIN_EMAIL",
    "ADMIN_PASSWORD",
    database,
    Role.lead.rank(),
    (draft, lead) => {
      draft.state.put_name(lead.id, free_lead_name(draft.state, lead.id))
    },
  )
}

fn free_lead_name(db: State, id: Str) -> UserName {
  var name: UserName = "Expansion lead", number = 1
  while db.is_anothers_name(id, name) {
    number += 1
    name = "Expansion lead {number}"
  }

  name
}

pub data Person {
  key id: Text,
  name: Text,
  email: Text,
  role: Role,
  is_invited: Bool,
  invited_by: Text?,  // It's none once they've accepted, or if an earlier release invited them.
  is_invitation_void: Bool,
  is_disabled: Bool,
  may_change: Bool,
}

export query list(staff: Staff) -> List<Person> {
  (user, db, accounts) = (User.of_staff(staff), database.state(), database.members())
  accounts.list().items.map(member => Person {
    id: member.id,
    name: db.name_of(user, member.id),
    email: member.name,
    role: roles.with_rank(member.role),
    is_invited: member.invited,
    invited_by: db.sender_of_invitation(user, member.id).map(id => db.name_of(user, id)),
    is_invitation_void: db.has_void_invitation(accounts, member.id),
    is_disabled: member.disabled,
    may_change: member.id != staff.id,
  })
}

// Adds a member, and mails them a link. Until they've used it, inviting them again sends a new one.
// Checking the mail settings needs a port, which a transaction can't use. So this returns `After`,
// and Invitation's `save` is the transaction.
export mutation invite(_: Staff, name: UserName, email: Text, role: Role) -> After<Invitation, ()> {
  account_mail.check_can_send()
  After(Invitation { name, email, role })
}

data Invitation { name: UserName, email: Text, role: Role }

Invitation is backend.Change {
  fn save(self, staff: Staff, edit db: State, edit tx: Tx) {
    member = password_reset.invite(edit tx, @email, members.as_staff(staff), database)
    members.set_role(edit tx, member.id, @role.rank(), members.as_staff(staff), database)
    db.put_name(member.id, @name)
    db.put_invitation(member.id, tx.user_id)
  }
}

// How many jobs would become unclaimed if this person left.
export query count_unfinished_jobs(staff: Staff, db: State, id: Text) -> Int {
  db.count_unfinished_jobs(User.of_staff(staff), id)
}

// Nothing gives the jobs back, so this frees no more than the lead was asked about.
fn free_agreed_jobs(staff: Staff, edit db: State, id: Text, jobs_agreed: Int) {
  user = User.of_staff(staff)
  count = db.count_unfinished_jobs(user, id)
  if count > jobs_agreed {
    jobs = count.with_noun("unfinished job", "unfinished jobs")
    fail calls.invalid("{db.name_of(user, id)} now has {jobs}, so nothing was changed. Try again.")
  }

  db.free_jobs_of(id)
}

// Removes someone who hasn't accepted, which ends their link and frees their address.
export mutation withdraw(
  staff: Staff,
  edit db: State,
  edit tx: Tx,
  id: Text,
  jobs_agreed: Int = 0,
) {
  members.withdraw_invitation(edit tx, id, members.as_staff(staff), database)
  free_agreed_jobs(staff, edit db, id, jobs_agreed)
  db.remove_name(id)
  db.remove_invitation(id)
}

export mutation set_role(staff: Staff, edit _db: State, edit tx: Tx, id: Text, role: Role) {
  members.set_role(edit tx, id, role.rank(), members.as_staff(staff), database)
}

// For someone who has left. They're signed out and can't sign in, and their finished jobs stay.
export mutation set_disabled(
  staff: Staff,
  edit db: State,
  edit tx: Tx,
  id: Text,
  is_disabled: Bool,
  jobs_agreed: Int = 0,
) {
  if is_disabled {
    members.disable(edit tx, id, members.as_staff(staff), database)
    free_agreed_jobs(staff, edit db, id, jobs_agreed)
  } else {
    members.enable(edit tx, id, members.as_staff(staff), database)
  }
}
