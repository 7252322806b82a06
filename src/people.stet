// What organizers and admins do to other people's accounts. Each can change those of a lower rank,
// and admins can also demote or disable each other. Nobody can change their own, so an admin is
// always left.
//
// Nothing here sets a password or an address, since whoever can do that can sign in as anyone, and
// read what's private to them. People choose their own passwords, by a link that's mailed to them.
import calls
import server/backend { After, Staff, Tx }
import server/members
import server/password_reset
import ./access
import ./account
import ./account { UserName }
import ./account_mail
import ./crew { CrewId }
import ./roles
import ./roles { Role }
import ./state { database, State }
import ./take_backs

// If the role went to whoever joined first, a stranger could take over a new server. If no admin
// can sign in, a new ADMIN_EMAIL adds another, who can then disable the old ones.
pub fn add_first_admin() {
  members.add_admin_from_env_with(
    "ADMIN_EMAIL",
    "ADMIN_PASSWORD",
    database,
    Role.admin.rank(),
    (draft, admin) => { draft.state.names.insert(admin.id, "Admin") },
  )
}

pub data CrewLabel { id: CrewId, name: Text }

pub data Person {
  key id: Text,
  name: Text,
  email: Text,
  role: Role,
  crew: CrewLabel?,
  is_invited: Bool,
  is_disabled: Bool,
  may_change: Bool,
}

export query list(staff: Staff) -> List<Person> {
  db = database.state()
  database.members().list().items.map(member => Person {
    id: member.id,
    name: account.name_of(db, member.id),
    email: member.name,
    role: roles.with_rank(member.role),
    crew: crew_of(db, staff, member.id),
    is_invited: member.invited,
    is_disabled: member.disabled,
    may_change: member.role < staff.role
      or (member.role == staff.role and staff.role >= Role.admin.rank() and member.id != staff.id),
  })
}

fn crew_of(db: State, staff: Staff, person_id: Str) -> CrewLabel? {
  id = try db.memberships.get(person_id)
  CrewLabel { name: access.crew(db, staff, id).name, id }
}

// A person is in one crew at most, so this takes them out of any other.
export mutation join_crew(staff: Staff, edit db: State, edit tx: Tx, id: Text, crew_id: CrewId) {
  _ = access.crew(db, staff, crew_id)
  if not db.names.has(id) {
    fail calls.not_found("That person's invitation has been withdrawn.")
  }

  set_crew(edit db, edit tx, staff, id, crew_id)
}

// If someone has moved them to another crew meanwhile, they stay there.
export mutation leave_crew(staff: Staff, edit db: State, edit tx: Tx, id: Text, crew_id: CrewId) {
  if db.memberships.get(id) == crew_id { set_crew(edit db, edit tx, staff, id, none) }
}

// Moves one person into or out of a crew, and lists the wristband that they leave with. Only two
// changes take people out without this: `crews.delete`, which lists one entry for them all, and
// `festival.clear`, which empties the list too.
fn set_crew(edit db: State, edit tx: Tx, staff: Staff, id: Text, crew_id: CrewId?) {
  if db.memberships.get(id) == crew_id { return }
  take_backs.add_person(edit db, edit tx, staff, id, :left_crew)
  if crew_id is some(joined) { db.memberships.put(id, joined) } else { db.memberships.remove(id) }
}

// Adds a member, and mails them a link. Until they've used it, inviting them again sends a new one,
// and replaces their name, role and crew.
//
// Checking the mail settings needs a port, which a transaction can't use. So this returns `After`,
// and Invitation's `save` is the transaction.
export mutation invite(
  _: Staff,
  name: UserName,
  email: Text,
  role: Role,
  crew_id: CrewId? = none,
) -> After<Invitation, ()> {
  account_mail.check_can_send()
  After(Invitation { name, email, role, crew_id })
}

data Invitation { name: UserName, email: Text, role: Role, crew_id: CrewId? }

Invitation is backend.Change {
  fn save(self, staff: Staff, edit db: State, edit tx: Tx) {
    if @role is not :crew { roles.check_at_least(staff.role, :admin) }
    member = password_reset.invite(edit tx, @email, members.as_staff(staff), database)
    give_role(edit db, edit tx, staff, member.id, @role)
    db.names.put(member.id, @name)
    if @crew_id is some(id) { _ = access.crew(db, staff, id) }
    set_crew(edit db, edit tx, staff, member.id, @crew_id)
  }
}

// Removes someone who hasn't accepted, which ends their link and frees their address.
export mutation withdraw(staff: Staff, edit db: State, edit tx: Tx, id: Text) {
  set_crew(edit db, edit tx, staff, id, none)
  members.withdraw_invitation(edit tx, id, members.as_staff(staff), database)
  db.names.remove(id)
  db.role_givers.remove(id)
}

export mutation set_role(staff: Staff, edit db: State, edit tx: Tx, id: Text, role: Role) {
  roles.check_at_least(staff.role, :admin)
  give_role(edit db, edit tx, staff, id, role)
  if role is not :admin { withdraw_roles_given_by(edit db, edit tx, staff, id) }
}

// Every role is given here, so that an invitation can be traced to the admin who stands behind it.
fn give_role(edit db: State, edit tx: Tx, staff: Staff, id: Text, role: Role) {
  members.set_role(edit tx, id, role.rank(), members.as_staff(staff), database)
  if role is not :crew and is_invited(tx, id) {
    db.role_givers.put(id, staff.id)
  } else {
    db.role_givers.remove(id)
  }
}

// Otherwise an admin could get back in by inviting another address of their own.
fn withdraw_roles_given_by(edit db: State, edit tx: Tx, staff: Staff, admin_id: Text) {
  for (id, giver_id) in db.role_givers.all().to_list() {
    if giver_id == admin_id and is_invited(tx, id) { withdraw(staff, edit db, edit tx, id) }
  }
}

fn is_invited(tx: Tx, id: Str) -> Bool { tx.members.get(id)?.invited == true }

// For someone who has left. They're signed out and can't sign in, and their rows stay.
export mutation set_disabled(
  staff: Staff,
  edit db: State,
  edit tx: Tx,
  id: Text,
  is_disabled: Bool,
) {
  if is_disabled {
    take_backs.add_person(edit db, edit tx, staff, id, :disabled)
    members.disable(edit tx, id, members.as_staff(staff), database)
    withdraw_roles_given_by(edit db, edit tx, staff, id)
  } else {
    members.enable(edit tx, id, members.as_staff(staff), database)
  }
}
