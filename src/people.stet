// What teachers and chairs do to other people's accounts. A teacher invites students. Only a chair
// gives roles and disables people, including other chairs. Nobody can change their own account, so
// a chair is always left.
//
// Nothing here sets a password or an address, since whoever can do that can sign in as anyone, and
// read what's private to them. People choose their own passwords, by a link that's mailed to them.
import fields
import server/backend { After, Staff, Tx }
import server/members { Member }
import server/password_reset
import ./account
import ./account { UserName }
import ./account_mail
import ./closing_names
import ./roles
import ./roles { Role }
import ./state { database, State }

// If the role went to whoever joined first, a stranger could take over a new server. If no chair
// can sign in, a new ADMIN_EMAIL adds another, who can then disable the old ones.
pub fn add_first_chair() {
  members.add_admin_from_env_with(
    "ADMIN_EMAIL",
    "ADMIN_PASSWORD",
    database,
    Role.chair.rank(),
    (draft, chair) => { draft.state.names.insert(chair.id, "Jury chair") },
  )
}

pub data Person {
  key id: Text,
  name: Text,
  email: Text,
  role: Role,
  is_invited: Bool,
  is_disabled: Bool,
  may_change: Bool,  // Their role, and whether they're disabled.
  may_withdraw: Bool,
}

pub Person is fields.Fields

export query list(staff: Staff) -> List<Person> {
  database.members().list().items.map(member => Person {
    id: member.id,
    name: account.name_of(database.state(), member.id),
    email: member.name,
    role: roles.with_rank(member.role),
    is_invited: member.invited,
    is_disabled: member.disabled,
    may_change: roles.is_chair(staff.role) and member.id != staff.id,
    may_withdraw: member.invited
      and (roles.is_chair(staff.role) or (member.role < staff.role and not member.disabled)),
  })
}

// Adds a member, and mails them a link. Until they've used it, inviting them again sends a new one.
// Checking the mail settings needs a port, which a transaction can't use. So this returns `After`,
// and Invitation's `save` is the transaction.
export mutation invite(_: Staff, name: UserName, email: Text, role: Role) -> After<Invitation, ()> {
  account_mail.check_can_send()
  After(Invitation { name, email, role })
}

data Invitation { name: UserName, email: Text, role: Role }

Invitation is backend.Change {
  fn save(self, staff: Staff, edit db: State, edit tx: Tx) {
    if @role is not :student { roles.check_is_chair(staff.role) }
    member = password_reset.invite(edit tx, @email, members.as_staff(staff), database)
    members.set_role(edit tx, member.id, @role.rank(), members.as_staff(staff), database)
    closing_names.keep(edit db, member.id)
    db.names.put(member.id, @name)
  }
}

// Removes someone who hasn't accepted, which ends their link and frees their address.
export mutation withdraw(staff: Staff, edit db: State, edit tx: Tx, id: Text) {
  // Otherwise a teacher could enable them, by inviting them afresh.
  if tx.members.get(id)?.disabled == true { roles.check_is_chair(staff.role) }
  members.withdraw_invitation(edit tx, id, members.as_staff(staff), database)
  closing_names.keep(edit db, id)
  db.names.remove(id)
}

export mutation set_role(staff: Staff, edit db: State, edit tx: Tx, id: Text, role: Role) {
  roles.check_is_chair(staff.role)
  was_chair = accepted_chair(tx, id) is not none
  members.set_role(edit tx, id, role.rank(), members.as_staff(staff), database)
  if was_chair and role is not :chair { withdraw_staff_invitations(staff, edit db, edit tx) }

  // Otherwise a former teacher could repeat an old call, and get its saved reply.
  tx.withhold_stored_responses(id)
}

// For someone who has left. They're signed out and can't sign in, and their rows stay.
export mutation set_disabled(
  staff: Staff,
  edit db: State,
  edit tx: Tx,
  id: Text,
  is_disabled: Bool,
) {
  claim if staff.role < Role.chair.rank() {
    fails and members.disable never called and members.enable never called
  }

  roles.check_is_chair(staff.role)
  if is_disabled {
    was_active_chair = accepted_chair(tx, id)?.disabled == false
    members.disable(edit tx, id, members.as_staff(staff), database)
    if was_active_chair { withdraw_staff_invitations(staff, edit db, edit tx) }
  } else {
    members.enable(edit tx, id, members.as_staff(staff), database)
  }
}

// Someone who has only been invited as a chair can't have invited anyone.
fn accepted_chair(tx: Tx, id: Str) -> Member? {
  member = try tx.members.get(id)
  if roles.is_chair(member.role) and not member.invited { member } else { none }
}

// A chair who is going may hold any of these addresses. It doesn't matter who sent the invitation,
// since they could have raised its role afterwards.
fn withdraw_staff_invitations(staff: Staff, edit db: State, edit tx: Tx) {
  spec was = db
  for member in tx.members.list().items.filter(it => it.invited and roles.can_teach(it.role)) {
    invariant every id: Text {
      db.names.row(id) is none or db.names.row(id) == was.names.row(id)
    }

    invariant closing_names.are_only_added(was, db) and closing_names.all_stay(was, db)

    withdraw(staff, edit db, edit tx, member.id)
  }
}
