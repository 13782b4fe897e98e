// What the shop's staff do to other people's accounts. Each can change those of a lower rank, and
// managers can also demote or disable each other. Nobody can change their own, so a manager is
// always left.
//
// Nothing here sets a password or an address, since whoever can do that can sign in as anyone, and
// read what's private to them. People choose their own passwords, by a link that's mailed to them.
import fields
import server/backend { After, Staff, Tx }
import server/members
import server/password_reset
import ./account
import ./account { Names, UserName }
import ./account_mail
import ./roles
import ./roles { Role }
import ./state { database, State }

// If the role went to whoever joined first, a stranger could take over a new server. If no manager
// can sign in, a new ADMIN_EMAIL adds another, who can then disable the old ones.
pub fn add_first_admin() {
  members.add_admin_from_env_with(
    "ADMIN_EMAIL",
    "ADMIN_PASSWORD",
    database,
    Role.manager.rank(),
    (draft, admin) => { draft.state.names.insert(admin.id, "The manager") },
  )
}

pub data Person {
  key id: Text,
  name: Text,
  email: Text,
  role: Role,
  is_invited: Bool,
  is_disabled: Bool,
  may_change: Bool,
}

pub Person is fields.Fields

export query list(staff: Staff) -> List<Person> {
  database.members().list().items.map(member => Person {
    id: member.id,
    name: account.name_of(database.state().names, member.id),
    email: member.name,
    role: roles.with_rank(member.role),
    is_invited: member.invited,
    is_disabled: member.disabled,
    may_change: member.role < staff.role
      or (member.role == staff.role
        and staff.role >= Role.manager.rank()
        and member.id != staff.id),
  })
}

export query disabled_ids(_: Staff) -> List<Text> {
  database.members().list().items.filter(member => member.disabled).map(member => member.id)
}

// Adds a member, and mails them a link. Until they've used it, inviting them again sends a new one.
// Checking the mail settings needs a port, which a transaction can't use. So this returns `After`,
// and Invitation's `save` is the transaction.
export mutation invite(_: Staff, name: UserName, email: Text, role: Role) -> After<Invitation, ()> {
  account_mail.check_can_send()
  After(Invitation { name, email, role })
}

data Invitation { name: UserName, email: Text, role: Role }

Invitation is backend.Change {
  fn save(self, staff: Staff, edit db: State, edit tx: Tx) {
    if @role is not :customer { roles.check_at_least(staff.role, :manager) }
    member = password_reset.invite(edit tx, @email, members.as_staff(staff), database)
    members.set_role(edit tx, member.id, @role.rank(), members.as_staff(staff), database)
    db.names.put(member.id, @name)
  }
}

export mutation withdraw(staff: Staff, edit db: State, edit tx: Tx, id: Text) {
  remove_invitee(staff, edit db.names, edit tx, id)
}

// Removes someone who hasn't accepted, which ends their link and frees their address.
fn remove_invitee(staff: Staff, edit names: Names, edit tx: Tx, id: Str) {
  members.withdraw_invitation(edit tx, id, members.as_staff(staff), database)
  names.remove(id)
}

// This and `set_disabled` return the addresses whose invitations they withdrew.
export mutation set_role(
  staff: Staff,
  edit db: State,
  edit tx: Tx,
  id: Text,
  role: Role,
) -> List<Text> {
  roles.check_at_least(staff.role, :manager)
  is_dismissal = role is not :manager and tx.members.get(id) is some(was) and is_joined_manager(was)
  members.set_role(edit tx, id, role.rank(), members.as_staff(staff), database)
  if is_dismissal { withdraw_staff_invitations(staff, edit db.names, edit tx) } else { [] }
}

// For someone who has left. They're signed out and can't sign in, and their rows stay.
export mutation set_disabled(
  staff: Staff,
  edit db: State,
  edit tx: Tx,
  id: Text,
  is_disabled: Bool,
) -> List<Text> {
  if not is_disabled {
    members.enable(edit tx, id, members.as_staff(staff), database)
    return []
  }

  is_dismissal = tx.members.get(id) is some(was) and is_joined_manager(was) and not was.disabled
  members.disable(edit tx, id, members.as_staff(staff), database)
  if is_dismissal { withdraw_staff_invitations(staff, edit db.names, edit tx) } else { [] }
}

fn is_joined_manager(member: members.Member) -> Bool {
  member.role >= Role.manager.rank() and not member.invited
}

// Any of these may be a dismissed manager's own, since they could give a role to an invitee whom
// someone else had invited.
fn withdraw_staff_invitations(staff: Staff, edit names: Names, edit tx: Tx) -> List<Text> {
  invitees = tx.members.list().items.filter(it => it.invited and roles.is_staff(it.role))
  for invitee in invitees { remove_invitee(staff, edit names, edit tx, invitee.id) }
  invitees.map(invitee => invitee.name)
}
