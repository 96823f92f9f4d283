// What coordinators do to other people's accounts. Nobody can change their own, so a coordinator is
// always left.
//
// Nothing here sets a password or an address, since whoever can do that can sign in as anyone, and
// read what's private to them. People choose their own passwords, by a link that's mailed to them.
import calls
import server/backend { After, Staff, Tx }
import server/members
import server/password_reset
import ../share/volunteers { nobody }
import ./access
import ./account { UserName }
import ./account_mail
import ./donors
import ./roles { Role }
import ./state { database, State }

// If the role went to whoever came first, a stranger could take over a new server. If no
// coordinator can sign in, a new ADMIN_EMAIL adds another, who can then disable the old ones.
pub fn add_first_coordinator() {
  members.add_admin_from_env_with(
    "ADMIN_EMAIL",
    "ADMIN_PASSWORD",
    database,
    Role.coordinator.rank(),
    (draft, admin) => { draft.state.names.insert(admin.id, "Coordinator") },
  )
}

pub data Person {
  key id: Text,
  name: Text,
  email: Text,
  role: Role,
  is_invited: Bool,
  is_disabled: Bool,
  may_change: Bool,
}

export query list(staff: Staff) -> List<Person> {
  database.members().list().items.map(member => Person {
    id: member.id,
    name: account.name_of(database.state(), member.id),
    email: member.name,
    role: roles.with_rank(member.role),
    is_invited: member.invited,
    is_disabled: member.disabled,
    may_change: member.id != staff.id,
  })
}

// By each person's id, and `nobody` for those who are unassigned.
export query donor_counts(_: Staff, db: State) -> Map<Text, Int> {
  // Team is where a volunteer is disabled, so it mustn't depend on what they've saved.
  claim never uses access.read

  var ids = db.names.all().keys()
  ids.push(nobody)
  Map.of(ids, id => (id, db.donors.count_by(it => it.volunteer, id)))
}

// Adds a member, and mails them a link. Until they've used it, inviting them again sends a new one.
// Checking the mail settings needs a port, which a transaction can't use. So this returns `After`,
// and Invitation's `save` is the transaction.
export mutation invite(_: Staff, name: UserName, email: Text, role: Role) -> After<Invitation, ()> {
  account_mail.check_can_send()
  After(Invitation { name, email, role })
}

data Invitation { name: UserName, email: Text, role: Role }

Invitation is backend.Change {
  fn save(self, staff: Staff, edit db: State, edit tx: Tx) {
    member = password_reset.invite(edit tx, @email, members.as_staff(staff), database)
    members.set_role(edit tx, member.id, @role.rank(), members.as_staff(staff), database)
    db.names.put(member.id, @name)
  }
}

// This takes only an id, so that an old screen can't undo a withdrawal or a change of role.
export mutation invite_again(_: Staff, id: Text) -> After<NewLink, ()> {
  account_mail.check_can_send()
  After(NewLink { id })
}

data NewLink { id: Text }

NewLink is backend.Change {
  fn save(self, staff: Staff, edit _db: State, edit tx: Tx) {
    if tx.members.get(@id) is some(member) and member.invited {
      _ = password_reset.invite(edit tx, member.name, members.as_staff(staff), database)
    } else {
      fail calls.invalid("That invitation has been accepted or withdrawn.")
    }
  }
}

// Removes someone who hasn't accepted, which ends their link and frees their address.
export mutation withdraw(staff: Staff, edit db: State, edit tx: Tx, id: Text) {
  members.withdraw_invitation(edit tx, id, members.as_staff(staff), database)
  db.names.remove(id)
  donors.release(edit db, staff, id)
}

export mutation set_role(staff: Staff, edit _db: State, edit tx: Tx, id: Text, role: Role) {
  members.set_role(edit tx, id, role.rank(), members.as_staff(staff), database)
}

// For someone who has left. They're signed out and can't sign in, and what they logged stays.
export mutation set_disabled(
  staff: Staff,
  edit db: State,
  edit tx: Tx,
  id: Text,
  is_disabled: Bool,
) {
  if is_disabled {
    members.disable(edit tx, id, members.as_staff(staff), database)
    donors.release(edit db, staff, id)
  } else {
    // They still have their donors if they were only shut out.
    if tx.members.get(id)?.disabled == true { donors.release(edit db, staff, id) }
    members.enable(edit tx, id, members.as_staff(staff), database)
  }
}

// For when `set_disabled` fails. That writes each of their donors again, which may be more than the
// store will take, and a volunteer could see to it that it is.
export mutation shut_out(staff: Staff, edit _db: State, edit tx: Tx, id: Text) {
  tx.allow_when_full()
  members.disable(edit tx, id, members.as_staff(staff), database)
}
