// What the server saves, and the rules that it follows. Rows are held in memory, and each change is
// synced to a log on disk before the reply is sent.
import server/members
import server/private_rows { Private }
import server/saved_state
import server/store
import ./charity { Settings }
import ./donor { Donor }
import ./roles { is_coordinator, Role }

// A form shows the message that follows each `where`.
pub type UserName = Text
  where not it.is_blank() and it.char_count() <= 100, "Enter a name of up to 100 characters."

// The owner of a donor who has no volunteer.
pub const nobody = ""

pub type State {
  pub settings: Settings = Settings {},

  // By user id. Show these to others, and not email addresses.
  pub names: store.Table<Text, UserName> = store.Table(),

  // By id. A row's owner is the volunteer that the donor is assigned to.
  pub donors: store.Table<Text, Private<Donor>> = store.Table(),
}

pub State is store.Tables

pub const database = saved_state.Database<State>.new()

// Users sign in with an email address that they've shown is theirs. Their session is in a cookie.
pub const store_options: saved_state.Options = saved_state.Options {
  members: members.Options {
    token_transport: :cookie,
    names: :confirmed_emails,
    // This lets one coordinator disable another who has left.
    top_role: Role.coordinator.rank(),
  },
}

pub State is saved_state.Stored {
  keeps_members = true
  keeps_jobs = true
  staff_role = Role.coordinator.rank()  // The lowest rank for an export that takes `Staff`.

  // This runs after every change, whichever mutation, job or sign-up made it. If a rule is broken,
  // nothing is saved.
  fn rules(before: State, after: State, edit tx: saved_state.Tx) {
    // A new table won't compile until it's listed here. Give it a rule, or write `name: _`.
    State { settings, names, donors } = after

    tx.guard_rule(
      "only a coordinator changes the settings",
      settings == before.settings or is_coordinator(tx.role),
    )

    only_own_name = names.all_changes(before.names, (member_id, _, _) => member_id == tx.user_id)
    tx.guard_rule(
      "only a coordinator sets someone else's name",
      only_own_name or is_coordinator(tx.role),
    )

    same_donors = donors.all_changes(before.donors, (_, was, now) => was?.owner == now?.owner)
    tx.guard_rule(
      "only a coordinator adds, removes or assigns a donor",
      same_donors or is_coordinator(tx.role),
    )
  }
}
