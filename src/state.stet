// What the server saves. Rows are held in memory, and each change is synced to a log on disk before
// the reply is sent.
import server/members
import server/private_rows { Private }
import server/saved_state
import server/store
import ./charity { Settings }
import ./donor { SavedDonor }
import ./mailing { Listing, Mailing }
import ./roles { Role }

part mailing_rules, state_rules, state_terms

// A form shows the message that follows each `where`.
pub type UserName = Text
  where not it.is_blank() and it.char_count() <= 100, "Enter a name of up to 100 characters."

pub type State {
  pub settings: Settings = Settings {},

  // By user id. Show these to others, and not email addresses.
  pub names: store.Table<Text, UserName> = store.Table(),

  // By id. A row's owner is the volunteer that the donor is assigned to.
  pub donors: store.Table<Text, Private<SavedDonor>, store.InMemory, DonorIndexes> = store.Table(),

  pub mailings: store.Table<Text, Mailing> = store.Table(),  // by id

  // By the mailing's id, and then the donor's.
  pub listings: store.Table<(Text, Text), Listing> = store.Table(),
}

pub State is store.Tables

pub data DonorIndexes { volunteer: store.Index<Text> }

pub DonorIndexes is store.Indexes<Text, Private<SavedDonor>> {
  fn add_keys(edit self, _id: Text, stored: Private<SavedDonor>) { @volunteer.add(stored.owner) }
}

pub const database = saved_state.Database<State>.new()

// Users sign in with an email address that they've shown is theirs. Their session is in a cookie.
pub const store_options: saved_state.Options = saved_state.Options {
  members: members.Options {
    token_transport: :cookie,
    names: :confirmed_emails,
    // This lets one coordinator disable another who has left.
    top_role: Role.coordinator.rank(),
  },
}
