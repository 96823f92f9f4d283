// What the server saves, and the rules that it follows. Rows are held in memory, and each change is
// synced to a log on disk before the reply is sent.
import time { Date }
import server/members
import server/private_rows { Private }
import server/saved_state
import server/store
import ../share/donor_names { name_key }
import ./charity { Settings }
import ./donor { Donor, SavedDonor }
import ./mailing { Listing, Mailing }
import ./roles { is_coordinator, Role }
import ./rules { Change }
import ./history { Entry, gifts_recorded }

// A form shows the message that follows each `where`.
pub type UserName = Text
  where not it.is_blank() and it.char_count() <= 100, "Enter a name of up to 100 characters."

// The owner of a donor who has no volunteer.
pub const nobody = ""

pub type State {
  pub settings: Settings = Settings {},

  // By user id. Show these to others, and not email addresses.
  pub names: store.Table<Text, UserName> = store.Table(),

  // By id. A row's owner is the volunteer that the donor is assigned to.
  pub donors: store.Table<Text, Private<SavedDonor>, store.InMemory, DonorIndexes> = store.Table(),

  pub mailings: store.Table<Text, Mailing> = store.Table(),  // by id

  // By the mailing's id, and then the donor's.
  pub listings: store.Table<(Text, Text), Listing> = store.Table(),
}

pub State is store.Tables

pub data DonorIndexes { volunteer: store.Index<Text> }

pub DonorIndexes is store.Indexes<Text, Private<SavedDonor>> {
  fn add_keys(edit self, _id: Text, stored: Private<SavedDonor>) { @volunteer.add(stored.owner) }
}

pub const database = saved_state.Database<State>.new()

// Users sign in with an email address that they've shown is theirs. Their session is in a cookie.
pub const store_options: saved_state.Options = saved_state.Options {
  members: members.Options {
    token_transport: :cookie,
    names: :confirmed_emails,
    // This lets one coordinator disable another who has left.
    top_role: Role.coordinator.rank(),
  },
}

pub State is saved_state.Stored {
  keeps_members = true
  keeps_jobs = true
  staff_role = Role.coordinator.rank()  // The lowest rank for an export that takes `Staff`.

  // This runs after every change, whichever mutation, job or sign-up made it. If a rule is broken,
  // nothing is saved.
  fn rules(before: State, after: State, edit tx: saved_state.Tx) {
    State { settings, names, donors: _, mailings, listings } = after
    (user_id, by_coordinator) = (tx.user_id, is_coordinator(tx.role))
    (pacing, today) = (before.settings.pacing, before.settings.today(tx.now))

    tx.guard_rule(
      "only a coordinator sets someone else's name",
      by_coordinator or names.all_changes(before.names, (id, _, _) => id == user_id),
    )

    kept_settings = tx.keeps_rule(
      "only a coordinator changes the settings",
      by_coordinator or settings == before.settings,
    )
    proved require kept_settings

    kept_assignments = tx.keeps_rule(
      "only a coordinator adds, removes or assigns a donor",
      by_coordinator
        or after.donors.all_changes(before.donors, (_, was, now) => was?.owner == now?.owner),
    )
    proved require kept_assignments

    kept_own_donors = tx.keeps_rule(
      "a volunteer changes only their own donors, and never a name or a gift",
      by_coordinator or all_donors(before, after, (volunteer_id, change) => {
        volunteer_id == user_id and change.keeps_name() and change.leaves_gifts_alone()
      }),
    )
    proved require kept_own_donors

    kept_own_entries = tx.keeps_rule(
      "a volunteer strikes out only what they logged",
      by_coordinator
        or all_donors(before, after, (_, change) => change.leaves_others_entries_alone(user_id)),
    )
    proved require kept_own_entries

    kept_holds = tx.keeps_rule(
      "only a coordinator takes back an answer, a past request or a wish that's in force",
      by_coordinator or all_donors(before, after, (_, change) => {
        change.leaves_answers_alone()
          and change.leaves_past_requests_alone(today)
          and change.keeps_wishes(today)
      }),
    )
    proved require kept_holds

    kept_asker = tx.keeps_rule(
      "only the donor's own volunteer opens a request",
      all_donors(before, after, (volunteer_id, change) => {
        not change.opens_request() or volunteer_id == user_id
      }),
    )
    proved require kept_asker

    kept_order = tx.keeps_rule(
      "a request opens only after thanks and an update, once it's welcome",
      all_donors(before, after, (_, change) => {
        not change.opens_request() or change.is_welcome_request(pacing, today)
      }),
    )
    proved require kept_order

    kept_history = tx.keeps_rule(
      "an entry is never removed, moved or redated",
      all_donors(before, after, (_, change) => change.keeps_history()),
    )
    proved require kept_history

    kept_first_amounts = tx.keeps_rule(
      "a corrected gift keeps its first amount",
      all_donors(before, after, (_, change) => change.keeps_first_amounts()),
    )
    proved require kept_first_amounts

    kept_authors = tx.keeps_rule(
      "an entry is signed by whoever logs it or strikes it out",
      all_donors(before, after, (_, change) => change.is_signed_by(user_id)),
    )
    proved require kept_authors

    kept_dates = tx.keeps_rule(
      "no entry is dated in the future",
      all_donors(before, after, (_, change) => change.adds_nothing_after(today)),
    )
    proved require kept_dates

    kept_former_names = tx.keeps_rule(
      "a donor's former names are remembered",
      all_donors(before, after, (_, change) => change.remembers_names()),
    )
    proved require kept_former_names

    kept_clearing = tx.keeps_rule(
      "a detail that's cleared is remembered as cleared",
      all_donors(before, after, (_, change) => change.remembers_clearing()),
    )
    proved require kept_clearing

    kept_mailings = tx.keeps_rule(
      "only a coordinator changes a mailing",
      by_coordinator
        or (mailings.all_changes(before.mailings, (_, _, _) => false)
          and listings.all_changes(before.listings, (_, _, _) => false)),
    )
    proved require kept_mailings

    kept_one_logging = tx.keeps_rule(
      "a mailing is logged at most once, and then stays on view",
      mailings.all_changes(before.mailings, (_, was, now) => mailing.may_become(was, now)),
    )
    proved require kept_one_logging

    kept_lists = tx.keeps_rule(
      "a mailing's list is fixed when it's drawn up, with each donor's count of gifts",
      listings.all_changes(
        before.listings,
        (key, was, now) => after.keeps_list(before, key, was, now),
      ),
    )
    proved require kept_lists

    kept_to_list = tx.keeps_rule(
      "a mailing gives an entry only as it's logged, to a donor on its list who has no new gift",
      after.donors.all_changes(before.donors, (id, was, now) => {
        change = Change { before: contents(was), after: contents(now) }
        not change.adds_from_mailing() or after.is_due_mailing(before, id, change)
      }),
    )
    proved require kept_to_list

    kept_whole = tx.keeps_rule(
      "a mailing is logged whole",
      mailings.all_changes(before.mailings, (id, _, _) => {
        not after.logs_mailing(before, id)
          or before.listings.keys_in(:under(id)).all(key => after.enters_or_skips(before, key))
      }),
    )
    proved require kept_whole

    // No donor is given another's name. This is only proved, since a check would read every donor.
    kept_names: ProofOnly<Bool> = proof_only(tx.skips_proof or after.has_no_new_twins(before))
    proved require kept_names
  }
}

// Tests each donor that has changed. `rule` also gets the id of the volunteer that they had, if
// any.
fn all_donors(before: State, after: State, rule: fn(Text?, Change) -> Bool) -> Bool {
  after.donors.all_changes(before.donors, (_, was, now) => {
    volunteer_id = if was is some(row) and row.owner != nobody { some(row.owner) } else { none }
    rule(volunteer_id, Change { before: contents(was), after: contents(now) })
  })
}

fn pointer_in(row: Private<SavedDonor>?) -> Frozen<Donor>? {
  stored = try row
  stored.read(private_rows.read_as(stored.owner))?.donor
}

fn contents(row: Private<SavedDonor>?) -> Donor? { (try pointer_in(row)).value }

fn State.is_draft(self, mailing_id: Text) -> Bool {
  @mailings.get(mailing_id) is some(found) and found.sent is none
}

fn State.logs_mailing(self, earlier: State, id: Text) -> Bool {
  earlier.is_draft(id) and @mailings.get(id)?.sent is not none
}

fn State.gift_count(self, donor_id: Text) -> Int? {
  gifts_recorded((try pointer_in(@donors.get(donor_id))).history)
}

fn State.keeps_list(self, earlier: State, key: (Text, Text), was: Listing?, now: Listing?) -> Bool {
  (mailing_id, donor_id) = key
  listing = now else return earlier.is_draft(mailing_id) or not @donors.has(donor_id)
  if not earlier.mailings.has(mailing_id) { return @gift_count(donor_id) == listing.gifts_recorded }
  @logs_mailing(earlier, mailing_id)
    and was is some(fixed)
    and listing == Listing { ..fixed, skipped: listing.skipped }
}

fn State.is_due_mailing(self, earlier: State, donor_id: Text, change: Change) -> Bool {
  mailing_id = change.only_mailing() else return false
  listing = earlier.listings.get((mailing_id, donor_id)) else return false
  @logs_mailing(earlier, mailing_id) and @gift_count(donor_id) == listing.gifts_recorded
}

// Says that a listed donor has either got the mailing's entry, or been marked as skipped.
fn State.enters_or_skips(self, earlier: State, key: (Text, Text)) -> Bool {
  (mailing_id, id) = key
  listing = @listings.get(key) else return false
  change = Change { before: contents(earlier.donors.get(id)), after: contents(@donors.get(id)) }
  (change.only_mailing() == mailing_id) == (listing.skipped is none)
}

// Only claims can call this.
pub spec fn State.saved_donor(self, id: Text) -> Donor? { contents(@donors.row(id)) }

pub spec fn State.is_volunteer_of(self, user_id: Text, id: Text) -> Bool {
  user_id != nobody and @donors.row(id)?.owner == user_id
}

// Says that the only difference is this entry, at the end of this donor's history.
pub spec fn State.only_logs(self, earlier: State, id: Text, entry: Entry) -> Bool {
  earlier.saved_donor(id) is some(was) and @only_sets_history(earlier, id, was.history + [entry])
}

pub spec fn State.saved_entry(self, id: Text, position: Int) -> Entry? {
  (try @saved_donor(id)).history.get(position)
}

// Says that the only difference is this entry, in place of the one that was at this position.
pub spec fn State.only_replaces(
  self,
  earlier: State,
  id: Text,
  position: Int,
  entry: Entry,
) -> Bool {
  earlier.saved_donor(id) is some(was)
    and 0 <= position < was.history.size
    and @only_sets_history(earlier, id, was.history.with_item_at(position, entry))
}

spec fn State.only_sets_history(self, earlier: State, id: Text, entries: [Entry]) -> Bool {
  @gives_history(earlier, id, entries)
    and @donors.differs_only_at(earlier.donors, id)
    and identical(self, State { ..earlier, donors: @donors })
}

// Says that this donor has these entries, and is otherwise as they were.
pub spec fn State.gives_history(self, earlier: State, id: Text, entries: [Entry]) -> Bool {
  earlier.saved_donor(id) is some(was)
    and @saved_donor(id) is some(now)
    and identical(now.history, entries)
    and identical(now.details, was.details)
    and identical(now.former_names, was.former_names)
    and identical(now.cleared, was.cleared)
    and @donors.row(id)?.owner == earlier.donors.row(id)?.owner
}

// Says that no donor differs, except in who they're assigned to.
pub spec fn State.has_same_donors(self, other: State) -> Bool {
  every id: Text { identical(@saved_donor(id), other.saved_donor(id)) }
}

pub spec fn State.saved_key(self, id: Text) -> Text? { key_of(@saved_donor(id)?.details.name) }

// The proofs only need the same name to have the same key, so this keeps them out of Unicode.
pub spec fn key_of(name: Text?) -> Text? {
  opaque

  known_key(name)
}

// A proof doesn't know that `name_key` returns, but can use it through an optional result.
fn known_key(name: Text?) -> Text? { name_key(try name) }

// Says that the donor has this name already, or else that nobody has it.
pub spec fn State.is_free_for(self, own_id: Text?, name: Text) -> Bool {
  (own_id is some(id) and @saved_key(id) == key_of(name))
    or every other: Text { @saved_key(other) != key_of(name) }
}

spec fn State.has_twin(self, id: Text) -> Bool {
  @saved_key(id) is some(key) and any other: Text { other != id and @saved_key(other) == key }
}

// Says that a donor shares a name only if they had it already, as they may in an older book.
pub spec fn State.has_no_new_twins(self, earlier: State) -> Bool {
  every id: Text { @saved_key(id) == earlier.saved_key(id) or not @has_twin(id) }
}

spec fn State.change_since(self, earlier: State, id: Text) -> Change {
  Change { before: earlier.saved_donor(id), after: @saved_donor(id) }
}

// Says that each donor has the volunteer that they had, and that a new one has none.
pub spec fn State.keeps_volunteers(self, earlier: State) -> Bool {
  every id: Text {
    (@donors.row(id)?.owner else nobody) == (earlier.donors.row(id)?.owner else nobody)
  }
}

// Says that donors may have been added, and differ only by new gifts that this user has recorded,
// and by blanks that have been filled in.
pub spec fn State.only_imports(self, earlier: State, user_id: Text, today: Date) -> Bool {
  every id: Text { @change_since(earlier, id).only_imports(user_id, today) }
}

pub proof fn imports_accumulate(
  first: State,
  second: State,
  third: State,
  user_id: Text,
  today: Date,
) {
  require second.only_imports(first, user_id, today) and third.only_imports(second, user_id, today)
  claim third.only_imports(first, user_id, today)

  prove every id: Text { third.change_since(first, id).only_imports(user_id, today) } by {
    rules.imports_accumulate(
      first.saved_donor(id),
      second.saved_donor(id),
      third.saved_donor(id),
      user_id,
      today,
    )
  }
}
