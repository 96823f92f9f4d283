// Who may see and do what. Queries and mutations get their donors from these functions, and don't
// test the user themselves.
import calls
import time { Date }
import server/backend { User }
import server/private_rows { Private }
import ../share/volunteers { nobody }
import ./donor { Donor, SavedDonor, Wishes }
import ./history { Entry }
import ./roles { is_coordinator }
import ./state { State }

// A saved donor, for a user who may see them. Editing one makes a copy, which `save` puts back.
pub data Card { id: Text, volunteer_id: Text, donor: Frozen<Donor> }

pub fn Card.add_entry(edit self, entry: Entry) {
  claim identical(@donor.history, old @donor.history + [entry])
  claim identical(self, Card { ..old self, donor: @donor })
  claim identical(@donor.value, Donor { ..old @donor.value, history: @donor.history })

  @donor.edit_value(it => it.history.push(entry))
}

// Returns none if the user may not see this donor.
pub fn read(user: User, stored: Private<SavedDonor>) -> Frozen<Donor>? {
  spec is_theirs = stored.owner != nobody and stored.owner == user.id
  claim (result is not none) == (is_theirs or is_coordinator(user.role))

  if is_coordinator(user.role) {
    return stored.read(private_rows.read_as(stored.owner))?.donor
  }

  if stored.owner == nobody { return none }
  stored.read(private_rows.read_as(user.id))?.donor
}

// Every donor that the user may see.
pub fn cards(db: State, user: User) -> List<Card> {
  claim if is_coordinator(user.role) { is_whole_book(db, result) }
  claim identical(result, cards_for(user, db.donors.entries()))

  var found = List<Card>()
  rows = rows_to_read(db, user)
  for at, (id, stored) in rows {
    invariant identical(found, cards_for(user, rows[..at]))

    if read(user, stored) is some(contents) {
      found.push(Card { id, volunteer_id: stored.owner, donor: contents })
    }
  }

  found
}

// If a volunteer's list went through the whole book, its time would tell them how large that is.
fn rows_to_read(db: State, user: User) -> List<(Text, Private<SavedDonor>)> {
  claim if is_coordinator(user.role) { identical(result, db.donors.entries()) }
  claim identical(cards_for(user, result), cards_for(user, db.donors.entries()))

  if is_coordinator(user.role) { return db.donors.all().to_list() }
  rows = db.donors.all_with_key(it => it.volunteer, user.id).to_list()
  proof same_members_sorted(
    rows,
    db.donors.entries().filter(row => row.1.owner == user.id),
    (a, b) => a.0 < b.0,
  )
  proof filter_flat_map(
    db.donors.entries(),
    row => row.1.owner == user.id,
    row => card_for(user, row),
  )
  rows
}

// A card for each row that the user may see, which for a coordinator is every row.
pub spec fn cards_for(user: User, rows: [(Text, Private<SavedDonor>)]) -> List<Card> {
  rows.flat_map(row => card_for(user, row))
}

pub spec fn card_for(user: User, row: (Text, Private<SavedDonor>)) -> List<Card> {
  contents = read(user, row.1) else return []
  [Card { id: row.0, volunteer_id: row.1.owner, donor: contents }]
}

pub spec fn is_whole_book(db: State, found: [Card]) -> Bool {
  (every it in found { identical(db.saved_donor(it.id), some(it.donor.value)) })
    and every id: Text {
      db.saved_donor(id) is none or any it in found { it.id == id }
    }
}

// The refusal is the same for someone else's donor as for one who doesn't exist.
pub fn card(db: State, user: User, id: Str) -> Card {
  if db.donors.get(id) is some(stored) and read(user, stored) is some(contents) {
    return Card { id, volunteer_id: stored.owner, donor: contents }
  }

  fail calls.not_found("That donor isn't on your list. They may have been reassigned or removed.")
}

// A coordinator sees every donor, but may ask only their own.
pub fn card_to_ask(db: State, user: User, id: Str) -> Card {
  found = card(db, user, id)
  if not is_assigned(user, found) {
    fail calls.forbidden("Only the donor's own volunteer can open a request.")
  }

  found
}

pub fn is_assigned(user: User, found: Card) -> Bool {
  found.volunteer_id != nobody and found.volunteer_id == user.id
}

pub fn save(edit db: State, changed: Card) {
  db.donors.put(changed.id, Private(changed.volunteer_id, SavedDonor { donor: changed.donor }))
}

// Names are unique, so a volunteer who could try them would learn who else gives.
pub fn check_may_rename(user: User) {
  if not is_coordinator(user.role) {
    fail calls.forbidden("Only a coordinator can change a donor's name.")
  }
}

pub fn check_may_change_wishes(user: User, was: Wishes, now: Wishes, today: Date) {
  if not is_coordinator(user.role) and not now.keep(was, today) {
    fail calls.forbidden("Ask a coordinator to clear a donor's wish, or to bring its day forward.")
  }
}

// `is_open` says whether the entry is the donor's open request.
pub fn may_strike(user: User, entry: Entry, is_open: Bool, today: Date) -> Bool {
  if is_coordinator(user.role) { return true }
  entry.author_id == user.id and match entry.event {
    :thanks(_) | :update(_) => true
    :request(_) => is_open and entry.day == today
    :gift(_) | :answer(_) => false
  }
}

pub fn check_may_import(user: User) {
  if not is_coordinator(user.role) { fail calls.forbidden("Only a coordinator can import gifts.") }
}
