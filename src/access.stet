// Who may see and do what. Queries and mutations get their donors from these functions, and don't
// test the user themselves.
import calls
import server/backend { User }
import server/private_rows { Private }
import ./donor { Donor }
import ./history { Entry }
import ./roles { is_coordinator }
import ./state { nobody, State }

// A copy of a saved donor, for a user who may see them.
pub data Card { id: Text, volunteer_id: Text, donor: Donor }

// Returns none if the user may not see this donor.
pub fn read(user: User, stored: Private<Donor>) -> Donor? {
  spec is_theirs = stored.owner != nobody and stored.owner == user.id
  claim (result is not none) == (is_theirs or is_coordinator(user.role))

  if is_coordinator(user.role) { return stored.read(private_rows.read_as(stored.owner)) }
  if stored.owner == nobody { return none }
  stored.read(private_rows.read_as(user.id))
}

// Every donor that the user may see.
pub fn cards(db: State, user: User) -> List<Card> {
  claim if is_coordinator(user.role) { is_whole_book(db, result) }
  claim identical(result, cards_for(user, db.donors.entries()))

  var found = List<Card>()
  spec rows = db.donors.entries()
  spec var at = 0
  for row in db.donors.all() {
    invariant 0 <= at <= rows.size
    invariant every it in 0..rows.size { _rest.rows_left().has(rows[it].0) == (at <= it) }
    invariant identical(found, cards_for(user, rows[..at]))

    (id, stored) = (row.key(), row.value())

    // The walk gives the least id that's left, which is the next one in `rows`.
    prove any it in at..rows.size { rows[it].0 == id }
    prove id == rows[at].0
    if read(user, stored) is some(contents) {
      found.push(Card { id, volunteer_id: stored.owner, donor: contents })
    }

    spec at += 1
  }

  found
}

// A card for each row that the user may see, which for a coordinator is every row.
pub spec fn cards_for(user: User, rows: [(Text, Private<Donor>)]) -> List<Card> {
  rows.flat_map(row => card_for(user, row))
}

pub spec fn card_for(user: User, row: (Text, Private<Donor>)) -> List<Card> {
  contents = read(user, row.1) else return []
  [Card { id: row.0, volunteer_id: row.1.owner, donor: contents }]
}

pub spec fn is_whole_book(db: State, found: [Card]) -> Bool {
  (every it in found { identical(db.saved_donor(it.id), some(it.donor)) }) and every id: Text {
    db.saved_donor(id) is none or any it in found { it.id == id }
  }
}

// The refusal is the same for someone else's donor as for one who doesn't exist.
pub fn card(db: State, user: User, id: Str) -> Card {
  if db.donors.get(id) is some(stored) and read(user, stored) is some(contents) {
    return Card { id, volunteer_id: stored.owner, donor: contents }
  }

  fail calls.not_found("That donor isn't on your list. They may have been reassigned or removed.")
}

// A coordinator sees every donor, but may ask only their own.
pub fn card_to_ask(db: State, user: User, id: Str) -> Card {
  found = card(db, user, id)
  if not is_assigned(user, found) {
    fail calls.forbidden("Only the donor's own volunteer can open a request.")
  }

  found
}

pub fn is_assigned(user: User, found: Card) -> Bool {
  found.volunteer_id != nobody and found.volunteer_id == user.id
}

pub fn save(edit db: State, changed: Card) {
  db.donors.put(changed.id, Private(changed.volunteer_id, changed.donor))
}

// Names are unique, so a volunteer who could try them would learn who else gives.
pub fn check_may_rename(user: User) {
  if not is_coordinator(user.role) {
    fail calls.forbidden("Only a coordinator can change a donor's name.")
  }
}

pub fn may_strike(user: User, entry: Entry) -> Bool {
  is_coordinator(user.role) or (entry.author_id == user.id and entry.event is not :gift(_))
}

pub fn check_may_import(user: User) {
  if not is_coordinator(user.role) { fail calls.forbidden("Only a coordinator can import gifts.") }
}
