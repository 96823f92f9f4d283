// Who may see and do what. Queries and mutations get their donors from these functions, and don't
// test the user themselves.
import calls
import server/backend { User }
import server/private_rows { Private }
import ./donor { Donor }
import ./history { Entry }
import ./roles { is_coordinator }
import ./state { nobody, State }

// A copy of a saved donor, for a user who may see them.
pub data Card { id: Text, volunteer_id: Text, donor: Donor }

// Returns none if the user may not see this donor.
pub fn read(user: User, stored: Private<Donor>) -> Donor? {
  spec is_theirs = stored.owner != nobody and stored.owner == user.id
  claim (result is not none) == (is_theirs or is_coordinator(user.role))

  if is_coordinator(user.role) { return stored.read(private_rows.read_as(stored.owner)) }
  if stored.owner == nobody { return none }
  stored.read(private_rows.read_as(user.id))
}

// Every donor that the user may see.
pub fn cards(db: State, user: User) -> List<Card> {
  claim if is_coordinator(user.role) { is_whole_book(db, result) }

  var found = List<Card>()
  for row in db.donors.all() {
    invariant every card in found { identical(db.saved_donor(card.id), some(card.donor)) }
    invariant every id: Text {
      if is_coordinator(user.role) and db.saved_donor(id) is not none {
        _rest.rows_left().has(id) or any card in found { card.id == id }
      }
    }

    stored = row.value()
    if read(user, stored) is some(contents) {
      found.push(Card { id: row.key(), volunteer_id: stored.owner, donor: contents })
    }
  }

  found
}

pub spec fn is_whole_book(db: State, found: [Card]) -> Bool {
  (every it in found { identical(db.saved_donor(it.id), some(it.donor)) }) and every id: Text {
    db.saved_donor(id) is none or any it in found { it.id == id }
  }
}

// The refusal is the same for someone else's donor as for one who doesn't exist.
pub fn card(db: State, user: User, id: Str) -> Card {
  if db.donors.get(id) is some(stored) and read(user, stored) is some(contents) {
    return Card { id, volunteer_id: stored.owner, donor: contents }
  }

  fail calls.not_found("That donor isn't on your list. They may have been reassigned or removed.")
}

// A coordinator sees every donor, but may ask only their own.
pub fn card_to_ask(db: State, user: User, id: Str) -> Card {
  found = card(db, user, id)
  if not is_assigned(user, found) {
    fail calls.forbidden("Only the donor's own volunteer can open a request.")
  }

  found
}

pub fn is_assigned(user: User, found: Card) -> Bool {
  found.volunteer_id != nobody and found.volunteer_id == user.id
}

pub fn save(edit db: State, changed: Card) {
  db.donors.put(changed.id, Private(changed.volunteer_id, changed.donor))
}

// Names are unique, so a volunteer who could try them would learn who else gives.
pub fn check_may_rename(user: User) {
  if not is_coordinator(user.role) {
    fail calls.forbidden("Only a coordinator can change a donor's name.")
  }
}

pub fn may_strike(user: User, entry: Entry) -> Bool {
  is_coordinator(user.role) or (entry.author_id == user.id and entry.event is not :gift(_))
}

pub fn check_may_import(user: User) {
  if not is_coordinator(user.role) { fail calls.forbidden("Only a coordinator can import gifts.") }
}
