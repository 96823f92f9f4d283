// The terms in which claims speak of the book. None of this runs. It's part of state.stet, since it
// looks inside donors.
part of state

import ../share/donor_names { name_key }
import ./history { Entry }

pub spec fn State.saved_donor(self, id: Text) -> Donor? { copy_of_donor(@donors.row(id)) }

pub spec fn State.is_volunteer_of(self, user_id: Text, id: Text) -> Bool {
  user_id != nobody and @donors.row(id)?.owner == user_id
}

// Says that the only difference is this entry, at the end of this donor's history.
pub spec fn State.only_logs(self, earlier: State, id: Text, entry: Entry) -> Bool {
  earlier.saved_donor(id) is some(was) and @only_sets_history(earlier, id, was.history + [entry])
}

pub spec fn State.saved_entry(self, id: Text, position: Int) -> Entry? {
  (try @saved_donor(id)).history.get(position)
}

// Says that the only difference is this entry, in place of the one that was at this position.
pub spec fn State.only_replaces(
  self,
  earlier: State,
  id: Text,
  position: Int,
  entry: Entry,
) -> Bool {
  earlier.saved_donor(id) is some(was)
    and 0 <= position < was.history.size
    and @only_sets_history(earlier, id, was.history.with_item_at(position, entry))
}

spec fn State.only_sets_history(self, earlier: State, id: Text, entries: [Entry]) -> Bool {
  @gives_history(earlier, id, entries)
    and @donors.differs_only_at(earlier.donors, id)
    and identical(self, State { ..earlier, donors: @donors })
}

// Says that this donor has these entries, and is otherwise as they were.
pub spec fn State.gives_history(self, earlier: State, id: Text, entries: [Entry]) -> Bool {
  earlier.saved_donor(id) is some(was)
    and @saved_donor(id) is some(now)
    and identical(now.history, entries)
    and identical(now.details, was.details)
    and identical(now.former_names, was.former_names)
    and identical(now.cleared, was.cleared)
    and @donors.row(id)?.owner == earlier.donors.row(id)?.owner
}

// Says that no donor differs, except in who they're assigned to.
pub spec fn State.has_same_donors(self, other: State) -> Bool {
  every id: Text { identical(@saved_donor(id), other.saved_donor(id)) }
}

pub spec fn State.saved_key(self, id: Text) -> Text? { key_of(@saved_donor(id)?.details.name) }

// The proofs only need the same name to have the same key, so this keeps them out of Unicode.
pub spec fn key_of(name: Text?) -> Text? {
  opaque

  known_key(name)
}

// A proof doesn't know that `name_key` returns, but can use it through an optional result.
fn known_key(name: Text?) -> Text? { name_key(try name) }

// Says that the donor has this name already, or else that nobody has it.
pub spec fn State.is_free_for(self, own_id: Text?, name: Text) -> Bool {
  (own_id is some(id) and @saved_key(id) == key_of(name))
    or every other: Text { @saved_key(other) != key_of(name) }
}

spec fn State.has_twin(self, id: Text) -> Bool {
  @saved_key(id) is some(key) and any other: Text { other != id and @saved_key(other) == key }
}

// Says that a donor shares a name only if they had it already, as they may in an older book.
pub spec fn State.has_no_new_twins(self, earlier: State) -> Bool {
  every id: Text { @saved_key(id) == earlier.saved_key(id) or not @has_twin(id) }
}
