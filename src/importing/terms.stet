// The terms in which claims speak of an import. None of this runs. In each, `book` is the state
// before the import, and `db` is the state after it.
import time { Date }
import ../../share/volunteers { nobody }
import ../donor { Cleared, Donor }
import ../donor_rules { Change }
import ../history { Entry }
import ../state { State }

// Says that donors may have been added, and differ only by new gifts that this user has recorded,
// and by blanks that have been filled in.
pub spec fn only_imports(db: State, book: State, user_id: Text, today: Date) -> Bool {
  every id: Text {
    only_adds_to(book.saved_donor(id), db.saved_donor(id), user_id, today)
  }
}

// Says that each donor has the volunteer that they had, and that a new one has none.
pub spec fn keeps_volunteers(db: State, book: State) -> Bool {
  every id: Text {
    (db.donors.row(id)?.owner else nobody) == (book.donors.row(id)?.owner else nobody)
  }
}

pub spec fn keeps_histories(db: State, book: State) -> Bool {
  every id: Text {
    if book.saved_donor(id) is some(was) {
      db.saved_donor(id) is some(now) and identical(now.history, was.history)
    }
  }
}

// This is what `only_imports` says of one donor. Its claims are why an import passes `State.rules`.
spec fn only_adds_to(before: Donor?, after: Donor?, user_id: Text, today: Date) -> Bool {
  spec change = Change { before, after }
  claim if result {
    not change.opens_request() and change.keeps_history() and change.keeps_first_amounts()
  }

  claim if result {
    change.is_signed_by(user_id) and change.adds_nothing_after(today) and change.remembers_names()
  }

  claim if result {
    not change.adds_from_mailing() and change.remembers_clearing()
  }

  (was, now) = (before?.history else [], after?.history else [])
  (if before is some(saved) {
    after is some(it) and it.details.only_fill_in(saved.details, saved.cleared)
  })
    and (after?.former_names else []) == (before?.former_names else [])
    and (after?.cleared else Cleared {}) == (before?.cleared else Cleared {})
    and was.size <= now.size
    and (every at in 0..was.size { identical(now[at], was[at]) })
    and every at in was.size..now.size { is_new_gift(now[at], user_id, today) }
}

pub spec fn is_new_gift(entry: Entry, user_id: Text, today: Date) -> Bool {
  entry.counts_as(:gift)
    and entry.author_id == user_id
    and entry.day <= today
    and entry.first_amount is none
    and entry.mailing is none
}

// An import saves one donor after another, and the rules see only its start and its end.
pub proof fn imports_accumulate(
  first: State,
  second: State,
  third: State,
  user_id: Text,
  today: Date,
) {
  require only_imports(second, first, user_id, today)
    and only_imports(third, second, user_id, today)
  claim only_imports(third, first, user_id, today)

  prove every id: Text {
    only_adds_to(first.saved_donor(id), third.saved_donor(id), user_id, today)
  } by {
    additions_to_a_donor_accumulate(
      first.saved_donor(id),
      second.saved_donor(id),
      third.saved_donor(id),
      user_id,
      today,
    )
  }
}

proof fn additions_to_a_donor_accumulate(
  first: Donor?,
  second: Donor?,
  third: Donor?,
  user_id: Text,
  today: Date,
) {
  require only_adds_to(first, second, user_id, today)
    and only_adds_to(second, third, user_id, today)
  claim only_adds_to(first, third, user_id, today)
}
