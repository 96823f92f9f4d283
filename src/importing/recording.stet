// Saves a sheet's batches in the book.
import time { Date }
import server/backend { User }
import server/private_rows { Private }
import ../../share/volunteers { nobody }
import ../access
import ../donor { Cleared, Details, Donor, SavedDonor }
import ../history { check_has_happened, Entry }
import ../state { State }
import ./batches { Batch, have_free_names }
import ./filling_in { filled_in }
import ./terms { imports_accumulate, is_new_gift, keeps_histories, keeps_volunteers, only_imports }

// `spare_ids` has an id for each newcomer, and the first newcomer's comes last.
pub fn record_all(
  edit db: State,
  user: User,
  take spare_ids: List<Text>,
  batches: [Batch],
  today: Date,
) {
  proved require have_free_names(batches, db)
  claim if succeeds { only_imports(db, old db, user.id, today) }
  claim if succeeds { keeps_volunteers(db, old db) and db.has_no_new_twins(old db) }
  claim if succeeds { identical(db, State { ..old db, donors: db.donors }) }
  claim if succeeds and batches.all(it => it.added.is_empty()) { keeps_histories(db, old db) }

  for at, batch in batches {
    invariant only_imports(db, old db, user.id, today)
    invariant keeps_volunteers(db, old db) and db.has_no_new_twins(old db)
    invariant have_free_names(batches[at..], db)
    invariant identical(db, State { ..old db, donors: db.donors })
    invariant if batches.all(it => it.added.is_empty()) { keeps_histories(db, old db) }

    // Saving a donor copies their whole history, so each is saved once, and only if they change.
    if batch.added.is_empty() and not batch.fills_in { continue }

    spec so_far = db
    match batch.giver {
      :known(id, _) => update_donor(edit db, user, id, batch, today)
      :newcomer(_) => {
        id = spare_ids.pop() else panic("the preview lists each new donor")
        add_donor(edit db, user, id, batch, today)
      }
    }

    proof imports_accumulate(old db, so_far, db, user.id, today)
  }
}

fn update_donor(edit db: State, user: User, id: Str, batch: Batch, today: Date) {
  claim changes_only(db, old db, id)
  claim if succeeds { is_import(db, old db, user.id, today) }
  claim if succeeds {
    db.saved_donor(id)?.details.name == (old db).saved_donor(id)?.details.name
  }

  claim if succeeds and batch.added.is_empty() { keeps_histories(db, old db) }

  gifts = gifts_of(batch, user, today)
  var card = access.card(db, user, id)
  card.donor.edit_value(it => {
    it.details = filled_in(it.details, it.cleared, batch.rows)
    it.history.extend(gifts)
  })

  access.save(edit db, card)
  prove (old db).saved_donor(id) is some(was)
    and db.saved_donor(id) is some(now)
    and identical(now.history, was.history + gifts)
}

fn add_donor(edit db: State, user: User, id: Str, batch: Batch, today: Date) {
  claim changes_only(db, old db, id)
  claim if succeeds { is_import(db, old db, user.id, today) }
  claim if succeeds {
    db.saved_donor(id)?.details.name == batch.rows.first()?.donor
  }

  claim if succeeds { keeps_histories(db, old db) }

  donor = Donor {
    details: filled_in(Details { name: batch.rows[0].donor }, Cleared {}, batch.rows),
    history: gifts_of(batch, user, today),
  }

  db.donors.insert(id, Private(nobody, SavedDonor(donor)))
}

fn gifts_of(batch: Batch, user: User, today: Date) -> List<Entry> {
  claim if succeeds {
    result.size == batch.added.size and every gift in result { is_new_gift(gift, user.id, today) }
  }

  // Reading the sheet has checked these days too. This check is the one that the proofs see.
  for row in batch.added { check_has_happened(row.date, today) }
  batch.added.map(row => Entry {
    event: :gift(row.amount),
    day: row.date,
    note: row.purpose,
    author_id: user.id,
  })
}

spec fn changes_only(db: State, book: State, id: Text) -> Bool {
  every other: Text {
    other == id or identical(db.saved_donor(other), book.saved_donor(other))
  }
}

// Says that only donors have changed, and only as an import may change them.
spec fn is_import(db: State, book: State, user_id: Text, today: Date) -> Bool {
  only_imports(db, book, user_id, today)
    and keeps_volunteers(db, book)
    and identical(db, State { ..book, donors: db.donors })
}
