// Records a whole spreadsheet of gifts, and fills in its donors' missing details, after showing the
// coordinator what that would do.
import calls { Seen }
import time { Date }
import server/backend { Now, Staff, Tx, User }
import server/private_rows { Private }
import ../share/donor_names { name_key }
import ./access { Card }
import ./donor { Cleared, Details, Donor, SavedDonor }
import ./history { check_has_happened, Entry, Money }
import ./importing/directory { Directory }
import ./importing/donor_ids { new_ids }
import ./importing/filling_in { filled_in }
import ./importing/gift_sheet { read_sheet, SheetRow }
import ./importing/pairing { new_rows }
import ./state { nobody, State }

// `filled_count` is how many donors in the book would have a phone, email or address filled in.
pub data Preview {
  gift_count: Int,
  total: Money,
  skipped_count: Int,
  new_donors: List<Text>,
  filled_count: Int,
}

export query preview(staff: Staff, db: State, now: Now, sheet: Text) -> Preview {
  cards = access.cards(db, User.of_staff(staff))
  preview_of(by_donor(cards, read_sheet(sheet, db.settings.today(now), Directory(cards))))
}

export mutation save(user: User, edit db: State, edit tx: Tx, sheet: Text, seen: Seen<Preview>) {
  access.check_may_import(user)
  today = db.settings.today(tx.now)
  cards = access.cards(db, user)
  batches = by_donor(cards, read_sheet(sheet, today, Directory(cards)))
  seen.check_unchanged(
    preview_of(batches),
    message: "The book has changed since this file was checked. Choose it again.",
  )

  spare_ids = new_ids(edit tx, seen.value.new_donors.size)
  record_all(edit db, user, ids_by_name(cards), spare_ids, batches, today)
}

fn record_all(
  edit db: State,
  user: User,
  take ids: Map<Text, Text>,
  take spare_ids: List<Text>,
  batches: [Batch],
  today: Date,
) {
  proved require has_every_name(ids, db)
  claim if succeeds { db.only_imports(old db, user.id, today) }
  claim if succeeds { db.keeps_volunteers(old db) and db.has_no_new_twins(old db) }
  claim if succeeds { identical(db, State { ..old db, donors: db.donors }) }
  claim if succeeds and batches.all(it => it.added.is_empty()) { keeps_histories(db, old db) }

  for theirs in batches {
    // The claims hold of the donors so far, since a name joins `ids` as soon as it's in the book.
    invariant db.only_imports(old db, user.id, today)
    invariant has_every_name(ids, db)
    invariant identical(db, State { ..old db, donors: db.donors })
    invariant if batches.all(it => it.added.is_empty()) { keeps_histories(db, old db) }

    // Saving a donor copies their whole history, so each is saved once, and only if they change.
    if theirs.added.is_empty() and not theirs.fills_in() { continue }

    spec so_far = db
    key = name_key(theirs.rows[0].donor)
    id = ids.get(key) else spare_ids.pop() else panic("the preview lists each new donor")
    record(edit db, user, id, theirs, today)
    prove every other: Text {
      other == id or db.saved_key(other) == so_far.saved_key(other)
    }

    prove db.saved_donor(id) is not none
    prove if so_far.saved_donor(id) is none and db.saved_key(id) is some(saved) { saved == key }
    ids[key] = id
    proof state.imports_accumulate(old db, so_far, db, user.id, today)
  }
}

// This adds the donor too, if they're new.
fn record(edit db: State, user: User, id: Str, batch: Batch, today: Date) {
  require not batch.rows.is_empty()
  claim if succeeds {
    db.only_imports(old db, user.id, today) and db.keeps_volunteers(old db)
  }

  claim if succeeds {
    db.saved_donor(id)?.details.name
      == ((old db).saved_donor(id)?.details.name else batch.rows[0].donor)
  }

  claim every other: Text {
    other == id or identical(db.saved_donor(other), (old db).saved_donor(other))
  }

  claim if succeeds { identical(db, State { ..old db, donors: db.donors }) }
  claim if succeeds and batch.added.is_empty() { keeps_histories(db, old db) }

  for row in batch.added { check_has_happened(row.date, today) }
  gifts = batch.added.map(row => Entry {
    event: :gift(row.amount),
    day: row.date,
    note: row.purpose,
    author_id: user.id,
  })

  if db.donors.has(id) {
    var card = access.card(db, user, id)
    card.donor.edit_value(it => {
      it.details = filled_in(it.details, it.cleared, batch.rows)
      it.history.extend(gifts)
    })

    access.save(edit db, card)
  } else {
    details = filled_in(Details { name: batch.rows[0].donor }, Cleared {}, batch.rows)
    db.donors.insert(id, Private(nobody, SavedDonor(Donor { details, history: gifts })))
  }
}

// Says that `ids` has each name that's in the book, and only the ids of donors who are there.
spec fn has_every_name(ids: Map<Text, Text>, db: State) -> Bool {
  (every _, id in ids { db.saved_donor(id) is not none }) and every id: Text {
    if db.saved_key(id) is some(key) { ids.has(key) }
  }
}

pub spec fn keeps_histories(db: State, book: State) -> Bool {
  every id: Text {
    if book.saved_donor(id) is some(was) {
      db.saved_donor(id) is some(now) and identical(now.history, was.history)
    }
  }
}

fn ids_by_name(cards: [Card]) -> Map<Text, Text> {
  Map.of(cards, card => (name_key(card.donor.details.name), card.id))
}

// One donor's part of a sheet.
data Batch {
  rows: List<SheetRow> = [],
  added: List<SheetRow> = [],  // These are the rows whose gifts the book lacks.
  saved: Details? = none,      // This is none for a new donor.
  cleared: Cleared = Cleared {},
}

fn Batch.fills_in(self) -> Bool {
  @saved is some(saved) and filled_in(saved, @cleared, @rows) != saved
}

// The donors are in the order of their first rows.
fn by_donor(cards: [Card], take rows: List<SheetRow>) -> List<Batch> {
  added = new_rows(cards, rows)
  var batches = Map<Text, Batch>()
  for row in take rows {
    batches.get_or_insert(name_key(row.donor), Batch {}).rows.push(row)
  }

  for row in take added {
    batches.get_or_insert(name_key(row.donor), Batch {}).added.push(row)
  }

  for card in cards {
    details = card.donor.details
    if edit batches.get(name_key(details.name)) is some(batch) {
      batch.saved = details
      batch.cleared = card.donor.cleared
    }
  }

  batches.values()
}

fn preview_of(batches: [Batch]) -> Preview {
  Preview {
    gift_count: batches.sum(it => it.added.size),
    total: batches.sum(it => it.added.sum(row => row.amount)),
    skipped_count: batches.sum(it => it.rows.size - it.added.size),
    new_donors: batches.filter(it => it.saved is none).map(it => it.rows[0].donor),
    filled_count: batches.count(it => it.fills_in()),
  }
}
