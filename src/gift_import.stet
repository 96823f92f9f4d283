// Records a whole spreadsheet of gifts, after showing the coordinator what that would do.
import calls { Seen }
import time { Date }
import unicode { name_key }
import server/backend { Now, Staff, Tx, User }
import server/private_rows { Private }
import ./access { Card }
import ./donor { Details, Donor }
import ./gift_sheet { read_sheet, SheetRow }
import ./history { check_has_happened, Entry, Money }
import ./state { nobody, State }

pub data Preview { gift_count: Int, total: Money, skipped_count: Int, new_donors: List<Text> }

export query preview(staff: Staff, db: State, now: Now, sheet: Text) -> Preview {
  cards = access.cards(db, User.of_staff(staff))
  preview_of(cards, read_sheet(sheet, db.settings.today(now)))
}

export mutation save(user: User, edit db: State, edit tx: Tx, sheet: Text, seen: Seen<Preview>) {
  access.check_may_import(user)
  today = db.settings.today(tx.now)
  (cards, rows) = (access.cards(db, user), read_sheet(sheet, today))
  seen.check_unchanged(
    preview_of(cards, rows),
    message: "The book has changed since this file was checked. Choose it again.",
  )

  record_all(edit db, edit tx, user, ids_by_name(cards), new_rows(cards, rows), today)
}

// Nothing calls this. It proves that `save` never gives two donors one name.
pub fn save_makes_no_twin(
  user: User,
  edit db: State,
  edit tx: Tx,
  sheet: Text,
  seen: Seen<Preview>,
) {
  claim if succeeds { db.has_no_new_twins(old db) }

  save(user, edit db, edit tx, sheet, seen)
}

fn record_all(
  edit db: State,
  edit tx: Tx,
  user: User,
  take ids: Map<Text, Text>,
  rows: [SheetRow],
  today: Date,
) {
  claim if succeeds { db.only_adds_gifts(old db, user.id, today) }

  for row in rows {
    invariant db.only_adds_gifts(old db, user.id, today)

    spec so_far = db
    key = name_key(row.donor)
    id = ids.get(key) else tx.new_id()
    record(edit db, user, id, row, today)
    ids[key] = id
    proof state.gifts_accumulate(old db, so_far, db, user.id, today)
  }
}

// This adds the donor too, if they're new.
fn record(edit db: State, user: User, id: Str, row: SheetRow, today: Date) {
  claim if succeeds { db.only_adds_gifts(old db, user.id, today) }

  check_has_happened(row.date, today)
  gift = Entry { event: :gift(row.amount), day: row.date, note: row.purpose, author_id: user.id }
  if db.donors.has(id) {
    var card = access.card(db, user, id)
    card.donor.history.push(gift)
    access.save(edit db, card)
  } else {
    details = Details { name: row.donor, phone: row.phone, email: row.email }
    db.donors.insert(id, Private(nobody, Donor { details, history: [gift] }))
  }
}

fn ids_by_name(cards: [Card]) -> Map<Text, Text> {
  Map.of(cards, card => (name_key(card.donor.details.name), card.id))
}

fn preview_of(cards: [Card], rows: [SheetRow]) -> Preview {
  (known, added) = (ids_by_name(cards), new_rows(cards, rows))
  var new_donors = Map<Text, Text>()
  for row in added {
    key = name_key(row.donor)
    if not known.has(key) and not new_donors.has(key) { new_donors[key] = row.donor }
  }

  Preview {
    gift_count: added.size,
    total: added.sum(row => row.amount),
    skipped_count: rows.size - added.size,
    new_donors: new_donors.values(),
  }
}

// Each gift in the book accounts for one row with the same donor, day and amount, so a sheet can be
// imported again as it grows.
fn new_rows(cards: [Card], rows: [SheetRow]) -> List<SheetRow> {
  var unmatched = Map.of(cards, card => (name_key(card.donor.details.name), card.donor.history))
  var added = List<SheetRow>()
  for row in rows {
    edit entries = unmatched.get_or_insert(name_key(row.donor), [])
    if entries.find_where(entry => is_same_gift(entry, row)) is some(at) {
      _ = entries.swap_remove(at)
    } else {
      added.push(row)
    }
  }

  added
}

// A gift still matches once it's struck out or corrected, or the mistake would come back.
fn is_same_gift(entry: Entry, row: SheetRow) -> Bool {
  entry.day == row.date and (entry.event == :gift(row.amount) or entry.first_amount == row.amount)
}
