// Records a whole spreadsheet of gifts, and fills in its donors' missing details, after showing the
// coordinator what that would do.
import calls { Edit, Seen }
import time { Date }
import server/backend { Now, Staff, Tx, User }
import server/private_rows { Private }
import ../share/donor_names { name_key }
import ./access { Card }
import ./directory { Directory }
import ./donor { Cleared, ContactLine, Details, Donor, SavedDonor }
import ./donors
import ./gift_sheet { read_sheet, SheetRow }
import ./history { Amount, check_has_happened, Entry, Money }
import ./standing { next_step, welcome_day }
import ./state { nobody, State }

// `filled_count` is how many donors in the book would have a phone, email or address filled in.
pub data Preview {
  gift_count: Int,
  total: Money,
  skipped_count: Int,
  new_donors: List<Text>,
  filled_count: Int,
}

export query preview(staff: Staff, db: State, now: Now, sheet: Text) -> Preview {
  cards = access.cards(db, User.of_staff(staff))
  preview_of(by_donor(cards, read_sheet(sheet, db.settings.today(now), Directory(cards))))
}

export mutation save(user: User, edit db: State, edit tx: Tx, sheet: Text, seen: Seen<Preview>) {
  access.check_may_import(user)
  today = db.settings.today(tx.now)
  cards = access.cards(db, user)
  batches = by_donor(cards, read_sheet(sheet, today, Directory(cards)))
  seen.check_unchanged(
    preview_of(batches),
    message: "The book has changed since this file was checked. Choose it again.",
  )

  spare_ids = new_ids(edit tx, seen.value.new_donors.size)
  record_all(edit db, user, ids_by_name(cards), spare_ids, batches, today)
}

// An id from `tx.new_id` has this many digits of the time, and then random ones.
const time_digits = 14

// Within one change, each id's time is one more than the last's. A volunteer could subtract two of
// those and count other people's donors, so these all get the first time. The greatest comes first.
fn new_ids(edit tx: Tx, count: Size) -> List<Text> {
  first = tx.new_id()
  var ids = List<Text>()
  for _ in 0..count {
    id = tx.new_id()
    ids.push("{first[..time_digits]}{id[time_digits..]}")
  }

  ids.sorted().reversed()
}

fn record_all(
  edit db: State,
  user: User,
  take ids: Map<Text, Text>,
  take spare_ids: List<Text>,
  batches: [Batch],
  today: Date,
) {
  proved require has_every_name(ids, db)
  claim if succeeds { db.only_imports(old db, user.id, today) }
  claim if succeeds { db.keeps_volunteers(old db) and db.has_no_new_twins(old db) }
  claim if succeeds { identical(db, State { ..old db, donors: db.donors }) }
  claim if succeeds and batches.all(it => it.added.is_empty()) { keeps_histories(db, old db) }

  for theirs in batches {
    // The claims hold of the donors so far, since a name joins `ids` as soon as it's in the book.
    invariant db.only_imports(old db, user.id, today)
    invariant has_every_name(ids, db)
    invariant identical(db, State { ..old db, donors: db.donors })
    invariant if batches.all(it => it.added.is_empty()) { keeps_histories(db, old db) }

    // Saving a donor copies their whole history, so each is saved once, and only if they change.
    if theirs.added.is_empty() and not theirs.fills_in() { continue }

    spec so_far = db
    key = name_key(theirs.rows[0].donor)
    id = ids.get(key) else spare_ids.pop() else panic("the preview lists each new donor")
    record(edit db, user, id, theirs, today)
    prove every other: Text {
      other == id or db.saved_key(other) == so_far.saved_key(other)
    }

    prove db.saved_donor(id) is not none
    prove if so_far.saved_donor(id) is none and db.saved_key(id) is some(saved) { saved == key }
    ids[key] = id
    proof state.imports_accumulate(old db, so_far, db, user.id, today)
  }
}

// This adds the donor too, if they're new.
fn record(edit db: State, user: User, id: Str, batch: Batch, today: Date) {
  require not batch.rows.is_empty()
  claim if succeeds {
    db.only_imports(old db, user.id, today) and db.keeps_volunteers(old db)
  }

  claim if succeeds {
    db.saved_donor(id)?.details.name
      == ((old db).saved_donor(id)?.details.name else batch.rows[0].donor)
  }

  claim every other: Text {
    other == id or identical(db.saved_donor(other), (old db).saved_donor(other))
  }

  claim if succeeds { identical(db, State { ..old db, donors: db.donors }) }
  claim if succeeds and batch.added.is_empty() { keeps_histories(db, old db) }

  for row in batch.added { check_has_happened(row.date, today) }
  gifts = batch.added.map(row => Entry {
    event: :gift(row.amount),
    day: row.date,
    note: row.purpose,
    author_id: user.id,
  })

  if db.donors.has(id) {
    var card = access.card(db, user, id)
    card.donor.edit_value(it => {
      it.details = filled_in(it.details, it.cleared, batch.rows)
      it.history.extend(gifts)
    })

    access.save(edit db, card)
  } else {
    details = filled_in(Details { name: batch.rows[0].donor }, Cleared {}, batch.rows)
    db.donors.insert(id, Private(nobody, SavedDonor(Donor { details, history: gifts })))
  }
}

// A blank phone, email or address comes from the first of these rows that has one, unless someone
// has cleared it.
fn filled_in(details: Details, cleared: Cleared, rows: [SheetRow]) -> Details {
  claim result.only_fill_in(details, cleared)

  phone = rows.first_where(it => not it.phone.is_blank())?.phone
  email = rows.first_where(it => not it.email.is_blank())?.email
  address = rows.first_where(it => not it.address.is_blank())?.address
  Details {
    ..details,
    phone: if_missing(details.phone, cleared.phone, phone),
    email: if_missing(details.email, cleared.email, email),
    address: if_missing(details.address, cleared.address, address),
  }
}

fn if_missing(saved: ContactLine, is_cleared: Bool, offered: ContactLine?) -> ContactLine {
  if saved.is_blank() and not is_cleared { offered else saved } else { saved }
}

// Says that `ids` has each name that's in the book, and only the ids of donors who are there.
spec fn has_every_name(ids: Map<Text, Text>, db: State) -> Bool {
  (every _, id in ids { db.saved_donor(id) is not none }) and every id: Text {
    if db.saved_key(id) is some(key) { ids.has(key) }
  }
}

spec fn keeps_histories(db: State, book: State) -> Bool {
  every id: Text {
    if book.saved_donor(id) is some(was) {
      db.saved_donor(id) is some(now) and identical(now.history, was.history)
    }
  }
}

fn ids_by_name(cards: [Card]) -> Map<Text, Text> {
  Map.of(cards, card => (name_key(card.donor.details.name), card.id))
}

// One donor's part of a sheet.
data Batch {
  rows: List<SheetRow> = [],
  added: List<SheetRow> = [],  // These are the rows whose gifts the book lacks.
  saved: Details? = none,      // This is none for a new donor.
  cleared: Cleared = Cleared {},
}

fn Batch.fills_in(self) -> Bool {
  @saved is some(saved) and filled_in(saved, @cleared, @rows) != saved
}

// The donors are in the order of their first rows.
fn by_donor(cards: [Card], take rows: List<SheetRow>) -> List<Batch> {
  added = new_rows(cards, rows)
  var batches = Map<Text, Batch>()
  for row in take rows {
    batches.get_or_insert(name_key(row.donor), Batch {}).rows.push(row)
  }

  for row in take added {
    batches.get_or_insert(name_key(row.donor), Batch {}).added.push(row)
  }

  for card in cards {
    details = card.donor.details
    if edit batches.get(name_key(details.name)) is some(batch) {
      batch.saved = details
      batch.cleared = card.donor.cleared
    }
  }

  batches.values()
}

fn preview_of(batches: [Batch]) -> Preview {
  Preview {
    gift_count: batches.sum(it => it.added.size),
    total: batches.sum(it => it.added.sum(row => row.amount)),
    skipped_count: batches.sum(it => it.rows.size - it.added.size),
    new_donors: batches.filter(it => it.saved is none).map(it => it.rows[0].donor),
    filled_count: batches.count(it => it.fills_in()),
  }
}

// Each gift in the book accounts for one row with the same donor, day and amount, so a sheet can be
// imported again as it grows.
fn new_rows(cards: [Card], rows: [SheetRow]) -> List<SheetRow> {
  var pairings = Map<(Text, Date), Pairing>()
  for card in cards {
    key = name_key(card.donor.details.name)
    for entry in card.donor.history {
      pairings.get_or_insert((key, entry.day), Pairing {}).add(entry)
    }
  }

  var added = List<SheetRow>()
  for row in rows {
    edit pairing = pairings.get_or_insert((name_key(row.donor), row.date), Pairing {})
    var tried = Set<Int>()
    if not pairing.account_for(row.amount, edit tried) { added.push(row) }
  }

  added
}

// One donor's gifts of one day. `spare` counts those that were never corrected and have no row yet.
type Pairing { spare: Map<Amount, Int> = Map(), corrected: List<Corrected> = [] }

// `row` is the amount in the row that the gift accounts for.
data Corrected { first: Amount, now: Amount, row: Amount? = none }

// A gift still matches once it's struck out or corrected, or the mistake would come back.
fn Pairing.add(edit self, entry: Entry) {
  :gift(now) = entry.event else return
  match entry.first_amount {
    some(first) => @corrected.push(Corrected { first, now })
    none => @spare.get_or_insert(now, 0) += 1
  }
}

// Returns whether a gift was found for a row with this amount. `tried` has positions in
// `corrected`.
fn Pairing.account_for(edit self, amount: Amount, edit tried: Set<Int>) -> Bool {
  if edit @spare.get(amount) is some(count) and count > 0 {
    count -= 1
    return true
  }

  // A corrected gift matches two amounts, so its row may be able to make way for this one.
  for at in 0..@corrected.size {
    Corrected { first, now, row } = copy @corrected[at]
    if (amount != first and amount != now) or not tried.add(at) { continue }

    // allow(may-not-terminate): each call has tried one more of that day's corrected gifts.
    if row is some(displaced) and not @account_for(displaced, edit tried) { continue }
    @corrected[at].row = amount
    return true
  }

  false
}

// Only proofs call this. It proves that an import only adds gifts and donors who have no volunteer,
// and fills in blanks, so nobody loses a detail, their wishes or their volunteer by one.
pub fn changes_nothing_else(
  user: User,
  edit db: State,
  edit tx: Tx,
  sheet: Text,
  seen: Seen<Preview>,
) {
  spec book = old db
  claim if succeeds {
    db.only_imports(book, user.id, book.settings.today(old tx.now))
  }

  claim if succeeds { db.keeps_volunteers(book) }

  // No mailing's list changes, and filling in makes no entry.
  claim if succeeds { identical(db, State { ..book, donors: db.donors }) }
  claim if succeeds and seen.value.gift_count == 0 { keeps_histories(db, book) }

  save(user, edit db, edit tx, sheet, seen)
}

// Nothing calls this. It proves that whatever a sheet says, a donor keeps what was known of them,
// and that only a new gift can change their next step or their welcome day.
pub fn harms_no_donor(
  user: User,
  edit db: State,
  edit tx: Tx,
  sheet: Text,
  seen: Seen<Preview>,
  id: Text,
  day: Date,
) {
  spec book = old db
  claim if succeeds and book.saved_donor(id)?.details is some(was) {
    db.saved_donor(id)?.details is some(now)
      and (now.name, now.about, now.wishes) == (was.name, was.about, was.wishes)
      and (was.phone.is_blank() or now.phone == was.phone)
      and (was.email.is_blank() or now.email == was.email)
      and (was.address.is_blank() or now.address == was.address)
  }

  claim if succeeds
      and book.saved_donor(id) is some(was)
      and db.saved_donor(id) is some(now)
      and now.history.size == was.history.size {
    next_step(now, db.settings.pacing, day) == next_step(was, book.settings.pacing, day)
      and welcome_day(now, db.settings.pacing, day) == welcome_day(was, book.settings.pacing, day)
  }

  changes_nothing_else(user, edit db, edit tx, sheet, seen)
  prove if book.saved_donor(id) is some(was) {
    db.saved_donor(id) is some(now)
      and now.details.only_fill_in(was.details, was.cleared)
      and (now.history.size != was.history.size or identical(now.history, was.history))
  }
}

// Nothing calls this. It proves that no sheet fills in a detail that an edit has just cleared, or
// that was cleared before it. The edit and the import may be by different people.
pub fn brings_back_nothing(
  editor: User,
  importer: User,
  edit db: State,
  edit tx: Tx,
  id: Text,
  typed: Edit<Details>,
  sheet: Text,
  seen: Seen<Preview>,
) -> Details {
  claim if succeeds and (old db).saved_donor(id) is some(was) {
    db.saved_donor(id) is some(now)
      and stays_blank(was.details.phone, was.cleared.phone, result.phone, now.details.phone)
      and stays_blank(was.details.email, was.cleared.email, result.email, now.details.email)
      and stays_blank(was.details.address, was.cleared.address, result.address, now.details.address)
  }

  edited = donors.change(editor, edit db, tx.now, id, typed)
  spec between = db
  prove (old db).saved_donor(id) is some(was)
    and between.saved_donor(id) is some(saved)
    and identical(saved.details, edited)
    and saved.cleared == was.cleared.after(was.details, edited)

  changes_nothing_else(importer, edit db, edit tx, sheet, seen)
  prove between.saved_donor(id) is some(saved)
    and db.saved_donor(id) is some(now)
    and now.details.only_fill_in(saved.details, saved.cleared)
  edited
}

spec fn stays_blank(first: Text, was_cleared: Bool, edited: Text, imported: Text) -> Bool {
  if edited.is_blank() and (was_cleared or not first.is_blank()) { imported.is_blank() }
}
