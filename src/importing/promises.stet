// What an import is proved to do to the book, whatever its sheet says.
import calls { Edit, Seen }
import time { Date }
import server/backend { Tx, User }
import ../donor { Details }
import ../donors
import ../gift_import { Preview }
import ../standing { next_step, welcome_day }
import ../state { State }
import ./terms { keeps_histories, keeps_volunteers, only_imports }

// Only proofs call this. It proves that an import only adds gifts and donors who have no volunteer,
// and fills in blanks, so nobody loses a detail, their wishes or their volunteer by one.
pub fn changes_nothing_else(
  user: User,
  edit db: State,
  edit tx: Tx,
  sheet: Text,
  seen: Seen<Preview>,
) {
  spec book = old db
  claim if succeeds {
    only_imports(db, book, user.id, book.settings.today(old tx.now))
  }

  claim if succeeds { keeps_volunteers(db, book) }

  // No mailing's list changes, and filling in makes no entry.
  claim if succeeds { identical(db, State { ..book, donors: db.donors }) }
  claim if succeeds and seen.value.gift_count == 0 { keeps_histories(db, book) }

  gift_import.save(user, edit db, edit tx, sheet, seen)
}

// Nothing calls this. It proves that whatever a sheet says, a donor keeps what was known of them,
// and that only a new gift can change their next step or their welcome day.
pub fn harms_no_donor(
  user: User,
  edit db: State,
  edit tx: Tx,
  sheet: Text,
  seen: Seen<Preview>,
  id: Text,
  day: Date,
) {
  spec book = old db
  claim if succeeds and book.saved_donor(id)?.details is some(was) {
    db.saved_donor(id)?.details is some(now)
      and (now.name, now.about, now.wishes) == (was.name, was.about, was.wishes)
      and (was.phone.is_blank() or now.phone == was.phone)
      and (was.email.is_blank() or now.email == was.email)
      and (was.address.is_blank() or now.address == was.address)
  }

  claim if succeeds
      and book.saved_donor(id) is some(was)
      and db.saved_donor(id) is some(now)
      and now.history.size == was.history.size {
    next_step(now, db.settings.pacing, day) == next_step(was, book.settings.pacing, day)
      and welcome_day(now, db.settings.pacing, day) == welcome_day(was, book.settings.pacing, day)
  }

  changes_nothing_else(user, edit db, edit tx, sheet, seen)
  prove if book.saved_donor(id) is some(was) {
    db.saved_donor(id) is some(now)
      and now.details.only_fill_in(was.details, was.cleared)
      and (now.history.size != was.history.size or identical(now.history, was.history))
  }
}

// Nothing calls this. It proves that no sheet fills in a detail that an edit has just cleared, or
// that was cleared before it. The edit and the import may be by different people.
pub fn brings_back_nothing(
  editor: User,
  importer: User,
  edit db: State,
  edit tx: Tx,
  id: Text,
  typed: Edit<Details>,
  sheet: Text,
  seen: Seen<Preview>,
) -> Details {
  claim if succeeds and (old db).saved_donor(id) is some(was) {
    db.saved_donor(id) is some(now)
      and stays_blank(was.details.phone, was.cleared.phone, result.phone, now.details.phone)
      and stays_blank(was.details.email, was.cleared.email, result.email, now.details.email)
      and stays_blank(was.details.address, was.cleared.address, result.address, now.details.address)
  }

  edited = donors.change(editor, edit db, tx.now, id, typed)
  spec between = db
  prove (old db).saved_donor(id) is some(was)
    and between.saved_donor(id) is some(saved)
    and identical(saved.details, edited)
    and saved.cleared == was.cleared.after(was.details, edited)

  changes_nothing_else(importer, edit db, edit tx, sheet, seen)
  prove between.saved_donor(id) is some(saved)
    and db.saved_donor(id) is some(now)
    and now.details.only_fill_in(saved.details, saved.cleared)
  edited
}

spec fn stays_blank(first: Text, was_cleared: Bool, edited: Text, imported: Text) -> Bool {
  if edited.is_blank() and (was_cleared or not first.is_blank()) { imported.is_blank() }
}
