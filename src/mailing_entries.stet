// Logging a mailing as sent, which gives its donors their entries, and striking those out.
import calls
import time { Date }
import server/backend { Now, Staff, Tx, User }
import ./access
import ./contacts { check_contact, Contact }
import ./follow_up { follow_up, is_out_of_turn }
import ./history { check_has_happened, Entry, gifts_recorded, Note, Stamp }
import ./mailing { Listing, Mailing, Sent, Skip }
import ./mailings { find_draft }
import ./state { State }

pub data Tally { entered_count: Int, skipped_count: Int }

// This takes no `Seen`, since the book at the moment of saving decides who is skipped.
export mutation log(
  staff: Staff,
  edit db: State,
  edit tx: Tx,
  id: Text,
  day: Date,
  note: Note,
) -> Tally {
  draft = find_draft(db, id)
  check_contact(draft.reason, day, note, db.settings.today(tx.now))
  entry = Entry { ..entry_for(id, draft, day, tx.user_id), note }
  tally = enter_all(edit db, User.of_staff(staff), id, entry)
  if tally.entered_count == 0 {
    fail calls.invalid("Nobody would get an entry, so this is still a draft.")
  }

  db.mailings.put(id, Mailing {
    ..draft,
    sent: Sent { day, author_id: tx.user_id, logged_at: tx.now },
  })

  tally
}

fn entry_for(id: Str, draft: Mailing, day: Date, author_id: Str) -> Entry {
  Entry {
    event: draft.reason.event(draft.medium.channel()),
    day,
    author_id,
    mailing: Stamp { id, title: draft.title },
  }
}

fn enter_all(edit db: State, user: User, id: Str, entry: Entry) -> Tally {
  var tally = Tally { entered_count: 0, skipped_count: 0 }
  for (key, listing) in db.listings.all().under(id).to_list() {
    var card = access.card(db, user, key.1)
    skipped = why_skipped(listing, card.donor.history, entry)
    db.listings.put(key, Listing { ..listing, skipped })
    if skipped is none {
      card.donor.history.push(entry)
      access.save(edit db, card)
      tally.entered_count += 1
    } else {
      tally.skipped_count += 1
    }
  }

  tally
}

// Returns none if the donor gets the entry.
fn why_skipped(listing: Listing, entries: [Entry], entry: Entry) -> Skip? {
  if gifts_recorded(entries) != listing.gifts_recorded { return :new_gift }
  if is_out_of_turn(entry, follow_up(entries + [entry])) { :out_of_turn } else { none }
}

pub data Skipped { name: Text, why: Skip }
pub data Forecast { entered_count: Int, skipped: List<Skipped> }

// What logging the draft for this day would do, as the book stands.
export query forecast(staff: Staff, db: State, now: Now, id: Text, day: Date) -> Forecast {
  (draft, user) = (find_draft(db, id), User.of_staff(staff))
  check_has_happened(day, db.settings.today(now))
  (entry, listings) = (entry_for(id, draft, day, user.id), db.listings.all().under(id).to_list())
  skipped = listings.filter_map(((key, listing)) => {
    donor = access.card(db, user, key.1).donor
    why_skipped(listing, donor.history, entry).map(why => Skipped { name: donor.details.name, why })
  })

  Forecast { entered_count: listings.size - skipped.size, skipped }
}

// The mailing stays on view, and can't be logged again.
export mutation strike(staff: Staff, edit db: State, edit tx: Tx, id: Text) {
  saved = mailings.find(db, id)
  sent = saved.sent else fail calls.invalid("This is still a draft. Discard it instead.")
  if sent.struck_by is not none {
    fail calls.invalid("This mailing has been struck out already.")
  }

  strike_all(edit db, User.of_staff(staff), id)
  db.mailings.put(id, Mailing { ..saved, sent: Sent { ..sent, struck_by: tx.user_id } })
}

fn strike_all(edit db: State, user: User, id: Str) {
  for (_, donor_id) in db.listings.keys_in(:under(id)) {
    _ = strike_for(edit db, user, id, donor_id)
  }
}

// This is for one donor's entry, as when their email has bounced.
export mutation strike_one(staff: Staff, edit db: State, id: Text, donor_id: Text) {
  if not strike_for(edit db, User.of_staff(staff), id, donor_id) {
    fail calls.invalid("That donor has no entry from this mailing that still stands.")
  }
}

// Returns whether the donor had an entry to strike out.
fn strike_for(edit db: State, user: User, id: Str, donor_id: Str) -> Bool {
  var card = access.card(db, user, donor_id)
  if not card.donor.history.any(entry => entry.stands_from(id)) { return false }
  card.donor.history = card.donor.history.map(entry => {
    if entry.stands_from(id) { Entry { ..entry, struck_by: user.id } } else { entry }
  })

  access.save(edit db, card)
  true
}
