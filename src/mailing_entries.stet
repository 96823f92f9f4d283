// Logging a mailing as sent, which gives its donors their entries, and striking those out.
import calls
import time { Date }
import server/backend { Now, Staff, Tx, User }
import ./access
import ./contacts { check_contact }
import ./follow_up { follow_up_after, has_given, is_out_of_turn, was_thanked, was_updated }
import ./history { check_has_happened, Entry, gifts_recorded, Note, Stamp }
import ./mailing { Listing, Mailing, Sent, Skip }
import ./mailings { find_draft }
import ./state { State }

pub data Tally { entered_count: Int, skipped_count: Int }

// This takes no `Seen`, since the book at the moment of saving decides who is skipped.
export mutation log(
  staff: Staff,
  edit db: State,
  edit tx: Tx,
  id: Text,
  day: Date,
  note: Note,
) -> Tally {
  draft = find_draft(db, id)
  check_contact(draft.reason, day, note, db.settings.today(tx.now))
  entry = Entry { ..entry_for(id, draft, day, tx.user_id), note }
  tally = enter_all(edit db, User.of_staff(staff), id, entry)
  if tally.entered_count == 0 {
    fail calls.invalid("Nobody would get an entry, so this is still a draft.")
  }

  db.mailings.put(id, Mailing {
    ..draft,
    sent: Sent { day, author_id: tx.user_id, logged_at: tx.now },
  })

  tally
}

fn entry_for(id: Str, draft: Mailing, day: Date, author_id: Str) -> Entry {
  Entry {
    event: draft.reason.event(draft.medium.channel()),
    day,
    author_id,
    mailing: Frozen.of(Stamp { id, title: draft.title }),
  }
}

fn enter_all(edit db: State, user: User, id: Text, entry: Entry) -> Tally {
  proved require entry.counts_as(:thanks) or entry.counts_as(:update)
  spec book = old db
  claim if succeeds {
    identical(db, State { ..book, donors: db.donors, listings: db.listings })
  }

  claim if succeeds { keeps_other_lists(db, book, id) }
  claim if succeeds {
    every donor_id: Text {
      if book.listings.row((id, donor_id)) is none {
        is_untouched(db, book, id, donor_id)
      } else {
        is_settled(db, book, id, donor_id, entry)
      }
    }
  }

  claim if succeeds {
    (result.entered_count > 0) == any donor_id: Text { is_due(book, id, donor_id, entry) }
  }

  var entered_count = 0
  keys = db.listings.keys_in(:under(id))
  for at, key in keys {
    invariant identical(db, State { ..book, donors: db.donors, listings: db.listings })
    invariant keeps_other_lists(db, book, id)
    invariant entered_count >= 0
      and (entered_count > 0) == any done in keys[..at] { is_due(book, id, done.1, entry) }
    invariant every donor_id: Text {
      if keys[..at].has((id, donor_id)) {
        is_settled(db, book, id, donor_id, entry)
      } else {
        is_untouched(db, book, id, donor_id)
      }
    }

    if enter(edit db, user, id, key.1, entry) { entered_count += 1 }
  }

  Tally { entered_count, skipped_count: keys.size - entered_count }
}

// Returns false if the donor is skipped.
fn enter(edit db: State, user: User, id: Text, donor_id: Text, entry: Entry) -> Bool {
  proved require entry.counts_as(:thanks) or entry.counts_as(:update)
  spec book = old db
  claim if succeeds {
    identical(db, State { ..book, donors: db.donors, listings: db.listings })
  }

  claim if succeeds { is_settled(db, book, id, donor_id, entry) }
  claim if succeeds { result == is_due(book, id, donor_id, entry) }
  claim if succeeds {
    db.donors.differs_only_at(book.donors, donor_id)
      and db.listings.differs_only_at(book.listings, (id, donor_id))
  }

  listing = db.listings.get((id, donor_id)) else panic("only a listed donor is passed")
  var card = access.card(db, user, donor_id)
  skipped = why_skipped(listing, card.donor.history, entry)
  db.listings.put((id, donor_id), Listing { ..listing, skipped })
  if skipped is not none { return false }
  card.add_entry(entry)
  access.save(edit db, card)
  prove book.saved_donor(donor_id) is some(was)
    and db.gives_history(book, donor_id, was.history + [entry])
  true
}

// Returns none if the donor gets the entry.
fn why_skipped(listing: Listing, entries: [Entry], entry: Entry) -> Skip? {
  proved require entry.counts_as(:thanks) or entry.counts_as(:update)
  claim result == proper_skip(listing, entries, entry)

  if gifts_recorded(entries) != listing.gifts_recorded { return :new_gift }
  if is_out_of_turn(entry, follow_up_after(entries, entry)) { :out_of_turn } else { none }
}

pub data Skipped { name: Text, why: Skip }

// `no_address_count` is how many would get an entry for a letter, though they have no address.
pub data Forecast { entered_count: Int, no_address_count: Int, skipped: List<Skipped> }

// What logging the draft for this day would do, as the book stands.
export query forecast(staff: Staff, db: State, now: Now, id: Text, day: Date) -> Forecast {
  (draft, user) = (find_draft(db, id), User.of_staff(staff))
  check_has_happened(day, db.settings.today(now))
  (entry, listings) = (entry_for(id, draft, day, user.id), db.listings.all().under(id).to_list())
  var skipped = List<Skipped>(), no_address_count = 0
  for (key, listing) in listings {
    donor = access.card(db, user, key.1).donor
    if why_skipped(listing, donor.history, entry) is some(why) {
      skipped.push(Skipped { name: donor.details.name, why })
    } else if draft.medium is :letter and donor.details.address.is_blank() {
      no_address_count += 1
    }
  }

  Forecast { entered_count: listings.size - skipped.size, no_address_count, skipped }
}

// The mailing stays on view, and can't be logged again.
export mutation strike(staff: Staff, edit db: State, edit tx: Tx, id: Text) {
  saved = mailings.find(db, id)
  sent = saved.sent else fail calls.invalid("This is still a draft. Discard it instead.")
  if sent.struck_by is not none {
    fail calls.invalid("This mailing has been struck out already.")
  }

  strike_all(edit db, staff, tx.user_id, id)
  db.mailings.put(id, Mailing { ..saved, sent: Sent { ..sent, struck_by: tx.user_id } })
}

fn strike_all(edit db: State, staff: Staff, user_id: Text, id: Text) {
  spec book = old db
  claim if succeeds { identical(db, State { ..book, donors: db.donors }) }
  claim if succeeds {
    every donor_id: Text {
      if book.listings.row((id, donor_id)) is none {
        identical(db.donors.row(donor_id), book.donors.row(donor_id))
      } else {
        is_struck(db, book, id, donor_id, user_id)
      }
    }
  }

  keys = db.listings.keys_in(:under(id))
  for at, key in keys {
    invariant identical(db, State { ..book, donors: db.donors })
    invariant every donor_id: Text {
      if keys[..at].has((id, donor_id)) {
        is_struck(db, book, id, donor_id, user_id)
      } else {
        identical(db.donors.row(donor_id), book.donors.row(donor_id))
      }
    }

    _ = strike_for(edit db, staff, user_id, id, key.1)
  }
}

// This is for one donor's entry, as when their email has bounced.
export mutation strike_one(staff: Staff, edit db: State, edit tx: Tx, id: Text, donor_id: Text) {
  if not strike_for(edit db, staff, tx.user_id, id, donor_id) {
    fail calls.invalid("That donor has no entry from this mailing that still stands.")
  }
}

// Returns whether the donor had an entry to strike out.
fn strike_for(edit db: State, staff: Staff, user_id: Text, id: Text, donor_id: Text) -> Bool {
  spec book = old db
  claim if succeeds { identical(db, State { ..book, donors: db.donors }) }
  claim if succeeds { db.donors.differs_only_at(book.donors, donor_id) }
  claim if succeeds { is_struck(db, book, id, donor_id, user_id) }

  var card = access.card(db, User.of_staff(staff), donor_id)
  if not card.donor.history.any(entry => entry.stands_from(id)) { return false }
  entries = card.donor.history.map(entry => {
    if entry.stands_from(id) { Entry { ..entry, struck_by: user_id } } else { entry }
  })

  card.donor.edit_value(it => { it.history = entries })
  access.save(edit db, card)
  true
}

// ## Claims about the mutations. Nothing calls these functions.

// `log` gives each listed donor just the entry that was asked for, or their reason, and touches no
// other donor.
pub fn logs_proper_mailing(
  staff: Staff,
  edit db: State,
  edit tx: Tx,
  id: Text,
  day: Date,
  note: Note,
) {
  spec book = old db
  spec asked_for = book.mailings.row(id).map(draft => Entry {
    event: match (draft.reason, draft.medium) {
      (:thanks, :letter) => :thanks(:letter)
      (:thanks, :email) => :thanks(:email)
      (:update, :letter) => :update(:letter)
      (:update, :email) => :update(:email)
    },
    day,
    note,
    author_id: old tx.user_id,
    mailing: Frozen.of(Stamp { id, title: draft.title }),
  })

  claim if succeeds {
    book.mailings.row(id) is some(draft)
      and draft.sent is none
      and 1900 <= day.year
      and (draft.reason is :thanks or not note.is_blank())
      and db.mailings.row(id)?.sent?.day == day
      and db.mailings.row(id)?.sent?.author_id == tx.user_id
  }

  claim if succeeds {
    asked_for is some(entry)
      and (any donor_id: Text { is_due(book, id, donor_id, entry) })
      and every donor_id: Text {
        if book.listings.row((id, donor_id)) is none {
          is_untouched(db, book, id, donor_id)
        } else {
          is_settled(db, book, id, donor_id, entry)
        }
      }
  }

  // Whoever has given since the drawing up is still owed all that they were.
  claim if succeeds {
    every donor_id: Text {
      if book.saved_donor(donor_id) is some(was)
          and book.listings.row((id, donor_id))?.gifts_recorded
            != was.history.count(it => it.event is :gift(_)) {
        identical(db.saved_donor(donor_id), some(was))
      }
    }
  }

  _ = log(staff, edit db, edit tx, id, day, note)
}

// `strike` strikes out each listed donor's entry from this mailing, and no other entry.
pub fn strikes_proper_mailing(staff: Staff, edit db: State, edit tx: Tx, id: Text) {
  spec book = old db
  claim if succeeds {
    every donor_id: Text {
      if book.listings.row((id, donor_id)) is none {
        identical(db.donors.row(donor_id), book.donors.row(donor_id))
      } else {
        is_struck(db, book, id, donor_id, tx.user_id)
      }
    }
  }

  strike(staff, edit db, edit tx, id)
}

// ## What logging and striking out do, which the code above is proved to follow

spec fn proper_skip(listing: Listing, entries: [Entry], entry: Entry) -> Skip? {
  opaque

  claim (result is some(:new_gift))
    == (entries.count(it => it.event is :gift(_)) != listing.gifts_recorded)

  afterwards = entries + [entry]
  is_in_turn = has_given(afterwards)
    and if entry.event is :thanks(_) { was_thanked(afterwards) } else { was_updated(afterwards) }
  if entries.count(it => it.event is :gift(_)) != listing.gifts_recorded {
    :new_gift
  } else if not is_in_turn {
    :out_of_turn
  } else {
    none
  }
}

spec fn is_due(book: State, id: Text, donor_id: Text, entry: Entry) -> Bool {
  book.listings.row((id, donor_id)) is some(listing)
    and book.saved_donor(donor_id) is some(saved)
    and proper_skip(listing, saved.history, entry) is none
}

// Says that a listed donor has got just this entry, or else is unchanged and has their reason.
spec fn is_settled(db: State, book: State, id: Text, donor_id: Text, entry: Entry) -> Bool {
  listing = book.listings.row((id, donor_id)) else return false
  was = book.saved_donor(donor_id) else return false
  skipped = proper_skip(listing, was.history, entry)
  identical(db.listings.row((id, donor_id)), some(Listing { ..listing, skipped }))
    and if skipped is none {
      db.gives_history(book, donor_id, was.history + [entry])
    } else {
      identical(db.donors.row(donor_id), book.donors.row(donor_id))
    }
}

spec fn is_untouched(db: State, book: State, id: Text, donor_id: Text) -> Bool {
  identical(db.donors.row(donor_id), book.donors.row(donor_id))
    and identical(db.listings.row((id, donor_id)), book.listings.row((id, donor_id)))
}

spec fn keeps_other_lists(db: State, book: State, id: Text) -> Bool {
  every key: (Text, Text) {
    key.0 == id or identical(db.listings.row(key), book.listings.row(key))
  }
}

// Says that the donor's entries from this mailing are struck out, and that nothing else has
// changed.
spec fn is_struck(db: State, book: State, id: Text, donor_id: Text, user_id: Text) -> Bool {
  (some(was), some(now)) = (book.saved_donor(donor_id), db.saved_donor(donor_id)) else return false
  db.gives_history(book, donor_id, now.history)
    and now.history.size == was.history.size
    and every at in 0..was.history.size {
      if was.history[at].mailing?.id == id and was.history[at].struck_by is none {
        identical(now.history[at], Entry { ..was.history[at], struck_by: user_id })
      } else {
        identical(now.history[at], was.history[at])
      }
    }
}
