// Drawing up a mailing, and changing it while it's a draft.
import calls
import time { Date }
import server/backend { Staff, Tx, User }
import ./access { Card }
import ./contacts { Reason, unthanked_latest_first }
import ./donor { Donor }
import ./follow_up { has_given, was_thanked, was_updated }
import ./history { Entry, gifts_recorded, latest_gift }
import ./mailing { Figures, Listing, Mailing, Medium, Title }
import ./roles { is_coordinator }
import ./standing { next_step }
import ./state { State }

pub fn find(db: State, id: Str) -> Mailing {
  db.mailings.get(id)
    else fail calls.not_found("That mailing isn't in the book. It may have been discarded.")
}

pub fn find_draft(db: State, id: Str) -> Mailing {
  found = find(db, id)
  if found.sent is not none { fail calls.invalid("This mailing has been logged already.") }
  found
}

export mutation draw_up(
  staff: Staff,
  edit db: State,
  edit tx: Tx,
  title: Title,
  reason: Reason,
  medium: Medium,
) -> Text {
  today = db.settings.today(tx.now)
  owed =
    access.cards(db, User.of_staff(staff)).filter(card => is_owed(db, card.donor, reason, today))
  draft_ids = drafts_for(db, reason)
  listed = owed.filter(card => {
    (medium is :letter or not card.donor.details.email.is_blank())
      and not draft_ids.any(draft_id => db.listings.has((draft_id, card.id)))
  })

  left_off_count = owed.size - listed.size
  if listed.is_empty() { fail calls.invalid(why_empty(left_off_count, medium)) }

  id = tx.new_id()
  db.mailings.insert(id, Mailing { title, reason, medium, drawn_up: today, left_off_count })
  add_listings(edit db, id, listed, reason)
  id
}

fn is_owed(db: State, donor: Donor, reason: Reason, today: Date) -> Bool {
  step = next_step(donor, db.settings.pacing, today)
  if reason is :thanks { step is :thank } else { step is :update }
}

fn drafts_for(db: State, reason: Reason) -> List<Text> {
  claim every id: Text {
    result.has(id) == (db.mailings.row(id) is some(it) and it.sent is none and it.reason == reason)
  }

  db.mailings.all().keys().filter(id => {
    db.mailings.get(id) is some(it) and it.sent is none and it.reason == reason
  })
}

fn add_listings(edit db: State, id: Text, cards: [Card], reason: Reason) {
  spec book = old db
  claim identical(db, State { ..book, listings: db.listings })
  claim lists_just(db, book, id, cards)

  for at, card in cards {
    invariant identical(db, State { ..book, listings: db.listings })
    invariant lists_just(db, book, id, cards[..at])

    entries = card.donor.history
    listing = Listing {
      gifts_recorded: gifts_recorded(entries),
      figures: figures_for(entries, reason),
    }

    db.listings.put((id, card.id), listing)
  }
}

// Says that each of these donors is listed with their count of gifts, and that no other listing has
// changed.
spec fn lists_just(db: State, book: State, id: Text, cards: [Card]) -> Bool {
  (every card in cards { db.listings.row((id, card.id)) is not none }) and every key: (Text, Text) {
    identical(db.listings.row(key), book.listings.row(key)) or any card in cards {
      key == (id, card.id)
        and db.listings.row(key)?.gifts_recorded == gifts_recorded(card.donor.history)
    }
  }
}

fn why_empty(left_off_count: Int, medium: Medium) -> Text {
  if left_off_count == 0 {
    return "The list would be empty, since that's nobody's next step."
  }

  cause: Text = if medium is :email {
    "on another draft, or having no email"
  } else {
    "on another draft"
  }

  "The list would be empty. It leaves off {left_off_count.with_noun("donor", "donors")} for being {cause}."
}

fn figures_for(entries: [Entry], reason: Reason) -> Figures {
  var gifts = List<Entry>()
  if reason is :thanks {
    gifts = unthanked_latest_first(entries).map(at => entries[at])
  }

  if gifts.is_empty() {
    gifts.push(latest_gift(entries) else panic("only someone who has given is owed anything"))
  }

  Figures {
    count: gifts.size,
    total: gifts.sum(gift => gift.given()),
    latest: gifts[0].day,
    purpose: gifts[0].note,
  }
}

// Someone who is off the list already is no reason to refuse the rest.
export mutation take_off(_: Staff, edit db: State, id: Text, donor_ids: List<Text>) {
  _ = find_draft(db, id)
  for donor_id in donor_ids { db.listings.remove((id, donor_id)) }
}

export mutation discard(_: Staff, edit db: State, id: Text) {
  _ = find_draft(db, id)
  for key in db.listings.keys_in(:under(id)) { db.listings.remove(key) }
  db.mailings.remove(id)
}

// Nothing calls this. It proves that a draft lists just whom it should, and changes no donor.
pub fn lists_proper_donors(
  staff: Staff,
  edit db: State,
  edit tx: Tx,
  title: Title,
  reason: Reason,
  medium: Medium,
) -> Text {
  spec book = old db
  claim if succeeds { identical(db.donors, book.donors) }

  // A new id has no listings from before.
  claim if succeeds and is_coordinator(User.of_staff(staff).role) {
    every donor_id: Text {
      if book.listings.row((result, donor_id)) is none {
        (db.listings.row((result, donor_id)) is not none)
          == belongs_on(book, donor_id, reason, medium)
      }
    }
  }

  draw_up(staff, edit db, edit tx, title, reason, medium)
}

spec fn belongs_on(book: State, donor_id: Text, reason: Reason, medium: Medium) -> Bool {
  Donor { details, history, .. } = book.saved_donor(donor_id) else return false
  is_next = match reason {
    :thanks => not was_thanked(history)
    :update => was_thanked(history) and not was_updated(history)
  }

  has_given(history)
    and is_next
    and not (medium is :email and details.email.is_blank())
    and every id: Text {
      if book.mailings.row(id) is some(other) and other.sent is none and other.reason == reason {
        book.listings.row((id, donor_id)) is none
      }
    }
}
