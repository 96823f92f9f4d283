// One donor's whole story, and the mending of mistakes in it.
import calls { Edit, Seen }
import time { Date }
import server/backend { Now, Staff, User }
import ./access
import ./account
import ./donor { Details }
import ./follow_up { follow_ups, FollowUp }
import ./history { Amount, Entry, Event, Money, Note }
import ./roles { is_coordinator }
import ./state { State }
import ./summary { summarize, Summary }

// An entry, with names in place of ids. Entries never move, so its position identifies it.
pub data Line {
  key position: Int,
  event: Event,
  day: Date,
  note: Note,
  author: Text,
  struck_by: Text?,
  first_amount: Amount?,
  is_out_of_turn: Bool,
  may_strike: Bool,
}

pub data Profile {
  summary: Summary,
  details: Details,
  lines: List<Line>,  // These are newest first.
  total_given: Money,
}

export query profile(user: User, db: State, now: Now, id: Text) -> Profile {
  card = access.card(db, user, id)
  entries = card.donor.history
  Profile {
    summary: summarize(db, user, card, db.settings.today(now)),
    details: card.donor.details,
    lines: lines_of(db, user, entries).sorted_by(line => line.day).reversed(),
    total_given: entries.sum(entry => entry.given()),
  }
}

fn lines_of(db: State, user: User, entries: [Entry]) -> List<Line> {
  stages = follow_ups(entries)
  List.filled_by(entries.size, position => {
    entry = entries[position]
    Line {
      position,
      event: entry.event,
      day: entry.day,
      note: entry.note,
      author: account.name_of(db, entry.author_id),
      struck_by: entry.struck_by.map(id => account.name_of(db, id)),
      first_amount: entry.first_amount,
      is_out_of_turn: is_out_of_turn(entry, stages[position]),
      may_strike: entry.struck_by is none and access.may_strike(user, entry),
    }
  })
}

// Whether a thank-you or an update left the donor still without one that counts.
fn is_out_of_turn(entry: Entry, afterwards: FollowUp) -> Bool {
  (entry.counts_as(:thanks) and afterwards.thanked is none)
    or (entry.counts_as(:update) and afterwards.updated is none)
}

export mutation strike(user: User, edit db: State, donor_id: Text, seen: Seen<Line>) {
  var card = access.card(db, user, donor_id)
  position = seen.value.position
  entry = standing_entry(card.donor.history, position)
  if not access.may_strike(user, entry) {
    fail calls.forbidden("Only a coordinator can strike out a gift, or what someone else logged.")
  }

  seen.check_unchanged(lines_of(db, user, card.donor.history)[position])
  card.donor.history[position] = Entry { ..entry, struck_by: user.id }
  access.save(edit db, card)
}

pub data Correction { amount: Amount, note: Note }

// It's still the same gift, so any thanks for it stand.
export mutation correct_gift(
  staff: Staff,
  edit db: State,
  donor_id: Text,
  position: Int,
  typed: Edit<Correction>,
) -> Correction {
  var card = access.card(db, User.of_staff(staff), donor_id)
  entry = standing_entry(card.donor.history, position)
  :gift(amount) = entry.event else fail calls.invalid("Only a gift can be corrected.")
  right = typed.over(Correction { amount, note: entry.note })
  original = entry.first_amount else amount
  card.donor.history[position] = Entry {
    ..entry,
    event: :gift(right.amount),
    note: right.note,
    first_amount: if original == right.amount { none } else { original },
  }

  access.save(edit db, card)
  right
}

fn standing_entry(entries: [Entry], position: Int) -> Entry {
  entry = entries.get(position) else fail calls.not_found()
  if entry.struck_by is not none {
    fail calls.invalid("That entry has been struck out already.")
  }

  entry
}

// ## Claims about the mutations. Nothing calls these functions.

// From a screen that's up to date, `strike` takes just the entries that the user may strike out.
pub fn strikes_proper_entry(user: User, edit db: State, donor_id: Text, position: Int) {
  spec book = old db
  spec was = book.saved_entry(donor_id, position)
  claim succeeds
    == (was is some(entry)
      and entry.struck_by is none
      and (is_coordinator(user.role)
        or (book.is_volunteer_of(user.id, donor_id)
          and entry.author_id == user.id
          and entry.event is not :gift(_))))
  claim if succeeds and was is some(entry) {
    db.only_replaces(book, donor_id, position, Entry { ..entry, struck_by: user.id })
  }

  entries = access.card(db, user, donor_id).donor.history
  if not (0 <= position < entries.size) { fail calls.not_found() }
  seen = Seen.of(lines_of(db, user, entries)[position])
  strike(user, edit db, donor_id, seen)
}

// `correct_gift` saves what was typed, if the gift stands and is as the form found it.
pub fn corrects_proper_gift(
  staff: Staff,
  edit db: State,
  donor_id: Text,
  position: Int,
  shown: Correction,
  typed: Correction,
) {
  spec book = old db
  spec was = book.saved_entry(donor_id, position)
  claim if is_coordinator(User.of_staff(staff).role) {
    succeeds
      == (was is some(gift)
        and gift.struck_by is none
        and gift.event == :gift(shown.amount)
        and gift.note == shown.note)
  }

  claim if succeeds {
    db.saved_entry(donor_id, position) is some(gift)
      and gift.event == :gift(typed.amount)
      and gift.note == typed.note
      and gift.struck_by is none
      and db.only_replaces(book, donor_id, position, gift)
  }

  _ = correct_gift(staff, edit db, donor_id, position, Edit.of(shown, typed))
}
