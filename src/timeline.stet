// One donor's whole story, and the mending of mistakes in it.
import calls { Edit, Seen }
import time { Date }
import server/backend { Now, Staff, User }
import ./access
import ./account
import ./donor { Details }
import ./follow_up { follow_ups, is_out_of_turn }
import ./history { Amount, Entry, Event, Money, Note }
import ./roles { is_coordinator }
import ./standing { is_open_request, open_position }
import ./state { State }
import ./summary { summarize, Summary }

// An entry, with names in place of ids. Entries never move, so its position identifies it.
pub data Line {
  key position: Int,
  event: Event,
  day: Date,
  note: Note,
  author: Text,
  struck_by: Text?,
  first_amount: Amount?,
  mailing: Text?,  // This is the title of the one that it came from.
  is_out_of_turn: Bool,
  may_strike: Bool,
}

pub data Profile {
  summary: Summary,
  details: Details,
  lines: List<Line>,  // These are newest first.
  total_given: Money,
}

export query profile(user: User, db: State, now: Now, id: Text) -> Profile {
  card = access.card(db, user, id)
  (entries, today) = (card.donor.history, db.settings.today(now))
  Profile {
    summary: summarize(db, user, card, today),
    details: card.donor.details,
    lines: lines_of(db, user, entries, today).sorted_by(line => line.day).reversed(),
    total_given: entries.sum(entry => entry.given()),
  }
}

fn lines_of(db: State, user: User, entries: [Entry], today: Date) -> List<Line> {
  (stages, open_at) = (follow_ups(entries), open_position(entries))
  List.filled_by(entries.size, position => {
    entry = entries[position]
    Line {
      position,
      event: entry.event,
      day: entry.day,
      note: entry.note,
      author: account.name_of(db, entry.author_id),
      struck_by: entry.struck_by.map(id => account.name_of(db, id)),
      first_amount: entry.first_amount,
      mailing: entry.mailing?.title,
      is_out_of_turn: is_out_of_turn(entry, stages[position]),
      may_strike: entry.struck_by is none
        and access.may_strike(user, entry, open_at == position, today),
    }
  })
}

export mutation strike(user: User, edit db: State, now: Now, donor_id: Text, seen: Seen<Line>) {
  var card = access.card(db, user, donor_id)
  (position, today) = (seen.value.position, db.settings.today(now))
  entry = standing_entry(card.donor.history, position)
  if not access.may_strike(user, entry, open_position(card.donor.history) == position, today) {
    fail calls.forbidden(
      "Ask a coordinator to strike this out. You can strike out only your own thank-yous and updates, and an open request that you made today."
    )
  }

  seen.check_unchanged(lines_of(db, user, card.donor.history, today)[position])
  card.donor.edit_value(it => { it.history[position] = Entry { ..entry, struck_by: user.id } })
  access.save(edit db, card)
}

pub data Correction { amount: Amount, note: Note }

// It's still the same gift, so any thanks for it stand.
export mutation correct_gift(
  staff: Staff,
  edit db: State,
  donor_id: Text,
  position: Int,
  typed: Edit<Correction>,
) -> Correction {
  var card = access.card(db, User.of_staff(staff), donor_id)
  entry = standing_entry(card.donor.history, position)
  :gift(amount) = entry.event else fail calls.invalid("Only a gift can be corrected.")
  right = typed.over(Correction { amount, note: entry.note })
  original = entry.first_amount else amount
  corrected = Entry {
    ..entry,
    event: :gift(right.amount),
    note: right.note,
    first_amount: if original == right.amount { none } else { original },
  }

  card.donor.edit_value(it => { it.history[position] = corrected })
  access.save(edit db, card)
  right
}

fn standing_entry(entries: [Entry], position: Int) -> Entry {
  entry = entries.get(position) else fail calls.not_found()
  if entry.struck_by is not none {
    fail calls.invalid("That entry has been struck out already.")
  }

  entry
}

// ## Claims about the mutations. Nothing calls these functions.

// From a screen that's up to date, `strike` takes just the entries that the user may strike out.
pub fn strikes_proper_entry(user: User, edit db: State, now: Now, donor_id: Text, position: Int) {
  spec book = old db
  spec is_open =
    book.saved_donor(donor_id) is some(saved) and is_open_request(saved.history, position)
  spec was = book.saved_entry(donor_id, position)
  claim succeeds
    == (was is some(entry)
      and entry.struck_by is none
      and (is_coordinator(user.role)
        or (book.is_volunteer_of(user.id, donor_id)
          and entry.author_id == user.id
          and (entry.event is :thanks(_) | :update(_)
            or (is_open and entry.day == book.settings.today(now))))))
  claim if succeeds and was is some(entry) {
    db.only_replaces(book, donor_id, position, Entry { ..entry, struck_by: user.id })
  }

  entries = access.card(db, user, donor_id).donor.history
  if not (0 <= position < entries.size) { fail calls.not_found() }
  seen = Seen.of(lines_of(db, user, entries, db.settings.today(now))[position])
  strike(user, edit db, now, donor_id, seen)
}

// `correct_gift` saves what was typed, if the gift stands and is as the form found it.
pub fn corrects_proper_gift(
  staff: Staff,
  edit db: State,
  donor_id: Text,
  position: Int,
  shown: Correction,
  typed: Correction,
) {
  spec book = old db
  spec was = book.saved_entry(donor_id, position)
  claim if is_coordinator(User.of_staff(staff).role) {
    succeeds
      == (was is some(gift)
        and gift.struck_by is none
        and gift.event == :gift(shown.amount)
        and gift.note == shown.note)
  }

  claim if succeeds {
    db.saved_entry(donor_id, position) is some(gift)
      and gift.event == :gift(typed.amount)
      and gift.note == typed.note
      and gift.struck_by is none
      and db.only_replaces(book, donor_id, position, gift)
  }

  _ = correct_gift(staff, edit db, donor_id, position, Edit.of(shown, typed))
}
