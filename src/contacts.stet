// Thank-yous and updates.
import calls { Seen }
import time { Date }
import server/backend { Now, User }
import ./access
import ./follow_up { unthanked_gifts }
import ./history { Channel, check_has_happened, Entry, Event, gifts_recorded, Money, Note }
import ./roles { is_coordinator }
import ./standing { next_step, Step }
import ./state { State }

pub type Reason = thanks | update
pub data Contact { channel: Channel, day: Date, note: Note }

// A contact that's out of turn still happened, so it's kept, though it doesn't count. This returns
// the donor's next step, so that the page can say which it was.
//
// `gifts_seen` keeps a thank-you from counting for a gift that its author hadn't heard of.
export mutation log(
  user: User,
  edit db: State,
  now: Now,
  donor_id: Text,
  gifts_seen: Seen<Int>,
  reason: Reason,
  contact: Contact,
) -> Step {
  var card = access.card(db, user, donor_id)
  Contact { channel, day, note } = contact
  today = db.settings.today(now)
  gifts_seen.check_unchanged(
    gifts_recorded(card.donor.history),
    message: "A new gift has been recorded since you opened this. Check that what you're logging covers it too.",
  )
  check_contact(reason, day, note, today)

  card.add_entry(Entry { event: reason.event(channel), day, note, author_id: user.id })
  access.save(edit db, card)
  next_step(card.donor, db.settings.pacing, today)
}

pub fn check_contact(reason: Reason, day: Date, note: Str, today: Date) {
  check_has_happened(day, today)
  if reason is :update and note.is_blank() {
    fail calls.invalid("Say what you told them that their gift did.", field: "note")
  }
}

pub fn Reason.event(self, channel: Channel) -> Event {
  if self is :thanks { :thanks(channel) } else { :update(channel) }
}

const max_listed = 5

pub data ListedGift { key position: Int, amount: Money, day: Date, purpose: Note }
pub data Unthanked { listed: List<ListedGift>, more_count: Int }

// The gifts that a thank-you would be for, latest first. They aren't in a `Summary`, since every
// list of donors would then have to carry them.
export query unthanked(user: User, db: State, donor_id: Text) -> Unthanked {
  entries = access.card(db, user, donor_id).donor.history
  positions = unthanked_latest_first(entries)
  listed = positions[..min(max_listed, positions.size)].map(position => {
    gift = entries[position]
    ListedGift { position, amount: gift.given(), day: gift.day, purpose: gift.note }
  })

  Unthanked { more_count: positions.size - listed.size, listed }
}

// Returns their positions. Of two on one day, the one that was recorded later comes first.
pub fn unthanked_latest_first(entries: [Entry]) -> List<Int> {
  unthanked_gifts(entries).sorted_by(at => (entries[at].day, at)).reversed()
}

// ## Claims about `log`. Nothing calls these functions.

// A thank-you or an update is stopped if its screen has missed a gift.
pub fn stops_old_screen(
  user: User,
  edit db: State,
  now: Now,
  donor_id: Text,
  gifts_seen: Seen<Int>,
  reason: Reason,
  contact: Contact,
) {
  claim if succeeds {
    (old db).saved_donor(donor_id) is some(saved)
      and gifts_seen.value == saved.history.count(entry => entry.event is :gift(_))
  }

  _ = log(user, edit db, now, donor_id, gifts_seen, reason, contact)
}

// Every proper contact is saved as it was sent, even out of turn, and no other is.
pub fn logs_proper_contact(
  user: User,
  edit db: State,
  now: Now,
  donor_id: Text,
  gifts_seen: Int,
  reason: Reason,
  contact: Contact,
) {
  spec book = old db
  spec today = book.settings.today(now)
  claim succeeds
    == (book.saved_donor(donor_id) is some(saved)
      and (book.is_volunteer_of(user.id, donor_id) or is_coordinator(user.role))
      and gifts_seen == saved.history.count(entry => entry.event is :gift(_))
      and 1900 <= contact.day.year
      and contact.day <= today
      and (reason is :thanks or not contact.note.is_blank()))
  claim if succeeds {
    db.only_logs(book, donor_id, Entry {
      event: match reason {
        :thanks => :thanks(contact.channel)
        :update => :update(contact.channel)
      },
      day: contact.day,
      note: contact.note,
      author_id: user.id,
    })
  }

  _ = log(user, edit db, now, donor_id, Seen.of(gifts_seen), reason, contact)
}
