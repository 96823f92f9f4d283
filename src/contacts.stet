// Thank-yous and updates.
import calls { Seen }
import time { Date }
import server/backend { Now, User }
import ./access
import ./history { Channel, check_has_happened, Entry, Event, gifts_recorded, Note }
import ./standing { next_step, Step }
import ./state { State }

pub type Reason = thanks | update
pub data Contact { channel: Channel, day: Date, note: Note }

// A contact that's out of turn still happened, so it's kept, though it doesn't count. This returns
// the donor's next step, so that the page can say which it was.
//
// `gifts_seen` keeps a thank-you from counting for a gift that its author hadn't heard of.
export mutation log(
  user: User,
  edit db: State,
  now: Now,
  donor_id: Text,
  gifts_seen: Seen<Int>,
  reason: Reason,
  contact: Contact,
) -> Step {
  var card = access.card(db, user, donor_id)
  Contact { channel, day, note } = contact
  today = db.settings.today(now)
  gifts_seen.check_unchanged(
    gifts_recorded(card.donor.history),
    message: "A new gift has been recorded since you opened this. Check that what you're logging covers it too.",
  )
  check_has_happened(day, today)
  if reason is :update and note.is_blank() {
    fail calls.invalid("Say what you told them that their gift did.", field: "note")
  }

  event: Event = if reason is :thanks { :thanks(channel) } else { :update(channel) }
  card.donor.history.push(Entry { event, day, note, author_id: user.id })
  access.save(edit db, card)
  next_step(card.donor, db.settings.pacing, today)
}
